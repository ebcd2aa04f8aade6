// What a batch's bytes mean, for claims to use. Nothing here is compiled.
//
// This restates the format that blocks.stet describes, and calls none of its code, so that a slip
// there can't change the claims too.

part proofs/layout

import ./blocks { Block, Chunk, NewRecord, Record }

// A record as a proof sees it.
pub spec data Stored { address: Int, tag: Int, payload: [u8] }

pub spec fn Stored.of(record: Record) -> Stored {
  Stored { address: record.address, tag: record.tag, payload: record.payload }
}

// The space that a record takes in the region.
pub spec fn space_for(payload_size: Int) -> Int { (payload_size + 15) / 8 * 8 }

pub spec fn Stored.end(self) -> Int { @address + space_for(@payload.size) }

pub spec fn space_of(records: [Stored]) -> Int {
  records.sum(record => space_for(record.payload.size))
}

pub spec fn space_for_all(list: [NewRecord]) -> Int {
  list.sum(record => space_for(record.payload.size))
}

// A list's records, with the first at `start` and each of the others where the one before ends.
pub spec fn side_by_side(list: [NewRecord], start: Int) -> [Stored] {
  decreases list.size
  claim result.size == list.size and space_of(result) == space_for_all(list)

  last = list.last() else return []
  earlier = list[..list.size - 1]
  side_by_side(earlier, start)
    + [Stored { address: start + space_for_all(earlier), tag: last.tag, payload: last.payload }]
}

// Whether these are the addresses of those records.
pub spec fn are_addresses_of(addresses: [Int], list: [NewRecord], start: Int) -> Bool {
  addresses.size == list.size
    and every at, address in addresses { address == start + space_for_all(list[..at]) }
}

// How many addresses some blocks have.
pub spec fn extent_of(row: [Block]) -> Int { row.sum(block => block.end - block.start) }

// The fields of the header at `at`.
pub spec fn size_at(bytes: [u8], at: Int) -> Int {
  if 0 <= at <= bytes.size - 8 { bytes.load_le16(at) } else { 0 }
}

pub spec fn tag_at(bytes: [u8], at: Int) -> Int {
  if 0 <= at <= bytes.size - 8 { bytes.load_le16(at + 2) } else { 0 }
}

pub spec fn next_footprint_at(bytes: [u8], at: Int) -> Int {
  if 0 <= at <= bytes.size - 8 { bytes.load_le32(at + 4) } else { 0 }
}

pub spec fn after(bytes: [u8], at: Int) -> Int { at + space_for(size_at(bytes, at)) }

pub spec fn has_small_record(bytes: [u8], at: Int) -> Bool {
  0 <= at and size_at(bytes, at) < 0xfffe and after(bytes, at) <= bytes.size
}

// The small record at `at`, in bytes whose first has the address `start`.
pub spec fn small_record(bytes: [u8], start: Int, at: Int) -> Stored {
  require has_small_record(bytes, at)

  payload = bytes[at + 8..at + 8 + size_at(bytes, at)]
  Stored { address: start + at, tag: tag_at(bytes, at), payload }
}

// Whether small records fill the bytes from `at` on, and each has the next one's footprint.
pub spec fn is_run(bytes: [u8], at: Int) -> Bool {
  decreases bytes.size - at

  if not has_small_record(bytes, at) { return false }
  next = after(bytes, at)
  next == bytes.size
    or (next_footprint_at(bytes, at) == after(bytes, next) - next and is_run(bytes, next))
}

// Where the last record of a run starts.
pub spec fn last_start(bytes: [u8], at: Int) -> Int {
  decreases bytes.size - at
  claim if is_run(bytes, at) {
    at <= result and has_small_record(bytes, result) and after(bytes, result) == bytes.size
  }

  if has_small_record(bytes, at) and after(bytes, at) < bytes.size {
    last_start(bytes, after(bytes, at))
  } else {
    at
  }
}

// The records from `at` on, as a plain walk would find them, by their sizes alone.
pub spec fn run_records(bytes: [u8], start: Int, at: Int) -> [Stored] {
  decreases bytes.size - at
  claim if is_run(bytes, at) { space_of(result) == bytes.size - at }

  if not has_small_record(bytes, at) { return [] }
  [small_record(bytes, start, at)] + run_records(bytes, start, after(bytes, at))
}

// A block's bytes, or none of them if it's not within the chunks.
pub spec fn bytes_of(chunks: [Chunk], block: Block) -> [u8] {
  if block.chunk < chunks.size and block.from <= block.to <= chunks[block.chunk].size {
    chunks[block.chunk][block.from..block.to]
  } else {
    []
  }
}

pub spec fn is_filler(bytes: [u8]) -> Bool { size_at(bytes, 0) == 0xffff }

pub spec fn is_large_record(bytes: [u8]) -> Bool { size_at(bytes, 0) == 0xfffe }

// Whether a block holds a filler, a large record or a run of small ones, whose headers account for
// exactly the addresses that it has.
pub spec fn is_sound(chunks: [Chunk], block: Block) -> Bool {
  bytes = bytes_of(chunks, block)
  size = block.end - block.start
  if is_filler(bytes) {
    bytes.size == 8 and size > 0 and bytes.load_le64(0) / 65_536 == size
  } else if is_large_record(bytes) {
    block.to == chunks[block.chunk].size and size == space_for(bytes.size - 8)
  } else {
    size == bytes.size and is_run(bytes, 0)
  }
}

pub spec fn are_sound(chunks: [Chunk], row: [Block]) -> Bool {
  opaque
  every block in row { is_sound(chunks, block) }
}

// The records in a block's bytes, whose first has the address `start`.
pub spec fn block_records(bytes: [u8], start: Int) -> [Stored] {
  if is_large_record(bytes) {
    [Stored { address: start, tag: tag_at(bytes, 0), payload: bytes[8..] }]
  } else {
    run_records(bytes, start, 0)
  }
}

pub spec fn records_of(chunks: [Chunk], row: [Block]) -> [Stored] {
  row.flat_map(block => block_records(bytes_of(chunks, block), block.start))
}

pub spec fn differs_only_in(now: [u8], before: [u8], from: Int, to: Int) -> Bool {
  now.size == before.size and every at in 0..now.size { from <= at < to or now[at] == before[at] }
}

// Whether a block's bytes are in another chunk than a later block's, or end before those start.
pub spec fn lies_before(block: Block, later: Block) -> Bool {
  block.chunk != later.chunk or block.to <= later.from
}

// Whether these are the same blocks, in chunks whose numbers are higher by `shift`.
pub spec fn is_renumbered(moved: [Block], row: [Block], shift: Int) -> Bool {
  moved.size == row.size and every at, block in moved {
    block.chunk == row[at].chunk + shift and row[at] == Block { ..block, chunk: row[at].chunk }
  }
}

// Whether the blocks follow one another from address 0 to `end`.
pub spec fn covers(row: [Block], end: Int) -> Bool {
  (every at, block in row { block.start == end_of(row[..at]) }) and end_of(row) == end
}

pub spec fn end_of(row: [Block]) -> Int {
  if row.size == 0 { 0 } else { row[row.size - 1].end }
}

// Whether the records lie between two addresses, in order and with no overlap.
pub spec fn are_laid_out(records: [Stored], start: Int, end: Int) -> Bool {
  every at, record in records {
    start <= record.address
      and record.end() <= end
      and every earlier in 0..at { records[earlier].end() <= record.address }
  }
}

// Whether the blocks are in order of address, with no overlap.
pub spec fn are_in_order(row: [Block]) -> Bool {
  every at, block in row {
    block.start < block.end and every earlier in 0..at { row[earlier].end <= block.start }
  }
}

// Whether a lookup's answer is the record that has this address, if any of these does.
pub spec fn finds(answer: Record?, records: [Stored], address: Int) -> Bool {
  every record in records {
    if record.address == address { answer is some(found) and Stored.of(found) == record }
  }
}

// Whether an answer is what the header at `at` in a chunk describes, if that's a record's.
pub spec fn is_read_from(answer: Record?, chunk: [u8], at: Int, address: Int) -> Bool {
  opaque
  size = if size_at(chunk, at) == 0xfffe { chunk.size - at - 8 } else { size_at(chunk, at) }
  if size_at(chunk, at) < 0xffff and 0 <= at and at + 8 + size <= chunk.size {
    payload = chunk[at + 8..at + 8 + size]
    answer is some(found)
      and Stored.of(found) == Stored { address, tag: tag_at(chunk, at), payload }
  } else {
    answer is none
  }
}

// The same, for the header that an address has in a block.
pub spec fn is_read_in(answer: Record?, chunks: [Chunk], block: Block, address: Int) -> Bool {
  block.chunk < chunks.size
    and is_read_from(answer, chunks[block.chunk], address - block.start + block.from, address)
}

// Whether a lookup's answer was read from the block that has the address, or is none if none has.
pub spec fn is_looked_up(answer: Record?, chunks: [Chunk], row: [Block], address: Int) -> Bool {
  (answer is none or any block in row { block.start <= address < block.end })
    and every block in row {
      if block.start <= address < block.end { is_read_in(answer, chunks, block, address) }
    }
}

// Whether no block of one row shares an address with one of the other.
pub spec fn are_apart(row: [Block], others: [Block]) -> Bool {
  every block in row {
    every other in others { block.end <= other.start or other.end <= block.start }
  }
}
