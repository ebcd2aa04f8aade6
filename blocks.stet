// The layout of the region's bytes.
//
// The region is a row of entries, each an 8-byte header and then a payload that's padded to a
// multiple of 8. Of a filler, only the header is stored. A header is a little-endian word:
//
//     bits 0 to 15    the size of the payload without its padding, or else one of the two marks
//     bits 16 to 31   the record's tag
//     bits 32 to 63   the footprint of the next record in the block, if there is one
//
// A large record's header has `large_mark`, and its payload is all the rest of its chunk. A
// filler's has `filler_mark`, and then 48 bits for the number of bytes that it covers.
//
// A walk that found each header from the one before would spend its time waiting for one load after
// another. As a header tells it about the next record, it can have two of them under way at once.

import ./layout { Stored }
import ./pile { Pile }

// Every entry starts at a multiple of this, so any gap has room for a filler's header.
pub const alignment = 8
pub const header_size = 8

// The largest region whose fillers' sizes all fit in a header.
pub const max_capacity = 1 << 47

const large_mark = 0xfffe
const filler_mark = 0xffff

// Records that are written together share blocks of up to this size. That's less than a large
// record takes, so they leave no more of a chunk unused than a small one can.
const largest_shared_block = 64 << 10

// A walk has the processor fetch what lies this far ahead of it.
const prefetch_distance = 4 << 10

// A distance in bytes from the start of the region.
pub type Address = Int where 0 <= it <= max_capacity

// A record as it lies in the region. What its tag means is up to the program that added it.
pub data Record { address: Address, tag: u16, payload: [u8] }

// A record that hasn't been added yet.
pub data NewRecord { tag: u16, payload: [u8] }

// A piece of memory that one thread wrote entries to.
pub type Chunk = List<u8>

// Entries that follow one another both in the region and in memory. They have the addresses from
// `start` to `end`, and the bytes `from..to` of the chunk with that number. A filler or a large
// record is alone in its block.
pub data Block { start: Address, end: Address, chunk: Size, from: Size, to: Size }

// A large record has a chunk to itself, so that little is left over at the end of the others.
pub fn is_large(payload_size: Size) -> Bool { payload_size >= large_mark }

// Returns the space that an entry takes in the region, with its header and its padding.
pub fn footprint(payload_size: Size) -> Int {
  claim result == 8 + payload_size.round_up(8)

  (header_size + payload_size + alignment - 1) & ~(alignment - 1)
}

// Returns the space that some records take side by side.
pub fn total_footprint(records: [NewRecord]) -> Int {
  claim result == layout.space_for_all(records)

  records.sum(record => footprint(record.payload.size))
}

// Returns the first of these records, and as many more as can share its block.
pub fn first_block_of(records: [NewRecord]) -> [NewRecord] {
  claim result.size <= records.size and result == records[..result.size]
  claim if records.size > 0 { result.size > 0 }

  var size = 0
  for at, record in records {
    size += footprint(record.payload.size)
    if size > largest_shared_block { return records[..max(at, 1)] }
  }

  records
}

// Writes the header of a record that isn't large, apart from the next one's footprint.
pub inline fn write_header(edit chunk: [u8], at: Size, tag: u16, payload_size: Size) {
  require not is_large(payload_size), at + header_size + payload_size <= chunk.size
  claim record_in(chunk, at, 0) is some(record)
    and record.tag == tag
    and record.payload.size == payload_size

  chunk.store_le16(at, u16(payload_size))
  chunk.store_le16(at + 2, tag)
}

// Returns a chunk that holds just a large record of zeros.
pub fn large_chunk(tag: u16, payload_size: Size) -> Chunk {
  claim record_in(result, 0, 0) is some(record)
    and record.tag == tag
    and record.payload.size == payload_size

  var chunk = List.filled(header_size + payload_size, u8(0))
  chunk.store_le16(0, large_mark)
  chunk.store_le16(2, tag)
  chunk
}

// Notes the footprint of the next record in the header at `at`.
pub inline fn set_next_footprint(edit chunk: [u8], at: Size, next: u32) {
  chunk.store_le32(at + 4, next)
}

// Writes records that aren't large side by side, from the start of `bytes`.
pub fn write_run(edit bytes: [u8], records: [NewRecord], start: ProofOnly<Address>) {
  claim if records.size > 0 and bytes.size == layout.space_for_all(records) {
    layout.is_run(bytes, 0)
      and layout.run_records(bytes, start, 0) == layout.side_by_side(records, start)
  }

  var at = 0, last = 0
  for count, NewRecord { tag, payload } in records {
    invariant at == layout.space_for_all(records[..count]) and (at == 0) == (count == 0)
    invariant if at > 0 and at <= bytes.size {
      layout.is_run(bytes[..at], 0)
        and layout.last_start(bytes[..at], 0) == last
        and layout.run_records(bytes[..at], start, 0)
          == layout.side_by_side(records[..count], start)
    }

    spec before = bytes
    if at > 0 {
      set_next_footprint(edit bytes, last, u32(footprint(payload.size)))
    }

    write_header(edit bytes, at, tag, payload.size)
    copy_payload(edit bytes[at + header_size..at + header_size + payload.size], payload)
    spec end = at + footprint(payload.size)
    prove if end <= bytes.size {
      layout.has_small_record(bytes[..end], at)
        and layout.small_record(bytes[..end], start, at)
          == Stored { address: start + at, tag, payload }
    }

    proof if at > 0 and end <= bytes.size { layout.run_grows(before[..at], bytes[..end], start, 0) }
    (last, at) = (at, at + footprint(payload.size))
  }
}

// Returns the header of a filler that covers `gap` bytes.
pub fn filler_header(gap: Address) -> u64 {
  claim result % 65_536 == 0xffff and result / 65_536 == gap

  filler_mark | (u64(gap) << 16)
}

// Copies a payload. `copy_from` branches on the size, and those branches are often mispredicted
// when small records of mixed sizes follow one another. Five overlapping words cover them without
// one.
pub inline fn copy_payload(edit to: [u8], from: [u8]) {
  require to.size == from.size
  claim to == from

  if not (8 <= from.size <= 40) {
    to.copy_from(from)
    return
  }

  last = from.size - 8
  half = (last + 1) >> 1
  quarter = half >> 1
  copy_word(edit to, from, 0)
  copy_word(edit to, from, quarter)
  copy_word(edit to, from, half)
  copy_word(edit to, from, half + quarter)
  copy_word(edit to, from, last)
}

inline fn copy_word(edit to: [u8], from: [u8], at: Size) { to.store_le64(at, from.load_le64(at)) }

pub fn Block.has(self, address: Address) -> Bool { @start <= address < @end }

// Reads the record whose header is at `address`, given the block's chunk.
pub fn Block.record_at(self, chunk: [u8], address: Address) -> Record? {
  record_in(chunk, address - @start + @from, address)
}

// Reads the record whose header is at the offset `at` in a chunk.
pub inline fn record_in(chunk: [u8], at: Int, address: Address) -> Record? {
  require at <= Int.max_value() / 2
  claim layout.is_read_from(result, chunk, at, address)
  claim never panics

  header = try chunk.slice(at, at + header_size)
  (size, tag) = (header.load_le16(0), header.load_le16(2))
  if size == filler_mark { return none }
  end = if size == large_mark { chunk.size } else { at + header_size + size }
  Record { address, tag, payload: try chunk.slice(at + header_size, end) }
}

// Returns the block that has `address`, among blocks that are in order of address.
pub fn find(blocks: [Block], address: Address) -> Block? {
  claim if result is some(block) { blocks.has(block) and block.start <= address < block.end }
  claim if layout.are_in_order(blocks) {
    every block in blocks {
      if block.start <= address < block.end { result == block }
    }
  }

  block = try blocks.get(blocks.partition_point(block => block.start <= address) - 1)
  if block.has(address) { block } else { none }
}

// The same for a pile, by first finding the one page that could have it.
pub inline fn find_in_pile(row: Pile<Block>, address: Address) -> Block? {
  claim if result is some(block) { row.items.has(block) and block.start <= address < block.end }
  claim if layout.are_in_order(row.items) {
    every block in row.items {
      if block.start <= address < block.end { result == block }
    }
  }

  var low = 0, high = row.full_pages
  while low < high {
    invariant if layout.are_in_order(row.items) {
      every at, block in row.items {
        if block.start <= address < block.end { low <= at / pile.page_size <= high }
      }
    }

    middle = (low + high) >> 1
    end = row.page(middle)[pile.page_size - 1].end
    if address < end { high = middle } else { low = middle + 1 }
  }

  find(row.page(low), address)
}

// Whether the blocks follow one another from address 0 to `end`, with no gap or overlap.
pub fn cover_exactly(blocks: [Block], end: Address) -> Bool {
  claim result == layout.covers(blocks, end)
  claim if result { layout.extent_of(blocks) == end }

  var next = 0
  for block in blocks {
    if block.start != next { return false }
    next = block.end
  }

  next == end
}

// A block's bytes, and the address of the first.
data Contents { start: Address, bytes: [u8] } where start + bytes.size <= max_capacity

// Goes through the records in a row of blocks, by stepping from each header to the next.
pub type Walk {
  chunks: [Chunk],
  later_blocks: [Block],
  current: Contents = Contents { start: 0, bytes: [] },
  // The offset and the footprint of the next record in `current`.
  at: Size = 0,
  step: u32 = 0,
}

// Whether it's at a record's header or a block's end, and the blocks that are left are sound.
internal spec fn Walk.is_sound(self) -> Bool {
  bytes = @current.bytes
  (@at == bytes.size or (layout.is_run(bytes, @at) and @at + @step == layout.after(bytes, @at)))
    and every block in @later_blocks { layout.is_sound(@chunks, block) }
}

// The records that haven't been visited yet.
internal spec fn Walk.remaining(self) -> [Stored] {
  layout.run_records(@current.bytes, @current.start, @at)
    + layout.records_of(@chunks, @later_blocks)
}

internal fn Walk.new(chunks: [Chunk], blocks: [Block]) -> Walk {
  claim if layout.are_sound(chunks, blocks) { result.is_sound() }
  claim result.remaining() == layout.records_of(chunks, blocks)

  Walk { chunks, later_blocks: blocks }
}

pub Walk is Iterator {
  inline fn next(edit self) -> Record? {
    // Each call returns the next record, and the walk ends only when none is left.
    claim if (old self).is_sound() {
      @is_sound()
        and if result is some(record) {
          (old self).remaining() == [Stored.of(record)] + @remaining()
        } else {
          (old self).remaining() == [] and @remaining() == []
        }
    }

    claim terminates

    while @at + header_size > @current.bytes.size {
      invariant if (old self).is_sound() { @is_sound() and @remaining() == (old self).remaining() }

      block = try @later_blocks.first()
      @later_blocks = @later_blocks[1..]
      bytes = @chunks[block.chunk][block.from..block.to]
      size = bytes.load_le16(0)
      if size == filler_mark { continue }
      if size == large_mark { return record_in(bytes, 0, block.start) }
      @current = Contents { start: block.start, bytes }
      (@at, @step) = (0, u32(footprint(size)))
    }

    (at, bytes) = (@at, @current.bytes)
    bytes.prefetch(at + prefetch_distance)
    @at += @step
    @step = bytes.load_le32(at + 4)
    payload = bytes[at + header_size..at + header_size + bytes.load_le16(at)]
    Record { address: @current.start + at, tag: bytes.load_le16(at + 2), payload }
  }
}
