// The layout of the region's bytes.
//
// The region is a row of entries, each an 8-byte header and then a payload that's padded to a
// multiple of 8. Of a filler, only the header is stored. A header is a little-endian word:
//
//     bits 0 to 15    the record's tag
//     bit 16          set if the entry is a filler, which covers space that no record uses
//     bits 17 to 63   the size of the payload, without its padding

// Every entry starts at a multiple of this, so any gap has room for a filler's header.
pub const alignment = 8
pub const header_size = 8

// The largest region whose entries' sizes all fit in a header.
pub const max_capacity = 1 << 47

const filler_bit: u64 = 1 << 16
const size_shift = 17

// A distance in bytes from the start of the region.
pub type Address = Int where 0 <= it <= max_capacity

// A record as it lies in the region. What its tag means is up to the program that added it.
pub data Record { address: Address, tag: u16, payload: [u8] }

// A piece of memory that one thread wrote entries to.
pub type Chunk = List<u8>

// Entries that follow one another both in the region and in memory. They have the addresses from
// `start` to `end`, and the bytes `from..to` of the chunk with that number. A filler or a large
// record is alone in its block.
pub data Block { start: Address, end: Address, chunk: Size, from: Size, to: Size }

// A large record has a chunk to itself, so that little is left over at the end of the others.
pub fn is_large(payload_size: Size) -> Bool { payload_size >= 1 << 16 }

// Returns the space that an entry takes in the region, with its header and its padding.
pub fn footprint(payload_size: Size) -> Int {
  claim result == 8 + payload_size.round_up(8)

  header_size + ((payload_size + alignment - 1) & ~(alignment - 1))
}

pub fn record_header(tag: u16, payload_size: Size) -> u64 {
  require payload_size < max_capacity
  claim payload_size_in(result) == payload_size and tag_in(result) == tag and not is_filler(result)

  (u64(payload_size) << size_shift) | u64(tag)
}

// Returns the header of a filler that covers `gap` bytes.
pub fn filler_header(gap: Size) -> u64 { record_header(0, gap - header_size) | filler_bit }

pub fn payload_size_in(header: u64) -> Size { Int(header >> size_shift) }

pub fn tag_in(header: u64) -> u16 { u16.wrap(header) }

pub fn is_filler(header: u64) -> Bool { (header & filler_bit) != 0 }

// Copies a payload. `copy_from` branches on the size, and those branches are often mispredicted
// when small records of mixed sizes follow one another. Five overlapping words cover them without
// one.
pub inline fn copy_payload(edit to: [u8], from: [u8]) {
  require to.size == from.size

  if not (8 <= from.size <= 40) {
    to.copy_from(from)
    return
  }

  last = from.size - 8
  half = (last + 1) >> 1
  quarter = half >> 1
  copy_word(edit to, from, 0)
  copy_word(edit to, from, quarter)
  copy_word(edit to, from, half)
  copy_word(edit to, from, half + quarter)
  copy_word(edit to, from, last)
}

inline fn copy_word(edit to: [u8], from: [u8], at: Size) { to.store_le64(at, from.load_le64(at)) }

pub fn Block.has(self, address: Address) -> Bool { @start <= address < @end }

// Reads the record whose header is at `address`, given the block's chunk.
pub fn Block.record_at(self, chunk: [u8], address: Address) -> Record? {
  record_in(chunk, address - @start + @from, address)
}

// Reads the record whose header is at the offset `at` in a chunk.
pub inline fn record_in(chunk: [u8], at: Int, address: Address) -> Record? {
  header = try chunk.le64(at)
  if is_filler(header) { return none }
  payload = try chunk.slice(at + header_size, at + header_size + payload_size_in(header))
  Record { address, tag: tag_in(header), payload }
}

// Returns the block that has `address`, among blocks that are in order of address.
pub fn find(blocks: [Block], address: Address) -> Block? {
  block = try blocks.get(blocks.partition_point(block => block.start <= address) - 1)
  if block.has(address) { block } else { none }
}

// Whether the blocks follow one another from address 0 to `end`, with no gap or overlap.
pub fn cover_exactly(blocks: [Block], end: Address) -> Bool {
  var next = 0
  for block in blocks {
    if block.start != next { return false }
    next = block.end
  }

  next == end
}

// Goes through the records in a row of blocks, by stepping from each header to the next.
pub type Walk { chunks: [Chunk], later_blocks: [Block], unread: [u8], address: Address }

internal fn Walk.new(chunks: [Chunk], blocks: [Block]) -> Walk {
  Walk { chunks, later_blocks: blocks, unread: [], address: 0 }
}

pub Walk is Iterator {
  fn next(edit self) -> Record? {
    loop {
      if @unread.is_empty() {
        block = try @later_blocks.first()
        @unread = @chunks[block.chunk][block.from..block.to]
        @address = block.start
        @later_blocks = @later_blocks[1..]
        continue
      }

      entry = @unread
      address = @address
      header = entry.load_le64(0)
      if is_filler(header) {
        @unread = entry[header_size..]
        continue
      }

      size = payload_size_in(header)
      @unread = entry[footprint(size)..]
      @address += footprint(size)
      return Record { address, tag: tag_in(header), payload: entry[header_size..][..size] }
    }
  }
}
