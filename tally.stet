// What a buffer counts in a batch. `Buffer.usage` makes the figures from these two records.

import ./blocks { Block }
import ./pile { Pile }

// What the blocks that have ended hold. Taking a group back restores this, along with the blocks.
// The block that's being written isn't counted until it ends, which spares each add that work.
pub data Tally {
  records: Size = 0,
  record_bytes: Size = 0,
  // These were either abandoned or forfeited.
  filler_bytes: Size = 0,
}

// What has happened to a buffer. It stays counted when a group is taken back.
pub data History {
  refills: Size = 0,
  placed_separately: Size = 0,
  abandoned_bytes: Size = 0,
  taken_back: Size = 0,
}

// Puts a block at the end of a row, and counts it. A block with no records is a filler.
pub inline fn Tally.add_block(edit self, edit row: Pile<Block>, block: Block, records: Size) {
  row.push(block)
  @records += records
  if records == 0 {
    @filler_bytes += block.end - block.start
  } else {
    @record_bytes += block.end - block.start
  }
}
