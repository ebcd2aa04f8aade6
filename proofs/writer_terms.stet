// The terms that the writer's claims are written in.

part of writer

// All of the chunks, each at its number.
pub spec fn Writer.memory(self) -> [Chunk] {
  opaque
  if @position.chunk_number is some(number) and number < @shelf.chunks().size {
    @shelf.chunks().with_item_at(number, @chunk)
  } else {
    @shelf.chunks()
  }
}

// How many of their bytes are copied along with the writer.
pub spec fn Writer.unfrozen_bytes(self) -> Int { @chunk.size + @shelf.unfrozen_bytes() }

spec fn Writer.open_bytes(self) -> [u8] { @chunk[@position.from..@position.used] }

// The records of the block that's being written.
pub spec fn Writer.open_records(self) -> [Stored] {
  opaque
  layout.run_records(@open_bytes(), @position.base + @position.from, 0)
}

// Whether a block is sound, and lies where the writer has finished writing.
pub spec fn Writer.stores(self, block: Block) -> Bool {
  opaque
  layout.is_sound(@memory(), block)
    and if block.chunk == @position.chunk_number {
      block.to <= @position.from and not layout.is_large_record(layout.bytes_of(@memory(), block))
    } else {
      true
    }
}

pub spec fn Writer.stores_all(self, row: [Block]) -> Bool {
  opaque
  every block in row { @stores(block) }
}

// The records of some blocks that have ended, and then of the one that's being written.
pub spec fn Writer.records_with(self, row: [Block]) -> [Stored] {
  opaque
  layout.records_of(@memory(), row) + @open_records()
}

// Whether a block that an earlier writer stored is still there, byte for byte.
pub spec fn Writer.still_has(self, block: Block, earlier: Writer) -> Bool {
  @stores(block) and layout.bytes_of(@memory(), block) == layout.bytes_of(earlier.memory(), block)
}

pub spec fn Writer.keeps(self, earlier: Writer) -> Bool {
  opaque
  every block: Block {
    if earlier.stores(block) { @still_has(block, earlier) }
  }
}

// Whether this is an earlier writer, once it has ended these blocks and added these records.
pub spec fn Writer.follows(self, earlier: Writer, ended: [Block], added: [Stored]) -> Bool {
  opaque
  @keeps(earlier) and @stores_all(ended) and @records_with(ended) == earlier.open_records() + added
}

// Whether this is an earlier writer, apart from its marks.
pub spec fn Writer.is_apart_from_marks(self, earlier: Writer) -> Bool {
  identical(self, Writer { ..earlier, marks: @marks })
}

// Whether the block that's being written is empty, and has this address.
pub spec fn Writer.is_idle_at(self, address: Int) -> Bool {
  @position.from == @position.used == @chunk.size
    and @position.records == 0
    and @position.base + @position.used == address
}

// Whether this is an earlier writer, with one more record in the block that's being written.
pub spec fn Writer.has_appended(self, address: Int, tag: Int, size: Int, earlier: Writer) -> Bool {
  payload = @latest_payload(size)
  @follows(earlier, [], [Stored { address, tag, payload }])
    and payload.size == size
    and address == @position.base + earlier.position.used
    and (@position.base, @position.from, @position.records)
      == (earlier.position.base, earlier.position.from, earlier.position.records + 1)
    and @position.used == earlier.position.used + layout.space_for(size)
}

// Whether this is an earlier writer, with one more record in a block of its own.
pub spec fn Writer.has_added_alone(
  self,
  block: Block,
  tag: Int,
  size: Int,
  earlier: Writer,
) -> Bool {
  opaque
  payload = @latest_payload(size)
  @keeps(earlier)
    and @stores(block)
    and @position.from == @position.used
    and earlier.position.from == earlier.position.used
    and @is_latest(block, tag, size)
    and payload.size == size
    and layout.records_of(@memory(), [block]) == [Stored { address: block.start, tag, payload }]
    and every other: Block {
      if earlier.stores(other) { layout.lies_before(other, block) }
    }
}

// The payload of the last record that was written, which has `size` bytes.
pub spec fn Writer.latest_payload(self, size: Int) -> [u8] {
  opaque
  at = @position.used - layout.space_for(size) + 8
  if size >= 0xfffe {
    if @shelf.chunks().last() is some(chunk) and chunk.size >= 8 { chunk[8..] } else { [] }
  } else {
    if 0 <= at <= at + size <= @chunk.size { @chunk[at..at + size] } else { [] }
  }
}

// Whether the block that's being written ends with a record of this size.
pub spec fn Writer.ends_with_size(self, size: Int) -> Bool {
  @position.from < @position.used
    and layout.size_at(@open_bytes(), @position.last - @position.from) == size
}

// Whether the last record that was written has `size` bytes, which are all zeros.
pub spec fn Writer.has_blank_record(self, size: Size) -> Bool {
  opaque
  @latest_payload(size) == repeated_byte(0, size)
    and (@position.from == @position.used or @ends_with_size(size))
}

pub spec fn Writer.ends_with(self, address: Int, tag: Int, size: Int) -> Bool {
  @ends_with_size(size)
    and address == @position.base + @position.last
    and layout.tag_at(@open_bytes(), @position.last - @position.from) == tag
}

// Whether the last record that was written is alone in this block.
pub spec fn Writer.is_latest(self, block: Block, tag: Int, size: Int) -> Bool {
  opaque
  bytes = layout.bytes_of(@memory(), block)
  layout.tag_at(bytes, 0) == tag
    and if size >= 0xfffe {
      block.chunk + 1 == @shelf.chunks().size
        and block.from == 0
        and layout.is_large_record(bytes)
        and bytes.size == 8 + size
    } else {
      block.chunk == @position.chunk_number
        and block.to == @position.used
        and layout.size_at(bytes, 0) == size
        and bytes.size == layout.space_for(size)
    }
}

// Whether the last record that was written is this one, and no other block shares its memory.
pub spec fn Writer.awaits_fill(self, row: [Block], address: Int, tag: Int, size: Int) -> Bool {
  if @position.from < @position.used {
    @ends_with(address, tag, size)
  } else {
    any at in 0..row.size { @has_latest_at(row, at, address, tag, size) }
  }
}

pub spec fn Writer.has_latest_at(
  self,
  row: [Block],
  at: Int,
  address: Int,
  tag: Int,
  size: Int,
) -> Bool {
  opaque
  0 <= at < row.size
    and row[at].start == address
    and @is_latest(row[at], tag, size)
    and every other, block in row { other == at or layout.lies_before(block, row[at]) }
}

// Whether this is an earlier writer, with nothing changed but its latest payload.
pub spec fn Writer.is_filled_from(self, earlier: Writer, size: Int) -> Bool {
  opaque
  at = @position.used - layout.space_for(size) + 8
  identical(self, Writer { ..earlier, chunk: @chunk, shelf: @shelf })
    and if size >= 0xfffe {
      @chunk == earlier.chunk
        and @shelf.chunks().size == earlier.shelf.chunks().size
        and every number, chunk in @shelf.chunks() {
          if number + 1 < @shelf.chunks().size {
            chunk == earlier.shelf.chunks()[number]
          } else {
            layout.differs_only_in(chunk, earlier.shelf.chunks()[number], 8, 8 + size)
          }
        }
    } else {
      @shelf.chunks() == earlier.shelf.chunks()
        and layout.differs_only_in(@chunk, earlier.chunk, at, at + size)
    }
}

// Whether it has just the records of an earlier writer, whose block it may have ended.
pub spec fn Writer.is_back_at(self, earlier: Writer, ended: (Block, Size)?) -> Bool {
  @cleared_end() == @front() == earlier.front()
    and if ended is some((block, records)) {
      @follows(earlier, [block], [])
        and block.end - block.start == earlier.block_size()
        and records == earlier.block_records()
        and @block_size() == 0
    } else {
      @follows(earlier, [], []) and @block_size() == earlier.block_size()
    }
}
