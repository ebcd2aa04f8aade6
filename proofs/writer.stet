// Lemmas about what a writer's changes leave alone.

part of writer

proof fn row_is_kept(before: Writer, now: Writer, row: [Block]) {
  require before.stores_all(row), now.keeps(before)

  claim now.stores_all(row)
  claim layout.records_of(now.memory(), row) == layout.records_of(before.memory(), row)

  layout.same_bytes_same_records(before.memory(), now.memory(), row)
}

// Writing to the open block leaves those that have ended alone.
proof fn ended_blocks_are_kept(before: Writer, now: Writer) {
  require now.shelf.chunks() == before.shelf.chunks(),
    now.position.chunk_number == before.position.chunk_number
  require now.position.from == before.position.from,
    every at in 0..now.position.from { now.chunk[at] == before.chunk[at] }
  claim now.keeps(before)
}

// So does writing to a block that was stored after them.
proof fn only_latest_block_is_written(before: Writer, blank: Writer, now: Writer, block: Block) {
  require blank.keeps(before), identical(now, Writer { ..blank, chunk: now.chunk })
  require block.chunk == blank.position.chunk_number
  require layout.differs_only_in(now.chunk, blank.chunk, block.from, block.to)
  require every other: Block {
    if before.stores(other) { layout.lies_before(other, block) }
  }

  claim now.keeps(before)
}

// What a writer does shows in its records, whichever blocks it had ended before.
pub proof fn row_follows(
  before: Writer,
  now: Writer,
  row: [Block],
  ended: [Block],
  added: [Stored],
) {
  require before.stores_all(row), now.follows(before, ended, added)

  about now.follows(before, ended, added), before.stores_all(row)
  claim now.stores_all(row + ended)
  claim now.records_with(row + ended) == before.records_with(row) + added

  row_is_kept(before, now, row)
}

// A filler is put between two rows, or after both.
pub proof fn filler_is_added(
  before: Writer,
  now: Writer,
  first: [Block],
  filler: Block,
  rest: [Block],
) {
  require before.stores_all(first + rest), now.follows(before, [filler], [])
  require before.open_records() == []

  claim now.stores_all(first + [filler] + rest) and now.stores_all(first + (rest + [filler]))
  claim now.records_with(first + [filler] + rest) == before.records_with(first + rest)
  claim now.records_with(first + (rest + [filler])) == before.records_with(first + rest)

  row_is_kept(before, now, first + rest)
}

// A block with one record is put between two rows.
pub proof fn lone_record_is_added(
  before: Writer,
  now: Writer,
  first: [Block],
  block: Block,
  rest: [Block],
  tag: Int,
  size: Int,
) {
  spec row = first + [block] + rest
  spec record = Stored { address: block.start, tag, payload: now.latest_payload(size) }

  require before.stores_all(first + rest), now.has_added_alone(block, tag, size, before)

  claim now.stores_all(row) and now.awaits_fill(row, block.start, tag, size)
  claim is_permutation(now.records_with(row), before.records_with(first + rest) + [record])
  claim now.records_with(row).size == before.records_with(first + rest).size + 1
  claim layout.space_of(now.records_with(row))
    == layout.space_of(before.records_with(first + rest)) + layout.space_for(size)

  row_is_kept(before, now, first + rest)
  layout.block_is_inserted(now.memory(), first, block, rest)
  prove now.open_records() == [] and before.open_records() == []
  prove now.has_latest_at(row, first.size, block.start, tag, size)
}

// So is a block with any number of records.
pub proof fn block_is_added(
  before: Writer,
  now: Writer,
  first: [Block],
  block: Block,
  rest: [Block],
  added: [Stored],
) {
  spec row = first + [block] + rest

  require before.stores_all(first + rest), now.follows(before, [block], added)
  require before.open_records() == [], now.open_records() == []

  claim now.stores_all(row)
  claim is_permutation(now.records_with(row), before.records_with(first + rest) + added)
  claim now.records_with(row).size == before.records_with(first + rest).size + added.size
  claim layout.space_of(now.records_with(row))
    == layout.space_of(before.records_with(first + rest)) + layout.space_of(added)

  layout.block_is_inserted(now.memory(), first, block, rest)
}

// Filling the latest record changes its payload, and nothing else.
pub proof fn latest_is_filled(
  before: Writer,
  now: Writer,
  row: [Block],
  address: Int,
  tag: Int,
  size: Int,
) {
  spec unfilled = Stored { address, tag, payload: before.latest_payload(size) }
  spec filled = Stored { address, tag, payload: now.latest_payload(size) }

  require before.stores_all(row), before.awaits_fill(row, address, tag, size)
  require size >= 0, now.is_filled_from(before, size)

  claim now.stores_all(row) and filled.payload.size == size
  claim is_permutation(now.records_with(row) + [unfilled], before.records_with(row) + [filled])

  if before.position.from < before.position.used {
    row_is_kept(before, now, row)
    layout.run_is_filled(
      before.open_bytes(),
      now.open_bytes(),
      before.position.base + before.position.from,
      0,
    )
    prove layout.small_record(
      before.open_bytes(),
      before.position.base + before.position.from,
      before.position.last - before.position.from,
    ) == unfilled
    prove layout.small_record(
      now.open_bytes(),
      before.position.base + before.position.from,
      before.position.last - before.position.from,
    ) == filled
  } else {
    prove every at in 0..row.size {
      if before.has_latest_at(row, at, address, tag, size) {
        now.stores_all(row)
          and filled.payload.size == size
          and is_permutation(
            now.records_with(row) + [unfilled],
            before.records_with(row) + [filled],
          )
      }
    } by {
      lone_record_is_filled(before, now, row, at, address, tag, size)
    }
  }
}

proof fn lone_record_is_filled(
  before: Writer,
  now: Writer,
  row: [Block],
  at: Int,
  address: Int,
  tag: Int,
  size: Int,
) {
  spec unfilled = Stored { address, tag, payload: before.latest_payload(size) }
  spec filled = Stored { address, tag, payload: now.latest_payload(size) }

  require before.stores_all(row), before.has_latest_at(row, at, address, tag, size)
  require size >= 0, now.is_filled_from(before, size), before.position.from == before.position.used

  claim now.stores_all(row) and filled.payload.size == size
  claim is_permutation(now.records_with(row) + [unfilled], before.records_with(row) + [filled])

  prove every other, block in row { other == at or now.still_has(block, before) }
  prove now.is_latest(row[at], tag, size)
  prove now.stores(row[at])
  prove layout.records_of(before.memory(), [row[at]]) == [unfilled]
  prove layout.records_of(now.memory(), [row[at]]) == [filled]
  layout.same_bytes_same_records(before.memory(), now.memory(), row[..at])
  layout.same_bytes_same_records(before.memory(), now.memory(), row[at + 1..])
  prove row == row[..at] + [row[at]] + row[at + 1..]
  prove layout.records_of(before.memory(), row)
    == layout.records_of(before.memory(), row[..at])
      + [unfilled]
      + layout.records_of(before.memory(), row[at + 1..])
  prove layout.records_of(now.memory(), row)
    == layout.records_of(now.memory(), row[..at])
      + [filled]
      + layout.records_of(now.memory(), row[at + 1..])
}
