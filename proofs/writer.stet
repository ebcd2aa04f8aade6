// Lemmas about what a writer's changes leave alone.

part of writer

pub proof fn row_is_kept(before: Writer, now: Writer, row: [Block]) {
  require before.stores_all(row), now.keeps(before)

  about now.keeps(before), before.stores_all(row)
  claim now.stores_all(row)
  claim layout.records_of(now.memory(), row) == layout.records_of(before.memory(), row)

  layout.same_bytes_same_records(before.memory(), now.memory(), row)
}

// Filling the latest record changes its payload, and nothing else.
pub proof fn latest_is_filled(
  before: Writer,
  now: Writer,
  row: [Block],
  address: Int,
  tag: Int,
  size: Int,
) {
  spec unfilled = Stored { address, tag, payload: before.latest_payload(size) }
  spec filled = Stored { address, tag, payload: now.latest_payload(size) }

  require before.stores_all(row), before.awaits_fill(row, address, tag, size)
  require size >= 0, now.is_filled_from(before, size)

  claim now.stores_all(row) and filled.payload.size == size
  claim is_permutation(now.records_with(row) + [unfilled], before.records_with(row) + [filled])

  if before.from < before.used {
    prove now.keeps(before)
    row_is_kept(before, now, row)
    layout.run_is_filled(before.open_bytes(), now.open_bytes(), before.base + before.from, 0)
    prove layout.small_record(
      before.open_bytes(),
      before.base + before.from,
      before.last - before.from,
    ) == unfilled
    prove layout.small_record(
      now.open_bytes(),
      before.base + before.from,
      before.last - before.from,
    ) == filled
  } else {
    prove every at in 0..row.size {
      if before.has_latest_at(row, at, address, tag, size) {
        now.stores_all(row)
          and filled.payload.size == size
          and is_permutation(
            now.records_with(row) + [unfilled],
            before.records_with(row) + [filled],
          )
      }
    } by {
      lone_record_is_filled(before, now, row, at, address, tag, size)
    }
  }
}

proof fn lone_record_is_filled(
  before: Writer,
  now: Writer,
  row: [Block],
  at: Int,
  address: Int,
  tag: Int,
  size: Int,
) {
  spec unfilled = Stored { address, tag, payload: before.latest_payload(size) }
  spec filled = Stored { address, tag, payload: now.latest_payload(size) }

  require before.stores_all(row), before.has_latest_at(row, at, address, tag, size)
  require size >= 0, now.is_filled_from(before, size), before.from == before.used

  claim now.stores_all(row) and filled.payload.size == size
  claim is_permutation(now.records_with(row) + [unfilled], before.records_with(row) + [filled])

  prove every other, block in row { other == at or now.still_has(block, before) }
  prove now.is_latest(row[at], tag, size)
  prove now.stores(row[at])
  prove layout.records_of(before.memory(), [row[at]]) == [unfilled]
  prove layout.records_of(now.memory(), [row[at]]) == [filled]
  layout.same_bytes_same_records(before.memory(), now.memory(), row[..at])
  layout.same_bytes_same_records(before.memory(), now.memory(), row[at + 1..])
  prove row == row[..at] + [row[at]] + row[at + 1..]
  prove layout.records_of(before.memory(), row)
    == layout.records_of(before.memory(), row[..at])
      + [unfilled]
      + layout.records_of(before.memory(), row[at + 1..])
  prove layout.records_of(now.memory(), row)
    == layout.records_of(now.memory(), row[..at])
      + [filled]
      + layout.records_of(now.memory(), row[at + 1..])
}
