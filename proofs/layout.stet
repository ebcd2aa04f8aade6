// Lemmas about runs and blocks.

part of layout

// A record is written after a run, and its footprint is noted in the header before it.
pub proof fn run_grows(before: [u8], now: [u8], start: Int, at: Int) {
  spec last = last_start(before, at)

  require is_run(before, at)
  require has_small_record(now, before.size), after(now, before.size) == now.size
  require next_footprint_at(now, last) == now.size - before.size
  require every i in 0..before.size { last + 4 <= i < last + 8 or now[i] == before[i] }
  decreases before.size - at

  claim is_run(now, at) and last_start(now, at) == before.size
  claim run_records(now, start, at)
    == run_records(before, start, at) + [small_record(now, start, before.size)]

  prove size_at(now, at) == size_at(before, at) and tag_at(now, at) == tag_at(before, at)
  prove small_record(now, start, at) == small_record(before, start, at)
  next = after(before, at)
  if next < before.size {
    run_grows(before, now, start, next)
    prove size_at(now, next) == size_at(before, next)
    prove next_footprint_at(now, at) == next_footprint_at(before, at)
  }
}

// Nothing reads the footprint that a run's last header has for the next record.
pub proof fn last_link_is_ignored(before: [u8], now: [u8], start: Int, at: Int) {
  spec last = last_start(before, at)

  require is_run(before, at), differs_only_in(now, before, last + 4, last + 8)
  decreases before.size - at

  claim is_run(now, at) and last_start(now, at) == last
  claim run_records(now, start, at) == run_records(before, start, at)

  prove size_at(now, at) == size_at(before, at) and tag_at(now, at) == tag_at(before, at)
  prove small_record(now, start, at) == small_record(before, start, at)
  next = after(before, at)
  if next < before.size {
    last_link_is_ignored(before, now, start, next)
    prove size_at(now, next) == size_at(before, next)
    prove next_footprint_at(now, at) == next_footprint_at(before, at)
  }
}

// The payload of a run's last record is overwritten.
pub proof fn run_is_filled(before: [u8], now: [u8], start: Int, at: Int) {
  spec last = last_start(before, at)

  require is_run(before, at), differs_only_in(now, before, last + 8, before.size)
  decreases before.size - at

  claim is_run(now, at) and last_start(now, at) == last
  claim run_records(now, start, at).size == run_records(before, start, at).size
  claim is_permutation(
    run_records(now, start, at) + [small_record(before, start, last)],
    run_records(before, start, at) + [small_record(now, start, last)],
  )

  prove size_at(now, at) == size_at(before, at) and tag_at(now, at) == tag_at(before, at)
  next = after(before, at)
  if next < before.size {
    run_is_filled(before, now, start, next)
    prove small_record(now, start, at) == small_record(before, start, at)
    prove size_at(now, next) == size_at(before, next)
    prove next_footprint_at(now, at) == next_footprint_at(before, at)
  }
}

pub proof fn same_bytes_same_records(before: [Chunk], now: [Chunk], row: [Block]) {
  require every block in row { bytes_of(now, block) == bytes_of(before, block) }
  decreases row.size
  claim records_of(now, row) == records_of(before, row)

  if row.size > 0 { same_bytes_same_records(before, now, row[..row.size - 1]) }
}

pub proof fn block_is_inserted(chunks: [Chunk], first: [Block], block: Block, rest: [Block]) {
  claim is_permutation(
    records_of(chunks, first + [block] + rest),
    records_of(chunks, first + rest) + records_of(chunks, [block]),
  )
}

// Adding a record and then replacing it is the same as adding its replacement.
pub proof fn record_is_replaced(
  before: [Stored],
  middle: [Stored],
  now: [Stored],
  first: Stored,
  second: Stored,
) {
  require is_permutation(middle, before + [first]), is_permutation(now + [first], middle + [second])
  claim is_permutation(now, before + [second])
}

pub proof fn rows_are_joined(
  chunks: [Chunk],
  row: [Block],
  more: [Chunk],
  later: [Block],
  moved: [Block],
) {
  require are_sound(chunks, row), are_sound(more, later), is_renumbered(moved, later, chunks.size)
  claim are_sound(chunks + more, row + moved)
  claim records_of(chunks + more, row + moved) == records_of(chunks, row) + records_of(more, later)
  claim extent_of(moved) == extent_of(later)

  same_bytes_same_records(chunks, chunks + more, row)
  flat_map_same(
    moved,
    block => block_records(bytes_of(chunks + more, block), block.start),
    later,
    block => block_records(bytes_of(more, block), block.start),
  )
}

// How many times a record is in some blocks is the sum of its counts in each.
proof fn count_by_blocks(chunks: [Chunk], row: [Block], record: Stored) {
  decreases row.size
  claim records_of(chunks, row).count_of(record)
    == row.sum(block => block_records(bytes_of(chunks, block), block.start).count_of(record))

  if row.size > 0 { count_by_blocks(chunks, row[..row.size - 1], record) }
}

pub proof fn order_of_blocks_is_ignored(chunks: [Chunk], row: [Block], other: [Block]) {
  require is_permutation(row, other), are_sound(chunks, other)
  claim are_sound(chunks, row)
  claim is_permutation(records_of(chunks, row), records_of(chunks, other))

  prove every record in records_of(chunks, row) + records_of(chunks, other) {
    records_of(chunks, row).count_of(record) == records_of(chunks, other).count_of(record)
  } by {
    count_by_blocks(chunks, row, record)
  }
}

proof fn run_is_laid_out(bytes: [u8], start: Int, at: Int) {
  require is_run(bytes, at)
  decreases bytes.size - at
  claim are_laid_out(run_records(bytes, start, at), start + at, start + bytes.size)

  next = after(bytes, at)
  if next < bytes.size { run_is_laid_out(bytes, start, next) }
}

pub proof fn block_is_laid_out(chunks: [Chunk], block: Block) {
  spec bytes = bytes_of(chunks, block)

  require is_sound(chunks, block)

  claim block.start < block.end
  claim are_laid_out(block_records(bytes, block.start), block.start, block.end)

  if is_run(bytes, 0) { run_is_laid_out(bytes, block.start, 0) }
}

pub proof fn row_is_laid_out(chunks: [Chunk], row: [Block]) {
  require are_sound(chunks, row), covers(row, end_of(row))
  decreases row.size
  claim are_laid_out(records_of(chunks, row), 0, end_of(row))

  if row.size > 0 {
    (first, block) = (row[..row.size - 1], row[row.size - 1])
    row_is_laid_out(chunks, first)
    block_is_laid_out(chunks, block)
  }
}

pub proof fn cover_is_in_order(chunks: [Chunk], row: [Block]) {
  require are_sound(chunks, row), covers(row, end_of(row))
  decreases row.size
  claim are_in_order(row) and every block in row { block.end <= end_of(row) }

  if row.size > 0 { cover_is_in_order(chunks, row[..row.size - 1]) }
}

proof fn run_has_its_records(bytes: [u8], start: Int, at: Int) {
  decreases bytes.size - at
  claim every record in run_records(bytes, start, at) {
    has_small_record(bytes, record.address - start)
      and record == small_record(bytes, start, record.address - start)
  }

  if has_small_record(bytes, at) { run_has_its_records(bytes, start, after(bytes, at)) }
}

// Reading the header at a record's address gives that record.
proof fn record_is_read(answer: Record?, chunks: [Chunk], block: Block, address: Int) {
  spec bytes = bytes_of(chunks, block)

  require is_sound(chunks, block), is_read_in(answer, chunks, block, address)

  claim finds(answer, block_records(bytes, block.start), address)

  run_has_its_records(bytes, block.start, 0)
}

// A lookup only has to read the block that has the address.
pub proof fn lookup_is_right(answer: Record?, chunks: [Chunk], row: [Block], address: Int) {
  require are_sound(chunks, row)
  require every block in row {
    if block.start <= address < block.end { is_read_in(answer, chunks, block, address) }
  }

  decreases row.size
  claim finds(answer, records_of(chunks, row), address)

  if row.size > 0 {
    block = row[row.size - 1]
    lookup_is_right(answer, chunks, row[..row.size - 1], address)
    block_is_laid_out(chunks, block)
    if block.start <= address < block.end { record_is_read(answer, chunks, block, address) }
  }
}

pub proof fn lists_are_joined(first: [NewRecord], second: [NewRecord], start: Int) {
  decreases second.size
  claim side_by_side(first + second, start)
    == side_by_side(first, start) + side_by_side(second, start + space_for_all(first))

  if second.size > 0 { lists_are_joined(first, second[..second.size - 1], start) }
}
