// Returns blocks of these sizes, and their chunks. Each starts with a record whose tag is its
// position. Unless `is_stored`, they take no more memory than fillers would.
fn row_of(sizes: [Size], is_stored: Bool) -> (List<Chunk>, List<Block>) {
  var chunks = List<Chunk>(), row = List<Block>()
  for position, size in sizes {
    start = row.last()?.end else 0
    var chunk = List.filled(8 + if is_stored { size } else { 8 }, u8(0))
    blocks.write_header(edit chunk, 8, u16(position), 0)
    row.push(Block { start, end: start + size, chunk: position, from: 8, to: chunk.size })
    chunks.push(chunk)
  }

  (chunks, row)
}

fn expect_each_record(index: Index, chunks: [Chunk], row: [Block]) {
  for position, block in row {
    expect index.record_at(chunks, row, block.start)?.tag == u16(position)
  }

  expect index.record_at(chunks, row, row[row.size - 1].end) is none
  expect index.record_at(chunks, row, blocks.max_capacity) is none
}

test "it finds each block's record, however the blocks fall among the pages" {
  page = 1 << least_page_bits
  (chunks, row) = row_of(List.filled_by(4, _ => each(8, page - 8, page, 2 * page + 8)), true)
  index = Index.new(row)
  expect index.page_bits == least_page_bits
  expect_each_record(index, chunks, row)
}

test "it stays small and finds each record, however much space the blocks claim without storing" {
  (chunks, row) = row_of(List.filled_by(4, _ => each(8, 1 << 20, (1 << 45) - 8, 1 << 45)), false)
  index = Index.new(row)
  expect index.pages.size <= 5
  expect_each_record(index, chunks, row)
}

test "an empty batch has no record" { expect Index.new([]).record_at([], [], 0) is none }
