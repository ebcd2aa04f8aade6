// Returns blocks of these sizes, and their chunks. Each starts with a record whose tag is its
// position.
fn row_of(sizes: [Size]) -> (List<Chunk>, List<Block>) {
  var chunks = List<Chunk>(), row = List<Block>()
  for position, size in sizes {
    start = row.last()?.end else 0
    var chunk = List.filled(16, u8(0))
    blocks.write_header(edit chunk, 8, u16(position), 0)
    chunks.push(chunk)
    row.push(Block { start, end: start + size, chunk: position, from: 8, to: 16 })
  }

  (chunks, row)
}

test "it finds each block's record, however the blocks fall among the pages" {
  page = 1 << page_shift
  sizes: List<Size> = List.filled_by(4, _ => each(8, page - 8, page, 2 * page + 8))
  (chunks, row) = row_of(sizes)
  index = Index.new(row)
  for position, block in row {
    expect index.record_at(chunks, row, block.start)?.tag == u16(position)
  }

  expect index.record_at(chunks, row, sizes.sum()) is none
  expect index.record_at(chunks, row, blocks.max_capacity) is none
}

test "an empty batch has no record" { expect Index.new([]).record_at([], [], 0) is none }
