test footprint {
  0  => 8
  1  => 16
  8  => 16
  9  => 24
  24 => 32
}

test "a header keeps the largest sizes and tag apart" {
  size = each(large_mark - 1, large_mark, filler_mark, 1 << 16)
  var chunk = if is_large(size) {
    large_chunk(0xffff, size)
  } else {
    List.filled(header_size + size, u8(0))
  }

  if not is_large(size) { write_header(edit chunk, 0, 0xffff, size) }
  set_next_footprint(edit chunk, 0, u32.max_value())
  expect record_in(chunk, 0, 0) == Record { address: 0, tag: 0xffff, payload: chunk[header_size..] }
}

// Returns a chunk with a record, and then a filler if there's a gap. Adds
// their blocks to `row`.
fn chunk_with(edit row: List<Block>, number: Size, tag: u16, payload: [u8], gap: Size) -> Chunk {
  start = row.last()?.end else 0
  to = footprint(payload.size)
  var chunk = List.filled(to, u8(0))
  write_header(edit chunk, 0, tag, payload.size)
  chunk[header_size..header_size + payload.size].copy_from(payload)
  end = start + to
  row.push(Block { start, end, chunk: number, from: 0, to })
  if gap > 0 {
    chunk.put_le64(filler_header(gap))
    row.push(Block { start: end, end: end + gap, chunk: number, from: to, to: chunk.size })
  }

  chunk
}

fn covering(start: Address, size: Size) -> Block {
  Block { start, end: start + size, chunk: 0, from: 0, to: header_size }
}

test "a walk steps over a filler of any size" {
  gap = each(0, 8, 16, 4096)
  var row = List<Block>()
  chunks = [chunk_with(edit row, 0, 1, "abc", gap), chunk_with(edit row, 1, 2, "", gap)]
  expect Walk.new(chunks, row).list() == [
    Record { address: 0, tag: 1, payload: "abc" },
    Record { address: 16 + gap, tag: 2, payload: "" },
  ]
}

test "a walk finds nothing where there are only fillers, or no blocks" {
  var chunk = Chunk()
  chunk.put_le64(filler_header(64))
  expect Walk.new([chunk], [covering(0, 64)]).count() == 0
  expect Walk.new([], []).count() == 0
}

test "blocks cover the region only if they have no gap or overlap" {
  expect cover_exactly([], 0) and cover_exactly([covering(0, 16), covering(16, 8)], 24)
  expect not cover_exactly([covering(0, 16), covering(each(8, 24), 8)], 24)
  expect not cover_exactly([covering(0, 16)], 24)
}

test "a filler's address finds no record" {
  var row = List<Block>()
  chunk = chunk_with(edit row, 0, 1, "abc", 8)
  expect row[0].record_at(chunk, 0)?.tag == 1 and row[1].record_at(chunk, 16) is none
}

test "a payload of any small size is copied whole" {
  from = List.filled_by(each(0..70), at => u8(at + 1))
  var to = List.filled(from.size, u8(0))
  copy_payload(edit to, from)
  expect to == from
}

// Returns how many records of these sizes go in their first block.
fn first_block_count(sizes: [Size]) -> Size {
  zeros = List.filled(1 << 17, u8(0))
  first_block_of(sizes.map(size => NewRecord { tag: 0, payload: zeros[..size] })).size
}

test "records share a block of up to 64 KB, and a large one is alone" {
  expect first_block_count([0, 8, 24]) == 3
  expect first_block_count(List.filled(3000, 24)) == 2048
  expect first_block_count([65_520, 0, 0]) == 2
  size = each(large_mark - 1, large_mark, 1 << 17)
  expect first_block_count([size, 0]) == 1 and first_block_count([0, size]) == 1
}
