test footprint {
  0  => 8
  1  => 16
  8  => 16
  9  => 24
  24 => 32
}

test "a header keeps the largest size and tag apart" {
  header = record_header(0xffff, max_capacity - 1)
  expect payload_size_in(header) == max_capacity - 1
  expect tag_in(header) == 0xffff and not is_filler(header)
}

// Returns a block with one record, and then a filler of `gap` bytes.
fn block_with(start: Address, tag: u16, payload: [u8], gap: Size) -> Block {
  used = footprint(payload.size)
  var block = Block.new(start, used + gap)
  block.bytes.store_le64(0, record_header(tag, payload.size))
  block.bytes[header_size..header_size + payload.size].copy_from(payload)
  block.fill_rest(used)
  block
}

test "a walk steps over a filler of any size" {
  gap = each(0, 8, 16, 4096)
  row = [block_with(0, 1, "abc", gap), block_with(16 + gap, 2, "", gap)]
  expect Walk.new(row).list() == [
    Record { address: 0, tag: 1, payload: "abc" },
    Record { address: 16 + gap, tag: 2, payload: "" },
  ]
}

test "a walk finds nothing where there are only fillers, or no blocks" {
  var block = Block.new(0, 64)
  block.fill_rest(0)
  expect Walk.new([block]).count() == 0
  expect Walk.new([]).count() == 0
}

test "blocks cover the region only if they have no gap or overlap" {
  expect cover_exactly([], 0) and cover_exactly([Block.new(0, 16), Block.new(16, 8)], 24)
  expect not cover_exactly([Block.new(0, 16), Block.new(each(8, 24), 8)], 24)
  expect not cover_exactly([Block.new(0, 16)], 24)
}

test "a filler's address finds no record" {
  row = [block_with(0, 1, "abc", 8)]
  expect record_at(row, 0)?.tag == 1 and record_at(row, 16) is none
}

test "a payload of any small size is copied whole" {
  from = List.filled_by(each(0..70), at => u8(at + 1))
  var to = List.filled(from.size, u8(0))
  copy_payload(edit to, from)
  expect to == from
}
