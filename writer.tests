// Adds a record that's filled with `byte`, in a new chunk if it has to.
fn Writer.write(edit self, byte: u8, size: Size) -> ignorable Address {
  if not @has_room_for(size) {
    _ = @end_block()
    @start_chunk(footprint(size))
  }

  address = @add_and_clear(0, size, 1 << 20)
  @fill_latest(size, (edit payload) => {
    expect payload.all(was => was == 0)
    payload.fill(byte)
  })

  address
}

test "a rewound writer goes on from its mark, over zeros, and keeps nothing that came after" {
  var writer = Writer.new(0)
  writer.write(1, 8)
  writer.mark()
  count = each(0, 1, 100)
  for _ in 0..count { writer.write(0xff, 40) }
  if each(false, true) { writer.pause() }

  var row = List<Block>()
  if writer.rewind() is some((block, records)) {
    expect records == 1
    row.push(block)
  }

  expect writer.write(2, 3) == 16
  row.push(writer.end_block())
  chunks = writer.take_shelf().into_chunks()
  expect chunks.map(chunk => chunk.size) == if count == 100 { [16, 16] } else { [32] }
  expect row.size == chunks.size
  expect blocks.Walk.new(chunks, row).list() == [
    Record { address: 0, tag: 0, payload: [1; 8] },
    Record { address: 16, tag: 0, payload: [2; 3] },
  ]
}

test "a writer goes back to the latest mark that it hasn't dropped" {
  var writer = Writer.new(0)
  for _ in 0..3 {
    writer.mark()
    writer.write(1, 8)
  }

  expect writer.rewind() is none and writer.front() == 32
  writer.drop_mark()
  expect writer.rewind() is none and writer.front() == 0
  expect writer.take_shelf().into_chunks().flatten() == []
}

test "a rewound writer clears little at first, and soon as much as before" {
  var writer = Writer.new(1 << 20)
  writer.write(1, 8)
  writer.mark()
  _ = writer.rewind()
  cleared = List.filled_by(7, _ => {
    writer.write(1, 8)
    writer.cleared_end() - writer.front()
  })

  expect cleared == [256, 512, 1024, 2048, 4096, 8192, 8192]
}

test "blocks of several records, or of a large one, are written apart from the writer's own" {
  large = List.filled(70_000, u8(3))
  var writer = Writer.new(0), row = List<Block>()
  writer.write(1, 8)
  row.push(writer.end_block())
  row.push(writer.add_block(1000, [
    NewRecord { tag: 1, payload: "tea" },
    NewRecord { tag: 2, payload: "" },
    NewRecord { tag: 3, payload: "bread and jam" },
  ]))
  row.push(writer.add_block(1048, [NewRecord { tag: 4, payload: large }]))
  writer.write(2, 3)
  row.push(writer.end_block())

  expect row.map(block => (block.start, block.end))
    == [(0, 16), (1000, 1048), (1048, 71_056), (16, 32)]
  chunks = writer.take_shelf().into_chunks()
  expect blocks.Walk.new(chunks, row).list() == [
    Record { address: 0, tag: 0, payload: [1; 8] },
    Record { address: 1000, tag: 1, payload: "tea" },
    Record { address: 1016, tag: 2, payload: "" },
    Record { address: 1024, tag: 3, payload: "bread and jam" },
    Record { address: 1048, tag: 4, payload: large },
    Record { address: 16, tag: 0, payload: [2; 3] },
  ]
}
