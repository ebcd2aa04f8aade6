// Adds a record that's filled with `byte`, in a new chunk if it has to.
fn Writer.write(edit self, byte: u8, size: Size) -> ignorable Address {
  if not @has_room_for(size) {
    _ = @end_block()
    @start_chunk(footprint(size))
  }

  address = @add_and_clear(0, size, 1 << 20)
  @fill_latest(size, (edit payload) => {
    expect payload.all(was => was == 0)
    payload.fill(byte)
  })

  address
}

test "a rewound writer goes on with the block that it was writing, over zeros" {
  var writer = Writer.new(0)
  writer.write(1, 8)
  writer.mark()
  count = each(0, 1, 100)
  for _ in 0..count { writer.write(0xff, 40) }
  if each(false, true) { writer.freeze() }

  expect writer.rewind() == (count == 100)
  expect writer.write(2, 3) == 16
  block = writer.end_block()
  chunks = writer.take_shelf().into_chunks()
  expect chunks.map(chunk => chunk.size) == [32]
  expect blocks.Walk.new(chunks, [block]).list() == [
    Record { address: 0, tag: 0, payload: [1; 8] },
    Record { address: 16, tag: 0, payload: [2; 3] },
  ]
}

test "a writer goes back to the latest mark that it hasn't dropped" {
  var writer = Writer.new(0)
  for _ in 0..3 {
    writer.mark()
    writer.write(1, 8)
  }

  expect not writer.rewind() and writer.front() == 32
  writer.drop_mark()
  expect writer.rewind() and writer.front() == 0
  expect writer.take_shelf().count() == 0
}

test "a rewound writer clears little at first, and soon as much as before" {
  var writer = Writer.new(1 << 20)
  writer.write(1, 8)
  writer.mark()
  _ = writer.rewind()
  cleared = List.filled_by(7, _ => {
    writer.write(1, 8)
    writer.cleared_end() - writer.front()
  })

  expect cleared == [256, 512, 1024, 2048, 4096, 8192, 8192]
}
