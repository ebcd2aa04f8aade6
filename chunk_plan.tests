test "small chunks start at the demand, and double from whatever a record needed" {
  var plan = ChunkPlan.new(3000)
  expect [0, 0, 20_000, 0, 0].map(needed => plan.start_chunk(needed))
    == [3000, 6000, 20_000, 40_000, 49_024]
  expect [0, 1 << 30].map(demand => ChunkPlan.new(demand).next_small_size) == [1024, 49_024]
}

test "a call gets large chunks once it has written 1 MB, apart from what was carried over" {
  var plan = ChunkPlan.new(1 << 20)
  plan.finish_chunk(2 << 20)
  plan.start_call(carried: 1000)
  plan.finish_chunk(1 << 20)
  plan.finish_chunk(999)
  expect plan.start_chunk(0) == 49_024
  plan.finish_chunk(1)
  expect plan.start_chunk(0) == 2 << 20
}

test "a chunk is trimmed only after the first call, and only if that saves over a sixteenth" {
  var plan = ChunkPlan.new(0)
  expect not plan.should_trim(160, 1024)
  plan.start_call(carried: 0)
  expect plan.should_trim(160, 171) and not plan.should_trim(160, 170)
}
