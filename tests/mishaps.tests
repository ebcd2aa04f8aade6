// A batch whose records can't all be walked must never be returned.

import sim
import stretches { Arena, Region, ThreadLost }
import tasks

test "a thread that's stopped during its work costs one batch, and not the arena" {
  sim.allow_panics(1)
  var arena = Arena.new(1 << 20, 2)
  with Region = edit arena {
    stretches.work(0, (edit buffer) => buffer.add(0, "discarded"))
    expect tasks.isolated(() => stretches.work(1, (edit buffer) => {
      if buffer.add(1, "lost") > 0 { panic("a bug in the worker") }
    })) fails tasks.StopReport { .. }
  }

  expect arena.end_batch() fails ThreadLost { thread: 1 }
  with Region = edit arena { stretches.work(1, (edit buffer) => buffer.add(1, "next")) }
  expect arena.end_batch().walk().map(record => (record.address, record.tag)) == [(0, 1)]
}

fn refill_from_another_arena() -> Int {
  var own = Arena.new(1 << 20, 1), other = Arena.new(1 << 20, 1)
  with Region = edit own {
    stretches.work(0, (edit buffer) => with Region = edit other { buffer.add(0, "astray") })
  }

  own.end_batch().walk().count()
}

test "a buffer that's refilled from another arena is noticed" {
  sim.allow_panics(1)
  expect tasks.isolated(refill_from_another_arena) fails tasks.StopReport { .. }
}
