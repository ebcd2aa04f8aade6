// A thread that's stopped in its work costs the batch, since its records can't all be walked.

import sim
import stretches { Arena, Region, ThreadLost, Tuning }
import tasks
import ../test/support { work_on_blanks }
import ./helpers { address_and_remainder }

fn stop_during_work(thread: Int) {
  expect tasks.isolated(() => stretches.work(thread, (edit buffer) => {
    if each(true, false) { buffer.add(1, "lost") }
    if buffer.remainder() >= 0 { panic("a bug in the worker") }
  })) fails tasks.StopReport { .. }
}

test "whichever threads are stopped during their work, that costs one batch and not the arena" {
  lost = [0, 1, 2].filter(_ => each(false, true))
  first_lost = lost.first() else return
  sim.allow_panics(lost.size)
  var arena = Arena.new(1 << 20, 3, Tuning { min_stretch: 64 })
  with Region = edit arena {
    for thread in 0..3 {
      if lost.has(thread) {
        stop_during_work(thread)
      } else {
        stretches.work(thread, (edit buffer) => buffer.add(0, "discarded"))
      }
    }
  }

  expect arena.end_batch() fails ThreadLost { thread: first_lost }
  addresses = with Region = edit arena {
    [0, 1, 2].map(thread => stretches.work(thread, (edit buffer) => buffer.add(2, "next")))
  }

  // Each thread still has the arena's tuning.
  expect addresses == [0, 80, 160]
  expect arena.end_batch().walk().map(record => (record.address, record.tag))
    == addresses.map(address => (address, u16(2)))
}

test "a lost thread starts again with no demand, and the discarded batch counts for the others" {
  sim.allow_panics(1)
  var arena = Arena.new(1 << 30, 2)
  with Region = edit arena {
    for thread in 0..2 { work_on_blanks(thread, 4000, 248) }
  }

  _ = arena.end_batch()
  with Region = edit arena {
    stop_during_work(0)
    work_on_blanks(1, 8000, 248)
  }

  expect arena.end_batch() fails ThreadLost { thread: 0 }
  firsts = with Region = edit arena { [0, 1].map(thread => address_and_remainder(thread, 8)) }
  expect firsts == [(0, 2048), (2064, 27_648)]
}
