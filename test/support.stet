// What the scripts share. It has no `main`, so it isn't run itself. The tests in tests/ use it too.

import random
import stretches { Buffer, Full, Region }
import unix { Process }

// What a group fails with, when a test wants it taken back.
pub data BadOrder { number: Int = 0 }

pub fn insist(holds: Bool, what: Str) {
  if not holds { panic("expected that {what}") }
}

// Adds `count` records, each of `size` zeros.
pub fn add_blanks(edit buffer: Buffer, count: Size, size: Size) fails Full uses Region {
  for _ in 0..count {
    buffer.build(0, size, (edit _) => {})
  }
}

// The same, in a call of `work` of its own.
pub fn work_on_blanks(thread: Int, count: Size, size: Size) {
  stretches.work(thread, (edit buffer) => add_blanks(edit buffer, count, size))
}

// Returns the most bytes that this process has held so far. That never falls, so each script that
// checks it has to be a process of its own.
pub fn peak_memory() -> Int {
  :ok(_, _, peak) = Process.resource_usage() else panic("the peak memory isn't known")
  peak
}

// A median isn't upset by whatever else the machine is doing.
pub fn median(times: [Duration]) -> Duration { times.sorted()[times.size / 2] }

// Returns a number up to `most`, once that has been halved up to `halvings` times. So each of those
// scales is as likely.
pub fn draw_up_to(edit rng: random.Rng, most: Size, halvings: Size) -> Size {
  rng.below((most >> rng.below(halvings + 1)) + 1)
}
