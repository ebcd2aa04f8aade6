// Has an isolated job add 800 MB, and checks that the process holds little more than that.

import stretches { Arena, Region }
import tasks
import ./support { peak_memory }

const records = 800_000

fn main() {
  var arena = Arena.new(1 << 40, 1)
  with Region = edit arena {
    tasks.isolated(() => stretches.work(0, (edit buffer) => {
      for _ in 0..records { buffer.build(0, 1000, (edit payload) => payload.fill(7)) }
    }))
  }

  batch = arena.end_batch()
  total = batch.figures.total()
  if (total.refills, total.placed_separately) != (407, 668) { panic("the batch has {total}") }
  if batch.walk().count() != records { panic("records were lost") }

  peak = peak_memory()
  Console.print("{peak} bytes at most")
  if peak >= 850_000_000 { panic("the job took too much memory") }
}
