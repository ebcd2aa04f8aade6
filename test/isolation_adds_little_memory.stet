// Has isolated jobs add 800 MB each, and checks that they take little more than that.

import stretches { Arena, Region }
import tasks
import ./support { peak_memory, work_on_blanks }

const records = 800_000

fn check_peak() {
  var arena = Arena.new(1 << 40, 1)
  with Region = edit arena {
    tasks.isolated(() => stretches.work(0, (edit buffer) => {
      for _ in 0..records { buffer.build(0, 1000, (edit payload) => payload.fill(7)) }
    }))
  }

  batch = arena.end_batch()
  total = batch.figures.total()
  if (total.refills, total.placed_separately) != (407, 668) { panic("the batch has {total}") }
  if batch.walk().count() != records { panic("records were lost") }

  peak = peak_memory()
  Console.print("{peak} bytes at most")
  if peak >= 850_000_000 { panic("the job took too much memory") }
}

// These records leave 2% of each chunk unused, which comes to more than the job has to spare.
fn check_limit() {
  var arena = Arena.new(1 << 40, 1)
  with Region = edit arena {
    tasks.isolated(limits: tasks.Limits { memory: 12_500 * 64_008 + (8 << 20) }, () => {
      work_on_blanks(0, 12_500, 64_000)
    })
  }

  if arena.end_batch().walk().count() != 12_500 { panic("records were lost") }
}

fn main() {
  check_peak()
  check_limit()
}
