// Checks that an isolated job is no slower late in a long batch of large records, or just after a
// large call.

import stretches { Arena, Region }
import tasks
import ./support { median, work_on_blanks }

const large_jobs = 32_000

fn add_large_record() { work_on_blanks(0, 1, 70_000) }

// Returns the median time of the first quarter of the jobs, and that of the last.
fn time_large_jobs(is_isolated: Bool) -> (Duration, Duration) {
  var arena = Arena.new(1 << 40, 1)
  times = with Region = edit arena {
    List.filled_by(large_jobs, _ => {
      start = Clock.monotonic()
      if is_isolated { tasks.isolated(add_large_record) } else { add_large_record() }
      Clock.monotonic() - start
    })
  }

  total = arena.end_batch().figures.total()
  if (total.records, total.refills, total.placed_separately) != (large_jobs, 127, 2770) {
    panic("the batch has {total}")
  }

  (median(times.first_items(large_jobs / 4)), median(times.last_items(large_jobs / 4)))
}

fn run_large_jobs() {
  (plain_early, plain_late) = time_large_jobs(false)
  (early, late) = time_large_jobs(true)
  Console.print(
    "early jobs take {early} ({plain_early} plain), and late ones {late} ({plain_late})"
  )
  if late - plain_late > early - plain_early + 100us { panic("late jobs are slower") }
}

// Returns the time of a job that adds one record, just after a call that added a gigabyte.
fn time_job_after_large_call() -> Duration {
  var arena = Arena.new(1 << 40, 1)
  time = with Region = edit arena {
    work_on_blanks(0, 1_000_000, 1000)
    start = Clock.monotonic()
    tasks.isolated(() => work_on_blanks(0, 1, 24))
    Clock.monotonic() - start
  }

  if arena.end_batch().walk().count() != 1_000_001 { panic("records were lost") }
  time
}

// The arena is in an isolated task too. A busy machine can hold a job up, so it gets three tries.
fn run_job_after_large_call() {
  for _ in 0..3 {
    time = tasks.isolated(time_job_after_large_call)
    Console.print("a job after a large call takes {time}")
    if time < 3ms { return }
  }

  panic("a job is slow after a large call")
}

fn main() {
  run_job_after_large_call()
  run_large_jobs()
}
