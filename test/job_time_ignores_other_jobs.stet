// Runs long batches of isolated jobs whose records are large or placed separately, and checks that
// the late jobs cost no more than the early ones.

import stretches { Arena, Region, Tuning }
import tasks
import ./support { add_blanks, median, work_on_blanks }

const large_jobs = 32_000

fn add_large_record() { work_on_blanks(0, 1, 70_000) }

// Returns the median time of the first quarter of the jobs, and that of the last.
fn time_large_jobs(is_isolated: Bool) -> (Duration, Duration) {
  var arena = Arena.new(1 << 40, 1)
  times = with Region = edit arena {
    List.filled_by(large_jobs, _ => {
      start = Clock.monotonic()
      if is_isolated { tasks.isolated(add_large_record) } else { add_large_record() }
      Clock.monotonic() - start
    })
  }

  total = arena.end_batch().figures.total()
  if (total.records, total.refills, total.placed_separately) != (large_jobs, 127, 2770) {
    panic("the batch has {total}")
  }

  (median(times.first_items(large_jobs / 4)), median(times.last_items(large_jobs / 4)))
}

fn run_large_jobs() {
  (plain_early, plain_late) = time_large_jobs(false)
  (early, late) = time_large_jobs(true)
  Console.print(
    "early jobs take {early} ({plain_early} plain), and late ones {late} ({plain_late})"
  )
  if late - plain_late > early - plain_early + 100us { panic("late jobs are slower") }
}

fn run_separate_jobs() {
  var arena = Arena.new(1 << 40, 1, Tuning { waste_step: 0 })
  with Region = edit arena {
    first = stretches.work(0, (edit buffer) => buffer.add(0, "8 bytes!"))
    work_on_blanks(0, 1, 2000)
    for _ in 0..1000 {
      tasks.isolated(limits: tasks.Limits { memory: 16 << 20 }, () => {
        stretches.work(0, (edit buffer) => {
          add_blanks(edit buffer, 1000, 64)
          if buffer.record_at(first)?.payload != "8 bytes!".bytes { panic("a record has changed") }
        })
      })
    }
  }

  batch = arena.end_batch()
  if batch.walk().count() != 1_000_002 { panic("records were lost") }
  if batch.figures.total().placed_separately != 1_000_000 {
    panic("too few were placed separately")
  }
}

// Returns the time of a job that adds one record, just after a call that added a gigabyte.
fn time_job_after_large_call() -> Duration {
  var arena = Arena.new(1 << 40, 1)
  time = with Region = edit arena {
    work_on_blanks(0, 1_000_000, 1000)
    start = Clock.monotonic()
    tasks.isolated(() => work_on_blanks(0, 1, 24))
    Clock.monotonic() - start
  }

  if arena.end_batch().walk().count() != 1_000_001 { panic("records were lost") }
  time
}

// The arena is in an isolated task too. A busy machine can hold a job up, so it gets three tries.
fn run_job_after_large_call() {
  for _ in 0..3 {
    time = tasks.isolated(time_job_after_large_call)
    Console.print("a job after a large call takes {time}")
    if time < 3ms { return }
  }

  panic("a job is slow after a large call")
}

fn main() {
  run_job_after_large_call()
  run_large_jobs()
  run_separate_jobs()
}
