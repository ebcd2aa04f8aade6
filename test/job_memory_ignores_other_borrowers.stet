// Runs isolated jobs that call `work` many times, and checks that none is stopped for the records
// of the others.

import stretches { Arena, Batch, Region }
import tasks
import ./support { work_on_blanks }

// Each job borrows every thread's buffer in turn.
fn run_jobs_in_turn(threads: Size, memory: Size) -> Batch {
  var arena = Arena.new(1 << 30, threads)
  with Region = edit arena {
    for _ in 0..2000 {
      tasks.isolated(limits: tasks.Limits { memory }, () => {
        for thread in 0..threads { work_on_blanks(thread, 100, 24) }
      })
    }
  }

  arena.end_batch()
}

// The jobs take turns at one thread's buffer.
fn run_jobs_together() -> Batch {
  var arena = Arena.new(1 << 30, 1)
  with Region = edit arena {
    tasks.each_index(16, _ => tasks.isolated(limits: tasks.Limits { memory: 16 << 20 }, () => {
      for _ in 0..20 {
        work_on_blanks(0, 4096, 24)
        _ = tasks.sleep(1ms)
      }
    }))
  }

  arena.end_batch()
}

fn run_all() {
  line = "{run_jobs_in_turn(4, 8 << 20).figures.total()}"
  if line
      != "800,000 records, 1,032 refills, 0 placed separately, 0.73% wasted "
        + "(9952 bytes abandoned, 178528 stranded)" {
    panic("four threads have {line}")
  }

  total = run_jobs_in_turn(32, 16 << 20).figures.total()
  if (total.records, total.refills) != (6_400_000, 8256) { panic("32 threads have {total}") }
  if run_jobs_together().walk().count() != 1_310_720 { panic("records were lost") }
}

fn main() {
  run_all()
  tasks.isolated(run_all)
}
