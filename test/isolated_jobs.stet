// Runs each job in `tasks.isolated`, which has a heap of its own, as a pool or a server would. A
// job is stopped if the records of earlier jobs are copied to its heap, since it has no room for
// them. Only a built program shows this, as the test runner makes copies of its own.

import stretches { Arena, Region }
import tasks

// Runs 40 jobs that each add a megabyte, and may use 16.
fn run_equal_jobs() {
  var arena = Arena.new(1 << 30, 1)
  with Region = edit arena {
    for _ in 0..40 {
      tasks.isolated(limits: tasks.Limits { memory: 16 << 20 }, () => {
        stretches.work(0, (edit buffer) => {
          for _ in 0..1000 {
            buffer.build(0, 1000, (edit _) => {})
          }
        })
      })
    }
  }

  if arena.end_batch().walk().count() != 40_000 { panic("records were lost") }
}

fn main() { run_equal_jobs() }
