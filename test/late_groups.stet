// Runs failing groups in isolated jobs, and checks that the records before them cost them neither
// time nor memory.

import stretches { Arena, Buffer, Region, Tuning }
import tasks

// This is what README.md asks a job to have to spare.
const limits = tasks.Limits { memory: 8 << 20 }

data BadOrder {}

fn add_records(edit buffer: Buffer, count: Size, size: Size) {
  for _ in 0..count {
    buffer.build(0, size, (edit _) => {})
  }
}

// Returns the median time of 20 rounds, each of 100 groups that add some records and fail.
fn time_job(records: Size, size: Size) -> Duration {
  times = tasks.isolated(
    limits: limits,
    () => stretches.work(0, (edit buffer) => List.filled_by(20, _ => {
      start = Clock.monotonic()
      for _ in 0..100 {
        buffer.group((edit group) => {
          add_records(edit group, records, size)
          fail BadOrder {}
        }) catch BadOrder(_) {}
      }

      Clock.monotonic() - start
    })),
  )

  times.sorted()[times.size / 2]
}

// The same, after `earlier` records of `earlier_size` bytes.
fn time_after(tuning: Tuning, earlier: Size, earlier_size: Size, size: Size) -> Duration {
  var arena = Arena.new(1 << 40, 1, tuning)
  time = with Region = edit arena {
    stretches.work(0, (edit buffer) => add_records(edit buffer, earlier, earlier_size))
    time_job(3, size)
  }

  if arena.end_batch().walk().count() != earlier { panic("the walk has the wrong records") }
  time
}

// The margin is for a busy machine. Copying a chunk or a list for each group would take far longer.
fn compare(tuning: Tuning, earlier: Size, earlier_size: Size, size: Size) {
  (early, late) = (time_after(tuning, 1, 8, size), time_after(tuning, earlier, earlier_size, size))
  Console.print("100 groups take {early} at first, and {late} after {earlier} records")
  if late > early * 10 + 200us { panic("late groups are slower") }
}

fn run_all() {
  one_stretch = Tuning { min_stretch: 1 << 36 }
  compare(Tuning {}, 5_000_000, 24, 24)

  // Nearly every record is a block of its own.
  compare(Tuning { target_refills: 1 << 40, min_stretch: 0 }, 1_000_000, 24, 24)
  compare(Tuning { waste_step: 0, target_refills: 1 << 40 }, 20_000, 3000, 3000)

  // The chunk of 2 MB has room for just one more record. Those before it have 2 MB less 1 KB.
  compare(one_stretch, ((4 << 20) - 1024) / 32 - 1, 24, 24)

  // A page of blocks has room for just one more.
  compare(one_stretch, 1023, 70_000, 70_000)
}

fn main() {
  run_all()
  tasks.isolated(run_all)
}
