// Takes back gigabytes of records, and checks that their memory is freed or used again.

import stretches { Arena, Region, Tuning }
import ./support { BadOrder, peak_memory }

const most_memory = 100_000_000

// Each group writes `records` records of `size` bytes and fails, and a small record follows it.
fn run_groups(tuning: Tuning, groups: Size, records: Size, size: Size) {
  var arena = Arena.new(1 << 40, 1, tuning)
  with Region = edit arena {
    stretches.work(0, (edit buffer) => {
      for number in 0..groups {
        buffer.group((edit group) => {
          for _ in 0..records { group.build(1, size, (edit payload) => payload.fill(0xff)) }
          fail BadOrder {}
        }) catch BadOrder(_) {}

        buffer.add(0, u64(number).le_bytes())
      }
    })
  }

  batch = arena.end_batch()
  if batch.walk().count() != groups { panic("the walk has the wrong number of records") }
  sum = batch.walk().map(record => Int(record.payload.load_le64(0))).sum()
  if sum != groups * (groups - 1) / 2 { panic("a record has changed") }

  peak = peak_memory()
  Console.print("{peak} bytes at most for {batch.figures.total()}")
  if peak > most_memory {
    panic("groups of {records} x {size} bytes took {peak} bytes of memory")
  }
}

fn main() {
  run_groups(Tuning {}, 2000, 1, 1_000_000)

  // These groups outgrow a chunk, within one stretch or across many.
  for tuning in [Tuning {}, Tuning { min_stretch: 1 << 30 }, Tuning { target_refills: 1 << 40 }] {
    run_groups(tuning, 300, 3000, 1000)
  }

  // These are placed separately.
  run_groups(Tuning { waste_step: 0 }, 2000, 100, 5000)

  // A failure that cost even a few dozen bytes would show here.
  run_groups(Tuning {}, 2_000_000, 2, 24)
}
