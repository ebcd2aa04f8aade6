// Times loads that are unlike the usual one, so that tuning for that doesn't quietly slow them.

import stretches { Arena, Region, Tuning }
import ./laps

// Runs batches of records on one thread, with the sizes in turn, and prints nanoseconds a record.
fn time(name: Str, tuning: Tuning, sizes: [Size], records: Int, batches: Int) {
  var arena = Arena.new(1 << 30, 1, tuning), addresses = List<Int>(), total = [0s; 3]
  source = List.filled(sizes.max() else 0, u8(7))
  for _ in 0..batches {
    times = laps.time_batch(edit arena, edit addresses, (edit lent, edit added) => {
      with Region = edit lent {
        stretches.work(0, (edit buffer) => {
          for _ in 0..records / sizes.size {
            for size in sizes { added.push(buffer.add(0, source[..size])) }
          }
        })
      }
    })

    for at, lap in times { total[at] += lap }
  }

  laps.print(name, total, records * batches, places: 1)
}

fn main() {
  usual = Tuning {}
  time("three records", usual, [5, 16, 40], 3, 1_000_000)
  time("0 to 7 bytes", usual, [0, 3, 7, 1], 4_000_000, 10)
  time("24 bytes", usual, [24], 4_000_000, 10)
  time("41 to 300 bytes", usual, [41, 300, 64, 100], 1_000_000, 10)
  time("2 to 50 KB", usual, [2000, 50_000, 9000], 9000, 30)
  time("small and huge", usual, [16, 70_000, 24, 1_000_000], 800, 30)
  time("tiny stretches", Tuning { min_stretch: 64, target_refills: 1 << 30 }, [16, 40], 500_000, 10)
}
