// Times loads that are unlike the usual one, so that tuning for that doesn't quietly slow them.

import stretches { Arena, Region, Tuning }

// Runs batches of records on one thread, with the sizes in turn, and prints nanoseconds a record.
fn time(name: Str, tuning: Tuning, sizes: [Size], records: Int, batches: Int) {
  var arena = Arena.new(1 << 30, 1, tuning), addresses = List<Int>(), times = [0s; 3], bytes = 0
  source = List.filled(sizes.max() else 0, u8(7))
  for _ in 0..batches {
    addresses.clear()
    start = Clock.monotonic()
    with Region = edit arena {
      stretches.work(0, (edit buffer) => {
        for _ in 0..records / sizes.size {
          for size in sizes { addresses.push(buffer.add(0, source[..size])) }
        }
      })
    }

    batch = arena.end_batch()
    built = Clock.monotonic()
    for record in batch.walk() { bytes += record.payload.size }
    walked = Clock.monotonic()

    // A large prime stride scatters the lookups.
    for at in 0..addresses.size {
      record = batch.record_at(addresses[at * 1_000_003 % addresses.size])
      bytes -= record?.payload.size else panic("a record is missing")
    }

    for at, lap in [built - start, walked - built, Clock.monotonic() - walked] { times[at] += lap }
  }

  if bytes != 0 { panic("the walk and the lookups disagree") }
  each = times.map(lap => (lap.float_seconds() * 1e9 / F64(records * batches)).to_fixed(1))
  Console.print("{name}: add {each[0]}, walk {each[1]}, look up {each[2]}")
}

fn main() {
  usual = Tuning {}
  time("three records", usual, [5, 16, 40], 3, 1_000_000)
  time("0 to 7 bytes", usual, [0, 3, 7, 1], 4_000_000, 10)
  time("24 bytes", usual, [24], 4_000_000, 10)
  time("41 to 300 bytes", usual, [41, 300, 64, 100], 1_000_000, 10)
  time("2 to 50 KB", usual, [2000, 50_000, 9000], 9000, 30)
  time("small and huge", usual, [16, 70_000, 24, 1_000_000], 800, 30)
  time("tiny stretches", Tuning { min_stretch: 64, target_refills: 1 << 30 }, [16, 40], 500_000, 10)
}
