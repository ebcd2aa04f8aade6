// Times batches that are added in many calls of `work`, from one record in each to all of them.

import stretches { Arena, Region }

const bytes_in_batch = 128 << 20
const batches = 5

// Prints the nanoseconds that each record takes in the fastest batch.
fn time(size: Size, per_call: Size) {
  var arena = Arena.new(1 << 40, 1), addresses = List<Int>(), best = [forever; 3], bytes = 0
  payload = List.filled(size, u8(7))
  calls = max(bytes_in_batch / (size + 8) / per_call, 1)
  for _ in 0..batches {
    addresses.clear()
    start = Clock.monotonic()
    with Region = edit arena {
      for _ in 0..calls {
        stretches.work(0, (edit buffer) => {
          for _ in 0..per_call { addresses.push(buffer.add(0, payload)) }
        })
      }
    }

    batch = arena.end_batch()
    built = Clock.monotonic()
    for record in batch.walk() { bytes += record.payload.size }
    walked = Clock.monotonic()

    // A large prime stride scatters the lookups.
    for at in 0..addresses.size {
      record = batch.record_at(addresses[at * 1_000_003 % addresses.size])
      bytes -= record?.payload.size else panic("a record is missing")
    }

    for at, lap in [built - start, walked - built, Clock.monotonic() - walked] {
      best[at] = min(best[at], lap)
    }
  }

  if bytes != 0 { panic("the walk and the lookups disagree") }
  each = best.map(lap => (lap.float_seconds() * 1e9 / F64(addresses.size)).to_fixed(2))
  Console.print(
    "{per_call} x {size} bytes a call: add {each[0]}, walk {each[1]}, look up {each[2]}"
  )
}

fn main() {
  for per_call in [1, 100, 3000, 100_000, 4_000_000] { time(24, per_call) }
  for per_call in [100, 2500] { time(1000, per_call) }
  for per_call in [1, 200] { time(20_000, per_call) }
}
