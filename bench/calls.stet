// Times batches that are added in many calls of `work`, from one record in each to all of them.

import stretches { Arena, Region }
import ./laps

const bytes_in_batch = 128 << 20
const batches = 5

// Prints the nanoseconds that each record takes in the fastest batch.
fn time(size: Size, per_call: Size) {
  var arena = Arena.new(1 << 40, 1), addresses = List<Int>(), best = [forever; 3]
  payload = List.filled(size, u8(7))
  calls = max(bytes_in_batch / (size + 8) / per_call, 1)
  for _ in 0..batches {
    times = laps.time_batch(edit arena, edit addresses, (edit lent, edit added) => {
      with Region = edit lent {
        for _ in 0..calls {
          stretches.work(0, (edit buffer) => {
            for _ in 0..per_call { added.push(buffer.add(0, payload)) }
          })
        }
      }
    })

    for at, lap in times { best[at] = min(best[at], lap) }
  }

  laps.print("{per_call} x {size} bytes a call", best, addresses.size, places: 2)
}

fn main() {
  for per_call in [1, 100, 3000, 100_000, 4_000_000] { time(24, per_call) }
  for per_call in [100, 2500] { time(1000, per_call) }
  for per_call in [1, 200] { time(20_000, per_call) }
}
