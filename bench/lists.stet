// Times lists of records of 24 bytes, against adding the same records one at a time.

import stretches { Arena, Buffer, NewRecord, Region, Tuning }

const records = 5_000_000
const batches = 6

// Returns the nanoseconds that each record takes in the fastest batch.
fn time(tuning: Tuning, length: Size, as_list: Bool) -> Text {
  var arena = Arena.new(1 << 40, 1, tuning)
  list = List.filled(length, NewRecord { tag: 1, payload: "a line of just 24 bytes." })
  times = List.filled_by(batches, _ => {
    start = Clock.monotonic()
    with Region = edit arena {
      stretches.work(0, (edit buffer) => {
        buffer.add(0, "first")
        for _ in 0..records / length {
          if as_list { buffer.add_all(list) } else { add_each(edit buffer, list) }
        }
      })
    }

    _ = arena.end_batch()
    Clock.monotonic() - start
  })

  (times.sorted()[0].float_seconds() * 1e9 / F64(records)).to_fixed(1)
}

fn add_each(edit buffer: Buffer, list: [NewRecord]) {
  for record in list { buffer.add(record.tag, record.payload) }
}

fn main() {
  // The stretch is so small that every list of five or more is placed separately.
  separately = Tuning { target_refills: 1 << 40, min_stretch: 64, waste_step: 0 }
  for length in [5, 100, 500_000] {
    Console.print(
      "lists of {length}: {time(Tuning {}, length, as_list: true)}, "
        + "if placed separately {time(separately, length, as_list: true)}, "
        + "one at a time {time(Tuning {}, length, as_list: false)}"
    )
  }
}
