// Places very many lists separately, and then very long ones, and checks that they take little more
// memory than their records do.

import stretches { Arena, NewRecord, Region, Tuning }
import tasks
import ./support { insist, peak_memory }

const job_lines = 190

// Places 160 MB of records separately, in lists of this length. An isolated job then adds another
// list, with just the memory that README.md asks it to have to spare.
fn place_separately(length: Size) {
  lists = 5_000_000 / length
  var arena = Arena.new(1 << 40, 1, Tuning { waste_step: 0 })
  with Region = edit arena {
    stretches.work(0, (edit buffer) => {
      buffer.add(0, "first")
      list = List.filled(length, NewRecord { tag: 1, payload: "a line of just 24 bytes." })
      for _ in 0..lists { buffer.add_all(list) }
    })

    tasks.isolated(limits: tasks.Limits { memory: 8 << 20 }, () => {
      bytes = List.filled(40, u8(5))
      list = List.filled_by(job_lines, at => NewRecord { tag: 2, payload: bytes[..16 + at % 23] })
      _ = stretches.work(0, (edit buffer) => buffer.add_all(list))
    })
  }

  batch = arena.end_batch()
  records = lists * length + job_lines
  insist(batch.figures.total().placed_separately == records, "they're all placed separately")
  insist(batch.walk().count() == 1 + records, "the walk has them all")

  peak = peak_memory()
  Console.print("{peak} bytes at most for lists of {length}")
  insist(peak < 300_000_000, "a list takes little more memory than its records")
}

fn main() {
  for length in [100, 500_000] { place_separately(length) }
}
