// The first example in README.md.

import cores
import stretches { Arena, Region }

fn main() {
  var arena = Arena.new(64 << 20, 4)  // 64 MB, for threads 0 to 3.
  for _ in 0..2 {
    with Region = edit arena {
      cores.each(4, thread => stretches.work(thread, (edit buffer) => {
        for _ in 0..100_000 { buffer.add(u16(thread), "a small record") }
      }))
    }

    batch = arena.end_batch()
    bytes = batch.walk().map(record => record.payload.size).sum()
    Console.print("{bytes} bytes in {batch.figures.total()}")
  }  // Dropping a batch discards its records.
}
