// Four threads with very different appetites share an arena for five batches. Each thread's
// stretches settle at about 50 refills a batch, even after the lightest one suddenly gets busy.

import cores
import stretches { Arena, Region }

const threads = 4
const reading_tag: u16 = 1
const note_tag: u16 = 2

fn readings_due(batch_number: Int, thread: Int) -> Int {
  if thread == 3 and batch_number >= 3 {
    500_000
  } else {
    [1_000_000, 200_000, 50_000, 5000][thread]
  }
}

fn take_readings(thread: Int, count: Int) {
  stretches.work(thread, (edit buffer) => {
    for number in 0..count {
      buffer.build(reading_tag, 8, (edit payload) => payload.store_le64(0, u64(number % 10)))

      // Now and then there's a larger record, which may not fit in what's left of the stretch.
      if number % 1000 == 0 { buffer.add(note_tag, "calibrated ".repeat(200)) }
    }
  })
}

fn main() {
  var arena = Arena.new(64 << 20, threads)
  for batch_number in 1..=5 {
    with Region = edit arena {
      cores.each(threads, thread => take_readings(thread, readings_due(batch_number, thread)))
    }

    batch = arena.end_batch()
    var sum: u64 = 0
    for record in batch.walk() {
      if record.tag == reading_tag { sum += record.payload.load_le64(0) }
    }

    Console.print("batch {batch_number}: the readings add up to {sum}")
    for thread, usage in batch.figures.threads { Console.print("  thread {thread}: {usage}") }
  }
}
