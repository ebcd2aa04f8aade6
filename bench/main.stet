// Times batches of small records, against an arena that takes its lock for each record.
//
// Arguments: the number of threads, and the number of records in a batch.

import cores
import stretches { Arena, Region }

const batches = 8

// Payloads have 8 to 32 bytes.
fn payload_size(number: Int) -> Size { 8 + 8 * (number & 3) }

const largest_footprint = 40

locked type PlainArena { bytes: List<u8>, top: Size = 0 }

port PlainRegion {
  add(size: Size, first_word: u64)
}

PlainArena is PlainRegion {
  fn add(edit self, size: Size, first_word: u64) {
    @bytes.store_le64(@top, u64(size))
    @bytes.store_le64(@top + 8, first_word)
    @top += 8 + size
  }
}

fn nanoseconds_each(elapsed: Duration, records: Int) -> Text {
  (elapsed.float_seconds() * 1e9 / F64(records)).to_fixed(2)
}

fn time_plain(threads: Int, records_each: Int) {
  records = threads * records_each

  // Filling it with ones has the system provide the memory before the clock starts.
  var arena = PlainArena { bytes: List.filled(records * largest_footprint, u8(1)) }
  start = Clock.monotonic()
  with PlainRegion = edit arena {
    cores.each(threads, _ => {
      for number in 0..records_each { PlainRegion.add(payload_size(number), u64(number)) }
    })
  }

  Console.print("a lock for each record: {nanoseconds_each(Clock.monotonic() - start, records)} ns")
}

fn add_records(thread: Int, count: Int) {
  stretches.work(thread, (edit buffer) => {
    for number in 0..count {
      buffer.build(0, payload_size(number), (edit payload) => payload.store_le64(0, u64(number)))
    }
  })
}

fn time_stretches(threads: Int, records_each: Int) {
  records = threads * records_each
  var arena = Arena.new(records * largest_footprint, threads)
  for _ in 0..batches {
    start = Clock.monotonic()
    with Region = edit arena {
      cores.each(threads, thread => add_records(thread, records_each))
    }

    batch = arena.end_batch()
    built = Clock.monotonic()

    var sum: u64 = 0
    for record in batch.walk() { sum += record.payload.load_le64(0) }
    walked = Clock.monotonic()
    if Int(sum) != records * (records_each - 1) / 2 { panic("the walk's sum is wrong") }

    total = batch.figures.total()
    _ = take batch
    adding = nanoseconds_each(built - start + (Clock.monotonic() - walked), records)
    walking = nanoseconds_each(walked - built, records)
    Console.print("add and discard {adding} ns, walk {walking} ns: {total}")
  }
}

fn main() -> u8 {
  numbers = Env.args().map(argument => argument.to_int())
  if numbers is [some(threads), some(records)]
      and 1 <= threads <= 256
      and threads <= records <= 1 << 31 {
    time_stretches(threads, records / threads)
    time_plain(threads, records / threads)
    return 0
  }

  Log.line("usage: bench THREADS RECORDS, with 1 to 256 threads and THREADS to 2^31 records")
  2
}
