// Times a realistic load. Four threads with unequal, drifting shares fill a 512 MB arena with small
// records. Each batch is then walked, has one thread's chain followed back, and is discarded.
//
// Arguments, both optional: the number of batches, and the fewest records in one, which is half of
// the most. The checksum goes to standard output, and the times go to standard error.

import cores
import random
import stretches { Address, Arena, Batch, Region }

const threads = 4
const copied_tag: u16 = 1
const linked_tag: u16 = 2

// The link in a chain's first record.
const no_link = u64.max_value()

const source: List<u8> = List.filled_by(4096, at => u8.wrap(at * 31 + 7))

data Job { thread: Int, records: Int, seed: u64 }

// Returns the link to the last of the thread's linked records.
fn add_records(job: Job) -> u64 {
  stretches.work(job.thread, (edit buffer) => {
    var state = job.seed, last = no_link
    for _ in 0..job.records {
      state = state *% 6_364_136_223_846_793_005 +% 1_442_695_040_888_963_407
      draw = Int(state >> 32) & 0xffff
      size = if state < u64.max_value() / 2000 { 1024 + draw / 32 } else { 8 + draw * 33 / 65_536 }
      if (state & (1 << 48)) == 0 {
        from = draw & 1023
        buffer.add(copied_tag, source[from..from + size])
      } else {
        link = last
        last = u64(buffer.build(linked_tag, size, (edit payload) => payload.store_le64(0, link)))
      }
    }

    last
  })
}

// Addresses depend on how the threads raced, so the sum leaves the links out.
fn walk(batch: Batch) -> u64 {
  var sum: u64 = 0
  for record in batch.walk() {
    is_copied = u64(record.tag == copied_tag)
    sum = sum +% u64(record.payload.size) +% (record.payload.load_le64(0) *% is_copied)
  }

  sum
}

// Returns the total size of the chain's records.
fn follow(batch: Batch, last: u64) -> u64 {
  var link = last, bytes: u64 = 0
  while link != no_link {
    record = batch.record_at(Address(link)) else panic("a link is broken")
    bytes += u64(record.payload.size)
    link = record.payload.load_le64(0)
  }

  bytes
}

fn run(batches: Int, fewest: Int) {
  var arena = Arena.new(512 << 20, threads), rng = random.new(1), checksum: u64 = 0
  var weights = [400, 300, 200, 100], times = [0s; 4]
  for number in 0..batches {
    records = fewest + rng.below(fewest + 1)
    for edit weight in weights { weight = (weight + rng.below(81) - 40).clamp(50, 600) }
    jobs = List.filled_by(threads, thread => Job {
      thread,
      records: records * weights[thread] / weights.sum(),
      seed: u64(rng.below(1 << 62)),
    })

    start = Clock.monotonic()
    lasts = with Region = edit arena { cores.map(jobs, add_records) }
    batch = arena.end_batch()
    built = Clock.monotonic()
    checksum = checksum *% 31 +% walk(batch)
    walked = Clock.monotonic()
    checksum = checksum *% 31 +% follow(batch, lasts[number % threads])
    followed = Clock.monotonic()
    _ = take batch

    laps = [built - start, walked - built, followed - walked, Clock.monotonic() - followed]
    for at, lap in laps { times[at] += lap }
  }

  Console.print("checksum {checksum}")
  Log.line(
    "ms: add {times[0].ms()}, walk {times[1].ms()}, follow {times[2].ms()}, discard {times[3].ms()}"
  )
}

fn main() -> u8 {
  match Env.args().map(argument => argument.to_int()) {
    [] => run(100, 5_000_000)
    [some(batches), some(fewest)] if 0 <= fewest <= 5_000_000 => run(batches, fewest)
    else => {
      Log.line("usage: load [BATCHES FEWEST_RECORDS], with up to 5,000,000 records")
      return 2
    }
  }

  0
}
