// Has real threads build millions of linked records, in a region that's roomy and then in one that
// they fill, and checks each batch's walk against what every thread says that it added.

import cores
import stretches { Arena, Batch, Full, Region }
import ./support { insist }

const thread_numbers: List<Int> = [0, 1, 2, 3, 4, 5, 6, 7]

fn payload_size(number: Int) -> Size {
  if number % 997 == 0 { 3000 } else { 16 + number % 23 }
}

// Each record holds its number and the address of its thread's previous one. Returns how many were
// added before the region was full.
fn add_chain(thread: Int) -> Int {
  stretches.work(thread, (edit buffer) => {
    count = 100_000 * (thread + 1)
    var previous = 0
    for number in 0..count {
      link = u64(previous)
      previous = buffer.build(u16(thread), payload_size(number), (edit payload) => {
        payload.store_le64(0, u64(number))
        payload.store_le64(8, link)
      }) catch Full(_) {
        return number
      }
    }

    count
  })
}

fn check_batch(batch: Batch, counts: [Int]) {
  var is_seen = counts.map(count => List.filled(count, false)), end = 0
  for record in batch.walk() {
    number = Int(record.payload.load_le64(0))
    insist(record.address >= end, "records don't overlap")
    insist(record.payload.size == payload_size(number), "a record keeps its size")
    insist(not replace(edit is_seen[record.tag][number], true), "no record is visited twice")
    end = record.address + 8 + record.payload.size
    if number > 0 {
      previous = batch.record_at(Int(record.payload.load_le64(8))) else panic("a link is broken")
      insist(previous.tag == record.tag, "a link stays in its thread")
      insist(previous.payload.load_le64(0) == u64(number - 1), "a link leads one record back")
    }
  }

  insist(is_seen.all(flags => not flags.has(false)), "every record is visited")
  insist(batch.figures.threads.map(usage => usage.records) == counts, "the figures count them all")
}

fn main() {
  for (capacity, is_roomy) in [(256 << 20, true), (32 << 20, false)] {
    var arena = Arena.new(capacity, thread_numbers.size)
    for _ in 0..3 {
      counts = with Region = edit arena { cores.map(thread_numbers, add_chain) }
      batch = arena.end_batch()
      check_batch(batch, counts)

      total = batch.figures.total()
      insist((total.records == 3_600_000) == is_roomy, "only the small region fills")
      insist(total.claimed_bytes() + batch.figures.unclaimed_bytes == capacity, "no byte is lost")
      insist(total.wasted_bytes() * 20 < total.claimed_bytes(), "under 5% is wasted")
      Console.print("{total}")
    }
  }
}
