// Has real threads add orders, one group each, until the arena is full. The batch has to hold just
// the records of the orders that succeeded.

import cores
import stretches { Arena, Batch, Buffer, Full, Region }
import ./support { BadOrder, insist }

const thread_numbers: List<Int> = [0, 1, 2, 3]
const capacity = 64 << 20

// From 5 to 200.
fn records_in(order: Int) -> Size { 5 + order * 37 % 196 }

// Each record holds its order's number, the address of the order's previous one, and its position.
fn add_order(edit buffer: Buffer, order: Int, is_bad: Bool) {
  var previous = 0
  for position in 0..records_in(order) {
    if is_bad and position == records_in(order) / 2 { fail BadOrder {} }
    link = u64(previous)
    previous = buffer.build(u16(position), 16 + position % 23, (edit payload) => {
      payload.store_le64(0, u64(order))
      payload.store_le64(8, link)
    })
  }
}

// Returns the numbers of the orders that succeeded.
fn add_orders(thread: Int) -> List<Int> {
  stretches.work(thread, (edit buffer) => {
    var kept = List<Int>(), count = 0
    loop {
      count += 1
      order = count * thread_numbers.size + thread
      buffer.group((edit group) => add_order(edit group, order, count % 50 == 0)) catch failure {
        match failure {
          BadOrder(_) => continue
          Full(_) => return kept
        }
      }

      kept.push(order)
    }
  })
}

fn check_batch(batch: Batch, kept: [Int]) {
  var is_seen = Map.of(kept, order => (order, List.filled(records_in(order), false)))
  for record in batch.walk() {
    edit flags = is_seen.get(Int(record.payload.load_le64(0))) else panic("a stray is in the batch")
    insist(not replace(edit flags[record.tag], true), "no record is visited twice")
    if record.tag > 0 {
      previous = batch.record_at(Int(record.payload.load_le64(8))) else panic("a link is broken")
      insist(previous.payload[..8] == record.payload[..8], "a link stays in its order")
      insist(previous.tag == record.tag - 1, "a link leads one record back")
    }
  }

  insist(is_seen.all((_, flags) => not flags.has(false)), "every order is whole")
}

fn main() {
  var arena = Arena.new(capacity, thread_numbers.size)
  for _ in 0..5 {
    kept = (with Region = edit arena { cores.map(thread_numbers, add_orders) }).flatten()
    batch = arena.end_batch()
    check_batch(batch, kept)

    total = batch.figures.total()
    insist(total.records == kept.sum(records_in), "only the records that were kept are counted")
    insist(total.taken_back > 0 and batch.figures.unclaimed_bytes < 48, "the arena fills")
    insist(total.claimed_bytes() + batch.figures.unclaimed_bytes == capacity, "no byte is lost")
    Console.print("{total}")
  }
}
