// Has real threads add orders, one list each, until the arena is full. The walk has to find each
// order's lines one after another.

import cores
import stretches { Arena, Batch, Buffer, Full, NewRecord, Region }
import ./support { insist }

const thread_numbers: List<Int> = [0, 1, 2, 3]
const capacity = 64 << 20

// From 5 to 200.
fn lines_in(order: Int) -> Size { 5 + order * 37 % 196 }

// Each line starts with its order's number, and has its position as its tag.
fn add_order(edit buffer: Buffer, order: Int) {
  bytes = concat([u64(order).le_bytes(), [0; 32]])
  buffer.add_all(List.filled_by(lines_in(order), at => NewRecord {
    tag: u16(at),
    payload: bytes[..16 + at % 23],
  }))
}

// Returns the numbers of the orders that were accepted.
fn add_orders(thread: Int) -> List<Int> {
  stretches.work(thread, (edit buffer) => {
    var kept = List<Int>()
    loop {
      order = kept.size * thread_numbers.size + thread
      add_order(edit buffer, order) catch Full(_) { return kept }
      kept.push(order)
    }
  })
}

// Returns the numbers of the orders, as a reader that never puts one back together finds them.
fn read_orders(batch: Batch) -> List<Int> {
  var walk = batch.walk(), orders = List<Int>()
  while walk.next() is some(first) {
    order = Int(first.payload.load_le64(0))
    insist(first.tag == 0, "an order starts with its first line")
    for position in 1..lines_in(order) {
      line = walk.next() else panic("an order is cut short")
      insist(line.payload[..8] == first.payload[..8], "no record comes between an order's lines")
      insist(line.tag == position and batch.record_at(line.address) == line, "they're in order")
    }

    orders.push(order)
  }

  orders
}

fn main() {
  var arena = Arena.new(capacity, thread_numbers.size)
  for _ in 0..5 {
    kept = (with Region = edit arena { cores.map(thread_numbers, add_orders) }).flatten()
    batch = arena.end_batch()
    insist(read_orders(batch).sorted() == kept.sorted(), "the batch has just the accepted orders")

    total = batch.figures.total()
    insist(total.claimed_bytes() + batch.figures.unclaimed_bytes == capacity, "no byte is lost")
    Console.print("{kept.size} orders in {total}")
  }
}
