// What the tests share, besides those helpers that the scripts need too (test/support.stet).

import runtime
import stretches { Address, Batch, Buffer }
import tasks
import ../test/support { BadOrder }

// Has thread 0 add "first", and then run `body`.
pub fn after_first<E>(body: fn(edit Buffer) fails E) {
  stretches.work(0, (edit buffer) => {
    expect buffer.add(0, "first") == 0
    body(edit buffer)
  })
}

// Runs `body` in a group, which then fails.
pub fn fail_after<E>(edit buffer: Buffer, body: fn(edit Buffer) fails E) {
  expect buffer.group((edit group) => {
    body(edit group)
    fail BadOrder { number: 7 }
  }) fails BadOrder { number: 7 }
}

// Has a thread add a record, and returns its address and the remainder that it leaves.
pub fn address_and_remainder(thread: Int, size: Size) -> (Address, Size) {
  stretches.work(thread, (edit buffer) => {
    address = buffer.build(0, size, (edit _) => {})
    (address, buffer.remainder())
  })
}

pub fn addresses_in(batch: Batch) -> List<Address> { batch.walk().map(record => record.address) }

// Returns the message that `f` panics with, if it does.
pub fn panic_of<E: Copy>(f: concurrent fn() fails E) -> Text? {
  tasks.isolated(f) catch tasks.StopReport(_) { return runtime.last_stop()?.message }
  none
}
