// Runs several threads at once, in every order that the simulation tries.

import cores
import stretches { Address, Arena, Batch, Full, NewRecord, Region, Tuning }

const threads: List<Int> = [0, 1, 2]
const records_each = 12

// Says which thread added a record and when, and has a size that varies.
fn payload_of(thread: Int, number: Int) -> List<u8> {
  List.filled(1 + (thread * 17 + number * 29) % 70, u8(thread * records_each + number))
}

// Returns each record's address, or none if it was refused.
fn add_records(thread: Int) -> List<Address?> {
  stretches.work(thread, (edit buffer) => List.filled_by(records_each, number => {
    some(buffer.add(u16(thread), payload_of(thread, number))) catch Full(_) { none }
  }))
}

// The same, in lists of three. Each list's records have to be side by side.
fn add_lists(thread: Int) -> List<Address?> {
  payloads = List.filled_by(records_each, number => payload_of(thread, number))
  stretches
    .work(thread, (edit buffer) => payloads.chunks(3).map(list => {
      addresses = buffer.add_all(list.map(payload => NewRecord {
        tag: u16(thread),
        payload,
      })) catch Full(_) {
        return List<Address?>.filled(3, none)
      }

      for at in 1..3 {
        expect addresses[at] == addresses[at - 1] + 8 + list[at - 1].size.round_up(8)
      }

      addresses.map(address => some(address))
    }))
    .flatten()
}

fn expect_each_record_once(batch: Batch, added: [List<Address?>]) {
  var expected = List<(Address, u16, List<u8>)>()
  for thread, addresses in added {
    for number, outcome in addresses {
      if outcome is some(address) {
        expected.push((address, u16(thread), payload_of(thread, number)))
      }
    }
  }

  walked = batch.walk().map(record => (record.address, record.tag, copy record.payload))
  expect walked == expected.sorted_by(record => record.0)
  for at in 1..walked.size {
    expect walked[at - 1].0 + 8 + walked[at - 1].2.size <= walked[at].0
  }
}

// Runs two batches, and returns how many records were refused.
fn race(capacity: Size, in_lists: Bool = false) -> Int {
  var arena = Arena.new(capacity, threads.size, Tuning { min_stretch: 96, waste_divisor: 8 })
  var refused = 0
  for _ in 0..2 {
    added = with Region = edit arena {
      cores.map(threads, thread => if in_lists { add_lists(thread) } else { add_records(thread) })
    }

    batch = arena.end_batch()
    expect_each_record_once(batch, added)
    expect batch.figures.total().claimed_bytes() + batch.figures.unclaimed_bytes == capacity
    refused += added.flatten().count(address => address is none)
  }

  refused
}

test "threads that race for stretches lose no record" {
  simulate(only: [], () => { expect race(1 << 16) == 0 })
}

test "threads that race for the last of the region keep every record that was accepted" {
  simulate(only: [], () => { expect 0 < race(1000) < 2 * threads.size * records_each })
}

test "threads that race to add lists keep each one side by side, or none of it" {
  simulate(only: [], () => {
    expect race(1 << 16, in_lists: true) == 0
    expect 0 < race(1000, in_lists: true) < 2 * threads.size * records_each
  })
}
