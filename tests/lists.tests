// A list's records are added side by side, or not at all.

import stretches { Address, Arena, Buffer, Full, NewRecord, Record, Region, Tuning, Usage }
import ./helpers { addresses_in, after_first, fail_after }

with Region = Arena.new(1 << 20, 1)

// The payload of the record that has this position in its list, and also has it as its tag.
fn payload_of(number: Int, size: Size) -> List<u8> { List.filled(size, u8.wrap(number + 1)) }

// Adds a list of records with these sizes, and reads each one back.
fn add_list(edit buffer: Buffer, sizes: [Size]) -> ignorable List<Address> {
  payloads = List.filled_by(sizes.size, at => payload_of(at, sizes[at]))
  records = List.filled_by(sizes.size, at => NewRecord { tag: u16(at), payload: payloads[at] })
  addresses = buffer.add_all(records)
  for at, address in addresses {
    expect buffer.record_at(address) == Record { address, tag: u16(at), payload: payloads[at] }
  }

  addresses
}

test "a list that fits goes at the front of the remainder, and an empty one adds nothing" {
  after_first((edit buffer) => {
    expect buffer.add_all([
      NewRecord { tag: 1, payload: "tea" },
      NewRecord { tag: 2, payload: "" },
      NewRecord { tag: 3, payload: "twenty bytes of milk" },
    ]) == [16, 32, 40]
    expect buffer.add_all([]) == []
    expect buffer.remainder() == 1992 and Region.reserve.calls.size == 1
  })

  expect Region.end_batch().walk().list() == [
    Record { address: 0, tag: 0, payload: "first" },
    Record { address: 16, tag: 1, payload: "tea" },
    Record { address: 32, tag: 2, payload: "" },
    Record { address: 40, tag: 3, payload: "twenty bytes of milk" },
  ]
}

test "an empty list needs no stretch, nor any room" with Region = Arena.new(0, 1) {
  expect stretches.work(0, (edit buffer) => buffer.add_all([])) == []
  expect Region.reserve never called
  expect Region.end_batch().figures.total() == Usage {}
}

test "a list can use the remainder up, and the next one takes one trip to the lock" {
  after_first((edit buffer) => {
    expect add_list(edit buffer, [8; 128]) == List.filled_by(128, at => 16 + 16 * at)
    expect buffer.remainder() == 0 and Region.reserve.calls.size == 1
    expect add_list(edit buffer, [8, 8]) == [2064, 2080] and Region.reserve.calls.size == 2
  })

  expect Region.end_batch().figures.total()
    == Usage { records: 131, record_bytes: 2096, refills: 2, stranded_bytes: 2048 }
}

test "a list isn't split around another thread's stretch" with Region = Arena.new(1 << 20, 2) {
  after_first((edit buffer) => {
    expect buffer.add(0, payload_of(0, 2016)) == 16
    expect stretches.work(1, (edit other) => other.add(0, "other")) == 2064
    expect add_list(edit buffer, [8, 8, 8]) == [4128, 4144, 4160]
  })

  expect "{Region.end_batch().figures.total()}"
    == "6 records, 3 refills, 0 placed separately, 66.20% wasted (24 bytes abandoned, 4096 stranded)"
}

test "a group takes a list back" {
  after_first((edit buffer) => {
    expect buffer.add(0, payload_of(0, 2016)) == 16
    fail_after(edit buffer, (edit group) => {
      expect add_list(edit group, [8, 8, 8]) == [2064, 2080, 2096]
    })

    expect buffer.add(0, payload_of(0, 8)) == 2064
  })

  batch = Region.end_batch()
  total = batch.figures.total()
  expect addresses_in(batch) == [0, 16, 2064]
  expect (total.taken_back, total.forfeited_bytes, total.stranded_bytes) == (3, 0, 2080)
}

test "a group forfeits a list that was placed separately, and the waste limit stays raised" {
  after_first((edit buffer) => {
    fail_after(edit buffer, (edit group) => {
      expect add_list(edit group, [24; 100]).first() == 2064
    })

    expect buffer.waste_limit == 64
    expect buffer.add(0, payload_of(0, 8)) == 16
  })

  expect "{Region.end_batch().figures.total()}"
    == "2 records, 1 refill, 100 placed separately, 99.39% wasted "
      + "(0 bytes abandoned, 2032 stranded, 3200 forfeited), 100 taken back"
}

test "a list is refused whole, though there's room for it in two pieces"
    with Region = Arena.new(4096, 1) {
  after_first((edit buffer) => {
    expect add_list(edit buffer, [1000; 3]) fails Full { size: 3000, list_length: 3 }
    expect buffer.remainder() == 2040 and buffer.waste_limit == 32
    expect add_list(edit buffer, [1000; 2]) == [16, 1024]
  })

  figures = Region.end_batch().figures
  expect figures.unclaimed_bytes == 2040
  expect figures.total() == Usage { records: 3, record_bytes: 2032, refills: 1, stranded_bytes: 24 }
}

// Returns the size and the message of the failure that `body` has to end with.
fn refusal_of(body: fn() fails Full) -> (Size, Text) {
  body() catch Full(full) { return (full.size, "{full}") }
  panic("nothing was refused")
}

test "a refusal describes the list or the record" with Region = Arena.new(4096, 1) {
  stretches.work(0, (edit buffer) => {
    expect refusal_of(() => add_list(edit buffer, [0; 600]))
      == (0, "the arena has no room for a list of 600 records, with 0 bytes of payload")
    expect refusal_of(() => add_list(edit buffer, [5; 1200]))
      == (6000, "the arena has no room for a list of 1,200 records, with 6000 bytes of payload")
    expect refusal_of(() => add_list(edit buffer, [5000]))
      == (5000, "the arena has no room for a list of 1 record, with 5000 bytes of payload")
    expect refusal_of(() => buffer.add(0, payload_of(0, 5000)))
      == (5000, "the arena has no room for a record of 5000 bytes")
    expect buffer.add(0, "") == 0
  })
}

test "a large record goes between small ones" {
  sizes: List<Size> = [8, 70_000, 8]
  expect stretches.work(0, (edit buffer) => add_list(edit buffer, sizes)) == [0, 16, 70_024]
  batch = Region.end_batch()
  expect batch.walk().map(record => copy record.payload)
    == List.filled_by(3, at => payload_of(at, sizes[at]))
  expect batch.figures.total()
    == Usage { records: 3, record_bytes: 70_040, refills: 1, stranded_bytes: 2048 }
}

test "a list of 200,000 records takes one trip to the lock, in a new stretch or separately"
    with Region = Arena.new(1 << 30, 1) {
  set_time_limit(120s)
  is_first = each(true, false)
  payloads = List.filled_by(200_000, number => concat([u64(number).le_bytes(), [0; 16]]))
  addresses = stretches.work(0, (edit buffer) => {
    if not is_first { buffer.add(0, "first") }
    buffer.add_all(payloads.map(payload => NewRecord { tag: 1, payload }))
  })

  start = if is_first { 0 } else { 2064 }
  expect addresses == List.filled_by(200_000, number => start + 32 * number)
  expect Region.reserve.calls.size == if is_first { 1 } else { 2 }
  batch = Region.end_batch()
  expect batch.walk().filter(record => record.tag == 1) == List.filled_by(200_000, at => Record {
    address: addresses[at],
    tag: 1,
    payload: payloads[at],
  })

  expect (batch.figures.total().refills, batch.figures.total().stranded_bytes) == (1, 2048)
}

test "a remainder at the waste limit is kept, and the list is placed separately" {
  after_first((edit buffer) => {
    expect buffer.add(0, payload_of(0, 2008)) == 16
    expect buffer.remainder() == 32 and buffer.waste_limit == 32
    expect add_list(edit buffer, [8, 0, 70_000, 3]) == [2064, 2080, 2088, 72_096]
    expect Region.reserve.calls.size == 2
    expect buffer.remainder() == 32 and buffer.waste_limit == 32 + 32
    expect add_list(edit buffer, [8]) == [2032]
  })

  batch = Region.end_batch()
  expect addresses_in(batch) == [0, 16, 2032, 2064, 2080, 2088, 72_096]
  expect batch.figures.total() == Usage {
    records: 7,
    record_bytes: 72_096,
    refills: 1,
    placed_separately: 4,
    stranded_bytes: 16,
  }
}

test "long lists fit in batch after batch, and waste little" with Region = Arena.new(16 << 20, 1) {
  set_time_limit(120s)
  list = List.filled(10_000, NewRecord { tag: 1, payload: "twenty-four bytes long.." })
  lines = List.filled_by(4, _ => {
    stretches.work(0, (edit buffer) => {
      for _ in 0..40 { buffer.add_all(list) }
    })

    "{Region.end_batch().figures.total()}"
  })

  expect lines[0]
    == "400,000 records, 2 refills, 380000 placed separately, 0.07% wasted (2048 bytes abandoned, 6400 stranded)"
  for line in lines[1..] {
    expect line
      == "400,000 records, 1 refill, 390000 placed separately, 1.96% wasted (0 bytes abandoned, 256000 stranded)"
  }
}

test "a list that's placed separately raises the waste limit by one step, as a record does" {
  after_first((edit buffer) => {
    expect buffer.waste_limit == 32
    expect add_list(edit buffer, [24; 100]) == List.filled_by(100, at => 2064 + 32 * at)
    expect buffer.waste_limit == 64
    expect buffer.add(0, payload_of(0, 1976)) == 16 and buffer.remainder() == 64
    expect buffer.add(0, payload_of(0, 100)) == 5264 and buffer.waste_limit == 96
    expect buffer.add(0, payload_of(0, 100)) == 5376
  })

  expect "{Region.end_batch().figures.total()}"
    == "104 records, 2 refills, 101 placed separately, 28.03% wasted (64 bytes abandoned, 2048 stranded)"
}

type Lengths = List<u8> where it.size <= 40

// Returns where each list of 24-byte records starts, if it's accepted, and the bytes that are
// wasted.
fn place_lists(capacity: Size, lengths: [u8], as_one_record: Bool) -> (List<Address?>, Size) {
  var arena = Arena.new(capacity, 1)
  starts = with Region = edit arena {
    stretches.work(0, (edit buffer) => lengths.map(drawn => {
      length = 1 + Int(drawn)
      some(
        if as_one_record {
          buffer.add(0, payload_of(0, 32 * length - 8))
        } else {
          buffer.add_all(List.filled(length, NewRecord {
            tag: 0,
            payload: "twenty-four bytes long..",
          }))[0]
        }
      ) catch Full(_) {
        none
      }
    }))
  }

  (starts, arena.end_batch().figures.total().wasted_bytes())
}

test "no list is refused, or wastes space, where one record of its size wouldn't" (
  capacity: u16,
  lengths: Lengths,
) {
  expect place_lists(capacity, lengths, as_one_record: false)
    == place_lists(capacity, lengths, as_one_record: true)
}

test "however long a list is, and however large the step, the waste limit rises by just one"
    with Region = Arena.new(1 << 20, 1, Tuning { waste_step: 1 << 47 }) {
  set_time_limit(120s)
  count = each(512, 1 << 16)
  after_first((edit buffer) => {
    expect add_list(edit buffer, List.filled(count, 0)).first() == 2064
    expect buffer.waste_limit == 32 + (1 << 47)
  })
}
