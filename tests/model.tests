// Compares the package with a plain arena, which keeps a list of records and has no headers,
// blocks or lock. It shares no code with the package.

import stretches { Arena, Buffer, Full, NewRecord, Record, Region, Tuning, Usage }

data PlainRecord { address: Int, tag: u16, payload: List<u8> }

data PlainThread {
  start: Int = 0,
  next: Int = 0,
  end: Int = 0,
  waste_limit: Int = 8,
  demand: Int? = none,
  usage: Usage = Usage {},
}

data PlainArena {
  capacity: Int,
  tuning: Tuning,
  threads: List<PlainThread>,
  top: Int = 0,
  records: List<PlainRecord> = [],
}

fn PlainArena.add(edit self, number: Int, tag: u16, payload: [u8]) -> Int? {
  (try @add_all(number, [NewRecord { tag, payload }]))[0]
}

fn PlainArena.add_all(edit self, number: Int, list: [NewRecord]) -> List<Int>? {
  thread_count = @threads.size
  edit thread = @threads[number]
  needed = list.sum(record => 8 + record.payload.size.round_up(8))
  remainder = thread.end - thread.next
  var address = @top
  if needed <= remainder {
    address = thread.next
    thread.next += needed
  } else if @top + needed > @capacity {
    return none
  } else if remainder >= thread.waste_limit {
    @top += needed
    thread.waste_limit += @tuning.waste_step
    thread.usage.placed_separately += list.size
  } else {
    appetite = max(thread.demand else 0, thread.usage.record_bytes + thread.usage.forfeited_bytes)
    wanted = max(appetite / @tuning.target_refills, @tuning.min_stretch)
    share = (@capacity - @top - needed) / thread_count / 2
    size = needed + min(wanted, share) / 8 * 8
    @top += size
    thread.start = address
    thread.next = address + needed
    thread.end = @top
    thread.waste_limit = max(size / @tuning.waste_divisor, 8)
    thread.usage.refills += 1
    thread.usage.abandoned_bytes += remainder
  }

  thread.usage.records += list.size
  thread.usage.record_bytes += needed
  var addresses = List<Int>()
  for NewRecord { tag, payload } in list {
    @records.push(PlainRecord { address, tag, payload })
    addresses.push(address)
    address += 8 + payload.size.round_up(8)
  }

  addresses
}

// Takes back a thread's records one by one, until `kept` are left.
fn PlainArena.take_back(edit self, number: Int, kept: Size) {
  edit thread = @threads[number]
  for record in @records.split_off(kept) {
    space = 8 + record.payload.size.round_up(8)
    thread.usage.records -= 1
    thread.usage.record_bytes -= space
    thread.usage.taken_back += 1
    if thread.start <= record.address < thread.end {
      thread.next -= space
    } else {
      thread.usage.forfeited_bytes += space
    }
  }
}

fn PlainArena.end_batch(edit self) -> (List<PlainRecord>, List<Usage>) {
  var usages = List<Usage>()
  weight = @tuning.latest_weight
  for edit thread in @threads {
    usages.push(Usage { ..thread.usage, stranded_bytes: thread.end - thread.next })
    latest = thread.usage.record_bytes + thread.usage.forfeited_bytes
    earlier = thread.demand else latest
    thread = PlainThread { demand: (earlier * (100 - weight) + latest * weight) / 100 }
  }

  @top = 0
  (@records.take().sorted_by(record => record.address), usages)
}

fn total_of(usages: [Usage]) -> Usage {
  var total = Usage {}
  for usage in usages {
    total.records += usage.records
    total.record_bytes += usage.record_bytes
    total.refills += usage.refills
    total.placed_separately += usage.placed_separately
    total.abandoned_bytes += usage.abandoned_bytes
    total.stranded_bytes += usage.stranded_bytes
    total.taken_back += usage.taken_back
    total.forfeited_bytes += usage.forfeited_bytes
  }

  total
}

type Thread = Int where 0 <= it < 3
type Count = Int where 1 <= it <= 12

// `add` has a thread add a run of records of one size, and `act` has it work with lists and groups.
type Step = add(Thread, u8, Count) | act(Thread, Actions) | end_batch

// `open` starts a group, which lasts until its `succeed` or `give_up`, and fails if it has neither.
type Action = add(u8, Count) | add_all(Sizes) | open | succeed | give_up
type Sizes = List<u8> where it.size <= 12
type Actions = List<Action> where it.size <= 16
data GaveUp {}

// Returns bytes that differ from place to place, and from one record to the next.
fn payload_of(number: Int, size: Size) -> List<u8> {
  pattern = List.filled_by(min(size, 251), at => u8.wrap(255 - number * (at + 1) - at))
  var payload = pattern.repeat(size / 251 + 1)
  payload.truncate(size)
  payload
}

// Copies the payload in, or for every other tag builds it in place, which has to start from zeros.
fn add_either_way(edit buffer: Buffer, tag: u16, payload: [u8]) -> Int {
  if tag % 2 == 0 { return buffer.add(tag, payload) }
  buffer.build(tag, payload.size, (edit bytes) => {
    expect bytes == List.filled(payload.size, u8(0))
    bytes.copy_from(payload)
  })
}

fn add_to_both(edit buffer: Buffer, edit plain: PlainArena, thread: Thread, size: Size) {
  tag = u16.wrap(plain.records.size * 4099)
  payload = payload_of(plain.records.size, size)
  (remainder, waste_limit) = (buffer.remainder(), buffer.waste_limit)
  trips = Region.reserve.calls.size
  address: Int? = some(add_either_way(edit buffer, tag, payload)) catch Full(full) {
    expect "{full}" == "the arena has no room for a record of {size} bytes"
    none
  }

  expect address == plain.add(thread, tag, payload)
  if address is some(added) {
    expect buffer.record_at(added) == Record { address: added, tag, payload }
  }

  expect buffer.waste_limit == plain.threads[thread].waste_limit
  expect Region.reserve.calls.size == trips + Int(8 + size > remainder)

  // If the remainder wasn't used or kept, it was abandoned.
  if 8 + size > remainder and buffer.remainder() != remainder { expect remainder < waste_limit }
}

fn add_all_to_both(edit buffer: Buffer, edit plain: PlainArena, thread: Thread, sizes: [Size]) {
  first = plain.records.size
  payloads = List.filled_by(sizes.size, at => payload_of(first + at, sizes[at]))
  list = List.filled_by(sizes.size, at => {
    NewRecord { tag: u16.wrap((first + at) * 4099), payload: payloads[at] }
  })

  (remainder, waste_limit) = (buffer.remainder(), buffer.waste_limit)
  trips = Region.reserve.calls.size
  addresses: List<Int>? = some(buffer.add_all(list)) catch Full(full) {
    records = if sizes.size == 1 { "1 record" } else { "{sizes.size} records" }
    expect full.size == sizes.sum()
    expect "{full}"
      == "the arena has no room for a list of {records}, with {sizes.sum()} bytes of payload"
    none
  }

  expect addresses == plain.add_all(thread, list)
  for PlainRecord { address, tag, payload } in plain.records[first..] {
    expect buffer.record_at(address) == Record { address, tag, payload }
  }

  fits = sizes.sum(size => 8 + size.round_up(8)) <= remainder
  expect buffer.waste_limit == plain.threads[thread].waste_limit
  expect buffer.remainder() == plain.threads[thread].end - plain.threads[thread].next
  expect Region.reserve.calls.size == trips + Int(not fits)
  if not fits and buffer.remainder() != remainder { expect remainder < waste_limit }
}

// Carries out actions until one ends the group that they're in, and returns whether that succeeds.
fn act_on_both(
  edit buffer: Buffer,
  edit plain: PlainArena,
  thread: Thread,
  edit actions: Deque<Action>,
  size_of: fn(u8) -> Size,
) -> Bool {
  while actions.pop_front() is some(action) {
    match action {
      :add(drawn, count) => for _ in 0..count {
        add_to_both(edit buffer, edit plain, thread, size_of(drawn))
      }
      :add_all(drawn) => add_all_to_both(edit buffer, edit plain, thread, drawn.map(size_of))
      :open => {
        kept = plain.records.size
        var trips = 0
        buffer.group((edit group) => {
          is_kept = act_on_both(edit group, edit plain, thread, edit actions, size_of)
          trips = Region.reserve.calls.size
          if not is_kept { fail GaveUp {} }
        }) catch GaveUp(_) {
          plain.take_back(thread, kept)
        }

        expect Region.reserve.calls.size == trips
        expect buffer.remainder() == plain.threads[thread].end - plain.threads[thread].next
        expect buffer.waste_limit == plain.threads[thread].waste_limit
      }
      :succeed => return true
      :give_up => return false
    }
  }

  false
}

// Each record can be read back by one thread, wherever in its memory the record lies by now.
fn expect_one_reader_each(edit arena: Arena, records: [PlainRecord]) {
  var readers = List.filled(records.size, 0)
  with Region = edit arena {
    for thread in 0..3 {
      stretches.work(thread, (edit buffer) => {
        for at, PlainRecord { address, tag, payload } in records {
          found = buffer.record_at(address) else continue
          expect found == Record { address, tag, payload }
          readers[at] += 1
        }
      })
    }
  }

  expect readers.all(count => count == 1)
}

fn end_both(edit arena: Arena, edit plain: PlainArena) {
  expect_one_reader_each(edit arena, plain.records)
  batch = arena.end_batch()
  (records, usages) = plain.end_batch()
  walked =
    batch.walk().map(Record { address, tag, payload } => PlainRecord { address, tag, payload })
  expect walked == records
  expect batch.walk().all(record => batch.record_at(record.address) == record)
  expect batch.figures.threads == usages
  expect batch.figures.total() == total_of(usages)
  expect batch.figures.total().claimed_bytes() + batch.figures.unclaimed_bytes == plain.capacity

  // Whatever the rules for placing them are, no record may overlap the next or leave the region.
  for at, record in walked {
    end = record.address + 8 + record.payload.size
    expect end <= (walked.get(at + 1)?.address else plain.capacity)
  }
}

// `size_of` gives the size of the records in a step, from the number that was drawn for it.
fn compare(capacity: Size, tuning: Tuning, steps: [Step], size_of: fn(u8) -> Size) {
  var arena = Arena.new(capacity, 3, tuning)
  var plain = PlainArena { capacity, tuning, threads: List.filled(3, PlainThread {}) }
  for step in steps {
    match step {
      :add(thread, drawn, count) => with Region = edit arena {
        stretches.work(thread, (edit buffer) => {
          for _ in 0..count { add_to_both(edit buffer, edit plain, thread, size_of(drawn)) }
        })
      }
      :act(thread, actions) => with Region = edit arena {
        var left = Deque<Action>()
        for action in actions { left.push_back(action) }
        while not left.is_empty() {
          stretches.work(thread, (edit buffer) => {
            act_on_both(edit buffer, edit plain, thread, edit left, size_of)
          })
        }
      }
      :end_batch => end_both(edit arena, edit plain)
    }
  }

  end_both(edit arena, edit plain)
}

test "it agrees with the plain arena for any tuning" (
  capacity: u16,
  tuning: Tuning,
  steps: List<Step>,
) {
  compare(capacity, tuning, steps, drawn => drawn)
}

test "it agrees with the plain arena where refills are frequent and the region fills" (
  steps: List<Step>,
) {
  compare(
    3001,
    Tuning { target_refills: 4, min_stretch: 64, waste_divisor: 8 },
    steps,
    drawn => drawn,
  )
}

// Returns a size that's just above or below a power of two, from 16 bytes to 256 KB.
fn near_a_power_of_two(drawn: u8) -> Size { (16 << (Int(drawn) / 18)) + Int(drawn) % 18 - 16 }

type FewSteps = List<Step> where it.size <= 12

test "it agrees with the plain arena for long stretches and records of every scale" (
  steps: FewSteps,
) {
  set_time_limit(120s)
  compare(3_000_000, Tuning { min_stretch: 600_000, waste_divisor: 8 }, steps, near_a_power_of_two)
}

test "it agrees with the plain arena for each small size" {
  steps = List.filled_by(100, size => Step.add(size % 3, u8(size), 2))
  compare(1 << 20, Tuning {}, steps, drawn => drawn)
}

test "it agrees with the plain arena where records become large, in a stretch or separately" {
  tuning = Tuning { min_stretch: each(4096, 1 << 20), waste_step: 0 }
  steps = List.filled_by(8, drawn => Step.add(0, u8(drawn), 1))
  compare(1 << 22, tuning, steps, drawn => if drawn % 2 == 0 {
    24
  } else {
    65_533 + Int(drawn) / 2
  })
}

test "it agrees with the plain arena over thousands of refills and separate placements" {
  tuning = Tuning { target_refills: 1 << 30, min_stretch: 16, waste_step: 8 }
  steps = List.filled_by(400, number => Step.add(0, u8(number % 40), 12))
  compare(1 << 20, tuning, steps, drawn => drawn)
}

test "it agrees with the plain arena for every way that two groups can mix small and large records" {
  set_time_limit(120s)
  tuning = Tuning { min_stretch: each(64, 1 << 18), waste_divisor: 2 }
  adds = List.filled_by(3, _ => Action.add(each(0, 1, 2), 2))
  (inner, outer) = (each(Action.succeed, Action.give_up), each(Action.succeed, Action.give_up))
  actions: Actions = [adds[0], :open, adds[1], :open, adds[2], inner, adds[0], outer, adds[1]]
  compare(1 << 22, tuning, [:act(0, actions), :act(1, actions), :act(0, actions)], drawn => {
    [24, 700, 70_000][drawn]
  })
}

test "it agrees with the plain arena where groups take back blocks across a pile's pages" {
  set_time_limit(120s)
  tuning = Tuning { target_refills: 1 << 30, min_stretch: 16, waste_step: 8 }
  steps = List.filled_by(400, number => {
    add = Action.add(u8(number % 40), 12)
    Step.act(number % 7 / 6, [add, :open, add, :open, add, :give_up, add, :give_up])
  })

  compare(1 << 20, tuning, steps, drawn => drawn)
}

test "it agrees with the plain arena for every way that a list can mix sizes, in a group or not" {
  set_time_limit(120s)
  tuning = Tuning { min_stretch: each(0, 64, 1 << 18), waste_step: 0 }
  list = Action.add_all(List.filled_by(3, _ => each(0, 1, 2, 3)))
  actions: Actions = [list, :open, list, each(Action.succeed, Action.give_up), :add(0, 2), list]
  compare(1 << 22, tuning, [:act(0, actions), :act(1, actions), :act(0, actions)], drawn => {
    [21, 32_760, 65_533, 65_534][drawn]
  })
}
