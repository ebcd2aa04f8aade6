// A batch has all of a group's records, or none.

import sim
import stretches { Address, Arena, Buffer, Full, Record, Region, ThreadLost, Usage }
import ../test/support { BadOrder, add_blanks }
import ./helpers { address_and_remainder, addresses_in, after_first, fail_after, panic_of }

with Region = Arena.new(1 << 20, 1)

fn add_each(edit buffer: Buffer, sizes: [Size]) -> ignorable List<Address> {
  sizes.map(size => buffer.add(0, List.filled(size, u8(0xff))))
}

test "a group that succeeds returns its result, and keeps its records" {
  after_first((edit buffer) => {
    expect buffer.group((edit group) => add_each(edit group, [8, 3000, 8])) == [16, 2064, 32]
    expect buffer.group((edit _) => "empty") == "empty"
  })

  batch = Region.end_batch()
  expect addresses_in(batch) == [0, 16, 32, 2064]
  expect batch.figures.total() == Usage {
    records: 4,
    record_bytes: 3056,
    refills: 1,
    placed_separately: 1,
    stranded_bytes: 2016,
  }
}

test "records in the current stretch give their space back, without the lock" {
  after_first((edit buffer) => {
    fail_after(edit buffer, (edit group) => {
      expect add_each(edit group, [8, 8, 8]) == [16, 32, 48]
      for address in [16, 32, 48] {
        expect group.record_at(address) == Record { address, tag: 0, payload: [0xff; 8] }
      }
    })

    expect Region.reserve.calls.size == 1
    expect Region.check_out.calls.size == 1 and Region.check_in never called
    expect buffer.build(0, 40, (edit _) => {}) == 16
  })

  batch = Region.end_batch()
  expect batch.walk().list() == [
    Record { address: 0, tag: 0, payload: "first" },
    Record { address: 16, tag: 0, payload: [0; 40] },
  ]

  expect batch.figures.total()
    == Usage { records: 2, record_bytes: 64, refills: 1, taken_back: 3, stranded_bytes: 2000 }
}

test "a stretch that was claimed in the group starts over, and the one before is forfeited" {
  after_first((edit buffer) => {
    fail_after(edit buffer, (edit group) => {
      expect add_each(edit group, [16; 100])
        == List.filled_by(85, at => 16 + 24 * at) + List.filled_by(15, at => 2064 + 24 * at)
    })

    expect buffer.remainder() == 2072
    expect add_each(edit buffer, [8]) == [2064]
  })

  batch = Region.end_batch()
  expect addresses_in(batch) == [0, 2064] and batch.figures.unclaimed_bytes == 1_044_440
  expect "{batch.figures.total()}"
    == "2 records, 2 refills, 0 placed separately, 99.23% wasted "
      + "(8 bytes abandoned, 2056 stranded, 2040 forfeited), 100 taken back"
}

test "records that were placed separately are forfeited, and the waste limit stays raised" {
  after_first((edit buffer) => {
    fail_after(edit buffer, (edit group) => {
      expect add_each(edit group, [8, 3000, 70_000, 8]) == [16, 2064, 5072, 32]
    })

    expect buffer.waste_limit == 96
    expect add_each(edit buffer, [8]) == [16]
  })

  batch = Region.end_batch()
  expect batch.figures.total() == Usage {
    records: 2,
    record_bytes: 32,
    refills: 1,
    placed_separately: 2,
    taken_back: 4,
    forfeited_bytes: 73_016,
    stranded_bytes: 2032,
  }
}

test "an inner failure takes back only its own records, and an outer one takes back all" {
  outer_fails = each(false, true)
  after_first((edit buffer) => {
    buffer.group((edit outer) => {
      expect add_each(edit outer, [8]) == [16]
      fail_after(edit outer, (edit inner) => { add_each(edit inner, [8; 200]) })
      expect outer.group((edit inner) => add_each(edit inner, [8])) == [2064]
      if outer_fails { fail BadOrder { number: 1 } }
    }) catch BadOrder(_) {}

    add_each(edit buffer, [8])
  })

  batch = Region.end_batch()
  total = batch.figures.total()
  figures = (total.taken_back, total.forfeited_bytes, total.stranded_bytes)
  if outer_fails {
    expect addresses_in(batch) == [0, 2064] and figures == (202, 2048, 2048)
  } else {
    expect addresses_in(batch) == [0, 16, 2064, 2080] and figures == (200, 2032, 2032)
  }
}

test "a refusal takes the group back" with Region = Arena.new(4096, 1) {
  after_first((edit buffer) => {
    expect buffer.group((edit group) => {
      expect add_each(edit group, [1000; 3]) == [16, 1024, 2056]
      add_each(edit group, [1000])
    }) fails Full { size: 1000, list_length: none }

    expect add_each(edit buffer, [8]) == [2056]
  })

  batch = Region.end_batch()
  expect batch.figures.unclaimed_bytes == 520
    and batch.figures.total() == Usage {
      records: 2,
      record_bytes: 32,
      refills: 2,
      abandoned_bytes: 24,
      taken_back: 3,
      forfeited_bytes: 2016,
      stranded_bytes: 1504,
    }
}

test "a refusal that's caught inside the group takes nothing back"
    with Region = Arena.new(4096, 1) {
  after_first((edit buffer) => {
    buffer.group((edit group) => {
      expect add_each(edit group, [1000; 3]) == [16, 1024, 2056]
      expect add_each(edit group, [1000]) fails Full { size: 1000, list_length: none }
    })

    expect add_each(edit buffer, [8]) == [3064]
  })

  batch = Region.end_batch()
  expect batch.figures.unclaimed_bytes == 520
    and batch.figures.total() == Usage {
      records: 5,
      record_bytes: 3056,
      refills: 2,
      abandoned_bytes: 24,
      stranded_bytes: 496,
    }
}

test "a group that fills the region leaves none for other threads, until the next batch"
    with Region = Arena.new(1 << 20, 2) {
  expect stretches.work(0, (edit buffer) => buffer.group((edit group) => {
    for _ in 0..1 << 20 { add_each(edit group, [24]) }
  })) fails Full { size: 24, .. }

  expect stretches.work(1, (edit buffer) => add_each(edit buffer, [24])) fails Full { size: 24, .. }
  expect "{Region.end_batch().figures.total()}"
    == "0 records, 183 refills, 7 placed separately, 100.00% wasted "
      + "(1592 bytes abandoned, 48 stranded, 1046912 forfeited), 32717 taken back"

  // What thread 0 forfeited counts toward its demand.
  expect address_and_remainder(1, 24) == (0, 2048)
  expect address_and_remainder(0, 24) == (2080, 20_936)
}

test "a thread whose groups keep outgrowing its stretch gets larger ones" {
  set_time_limit(120s)
  var arena = Arena.new(1 << 40, 1)
  totals = List.filled_by(2, _ => {
    with Region = edit arena {
      stretches.work(0, (edit buffer) => {
        for _ in 0..2000 {
          fail_after(edit buffer, (edit group) => add_blanks(edit group, 1000, 24))
        }
      })
    }

    batch = arena.end_batch()
    expect addresses_in(batch) == []
    batch.figures.total()
  })

  settled = Usage { refills: 1, taken_back: 2_000_000, stranded_bytes: 32_240 }
  expect totals == [
    Usage { ..settled, refills: 189, abandoned_bytes: 1672, forfeited_bytes: 1_610_720 },
    settled,
  ]
}

test "a thread that's stopped inside a group is lost" {
  sim.allow_panics(1)
  var arena = Arena.new(1 << 20, 1)
  message = with Region = edit arena {
    panic_of(() => stretches.work(0, (edit buffer) => buffer.group((edit group) => {
      if group.add(0, "half an order") == 0 { panic("a bug in the worker") }
    })))
  }

  expect message == "a bug in the worker"
  expect arena.end_batch() fails ThreadLost { thread: 0 }
}

test "a group whose buffer was swapped for another thread's panics, and costs one batch" {
  sim.allow_panics(1)
  body_fails = each(false, true)
  var arena = Arena.new(1 << 20, 2)
  message = with Region = edit arena {
    panic_of(() => stretches.work(0, (edit buffer) => buffer.group((edit group) => {
      group.add(0, "half an order")
      stretches.work(1, (edit other) => swap(edit group, edit other))
      if body_fails { fail BadOrder { number: 1 } }
    })))
  }

  expect message == "a buffer was swapped for another inside a group"
  expect arena.end_batch() fails ThreadLost { thread: 1 }
  with Region = edit arena {
    stretches.work(0, (edit buffer) => {
      buffer.add(0, "next")
      fail_after(edit buffer, (edit group) => { add_each(edit group, [8]) })
    })
  }

  expect addresses_in(arena.end_batch()) == [0]
}
