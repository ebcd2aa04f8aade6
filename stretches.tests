import ./test/support { add_blanks, work_on_blanks }
import ./tests/helpers { addresses_in }

// A stretch has 64 bytes after its first record, and a quarter of it may be wasted.
const small = Tuning { min_stretch: 64, waste_divisor: 4, waste_step: 8 }

// Adds a record that takes `bytes` of the region, including its header.
fn Buffer.occupy(edit self, bytes: Size) -> ignorable Address {
  @build(0, bytes - blocks.header_size, (edit payload) => payload.fill(0xff))
}

test "a walk returns each record's tag and bytes" {
  var arena = Arena.new(1 << 20, 1)
  with Region = edit arena {
    work(0, (edit buffer) => {
      buffer.add(7, "heron")
      buffer.add(8, "")
      buffer.build(9, 3, (edit payload) => payload[1] = 5)
    })
  }

  expect arena.end_batch().walk().list() == [
    Record { address: 0, tag: 7, payload: "heron" },
    Record { address: 16, tag: 8, payload: "" },
    Record { address: 24, tag: 9, payload: [0, 5, 0] },
  ]
}

test "each thread bumps through its own stretch, and takes it up where it left off" {
  var arena = Arena.new(1 << 20, 2, small)
  with Region = edit arena {
    addresses = [0, 1, 0, 1].map(thread => work(thread, (edit buffer) => buffer.occupy(16)))
    expect addresses == [0, 80, 16, 96]
  }

  expect addresses_in(arena.end_batch()) == [0, 16, 80, 96]
}

test "records that fit in the stretch don't go to the lock" {
  var arena = Arena.new(1 << 20, 1, small)
  with Region = edit arena {
    work(0, (edit buffer) => {
      for _ in 0..5 { buffer.occupy(16) }
      expect buffer.remainder() == 0 and Region.reserve.calls.size == 1
      buffer.occupy(16)
      expect Region.reserve.calls.size == 2
    })
  }
}

test "a remainder below the waste limit is abandoned" {
  var arena = Arena.new(1 << 20, 1, small)
  with Region = edit arena {
    work(0, (edit buffer) => {
      buffer.occupy(32)
      buffer.occupy(48)
      expect buffer.remainder() == 16 and buffer.waste_limit == 24
      expect buffer.occupy(32) == 96
      expect buffer.occupy(8) == 128
    })
  }

  expect addresses_in(arena.end_batch()) == [0, 32, 96, 128]
}

test "a remainder at the waste limit is kept for smaller records" {
  var arena = Arena.new(1 << 20, 1, small)
  with Region = edit arena {
    work(0, (edit buffer) => {
      buffer.occupy(32)
      buffer.occupy(40)
      expect buffer.remainder() == 24 and buffer.waste_limit == 24
      expect buffer.occupy(32) == 96
      expect buffer.occupy(8) == 72
    })
  }

  expect addresses_in(arena.end_batch()) == [0, 32, 72, 96]
}

test "the waste limit rises until a useless remainder goes, and then starts again" {
  var arena = Arena.new(1 << 20, 1, small)
  with Region = edit arena {
    work(0, (edit buffer) => {
      buffer.occupy(32)
      buffer.occupy(32)
      limits = List.filled_by(3, _ => {
        buffer.occupy(48)
        buffer.waste_limit
      })

      expect limits == [32, 40, 28]
    })
  }
}

// Steps through the claimed space by the sizes in its headers alone, and returns the address and
// size of each filler. `Batch.walk` goes by the blocks, so it wouldn't notice a wrong one.
fn Batch.fillers(self) -> List<(Int, Int)> {
  var fillers = List<(Int, Int)>(), address = 0
  while address < @figures.total().claimed_bytes() {
    block = blocks.find(@claimed, address) else panic("a header leads outside the region")
    header = @chunks[block.chunk].load_le64(block.from + address - block.start)
    if @record_at(address) is some(record) {
      address += 8 + record.payload.size.round_up(8)
    } else {
      expect header % 65_536 == 0xffff and header >= 65_536
      fillers.push((address, Int(header / 65_536)))
      address += Int(header / 65_536)
    }
  }

  expect address == @figures.total().claimed_bytes()
  fillers
}

test "a filler's header covers just what was abandoned or stranded" {
  var arena = Arena.new(1 << 20, 2, small)
  with Region = edit arena {
    work(0, (edit buffer) => {
      for bytes in [32, 48, 32] { buffer.occupy(bytes) }
    })

    work(1, (edit buffer) => buffer.occupy(8))
  }

  expect arena.end_batch().fillers() == [(80, 16), (128, 64), (200, 64)]
}

test "each forfeited piece takes one filler, and none of its records' memory" {
  var arena = Arena.new(1 << 30, 2, Tuning { min_stretch: 1 << 20, waste_divisor: 2 })
  with Region = edit arena {
    work(0, (edit buffer) => {
      buffer.occupy(16)
      expect buffer.group((edit group) => {
        // Two are placed separately, and the rest fill the stretch, where three are large.
        for bytes in [2 << 20, 2 << 20, 1 << 18, 1 << 18, 1 << 18] { group.occupy(bytes) }
        for _ in 0..1024 { group.occupy(256) }
        work(1, (edit other) => other.occupy(8))
        group.occupy(8)
        group.occupy(1 << 30)
      }) fails Full { .. }
    })
  }

  batch = arena.end_batch()
  expect batch.fillers()[..2] == [(16, 1 << 20), (16 + (1 << 20), 4 << 20)]
  expect batch.chunks.sum(chunk => chunk.size) == 16 + 8 + 4 * 8
}

test "groups within a stretch leave no blocks behind, whether they fail or not" {
  var arena = Arena.new(1 << 20, 1)
  with Region = edit arena {
    work(0, (edit buffer) => {
      buffer.occupy(8)
      for _ in 0..100 {
        buffer.group((edit group) => group.occupy(8))
        expect buffer.group((edit group) => {
          group.occupy(16)
          group.occupy(1 << 30)
        }) fails Full { .. }
      }
    })
  }

  expect arena.end_batch().claimed.map(block => block.end) == [808, 2056]
}

test "a refusal keeps the remainder for a record that fits" {
  var arena = Arena.new(100, 1, Tuning { ..small, waste_divisor: 1 })
  with Region = edit arena {
    work(0, (edit buffer) => {
      buffer.occupy(32)
      buffer.occupy(16)
      expect buffer.remainder() == 16 and buffer.waste_limit == 64
      expect buffer.occupy(40) fails Full { size: 32, list_length: none }
      expect buffer.occupy(16) == 48
      expect buffer.occupy(32) == 64
      expect buffer.occupy(8) fails Full { size: 0, list_length: none }
    })
  }

  expect addresses_in(arena.end_batch()) == [0, 32, 48, 64]
}

test "a record can take the whole region, and no more" {
  var arena = Arena.new(4096, 1)
  with Region = edit arena {
    work(0, (edit buffer) => {
      too_large = each(4089, 1 << 47, 1 << 56)
      expect buffer.build(0, too_large, (edit _) => {}) fails Full {
        size: too_large,
        list_length: none,
      }

      expect buffer.occupy(4096) == 0
    })
  }
}

test "a failure of the body keeps its records, and frees its thread" {
  var arena = Arena.new(16, 1)
  with Region = edit arena {
    expect work(0, (edit buffer) => {
      for _ in 0..3 { buffer.occupy(8) }
    }) fails Full { .. }

    expect work(0, (edit buffer) => buffer.remainder()) == 0
  }

  expect addresses_in(arena.end_batch()) == [0, 8]
}

test "a thread's number has to exist, and can't be in use twice" {
  var arena = Arena.new(1024, 2)
  with Region = edit arena {
    expect work(2, (edit _) => {}) fails :no_such_thread(2)
    expect work(-1, (edit _) => {}) fails :no_such_thread(-1)
    expect work(1, (edit _) => work(1, (edit _) => {})) fails :already_working(1)
  }
}

test "an arena with no threads refuses any work, and ends an empty batch" {
  var arena = Arena.new(4096, 0)
  message = with Region = edit arena {
    work(0, (edit _) => "it worked") catch failure { "{failure}" }
  }

  expect message == "the arena has no thread 0"
  batch = arena.end_batch()
  expect batch.walk().count() == 0 and batch.figures.unclaimed_bytes == 4096
  expect "{batch.figures.total()}"
    == "0 records, 0 refills, 0 placed separately, 0.00% wasted (0 bytes abandoned, 0 stranded)"
}

test "the next batch starts empty, and leaves the last one's records alone" {
  var arena = Arena.new(32, 1)
  with Region = edit arena { work(0, (edit buffer) => buffer.add(1, "first")) }
  first = arena.end_batch()
  with Region = edit arena {
    work(0, (edit buffer) => buffer.build(2, 2, (edit _) => {}))
  }

  expect arena.end_batch().walk().list() == [Record { address: 0, tag: 2, payload: [0, 0] }]
  expect first.walk().list() == [Record { address: 0, tag: 1, payload: "first" }]
}

test "a batch ends with figures for each thread, and the next one starts from zero" {
  var arena = Arena.new(1000, 3, small)
  with Region = edit arena {
    // These leave 24 bytes, go separately, leave 8 bytes, and start a second stretch.
    work(0, (edit buffer) => {
      for bytes in [32, 40, 32, 16, 16] { buffer.occupy(bytes) }
    })

    work(2, (edit buffer) => buffer.occupy(8))
  }

  report = arena.end_batch().figures
  expect report.threads == [
    Usage {
      records: 5,
      record_bytes: 136,
      refills: 2,
      placed_separately: 1,
      abandoned_bytes: 8,
      stranded_bytes: 64,
    },
    Usage {},
    Usage { records: 1, record_bytes: 8, refills: 1, stranded_bytes: 64 },
  ]

  expect report.total().claimed_bytes() == 280 and report.unclaimed_bytes == 720
  expect "{report.total()}"
    == "6 records, 3 refills, 1 placed separately, 48.57% wasted (8 bytes abandoned, 128 stranded)"

  next = arena.end_batch().figures
  expect next.total() == Usage {} and next.unclaimed_bytes == 1000
  expect "{next.total()}".contains("0.00% wasted")
}

// Runs a batch in which each thread adds its count of 256-byte records.
fn run_batch(edit arena: Arena, counts: [Int]) -> Figures {
  with Region = edit arena {
    for thread, count in counts {
      work(thread, (edit buffer) => {
        for _ in 0..count { buffer.occupy(256) }
      })
    }
  }

  arena.end_batch().figures
}

test "a hungry thread and a light one both settle near the target of 50 refills" {
  var arena = Arena.new(1 << 30, 2)
  first = run_batch(edit arena, [20_000, 2000])
  expect first.threads[0].refills > 200

  for usage in run_batch(edit arena, [20_000, 2000]).threads {
    expect 48 <= usage.refills <= 51
    expect usage.wasted_bytes() * 100 < usage.record_bytes * 3
  }
}

test "a thread's stretches shrink over several batches when its appetite drops" {
  var arena = Arena.new(1 << 30, 1)
  _ = run_batch(edit arena, [4000])
  stranded = List.filled_by(8, _ => run_batch(edit arena, [1]).total().stranded_bytes)
  expect stranded == [20_480, 13_312, 8648, 5624, 3656, 2376, 2048, 2048]
}

test "a thread whose appetite jumps catches up within the batch" {
  var arena = Arena.new(1 << 30, 1)
  _ = run_batch(edit arena, [1])

  // Stretches of the least size would take over 2,000 refills.
  expect run_batch(edit arena, [20_000]).total().refills < 250
}

test "a thread that outruns its demand moves on to chunks that double, and then to 2 MB" {
  set_time_limit(120s)
  var arena = Arena.new(1 << 40, 1)
  with Region = edit arena { work_on_blanks(0, 10_000_000, 24) }
  sizes = arena.end_batch().chunks.map(chunk => chunk.size)
  expect sizes.size < 200 and sizes.all(size => size <= 2 << 20)

  // A chunk ends when the next record, of 32 bytes, doesn't fit, or else with the call. The last
  // one has just the filler.
  for number, size in sizes[..sizes.size - 2] {
    limit = if number < 27 { min(1024 << number, 49_024) } else { 2 << 20 }
    expect limit - 32 < size <= limit
  }
}

// test/group_time_ignores_earlier_records.stet has these counts too, and has to change with them.
test "3,547 records of 24 bytes leave room for one more in a small chunk, and 99,723 in a large one" {
  (count, is_small) = each((3547, true), (99_723, false))
  var arena = Arena.new(1 << 40, 1, Tuning { min_stretch: 1 << 36 })
  with Region = edit arena {
    work(0, (edit buffer) => {
      add_blanks(edit buffer, count, 24)
      expect buffer.writer.has_small_chunk() == is_small
      expect buffer.writer.has_room_for(24) and not buffer.writer.has_room_for(25)
    })
  }
}

test "each call goes on in a small chunk, however much the one before added" {
  var arena = Arena.new(1 << 40, 1, Tuning { min_stretch: 1 << 30 })
  with Region = edit arena {
    for kilobytes in [2000, 40, 40, 40] {
      work(0, (edit buffer) => {
        for _ in 0..kilobytes { buffer.occupy(1024) }
      })
    }
  }

  kilobytes = arena.end_batch().chunks.map(chunk => chunk.size / 1024)
  expect kilobytes.last_items(5) == [47, 950, 47, 47, 26]
}

test "stretches shrink as the region fills" {
  var arena = Arena.new(1032, 1, Tuning { min_stretch: 1 << 20 }), rooms = List<Int>()
  with Region = edit arena {
    work(0, (edit buffer) => {
      for _ in 0..1032 / 8 {
        is_refill = buffer.remainder() == 0
        buffer.occupy(8)
        if is_refill { rooms.push(buffer.remainder()) }
      }
    })
  }

  expect rooms == [512, 248, 120, 56, 24, 8, 0, 0]
}

test "threads that all want more than the region has each get a share, and little is stranded" {
  var arena = Arena.new(1 << 18, 4, Tuning { min_stretch: 1 << 20 })
  total = run_batch(edit arena, [1, 1, 1, 1]).total()
  expect total.records == 4 and total.claimed_bytes() < 1 << 17

  // The threads take turns until one of them is refused.
  with Region = edit arena {
    for turn in 0..1 << 18 {
      work(turn % 4, (edit buffer) => buffer.occupy(64)) catch Full(_) { break }
    }
  }

  expect arena.end_batch().figures.total().record_bytes * 100 > 97 * (1 << 18)
}

test "a thread can read back its own records, and anyone can once the batch has ended" {
  var arena = Arena.new(1 << 20, 2, small)
  payloads: List<Text> = ["retired", "separate".repeat(10), "filling".repeat(8), "current"]
  addresses = with Region = edit arena {
    added = work(0, (edit buffer) => payloads.map(payload => buffer.add(0, payload)))
    other = work(1, (edit buffer) => buffer.add(0, "other"))
    work(0, (edit buffer) => {
      expect buffer.usage().refills == 2 and buffer.separate.count() == 1
      for at, address in added {
        expect buffer.record_at(address)?.payload == payloads[at].bytes
      }

      expect buffer.record_at(other) is none
    })

    added
  }

  batch = arena.end_batch()
  for at, address in addresses {
    expect batch.record_at(address)?.payload == payloads[at].bytes
  }

  expect batch.record_at(batch.figures.total().claimed_bytes()) is none
}

test "each failure says what went wrong" {
  expect "{Full { size: 9 }}" == "the arena has no room for a record of 9 bytes"
  expect "{BadThread.no_such_thread(4)}" == "the arena has no thread 4"
  expect "{BadThread.already_working(1)}" == "thread 1 is already working in the arena"
  expect "{ThreadLost { thread: 2 }}".contains("thread 2 didn't finish")
}
