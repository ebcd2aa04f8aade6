// A buffer gets space only from the arena that lent it, and only that arena can refuse it.

import sim
import stretches { Address, Arena, Buffer, Full, NewRecord, Region, ThreadLost, Tuning }
import ./helpers { panic_of }

const wrong_with = "a buffer was used under another arena's `with`"

// What the other arena is doing when the buffer is used under its `with`.
type Other = idle | working | full

// Adds a record under the nearest `with`, and then `count` more under another arena's.
fn add_astray(state: Other, count: Size) -> List<Address> {
  var other = Arena.new(if state == :full { 16 } else { 1 << 20 }, 1)
  stretches.work(0, (edit buffer) => {
    expect buffer.add(0, "first") == 0 and buffer.remainder() == 2048
    with Region = edit other {
      if state == :full { stretches.work(0, (edit own) => own.add(0, "filling")) }
      if state == :working {
        stretches.work(0, (edit _) => List.filled_by(count, _ => buffer.add(0, "result")))
      } else {
        List.filled_by(count, _ => buffer.add(0, "result"))
      }
    }
  })
}

test "under another arena's `with`, the records that fit are added, and the next one panics" {
  sim.allow_panics(1)
  state = each(Other.all)
  var arena = Arena.new(1 << 20, 1)
  addresses = with Region = edit arena { add_astray(state, 128) }
  expect addresses == List.filled_by(128, at => 16 + 16 * at)
  expect arena.end_batch().walk().count() == 129

  with Region = edit arena {
    expect panic_of(() => { _ = add_astray(state, 129) }) == wrong_with
  }
}

test "a record that would be placed separately in another arena panics before it's filled" {
  sim.allow_panics(1)
  expect panic_of(() => {
    var own = Arena.new(1 << 20, 1), other = Arena.new(1 << 20, 1)
    with Region = edit own {
      stretches.work(0, (edit buffer) => {
        buffer.add(0, "first")
        with Region = edit other {
          buffer.build(0, 3000, (edit payload) => if payload.size > 0 { panic("it was filled") })
        }
      })
    }
  }) == wrong_with
}

test "a list that doesn't fit panics under another arena's `with`, wherever it would go" {
  sim.allow_panics(1)
  has_stretch = each(false, true)
  expect panic_of(() => {
    var own = Arena.new(1 << 20, 1), other = Arena.new(1 << 20, 1)
    with Region = edit own {
      stretches.work(0, (edit buffer) => {
        if has_stretch { buffer.add(0, "first") }
        list = List.filled(129, NewRecord { tag: 0, payload: "result" })
        with Region = edit other { _ = buffer.add_all(list) }
      })
    }
  }) == wrong_with
}

test "a thread that was lost to the mistake can work again, and is still kept to its arena" {
  sim.allow_panics(2)
  var arena = Arena.new(1 << 20, 1)
  with Region = edit arena {
    expect panic_of(() => { _ = add_astray(:idle, 129) }) == wrong_with
  }

  expect arena.end_batch() fails ThreadLost { thread: 0 }
  with Region = edit arena {
    stretches.work(0, (edit buffer) => {
      for _ in 0..1000 { buffer.add(0, "result") }
    })
  }

  expect arena.end_batch().walk().count() == 1000
  with Region = edit arena {
    expect panic_of(() => { _ = add_astray(:idle, 129) }) == wrong_with
  }
}

test "a scratch arena can be filled and emptied inside another arena's work" {
  var results = Arena.new(1 << 20, 1), scratch = Arena.new(1 << 20, 1)
  with Region = edit results {
    stretches.work(0, (edit buffer) => {
      for _ in 0..3 {
        with Region = edit scratch {
          stretches.work(0, (edit working) => {
            for _ in 0..1000 { working.add(0, "working") }
          })
        }

        batch = scratch.end_batch()
        for record in batch.walk() { buffer.add(record.tag, record.payload) }
      }
    })
  }

  total = results.end_batch().figures.total()
  expect (total.records, total.refills, total.stranded_bytes) == (3000, 24, 1536)
}

data Drawn { thread: Int where 0 <= it < 2, size: u8 }

// Adds those of the records that there's room for, under the arena's own `with`.
fn add_properly(edit arena: Arena, records: [Drawn]) {
  with Region = edit arena {
    for Drawn { thread, size } in records {
      stretches.work(thread, (edit buffer) => {
        _ = buffer.build(0, size, (edit _) => {}) catch Full(_) {}
      })
    }
  }
}

// Adds a record under the `with Region` that's around this port's own `with`.
port Outer {
  add(edit buffer: Buffer, size: Size) fails Full
}

type Adder {}

Adder is Outer {
  fn add(self, edit buffer: Buffer, size: Size) fails Full {
    buffer.build(0, size, (edit _) => {})
  }
}

// Adds a record to a buffer of `own`, under the other's `with`, and returns any panic's message.
// Both arenas outlive the panic.
fn add_under(edit other: Arena, edit own: Arena, record: Drawn) -> Text? {
  with Region = edit other {
    with Outer = Adder {} {
      with Region = edit own {
        panic_of(
          () => stretches.work(record.thread, (edit buffer) => Outer.add(edit buffer, record.size))
        )
      }
    }
  }
}

// Each arena has a twin that's only used properly, and says what its batch should be.
test "whatever two arenas hold, a record that's added astray stays in its stretch or panics" (
  capacity: u16,
  tuning: Tuning,
  other_arguments: (u16, Tuning)?,
  earlier: List<Drawn>,
  others: List<Drawn>,
  astray: List<Drawn>,
) {
  sim.allow_panics(1)
  (other_capacity, other_tuning) = other_arguments else (capacity, tuning)
  var own = Arena.new(capacity, 2, tuning), other = Arena.new(other_capacity, 2, other_tuning)
  var own_twin = Arena.new(capacity, 2, tuning)
  var other_twin = Arena.new(other_capacity, 2, other_tuning)
  add_properly(edit own, earlier)
  add_properly(edit own_twin, earlier)
  add_properly(edit other, others)
  add_properly(edit other_twin, others)

  var is_lost = false
  for Drawn { thread, size } in astray {
    remainder = with Region = edit own {
      stretches.work(thread, (edit buffer) => buffer.remainder())
    }

    message = add_under(edit other, edit own, Drawn { thread, size })
    is_lost = 8 + Int(size) > remainder
    if is_lost {
      expect message == wrong_with and own.end_batch() fails ThreadLost { thread }
      break
    }

    expect message is none
    add_properly(edit own_twin, [Drawn { thread, size }])
  }

  if not is_lost { expect_same_batch(edit own, edit own_twin) }
  expect_same_batch(edit other, edit other_twin)
}

fn expect_same_batch(edit arena: Arena, edit twin: Arena) {
  (batch, expected) = (arena.end_batch(), twin.end_batch())
  expect batch.walk().list() == expected.walk().list() and batch.figures == expected.figures
}

// Otherwise the arena would go on to lend a buffer with another's stretch.
test "an arena doesn't take back another's buffer in place of its own" {
  sim.allow_panics(1)
  var arena = Arena.new(1 << 20, 1)
  message = with Region = edit arena {
    panic_of(() => stretches.work(0, (edit buffer) => {
      var other = Arena.new(1 << 20, 1)
      with Region = edit other {
        stretches.work(0, (edit others) => swap(edit buffer, edit others))
      }
    }))
  }

  expect message == "a buffer was swapped for another arena's"
  expect arena.end_batch() fails ThreadLost { thread: 0 }
}
