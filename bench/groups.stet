// Times groups that are kept and groups that fail, after more and more earlier records.

import stretches { Arena, Buffer, Region }
import tasks

const groups = 500_000

data BadOrder {}

fn add_records(edit buffer: Buffer, count: Int) {
  for number in 0..count {
    buffer.build(0, 16, (edit payload) => payload.store_le64(0, u64(number)))
  }
}

// Returns the nanoseconds that each group of five records takes.
fn time_groups(is_kept: Bool) -> Text {
  stretches.work(0, (edit buffer) => {
    start = Clock.monotonic()
    for _ in 0..groups {
      buffer.group((edit order) => {
        add_records(edit order, 5)
        if not is_kept { fail BadOrder {} }
      }) catch BadOrder(_) {}
    }

    ((Clock.monotonic() - start).float_seconds() * 1e9 / F64(groups)).to_fixed(1)
  })
}

fn main() {
  for earlier in [0, 1, 1000, 100_000, 20_000_000] {
    var arena = Arena.new(1 << 40, 1)
    with Region = edit arena {
      stretches.work(0, (edit buffer) => add_records(edit buffer, earlier))
      (failed, isolated) = (time_groups(false), tasks.isolated(() => time_groups(false)))
      Console.print(
        "after {earlier}: failed {failed}, if isolated {isolated}, kept {time_groups(true)}"
      )
    }
  }
}
