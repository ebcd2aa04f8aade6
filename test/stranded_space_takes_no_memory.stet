// Claims terabytes of the largest region for four records, and checks that the space that is
// stranded takes no memory.

import stretches { Arena, Region, Tuning }
import ./support { peak_memory }

const most_memory = 64 << 20

fn run_batch(min_stretch: Size) {
  var arena = Arena.new(1 << 47, 4, Tuning { min_stretch })
  addresses = with Region = edit arena {
    [0, 1, 2, 3].map(thread => stretches.work(thread, (edit buffer) => buffer.add(u16(thread), "")))
  }

  batch = arena.end_batch()
  if batch.walk().map(record => record.address) != addresses { panic("the walk is wrong") }
  for thread, address in addresses {
    if batch.record_at(address)?.tag != u16(thread) { panic("a lookup is wrong") }
  }

  Console.print("{batch.figures.total()}")
}

fn main() {
  // The smallest comes first, so that a failure doesn't use up the machine's memory.
  for min_stretch in [1 << 36, 1 << 40, 1 << 47] {
    run_batch(min_stretch)
    peak = peak_memory()
    if peak > most_memory { panic("four records took {peak} bytes of memory") }
  }
}
