// Fills batches in every way that there is to add records, in isolated jobs or not, and checks that
// the process never holds much more than one batch's records.

import exec
import stretches { Arena, Buffer, NewRecord, Region, Tuning }
import tasks
import ./support { peak_memory }

const bytes_in_batch = 128 << 20

type Way = singly | in_lists | in_separate_lists | in_a_group

data Load { way: Way, size: Size, bytes_in_call: Size, in_jobs: Bool, is_arena_isolated: Bool }

fn Load.records_in_call(self) -> Size { max(@bytes_in_call / (8 + @size), 1) }

// Middling records fill small chunks badly, and the allocator rounds up what they take. The payload
// is held besides the records, and one of those is held twice while it's frozen.
fn Load.most_memory(self) -> Size {
  is_middling = 4000 < @size < 65_000 and @bytes_in_call < 2 << 20
  rounding = if is_middling { bytes_in_batch / 4 } else { bytes_in_batch / 12 }
  bytes_in_batch + rounding + 2 * @size + (8 << 20)
}

fn Load.add_to(self, edit buffer: Buffer, payload: [u8]) {
  count = @records_in_call()
  match @way {
    :singly => for _ in 0..count { buffer.add(0, payload) }
    :in_a_group => buffer.group((edit group) => {
      for _ in 0..count { group.add(0, payload) }
    })
    :in_lists | :in_separate_lists => {
      list = List.filled(min(count, 1000), NewRecord { tag: 0, payload })
      for done in 0..count by 1000 { buffer.add_all(list.first_items(count - done)) }
    }
  }
}

fn Load.run(self) {
  // Under the first, the thread keeps its first stretch, and no list fits in it.
  tuning = if @way == :in_separate_lists { Tuning { waste_step: 0 } } else { Tuning {} }
  var arena = Arena.new(1 << 40, 1, tuning)
  payload = List.filled(@size, u8(7))
  calls = bytes_in_batch / (@records_in_call() * (8 + @size))

  // This is what README.md asks for.
  limits = tasks.Limits { memory: @records_in_call() * (8 + @size) + (8 << 20) + (128 << 10) }
  with Region = edit arena {
    stretches.work(0, (edit buffer) => buffer.add(0, "first"))
    for _ in 0..calls {
      if @in_jobs {
        tasks.isolated(
          limits: limits,
          () => stretches.work(0, (edit buffer) => @add_to(edit buffer, payload)),
        )
      } else {
        stretches.work(0, (edit buffer) => @add_to(edit buffer, payload))
      }
    }
  }

  if arena.end_batch().walk().count() != 1 + calls * @records_in_call() {
    panic("records were lost")
  }

  peak = peak_memory()
  if peak > @most_memory() {
    Log.line("{self} took {peak} bytes of memory")
    panic("a batch took too much memory")
  }
}

fn all_loads() -> List<Load> {
  var loads = List<Load>()
  for way in Way.all {
    for size in [24, 1000, 26_000, 70_000, 12 << 20] {
      for bytes_in_call in [60_000, 1_100_000, bytes_in_batch] {
        for in_jobs in [false, true] {
          for is_arena_isolated in [false, true] {
            loads.push(Load { way, size, bytes_in_call, in_jobs, is_arena_isolated })
          }
        }
      }
    }
  }

  loads
}

// A process has just one peak, so this starts itself again for each load.
fn main() {
  loads = all_loads()
  if Env.args() is [argument] and argument.to_int() is some(number) {
    load = loads[number]
    if load.is_arena_isolated { tasks.isolated(() => load.run()) } else { load.run() }
  } else {
    for number in 0..loads.size { _ = exec.output("/proc/self/exe {number}") }
  }
}
