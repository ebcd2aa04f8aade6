// Runs each job in `tasks.isolated`, which has a heap of its own, as a pool or a server would. A
// job is stopped if the records of earlier jobs are copied to its heap, since it has no room for
// them. Only a built program shows this, as the test runner makes copies of its own.

import cores
import random
import stretches { Address, Arena, Batch, Buffer, Record, Region, Tuning }
import tasks
import ./support { add_blanks, draw_up_to, work_on_blanks }

const thread_numbers: List<Int> = [0, 1]

// It adds this many records of 1,000 bytes, and has this limit on its memory.
data Job { records: Size, memory: Size }

fn run_jobs(jobs: [Job]) {
  var arena = Arena.new(1 << 30, 1)
  with Region = edit arena {
    for job in jobs {
      tasks.isolated(
        limits: tasks.Limits { memory: job.memory },
        () => work_on_blanks(0, job.records, 1000),
      )
    }
  }

  if arena.end_batch().walk().count() != jobs.sum(job => job.records) { panic("records were lost") }
}

// A record whose bytes are all the low byte of its tag.
data Added { address: Address, tag: u16, size: Size }

fn Added.expect_in(self, found: Record?) {
  payload = List.filled(@size, u8.wrap(@tag))
  if found != Record { address: @address, tag: @tag, payload } { panic("a record has changed") }
}

fn add_record(edit buffer: Buffer, tag: u16, size: Size) -> Added {
  address = buffer.build(tag, size, (edit payload) => payload.fill(u8.wrap(tag)))
  Added { address, tag, size }
}

// Returns a number of up to this many bits, at any scale.
fn draw_bits(edit rng: random.Rng, bits: Size) -> Size {
  draw_up_to(edit rng, (1 << bits) - 1, bits)
}

// Runs jobs until they've added 40 MB. Each also reads back a record of an earlier one.
fn run_drawn_jobs(thread: Int, seed: Int, size_bits: Size) -> List<Added> {
  var rng = random.new(u64(seed)), added = List<Added>(), bytes = 0
  while bytes < 40 << 20 {
    sizes = List.filled_by(rng.below(1 << (21 - size_bits)), _ => draw_bits(edit rng, size_bits))
    tag = u16(rng.below(1 << 16))
    earlier = copy rng.choice(added)

    // A job has room for its own records and a few chunks, and for nothing that came before it.
    memory = 2 * sizes.sum() + 512 * sizes.size + (8 << 20)
    latest = tasks.isolated(limits: tasks.Limits { memory }, () => {
      stretches.work(thread, (edit buffer) => {
        if earlier is some(record) { record.expect_in(buffer.record_at(record.address)) }
        sizes.map(size => add_record(edit buffer, tag, size))
      })
    })

    bytes += latest.sum(record => 8 + record.size)
    added.append(latest)
  }

  added
}

fn draw_tuning(edit rng: random.Rng) -> Tuning {
  Tuning {
    target_refills: 1 + draw_bits(edit rng, 12),
    min_stretch: draw_bits(edit rng, 26),
    waste_divisor: 1 + draw_bits(edit rng, 10),
    waste_step: draw_bits(edit rng, 10),
  }
}

// Under these, nearly every record is a refill or a separate placement, as few drawn ones are.
const extreme_tunings: List<Tuning> = [
  Tuning { target_refills: 1 << 40, min_stretch: 0 },
  Tuning { target_refills: 1 << 40, min_stretch: 16, waste_step: 0 },
]

fn run_drawn_batches(edit rng: random.Rng, tuning: Tuning, size_bits: Size) {
  var arena = Arena.new(1 << 40, thread_numbers.size, tuning)
  for _ in 0..2 {
    seed = rng.below(1 << 32)
    added = with Region = edit arena {
      cores.map(thread_numbers, thread => run_drawn_jobs(thread, seed + thread, size_bits))
    }

    batch = arena.end_batch()
    var walk = batch.walk()
    for record in added.flatten().sorted_by(record => record.address) {
      record.expect_in(walk.next())
    }

    if walk.next() is not none { panic("the walk has a record that wasn't added") }
  }
}

// Each job borrows every thread's buffer in turn.
fn run_jobs_in_turn(threads: Size, memory: Size) -> Batch {
  var arena = Arena.new(1 << 30, threads)
  with Region = edit arena {
    for _ in 0..2000 {
      tasks.isolated(limits: tasks.Limits { memory }, () => {
        for thread in 0..threads { work_on_blanks(thread, 100, 24) }
      })
    }
  }

  arena.end_batch()
}

// The jobs take turns at one thread's buffer.
fn run_jobs_together() -> Batch {
  var arena = Arena.new(1 << 30, 1)
  with Region = edit arena {
    tasks.each_index(16, _ => tasks.isolated(limits: tasks.Limits { memory: 16 << 20 }, () => {
      for _ in 0..20 {
        work_on_blanks(0, 4096, 24)
        _ = tasks.sleep(1ms)
      }
    }))
  }

  arena.end_batch()
}

// Jobs that call `work` many times.
fn run_borrowing_jobs() {
  line = "{run_jobs_in_turn(4, 8 << 20).figures.total()}"
  if line
      != "800,000 records, 1,032 refills, 0 placed separately, 0.73% wasted "
        + "(9952 bytes abandoned, 178528 stranded)" {
    panic("four threads have {line}")
  }

  total = run_jobs_in_turn(32, 16 << 20).figures.total()
  if (total.records, total.refills) != (6_400_000, 8256) { panic("32 threads have {total}") }
  if run_jobs_together().walk().count() != 1_310_720 { panic("records were lost") }
}

// Each job's records are placed separately, so they leave a note each.
fn run_separate_jobs() {
  var arena = Arena.new(1 << 40, 1, Tuning { waste_step: 0 })
  with Region = edit arena {
    first = stretches.work(0, (edit buffer) => buffer.add(0, "8 bytes!"))
    work_on_blanks(0, 1, 2000)
    for _ in 0..1000 {
      tasks.isolated(limits: tasks.Limits { memory: 16 << 20 }, () => {
        stretches.work(0, (edit buffer) => {
          add_blanks(edit buffer, 1000, 64)
          if buffer.record_at(first)?.payload != "8 bytes!".bytes { panic("a record has changed") }
        })
      })
    }
  }

  batch = arena.end_batch()
  if batch.walk().count() != 1_000_002 { panic("records were lost") }
  if batch.figures.total().placed_separately != 1_000_000 {
    panic("too few were placed separately")
  }
}

fn run_all() {
  for size_bits in 8..=20 {
    var rng = random.new(u64(size_bits))
    tuning = draw_tuning(edit rng)
    run_drawn_batches(edit rng, tuning, size_bits)
  }

  var rng = random.new(0)
  for tuning in extreme_tunings { run_drawn_batches(edit rng, tuning, 10) }
  run_jobs(List.filled(40, Job { records: 1000, memory: 16 << 20 }))

  // Freezing a large job's chunks isn't charged to the job that comes next.
  run_jobs([Job { records: 100_000, memory: 1 << 30 }, Job { records: 1, memory: 8 << 20 }])
  run_borrowing_jobs()
  run_separate_jobs()
}

fn main() {
  run_all()

  // An arena in a server's request is in an isolated task itself, where a Frozen is edited by
  // copying.
  tasks.isolated(run_all)
}
