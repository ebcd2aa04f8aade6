// Runs failing groups in isolated jobs, and checks that the records before them cost them neither
// time nor memory.

import stretches { Arena, Buffer, Region, Tuning, Usage }
import tasks
import ./support { BadOrder, add_blanks, median, work_on_blanks }

// This is what README.md asks a job to have to spare.
const limits = tasks.Limits { memory: 8 << 20 }

// Runs groups that each add three records and fail, and returns the time that they take.
fn time_groups(edit buffer: Buffer, groups: Size, size: Size) -> Duration {
  start = Clock.monotonic()
  for _ in 0..groups {
    buffer.group((edit group) => {
      add_blanks(edit group, 3, size)
      fail BadOrder {}
    }) catch BadOrder(_) {}
  }

  Clock.monotonic() - start
}

// Returns the median time of 20 rounds of 100 groups, in a job that first adds `own` records.
fn time_job(size: Size, own: Size = 0) -> Duration {
  times = tasks.isolated(limits: limits, () => stretches.work(0, (edit buffer) => {
    add_blanks(edit buffer, own, size)
    List.filled_by(20, _ => time_groups(edit buffer, 100, size))
  }))

  median(times)
}

// The same, after `earlier` records of `earlier_size` bytes.
fn time_after(tuning: Tuning, earlier: Size, earlier_size: Size, size: Size) -> Duration {
  var arena = Arena.new(1 << 40, 1, tuning)
  time = with Region = edit arena {
    work_on_blanks(0, earlier, earlier_size)
    time_job(size)
  }

  if arena.end_batch().walk().count() != earlier { panic("the walk has the wrong records") }
  time
}

// The margin is for a busy machine. Copying a chunk or a list for each group would take far longer.
fn expect_as_fast(early: Duration, late: Duration, earlier: Size) {
  Console.print("100 groups take {early} at first, and {late} after {earlier} records")
  if late > early * 10 + 200us { panic("late groups are slower") }
}

fn compare(tuning: Tuning, earlier: Size, earlier_size: Size, size: Size) {
  early = time_after(tuning, 1, 8, size)
  expect_as_fast(early, time_after(tuning, earlier, earlier_size, size), earlier)
}

// These many records of 24 bytes, in a first call of `work`, leave room in its chunk for just one
// more. A test in stretches.tests fails if that stops being so.
const small_chunk_end = 3547
const large_chunk_end = 99_723

// Only a job's own records can bring it to the end of a large chunk.
fn compare_at_large_chunk_end(tuning: Tuning) {
  times = [1, large_chunk_end].map(own => {
    var arena = Arena.new(1 << 40, 1, tuning)
    with Region = edit arena { time_job(24, own) }
  })

  expect_as_fast(times[0], times[1], large_chunk_end)
}

// Returns the time of 100,000 groups in one job, after `earlier` records, and the batch's figures
// once it has one more record.
fn time_many_groups(earlier: Size) -> (Duration, Usage) {
  var arena = Arena.new(1 << 40, 1, Tuning { min_stretch: 1 << 20 })
  (time, next) = with Region = edit arena {
    work_on_blanks(0, earlier, 24)
    job_time = tasks.isolated(
      limits: limits,
      () => stretches.work(0, (edit buffer) => time_groups(edit buffer, 100_000, 24)),
    )
    (job_time, stretches.work(0, (edit buffer) => buffer.add(0, [0; 24])))
  }

  if next != 32 * earlier { panic("the next record goes at {next}") }
  (time, arena.end_batch().figures.total())
}

// Starting a small chunk is quick, so this has a narrow margin, and a busy machine gets ten tries.
fn compare_at_small_chunk_end() {
  for _ in 0..10 {
    (early, _) = time_many_groups(1)
    (late, total) = time_many_groups(small_chunk_end)
    if "{total}"
        != "3,548 records, 1 refill, 0 placed separately, 89.17% wasted "
          + "(0 bytes abandoned, 935072 stranded, 0 forfeited), 300000 taken back" {
      panic("the batch has {total}")
    }

    Console.print("100,000 groups take {early} at first, and {late} at a chunk's end")
    if late < early * 3 / 2 { return }
  }

  panic("groups are slower at a chunk's end")
}

fn run_all() {
  one_stretch = Tuning { min_stretch: 1 << 36 }
  compare(Tuning {}, 5_000_000, 24, 24)

  // Nearly every record is a block of its own.
  compare(Tuning { target_refills: 1 << 40, min_stretch: 0 }, 1_000_000, 24, 24)
  compare(Tuning { waste_step: 0, target_refills: 1 << 40 }, 20_000, 3000, 3000)

  // The job starts in an empty chunk, since the call before it ended in a large one.
  compare(one_stretch, 131_039, 24, 24)
  compare_at_small_chunk_end()
  compare_at_large_chunk_end(one_stretch)

  // A page of blocks has room for just one more.
  compare(one_stretch, 1023, 70_000, 70_000)
}

fn main() {
  run_all()
  tasks.isolated(run_all)
}
