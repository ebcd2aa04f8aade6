// Draws isolated jobs that borrow any number of buffers, in turn or all at once, while other jobs
// and plain calls add to the same ones. Each has just the memory that README.md asks for.
//
// All of the threads get the same records, so that they reach the end of a chunk or a page in the
// same job. With many threads, even a small excess for each borrowing then stops that job.

import random
import stretches { Arena, Buffer, Region, Tuning }
import tasks
import ./support { add_blanks, draw_up_to, work_on_blanks }

const bytes_in_batch = 96 << 20

// In each round, a job adds these records to every thread's buffer.
data Job { threads: Size, is_at_once: Bool, rounds: Size, records: Size, size: Size }

fn Job.bytes_in_call(self) -> Size { @records * (8 + @size.round_up(8)) }

fn Job.calls(self) -> Size { @rounds * @threads }

// `notes` is what a record takes besides its bytes, which only matters under an extreme tuning.
fn Job.memory(self, notes: Size) -> Size {
  unfinished = if @is_at_once and @bytes_in_call() > 1 << 20 { @threads * (2 << 20) } else { 0 }
  (8 << 20) + @calls() * (@bytes_in_call() + @records * notes + (128 << 10)) + unfinished
}

// allow(may-not-terminate): each call takes the next thread, until there are no more.
fn Job.hold_buffers_from(self, thread: Size) {
  if thread == @threads { return }
  stretches.work(thread, (edit buffer) => {
    add_blanks(edit buffer, @records, @size)
    @hold_buffers_from(thread + 1)
  })
}

fn Job.run(self) {
  for _ in 0..@rounds {
    if @is_at_once {
      @hold_buffers_from(0)
    } else {
      for thread in 0..@threads { work_on_blanks(thread, @records, @size) }
    }

    // The other jobs have their turns here.
    _ = tasks.yield_now()
  }
}

fn draw_job(edit rng: random.Rng, threads: Size) -> Job {
  rounds = 1 + draw_up_to(edit rng, 256 / threads, halvings: 11)
  bytes = draw_up_to(edit rng, bytes_in_batch / 2 / threads / rounds, halvings: 11)
  size = draw_up_to(edit rng, min(bytes, 100_000), halvings: 11)
  Job { threads, is_at_once: rng.below(2) == 0, rounds, records: 1 + bytes / (size + 64), size }
}

fn run_batches(seed: Int, threads: Size, tuning: Tuning, notes: Size) {
  var rng = random.new(u64(seed)), arena = Arena.new(1 << 40, threads, tuning)

  // In the second batch, each thread has a demand.
  for _ in 0..2 {
    var bytes = 0, records = 0
    with Region = edit arena {
      while bytes < bytes_in_batch {
        jobs = List.filled_by(1 + rng.below(4), _ => draw_job(edit rng, threads))
        is_first_plain = rng.below(2) == 0
        tasks.each_index(jobs.size, at => {
          job = jobs[at]
          if at == 0 and is_first_plain { return job.run() }
          tasks.isolated(limits: tasks.Limits { memory: job.memory(notes) }, () => job.run())
        })

        bytes += jobs.sum(job => job.calls() * job.bytes_in_call())
        records += jobs.sum(job => job.calls() * job.records)
      }
    }

    if arena.end_batch().walk().count() != records { panic("records were lost") }
  }
}

fn run_all(seed: Int) {
  for threads in [1, 4, 16, 64, 512] {
    run_batches(seed + threads, threads, Tuning {}, notes: 0)

    // Nearly every record is a refill or a separate placement.
    extreme = Tuning { target_refills: 1 << 40, min_stretch: 16, waste_step: 8 }
    run_batches(seed - threads, threads, extreme, notes: 100)
  }
}

// Each of these records leaves nearly half of a small chunk unused. They come to just under 1 MB.
fn run_job_of_middling_records() {
  job = Job { threads: 16, is_at_once: true, rounds: 1, records: 40, size: 26_000 }
  var arena = Arena.new(1 << 40, job.threads)
  with Region = edit arena {
    tasks.isolated(limits: tasks.Limits { memory: job.memory(0) }, () => job.run())
  }
}

// These records leave 2% of each chunk unused, which comes to more than the job has to spare.
fn run_job_of_64_kb_records() {
  var arena = Arena.new(1 << 40, 1)
  with Region = edit arena {
    tasks.isolated(limits: tasks.Limits { memory: 12_500 * 64_008 + (8 << 20) }, () => {
      work_on_blanks(0, 12_500, 64_000)
    })
  }

  if arena.end_batch().walk().count() != 12_500 { panic("records were lost") }
}

fn main() {
  run_job_of_middling_records()
  run_job_of_64_kb_records()
  run_all(1000)
  tasks.isolated(() => run_all(2000))
}
