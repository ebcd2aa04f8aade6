# Reviews

## 2027-01-09, at adbf0f6
**No bug found.**

### What was tried
All of it was run from a separate program that imports the package.
- 200,000 random arenas of three batches each, against a new model of README.md's rules. They mixed adds, builds, lists, lookups, nested groups that fail, and other threads' work in the middle of a group, and a quarter ran in isolated jobs. Capacities went up to 2^47, with extreme tunings and sizes on either side of 8 KB and 64 KB. Every address, payload, refusal, remainder, waste limit and figure agreed.
- 36,000 isolated jobs with 8 MB each, from four workers, adding lists and failing groups to batches of 1 GB. No job was stopped, no record was lost and no list was split, also with the arena itself in an isolated task.
- Up to 20 million failing groups, and groups of up to 3 MB, between records that were kept. Time and memory stayed in proportion.
- README.md's first example, and a whole batch copied into the next as one list. Both work.
- Copying an arena, keeping a buffer after `work`, adding bytes borrowed from the same buffer, and ending a batch inside its `with`. None of them compiles.

### For the owner to decide
Each of these is what README.md or NOTES.md says, but could hurt a user. The worst is first.
1. **Long lists waste over a quarter of the space that they claim, and get refused where single adds fit.** This is what NOTES.md's open question costs. In a 16 MB arena with one thread and the default tuning, add 40 lists of 10,000 records of 24 bytes to each batch, which is 12.8 MB. The first batch takes them all. The next three each refuse 3 lists, and waste 28%. Added one at a time, the same records all fit, and those batches waste 0.01%. As lists with `waste_step: 0`, they all fit and waste 2%. Should each record of a list raise the waste limit?
2. **One group that's too large uses up the batch for every thread.** In a 64 MB arena with two threads, thread 0 adds records of 24 bytes in a group until `Full` fails it. The batch then has no records, and 67,104,416 bytes forfeited. Thread 0 is refused 100 bytes, and thread 1 is refused 24. So a program that skips an oversized order loses the good ones after it too, though each gets a `Full`. Should space that ends where the unclaimed space starts go back to it?
3. **A taken-back record's address can read as a record that nobody added.** Add "first", fail a group of "tea" and "milk", and build a record of 24 zeros with tag 2. `batch.record_at(32)`, which was "milk", returns an empty record with tag 0, and no warning. You've accepted this for addresses that aren't a record's. Does that hold for groups, where a link saved before the failure is enough to get one?
4. **A refused list is described as one record.** A list of 1,000 records of 1 GB gives "the arena has no room for a record of 1073741824000 bytes". With 2^26 + 1 of them, `add_all` panics instead of failing, which no real caller is likely to meet.

Two gaps that you've already settled behave as NOTES.md says: a stopped thread costs the whole batch, and a record is refused when there's room for it only in two pieces.

## 2027-01-09, at 1b22fae
**One bug found.**

### Bug: a job that calls `work` more than once is charged for earlier records, and the batch is lost
This program adds 100 small records to each of four threads in every job, which is 12,800 bytes a job.

```stet
import local/stretches { Arena, Region }
import tasks

fn main() {
  var arena = Arena.new(1 << 30, 4)
  with Region = edit arena {
    for job in 0..2000 {
      tasks.isolated(limits: tasks.Limits { memory: 8 << 20 }, () => {
        for thread in 0..4 {
          stretches.work(thread, (edit buffer) => {
            for _ in 0..100 { buffer.add(1, "twenty-four bytes long..") }
          })
        }
      }) catch tasks.StopReport(report) {
        Console.print("job {job}: {report}")
        break
      }
    }
  }

  Console.print("{arena.end_batch().walk().count()} records")
}
```

- **The right answer** is `800000 records`. Rule 8 of NOTES.md says that a job doesn't pay for the records that came before it against its memory limit. README.md says that about 8 MB to spare is enough, "however many records came before". Neither limits a job to one call, and this one never holds two buffers at once.
- **What it did,** when built: the first 1,310 jobs pass, and the next, which is just like them, prints `job 1310: the work ran out of memory`. The log says "the Frozen values that it made take 6144 KB". `end_batch` then fails with `ThreadLost`, so the earlier jobs' 524,000 records are lost. Three threads fail at the same job, and so do eight with a limit of 16 MB. One or two pass.
- **It also happens with one thread.** Start 16 isolated jobs by `tasks.each_index`, each with a limit of 16 MB. Each calls `work(0, …)` 20 times, adds 4,096 records of 24 bytes in each call, and sleeps for 1 ms between calls. That's 2.5 MB of its own, so all 1,310,720 records should be in the batch. Alone, such a job passes. Together, one is stopped with 15 MB of Frozen values, the others get "thread 0 is already working in the arena", and the batch is lost. This depends on how the turns fall: with 1,000 records a call, 100 calls and 12 MB each, runs of 20, 50 and 100 jobs passed.

### What else was tried
All of it was run from separate programs that import the package, and nothing else went wrong.
- Jobs with one call of `work`: the least memory that they need, for records of 24 bytes to 100 MB, and nested groups that fail at 71 fillings of a thread's memory. 100,000 failing groups in one job of 8 MB, on either side of the 1,024th large record.
- 600 jobs stopped by a CPU limit on real threads, 80 batches lost to a panic, and 100 batches of isolated jobs. Nothing hung, each loss was reported, and memory leveled off. A deadline in the middle of groups lost no thread.
- A million threads, a record of over 4 GB, and groups nested 10,000 deep that all fail.
- Calling `check_out` or `reserve` directly, and reaching `end_batch` inside the `with` through a port of one's own. None of them compiles.
- README.md's three examples, and a release of one of them.
- bench/main.stet on one thread and bench/load.stet, before groups, before lists and now. The figures and the checksum are the same, and the times are within noise.

### For the owner to decide
1. **An isolated job's own records are held twice as `work` ends.** One job that adds 800,000 records of 1,000 bytes peaks at 1,543 MB, against 774 MB without isolation. With `STET_MEMORY` at 1 GB, the plain one passes and the isolated one is stopped. README.md mentions copying only the unfinished chunk and the notes. Is that cost acceptable, and should README.md give it?
2. **With the arena itself in an isolated task, a large call can get the next job stopped.** After one call adds 3 million records of 1,000 bytes, a job that adds one record takes 135 ms, against 1.5 ms with the arena in main. A CPU limit of 50 ms stops it, and the batch is lost. README.md names this copy, but rule 8 has no exception for it. Which is meant?
