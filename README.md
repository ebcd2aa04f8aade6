# stretches
This package is for programs whose threads build millions of small records in a batch, read them, and then discard them all together. The threads share one arena, but each writes to a private stretch of it, so adding a record seldom takes a lock. The package sizes each thread's stretches from how much it has recently used. That balances trips to the lock against space that's left unused at the end.

## Getting started
Add it to a program with `stet add DIR local/stretches`, where DIR is this folder. Then put `may use Random` below its entry in package.stet, since each arena draws an id that tells it from the others.

This program runs two batches. In each, four threads add their records, and it then ends the batch and reads them all.

```stet
import cores
import local/stretches { Arena, Region }

fn main() {
  var arena = Arena.new(64 << 20, 4)  // 64 MB, for threads 0 to 3.
  for _ in 0..2 {
    with Region = edit arena {
      cores.each(4, thread => stretches.work(thread, (edit buffer) => {
        for _ in 0..100_000 { buffer.add(u16(thread), "a small record") }
      }))
    }

    batch = arena.end_batch()
    bytes = batch.walk().map(record => record.payload.size).sum()
    Console.print("{bytes} bytes in {batch.figures.total()}")
  }  // Dropping a batch discards its records.
}
```

It prints:

```text
5600000 bytes in 400,000 records, 836 refills, 0 placed separately, 0.86% wasted (6624 bytes abandoned, 76736 stranded)
5600000 bytes in 400,000 records, 200 refills, 0 placed separately, 0.05% wasted (0 bytes abandoned, 4800 stranded)
```

The second batch goes to the lock less often and wastes less, because the arena has learned what each thread needs. The next section explains the words in those lines. For a longer example, in which the stretches adapt over five batches, run `stet build demo/main.stet -o tmp/demo && tmp/demo`.

## How it works
- An **arena** gives out space from one **region**, which is a range of addresses with a fixed capacity. A **batch** is all that's added until you call `end_batch`, which makes the whole region free again.
- A **record** is some bytes, called its **payload**, with a **tag**, which is any u16 that you like. It takes an 8-byte header, and is padded to a multiple of 8. Its **address** is its offset in the region.
- Each thread has a **buffer**, which it borrows by calling `work`, and adds its records to. The buffer **claims** a piece of the region for that thread alone, which is its **stretch**. Claiming space takes the arena's lock.
- The **remainder** is what's left of the stretch. A record that fits goes at the front of it, without the lock.
- When a record doesn't fit, the thread's **waste limit** decides what happens. A remainder that's below the limit is **abandoned**, and the thread claims a new stretch, which is called a **refill**. Any other remainder is kept for later records, and this record is **placed separately**, in space that's claimed just for it.
- The remainder that a thread still has when the batch ends is **stranded**. It doesn't count as abandoned, and may be above the waste limit.
- A **walk** goes through a batch's records in order of address. Space that was claimed and holds no record is covered by a **filler**, which is a header that has the walk step over it.

## The calls
| Call | What it does |
|-|-|
| `Arena.new(capacity, threads, tuning)` | Makes an arena of up to 2^47 bytes. The capacity limits the bytes that one batch claims. `tuning` can be left out (see "How it decides"). |
| `with Region = edit arena { … }` | Lets the code inside it, and the threads that it starts, use that arena. |
| `work(thread, body)` | Lends `body` that thread's buffer. Two calls can't use one number at the same time. |
| `buffer.add(tag, bytes)` | Adds a record and returns its address, or fails with `Full` if there's no room for it. |
| `buffer.build(tag, size, fill)` | Does the same, but `fill` writes the payload in place, over zeros. |
| `buffer.add_all(records)` | Adds a list of records side by side and returns their addresses, or fails with `Full` and adds none. |
| `buffer.group(body)` | Runs `body` with the buffer, and returns its result. If it fails, the records that it added are taken back. |
| `buffer.record_at(address)` | Reads back one of this thread's records, without the lock. |
| `arena.end_batch()` | Returns the batch, and empties the arena. It doesn't compile inside the `with`, where threads could still be running. |
| `batch.walk()` | Goes through the records in order of address. |
| `batch.record_at(address)` | Reads one record, so records can link to each other by address. |
| `batch.figures` | Counts records, refills, separate placements and wasted bytes, for each thread and in `total()`. |

`work` takes the lock as it starts and as it ends, so add many records in each call. If its body fails, the records that it added stay in the batch, apart from those of groups that failed.

## Lists
Other threads' records can come between those that you add one at a time. `add_all` keeps a **list** of records together: each record starts just where the one before ends, so a walk visits them in the list's order, with no other between them. A `NewRecord` borrows its payload, which `add_all` copies in.

```stet
import local/stretches { Arena, NewRecord, Region }

fn main() {
  var arena = Arena.new(1 << 20, 1)
  lines: List<Text> = ["tea", "bread and jam", "eggs"]
  addresses = with Region = edit arena {
    stretches.work(0, (edit buffer) => {
      buffer.add_all(lines.map(line => NewRecord { tag: 1, payload: line }))
    })
  }

  batch = arena.end_batch()
  Console.print("{addresses}")
  Console.print(batch.walk().map(record => record.payload.utf8_lossy()).join(", "))
}
```

It prints:

```text
[0, 16, 40]
tea, bread and jam, eggs
```

A list goes where one record of its whole size would:
- If it fits in the remainder, it goes at the front, without the lock. An empty list always fits, and gives no addresses.
- Otherwise it all goes in newly claimed space, with one trip to the lock. If the remainder is below the waste limit, that's a new stretch, which has the usual room after the list. If not, the remainder is kept, and the list is placed separately, in one piece. Each of its records then counts in `placed_separately`, but the waste limit rises by just one step.
- If the unclaimed space has no room for all of it either, it fails with `Full`, and nothing changes. The failure's `size` is the sum of the payloads' sizes, and its `list_length`, which is none for a single record, is the number of records.

## Groups
A **group** adds its records whole, or not at all. If its body fails, they're **taken back**, and the batch doesn't have them.

```stet
import local/stretches { Arena, Buffer, Region }

data BadItem { name: Text }

fn add_order(edit buffer: Buffer, items: [Text]) {
  buffer.group((edit order) => {
    for item in items {
      if item.ends_with("?") { fail BadItem { name: item } }
      order.add(0, item)
    }
  })
}

fn main() {
  var arena = Arena.new(1 << 20, 1)
  orders: List<List<Text>> = [["tea", "milk"], ["bread", "jam", "???"], ["eggs"]]
  with Region = edit arena {
    stretches.work(0, (edit buffer) => {
      for items in orders {
        add_order(edit buffer, items) catch BadItem(bad) { Console.print("skipped for {bad.name}") }
      }
    })
  }

  batch = arena.end_batch()
  Console.print(batch.walk().map(record => record.payload.utf8_lossy()).join(", "))
  Console.print("{batch.figures.total().taken_back} taken back")
}
```

It prints:

```text
skipped for ???
tea, milk, eggs
2 taken back
```

A group that succeeds leaves the addresses and figures just as they'd be without it, so other threads' records can still come between its own. A list's records are ordinary ones, which a group can take back too.

Any failure takes the group's records back, and is passed on to you. That includes `Full`, unless you catch it inside the group. Groups nest, and an outer failure also takes back the inner groups that succeeded. Don't keep a taken-back record's address, since a later record may get it, or it may read as a meaningless record.

A taken-back record in the thread's current stretch gives its space back to the remainder. If that stretch was claimed during the group, the thread keeps it, and goes on from its start. A taken-back record that's in an earlier stretch, or was placed separately, is **forfeited**: a filler covers its space for the rest of the batch, and nothing goes back to the unclaimed space. The figures count these in `taken_back` and `forfeited_bytes`, and forfeited bytes are both claimed and wasted. The waste limit stays as it is, and so do the counts of refills, separate placements and abandoned bytes.

**A group that runs until the region is full forfeits that space,** so every thread may be refused until the batch ends. If outside input decides how much a group adds, limit it yourself, or add it as a list, which is refused without using any space.

A group itself never takes the lock, and its time goes by what it added, and not by the records before it.

## How it decides
The defaults suit most programs. To change one, pass a `Tuning` to `Arena.new`. The names below are its fields, with their defaults.
- **Demand** is the bytes that a thread uses in a batch, which are those of the records that it kept and those that it forfeited. The latest batch counts for `latest_weight` (35) percent, and the earlier ones for the rest.
- **A new stretch** holds the record or list that didn't fit, and has room after it for the thread's demand divided by `target_refills` (50), or for `min_stretch` (2,048) bytes if that's more. A thread that has already used more than its demand in this batch goes by what it has used.
- **As the region fills,** that room is cut to half of the unclaimed space divided by the number of threads, even if that's below `min_stretch`.
- **When a record or a list doesn't fit,** a remainder that's below the thread's waste limit is covered with a filler and abandoned. Otherwise it's kept, and the record or list is placed separately.
- **The waste limit** starts at the stretch's size divided by `waste_divisor` (64), or 8 if that's more. It rises by `waste_step` (32) bytes for each record that's placed separately, or for each such list, however long it is.

## What to watch for
**An address means nothing in another batch.** Both `record_at` calls trust that the address is a record's. For any other, they return none or a meaningless record.

**A pattern for `Full` has to allow for both of its fields.** To name only the size, write `Full { size, .. }`, or else `catch Full(full)` and then `full.size`.

**One stopped thread costs the whole batch.** If a thread is stopped inside `work`, as by a panic in `tasks.isolated`, it's lost. `end_batch` then discards the batch and fails with `ThreadLost`, and the arena can be used again.

**Don't swap a buffer for another.** `work` panics if its body ends with another arena's buffer, and a group panics if its body ends with any other buffer. Either loses the thread.

**Don't add to a buffer inside another arena's `with`.** A buffer asks the nearest `with Region` in the source for space. So that mistake compiles, and the records that fit in the stretch are accepted. But the first record or list that doesn't fit panics with "a buffer was used under another arena's `with`", and takes nothing from that arena. To use a scratch arena inside `work`, leave its `with` before you add to your own buffer. To keep two kinds of record apart in one batch, give them different tags.

## Memory
The region isn't one piece of memory. Each thread allocates memory as it adds records, in pieces called **chunks**. Those have up to 48 KB for the first megabyte of each call of `work`, and 2 MB after that. A record of about 64 KB or more gets its own. Abandoned, stranded and forfeited space takes only a filler's header and a few dozen bytes to keep track of it, however large it is. The memory of taken-back records is freed or used again, except that a finished chunk isn't copied just to make it a sixteenth smaller.

### Short calls of `work`
A call that adds a megabyte or less writes only to small chunks, and that has a cost.
- Records of 24 bytes are within about a tenth of the speed that large chunks give them.
- Records of 1 to 20 KB take up to 40% longer to add, and up to about 20 ns more to walk or look up.
- Records of several KB pack less tightly, so they take up to 15% more memory, or 25% in isolated jobs.

### Isolated jobs
An **isolated job** is work that runs in `tasks.isolated` or a pool, where it has a heap of its own and may have a memory limit. So each call of `work` copies up to 48 KB of the thread's latest records in and out, with some notes on them. That's all that a job pays for other jobs' records, in time or in memory, even if the arena is in such a task too. Its memory limit has to cover:
- its own records, and about 8 MB to spare
- at most 128 KB for each call of `work`
- if it holds several buffers at once, by calling `work` inside `work`, a further 2 MB for each one that it adds more than 1 MB to.

A job's own records are copied out a chunk at a time. So isolation adds just a few MB to the process's peak, except that the job's largest record is held twice for a moment. A job of one 400 MB record peaks at 840 MB.

## Speed
The table has nanoseconds of elapsed time for each record, in batches of 20 million records of 8 to 32 bytes, on four cores of an AMD EPYC. To measure your own, run `stet build bench/main.stet -o tmp/bench && tmp/bench 4 20000000`.

| | 1 thread | 4 threads |
|-|-:|-:|
| Add and discard, once the stretches have settled | 1.4 | 0.6 to 0.9 |
| The same in the first batch, whose memory is new | 7 to 16 | 2 to 3 |
| A plain arena that takes its lock for each record | 2.9 | 43 |

A walk takes about 1 ns a record.

bench/load.stet is closer to real work. Four threads with unequal shares add 100 batches of 5 to 10 million records of mixed sizes. Each batch is walked, and one thread's chain of addresses is followed back. That takes 3.9 s in all: 2.4 s to add, 1.0 s to walk and 0.55 s to follow the chains. It peaks at 370 MB, nearly all of which is the largest batch's records.

The other benchmarks time lists, groups, tiny and unusual batches, and batches that are added in many calls of `work`. Run them before and after a change, to see that nothing has become slower.

## What's proved, and what's tested
SPEC.md gives three rules, and this is how far each is proved.
1. **A remainder is abandoned only when it's below that thread's current waste limit.** This is proved for every way of adding a record or a list.
2. **Once the threads have stopped, a walk from the start visits every record exactly once.** It's proved that each record that you add goes into the buffer, that a batch has each of its buffers' records once, and that a walk returns each of the batch's records once. A record that was taken back isn't among them. That no record is lost between those steps, or when threads run together, is only tested.
3. **Allocation within a private stretch never takes the shared lock.** This is proved for a record or a list that fits in the remainder, and for a group itself. It doesn't cover what your own closures do.

The rest of this section has the details. Two gaps apply to all of the proofs:
- **Each is about one call.** Adding a record is proved to put it in the buffer, and ending a batch is proved to keep what the buffers hold. That `work` carries your records from the one to the other is only tested, even for one thread.
- **They say nothing about a call that panics.** A walk and `batch.record_at` are proved never to panic. For the other calls, that's only tested.

**Adding a record.** These are proved of `add` and `build`:
- The buffer gains just that record, with the address that's returned, its tag and its bytes. Every earlier record stays as it was.
- When `build` succeeds, it has called your closure once, on zeros. Its proofs hold whatever bytes the closure writes, but don't cover what else it does, such as taking the lock itself.
- A record that fits in the stretch is accepted, and doesn't take the lock.
- None of a remainder is given up unless it's below the thread's waste limit, and the limit is set and raised as "How it decides" says.
- A record is refused only after the arena has refused the space for that record alone, and the buffer is then unchanged.
- Only the arena that lent a buffer, which it knows by its id, can give it space or refuse it any.
- The arena refuses only what its unclaimed space has no room for. Each piece that it gives out starts where the last one ended, and stays within its capacity.

**Adding a list.** These are proved:
- The buffer gains just the list's records, with their tags and bytes, at the addresses that are returned. Each starts where the one before ends, and every earlier record stays as it was.
- A list that fits goes at the front of the remainder, without the lock. Any other asks its own arena once, for the space of the whole list, and goes at the start of what it's given.
- A list is refused only after the arena has refused that space. The buffer is then unchanged, and the failure has the list's length and the sum of the payloads' sizes.
- None of a remainder is given up unless it's below the waste limit, and the limit is set and raised as "How it decides" says.
- If a batch has a list's records, its walk visits them in order, with no other between them. This relies on the check as a batch ends (below).

**Groups.** These are proved for any body that doesn't swap its buffer for another:
- The body runs once, and you get its result or its failure.
- If it succeeds, the buffer has just the records that the body left.
- If it fails, the buffer has just the records that it had before the group, each with its address, tag and bytes.
- The group itself never takes the lock.

The next two are proved of the steps that start, keep and take back a group. That `group` does nothing besides those steps is only tested.
- Starting and keeping a group leave the remainder, the waste limit and the figures alone.
- Taking back keeps the stretch. The remainder starts where the group did, or at the stretch's start if that's later. The waste limit, and the counts of refills, separate placements and abandoned bytes, stay as they were at the failure.

**Giving a buffer back.** It's proved that `work` leaves at most 48 KB of records for the next call to copy, and that getting a buffer ready for that keeps its records, its remainder and its waste limit.

**Ending a batch.** These are proved:
- `end_batch` fails if and only if some thread's buffer hasn't come back, and it names such a thread. Either way, it leaves the arena empty.
- The batch has each record of the threads' buffers exactly once, and no others.
- A walk returns each of the batch's records once, with its address, tag and bytes, and then ends.
- Given a record's address, `batch.record_at` returns that record. Beyond the claimed space, it returns none.
- Each filler's header has the size of the gap that it covers.
- Each thread's figures have the number of its records, their bytes, and the remainders that it abandoned and stranded.
- The table that `batch.record_at` searches grows with what's stored, and not with the size of what was abandoned or stranded.

**One rule is checked each time that a batch ends.** Its records and fillers cover the claimed space with no gap or overlap, or else `end_batch` panics. Given that check, it's proved that the walk is in order of address, that no record overlaps another or leaves the region, and that the figures' claimed and unclaimed bytes add up to the capacity. That the check always passes is only tested.

**These are only tested:**
- That threads can run together. The arena is proved to keep a buffer's records as it lends it or takes it back, and to leave the other buffers alone. But the proofs assume that the lock works.
- Part of what `buffer.record_at` does. It's proved to find a thread's record if that thread's pieces of the region are in order and don't overlap. That they are, and that it finds no other thread's record, is tested.
- That a buffer under another arena's `with` ends in a panic, with that message, before your closure is called. Ids are random, so two arenas have the same one with a chance of 1 in 2^63.
- Demand and the sizes of stretches, the counts of refills, separate placements and records taken back, and the figures in `total()` other than `claimed_bytes()`.
- Which space a group forfeits, how long a group takes, and that a swap inside one ends in a panic.
- The memory that a batch takes, the notes that an isolated job copies, and the time and memory that it's charged for. Small chunks are proved to double up to 48 KB, and the others to have 2 MB. When a call moves on to those, and how many chunks a batch ends up with, are tested.
- The wording of the failures' messages.

The tests compare the package with a plain arena, also with lists and nested groups, race threads in a simulation, stop threads in the middle of their work, and use buffers under the wrong arena. The scripts in test/ check millions of records and orders on real threads, the peak memory for a few records in the largest region, for groups that fail, for lists that are placed separately and for each way of filling a batch, and that isolated jobs and their groups stay within their memory limits and don't slow down, however large the batch grows and however many buffers they borrow.

## Where things are
**The code** is in the top folder.

| File | What it has |
|-|-|
| stretches.stet | It's the module that programs import, with the arena, `work` and the batch. |
| buffer.stet, list.stet, group.stet | These parts of that module add records, lists and groups to a buffer. |
| sizing.stet, chunk_plan.stet | The first decides about stretches and remainders, and the second about chunks. |
| writer.stet, shelf.stet, pile.stet | These keep a thread's memory, in a form that's cheap to lend to a job. |
| blocks.stet, index.stet | These have the format of the bytes, the walk and the lookups. |
| tally.stet, figures.stet | The first has what a buffer counts, and the second has the figures that a batch reports. |

**The proofs** start from the claims at the top of each function, and those in proved.stet. layout.stet restates the format for them, proofs/ has their lemmas, and proofs/found/ has the long searches that the prover has saved. `stet prove` checks them all.

**The tests** are of three kinds.
- A module's own tests are beside it, as writer.tests is, and can see its private names.
- tests/ has those that use the package from outside, with the plain arena in model.tests. `stet test` runs both of these kinds, in a sandbox.
- test/ has scripts, which are built and run as real programs, since only those show real threads, time and memory. Each is named for the rule that it guards. `stet test --scripts` runs them too, and looks for them in just that folder.

Their shared helpers are in tests/helpers.tests and test/support.stet. demo/ has this page's examples, with tests of what they print, and bench/ has the benchmarks. NOTES.md lists the rules that a change has to keep.
