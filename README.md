# stretches
A shared arena for threads that build millions of small records in a batch, and then discard them all together. Each thread bumps through a private stretch of one region, and goes to the lock only when a record doesn't fit. Its stretches are sized from its recent appetite, which balances trips to the lock against space that's stranded at the end.

Add it to a program with `stet add DIR local/stretches`, where DIR is this folder.

```stet
import cores
import local/stretches { Arena, Region }

fn main() {
  var arena = Arena.new(64 << 20, 4)  // 64 MB, for threads 0 to 3.
  for _ in 0..3 {
    with Region = edit arena {
      cores.each(4, thread => stretches.work(thread, (edit buffer) => {
        for _ in 0..100_000 { buffer.add(u16(thread), "a small record") }
      }))
    }

    batch = arena.end_batch()
    bytes = batch.walk().map(record => record.payload.size).sum()
    Console.print("{bytes} bytes in {batch.figures.total()}")
  }  // Dropping a batch discards its records.
}
```

| Call | What it does |
|-|-|
| `Arena.new(capacity, threads, tuning)` | Makes an arena of up to 2^47 bytes. `tuning` can be left out. |
| `work(thread, body)` | Lends `body` that thread's buffer. Two calls can't use one number at the same time. |
| `buffer.add(tag, bytes)` | Adds a record and returns its address, or fails with `Full`. The tag is any u16 you like. |
| `buffer.build(tag, size, fill)` | The same, but `fill` writes the record in place, over zeros. |
| `buffer.record_at(address)` | Reads back one of this thread's records, without the lock. |
| `arena.end_batch()` | Returns the batch, and empties the arena. It doesn't compile inside the `with`, where threads could still be running. |
| `batch.walk()` | Goes through the records in order of address. |
| `batch.record_at(address)` | Reads one record, so records can link to each other by address. |
| `batch.figures` | Has refills, separate placements, and abandoned and stranded bytes, for each thread and in `total()`. |

A record takes an 8-byte header, and is padded to a multiple of 8. An address is an offset in the region, and means nothing in another batch. The capacity limits the bytes that one batch claims. Each thread allocates memory as it adds records, in chunks of up to 2 MB, and a record of about 64 KB or more gets its own. Abandoned and stranded space takes only a filler's header.

For a longer example, in which the stretches adapt over five batches, run `stet build demo/main.stet -o tmp/demo && tmp/demo`.

## How it decides
The names are fields of `Tuning`, with their defaults.
- **Demand** is the bytes that a thread uses in a batch. The latest batch counts for `latest_weight` (35) percent, and the earlier ones for the rest.
- **A new stretch** holds the record that didn't fit, and has room after it for the thread's demand divided by `target_refills` (50), or for `min_stretch` (2,048) bytes if that's more. A thread that has already used more than its demand in this batch goes by what it has used.
- **As the region fills,** that room is cut to half of the unclaimed space divided by the number of threads, even if that's below `min_stretch`.
- **When a record doesn't fit,** a remainder that's below the thread's waste limit is covered with a filler and abandoned. Otherwise it's kept, and the record is placed separately.
- **The waste limit** starts at the stretch's size divided by `waste_divisor` (64), or 8 if that's more. It rises by `waste_step` (32) bytes for each record that's placed separately.

## Speed
These are nanoseconds of elapsed time for each record, in batches of 20 million records of 8 to 32 bytes, on four cores of an AMD EPYC. To measure your own, run `stet build bench/main.stet -o tmp/bench && tmp/bench 4 20000000`.

| | 1 thread | 4 threads |
|-|-:|-:|
| Add and discard, once the stretches have settled | 1.4 | 0.6 to 0.9 |
| The same in the first batch, whose memory is new | 7 to 16 | 2 to 3 |
| A plain arena that takes its lock for each record | 2.9 | 43 |

A walk takes about 1 ns a record.

bench/load.stet is closer to real work. Four threads with unequal shares add 100 batches of 5 to 10 million records of mixed sizes. Each batch is walked, and one thread's chain of addresses is followed back. That takes 3.9 s in all: 2.4 s to add, 1.0 s to walk and 0.55 s to follow the chains. It peaks at 365 MB, nearly all of which is the largest batch's records. bench/odd_loads.stet times tiny and unusual batches.

## What's proved, and what's tested
These are proved for `build` as `add` calls it, and so not for each closure that you might pass:
- Adding a record gives up none of a remainder unless it's below the thread's waste limit. How the limit is set is only tested.
- A record that fits in the stretch is accepted, and doesn't take the lock.
- A record is refused only after the region has refused the space for that record alone, and the buffer is then unchanged.

These are proved too:
- The region refuses only what it has no room for. Each piece that it gives out starts where the last one ended, and stays within the capacity.
- Once a record's header is written, reading that place finds a record with its tag and size, and not a filler. Finding the place from an address is only tested.

That a walk visits every record exactly once, with its bytes, is only tested. So are the zeros that `build` starts from, the sizes of stretches, the figures and `record_at`. The tests compare the package with a plain arena, race threads in a simulation, and check millions of records on real threads. That a batch's stretches and separate records cover the claimed space with no gap or overlap is checked each time that one ends.
