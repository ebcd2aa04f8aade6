// A shared arena that gives each thread a private stretch, sized from its recent appetite.
//
// Provide an Arena as the Region around the call that starts your threads, and have each call
// `work`. Once they've stopped, `Arena.end_batch` returns all of their records.

pub module

part buffer, group, list, proofs/buffer, proofs/group

import clock
import ./blocks { Block, Chunk, alignment, footprint }
import ./figures
import ./index { Index }
import ./layout { Stored }
import ./pile { Pile }
import ./sizing
import ./tally { History, Tally }
import ./writer { Writer }

pub type Address = blocks.Address
pub type Record = blocks.Record
pub type NewRecord = blocks.NewRecord
pub type Walk = blocks.Walk
pub type Figures = figures.Figures
pub type Usage = figures.Usage
pub type ByteCount = sizing.ByteCount
pub type Tuning = sizing.Tuning

// The region has no room for a record with a payload of this size, or for a list whose payloads add
// up to it. A smaller one may still fit. `list_length` is none for a single record.
pub data Full { size: Size, list_length: Size? = none }

pub Full is Shown {
  fn text(self) -> Text {
    length = @list_length else return "the arena has no room for a record of {@size} bytes"
    records = length.with_noun("record", "records")
    "the arena has no room for a list of {records}, with {@size} bytes of payload"
  }
}

pub type BadThread = no_such_thread(Int) | already_working(Int)

pub BadThread is Shown {
  fn text(self) -> Text {
    match self {
      :no_such_thread(thread) => "the arena has no thread {thread}"
      :already_working(thread) => "thread {thread} is already working in the arena"
    }
  }
}

// This thread was stopped in the middle of `work`, as by a panic in `tasks.isolated`, and its
// records went with it. The whole batch has been discarded, and the arena is ready for the next.
pub data ThreadLost { thread: Int }

pub ThreadLost is Shown {
  fn text(self) -> Text {
    "the batch was discarded, since thread {@thread} didn't finish its work"
  }
}

// Tells arenas apart, even those that were made with the same arguments. It's drawn at random, as
// they share nothing that could count them.
type ArenaId = Int

// The Region isn't the arena that lent the buffer. The caller panics, and not the arena, since a
// panic while the lock is held would end the whole program and not just that task.
data WrongArena {}

// How threads reach their Arena. Each call takes the shared lock.
pub port Region {
  internal check_out(thread: Int) -> Buffer fails BadThread
  internal check_in(take buffer: Buffer) fails WrongArena
  internal reserve(lender: ArenaId, needed: Int, room: Size) -> Span? fails WrongArena
    claim if succeeds and result is some(span) { span.size >= needed }
}

data Span { start: Address, size: Size }

// Everything below `top` has been claimed. A thread's buffer is none while that thread has it.
pub locked type Arena {
  id: ArenaId,
  capacity: ByteCount,
  tuning: Tuning,
  top: Address,
  buffers: List<Buffer?>,
} where top <= capacity
  claim every thread, slot in @buffers {
    if slot is some(buffer) { buffer.thread == thread and buffer.lender == @id }
  }

  // The region always has the id and the capacity that it was made with.
  claim every method { @id == old @id and @capacity == old @capacity }

// The records of the buffers that aren't lent out, in no particular order.
internal spec fn Arena.stored(self) -> [Stored] { stored_in(@buffers) }

spec fn stored_in(slots: [Buffer?]) -> [Stored] {
  slots.flat_map(slot => if slot is some(buffer) { buffer.stored() } else { [] })
}

// Returns an empty arena of `capacity` bytes, for threads that are numbered from 0.
pub fn Arena.new(capacity: ByteCount, threads: Size, tuning: Tuning = Tuning {}) -> Arena
    uses Random {
  claim result.stored() == [] and result.top == 0 and result.capacity == capacity

  // Each of the threads can work, and has this tuning.
  claim result.buffers.size == threads
  claim every slot in result.buffers { slot is some(buffer) and buffer.tuning == tuning }

  id = clock.random_id(Int.max_value())
  buffers = List.filled_by(threads, thread => some(Buffer.new(id, thread, tuning)))
  Arena { id, capacity, tuning, top: 0, buffers }
}

pub Arena is Region {
  fn check_out(edit self, thread: Int) -> Buffer fails BadThread {
    // It lends out this thread's buffer whenever it has it, and changes nothing else.
    claim succeeds == ((old @buffers).get(thread) is some(some(_)))
    claim if succeeds {
      (old @buffers)[thread] is some(buffer)
        and identical(result, buffer)
        and identical(@buffers, (old @buffers).with_item_at(thread, none))
    } else {
      identical(@buffers, old @buffers)
    }

    claim @top == old @top

    edit slot = @buffers.get(thread) else fail :no_such_thread(thread)
    slot.take() else fail :already_working(thread)
  }

  fn check_in(edit self, take buffer: Buffer) fails WrongArena {
    claim succeeds == (buffer.lender == @id)
    claim if succeeds {
      identical(@buffers, (old @buffers).with_item_at(buffer.thread, buffer))
    } else {
      identical(@buffers, old @buffers)
    }

    claim @top == old @top

    if buffer.lender != @id { fail WrongArena {} }
    thread = buffer.thread
    @buffers[thread] = buffer
  }

  fn reserve(edit self, lender: ArenaId, needed: Int, room: Size) -> Span? fails WrongArena {
    // Another arena's buffer gets neither space nor a refusal.
    claim succeeds == (lender == @id)

    claim if succeeds { (result is none) == (old @top + needed > @capacity) }
    claim if succeeds and result is some(span) {
      span.start == old @top and span.size >= needed and span.start + span.size == @top <= @capacity
    } else {
      @top == old @top
    }

    claim identical(@buffers, old @buffers)

    if lender != @id { fail WrongArena {} }
    free = @capacity - @top
    if needed > free { return none }
    granted = sizing.granted_room(room, free - needed, @buffers.size)
    span = Span { start: @top, size: needed + granted }
    @top += span.size
    span
  }
}

// Lends `body` this thread's buffer. A thread may call this several times in a batch, and goes on
// in the same stretch. If `body` fails, the records that it had added are kept.
pub fn work<R: Owned, E>(thread: Int, body: fn(edit Buffer) -> R fails E) -> ignorable R
    fails BadThread | E uses Region {
  // The buffer goes back to the arena even if `body` fails.
  claim after Region.check_out returned _ { Region.check_in called } except [body]

  // It leaves no more than 48 KB of records for the next call to copy or freeze.
  claim before Region.check_in(left) { left.writer.unfrozen_bytes() <= 48 << 10 } except [body]

  var buffer = Region.check_out(thread)
  outcome = body(edit buffer) catch failure {
    give_back(buffer)
    fail failure
  }

  give_back(buffer)
  outcome
}

// This and both `pause` methods are inline, or else a short call of `work` takes up to half as long
// again, mostly to move the buffer once more.
inline fn give_back(take buffer: Buffer) {
  buffer.pause()
  Region.check_in(buffer) catch WrongArena(_) { panic("a buffer was swapped for another arena's") }
}

// Returns the batch's records and figures, and leaves the arena empty for the next batch. An arena
// can't be named while it's provided as the Region, so no thread can still be running.
pub fn Arena.end_batch(edit self) -> Batch fails ThreadLost {
  // It fails if and only if a thread has been lost, and names such a thread.
  claim fails == (old @buffers).any(slot => slot is none)
  claim if fails ThreadLost { thread } { (old @buffers).get(thread) is some(none) }

  // The batch has each of the threads' records once, and no others.
  claim if succeeds { is_permutation(result.stored(), (old self).stored()) }

  // They're in order of address, none overlaps another, and all are within the region.
  claim if succeeds { layout.are_laid_out(result.stored(), 0, @capacity) }

  // Each thread's figures are those of its records, and each byte of the region is in one figure.
  claim if succeeds {
    result.figures.threads.size == @buffers.size and every thread, usage in result.figures.threads {
      (old @buffers)[thread] is some(buffer) and is_usage_of(usage, buffer)
    }
  }

  claim if succeeds {
    figures.claimed_by_all(result.figures.threads) + result.figures.unclaimed_bytes == @capacity
  }

  // Either way, the whole region is free again, and every thread can work.
  claim @top == 0 and @capacity == old @capacity and @buffers.size == old @buffers.size
  claim every slot in @buffers { slot is some(buffer) and buffer.stored() == [] }

  lost = @buffers.find_where(slot => slot is none)
  var chunks = List<Chunk>(), claimed = List<Block>(), threads = List<Usage>()
  for thread, edit slot in @buffers {
    invariant is_permutation(
      layout.records_of(chunks, claimed),
      stored_in((old @buffers)[..thread]),
    )
    invariant layout.extent_of(claimed) == figures.claimed_by_all(threads)

    // Without the rest of these invariants and steps, the proof needs a long search. An importer
    // doesn't get proofs/found/, and its `stet prove deps` would then fail.
    invariant layout.are_sound(chunks, claimed)
    invariant identical(@buffers[thread..], (old @buffers)[thread..])
    invariant if lost is none {
      threads.size == thread and every earlier, usage in threads {
        (old @buffers)[earlier] is some(buffer) and is_usage_of(usage, buffer)
      }
    }

    prove identical(slot, (old @buffers)[thread])
    prove if lost is none { slot is not none }
    prove stored_in((old @buffers)[..thread + 1])
      == stored_in((old @buffers)[..thread])
        + if slot is some(buffer) { buffer.stored() } else { [] }

    if edit slot is some(buffer) {
      threads.push(buffer.end_batch(edit chunks, edit claimed))
    } else {
      slot = Buffer.new(@id, thread, @tuning)
    }
  }

  top = replace(edit @top, 0)
  if lost is some(thread) { fail ThreadLost { thread } }

  spec unsorted = claimed
  claimed.sort_by(block => block.start)
  proof layout.order_of_blocks_is_ignored(chunks, claimed, unsorted)
  if not blocks.cover_exactly(claimed, top) {
    panic("the records and fillers don't cover the claimed space")
  }

  proof layout.row_is_laid_out(chunks, claimed)
  proof layout.cover_is_in_order(chunks, claimed)
  unclaimed_bytes = @capacity - top
  Batch {
    index: Index.new(claimed),
    chunks,
    claimed,
    figures: Figures { threads, unclaimed_bytes },
  }
}

// The records of a batch that has ended. Any number of threads can read it without a lock, and
// dropping it discards them all.
pub type Batch {
  chunks: List<Chunk>,
  claimed: List<Block>,
  index: Index,
  pub readonly figures: Figures,
}
  // Each block's headers cover just its addresses, whether it's a filler or has records.
  claim layout.are_sound(@chunks, @claimed) and @index.is_for(@claimed)

// The records that the batch's memory holds.
internal spec fn Batch.stored(self) -> [Stored] { layout.records_of(@chunks, @claimed) }

// Returns each record once, in order of address.
pub fn Batch.walk(self) -> Walk {
  claim result.is_sound() and result.remaining() == @stored()

  Walk.new(@chunks, @claimed)
}

// Returns the record that was added at `address`, or none if that's beyond the claimed space. The
// address has to be one from this batch, since any other bytes would be read as a header too.
pub inline fn Batch.record_at(self, address: Address) -> Record? {
  claim layout.finds(result, @stored(), address)
  claim if address >= layout.end_of(@claimed) { result is none }
  claim never panics

  found = @index.record_at(@chunks, @claimed, address)
  proof layout.lookup_is_right(found, @chunks, @claimed, address)
  found
}
