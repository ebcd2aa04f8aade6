// This file is only here for its proofs, and the package's users can't import it.
//
// The package has no `proved require`, since each program that imported it would then have to
// repeat many of its proofs. A helper's claim has a condition instead.

import ./layout { Stored }
import ./stretches { Address, Batch, Buffer, Full, NewRecord, Record }

// Stands for any closure that a caller might give to `build`. A proof knows nothing about what a
// port's operation does, so it has to allow for any bytes being written.
pub port AnyFill {
  write(edit bytes: [u8])
}

// The claims of a function that takes a closure are proved for the closures that it's given.
pub fn build_with_any_fill(edit buffer: Buffer, tag: u16, size: Size) -> Address fails Full {
  // The closure is only ever given zeros.
  claim before AnyFill.write(bytes) { bytes == repeated_byte(0, size) }

  // The closure is called once, and the record has the bytes that it left.
  claim if succeeds {
    AnyFill.write.calls.size == 1
      and any AnyFill.write(payload) returned _ {
        payload.size == size
          and buffer.has_gained(Stored { address: result, tag, payload }, old buffer)
      }
  } else {
    AnyFill.write never called
  }

  buffer.build(tag, size, (edit bytes) => AnyFill.write(edit bytes))
}

pub data AnyFailure { number: Int }

// Stands for any code that a caller might run in a group. It may do anything to the buffer, so long
// as it ends the groups that it starts, as `add`, `build` and `group` are all proved to.
pub port AnyBody {
  run(edit buffer: Buffer) -> Int fails AnyFailure
    claim buffer.has_groups_of(old buffer)
}

pub fn group_with_any_body(edit buffer: Buffer) -> Int fails AnyFailure {
  // The body runs once, with the records as they were, and the caller gets its result or failure.
  claim AnyBody.run.calls.size == 1
  claim before AnyBody.run(given) { given.stored() == (old buffer).stored() }
  claim if succeeds { AnyBody.run returned result }
  claim if fails AnyFailure { number } { AnyBody.run failed AnyFailure { number } }

  // If it succeeds, the buffer has the records that it left. Otherwise it has just the earlier
  // ones.
  claim if succeeds {
    any AnyBody.run(left) returned _ { buffer.stored() == left.stored() }
  } else {
    buffer.stored() == (old buffer).stored()
  }

  claim buffer.has_groups_of(old buffer)
  claim never uses stretches.Region

  buffer.group((edit lent) => AnyBody.run(edit lent))
}

// A loop over a walk gets just the records that the batch holds.
pub fn walk_all(batch: Batch) -> List<Record> {
  claim result.map(record => Stored.of(record)) == batch.stored()
  claim never panics
  claim terminates

  var records = List<Record>()
  for record in batch.walk() { records.push(record) }

  records
}

// If a batch has a list's records, its walk visits them in order, with no other record between
// them. `end_batch` claims that the walk is laid out like this, and `at` is where it has the first.
pub proof fn list_is_walked_in_order(
  walk: [Stored],
  capacity: Int,
  list: [NewRecord],
  start: Int,
  at: Int,
) {
  spec added = layout.side_by_side(list, start)

  require layout.are_laid_out(walk, 0, capacity), every record in added { walk.has(record) }
  require 0 <= at < walk.size, walk[at].address == start
  decreases list.size

  claim at + list.size <= walk.size and walk[at..at + list.size] == added
  claim if list.size > 0 {
    added[list.size - 1].end() == start + layout.space_for_all(list)
  }

  if list.size > 0 {
    list_is_walked_in_order(walk, capacity, list[..list.size - 1], start, at)

    // The walk has the last record, and no other fits between it and the one before.
    last = added[list.size - 1]
    prove walk.has(last)
    prove walk[at + list.size - 1] == last
  }
}
