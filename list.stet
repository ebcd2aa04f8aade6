// Lists of records, which are added side by side.
//
// A list is placed as one record of its whole size would be. So one that doesn't fit gets a new
// stretch only if the remainder is below the waste limit, and is otherwise placed separately.

part of stretches

// Whether it holds just the records that an earlier buffer did, and these, side by side.
internal spec fn Buffer.has_gained_all(
  self,
  list: [NewRecord],
  start: Int,
  earlier: Buffer,
) -> Bool {
  opaque
  is_permutation(@stored(), earlier.stored() + layout.side_by_side(list, start))
}

// Whether it has an earlier buffer's stretch, and has abandoned nothing since.
spec fn Buffer.has_stretch_of(self, earlier: Buffer) -> Bool {
  @stretch_end == earlier.stretch_end
    and @history.abandoned_bytes == earlier.history.abandoned_bytes
}

// Adds all of these records or none, each just where the one before ends, and returns their
// addresses in order.
pub fn Buffer.add_all(edit self, records: [NewRecord]) -> ignorable List<Address> fails Full
    uses Region {
  spec space = layout.space_for_all(records)
  spec fits = space <= (old self).remainder()

  // The buffer gains all of the records, at the addresses that are returned, or nothing changes.
  claim if succeeds {
    start = result.first() else 0
    layout.are_addresses_of(result, records, start) and @has_gained_all(records, start, old self)
  } else {
    identical(self, old self)
  }

  // A list that fits goes at the front of the remainder, without the lock.
  claim if fits {
    succeeds and layout.are_addresses_of(result, records, (old @writer).front())
  }

  claim if fits { Region.reserve never called }
  claim never uses Region except [Region.reserve]

  // Any other takes one trip to the buffer's own arena, for the space of the whole list.
  claim if not fits { Region.reserve.calls.size == 1 }
  claim before Region.reserve(lender, needed, _) { lender == (old self).lender and needed == space }
  claim if succeeds and not fits {
    any Region.reserve returned granted {
      granted is some(span) and layout.are_addresses_of(result, records, span.start)
    }
  }

  claim if fails Full { size, list_length } {
    Region.reserve returned none
      and size == records.sum(record => record.payload.size)
      and list_length == records.size
  }

  // None of a remainder is given up unless it's below the waste limit.
  claim if fits or (old self).remainder() >= old @waste_limit {
    @stretch_end == old @stretch_end
      and @remainder() == (old self).remainder() - if fits { space } else { 0 }
  }

  // The waste limit and what's abandoned are as for one record of the list's size.
  claim if succeeds {
    (@waste_limit, @history.abandoned_bytes - old @history.abandoned_bytes)
      == if fits {
        (old @waste_limit, 0)
      } else if (old self).remainder() < old @waste_limit {
        (max((space + @remainder()) / @tuning.waste_divisor, 8), (old self).remainder())
      } else {
        (old @waste_limit + @tuning.waste_step, 0)
      }
  }

  needed = blocks.total_footprint(records)
  if needed > @remainder() {
    refusal = Full { size: records.sum(record => record.payload.size), list_length: records.size }
    match sizing.on_overflow(@remainder(), @waste_limit) {
      :abandon_remainder => @refill(needed, refusal)
      :place_separately => {
        start = @reserve_separately(needed, refusal, records.size)
        return @add_all_separately(start, records)
      }
    }
  }

  @add_all_to_stretch(records)
}

// The records have to fit in the remainder.
fn Buffer.add_all_to_stretch(edit self, records: [NewRecord]) -> List<Address> fails Full {
  spec start = (old @writer).front()
  spec fits = layout.space_for_all(records) <= (old self).remainder()

  claim if fits { Region.reserve never called }
  claim if fits {
    succeeds
      and layout.are_addresses_of(result, records, start)
      and @has_gained_all(records, start, old self)
      and @writer.front() == start + layout.space_for_all(records)
      and @has_stretch_of(old self)
      and @waste_limit == old @waste_limit
  }

  claim @has_groups_of(old self) and @lender == old @lender

  var addresses = List<Address>()
  addresses.reserve_exact(records.size)
  for at, NewRecord { tag, payload } in records {
    invariant @has_groups_of(old self) and @lender == old @lender
    invariant if fits {
      layout.are_addresses_of(addresses, records[..at], start)
        and @has_gained_all(records[..at], start, old self)
        and @writer.front() == start + layout.space_for_all(records[..at])
        and @has_stretch_of(old self)
        and @waste_limit == old @waste_limit
    }

    prove layout.space_for_all(records[..at]) + layout.space_for(payload.size)
      <= layout.space_for_all(records)
    prove records[..at + 1][..at] == records[..at]
    addresses.push(@add(tag, payload))
  }

  addresses
}

// Adds records in the space that was claimed for them at `start`, and keeps the remainder.
fn Buffer.add_all_separately(edit self, start: Address, records: [NewRecord]) -> List<Address> {
  require @writer.block_size() == 0
  claim layout.are_addresses_of(result, records, start)
    and @has_gained_all(records, start, old self)
  claim @writer.front() == (old @writer).front() and @has_stretch_of(old self)
  claim @waste_limit == old @waste_limit
  claim @has_groups_of(old self) and @lender == old @lender

  var done = 0, next = start
  while done < records.size {
    invariant 0 <= done <= records.size and next == start + layout.space_for_all(records[..done])
    invariant @has_gained_all(records[..done], start, old self)
    invariant @writer.is_idle_at((old @writer).front()) and @has_stretch_of(old self)
    invariant @has_groups_of(old self) and @lender == old @lender

    first = blocks.first_block_of(records[done..])
    proof layout.lists_are_joined(records[..done], first, start)
    prove records[..done + first.size] == records[..done] + first
    next = @add_separate_block(next, first)
    done += first.size
  }

  addresses_from(start, records)
}

// Adds some of those records as one block, and returns the address after it. `place_alone` would
// give each record a block, which takes more memory than a small record does.
fn Buffer.add_separate_block(edit self, start: Address, records: [NewRecord]) -> Address {
  require records.size > 0
  claim @has_gained_all(records, start, old self)
    and result == start + layout.space_for_all(records)
  claim @writer.is_idle_at((old @writer).front())

  spec before = @writer
  block = @writer.add_block(start, records)
  proof writer.block_is_added(
    before,
    @writer,
    @separate.items,
    block,
    @retired.items,
    layout.side_by_side(records, start),
  )
  @tally.add_block(edit @separate, block, records.size)
  block.end
}

fn addresses_from(start: Address, records: [NewRecord]) -> List<Address> {
  claim layout.are_addresses_of(result, records, start)

  var addresses = List<Address>(), next = start
  addresses.reserve_exact(records.size)
  for record in records {
    addresses.push(next)
    next += footprint(record.payload.size)
  }

  addresses
}
