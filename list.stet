// Lists of records, which are added side by side.
//
// A list is placed as one record of its whole size would be. So one that doesn't fit gets a new
// stretch only if the remainder is below the waste limit, and is otherwise placed separately.

part of stretches

// Adds all of these records or none, each just where the one before ends, and returns their
// addresses in order.
pub fn Buffer.add_all(edit self, records: [NewRecord]) -> ignorable List<Address> fails Full
    uses Region {
  needed = blocks.total_footprint(records)
  if needed > @remainder() {
    size = records.sum(record => record.payload.size)
    match sizing.on_overflow(@remainder(), @waste_limit) {
      :abandon_remainder => @refill(needed, size)
      :place_separately => return @add_all_separately(@reserve(needed, size, 0).start, records)
    }
  }

  @add_all_to_stretch(records)
}

// The records have to fit in the remainder.
fn Buffer.add_all_to_stretch(edit self, records: [NewRecord]) -> List<Address> fails Full {
  var addresses = List<Address>()
  addresses.reserve_exact(records.size)
  for NewRecord { tag, payload } in records { addresses.push(@add(tag, payload)) }
  addresses
}

// Adds records in the space that was claimed for them at `start`, and keeps the remainder.
fn Buffer.add_all_separately(edit self, start: Address, records: [NewRecord]) -> List<Address> {
  @end_block()
  var rest = records, next = start
  while not rest.is_empty() {
    first = blocks.first_block_of(rest)
    next = @add_separate_block(next, first)
    rest = rest[first.size..]
  }

  @usage.placed_separately += records.size
  @waste_limit = @tuning.raised_waste_limit(@waste_limit, records.size)
  addresses_from(start, records)
}

// Returns the address after the block.
fn Buffer.add_separate_block(edit self, start: Address, records: [NewRecord]) -> Address {
  block = @writer.add_block(start, records)
  @separate.push(block)
  @usage.records += records.size
  @usage.record_bytes += block.end - block.start
  block.end
}

fn addresses_from(start: Address, records: [NewRecord]) -> List<Address> {
  var next = start
  records.map(record => replace(edit next, next + footprint(record.payload.size)))
}
