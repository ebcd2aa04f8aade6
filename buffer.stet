// One thread's side of the arena. Only `overflow` and what it calls go to the shared lock.

part of stretches

// What a thread adds its records to. It owns the blocks that it has claimed until the batch ends,
// so it can write to them without a lock.
pub unique type Buffer {
  stretch: Block = Block.new(0, 0),
  used: Size = 0,
  pub readonly waste_limit: Size = alignment,
  // Both of these are in order of address.
  retired: List<Block> = [],
  separate: List<Block> = [],
  // The bytes of the current stretch's records aren't counted here until it's retired.
  usage: Usage = Usage {},
  // The bytes that this thread uses in a batch, smoothed over the batches that have ended.
  demand: Size? = none,
  thread: Size,
  tuning: Tuning,
} where used <= stretch.bytes.size
  // A thread keeps its stretch unless the remainder was below its waste limit.
  claim every pub method {
    (old self).remainder() < old @waste_limit
      or (@stretch.start == old @stretch.start and @stretch.bytes.size == old @stretch.bytes.size)
  }

// Returns how many bytes are left in this thread's stretch.
pub fn Buffer.remainder(self) -> Size { @stretch.bytes.size - @used }

// Adds a record that holds a copy of `payload`.
pub inline fn Buffer.add(edit self, tag: u16, payload: [u8]) -> ignorable Address fails Full
    uses Region {
  @build(tag, payload.size, (edit bytes) => blocks.copy_payload(edit bytes, payload))
}

// Adds a record of `size` bytes, which start as zeros, and has `fill` write them in place.
pub inline fn Buffer.build(
  edit self,
  tag: u16,
  size: Size,
  fill: fn(edit [u8]),
) -> ignorable Address fails Full uses Region {
  spec fits = footprint(size) <= (old self).remainder()

  // A record that fits goes at the front of the remainder, without the lock.
  claim if fits { succeeds and result == old @stretch.start + old @used }
  claim if fits { Region.reserve never called } except [fill]
  claim never uses Region except [Region.reserve, fill]

  // None of a remainder is given up unless it's below the waste limit.
  claim if fits or (old self).remainder() >= old @waste_limit {
    @stretch.start == old @stretch.start
      and @remainder() == (old self).remainder() - if fits { footprint(size) } else { 0 }
  }

  // A record is refused only if the region has no room for it alone, and then nothing is lost.
  claim if fails { Region.reserve(needed: footprint(size)) returned none } except [fill]
  claim if succeeds { @usage.records == old @usage.records + 1 } else { identical(self, old self) }

  if footprint(size) <= @remainder() { return @bump(tag, size, fill) }

  match @overflow(size) {
    :abandon_remainder => @bump(tag, size, fill)
    :place_separately => {
      edit block = @separate[@separate.size - 1]
      @usage.records += 1
      write_record(edit block.bytes, tag, size, fill)
      block.start
    }
  }
}

// Returns a record that this thread added in this batch, or none if it's another thread's. The
// address has to be a record's, as for `Batch.record_at`.
pub fn Buffer.record_at(self, address: Address) -> Record? {
  @stretch.record_at(address)
    else blocks.record_at(@retired, address)
    else blocks.record_at(@separate, address)
}

// Puts a record at the front of the remainder.
inline fn Buffer.bump(edit self, tag: u16, size: Size, fill: fn(edit [u8])) -> Address {
  at = @used
  @used += footprint(size)
  @usage.records += 1
  write_record(edit @stretch.bytes[at..@used], tag, size, fill)
  @stretch.start + at
}

inline fn write_record(edit entry: [u8], tag: u16, size: Size, fill: fn(edit [u8])) {
  entry.store_le64(0, blocks.record_header(tag, size))
  fill(edit entry[header_size..header_size + size])
}

// Makes room for a record that doesn't fit, either in a new stretch or in a new last block of
// `separate`, and says which. Nothing changes if the region has no room.
fn Buffer.overflow(edit self, size: Size) -> Overflow fails Full {
  choice = sizing.on_overflow(@remainder(), @waste_limit)
  match choice {
    :abandon_remainder => {
      room = @tuning.wanted_room(@demand, @usage.record_bytes + @used)
      block = @claim_block(size, room)
      @usage.refills += 1
      @usage.abandoned_bytes += @remainder()
      @retire_stretch()
      @waste_limit = @tuning.first_waste_limit(block.bytes.size)
      @stretch = block
    }
    :place_separately => {
      @separate.push(@claim_block(size, 0))
      @usage.placed_separately += 1
      @usage.record_bytes += footprint(size)
      @waste_limit += @tuning.waste_step
    }
  }

  choice
}

// Claims a block for a record of `size` bytes, with up to `room` bytes after it. The lock is held
// only to pick the addresses, and the memory is allocated and cleared afterward.
fn Buffer.claim_block(self, size: Size, room: Size) -> Block fails Full {
  span = Region.reserve(footprint(size), room) else fail Full { size }
  Block.new(span.start, span.size)
}

// Closes the stretch with a filler, and leaves the thread without one.
fn Buffer.retire_stretch(edit self) {
  if @stretch.bytes.is_empty() { return }
  @usage.record_bytes += @used
  @stretch.fill_rest(@used)
  @used = 0
  @retired.push(replace(edit @stretch, Block.new(0, 0)))
}

// Moves this batch's blocks to `claimed`, returns its figures, and gets ready for the next batch.
fn Buffer.end_batch(edit self, edit claimed: List<Block>) -> Usage {
  @usage.stranded_bytes = @remainder()
  @retire_stretch()
  @waste_limit = alignment
  @demand = @tuning.smoothed(@demand, @usage.record_bytes)
  claimed.append(@retired.take())
  claimed.append(@separate.take())
  replace(edit @usage, Usage {})
}
