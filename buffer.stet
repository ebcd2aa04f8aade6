// One thread's side of the arena. Only `reserve` goes to the shared lock.

part of stretches

// What a thread adds its records to. It owns their memory until the batch ends, so it can write to
// it without a lock.
pub unique type Buffer {
  // The remainder runs from the writer's front to `stretch_end`.
  writer: Writer = Writer.new(0),
  stretch_start: Address = 0,
  stretch_end: Address = 0,
  pub readonly waste_limit: Size = alignment,
  // Both of these are in order of address.
  retired: Pile<Block> = Pile.new(),
  separate: Pile<Block> = Pile.new(),
  tally: Tally = Tally {},
  history: History = History {},
  // The groups that are running, with the innermost last. The writer has a mark for each.
  groups: List<Group> = [],
  // The bytes that this thread uses in a batch, smoothed over the batches that have ended.
  demand: Size? = none,
  // The arena that it belongs to, and so the only one that can give it space.
  lender: ArenaId,
  thread: Size,
  tuning: Tuning,
}
  // A record that fits in the cleared memory fits in the stretch, so one test does for both.
  claim @writer.cleared_end() <= @stretch_end
  claim @stretch_start <= @stretch_end

  // Each block that has ended is still in memory, with headers that cover just its addresses.
  claim @writer.stores_all(@separate.items + @retired.items)

  // The figures count each record, and each byte of the blocks that have ended.
  claim @tally.records + @writer.block_records()
    == @writer.records_with(@separate.items + @retired.items).size
  claim @tally.record_bytes + @writer.block_size()
    == layout.space_of(@writer.records_with(@separate.items + @retired.items))
  claim @tally.record_bytes + @tally.filler_bytes
    == layout.extent_of(@separate.items + @retired.items)

  // It can go back to where each of its groups started.
  claim are_marked(@groups, @writer.marks, @separate.items, @retired.items)

  // A thread keeps its stretch unless the remainder was below its waste limit. A group's body can
  // make any number of calls, so `group` has claims of its own (proved.stet).
  claim every pub method except [group] {
    (old self).remainder() < old @waste_limit or @stretch_end == old @stretch_end
  }

  claim every pub method except [group] { @has_groups_of(old self) }
  claim every pub method { @lender == old @lender }

// Which of a buffer's rows a block goes in: that of its stretches, or of its separate placements.
// Each is in order of address, which a single row wouldn't be.
type Row = retired | separate

fn Buffer.new(lender: ArenaId, thread: Size, tuning: Tuning) -> Buffer {
  claim result.stored() == []
    and (result.lender, result.thread, result.tuning) == (lender, thread, tuning)

  Buffer { lender, thread, tuning }
}

// Returns how many bytes are left in this thread's stretch.
pub fn Buffer.remainder(self) -> Size { @stretch_end - @writer.front() }

fn Buffer.record_count(self) -> Size { @tally.records + @writer.block_records() }

fn Buffer.record_bytes(self) -> Size { @tally.record_bytes + @writer.block_size() }

fn Buffer.forfeited_bytes(self) -> Size { @tally.filler_bytes - @history.abandoned_bytes }

// Forfeited bytes count, so that a thread whose groups outgrow its stretch gets larger ones.
fn Buffer.used_bytes(self) -> Size { @record_bytes() + @forfeited_bytes() }

// Returns the figures that it would have if the batch ended now.
fn Buffer.usage(self) -> Usage {
  claim is_usage_of(result, self)

  Usage {
    records: @record_count(),
    record_bytes: @record_bytes(),
    refills: @history.refills,
    placed_separately: @history.placed_separately,
    abandoned_bytes: @history.abandoned_bytes,
    stranded_bytes: @remainder(),
    taken_back: @history.taken_back,
    forfeited_bytes: @forfeited_bytes(),
  }
}

spec fn Buffer.records(self) -> Int { @tally.records + @writer.block_records() }

spec fn Buffer.ended(self) -> [Block] { @separate.items + @retired.items }

// The records that this thread's memory holds, in no particular order.
internal spec fn Buffer.stored(self) -> [Stored] { @writer.records_with(@ended()) }

// Whether it holds just the records that an earlier buffer did, and this one.
internal spec fn Buffer.has_gained(self, record: Stored, earlier: Buffer) -> Bool {
  opaque
  is_permutation(@stored(), earlier.stored() + [record])
}

// Gets it ready to go back to the arena, so that whoever has it next doesn't pay for this call.
inline fn Buffer.pause(edit self) {
  claim @writer.unfrozen_bytes() <= 48 << 10
  claim @stored() == (old self).stored()
  claim (@remainder(), @waste_limit) == ((old self).remainder(), old @waste_limit)

  if not @writer.has_small_chunk() { @end_block() }
  @writer.pause()
}

// The next five say what a payload of `size` bytes does to a buffer's remainder.
spec fn Buffer.fits(self, size: Size) -> Bool { footprint(size) <= @remainder() }

spec fn Buffer.may_abandon(self, size: Size) -> Bool {
  not @fits(size) and @remainder() < @waste_limit
}

// Whether all of the remainder was used or kept, unless it was below the waste limit.
spec fn Buffer.spares_remainder(self, size: Size, earlier: Buffer) -> Bool {
  used = if earlier.fits(size) { footprint(size) } else { 0 }
  earlier.may_abandon(size)
    or (@stretch_end == earlier.stretch_end and @remainder() == earlier.remainder() - used)
}

// The figures count a remainder as abandoned if it's given up, and not otherwise.
spec fn Buffer.has_counted_waste(self, size: Size, earlier: Buffer) -> Bool {
  abandoned = if earlier.may_abandon(size) { earlier.remainder() } else { 0 }
  @history.abandoned_bytes == earlier.history.abandoned_bytes + abandoned
}

// A new stretch sets the waste limit, and each record that's placed separately raises it.
spec fn Buffer.has_set_waste_limit(self, size: Size, earlier: Buffer) -> Bool {
  @waste_limit
    == if earlier.fits(size) {
      earlier.waste_limit
    } else if earlier.may_abandon(size) {
      max((footprint(size) + @remainder()) / @tuning.waste_divisor, 8)
    } else {
      earlier.waste_limit + @tuning.waste_step
    }
}

// Adds a record that holds a copy of `payload`.
pub inline fn Buffer.add(edit self, tag: u16, payload: [u8]) -> ignorable Address fails Full
    uses Region {
  // As with `build`, only a record that doesn't fit takes the lock, or can be refused.
  claim if (old self).fits(payload.size) { succeeds and result == (old @writer).front() }
  claim if footprint(payload.size) <= (old self).remainder() { Region.reserve never called }
  claim never uses Region except [Region.reserve]
  claim if fails {
    Region.reserve(needed: footprint(payload.size)) returned none
  }

  // It's only accepted or refused once the buffer's own arena has answered.
  claim before Region.reserve(lender, _, _) { lender == (old self).lender }
  claim if not (old self).fits(payload.size) { Region.reserve returned _ }

  // It treats the remainder and the waste limit as `build` does.
  claim @spares_remainder(payload.size, old self)
  claim if succeeds {
    @has_counted_waste(payload.size, old self) and @has_set_waste_limit(payload.size, old self)
  }

  // The buffer gains a record with these bytes, and every earlier one stays as it was.
  claim if succeeds {
    @has_gained(Stored { address: result, tag, payload }, old self)
  } else {
    identical(self, old self)
  }

  address = @build(tag, payload.size, (edit bytes) => blocks.copy_payload(edit bytes, payload))
  prove @writer.latest_payload(payload.size) == payload
  address
}

// Adds a record of `size` bytes, which start as zeros, and has `fill` write them in place.
pub inline fn Buffer.build(
  edit self,
  tag: u16,
  size: Size,
  fill: fn(edit [u8]),
) -> ignorable Address fails Full uses Region {
  spec fits = (old self).fits(size)

  // A record that fits goes at the front of the remainder, without the lock.
  claim if fits { succeeds and result == (old @writer).front() }
  claim if fits { Region.reserve never called } except [fill]
  claim never uses Region except [Region.reserve, fill]

  // Any other is only accepted or refused once the buffer's own arena has answered.
  claim before Region.reserve(lender, _, _) { lender == (old self).lender } except [fill]
  claim if not fits { Region.reserve returned _ } except [fill]

  // None of a remainder is given up unless it's below the waste limit.
  claim @spares_remainder(size, old self)
  claim if succeeds {
    @has_counted_waste(size, old self) and @has_set_waste_limit(size, old self)
  }

  // A record is refused only if the region has no room for it alone, and then nothing is lost.
  claim if fails { Region.reserve(needed: footprint(size)) returned none } except [fill]
  claim if succeeds { @records() == (old self).records() + 1 } else { identical(self, old self) }

  // The buffer gains this record, and every earlier one stays as it was.
  claim if succeeds {
    payload = @writer.latest_payload(size)
    payload.size == size and @has_gained(Stored { address: result, tag, payload }, old self)
  }

  if @writer.is_ready_for(size) { return @writer.bump(tag, size, fill) }

  address = @place(tag, size)
  spec placed = self
  @writer.fill_latest(size, fill)
  proof placed_record_is_filled(old self, placed, @writer, address, tag, size)
  address
}

// This holds as long as each piece of the region came after the one before, which is only tested.
spec fn Buffer.is_in_order(self) -> Bool {
  layout.are_in_order(@retired.items)
    and layout.are_in_order(@separate.items)
    and layout.are_apart(@retired.items, @separate.items)
    and layout.are_apart([@writer.open_block()], @ended())
}

// Returns a record that this thread added in this batch, or none if it's another thread's. The
// address has to be a record's, as for `Batch.record_at`.
pub fn Buffer.record_at(self, address: Address) -> Record? {
  claim if @is_in_order() { layout.finds(result, @stored(), address) }

  found = @writer.record_at(address)
    else @writer.record_in(@retired, address)
    else @writer.record_in(@separate, address)
  proof if @is_in_order() { own_record_is_found(self, found, address) }
  found
}

// Whether it has gained a record that's ready to be filled.
spec fn Buffer.has_placed(self, address: Int, tag: Int, size: Int, earlier: Buffer) -> Bool {
  opaque
  @has_gained(Stored { address, tag, payload: @writer.latest_payload(size) }, earlier)
    and @writer.awaits_fill(@ended(), address, tag, size)
}

// Adds a record of zeros that the writer wasn't ready for. Nothing changes if the region has no
// room.
fn Buffer.place(edit self, tag: u16, size: Size) -> Address fails Full {
  claim if succeeds { @has_placed(result, tag, size, old self) } else { identical(self, old self) }
  claim if succeeds { @writer.has_blank_record(size) }
  claim if fails { Region.reserve(needed: footprint(size)) returned none }
  claim if footprint(size) <= (old self).remainder() { Region.reserve never called }

  // With these, the proofs of `add` and `build` needn't search this function.
  claim before Region.reserve(lender, _, _) { lender == (old self).lender }
  claim if not (old self).fits(size) { Region.reserve returned _ }
  claim if (old self).fits(size) { succeeds and result == (old @writer).front() }
  claim @spares_remainder(size, old self) and @lender == old @lender
  claim if succeeds {
    @has_counted_waste(size, old self)
      and @has_set_waste_limit(size, old self)
      and @records() == (old self).records() + 1
  }

  if footprint(size) > @remainder() {
    match sizing.on_overflow(@remainder(), @waste_limit) {
      :abandon_remainder => @refill(footprint(size), Full { size })
      :place_separately => return @place_separately(tag, size)
    }
  }

  if blocks.is_large(size) {
    start = @take_front(footprint(size))
    return @place_alone(:retired, start, tag, size)
  }

  if not @writer.has_room_for(size) {
    @end_block()
    @writer.start_chunk(footprint(size))
  }

  @writer.add_and_clear(tag, size, @remainder())
}

// With these lines in `place`, that's too large to be inlined, and bench/load.stet adds 7% slower.
fn Buffer.place_separately(edit self, tag: u16, size: Size) -> Address fails Full {
  claim if succeeds { @has_placed(result, tag, size, old self) } else { identical(self, old self) }
  claim if succeeds { @writer.has_blank_record(size) }

  start = @reserve_separately(footprint(size), Full { size }, records: 1)
  @place_alone(:separate, start, tag, size)
}

// Adds a record of zeros as a block of its own, in the space that was claimed for it at `start`.
fn Buffer.place_alone(edit self, row: Row, start: Address, tag: u16, size: Size) -> Address {
  claim @has_placed(start, tag, size, old self) and @writer.has_blank_record(size)
  claim result == start and @writer.front() == (old @writer).front()

  spec before = @writer
  spec first = if row == :separate { @separate.items } else { @separate.items + @retired.items }
  spec rest = if row == :separate { @retired.items } else { [] }
  prove first + rest == @separate.items + @retired.items
  block = @writer.add_alone(start, tag, size)
  proof writer.lone_record_is_added(before, @writer, first, block, rest, tag, size)
  edit ended = if row == :separate { @separate } else { @retired }
  @tally.add_block(edit ended, block, records: 1)
  prove first + [block] + rest == @separate.items + @retired.items
  start
}

// Takes the `needed` space from the front of the remainder, for a block of its own, and returns
// its address.
fn Buffer.take_front(edit self, needed: Int) -> Address {
  require 0 <= needed <= @remainder()
  claim @stored() == (old self).stored()
  claim result == (old @writer).front() and @writer.is_idle_at(result + needed)

  start = @writer.front()
  @end_block()
  @writer.move_to(start + needed)
  start
}

// Claims the `needed` space outside the stretch, for a record or a list that's placed separately,
// and returns its address. Or else it fails with `refusal`.
fn Buffer.reserve_separately(edit self, needed: Int, refusal: Full, records: Size) -> Address
    fails Full {
  claim if succeeds { @stored() == (old self).stored() } else { identical(self, old self) }
  claim if succeeds { @writer.is_idle_at((old @writer).front()) }

  span = @reserve(needed, 0, refusal)
  @end_block()
  @history.placed_separately += records
  @waste_limit += @tuning.waste_step
  span.start
}

// Abandons the remainder for a new stretch, which has the `needed` space, or fails with `refusal`.
fn Buffer.refill(edit self, needed: Int, refusal: Full) fails Full {
  claim if succeeds { @stored() == (old self).stored() } else { identical(self, old self) }
  claim if succeeds { needed <= @remainder() }

  room = @tuning.wanted_room(@demand, @used_bytes())
  span = @reserve(needed, room, refusal)
  @history.refills += 1
  @replace_stretch(span)
  @waste_limit = @tuning.first_waste_limit(span.size)
}

// Claims the `needed` space and up to `room` more, or fails with `refusal`.
fn Buffer.reserve(self, needed: Int, room: Size, refusal: Full) -> Span fails Full {
  granted = Region.reserve(@lender, needed, room) catch WrongArena(_) {
    panic("a buffer was used under another arena's `with`")
  }

  granted else fail refusal
}

// Retires the writer's block, and counts its records.
fn Buffer.end_block(edit self) {
  claim @stored() == (old self).stored() and @writer.is_idle_at((old @writer).front())

  records = @writer.block_records()
  block = @writer.end_block()
  if records > 0 { @tally.add_block(edit @retired, block, records) }
}

// Abandons the remainder to a filler, and makes `span` the thread's stretch.
fn Buffer.replace_stretch(edit self, span: Span) {
  claim @stored() == (old self).stored() and @writer.is_idle_at(span.start)
  claim @stretch_end == span.start + span.size
  claim @history.abandoned_bytes == old @history.abandoned_bytes + (old self).remainder()

  @end_block()
  if @remainder() > 0 {
    filler = @writer.add_filler(@writer.front(), @stretch_end)
    @tally.add_block(edit @retired, filler, records: 0)
    @history.abandoned_bytes += filler.end - filler.start
  }

  @writer.move_to(span.start)
  (@stretch_start, @stretch_end) = (span.start, span.start + span.size)
}

// Whether these are the figures of a buffer whose batch ends now.
spec fn is_usage_of(usage: Usage, buffer: Buffer) -> Bool {
  usage.records == buffer.stored().size
    and usage.record_bytes == layout.space_of(buffer.stored())
    and usage.abandoned_bytes == buffer.history.abandoned_bytes
    and usage.abandoned_bytes + usage.forfeited_bytes == buffer.tally.filler_bytes
    and usage.taken_back == buffer.history.taken_back
    and usage.stranded_bytes == buffer.remainder()
}

// Moves this batch's memory to `chunks` and its blocks to `claimed`, returns its figures, and gets
// ready for the next batch.
fn Buffer.end_batch(edit self, edit chunks: List<Chunk>, edit claimed: List<Block>) -> Usage {
  claim if layout.are_sound(old chunks, old claimed) {
    layout.are_sound(chunks, claimed)
      and is_permutation(
        layout.records_of(chunks, claimed),
        layout.records_of(old chunks, old claimed) + (old self).stored(),
      )
      and layout.extent_of(claimed) == layout.extent_of(old claimed) + figures.claimed_by(result)
  }

  claim @stored() == [] and @remainder() == 0 and @waste_limit == 8
  claim is_usage_of(result, old self)

  // The figures are taken first, since the last remainder is stranded and not abandoned.
  usage = @usage()
  demand = @tuning.smoothed(@demand, @used_bytes())
  @replace_stretch(Span { start: 0, size: 0 })
  spec ended = self
  var moved = replace(edit @retired, Pile.new()).into_list()
  moved.append(replace(edit @separate, Pile.new()).into_list())
  for edit block in moved { block.chunk += chunks.size }
  proof if layout.are_sound(chunks, claimed) {
    buffer_is_handed_over(ended, chunks, claimed, moved)
  }

  claimed.append(moved)
  chunks.append(@writer.take_shelf().into_chunks())

  (@demand, @writer, @waste_limit) = (demand, Writer.new(demand), alignment)
  (@tally, @history) = (Tally {}, History {})

  // A group is only left here if the buffer was swapped out of it, which costs the batch.
  @groups.clear()
  usage
}
