// The memory that one thread writes its entries to.
//
// Entries go one after another into chunks, wherever in the region they belong. So space that's
// abandoned or stranded takes no memory, and a busy thread's chunks have just two sizes, which lets
// a batch reuse the memory of the last one however its stretches differ.

part proofs/writer_terms, proofs/writer, proofs/marks

import ./blocks { Address, Block, Chunk, NewRecord, Record, footprint, header_size, max_capacity }
import ./chunk_plan { ChunkPlan, largest_chunk }
import ./layout { Stored }
import ./pile { Pile }
import ./shelf { Shelf }

// A chunk is cleared only this far ahead, so that it's still in the cache when it's written.
const clearing_step = 8 << 10

// A rewind drops what was cleared, and another may soon follow. So the step starts again from this,
// and doubles.
const least_clearing_step = 256

type Offset = Int where 0 <= it <= largest_chunk
type Base = Int where -largest_chunk <= it <= max_capacity

// Where a writer stands. The block that it's writing has the bytes `from..used` of its chunk.
data Position {
  // Which chunk on the shelf is standing in for the writer's, if it has one.
  chunk_number: Size? = none,
  from: Offset = 0,
  used: Offset = 0,
  // Where the block's last record starts. Nothing is cleared for a block until it has one.
  last: Offset = 0,
  // Adding this to an offset in the block gives its address.
  base: Base = 0,
  // How many records the block has.
  records: Offset = 0,
}
  where from <= used
    and last <= used
    and records <= used
    and 0 <= base + from
    and base + used <= max_capacity

fn Position.front(self) -> Address { @base + @used }

fn Position.block(self) -> Block {
  Block { start: @base + @from, end: @front(), chunk: @chunk_number else 0, from: @from, to: @used }
}

// Where a writer stood, and how many chunks it had, so that it can go back there.
pub type Mark { position: Position, chunks: Size, pub readonly writer: ProofOnly<Writer> }
  claim @position == @writer.position and @chunks == @writer.memory().size

// What follows the block that's being written in `chunk` is zeros.
pub type Writer {
  chunk: Chunk = [],
  // How far `chunk` can grow.
  chunk_limit: Offset = 0,
  position: Position = Position {},
  shelf: Shelf = Shelf.new(),
  plan: ChunkPlan = ChunkPlan.new(0),
  clear_ahead: Int where 0 <= it <= clearing_step = clearing_step,
  // The places that it may go back to, with the latest last.
  pub readonly marks: List<Mark> = [],
}
  where position.used <= chunk.size <= chunk_limit
    and chunk.size <= position.used + clearing_step
    and position.base + chunk.size <= max_capacity
  claim if @position.chunk_number is some(number) {
    number < @shelf.chunks().size
  } else {
    @chunk_limit == 0
  }
  claim every at in @position.used..@chunk.size { @chunk[at] == 0 }

  // The block is a run of whole records, and `last` is where the next one's footprint goes.
  claim if @position.from == @position.used {
    @chunk.size == @position.used
  } else {
    layout.is_run(@open_bytes(), 0)
      and @position.from + layout.last_start(@open_bytes(), 0) == @position.last
  }

  claim @position.records == @open_records().size

  // What had been written at each mark is still there.
  claim lead_to(@marks, @state())

pub fn Writer.new(demand: Size) -> Writer { Writer { plan: ChunkPlan.new(demand) } }

// Returns the address that the next record of the block would have.
pub fn Writer.front(self) -> Address { @position.front() }

// Returns the address up to which memory has been cleared for the block.
pub fn Writer.cleared_end(self) -> Address { @position.base + @chunk.size }

pub fn Writer.block_size(self) -> Size { @position.used - @position.from }

pub fn Writer.block_records(self) -> Size { @position.records }

// Whether a record with a payload of `size` bytes fits in what has been cleared.
pub inline fn Writer.is_ready_for(self, size: Size) -> Bool {
  @position.used + footprint(size) <= @chunk.size
}

// Adds a record to the block.
pub inline fn Writer.bump(edit self, tag: u16, size: Size, fill: fn(edit [u8])) -> Address {
  require @is_ready_for(size)
  claim @has_appended(result, tag, size, old self) and @chunk.size == old @chunk.size

  spec before = @open_bytes()
  at = @position.used
  @position.used += footprint(size)
  @position.records += 1
  @chunk.prefetch(at + 2 * clearing_step)
  blocks.set_next_footprint(edit @chunk, @position.last, u32(footprint(size)))
  blocks.write_header(edit @chunk, at, tag, size)
  @position.last = at
  fill(edit @chunk[at + header_size..at + header_size + size])

  // This step and the one in `fill_latest` tie the record's bytes to those that `fill` wrote.
  prove @latest_payload(size) == @chunk[at + header_size..at + header_size + size]
  proof layout.run_grows(
    before,
    @chunk[@position.from..@position.used],
    @position.base + @position.from,
    0,
  )
  proof marks_are_kept(@marks, (old self).state(), @state())
  proof ended_blocks_are_kept(old self, self)
  prove @open_records()
    == (old self).open_records()
      + [Stored { address: @position.base + at, tag, payload: @latest_payload(size) }]
  @position.base + at
}

// Whether a record with a payload of `size` bytes can join the block.
pub fn Writer.has_room_for(self, size: Size) -> Bool {
  not blocks.is_large(size) and @position.used + footprint(size) <= @chunk_limit
}

// Adds a record of zeros to the block, and clears some more after it, up to `remainder` bytes in
// all.
pub fn Writer.add_and_clear(edit self, tag: u16, size: Size, remainder: Size) -> Address {
  require @has_room_for(size), footprint(size) <= remainder, @front() + remainder <= max_capacity
  claim @has_appended(result, tag, size, old self)
  claim @has_blank_record(size) and @ends_with(result, tag, size)
  claim @chunk.size <= max(old @chunk.size, old @position.used + remainder)

  spec before = @open_bytes()
  (at, end) = (@position.used, @position.used + footprint(size))
  @chunk.grow_to(min(min(end + @clear_ahead, at + remainder), @chunk_limit), 0)
  @clear_ahead = min(2 * @clear_ahead, clearing_step)
  if @position.from < at {
    blocks.set_next_footprint(edit @chunk, @position.last, u32(footprint(size)))
  }

  blocks.write_header(edit @chunk, at, tag, size)
  (@position.used, @position.last, @position.records) = (end, at, @position.records + 1)
  proof if before.size > 0 {
    layout.run_grows(
      before,
      @chunk[@position.from..@position.used],
      @position.base + @position.from,
      0,
    )
  }

  proof marks_are_kept(@marks, (old self).state(), @state())

  // Without this step, the proof needs a long search.
  proof ended_blocks_are_kept(old self, self)
  @position.base + at
}

// Returns the block, and starts an empty one after it, with nothing cleared for it.
pub fn Writer.end_block(edit self) -> Block {
  claim if result.start < result.end {
    @follows(old self, [result], [])
  } else {
    @follows(old self, [], [])
  }

  claim result.start == old @position.base + old @position.from and result.end == (old self).front()
  claim @is_idle_at(result.end)

  block = @open_block()
  @chunk.truncate(@position.used)
  (@position.from, @position.records) = (@position.used, 0)
  proof marks_are_kept(@marks, (old self).state(), @state())
  block
}

// Gives the block, which has to have just been started, another address.
pub fn Writer.move_to(edit self, address: Address) {
  require @position.from == @position.used == @chunk.size
  claim @follows(old self, [], []) and @is_idle_at(address)

  @position.base = address - @position.used
}

pub fn Writer.open_block(self) -> Block { @position.block() }

// Writes a record of zeros as a block of its own, at the address `start`, for `fill_latest` to
// fill.
pub fn Writer.add_alone(edit self, start: Address, tag: u16, size: Size) -> Block {
  require @position.from == @position.used
  claim @has_added_alone(result, tag, size, old self) and @has_blank_record(size)
  claim result.start == start and result.end == start + footprint(size)
  claim @is_idle_at((old self).front())

  if blocks.is_large(size) {
    return @store_large(start, tag, size, (edit _) => {})
  }

  block = @store(start, start + footprint(size), footprint(size))
  blocks.write_header(edit @chunk, block.from, tag, size)
  proof marks_are_kept(@marks, (old self).state(), @state())
  block
}

// The same for a list's records, which are either small ones or one large one. This stays apart
// from `add_alone`, since it copies their bytes in one pass, and that has no bytes yet.
pub fn Writer.add_block(edit self, start: Address, records: [NewRecord]) -> Block {
  require @position.from == @position.used, records.size > 0
  claim @follows(old self, [result], layout.side_by_side(records, start))
  claim result.start == start and result.end == start + layout.space_for_all(records)
  claim @is_idle_at((old self).front())

  if records is [NewRecord { tag, payload }] and blocks.is_large(payload.size) {
    block = @store_large(start, tag, payload.size, (edit bytes) => bytes.copy_from(payload))
    prove @keeps(old self)
    prove @stores(block)
    prove layout.side_by_side(records, start) == [Stored { address: start, tag, payload }]
    prove layout.records_of(@memory(), [block]) == [Stored { address: start, tag, payload }]
    prove @open_records() == [] and (old self).open_records() == []
    return block
  }

  size = blocks.total_footprint(records)
  block = @store(start, start + size, size)
  spec blank = self
  blocks.write_run(edit @chunk[block.from..block.to], records, proof_only(start))
  proof marks_are_kept(@marks, (old self).state(), @state())
  proof only_latest_block_is_written(old self, blank, self, block)
  prove layout.bytes_of(@memory(), block) == @chunk[block.from..block.to]
  prove @stores(block)
  prove layout.records_of(@memory(), [block]) == layout.side_by_side(records, start)
  prove @open_records() == [] and (old self).open_records() == []
  block
}

// Writes a filler that covers the addresses from `start` to `end`.
pub fn Writer.add_filler(edit self, start: Address, end: Address) -> Block {
  require start < end
  claim @follows(old self, [result], []) and @is_idle_at((old self).front())
  claim result.start == start and result.end == end

  block = @store(start, end, header_size)
  @chunk.store_le64(block.from, blocks.filler_header(end - start))
  proof marks_are_kept(@marks, (old self).state(), @state())
  block
}

// Stores `size` zeros as a block of their own. The block that's being written has to be empty, and
// it moves along to make way.
fn Writer.store(edit self, start: Address, end: Address, size: Size) -> Block {
  require @position.from == @position.used == @chunk.size
  claim @keeps(old self)

  if @position.used + size > @chunk_limit { @start_chunk(size) }
  (from, to, front) = (@position.used, @position.used + size, @front())
  @chunk.grow_to(to, 0)
  (@position.from, @position.used, @position.base) = (to, to, front - to)
  proof marks_are_kept(@marks, (old self).state(), @state())
  Block { start, end, chunk: @position.chunk_number else 0, from, to }
}

// Stores a large record as a block of its own, in a chunk of its own, and has `fill` write it.
inline fn Writer.store_large(
  edit self,
  start: Address,
  tag: u16,
  size: Size,
  fill: fn(edit [u8]),
) -> Block {
  var chunk = blocks.large_chunk(tag, size)
  fill(edit chunk[header_size..])
  block = Block {
    start,
    end: start + footprint(size),
    chunk: @shelf.count(),
    from: 0,
    to: chunk.size,
  }

  @shelf.push(chunk)
  proof marks_are_kept(@marks, (old self).state(), @state())
  block
}

// Moves on to a chunk with room for `needed` bytes. The block that's being written has to be empty.
pub fn Writer.start_chunk(edit self, needed: Size) {
  require @position.from == @position.used
  claim @follows(old self, [], []) and @is_idle_at((old self).front())

  claim (old self).state().leads_to(@state()) and identical(@marks, old @marks)
  claim @position.chunk_number == (old self).memory().size and @chunk.size == 0

  @finish_chunk()
  @open_chunk(needed)
}

// Puts the chunk on the shelf, and is left without one.
fn Writer.finish_chunk(edit self) {
  require @position.from == @position.used
  claim @memory() == (old self).memory() and @position.chunk_number is none
  claim @plan.has_counted(old @chunk.size, old @plan)

  if @plan.should_trim(@chunk.size, @chunk_limit) { @chunk.shrink_to_fit() }
  @plan.finish_chunk(@chunk.size)
  if @position.chunk_number is some(number) { @shelf.put(number, @chunk.take()) }
  (@chunk, @chunk_limit, @position) = ([], 0, Position { base: @position.front() })

  // Once it's frozen, a chunk's unused end doesn't count against an isolated task's limit.
  @shelf.freeze()
  proof marks_are_kept(@marks, (old self).state(), @state())
}

// Takes a new chunk with room for `needed` bytes, once the last one has been finished. An empty one
// keeps its place on the shelf.
fn Writer.open_chunk(edit self, needed: Size) {
  require @position.chunk_number is none
  claim @memory() == (old self).memory() + [[]]

  // Chunks double until they reach nearly 48 KB, and have 2 MB once the call has written 1 MB.
  claim @plan.has_chosen(@chunk_limit, needed, old @plan)

  @chunk_limit = @plan.start_chunk(needed)
  @chunk.reserve_exact(@chunk_limit)
  (@position.chunk_number, @clear_ahead) = (@shelf.count(), clearing_step)
  @shelf.push([])
  proof marks_are_kept(@marks, (old self).state(), @state())
}

// Returns all of the chunks, and leaves the writer as a new one.
pub fn Writer.take_shelf(edit self) -> Shelf {
  claim result.chunks() == (old self).memory()

  Writer { chunk, position, shelf, .. } = replace(edit self, Writer {})
  var all = shelf
  if position.chunk_number is some(number) { all.put(number, chunk) }
  all
}

pub fn Writer.has_small_chunk(self) -> Bool { chunk_plan.is_small(@chunk_limit) }

// Goes back to small chunks as a call of `work` ends, and freezes the finished ones. If it has to
// leave its chunk for that, the block that's being written has to be empty.
pub inline fn Writer.pause(edit self) {
  require @has_small_chunk() or @position.from == @position.used
  claim @unfrozen_bytes() <= 48 << 10
  claim @follows(old self, [], []) and identical(@marks, old @marks)
  claim (@front(), @block_size(), @position.records)
    == ((old self).front(), (old self).block_size(), old @position.records)
  claim @cleared_end() <= (old self).cleared_end()

  if @has_small_chunk() {
    @plan.start_call(carried: u16(@chunk.size))
  } else {
    @finish_chunk()
    @plan.start_call(carried: 0)
    @open_chunk(0)
  }

  @shelf.freeze()
}

// Notes where it stands, until `drop_mark` or `rewind`. The block that's being written goes on.
pub fn Writer.mark(edit self) {
  claim @is_apart_from_marks(old self) and @follows(old self, [], [])
  claim @marks.last() is some(mark)
    and identical(mark.writer, old self)
    and identical(@marks, old @marks + [mark])

  @marks.push(Mark { position: @position, chunks: @shelf.count(), writer: proof_only(self) })
}

pub fn Writer.drop_mark(edit self) {
  claim @is_apart_from_marks(old self) and @follows(old self, [], [])
  claim identical(@marks[..], (old @marks)[..old @marks.size - 1])

  mark = @marks.pop() else panic("a writer has no mark to drop")
  proof marks_are_kept(@marks, mark.writer.state(), @state())
}

// Drops all that was written since the latest mark, and takes up the block that it was writing
// then. If it has left that block's chunk, it returns the block and the number of its records
// instead, and starts an empty one after it. Going back to that chunk would have each later group
// outgrow it too.
pub fn Writer.rewind(edit self) -> (Block, Size)? {
  claim identical(@marks[..], (old @marks)[..old @marks.size - 1])
  claim (old @marks).last() is some(mark) and @is_back_at(mark.writer, result)

  mark = @marks.pop() else panic("a writer has no mark to go back to")
  @shelf.truncate(mark.chunks)
  if @position.chunk_number == mark.position.chunk_number {
    @chunk.truncate(mark.position.used)
    (@position, @clear_ahead) = (mark.position, least_clearing_step)
    proof marks_are_kept(@marks, mark.writer.state(), @state())
    proof if @position.from < @position.used { open_block_is_kept(mark.writer, @state()) }

    prove @open_records() == mark.writer.open_records()
    proof marked_blocks_are_kept(mark.writer, self)
    return none
  }

  (@chunk, @chunk_limit, @position) = ([], 0, Position { base: mark.position.front() })
  if mark.position.chunk_number is some(number) { @shelf.trim(number, mark.position.used) }
  proof marks_are_kept(@marks, mark.writer.state(), @state())
  @start_chunk(0)
  proof marked_blocks_are_kept(mark.writer, self)
  proof if mark.position.from < mark.position.used {
    open_block_is_kept(mark.writer, @state())
    prove @stores(mark.position.block())
    prove layout.records_of(@memory(), [mark.position.block()]) == mark.writer.open_records()
  }

  prove @open_records() == []
  if mark.position.from < mark.position.used {
    (mark.position.block(), mark.position.records)
  } else {
    none
  }
}

// Has `fill` write the payload of the last record, which has `size` bytes.
pub inline fn Writer.fill_latest(edit self, size: Size, fill: fn(edit [u8])) {
  require @position.from == @position.used or @chunk.le16(@position.last) == u16.of(size)
  require @is_past_marks(size)
  claim @is_filled_from(old self, size)

  spec before = @open_bytes()
  if blocks.is_large(size) {
    @shelf.fill_last(header_size, header_size + size, fill)

    // Each of these steps ties the record's bytes to those that `fill` wrote.
    prove if @shelf.chunks().last() is some(chunk) and @latest_payload(size).size == size {
      chunk.size == header_size + size
        and @latest_payload(size) == chunk[header_size..header_size + size]
    }
  } else {
    at = @position.used - footprint(size) + header_size
    fill(edit @chunk[at..at + size])
    prove @latest_payload(size) == @chunk[at..at + size]
    proof if before.size > 0 {
      layout.run_is_filled(
        before,
        @chunk[@position.from..@position.used],
        @position.base + @position.from,
        0,
      )
    }
  }

  proof marks_survive_fill(old self, @state(), size)
}

// Whether the last record, which has `size` bytes, came after every mark.
fn Writer.is_past_marks(self, size: Size) -> Bool {
  mark = @marks.last() else return true
  if blocks.is_large(size) { return mark.chunks < @shelf.count() }
  mark.position.chunk_number != @position.chunk_number
    or mark.position.used + footprint(size) <= @position.used
}

// Reads a record from one of the blocks that were ended, which have to be in order of address.
pub fn Writer.record_in(self, ended: Pile<Block>, address: Address) -> Record? {
  claim if layout.are_in_order(ended.items) and @stores_all(ended.items) {
    layout.is_looked_up(result, @memory(), ended.items, address)
  }

  block = try blocks.find_in_pile(ended, address)
  chunk = if block.chunk == @position.chunk_number { @chunk[..] } else { @shelf.chunk(block.chunk) }
  block.record_at(chunk, address)
}

// Reads a record from the block that's being written.
pub fn Writer.record_at(self, address: Address) -> Record? {
  claim if @position.from < @position.used {
    layout.is_looked_up(result, @memory(), [@open_block()], address)
  } else {
    result is none
  }

  block = @open_block()
  if block.has(address) { block.record_at(@chunk, address) } else { none }
}
