// Why a writer can go back to a mark: nothing that it does changes what came before one.

part of writer

// A writer's memory, and its place in it.
spec data State { memory: [Chunk], chunk_number: Size?, from: Size, used: Size, last: Size }

spec fn Writer.state(self) -> State {
  State {
    memory: @memory(),
    chunk_number: @position.chunk_number,
    from: @position.from,
    used: @position.used,
    last: @position.last,
  }
}

// Whether this byte of its chunk is one of the four that will have the next record's footprint.
spec fn State.is_link(self, at: Int) -> Bool { @from < @used and @last + 4 <= at < @last + 8 }

// Whether a later state has all that was written in this one, and writes only after it.
spec fn State.leads_to(self, later: State) -> Bool {
  opaque
  @memory.size <= later.memory.size and @is_behind(later) and every number, chunk in @memory {
    if number == @chunk_number {
      @used <= chunk.size
        and @used <= later.memory[number].size
        and every at in 0..@used { @is_link(at) or later.memory[number][at] == chunk[at] }
    } else {
      later.memory[number] == chunk
    }
  }
}

spec fn State.is_behind(self, later: State) -> Bool {
  (if @chunk_number is some(number) { number < @memory.size } else { @used == 0 })
    and if later.chunk_number == @chunk_number {
      @used <= later.used
        and (later.from == later.used
          or later.last >= @used
          or (later.last == @last and @from < @used))
    } else {
      if later.chunk_number is some(number) { number >= @memory.size }
    }
}

// Whether each mark leads to the next, and the last to this state.
spec fn lead_to(marks: [Mark], state: State) -> Bool {
  opaque

  decreases marks.size

  mark = marks.last() else return true
  mark.writer.state().leads_to(state) and lead_to(marks[..marks.size - 1], mark.writer.state())
}

proof fn marks_are_kept(marks: [Mark], before: State, now: State) {
  require lead_to(marks, before), before.leads_to(now)
  claim lead_to(marks, now)
}

// The block that an earlier writer was writing is still in memory.
proof fn open_block_is_kept(earlier: Writer, now: State) {
  spec bytes = layout.bytes_of(now.memory, earlier.open_block())

  require earlier.state().leads_to(now), earlier.position.from < earlier.position.used

  claim bytes.size == earlier.position.used - earlier.position.from
  claim layout.is_run(bytes, 0)
    and earlier.position.from + layout.last_start(bytes, 0) == earlier.position.last
  claim layout.run_records(bytes, earlier.position.base + earlier.position.from, 0)
    == earlier.open_records()

  layout.last_link_is_ignored(
    earlier.open_bytes(),
    bytes,
    earlier.position.base + earlier.position.from,
    0,
  )
}

// So are the blocks that it had ended.
proof fn marked_blocks_are_kept(earlier: Writer, now: Writer) {
  require earlier.state().leads_to(now.state())
  require now.position.chunk_number != earlier.position.chunk_number
    or now.position.from == earlier.position.from
  claim now.keeps(earlier)
}

// Whether a later state differs only in the last record's payload, which has `size` bytes.
spec fn Writer.is_filled_to(self, now: State, size: Int) -> Bool {
  opaque
  now == State { ..@state(), memory: now.memory }
    and now.memory.size == @memory().size
    and every number, chunk in @memory() {
      if size >= 0xfffe {
        number + 1 == now.memory.size and number != @position.chunk_number
          or now.memory[number] == chunk
      } else if number == @position.chunk_number {
        layout.differs_only_in(
          now.memory[number],
          chunk,
          @position.used - layout.space_for(size),
          @position.used,
        )
      } else {
        now.memory[number] == chunk
      }
    }
}

proof fn marks_survive_fill(before: Writer, now: State, size: Size) {
  require before.is_past_marks(size), before.is_filled_to(now, size)
  claim lead_to(before.marks, now)
}
