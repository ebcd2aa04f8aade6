// Groups of records, which are added whole or not at all. Nothing here goes to the shared lock.
//
// A group's records are added like any others. All that it keeps is where the buffer stood as it
// started, so taking it back is cutting off whatever came after that.

part of stretches

// What a buffer had as a group started. These figures count the writer's block too.
data Group { front: Address, retired: Size, separate: Size, usage: Usage }

// Runs `body` with this buffer, and returns its result. If it fails, every record that it added is
// taken back, including those of groups inside it, and the failure is passed on.
pub fn Buffer.group<R: Owned, E>(edit self, body: fn(edit Buffer) -> R fails E) -> ignorable R
    fails E {
  identity = @identity()
  @start_group()
  outcome = body(edit self) catch failure {
    @expect_in_group(identity)
    @take_back()
    fail failure
  }

  @expect_in_group(identity)
  @keep_group()
  outcome
}

// Tells a buffer from any other, and from itself in another number of groups.
data Identity { lender: ArenaId, thread: Size, depth: Size }

fn Buffer.identity(self) -> Identity {
  Identity { lender: @lender, thread: @thread, depth: @groups.size }
}

// Another buffer's groups aren't this one's to end.
fn Buffer.expect_in_group(self, outside: Identity) {
  if @identity() != Identity { ..outside, depth: outside.depth + 1 } {
    panic("a buffer was swapped for another inside a group")
  }
}

fn Buffer.start_group(edit self) {
  @groups.push(Group {
    front: @writer.front(),
    retired: @retired.count(),
    separate: @separate.count(),
    usage: Usage {
      ..@usage,
      records: @usage.records + @writer.records,
      record_bytes: @usage.record_bytes + @writer.block_size(),
    },
  })

  @writer.mark()
}

fn Buffer.keep_group(edit self) {
  @groups.truncate(@groups.size - 1)
  @writer.drop_mark()
}

// Ends the innermost group, and takes back its records.
fn Buffer.take_back(edit self) {
  group = copy @groups[@groups.size - 1]
  abandoned = @usage.abandoned_bytes - group.usage.abandoned_bytes
  in_earlier_stretches = spans_of(@retired, group.retired, group.front, @stretch_start)
  placed_separately = spans_of(@separate, group.separate, 0, blocks.max_capacity)
  @rewind()

  // A stretch that was claimed during the group is kept, and starts over.
  if group.front <= @stretch_start {
    @end_block()
    @writer.move_to(@stretch_start)
  }

  for span in in_earlier_stretches {
    filler = @forfeit(span)
    @retired.push(filler)
  }

  for span in placed_separately {
    filler = @forfeit(span)
    @separate.push(filler)
  }

  // Those fillers also cover the remainders that were abandoned during the group.
  @usage.forfeited_bytes -= abandoned
  @usage.abandoned_bytes += abandoned
}

// Ends the innermost group, and goes back to the blocks and the memory that it started with.
fn Buffer.rewind(edit self) {
  group = @groups.pop() else panic("no group is running")
  added = @usage.records + @writer.records - group.usage.records
  @retired.truncate(group.retired)
  @separate.truncate(group.separate)
  if @writer.rewind() is some(block) { @retired.push(block) }
  @usage = Usage {
    ..group.usage,
    records: group.usage.records - @writer.records,
    record_bytes: group.usage.record_bytes - @writer.block_size(),
    refills: @usage.refills,
    placed_separately: @usage.placed_separately,
    taken_back: @usage.taken_back + added,
  }
}

// Writes a filler for space that won't be used again, and counts it.
fn Buffer.forfeit(edit self, span: Span) -> Block {
  @end_block()
  @usage.forfeited_bytes += span.size
  @writer.add_filler(span.start, span.start + span.size)
}

// Returns the space between two addresses that a row's blocks have, from the one at `first` on.
// Neighbors are joined, so that a piece takes one filler however many blocks it had.
fn spans_of(row: Pile<Block>, first: Size, low: Address, high: Address) -> List<Span> {
  var spans = List<Span>()
  for at in first..row.count() {
    block = row.item(at)
    (start, end) = (max(block.start, low), min(block.end, high))
    if start >= end { continue }
    if edit spans.last() is some(span) and span.start + span.size == start {
      span.size += end - start
    } else {
      spans.push(Span { start, size: end - start })
    }
  }

  spans
}
