// Groups of records, which are added whole or not at all. Nothing here goes to the shared lock.
//
// A group's records are added like any others. All that it keeps is where the buffer stood as it
// started, so taking it back is cutting off whatever came after that.

part of stretches

// What a buffer had as a group started.
data Group {
  front: Address,
  retired: Size,
  separate: Size,
  tally: Tally,
  earlier: ProofOnly<Earlier>,
}

// The records that it had.
spec data Earlier { stored: [Stored] }

// Whether the same groups are running as in an earlier buffer.
internal spec fn Buffer.has_groups_of(self, earlier: Buffer) -> Bool {
  identical(@groups, earlier.groups)
}

// Runs `body` with this buffer, and returns its result. If it fails, every record that it added is
// taken back, including those of groups inside it, and the failure is passed on.
pub fn Buffer.group<R: Owned, E>(edit self, body: fn(edit Buffer) -> R fails E) -> ignorable R
    fails E {
  identity = @identity()
  @start_group()
  outcome = body(edit self) catch failure {
    @expect_in_group(identity)
    @take_back()
    fail failure
  }

  @expect_in_group(identity)
  @keep_group()
  outcome
}

// Tells a buffer from any other, and from itself in another number of groups.
data Identity { lender: ArenaId, thread: Size, depth: Size }

fn Buffer.identity(self) -> Identity {
  Identity { lender: @lender, thread: @thread, depth: @groups.size }
}

// Another buffer's groups aren't this one's to end.
fn Buffer.expect_in_group(self, outside: Identity) {
  if @identity() != Identity { ..outside, depth: outside.depth + 1 } {
    panic("a buffer was swapped for another inside a group")
  }
}

// Whether this is an earlier buffer, apart from which groups are running.
spec fn Buffer.is_apart_from_groups(self, earlier: Buffer) -> Bool {
  identical(self, Buffer { ..earlier, groups: @groups, writer: @writer })
    and @writer.is_apart_from_marks(earlier.writer)
    and @stored() == earlier.stored()
}

// Whether it has ended an earlier buffer's innermost group, and has just the records from before
// it.
spec fn Buffer.has_taken_back(self, earlier: Buffer) -> Bool {
  earlier.groups.last() is some(group)
    and identical(@groups[..], earlier.groups[..earlier.groups.size - 1])
    and @stored() == group.earlier.stored
    and @history.taken_back == earlier.history.taken_back + earlier.stored().size - @stored().size
}

fn Buffer.start_group(edit self) uses nothing {
  claim @is_apart_from_groups(old self)
  claim @groups.last() is some(group)
    and identical(@groups, old @groups + [group])
    and group.earlier.stored == @stored()
    and group.front == @writer.front()

  @groups.push(Group {
    front: @writer.front(),
    retired: @retired.count(),
    separate: @separate.count(),
    tally: @tally,
    earlier: proof_only(Earlier { stored: @stored() }),
  })

  @writer.mark()
}

fn Buffer.keep_group(edit self) uses nothing {
  claim @is_apart_from_groups(old self)
  claim identical(@groups[..], (old @groups)[..old @groups.size - 1])

  @groups.truncate(@groups.size - 1)
  @writer.drop_mark()
}

// Ends the innermost group, and takes back its records.
fn Buffer.take_back(edit self) uses nothing {
  claim @has_taken_back(old self)

  // The thread keeps its stretch, and has all of it back from where the group started in it.
  claim (@stretch_start, @stretch_end) == (old @stretch_start, old @stretch_end)
  claim (old @groups).last() is some(group) and @writer.front() == max(group.front, @stretch_start)

  // What happened in the group stays counted.
  claim @waste_limit == old @waste_limit
    and @history.abandoned_bytes == old @history.abandoned_bytes
  claim @history.refills == old @history.refills
    and @history.placed_separately == old @history.placed_separately

  group = copy @groups[@groups.size - 1]
  in_earlier_stretches = spans_of(@retired, group.retired, group.front, @stretch_start)
  placed_separately = spans_of(@separate, group.separate, 0, blocks.max_capacity)
  @rewind()

  // A stretch that was claimed during the group is kept, and starts over.
  if group.front <= @stretch_start {
    @end_block()
    @writer.move_to(@stretch_start)
  }

  // These fillers also cover the remainders that were abandoned during the group.
  for span in in_earlier_stretches { @forfeit(:retired, span) }
  for span in placed_separately { @forfeit(:separate, span) }
}

// Ends the innermost group, and goes back to the blocks and the memory that it started with.
fn Buffer.rewind(edit self) {
  require @groups[@groups.size - 1].front <= @stretch_end
  claim @has_taken_back(old self)
  claim (old @groups).last() is some(group) and @writer.front() == group.front

  records_before = @record_count()
  group = @groups.pop() else panic("no group is running")
  @retired.truncate(group.retired)
  @separate.truncate(group.separate)
  @tally = group.tally
  if @writer.rewind() is some((block, records)) { @tally.add_block(edit @retired, block, records) }
  @history.taken_back += records_before - @record_count()
}

// Covers space that won't be used again with a filler.
fn Buffer.forfeit(edit self, row: Row, span: Span) {
  claim @stored() == (old self).stored() and @writer.front() == (old @writer).front()

  @end_block()
  spec before = @writer
  filler = @writer.add_filler(span.start, span.start + span.size)
  proof writer.filler_is_added(before, @writer, @separate.items, filler, @retired.items)
  edit ended = if row == :separate { @separate } else { @retired }
  @tally.add_block(edit ended, filler, records: 0)
}

// Returns the space between two addresses that a row's blocks have, from the one at `first` on.
// Neighbors are joined, so that a piece takes one filler however many blocks it had.
fn spans_of(row: Pile<Block>, first: Size, low: Address, high: Address) -> List<Span> {
  var spans = List<Span>()
  for at in first..row.count() {
    block = row.item(at)
    (start, end) = (max(block.start, low), min(block.end, high))
    if start >= end { continue }
    if edit spans.last() is some(span) and span.start + span.size == start {
      span.size += end - start
    } else {
      spans.push(Span { start, size: end - start })
    }
  }

  spans
}
