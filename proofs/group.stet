// Why a buffer can go back to where each of its groups started.

part of stretches

// Whether a group describes this writer, with the blocks that had ended by then.
spec fn Group.describes(self, marked: Writer, row: [Block]) -> Bool {
  stored = marked.records_with(row)
  marked.stores_all(row)
    and @front == marked.front()
    and @earlier.stored == stored
    and @tally.records + marked.block_records() == stored.size
    and @tally.record_bytes + marked.block_size() == layout.space_of(stored)
    and @tally.record_bytes + @tally.filler_bytes == layout.extent_of(row)
}

// Whether each group describes its mark, and the blocks that came before it are still there.
spec fn are_marked(
  groups: [Group],
  marks: [writer.Mark],
  separate: [Block],
  retired: [Block],
) -> Bool {
  opaque

  decreases groups.size

  group = groups.last() else return marks.size == 0
  mark = marks.last() else return false
  if group.separate > separate.size or group.retired > retired.size { return false }
  (separate_then, retired_then) = (separate[..group.separate], retired[..group.retired])
  group.describes(mark.writer, separate_then + retired_then)
    and are_marked(groups[..groups.size - 1], marks[..marks.size - 1], separate_then, retired_then)
}

// Adding blocks leaves the groups as they were.
proof fn groups_are_kept(
  groups: [Group],
  marks: [writer.Mark],
  separate: [Block],
  retired: [Block],
  separate_now: [Block],
  retired_now: [Block],
) {
  require are_marked(groups, marks, separate, retired)
  require separate.is_prefix_of(separate_now), retired.is_prefix_of(retired_now)

  about are_marked(groups, marks, separate, retired),
    are_marked(groups, marks, separate_now, retired_now)
  claim are_marked(groups, marks, separate_now, retired_now)
}
