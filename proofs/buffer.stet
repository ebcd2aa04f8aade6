// Lemmas about a buffer's records.

part of stretches

proof fn placed_record_is_filled(
  earlier: Buffer,
  placed: Buffer,
  now: Writer,
  address: Int,
  tag: Int,
  size: Int,
) {
  spec unfilled = Stored { address, tag, payload: placed.writer.latest_payload(size) }
  spec filled = Stored { address, tag, payload: now.latest_payload(size) }

  require placed.has_placed(address, tag, size, earlier), unfilled.payload.size == size
  require now.is_filled_from(placed.writer, size)

  claim now.stores_all(placed.ended()) and filled.payload.size == size
  claim is_permutation(now.records_with(placed.ended()), earlier.stored() + [filled])
  claim now.records_with(placed.ended()).size == placed.stored().size
  claim layout.space_of(now.records_with(placed.ended())) == layout.space_of(placed.stored())

  // These are the buffer's own claims, whose proofs otherwise need a long search.
  claim placed.tally.records + now.block_records()
    == now.records_with(placed.separate.items + placed.retired.items).size
  claim placed.tally.record_bytes + now.block_size()
    == layout.space_of(now.records_with(placed.separate.items + placed.retired.items))

  writer.latest_is_filled(placed.writer, now, placed.ended(), address, tag, size)
  layout.record_is_replaced(
    earlier.stored(),
    placed.stored(),
    now.records_with(placed.ended()),
    unfilled,
    filled,
  )
}

// A buffer's chunks and its renumbered blocks are added to a batch's.
proof fn buffer_is_handed_over(buffer: Buffer, chunks: [Chunk], claimed: [Block], moved: [Block]) {
  spec memory = buffer.writer.memory()

  require layout.are_sound(chunks, claimed), buffer.writer.open_records() == []
  require layout.is_renumbered(moved, buffer.retired.items + buffer.separate.items, chunks.size)

  claim layout.are_sound(chunks + memory, claimed + moved)
  claim is_permutation(
    layout.records_of(chunks + memory, claimed + moved),
    layout.records_of(chunks, claimed) + buffer.stored(),
  )
  claim layout.extent_of(moved) == layout.extent_of(buffer.ended())

  prove layout.are_sound(memory, buffer.retired.items + buffer.separate.items)
  layout.rows_are_joined(
    chunks,
    claimed,
    memory,
    buffer.retired.items + buffer.separate.items,
    moved,
  )
  prove layout.extent_of(buffer.retired.items + buffer.separate.items)
    == layout.extent_of(buffer.ended())
  prove is_permutation(
    layout.records_of(memory, buffer.retired.items + buffer.separate.items),
    buffer.stored(),
  )
}

proof fn own_record_is_found(buffer: Buffer, answer: Record?, address: Address) {
  spec memory = buffer.writer.memory()
  spec open = buffer.writer.open_block()

  require every block in buffer.ended() + [open] {
    if block.start <= address < block.end { layout.is_read_in(answer, memory, block, address) }
  }

  claim layout.finds(answer, buffer.stored(), address)

  layout.lookup_is_right(answer, memory, buffer.ended(), address)
  if open.start < open.end { layout.lookup_is_right(answer, memory, [open], address) }
}
