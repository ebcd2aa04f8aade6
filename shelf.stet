// The chunks that a thread has finished writing, each at its number.
//
// A task in `tasks.isolated` or a pool has a heap of its own, so a buffer is copied each time that
// it's lent to one, and again as it comes back. A Frozen isn't, so chunks are frozen before that.

import ./blocks { Chunk }

// The frozen chunks have the lower numbers.
pub type Shelf { frozen: List<Frozen<Chunk>> = [], recent: List<Chunk> = [] }

pub fn Shelf.new() -> Shelf { Shelf {} }

pub spec fn Shelf.chunks(self) -> [Chunk] {
  opaque
  @frozen.map(chunk => chunk.value) + @recent
}

pub fn Shelf.count(self) -> Size {
  claim result == @chunks().size

  @frozen.size + @recent.size
}

pub fn Shelf.chunk(self, number: Size) -> [u8] {
  claim number < @chunks().size and result == @chunks()[number]

  if number < @frozen.size { @frozen[number].value } else { @recent[number - @frozen.size] }
}

pub fn Shelf.push(edit self, take chunk: Chunk) {
  claim @chunks() == (old self).chunks() + [chunk]

  @recent.push(chunk)
}

pub fn Shelf.put(edit self, number: Size, take chunk: Chunk) {
  claim @chunks() == (old self).chunks().with_item_at(number, chunk)

  if number < @frozen.size {
    @frozen[number] = Frozen.of(chunk)
  } else {
    @recent[number - @frozen.size] = chunk
  }
}

// Has `fill` write some bytes of the last chunk, which mustn't have been frozen yet.
pub inline fn Shelf.fill_last(edit self, from: Size, to: Size, fill: fn(edit [u8])) {
  claim @chunks().size == (old self).chunks().size

  fill(edit @recent[@recent.size - 1][from..to])

  // Without this step, the proofs about a large record's bytes need a long search.
  prove @chunks().last() is some(chunk) and chunk == @recent[@recent.size - 1]
}

pub fn Shelf.freeze(edit self) {
  claim @chunks() == (old self).chunks()

  for chunk in take @recent.take() { @frozen.push(Frozen.of(chunk)) }
}

pub fn Shelf.into_chunks(take self) -> List<Chunk> {
  claim result == @chunks()

  Shelf { frozen, recent } = take self
  if frozen.is_empty() { return recent }
  var all = List<Chunk>()
  for chunk in take frozen { all.push(chunk.into_owned()) }
  all.append(recent)
  all
}
