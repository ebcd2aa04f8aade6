// The chunks that a thread has finished writing, each at its number.
//
// They're frozen before a buffer goes back to the arena, so that they aren't copied with it
// (pile.stet).

import ./blocks { Chunk }
import ./pile { Pile }

// The frozen chunks have the lower numbers.
pub type Shelf { frozen: Pile<Frozen<Chunk>> = Pile.new(), recent: List<Chunk> = [] }

pub fn Shelf.new() -> Shelf { Shelf {} }

pub spec fn Shelf.chunks(self) -> [Chunk] {
  opaque
  @frozen.items.map(chunk => chunk.value) + @recent
}

pub spec fn Shelf.unfrozen_bytes(self) -> Int { @recent.sum(chunk => chunk.size) }

pub fn Shelf.count(self) -> Size {
  claim result == @chunks().size

  @frozen.count() + @recent.size
}

pub fn Shelf.chunk(self, number: Size) -> [u8] {
  claim number < @chunks().size and result == @chunks()[number]

  if number < @frozen.count() {
    @frozen.item(number).value
  } else {
    @recent[number - @frozen.count()]
  }
}

pub fn Shelf.push(edit self, take chunk: Chunk) {
  claim @chunks() == (old self).chunks() + [chunk]

  @recent.push(chunk)
}

pub fn Shelf.put(edit self, number: Size, take chunk: Chunk) {
  claim @chunks() == (old self).chunks().with_item_at(number, chunk)

  if number < @frozen.count() {
    @frozen.put(number, Frozen.of(chunk))
  } else {
    @recent[number - @frozen.count()] = chunk
  }
}

// Drops all but the first `count` chunks.
pub fn Shelf.truncate(edit self, count: Size) {
  require count <= @count()
  claim @chunks() == (old self).chunks()[..count]

  if count < @frozen.count() { @frozen.truncate(count) }
  @recent.truncate(count - @frozen.count())
}

// Frees what follows a chunk's first `size` bytes. That means copying them, so it's only done if it
// saves over a sixteenth as many.
pub fn Shelf.trim(edit self, number: Size, size: Size) {
  spec chunk = (old self).chunks()[number]

  claim @chunks() == (old self).chunks()
    or (size <= chunk.size and @chunks() == (old self).chunks().with_item_at(number, chunk[..size]))

  if @chunk(number).size - size > size / 16 { @put(number, copy @chunk(number)[..size]) }
}

// Has `fill` write some bytes of the last chunk, which mustn't have been frozen yet.
pub inline fn Shelf.fill_last(edit self, from: Size, to: Size, fill: fn(edit [u8])) {
  claim @chunks().size == (old self).chunks().size

  fill(edit @recent[@recent.size - 1][from..to])

  // Without this step, the proofs about a large record's bytes need a long search.
  prove @chunks().last() is some(chunk)
    and chunk == @recent[@recent.size - 1]
    and chunk[from..to] == @recent[@recent.size - 1][from..to]
}

pub fn Shelf.freeze(edit self) {
  claim @chunks() == (old self).chunks() and @unfrozen_bytes() == 0

  // This only stands in for the writer's chunk. Leaving it spares a tiny batch some allocations.
  if @recent is [[]] { return }
  for chunk in take @recent.take() { @frozen.push(Frozen.of(chunk)) }
}

pub fn Shelf.into_chunks(take self) -> List<Chunk> {
  claim result == @chunks()

  Shelf { frozen, recent } = take self
  if frozen.count() == 0 { return recent }
  var all = List<Chunk>()
  for chunk in take frozen.into_list() { all.push(chunk.into_owned()) }
  all.append(recent)
  all
}
