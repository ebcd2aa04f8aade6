// A list that grows and shrinks at its end, and costs little to copy however long it is.
//
// A task in `tasks.isolated` or a pool has a heap of its own, so a buffer is copied each time that
// it's lent to one, and again as it comes back. A Frozen isn't. So a pile freezes each page of
// items as it fills, and keeps those pages in frozen volumes. A copy takes only the last page, and
// a pointer for each 65,536 items.
//
// One Frozen list wouldn't do. Outside main's heap, each edit would copy all of it.

pub const page_size = 128
const volume_size = 512

type Page<T: Owned> = Frozen<List<T>>
type Volume<T: Owned> = Frozen<List<Page<T>>>

pub type Pile<T: Copy + Owned> {
  volumes: List<Volume<T>> = [],
  pub readonly full_pages: Size = 0,
  last_page: List<T> = [],
  pub readonly items: ProofOnly<List<T>> = proof_only([]),
}
  claim @volumes.size == @full_pages.ceil_div(volume_size)
  claim every number, volume in @volumes {
    volume.size == min(@full_pages - number * volume_size, volume_size)
  }

  claim @last_page.size < page_size and @items.size == @full_pages * page_size + @last_page.size
  claim identical(@last_page[..], @items[@full_pages * page_size..])
  claim every number in 0..@full_pages {
    identical(
      @volumes[number / volume_size][number % volume_size][..],
      @items[number * page_size..(number + 1) * page_size],
    )
  }

pub fn Pile.new() -> Pile<T> {
  claim result.items.size == 0

  Pile {}
}

pub fn Pile.count(self) -> Size {
  claim result == @items.size

  @full_pages * page_size + @last_page.size
}

// The page after the full ones has the rest of the items, and may be empty.
pub inline fn Pile.page(self, number: Size) -> [T] {
  require number <= @full_pages
  claim identical(result, @items[number * page_size..min((number + 1) * page_size, @items.size)])

  if number == @full_pages { return @last_page }
  @volumes[number / volume_size][number % volume_size][..]
}

pub inline fn Pile.item(self, at: Size) -> read T {
  claim at < @items.size and identical(result, @items[at])

  @page(at / page_size)[at % page_size]
}

pub inline fn Pile.push(edit self, take item: T) {
  claim identical(@items, old @items + [item])

  @items = proof_only(@items + [item])
  @last_page.push(item)
  if @last_page.size == page_size {
    add_page(edit @volumes, Frozen.of(@last_page.take()))
    @full_pages += 1
  }
}

fn add_page<T: Copy + Owned>(edit volumes: List<Volume<T>>, take page: Page<T>) {
  if edit volumes.last() is some(volume) and volume.size < volume_size {
    volume.edit_value(pages => pages.push(page))
  } else {
    volumes.push(Frozen.of([page]))
  }
}

// Replaces an item, which copies its page and its volume at most.
pub fn Pile.put(edit self, at: Size, take item: T) {
  require at < @count()
  claim identical(@items, (old @items).with_item_at(at, item))

  @items = proof_only(@items.with_item_at(at, item))
  number = at / page_size
  if number == @full_pages {
    @last_page[at % page_size] = item
  } else {
    @volumes[number / volume_size].edit_value(pages => {
      pages[number % volume_size].edit_value(page => page[at % page_size] = item)
    })
  }
}

// Keeps just the first `count` items, which copies a page and a volume at most.
pub inline fn Pile.truncate(edit self, count: Size) {
  require count <= @count()
  claim identical(@items[..], (old @items)[..count])

  number = count / page_size
  if number < @full_pages {
    @last_page = copy @page(number)
    keep_pages(edit @volumes, number)
    @full_pages = number
  }

  @last_page.truncate(count % page_size)
  @items = proof_only(@items[..count])
}

fn keep_pages<T: Copy + Owned>(edit volumes: List<Volume<T>>, count: Size) {
  volumes.truncate(count.ceil_div(volume_size))
  if edit volumes.get(count / volume_size) is some(volume) {
    volume.edit_value(pages => pages.truncate(count % volume_size))
  }
}

pub fn Pile.into_list(take self) -> List<T> {
  claim identical(result, @items)

  if @full_pages == 0 { return @last_page }
  var all = List<T>()
  all.reserve_exact(@count())
  for number in 0..@full_pages {
    invariant identical(all[..], @items[..number * page_size])

    all.extend(@page(number))
  }

  all.extend(@last_page)
  all
}
