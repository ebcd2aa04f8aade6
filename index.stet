// Finds a batch's records by address, usually without a search.

import ./blocks { Address, Block, Chunk, Record }
import ./layout

const least_page_bits = 14

type PageBits = Int where least_page_bits <= it <= 48

// A record can only link to older ones, so a chain of links mostly runs down through its chunk.
// Each lookup has the processor fetch what lies this far below it.
const prefetch_distance = 4 << 10

// What a lookup needs from the block that has a page's first byte, and that block's position.
// Adding `shift` to an address in the block gives its offset in the chunk.
data Page {
  end: Address,
  shift: Int where -blocks.max_capacity <= it <= 1 << 56,
  chunk: Size,
  block: Size,
}

// Each page has `1 << page_bits` addresses.
pub type Index { page_bits: PageBits, pages: List<Page> }

spec fn page_start(number: Int, bits: PageBits) -> Int { number * (1 << bits) }

// Whether each page describes the block that has its first byte.
spec fn are_pages_of(pages: [Page], bits: PageBits, row: [Block]) -> Bool {
  every number, page in pages {
    row.get(page.block) is some(block)
      and block.start <= page_start(number, bits) < block.end
      and (page.end, page.shift, page.chunk) == (block.end, block.from - block.start, block.chunk)
  }
}

pub spec fn Index.is_for(self, row: [Block]) -> Bool {
  opaque
  layout.are_in_order(row)
    and (every block in row { block.end <= page_start(@pages.size, @page_bits) })
    and are_pages_of(@pages, @page_bits, row)
}

// Pages are made larger if most of the claimed space is fillers. So the index grows with the bytes
// that are stored, and not with those that were abandoned or stranded.
fn page_bits_for(row: [Block]) -> PageBits {
  stored = row.sum(block => block.to - block.from)
  most_pages = row.size + (stored >> (least_page_bits - 1))
  claimed = row.last()?.end else 0
  var bits = least_page_bits
  while (claimed >> bits) > most_pages { bits += 1 }
  bits
}

// The blocks have to cover the region from its start, in order.
pub fn Index.new(row: [Block]) -> Index {
  spec is_covered = layout.covers(row, layout.end_of(row)) and layout.are_in_order(row)

  claim if is_covered { result.is_for(row) }

  // It has about a page for each block and for each 8 KB that's stored, at most.
  claim if is_covered and every block in row { block.from <= block.to } {
    result.pages.size <= 1 + row.size + row.sum(block => block.to - block.from) / 8192
  }

  page_bits = page_bits_for(row)
  var pages = List<Page>()
  for position, block in row {
    spec end = layout.end_of(row[..position])

    invariant if is_covered {
      are_pages_of(pages, page_bits, row)
        and page_start(pages.size - 1, page_bits) < end <= page_start(pages.size, page_bits)
    }

    page = Page {
      end: block.end,
      shift: block.from - block.start,
      chunk: block.chunk,
      block: position,
    }

    pages.grow_to(block.end.ceil_div(1 << page_bits), page)
  }

  Index { page_bits, pages }
}

pub inline fn Index.record_at(self, chunks: [Chunk], row: [Block], address: Address) -> Record? {
  claim if @is_for(row) { layout.is_looked_up(result, chunks, row, address) }

  page = try @pages.get(address >> @page_bits)
  if address >= page.end { return @search(chunks, row, address) }

  chunk = chunks[page.chunk]
  at = address + page.shift
  chunk.prefetch(at - prefetch_distance)
  blocks.record_in(chunk, at, address)
}

// Looks through the blocks that start in the address's page.
fn Index.search(self, chunks: [Chunk], row: [Block], address: Address) -> Record? {
  claim if @is_for(row) { layout.is_looked_up(result, chunks, row, address) }

  number = address >> @page_bits
  end = @pages.get(number + 1).map(next => next.block + 1) else row.size
  block = try blocks.find(row[@pages[number].block..end], address)
  block.record_at(chunks[block.chunk], address)
}
