// The example of a group in README.md.

import stretches { Arena, Buffer, Region }

data BadItem { name: Text }

fn add_order(edit buffer: Buffer, items: [Text]) {
  buffer.group((edit order) => {
    for item in items {
      if item.ends_with("?") { fail BadItem { name: item } }
      order.add(0, item)
    }
  })
}

fn main() {
  var arena = Arena.new(1 << 20, 1)
  orders: List<List<Text>> = [["tea", "milk"], ["bread", "jam", "???"], ["eggs"]]
  with Region = edit arena {
    stretches.work(0, (edit buffer) => {
      for items in orders {
        add_order(edit buffer, items) catch BadItem(bad) { Console.print("skipped for {bad.name}") }
      }
    })
  }

  batch = arena.end_batch()
  Console.print(batch.walk().map(record => record.payload.utf8_lossy()).join(", "))
  Console.print("{batch.figures.total().taken_back} taken back")
}
