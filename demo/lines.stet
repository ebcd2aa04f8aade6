// The example of a list in README.md.

import stretches { Arena, NewRecord, Region }

fn main() {
  var arena = Arena.new(1 << 20, 1)
  lines: List<Text> = ["tea", "bread and jam", "eggs"]
  addresses = with Region = edit arena {
    stretches.work(0, (edit buffer) => {
      buffer.add_all(lines.map(line => NewRecord { tag: 1, payload: line }))
    })
  }

  batch = arena.end_batch()
  Console.print("{addresses}")
  Console.print(batch.walk().map(record => record.payload.utf8_lossy()).join(", "))
}
