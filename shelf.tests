test "it can be cut back to any number of chunks, frozen or not" {
  var shelf = Shelf.new()
  for number in 0..4 {
    shelf.push([u8(number)])
    if number == 1 { shelf.freeze() }
  }

  kept = each(0..=4)
  shelf.truncate(kept)
  shelf.push([9])
  expect shelf.into_chunks().flatten() == List.filled_by(kept, number => u8(number)) + [9]
}

test "a chunk is trimmed only if that's worth a copy" {
  var shelf = Shelf.new()
  for size in [170, 171] { shelf.push(List.filled(size, u8(1))) }
  if each(false, true) { shelf.freeze() }
  for number in 0..2 { shelf.trim(number, 160) }
  expect shelf.into_chunks() == [List.filled(170, u8(1)), List.filled(160, u8(1))]
}
