test "it can be cut back to any number of chunks, frozen or not" {
  var shelf = Shelf.new()
  for number in 0..4 {
    shelf.push([u8(number)])
    if number == 1 { shelf.freeze() }
  }

  kept = each(0..=4)
  shelf.truncate(kept)
  shelf.push([9])
  expect shelf.into_chunks().flatten() == List.filled_by(kept, number => u8(number)) + [9]
}
