test "it agrees with a plain list, on either side of a page's or a volume's end" {
  volume = volume_size * page_size
  count = each(1, page_size, 2 * page_size, volume, volume + page_size) + each(-1, 0, 1)
  var pile = Pile<Int>.new(), plain = List<Int>()
  for item in 0..count {
    pile.push(item)
    plain.push(item)
  }

  // A copy shares the full pages, and mustn't see later changes.
  (earlier, earlier_plain) = (copy pile, copy plain)
  for at in 0..count by 85 {
    pile.put(at, -at)
    plain[at] = -at
  }

  pile.push(count)
  plain.push(count)
  expect pile.count() == plain.size
  expect List.filled_by(plain.size, at => copy pile.item(at)) == plain
  expect pile.into_list() == plain and earlier.into_list() == earlier_plain
}

test "it can be cut back to either side of a page's or a volume's end, and grow again" {
  volume = volume_size * page_size
  kept = each(1, page_size, volume, volume + page_size) + each(-1, 0, 1)
  count = kept + each(0, 1, 2 * page_size, volume)
  var pile = Pile<Int>.new()
  for item in 0..count { pile.push(item) }

  earlier = copy pile
  pile.truncate(kept)
  expect pile.count() == kept
  for item in kept..count { pile.push(-item) }
  expect pile.into_list() == List.filled_by(count, at => if at < kept { at } else { -at })
  expect earlier.into_list() == List.filled_by(count, at => at)
}
