test "the last referrer takes the place of one that leaves" {
  var referrers = Referrers.new(2)
  for referrer in [u32(10), 11, 12] { _ = referrers.add(1, referrer) }
  expect referrers.remove(1, 0) == 12
  expect referrers.into(1) == [12, 11] and referrers.into(0).is_empty()
}

test "a list that was long gives its memory back, and keeps its entries" {
  var referrers = Referrers.new(1)
  for referrer in 0..1000 { _ = referrers.add(0, u32(referrer)) }
  for position in reverse 2..1000 { _ = referrers.remove(0, u32(position)) }
  expect referrers.into(0) == [0, 1] and referrers.lists[0].peak <= short_list
}
