test "marks agree with a list of flags" (spans: List<(u8, u8)>) {
  var marks = Marks.new(256), flags = List.filled(256, false)
  for (a, b) in spans.first_items(3) {
    marks.mark_through(min(a, b), max(a, b))
    flags[min(a, b)..Int(max(a, b)) + 1].fill(true)
  }

  expect marks.tally(0, 256) == flags.count(flag => flag)
  for word in 0..256 {
    expect marks.count_before(word) == flags[..word].count(flag => flag)
    expect marks.next(word, 256) == flags[word..].find(true).map(at => word + at)
  }

  for word in 0..256 { expect marks.mark(word) == not flags[word] }
  marks.clear(64, 128)
  expect marks.tally(0, 256) == 192
}
