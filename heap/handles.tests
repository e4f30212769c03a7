test "an emptied handle is still held, and a released one isn't, even once its entry is used again" {
  blocks = Blocks.new(2, 64)
  var table = Handles<Char>.new(2, 0)
  (index, generation) = table.add(blocks, 70, 'a')
  expect table.target_at(index) == 70 and table.take_all(1) == [index]

  table.empty(index)
  expect table.has(index, generation) and table.target_at(index) is none
  table.release(blocks, index)
  expect not table.has(index, generation)

  expect table.add(blocks, 0, 'b') == (index, generation + 1)
  expect not table.has(index, generation) and table.label_at(index) == 'b'
  expect table.into(0) == [index] and table.into(1).is_empty()
}

test "a fork has the handles from before it, and none of its original's later ones" {
  blocks = Blocks.new(1, 64)
  var table = Handles<()>.new(1, 10)
  _ = table.add(blocks, 0, ())
  var fork = table.fork(500)
  expect table.add(blocks, 1, ()) == (1, 11) and fork.add(blocks, 1, ()) == (1, 500)
  expect fork.has(0, 10) and not fork.has(1, 11) and not table.has(1, 500)
}
