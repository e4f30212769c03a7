test "a slot can hold any address and any position, and neither disturbs the other" {
  address = each(0, (1 << 24) - 1, 1 << 24, 1 << 31, max_words - 1)
  var memory = Memory.new(1)
  memory.set_target(0, address)
  memory.set_position(0, u32(address))
  expect memory.target(0) == address and memory.position(0) == address

  memory.set_target(0, none)
  expect memory.target(0) is none and memory.position(0) == address
}

test "being weak costs a slot none of its bits, and moves with it" {
  var memory = Memory.new(3)
  memory.set_target(2, max_words - 1)
  memory.set_position(2, u32.max_value())
  for slot in [0, 2] { memory.set_is_weak(slot, true) }

  memory.move(1, 0, 2)
  expect not memory.is_weak(0) and memory.is_weak(1)
  expect memory.target(1) == max_words - 1 and memory.position(1) == u32.max_value()
}
