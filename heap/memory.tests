test "a slot can hold any address and any position, and neither disturbs the other" {
  address = each(0, (1 << 24) - 1, 1 << 24, 1 << 31, max_words - 1)
  var memory = Memory.new(1)
  memory.set_target(0, address)
  memory.set_position(0, u32(address))
  expect memory.target(0) == address and memory.position(0) == address

  memory.set_target(0, none)
  expect memory.target(0) is none and memory.position(0) == address
}
