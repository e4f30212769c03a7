import ./memory { Shape }

const block_words = 64

// Fills a block with an object that has one slot.
fn add_object(edit space: Space) -> Address {
  object = space.blocks.allocate(block_words) else panic("the test's space is large enough")
  space.memory.set_shape(object, Shape { slot_count: 1, byte_count: (block_words - 2) * word_size })
  object
}

test "a collection reads nothing outside its window but the remembered slots" {
  var space = Space.new(5, block_words, 0), collector = Collector.new(5, block_words)
  var watches = Watches.new(5, 0)
  objects = List.filled_by(5, _ => add_object(edit space))
  [behind, dead, kept, source, ahead] = objects else panic("there are five")
  for object in [behind, source, ahead] { _ = space.roots.hold(space.blocks, object) }
  _ = collector.collect(edit space, edit watches, space.blocks.take_window(1))
  space.remembered.write(edit space.memory, space.blocks, slot_address(source, 0), kept)

  // A scan would panic at these headers, or find these slots, which the write barrier never saw.
  for object in [behind, source, ahead] {
    space.memory.set_shape(object, Shape { slot_count: u32.max_value(), byte_count: 0 })
  }

  for object in [behind, ahead] { space.memory.set_target(slot_address(object, 0), dead) }

  collection = collector.collect(edit space, edit watches, space.blocks.take_window(2))
  expect collection.bytes_freed == 512 and collection.bytes_survived == 512
  expect space.blocks.free == [space.blocks.containing(dead)]
}

test "a collection finds weak slots and watches by their lists, and doesn't look for others" {
  var space = Space.new(3, block_words, 0), collector = Collector.new(3, block_words)
  var watches = Watches.new(3, 0)
  objects = List.filled_by(3, _ => add_object(edit space))
  [dead, listed, unlisted] = objects else panic("there are three")

  // A scan would find this slot and this watch, which are in no list.
  space.memory.set_target(slot_address(unlisted, 0), dead)
  space.memory.set_is_weak(slot_address(unlisted, 0), true)
  unlisted_watch = watches.add(space.blocks, dead, 1)
  _ = watches.take_all(space.blocks.containing(dead))

  space.write(slot_address(listed, 0), dead, is_weak: true)
  listed_watch = watches.add(space.blocks, dead, 2)

  _ = collector.collect(edit space, edit watches, space.blocks.take_window(1))
  expect space.memory.target(slot_address(listed, 0)) is none
  expect space.memory.target(slot_address(unlisted, 0)) == dead
  expect watches.target(listed_watch) is none and watches.target(unlisted_watch) == dead
  expect watches.take_notices() == [2]
}
