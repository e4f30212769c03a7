// Finds out whether objects are alive, without collecting.

import ./flags { Flags }
import ./memory { Address, slot_address }
import ./space { Space }

// Whether roots and ordinary slots lead to all of these. It goes over everything that's alive.
pub fn are_reachable(space: Space, objects: [Address]) -> Bool {
  if objects.is_empty() { return true }

  block_count = space.blocks.count_in_use() + space.blocks.free.size
  var search = Search { found: Flags.new(block_count * space.blocks.block_words()) }
  for block in space.blocks.oldest_first() {
    for index in space.roots.into(block) { search.find(space.roots.target_at(index)) }
  }

  while search.unscanned.pop() is some(object) { search.scan(space, object) }
  objects.all(object => search.found.get(object))
}

type Search { found: Flags, unscanned: List<u32> = [] }

fn Search.find(edit self, object: Address) {
  if not @found.get(object) {
    @found.set(object, true)
    @unscanned.push(u32(object))
  }
}

fn Search.scan(edit self, space: Space, object: Address) {
  for index in 0..space.memory.shape(object).slot_count {
    slot = slot_address(object, index)
    if space.memory.target(slot) is some(target) and not space.memory.is_weak(slot) {
      @find(target)
    }
  }
}
