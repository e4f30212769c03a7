// Finds out whether objects are alive, without collecting.

import ./flags { Flags }
import ./memory { Address, slot_address }
import ./space { Space, a_root_reaches, a_slot_reaches }

// Whether roots and ordinary slots lead to all of these. It goes over everything that's alive.
pub fn are_reachable(space: Space, objects: [Address]) -> Bool {
  claim if space.is_sound() and result {
    every object in objects { space.is_reachable(object) }
  }

  if objects.is_empty() { return true }

  var search = Search { found: Flags.new(space.blocks.count() * space.blocks.block_words()) }
  for block in space.blocks.oldest_first() {
    for index in space.roots.table.into(block) {
      proof if space.is_sound() { a_root_reaches(space, index) }
      search.find(space.roots.target_at(index))
    }
  }

  while search.unscanned.pop() is some(object) {
    invariant if space.is_sound() { search.is_true(space) }

    search.scan(space, object)
  }

  objects.all(object => search.found.get(object))
}

type Search { found: Flags, unscanned: List<u32> = [] }

// Whether all that it has found can be reached.
spec fn Search.is_true(self, space: Space) -> Bool {
  (every at: Size {
    if @found.has(at) { space.is_reachable(at) }
  }) and every object in @unscanned { space.is_reachable(object) }
}

fn Search.find(edit self, object: Address) {
  if not @found.get(object) {
    @found.set(object, true)
    @unscanned.push(u32(object))
  }
}

fn Search.scan(edit self, space: Space, object: Address) {
  spec is_valid = (old self).is_true(space) and space.is_reachable(object)

  claim if is_valid { @is_true(space) }

  for index in 0..space.memory.shape(object).slot_count {
    slot = slot_address(object, index)
    if space.memory.target(slot) is some(target) and not space.memory.is_weak(slot) {
      proof if is_valid { a_slot_reaches(space, object, index) }
      @find(target)
    }
  }
}
