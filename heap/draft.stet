// A duplicate that's waiting outside the heap, while collections make room for it.
//
// They may move its original, or free it if it's dead. So a draft has its own bytes, and keeps
// track of each slot's target as a program would, by a root or a watch.

import ./memory { Address, slot_address }
import ./roots { Root }
import ./space { Space }
import ./watches { Watch, Watches }

// Stands in for a slot.
type Link = empty | ordinary(Root) | weak(Watch)

pub type Draft { bytes: List<u8>, links: List<Link> }

// It has to be released before the program sees the heap again.
pub fn Draft.new(edit space: Space, edit watches: Watches, original: Address) -> Draft {
  var links = List<Link>()
  for index in 0..space.memory.shape(original).slot_count {
    links.push(link_for(edit space, edit watches, slot_address(original, index)))
  }

  Draft { bytes: copy space.memory.payload(original), links }
}

fn link_for(edit space: Space, edit watches: Watches, slot: Address) -> Link {
  target = space.memory.target(slot) else return :empty
  if space.memory.is_weak(slot) {
    // Releasing this withdraws any notice, so nobody sees its number.
    :weak(watches.add(space.blocks, target, 0))
  } else {
    :ordinary(space.roots.hold(space.blocks, target))
  }
}

// Writes it into a blank object of its original's shape.
pub fn Draft.fill(self, edit space: Space, watches: Watches, object: Address) {
  for index, link in @links {
    slot = slot_address(object, index)
    match link {
      :empty => {}
      :ordinary(root) => space.write(slot, space.roots.target(root), is_weak: false)
      :weak(watch) => space.write(slot, watches.target(watch), is_weak: true)
    }
  }

  space.memory.payload(object).copy_from(@bytes)
}

// The objects that it holds.
pub fn Draft.ordinary_targets(self, space: Space) -> List<Address> {
  var targets = List<Address>()
  for link in @links {
    if link is :ordinary(root) { targets.push(space.roots.target(root)) }
  }

  targets
}

pub fn Draft.release(self, edit space: Space, edit watches: Watches) {
  for link in @links {
    match link {
      :empty => {}
      :ordinary(root) => space.roots.release(space.blocks, root)
      :weak(watch) => watches.release(space.blocks, watch)
    }
  }
}
