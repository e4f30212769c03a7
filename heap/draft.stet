// A duplicate that's waiting outside the heap, while collections make room for it.
//
// They may move its original, or free it if it's dead. So a draft has its own bytes, and keeps
// track of each slot's target as a program would, by a root or a watch.

part proofs/draft

import ./memory { Address, Word, slot_address }
import ./proofs/views {
  Stages, Trail, View, a_call_does_no_harm, a_filled_object_is_new, a_handle_carries_a_reference,
  nothing_has_died,
}
import ./roots { Root }
import ./space { Space, a_root_reaches, only_bytes_changed, only_roots_changed, words_of }
import ./watches { Watch, Watches }

// Stands in for a slot.
type Link = empty | ordinary(Root) | weak(Watch)

pub type Draft { bytes: List<u8>, links: List<Link> }

// It has to be released before the program sees the heap again.
pub fn Draft.new(edit space: Space, edit watches: Watches, original: Address) -> Draft {
  spec was = View { space: old space, watches: old watches }
  spec is_valid = was.is_sound() and was.space.is_object(original)

  claim identical(space, Space { ..was.space, roots: space.roots })
  claim space.roots.table.next_generation >= was.space.roots.table.next_generation
    and watches.table.next_generation >= was.watches.table.next_generation
  claim if is_valid {
    now = View { space, watches }
    now.is_sound() and result.is_added(was, now) and result.matches(now, original)
  }

  proof if is_valid { words_of(space, original) }
  var links = List<Link>()
  for index in 0..space.memory.shape(original).slot_count {
    invariant identical(space, Space { ..was.space, roots: space.roots }) and links.size == index
    invariant if is_valid {
      now = View { space, watches }
      now.is_sound()
        and are_added(links, was, now)
        and every done, link in links { link.matches(now, space.word(original + 1 + done)) }
    }

    links.push(link_for(edit space, edit watches, slot_address(original, index)))
  }

  Draft { bytes: copy space.memory.payload(original), links }
}

fn link_for(edit space: Space, edit watches: Watches, slot: Address) -> Link {
  spec was = View { space: old space, watches: old watches }

  claim identical(space, Space { ..was.space, roots: space.roots })
  claim space.roots.table.next_generation >= was.space.roots.table.next_generation
    and watches.table.next_generation >= was.watches.table.next_generation
  claim if was.is_sound() and was.space.is_slot(slot) {
    now = View { space, watches }
    now.is_sound() and are_added([result], was, now) and result.matches(now, space.word(slot))
  }

  target = space.memory.target(slot) else return :empty
  if space.memory.is_weak(slot) {
    // Releasing this withdraws any notice, so nobody sees its number.
    :weak(watches.add(space.blocks, target, 0))
  } else {
    root = space.roots.hold(space.blocks, target)

    // Without this, the search takes many times as long.
    proof if was.is_sound() and was.space.is_slot(slot) { only_roots_changed(was.space, space) }
    :ordinary(root)
  }
}

// Writes it into a blank object of its original's shape.
pub fn Draft.fill(self, edit space: Space, watches: Watches, object: Address) {
  spec was = old space
  spec is_valid = View { space: was, watches }.is_sound()
    and was.is_object(object)
    and was.word(object).low == @links.size
    and every index in 0..@links.size { was.word(object + 1 + index).target() < 0 }

  claim identical(space.roots, was.roots) and identical(space.blocks, was.blocks)
  claim if is_valid {
    space.is_sound()
      and space.is_same_but_for_object(was, object)
      and @matches(View { space, watches }, object)
  }

  proof if is_valid { words_of(was, object) }
  for index, link in @links {
    invariant if is_valid {
      space.is_sound() and space.is_same_but_for_object(was, object) and every at, other in @links {
        word = space.word(object + 1 + at)
        if at < index { other.matches(View { space, watches }, word) } else { word.target() < 0 }
      }
    }

    slot = slot_address(object, index)
    match link {
      :empty => {}
      :ordinary(root) => space.write(slot, space.roots.target(root), is_weak: false)
      :weak(watch) => space.write(slot, watches.target(watch), is_weak: true)
    }
  }

  spec linked = space
  space.memory.set_payload(object, @bytes)
  proof if is_valid { only_bytes_changed(linked, space, object) }
}

// The objects that it holds.
pub fn Draft.ordinary_targets(self, space: Space) -> List<Address> {
  claim if space.is_sound() { @holds_only(space, result) }

  var targets = List<Address>()
  for link in @links {
    if link is :ordinary(root) { targets.push(space.roots.target(root)) }
  }

  targets
}

pub fn Draft.release(self, edit space: Space, edit watches: Watches) {
  spec was = View { space: old space, watches: old watches }

  claim identical(space, Space { ..was.space, roots: space.roots })
  claim space.roots.table.next_generation == was.space.roots.table.next_generation
    and watches.table.next_generation == was.watches.table.next_generation
  claim if was.is_sound() {
    now = View { space, watches }
    now.is_sound() and @is_added(now, was)
  }

  for done, link in @links {
    invariant if was.is_sound() {
      now = View { space, watches }
      now.is_sound() and are_added(@links[..done], now, was)
    }

    match link {
      :empty => {}
      :ordinary(root) => space.roots.release(space.blocks, root)
      :weak(watch) => watches.release(space.blocks, watch)
    }
  }
}
