// Says what a collection has to do, word by word. This is only for claims, and none of it runs.

import ../blocks { BlockId, Blocks }
import ../memory { Address, max_words, same_words_same_bytes }
import ../space { Reason, Route, Space, a_route_ends_at_an_object, words_of }
import ../watches { Watches }

// The space as a collection found it, with the window taken, and where each of its words goes.
pub spec data Moves { was: Space, destinations: List<Int> }

// A word's new address, or -1 if it isn't kept.
pub spec fn Moves.of(self, at: Int) -> Int {
  if at < max_words and @destinations.get(at) is some(to) and to >= 0 { to } else { -1 }
}

// A word that goes to this address, if any does.
pub spec fn Moves.source(self, to: Int) -> Int {
  opaque

  claim 0 <= result < max_words
  claim every at: Address {
    if @of(at) == to { @of(result) == to }
  }

  range_list(0, max_words).find_where(at => @of(at) == to) else 0
}

pub spec fn Moves.keeps(self, at: Int) -> Bool { @of(at) >= 0 }

// Whether a word's block is in the window.
pub spec fn Moves.is_inside(self, at: Int) -> Bool {
  @was.blocks.is_taken(@was.blocks.block_of(at))
}

// Rule 1, in part: whole objects are kept, and so is all that a root or a kept object's ordinary
// slot refers to.
pub spec fn Moves.loses_nothing(self) -> Bool {
  (every at: Address {
    if @was.blocks.is_used(at) { @keeps(at) == @keeps(@was.owner(at)) }
  })
    and (every index: u32 {
      if @was.roots.is_held(index) { @keeps(@was.roots.target_of(index)) }
    })
    and every at: Address {
      target = @was.word(at).ordinary_target()
      if @keeps(at) and @was.is_slot(at) and target >= 0 { @keeps(target) }
    }
}

// Rule 2, where `blocks` is how they are afterward.
pub spec fn Moves.keeps_order(self, blocks: Blocks) -> Bool {
  every first: Address {
    every second: Address {
      if @keeps(first) and @keeps(second) and @was.blocks.is_older(first, second) {
        blocks.is_older(@of(first), @of(second))
      }
    }
  }
}

// Rule 3.
pub spec fn Moves.leaves_outside_alone(self) -> Bool {
  every at: Address {
    if @was.blocks.is_used(at) and not @is_inside(at) { @of(at) == at }
  }
}

// Whether each object stays in one piece, and in one block.
pub spec fn Moves.keeps_objects_whole(self, blocks: Blocks) -> Bool {
  every at: Address {
    owner = @was.owner(at)
    if @keeps(at) {
      @of(at) == @of(owner) + @was.word(at).offset
        and blocks.block_of(@of(at)) == blocks.block_of(@of(owner))
    }
  }
}

// Whether a word is in use, in a block that hasn't been taken.
pub spec fn is_settled(blocks: Blocks, at: Int) -> Bool {
  blocks.is_used(at) and not blocks.is_taken(blocks.block_of(at))
}

// Whether the words that are kept fill just the words that are in use afterward.
pub spec fn Moves.fills(self, blocks: Blocks) -> Bool {
  (every at: Address {
    if @keeps(at) { @was.blocks.is_used(at) and is_settled(blocks, @of(at)) }
  })
    and every at: Address {
      if is_settled(blocks, at) { @of(@source(at)) == at }
    }
}

// Whether these moves keep the rules, given how the blocks are afterward.
pub spec fn Moves.is_good(self, blocks: Blocks) -> Bool {
  @loses_nothing()
    and @keeps_order(blocks)
    and @leaves_outside_alone()
    and @keeps_objects_whole(blocks)
    and @fills(blocks)
}

// Rule 1, in part: each word that's kept is as it was, except that references follow their targets.
// Rule 9 too: a slot whose target isn't kept is emptied, since -1 stands for both.
pub spec fn Moves.is_carried_out(self, space: Space) -> Bool {
  space.roots.table.has_same_handles(@was.roots.table)
    and (every index: u32 {
      if @was.roots.is_held(index) {
        space.roots.target_of(index) == @of(@was.roots.target_of(index))
      }
    })
    and every at: Address {
      before = @was.word(at)
      after = space.word(@of(at))
      if @keeps(at) {
        if @was.is_slot(at) {
          after.offset == before.offset
            and after.is_weak == before.is_weak
            and after.target() == @of(before.target())
        } else {
          after == before
        }
      }
    }
}

// Rule 5, in part: a full collection keeps only what can be reached, so no dead cycle outlasts it.
pub spec fn Moves.is_thorough(self) -> Bool {
  not @was.blocks.are_all_taken() or every at: Address {
    if @keeps(at) { @was.is_reachable(@was.owner(at)) }
  }
}

// Rule 10, in part: nothing in the window is kept without a reason.
pub spec fn Moves.keeps_nothing_extra(self) -> Bool {
  every at: Address {
    if @keeps(at) and @is_inside(at) { @was.must_keep(@was.owner(at)) }
  }
}

// Rule 10: what's kept doesn't depend on weak slots or watches.
pub spec fn Moves.keeps_just_what_it_must(self) -> Bool {
  opaque

  every object: Address {
    if @was.is_object(object) { @keeps(object) == @was.must_keep(object) }
  }
}

// Whether these moves keep the rules, and lead to this space.
pub spec fn Moves.explains(self, space: Space) -> Bool {
  @is_good(space.blocks) and @is_carried_out(space) and @is_thorough() and @keeps_nothing_extra()
}

// Rules 9 and 11: each watch follows its object, or is emptied and gives notice if that isn't kept.
pub spec fn Moves.explains_watches(self, before: Watches, after: Watches) -> Bool {
  after.has_given_notice(before)
    and every index: u32 { after.target_of(index) == @of(before.target_of(index)) }
}

pub spec fn Moves.copies(self, at: Int) -> Bool { @keeps(at) and @of(at) != at }

pub spec fn Moves.words_copied(self) -> Int { range_list(0, max_words).count(at => @copies(at)) }

// Two words never go to the same place.
pub proof fn sources_are_unique(moves: Moves, blocks: Blocks) {
  require moves.keeps_order(blocks), moves.fills(blocks), blocks.is_ordered()
  claim every at: Address {
    if moves.keeps(at) {
      moves.of(at) < max_words and moves.source(moves.of(at)) == at
    }
  }
}

pub proof fn moved_objects_are_sound(moves: Moves, space: Space) {
  spec was = moves.was

  require was.blocks.is_ordered(), was.has_whole_objects(), was.has_no_dangling_references()
  require space.blocks.is_sound(), moves.is_good(space.blocks), moves.is_carried_out(space)

  claim space.has_whole_objects() and space.has_no_dangling_references()
  claim every at: Address {
    if moves.keeps(at) { space.is_slot(moves.of(at)) == was.is_slot(at) }
  }

  sources_are_unique(moves, space.blocks)
  prove every at: Address {
    if moves.keeps(at) {
      to = moves.of(at)
      space.owner(to) == moves.of(was.owner(at))
        and space.word(space.owner(to)) == was.word(was.owner(at))
        and space.is_object(space.owner(to))
        and space.is_slot(to) == was.is_slot(at)
    }
  }

  prove every at: Address {
    if space.blocks.is_used(at) {
      moves.keeps(moves.source(at)) and moves.of(moves.source(at)) == at
    }
  }

  prove every object: Address {
    every at: Address {
      if space.is_object(object) and object <= at < object + space.size_of(object) {
        space.owner(at) == object
          and space.blocks.is_used(at)
          and space.blocks.block_of(at) == space.blocks.block_of(object)
      }
    }
  } by {
    source = moves.source(object)
    prove was.is_object(source) and was.size_of(source) == space.size_of(object)
    prove moves.of(source + at - object) == at
  }

  prove every object: Address {
    if space.is_object(object) {
      object + space.size_of(object) <= space.blocks.top_of(space.blocks.block_of(object))
    }
  } by {
    source = moves.source(object)
    last = source + was.size_of(source) - 1
    prove was.is_object(source) and was.size_of(source) == space.size_of(object)
    prove was.blocks.block_of(last) == was.blocks.block_of(source) and was.owner(last) == source
  }

  prove space.has_whole_objects()
}

pub proof fn starting_over_keeps_all(moves: Moves, before: Space, after: Space) {
  require before.is_sound(),
    moves.explains(before),
    identical(after, Space { ..before, blocks: after.blocks })
  require after.blocks.is_sound(),
    after.blocks.has_same_orders(before.blocks),
    after.blocks.width() == before.blocks.width()
  require every block: BlockId { after.blocks.used_in(block) == before.blocks.used_in(block) }
  claim after.is_sound() and moves.explains(after)

  prove every at: Address { after.blocks.is_used(at) == before.blocks.is_used(at) }
  prove after.has_whole_objects()
  prove after.remembers_exactly()
  prove moves.keeps_order(after.blocks)
}

// Whether these moves start from this space, once this window has been taken from it.
pub spec fn Moves.starts_from(self, space: Space, window: [BlockId]) -> Bool {
  identical(@was, Space { ..space, blocks: @was.blocks })
    and @was.blocks.has_same_layout(space.blocks)
    and @was.blocks.is_window(window)
}

proof fn a_route_follows_its_object(moves: Moves, space: Space, route: Route) {
  spec was = moves.was

  require was.blocks.is_ordered(), was.has_sound_contents(), moves.explains(space)

  claim space.follow(route) == moves.of(was.follow(route))
  claim was.follow(route) == -1 or moves.keeps(was.follow(route))

  if route is :slot(start, index) {
    a_route_follows_its_object(moves, space, start)
    a_route_ends_at_an_object(was, start)
    object = was.follow(start)
    if object >= 0 {
      prove if 0 <= index < was.word(object).low {
        slot = object + 1 + index
        was.is_slot(slot) and moves.keeps(slot) and moves.of(slot) == moves.of(object) + 1 + index
      }
    }
  }
}

proof fn a_reason_keeps_its_object(moves: Moves, reason: Reason) {
  spec was = moves.was
  spec object = was.kept_by(reason)

  require was.blocks.is_ordered(),
    was.has_sound_contents(),
    moves.loses_nothing(),
    moves.leaves_outside_alone()

  claim object == -1 or (was.is_object(object) and moves.keeps(object))

  if reason is :slot(start, _) { a_reason_keeps_its_object(moves, start) }
}

pub proof fn weak_references_keep_nothing(moves: Moves, after: Space) {
  require moves.was.blocks.is_ordered(), moves.was.has_sound_contents(), moves.explains(after)
  claim moves.keeps_just_what_it_must()

  prove every reason: Reason {
    moves.was.kept_by(reason) == -1 or moves.keeps(moves.was.kept_by(reason))
  } by {
    a_reason_keeps_its_object(moves, reason)
  }

  prove every object: Address {
    if moves.was.is_object(object) and not moves.is_inside(object) { moves.was.must_keep(object) }
  } by {
    prove moves.was.kept_by(:outside(object)) == object
  }
}

pub proof fn a_survivor_keeps_its_bytes(moves: Moves, space: Space, object: Address) {
  spec was = moves.was

  require was.blocks.is_ordered(),
    was.has_sound_contents(),
    moves.explains(space),
    was.is_object(object),
    moves.keeps(object)

  claim space.word(moves.of(object)) == was.word(object)
  claim space.memory.bytes_of(moves.of(object)) == was.memory.bytes_of(object)

  prove every at in 1 + was.word(object).low..was.size_of(object) {
    was.owner(object + at) == object
      and moves.of(object + at) == moves.of(object) + at
      and space.word(moves.of(object) + at) == was.word(object + at)
  }

  same_words_same_bytes(was.memory, object, space.memory, moves.of(object))
}

// A full one also leaves nothing dead.
pub proof fn a_collection_keeps_routes(
  moves: Moves,
  before: Space,
  after: Space,
  window: [BlockId],
) {
  spec was = moves.was

  require moves.starts_from(before, window),
    was.has_sound_contents(),
    after.is_sound(),
    moves.explains(after)

  claim after.has_same_routes(before)
  claim if was.blocks.are_all_taken() { after.has_nothing_dead() }

  prove every route: Route {
    object = was.follow(route)
    after.follow(route) == moves.of(object)
      and (object == -1
        or (0 <= object < max_words
          and moves.keeps(object)
          and after.word(moves.of(object)) == was.word(object)
          and after.memory.bytes_of(moves.of(object)) == was.memory.bytes_of(object)))
  } by {
    a_route_follows_its_object(moves, after, route)
    a_route_ends_at_an_object(was, route)
    if was.follow(route) >= 0 { a_survivor_keeps_its_bytes(moves, after, was.follow(route)) }
  }

  prove every first: Address {
    every second: Address {
      if moves.keeps(first) and moves.keeps(second) {
        after.blocks.is_older(moves.of(first), moves.of(second))
          == before.blocks.is_older(first, second)
      }
    }
  }

  prove every object: Address {
    if was.blocks.are_all_taken() and after.is_object(object) { after.is_reachable(object) }
  }
}
