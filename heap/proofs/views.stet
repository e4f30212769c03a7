// What a program sees of a heap, across any number of collections and allocations.
// This is only for claims, and none of it runs.

part duplicates

import ../blocks { BlockId }
import ../memory { Address, max_words, same_words_same_bytes }
import ../space {
  Route, Space, a_route_ends_at_an_object, a_slot_reaches, another_object_is_untouched, words_of,
}
import ../watches { Watches }
import ./moves { Moves, a_survivor_keeps_its_bytes, sources_are_unique }

pub spec data View { space: Space, watches: Watches }

// Whether the watches are listed properly, and each that isn't empty has one of these objects.
pub spec fn are_watching(watches: Watches, space: Space) -> Bool {
  watches.is_sound(space.blocks.width()) and every index: u32 {
    if watches.target_of(index) >= 0 { space.is_object(watches.target_of(index)) }
  }
}

pub spec fn View.is_sound(self) -> Bool { @space.is_sound() and are_watching(@watches, @space) }

// Whether each of its roots and watches is the same in the other, which may have more.
pub spec fn View.has_some_handles_of(self, other: View) -> Bool {
  @space.roots.table.is_part_of(other.space.roots.table) and @watches.is_part_of(other.watches)
}

// Whether no root, watch or slot refers to an object.
pub spec fn View.is_unreferenced(self, object: Int) -> Bool {
  opaque

  (every index: u32 {
    (not @space.roots.is_held(index) or @space.roots.target_of(index) != object)
      and @watches.target_of(index) != object
  })
    and every at: Address {
      if @space.is_slot(at) { @space.word(at).target() != object }
    }
}

// Any way for a program to get to an object: from a root or a watch, and then through slots of
// either kind.
pub spec type Trail = root(u32) | watch(u32) | slot(Trail, Int)

// The object at the end of a trail, or -1 if there's none.
pub spec fn View.follow(self, trail: Trail) -> Int {
  match trail {
    :root(index) => if @space.roots.is_held(index) { @space.roots.target_of(index) } else { -1 }
    :watch(index) => @watches.target_of(index)
    :slot(start, index) => {
      object = @follow(start)
      if object >= 0 and 0 <= index < @space.word(object).low {
        @space.word(object + 1 + index).target()
      } else {
        -1
      }
    }
  }
}

// Whether a trail gets as far as its last reference, though that may be empty.
pub spec fn View.gets_to_last(self, trail: Trail) -> Bool {
  trail is not :slot(start, _) or @follow(start) >= 0
}

pub spec fn View.ends_with_weak_slot(self, trail: Trail) -> Bool {
  trail is :slot(start, index) and @space.word(@follow(start) + 1 + index).is_weak
}

// Whether a trail finds nothing, or else the same header and bytes as it did, in the same way.
pub spec fn View.finds_same_or_nothing(self, was: View, trail: Trail) -> Bool {
  before = was.follow(trail)
  after = @follow(trail)
  after < 0
    or (before >= 0
      and @space.word(after) == was.space.word(before)
      and @space.memory.bytes_of(after) == was.space.memory.bytes_of(before)
      and @ends_with_weak_slot(trail) == was.ends_with_weak_slot(trail))
}

// Rule 9: while there's any trail to an object, just the references that found it before do now.
pub spec fn View.has_same_trails(self, was: View) -> Bool {
  opaque

  (every trail: Trail { @finds_same_or_nothing(was, trail) }) and every first: Trail {
    every second: Trail {
      if @follow(first) >= 0 and @gets_to_last(second) {
        (@follow(second) == @follow(first)) == (was.follow(second) == was.follow(first))
      }
    }
  }
}

// What each collection and allocation promises, whether or not it makes a duplicate or is refused.
pub spec fn View.is_unharmed_since(self, was: View) -> Bool {
  opaque

  @space.has_same_routes(was.space)
    and @has_same_trails(was)
    and @space.roots.table.has_same_handles(was.space.roots.table)
    and @watches.has_given_notice(was.watches)
}

pub proof fn unharmed_in_turn(first: View, second: View, third: View) {
  about second.is_unharmed_since(first), third.is_unharmed_since(second)
  claim if second.is_unharmed_since(first) and third.is_unharmed_since(second) {
    third.is_unharmed_since(first)
  }
}

proof fn a_trail_ends_at_an_object(view: View, trail: Trail) {
  spec object = view.follow(trail)

  require view.is_sound()

  claim object == -1 or (object < max_words and view.space.is_object(object))

  if trail is :slot(start, _) { a_trail_ends_at_an_object(view, start) }
}

spec fn has_grown(was: View, now: View, object: Int) -> Bool {
  was.is_sound()
    and now.space.has_grown_from(was.space, object)
    and identical(now.space.roots, was.space.roots)
    and identical(now.watches, was.watches)
}

proof fn growing_keeps_a_trail(was: View, now: View, object: Address, trail: Trail) {
  require has_grown(was, now, object)
  claim now.follow(trail) == was.follow(trail) and now.finds_same_or_nothing(was, trail)

  if trail is :slot(start, _) {
    growing_keeps_a_trail(was, now, object, start)
    a_trail_ends_at_an_object(was, start)
    if was.follow(start) >= 0 { words_of(was.space, was.follow(start)) }
  }

  found = was.follow(trail)
  a_trail_ends_at_an_object(was, trail)
  if found >= 0 {
    words_of(was.space, found)
    same_words_same_bytes(was.space.memory, found, now.space.memory, found)
  }
}

pub proof fn growing_does_no_harm(was: View, now: View, object: Address) {
  require has_grown(was, now, object), now.space.has_same_routes(was.space)
  claim now.is_unharmed_since(was)

  prove every trail: Trail {
    now.follow(trail) == was.follow(trail) and now.finds_same_or_nothing(was, trail)
  } by {
    growing_keeps_a_trail(was, now, object, trail)
  }
}

spec fn has_moved(was: View, now: View, moves: Moves, window: [BlockId]) -> Bool {
  was.is_sound()
    and moves.starts_from(was.space, window)
    and moves.was.has_sound_contents()
    and moves.explains(now.space)
    and moves.explains_watches(was.watches, now.watches)
}

spec fn follows_moves(was: View, now: View, moves: Moves, trail: Trail) -> Bool {
  now.follow(trail) == (if now.gets_to_last(trail) { moves.of(was.follow(trail)) } else { -1 })
    and now.finds_same_or_nothing(was, trail)
}

proof fn a_trail_follows_its_object(
  was: View,
  now: View,
  moves: Moves,
  window: [BlockId],
  trail: Trail,
) {
  require has_moved(was, now, moves, window)
  claim follows_moves(was, now, moves, trail)

  if trail is :slot(start, index) {
    a_trail_follows_its_object(was, now, moves, window, start)
    a_trail_ends_at_an_object(was, start)
    object = was.follow(start)
    prove if moves.keeps(object) and 0 <= index < moves.was.word(object).low {
      slot = object + 1 + index
      moves.was.is_slot(slot)
        and moves.keeps(slot)
        and moves.of(slot) == moves.of(object) + 1 + index
    }
  }

  if moves.keeps(was.follow(trail)) {
    a_survivor_keeps_its_bytes(moves, now.space, was.follow(trail))
  }
}

pub proof fn a_collection_does_no_harm(was: View, now: View, moves: Moves, window: [BlockId]) {
  require has_moved(was, now, moves, window), now.space.is_sound()
  require now.space.has_same_routes(was.space)
  claim now.is_unharmed_since(was)

  sources_are_unique(moves, now.space.blocks)
  prove every trail: Trail { follows_moves(was, now, moves, trail) } by {
    a_trail_follows_its_object(was, now, moves, window, trail)
  }
}
