// What a program sees of a duplicate, and of the rest of the heap after the call.

part of views

// Whether the object that's now at `after` is the one that was at `before`. It has the same header
// and bytes, and just the references that found that one find it.
pub spec fn View.is_same_object(self, after: Int, was: View, before: Int) -> Bool {
  @space.word(after) == was.space.word(before)
    and @space.memory.bytes_of(after) == was.space.memory.bytes_of(before)
    and every trail: Trail {
      if @gets_to_last(trail) { (@follow(trail) == after) == (was.follow(trail) == before) }
    }
}

// Whether a slot refers to what another did, and in the same way. A weak one may be empty instead,
// but only if no way to its object is left.
pub spec fn View.has_same_reference(self, slot: Int, was: View, other: Int) -> Bool {
  after = @space.word(slot)
  before = was.space.word(other)
  if after.target() >= 0 {
    before.target() >= 0
      and after.is_weak == before.is_weak
      and @is_same_object(after.target(), was, before.target())
  } else {
    before.target() < 0
      or (before.is_weak and every trail: Trail {
        if was.follow(trail) == before.target() { @follow(trail) < 0 }
      })
  }
}

// Rule 12, in part. Slots that met at one object still do, and no others, even if it's dead.
pub spec fn View.is_duplicate(self, made: Int, was: View, original: Int) -> Bool {
  opaque

  count = was.space.word(original).low
  @space.word(made).shape() == was.space.word(original).shape()
    and @space.memory.bytes_of(made) == was.space.memory.bytes_of(original)
    and (every index in 0..count {
      @has_same_reference(made + 1 + index, was, original + 1 + index)
    })
    and every first in 0..count {
      every second in 0..count {
        @target(made, first) < 0
          or (@target(made, first) == @target(made, second))
            == (was.target(original, first) == was.target(original, second))
      }
    }
}

pub spec fn View.target(self, object: Int, index: Int) -> Int {
  @space.word(object + 1 + index).target()
}

// Whether an object is the youngest, and nothing refers to it.
pub spec fn View.is_new(self, object: Int) -> Bool {
  @space.is_object(object) and @space.is_youngest(object) and @is_unreferenced(object)
}

// Whether `plain` is `linked` without some of its roots and watches. One object that nothing refers
// to may also have been filled in, unless `made` is -1.
spec fn is_part_of(plain: View, linked: View, made: Int) -> Bool {
  linked.is_sound()
    and plain.has_some_handles_of(linked)
    and plain.space.is_same_but_for_object(linked.space, made)
    and (made == -1 or (linked.space.is_object(made) and linked.is_unreferenced(made)))
}

spec fn start_of(trail: Trail) -> Trail {
  if trail is :slot(start, _) { start_of(start) } else { trail }
}

spec fn root_of(route: Route) -> u32 {
  match route {
    :root(index) => index
    :slot(start, _) => root_of(start)
  }
}

spec fn has_start(view: View, trail: Trail) -> Bool {
  match start_of(trail) {
    :root(index) => view.space.roots.is_held(index)
    :watch(index) => view.watches.is_held(index)
    :slot(_, _) => false
  }
}

spec fn has_trail_of(plain: View, linked: View, trail: Trail) -> Bool {
  plain.follow(trail) == (if has_start(plain, trail) { linked.follow(trail) } else { -1 })
    and plain.finds_same_or_nothing(linked, trail)
}

proof fn a_part_has_a_trail(plain: View, linked: View, made: Int, trail: Trail) {
  require is_part_of(plain, linked, made)
  claim has_trail_of(plain, linked, trail)
  claim made == -1 or linked.follow(trail) != made

  if trail is :slot(start, _) {
    a_part_has_a_trail(plain, linked, made, start)
    a_trail_ends_at_an_object(linked, start)
    if linked.follow(start) >= 0 {
      words_of(linked.space, linked.follow(start))
      another_object_is_untouched(linked.space, plain.space, made, linked.follow(start))
    }
  }

  if linked.follow(trail) >= 0 {
    another_object_is_untouched(linked.space, plain.space, made, linked.follow(trail))
  }
}

spec fn has_route_of(plain: View, linked: View, route: Route) -> Bool {
  found = linked.space.follow(route)
  plain.space.follow(route) == (if plain.space.roots.is_held(root_of(route)) { found } else { -1 })
    and (found < 0
      or (plain.space.word(found) == linked.space.word(found)
        and plain.space.memory.bytes_of(found) == linked.space.memory.bytes_of(found)))
}

proof fn a_part_has_a_route(plain: View, linked: View, made: Int, route: Route) {
  require is_part_of(plain, linked, made)
  claim has_route_of(plain, linked, route)
  claim made == -1 or linked.space.follow(route) != made

  if route is :slot(start, _) {
    a_part_has_a_route(plain, linked, made, start)
    a_route_ends_at_an_object(linked.space, start)
    if linked.space.follow(start) >= 0 {
      words_of(linked.space, linked.space.follow(start))
      another_object_is_untouched(linked.space, plain.space, made, linked.space.follow(start))
    }
  }

  if linked.space.follow(route) >= 0 {
    another_object_is_untouched(linked.space, plain.space, made, linked.space.follow(route))
  }
}

// A call goes from `was` to `now`. Its allocation goes from `before` to `after`, which both have
// the call's own roots and watches, if it needs any.
pub spec data Stages { was: View, before: View, after: View, now: View, made: Int }

// Whether they fit together like that. `made` is -1 if the allocation was refused.
pub spec fn Stages.is_true(self) -> Bool {
  @was.watches.is_sound(@was.space.blocks.width())
    and @now.watches.is_sound(@now.space.blocks.width())
    and is_part_of(@was, @before, -1)
    and is_part_of(@now, @after, @made)
    and @after.is_unharmed_since(@before)
    and every index: u32 {
      @now.space.roots.is_held(index) == @was.space.roots.is_held(index)
        and @now.watches.is_held(index) == @was.watches.is_held(index)
    }
}

pub proof fn a_call_does_no_harm(stages: Stages) {
  spec was = stages.was
  spec before = stages.before
  spec after = stages.after
  spec now = stages.now

  require stages.is_true()

  claim now.is_unharmed_since(was)

  prove every trail: Trail {
    has_trail_of(was, before, trail) and has_trail_of(now, after, trail)
  } by {
    a_part_has_a_trail(was, before, -1, trail)
    a_part_has_a_trail(now, after, stages.made, trail)
  }

  prove now.has_same_trails(was)
  prove every route: Route {
    has_route_of(was, before, route) and has_route_of(now, after, route)
  } by {
    a_part_has_a_route(was, before, -1, route)
    a_part_has_a_route(now, after, stages.made, route)
  }

  prove now.space.has_same_routes(was.space)
}

// A slot has the same reference as another had, if each agrees with one root or watch.
pub proof fn a_handle_carries_a_reference(stages: Stages, handle: Trail, slot: Int, other: Int) {
  spec was = stages.was
  spec now = stages.now

  require stages.is_true(), handle is not :slot(_, _)
  require was.space.word(other).target() == stages.before.follow(handle)
  require now.space.word(slot).target() == stages.after.follow(handle)
  require was.space.word(other).is_weak == (handle is :watch(_))
  require now.space.word(slot).is_weak == (handle is :watch(_))

  claim now.has_same_reference(slot, was, other)

  prove every trail: Trail {
    has_trail_of(was, stages.before, trail) and has_trail_of(now, stages.after, trail)
  } by {
    a_part_has_a_trail(was, stages.before, -1, trail)
    a_part_has_a_trail(now, stages.after, stages.made, trail)
  }

  a_part_has_a_trail(now, stages.after, stages.made, handle)
  prove stages.after.finds_same_or_nothing(stages.before, handle)
  found = stages.after.follow(handle)
  if found >= 0 {
    a_trail_ends_at_an_object(stages.after, handle)
    another_object_is_untouched(stages.before.space, was.space, -1, stages.before.follow(handle))
    another_object_is_untouched(stages.after.space, now.space, stages.made, found)
  }
}

// With no collection, the duplicate's slots have the very addresses that the original's had.
pub proof fn a_copy_is_a_duplicate(
  was: View,
  grown: View,
  now: View,
  original: Address,
  made: Address,
) {
  require has_grown(was, grown, made),
    was.space.is_object(original),
    grown.is_sound(),
    grown.is_new(made)
  require grown.is_unharmed_since(was)
  require identical(now.space.roots, was.space.roots), identical(now.watches, was.watches)
  require now.space.is_sound(), now.space.is_same_but_for_object(grown.space, made)
  require now.space.has_same_contents(made, grown.space, original)
  claim now.is_sound() and now.is_unharmed_since(was)
  claim now.is_new(made) and now.is_duplicate(made, was, original)

  a_call_does_no_harm(Stages { was, before: was, after: grown, now, made })
  words_of(was.space, original)
  prove every index in 0..was.space.word(original).low {
    was.space.is_slot(original + 1 + index)
      and now.target(made, index) == was.target(original, index)
  }

  a_filled_object_is_new(grown, now, made)
  prove every trail: Trail { now.follow(trail) == was.follow(trail) } by {
    growing_keeps_a_trail(was, grown, made, trail)
    a_part_has_a_trail(grown, grown, made, trail)
    a_part_has_a_trail(now, grown, made, trail)
  }

  prove every object: Address {
    if was.space.is_object(object) {
      now.space.word(object) == was.space.word(object)
        and now.space.memory.bytes_of(object) == was.space.memory.bytes_of(object)
        and grown.space.memory.bytes_of(object) == was.space.memory.bytes_of(object)
    }
  } by {
    words_of(was.space, object)
    same_words_same_bytes(was.space.memory, object, grown.space.memory, object)
    another_object_is_untouched(grown.space, now.space, made, object)
  }
}

// Filling in a new object leaves it the youngest, and makes nothing refer to it.
pub proof fn a_filled_object_is_new(blank: View, now: View, made: Int) {
  require is_part_of(now, blank, made), now.is_sound(), blank.is_new(made)
  require every index in 0..blank.space.word(made).low { now.target(made, index) != made }

  claim now.is_new(made)

  words_of(blank.space, made)
  prove every at: Address { now.space.is_slot(at) == blank.space.is_slot(at) }
}

proof fn a_route_is_not_needed(plain: View, linked: View, route: Route) {
  require identical(plain.space.memory, linked.space.memory)
  require every index: u32 {
    if linked.space.roots.is_held(index) {
      plain.space.is_reachable(linked.space.roots.target_of(index))
    }
  }

  claim linked.space.follow(route) < 0 or plain.space.is_reachable(linked.space.follow(route))

  if route is :slot(start, index) {
    a_route_is_not_needed(plain, linked, start)
    if linked.space.follow(route) >= 0 {
      a_slot_reaches(plain.space, linked.space.follow(start), index)
    }
  }
}

// Rule 5: letting go of roots kills nothing, if their objects can still be reached.
pub proof fn nothing_has_died(plain: View, linked: View) {
  require identical(plain.space.memory, linked.space.memory),
    identical(plain.space.blocks, linked.space.blocks),
    linked.space.has_nothing_dead()
  require every index: u32 {
    if linked.space.roots.is_held(index) {
      plain.space.is_reachable(linked.space.roots.target_of(index))
    }
  }

  claim plain.space.has_nothing_dead()

  prove every route: Route {
    linked.space.follow(route) < 0 or plain.space.is_reachable(linked.space.follow(route))
  } by {
    a_route_is_not_needed(plain, linked, route)
  }
}
