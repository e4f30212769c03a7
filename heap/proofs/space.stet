// What it means for a space to be sound.

part of space

pub spec fn Space.word(self, at: Int) -> Word { @memory.word(at) }

// Whether an object starts here. It may be dead, but it hasn't been collected.
pub spec fn Space.is_object(self, at: Int) -> Bool { @blocks.is_used(at) and @word(at).offset == 0 }

// The object that a word is part of.
pub spec fn Space.owner(self, at: Int) -> Int { at - @word(at).offset }

// An object's size in words.
pub spec fn Space.size_of(self, object: Int) -> Int {
  1 + @word(object).low + (@word(object).high + 7) / 8
}

pub spec fn Space.is_slot(self, at: Int) -> Bool {
  @blocks.is_used(at) and 1 <= @word(at).offset <= @word(@owner(at)).low
}

// Each word that's in use belongs to one object, all of which is in the same block.
pub spec fn Space.has_whole_objects(self) -> Bool {
  opaque

  (every at: Address {
    if @blocks.is_used(at) {
      @is_object(@owner(at))
        and 0 <= @word(at).offset < @size_of(@owner(at))
        and @blocks.block_of(@owner(at)) == @blocks.block_of(at)
    }
  })
    and (every object: Address {
      if @is_object(object) {
        object + @size_of(object) <= @blocks.top_of(@blocks.block_of(object))
      }
    })
    and every object: Address {
      every at: Address {
        if @is_object(object) and object <= at < object + @size_of(object) { @owner(at) == object }
      }
    }
}

// Each root, and each slot that isn't empty, refers to an object.
pub spec fn Space.has_no_dangling_references(self) -> Bool {
  (every index: u32 {
    if @roots.is_held(index) { @is_object(@roots.target_of(index)) }
  })
    and every at: Address {
      if @is_slot(at) and @word(at).target() >= 0 { @is_object(@word(at).target()) }
    }
}

// Rule 4: a word is remembered exactly when it's a slot whose target will be collected before it.
pub spec fn Space.remembers_exactly(self) -> Bool {
  opaque

  @remembered.is_true(@memory, @blocks.width()) and every at: Address {
    @remembered.has(@blocks.width(), at, @word(at))
      == (@is_slot(at) and must_remember(@blocks, at, @word(at)))
  }
}

// What holds even while a window has been taken out of the age order.
pub spec fn Space.has_sound_contents(self) -> Bool {
  @roots.is_sound(@blocks.width())
    and @has_whole_objects()
    and @has_no_dangling_references()
    and @remembers_exactly()
}

pub spec fn Space.is_sound(self) -> Bool { @blocks.is_sound() and @has_sound_contents() }

// A way to keep an object alive: from a root, and then through ordinary slots.
pub spec type Route = root(u32) | slot(Route, Int)

// The object at the end of a route, or -1 if there's none.
pub spec fn Space.follow(self, route: Route) -> Int {
  match route {
    :root(index) => if @roots.is_held(index) { @roots.target_of(index) } else { -1 }
    :slot(start, index) => {
      object = @follow(start)
      if object >= 0 and 0 <= index < @word(object).low {
        @word(object + 1 + index).ordinary_target()
      } else {
        -1
      }
    }
  }
}

pub spec fn Space.is_reachable(self, object: Int) -> Bool {
  opaque

  object >= 0 and any route: Route { @follow(route) == object }
}

// A reason for a window to keep an object. It's like a route, but may also start at any object
// that's outside the window.
pub spec type Reason = root(u32) | outside(Int) | slot(Reason, Int)

// The object that a reason is for, or -1 if there's none.
pub spec fn Space.kept_by(self, reason: Reason) -> Int {
  match reason {
    :root(index) => if @roots.is_held(index) { @roots.target_of(index) } else { -1 }
    :outside(at) => if @is_object(at) and not @blocks.is_taken(@blocks.block_of(at)) {
      at
    } else {
      -1
    }
    :slot(start, index) => {
      object = @kept_by(start)
      if object >= 0 and 0 <= index < @word(object).low {
        @word(object + 1 + index).ordinary_target()
      } else {
        -1
      }
    }
  }
}

// Rule 10: this looks at no watch, and can't tell a weak slot from an empty one.
pub spec fn Space.must_keep(self, object: Int) -> Bool {
  opaque

  object >= 0 and any reason: Reason { @kept_by(reason) == object }
}

pub spec fn Space.has_nothing_dead(self) -> Bool {
  every object: Address {
    if @is_object(object) { @is_reachable(object) }
  }
}

// Rules 1 and 2: each route that led to an object still does, and no other. It finds the same
// number of slots and the same bytes, and no two objects have changed places in the age order. So
// two routes that led to one object still do.
pub spec fn Space.has_same_routes(self, was: Space) -> Bool {
  opaque

  (every route: Route {
    before = was.follow(route)
    after = @follow(route)
    if before < 0 {
      after < 0
    } else {
      after >= 0
        and @word(after) == was.word(before)
        and @memory.bytes_of(after) == was.memory.bytes_of(before)
    }
  })
    and every first: Route {
      every second: Route {
        if was.follow(first) >= 0 and was.follow(second) >= 0 {
          @blocks.is_older(@follow(first), @follow(second))
            == was.blocks.is_older(was.follow(first), was.follow(second))
        }
      }
    }
}

pub spec fn Space.is_youngest(self, object: Int) -> Bool {
  every other: Address {
    if @is_object(other) and other != object { @blocks.is_older(other, object) }
  }
}

// Whether an object has this shape, and nothing but zeros after its header.
pub spec fn Space.is_blank(self, object: Int, shape: Shape) -> Bool {
  @is_object(object)
    and @word(object)
      == Word { ..@word(object), low: shape.slot_count, high: shape.byte_count, offset: 0 }
    and every at in object + 1..object + @size_of(object) {
      @word(at) == Word { ..@word(at), low: 0, high: 0, offset: at - object }
    }
}

// Whether one object has been added at the young end, and the rest are as they were.
pub spec fn Space.has_grown_from(self, was: Space, object: Int) -> Bool {
  @blocks.has_grown_from(was.blocks, object, object + @size_of(object)) and every at: Address {
    if was.blocks.is_used(at) { @word(at) == was.word(at) }
  }
}

// Whether a memory is as large as this space's, and the same in each word that's part of an object.
spec fn Space.has_objects_in(self, memory: Memory) -> Bool {
  memory.size() == @memory.size() and every at: Address {
    if @blocks.is_used(at) { memory.word(at) == @word(at) }
  }
}

// Whether two spaces differ only in the words that no object takes, and in the generation that the
// next root will get.
pub spec fn Space.is_snapshot_of(self, other: Space) -> Bool {
  identical(self, Space { ..other, memory: @memory, roots: @roots })
    and other.has_objects_in(@memory)
    and @roots.table.is_fork_of(other.roots.table)
}

// Whether nothing that a program could read has changed, except in one word.
pub spec fn Space.is_same_but_for(self, was: Space, changed: Int) -> Bool {
  every at: Address {
    @word(at).offset == was.word(at).offset
      and (at == changed
        or (@word(at).low == was.word(at).low
          and @word(at).is_weak == was.word(at).is_weak
          and (was.is_slot(at) or @word(at).high == was.word(at).high)))
  }
}

// The same, except in one object's slots and bytes.
pub spec fn Space.is_same_but_for_object(self, was: Space, object: Int) -> Bool {
  identical(@blocks, was.blocks) and every at: Address {
    @word(at).offset == was.word(at).offset
      and (object < at < object + was.size_of(object)
        or (@word(at).low == was.word(at).low
          and @word(at).is_weak == was.word(at).is_weak
          and (was.is_slot(at) or @word(at).high == was.word(at).high)))
  }
}

// Whether a slot has the target that another had, and is as weak unless it's empty.
pub spec fn Space.has_same_slot(self, slot: Int, was: Space, other: Int) -> Bool {
  @word(slot).target() == was.word(other).target()
    and (@word(slot).target() < 0 or @word(slot).is_weak == was.word(other).is_weak)
}

// Whether an object has the shape, the bytes and the slots that another had.
pub spec fn Space.has_same_contents(self, object: Int, was: Space, other: Int) -> Bool {
  @word(object).shape() == was.word(other).shape()
    and @memory.bytes_of(object) == was.memory.bytes_of(other)
    and every index in 0..was.word(other).low {
      @has_same_slot(object + 1 + index, was, other + 1 + index)
    }
}

// Whether two spaces have objects at the same addresses, with the same bytes and slots.
pub spec fn Space.has_same_objects(self, other: Space) -> Bool {
  every at: Address {
    @is_object(at) == other.is_object(at)
      and (not @is_object(at) or @has_same_contents(at, other, at))
  }
}

proof fn unused_words_mean_nothing(was: Space, now: Space) {
  require was.is_sound(), now.is_snapshot_of(was)
  claim now.is_sound() and now.has_same_objects(was)

  prove every at: Address {
    if was.is_object(at) { now.has_same_contents(at, was, at) }
  } by {
    if was.is_object(at) {
      words_of(was, at)
      same_words_same_bytes(was.memory, at, now.memory, at)
    }
  }

  prove now.has_whole_objects()
  prove every at: Address { now.is_slot(at) == was.is_slot(at) }
  prove now.remembers_exactly()
}

pub proof fn another_object_is_untouched(was: Space, now: Space, changed: Int, object: Int) {
  require was.is_sound(), now.is_same_but_for_object(was, changed)
  require changed < 0 or was.is_object(changed), was.is_object(object), object != changed
  claim now.word(object) == was.word(object) and now.has_same_contents(object, was, object)
  claim every at in object..object + was.size_of(object) {
    now.word(at).is_weak == was.word(at).is_weak
  }

  words_of(was, object)
  if changed >= 0 { words_of(was, changed) }
  same_words_same_bytes(was.memory, object, now.memory, object)
}

proof fn new_object_is_sound(was: Space, now: Space, object: Address, shape: Shape) {
  require was.is_sound(), now.blocks.is_sound(), now.blocks.width() == was.blocks.width()
  require identical(now.roots, was.roots), identical(now.remembered, was.remembered)
  require now.is_blank(object, shape), now.has_grown_from(was, object)
  claim now.is_sound()

  end = object + now.size_of(object)
  prove now.blocks.is_used(end - 1) and now.blocks.block_of(end - 1) == now.blocks.block_of(object)
  prove every at: Address {
    last = at + was.size_of(at) - 1
    if was.is_object(at) {
      was.blocks.block_of(last) == was.blocks.block_of(at)
        and was.blocks.is_used(last)
        and now.blocks.is_used(last)
    }
  }

  prove now.has_whole_objects()
  prove every at: Address {
    if was.blocks.is_used(at) { now.is_slot(at) == was.is_slot(at) }
  }

  prove now.has_no_dangling_references()
  prove every block: BlockId {
    every slot in was.remembered.list(block) { was.is_slot(slot) }
  }

  prove now.remembers_exactly()
}

proof fn a_write_keeps_objects(was: Space, now: Space, slot: Address) {
  require was.has_whole_objects(), was.is_slot(slot), identical(now.blocks, was.blocks)
  require now.is_same_but_for(was, slot)
  claim now.has_whole_objects()
  claim every at: Address { now.is_slot(at) == was.is_slot(at) }

  prove every at: Address {
    if was.is_object(at) { now.word(at) == was.word(at) }
  }
}

pub proof fn a_root_reaches(space: Space, index: u32) {
  require space.roots.is_held(index), space.has_no_dangling_references()
  claim space.is_reachable(space.roots.target_of(index))
  claim space.must_keep(space.roots.target_of(index))

  prove space.kept_by(:root(index)) == space.roots.target_of(index)
  prove space.follow(:root(index)) == space.roots.target_of(index)
}

pub proof fn a_slot_reaches(space: Space, object: Int, index: Int) {
  require space.is_reachable(object),
    0 <= index < space.word(object).low,
    space.word(object + 1 + index).ordinary_target() >= 0
  claim space.is_reachable(space.word(object + 1 + index).ordinary_target())

  prove every route: Route {
    if space.follow(route) == object {
      space.is_reachable(space.word(object + 1 + index).ordinary_target())
    }
  } by {
    prove space.follow(:slot(route, index)) == space.word(object + 1 + index).ordinary_target()
  }
}

pub proof fn a_slot_keeps(space: Space, object: Int, index: Int) {
  spec target = space.word(object + 1 + index).ordinary_target()

  require space.must_keep(object), 0 <= index < space.word(object).low, target >= 0

  claim space.must_keep(target)

  prove every reason: Reason {
    if space.kept_by(reason) == object { space.must_keep(target) }
  } by {
    prove space.kept_by(:slot(reason, index)) == target
  }
}

pub proof fn a_slot_outside_keeps(space: Space, slot: Address) {
  spec target = space.word(slot).ordinary_target()
  spec owner = space.owner(slot)

  require space.has_whole_objects(), space.is_slot(slot), target >= 0
  require not space.blocks.is_taken(space.blocks.block_of(slot))

  claim space.must_keep(target)

  prove space.kept_by(:outside(owner)) == owner
  a_slot_keeps(space, owner, slot - owner - 1)
}

// Rule 4: each slot outside the window that refers into it is in the list of its target's block.
pub proof fn window_references_are_remembered(space: Space, window: [BlockId]) {
  require space.blocks.is_window(window), space.has_sound_contents()
  claim every at: Address {
    word = space.word(at)
    if space.is_slot(at)
        and word.target() >= 0
        and not space.blocks.is_taken(space.blocks.block_of(at))
        and space.blocks.is_taken(space.blocks.block_of(word.target())) {
      space.remembered.has(space.blocks.width(), at, word)
    }
  }
}

pub proof fn a_route_ends_at_an_object(space: Space, route: Route) {
  require space.blocks.is_ordered(), space.has_whole_objects(), space.has_no_dangling_references()
  claim space.follow(route) == -1
    or (space.follow(route) < max_words and space.is_object(space.follow(route)))

  if route is :slot(start, _) { a_route_ends_at_an_object(space, start) }
}

pub proof fn words_of(space: Space, object: Int) {
  require space.blocks.is_ordered(), space.has_whole_objects(), space.is_object(object)
  claim object + space.size_of(object) <= max_words
  claim every at in object..object + space.size_of(object) {
    space.blocks.is_used(at)
      and space.owner(at) == object
      and space.blocks.block_of(at) == space.blocks.block_of(object)
  }
}

proof fn growing_keeps_a_route(was: Space, now: Space, object: Address, route: Route) {
  require was.is_sound(), now.has_grown_from(was, object), identical(now.roots, was.roots)
  claim now.follow(route) == was.follow(route)

  if route is :slot(start, _) {
    growing_keeps_a_route(was, now, object, start)
    a_route_ends_at_an_object(was, start)
  }
}

proof fn growing_keeps_routes(was: Space, now: Space, object: Address) {
  require was.is_sound(),
    now.has_grown_from(was, object),
    identical(now.roots, was.roots),
    now.blocks.width() == was.blocks.width()
  claim now.has_same_routes(was)

  prove every route: Route {
    at = was.follow(route)
    now.follow(route) == at
      and (at < 0
        or (at < max_words
          and was.is_object(at)
          and now.memory.bytes_of(at) == was.memory.bytes_of(at)))
  } by {
    growing_keeps_a_route(was, now, object, route)
    a_route_ends_at_an_object(was, route)
    if was.follow(route) >= 0 {
      words_of(was, was.follow(route))
      same_words_same_bytes(was.memory, was.follow(route), now.memory, was.follow(route))
    }
  }
}

pub proof fn taking_keeps_contents(before: Space, after: Space) {
  require before.has_sound_contents(),
    identical(after, Space { ..before, blocks: after.blocks }),
    after.blocks.has_same_layout(before.blocks)
  claim after.has_sound_contents()
}

pub proof fn only_roots_changed(was: Space, now: Space) {
  require was.is_sound(), identical(now, Space { ..was, roots: now.roots })
  require now.roots.is_sound(was.blocks.width())
  require every index: u32 {
    if now.roots.is_held(index) { was.is_object(now.roots.target_of(index)) }
  }

  claim now.is_sound()
}

// Objects follow one another with no gaps.
pub proof fn next_object(space: Space, object: Int) {
  spec next = object + space.size_of(object)

  require space.blocks.is_ordered(), space.has_whole_objects(), space.is_object(object)

  claim next >= space.blocks.top_of(space.blocks.block_of(object)) or space.is_object(next)
}

pub proof fn only_bytes_changed(was: Space, now: Space, object: Address) {
  require was.is_sound(), was.is_object(object), identical(now, Space { ..was, memory: now.memory })
  require now.memory.is_same_outside(
    was.memory,
    object + 1 + was.word(object).low,
    object + was.size_of(object),
  )
  require every at: Address { now.word(at).offset == was.word(at).offset }
  claim now.is_sound()

  words_of(was, object)
  prove every at: Address {
    if was.is_object(at) or was.is_slot(at) { now.word(at) == was.word(at) }
  }

  prove now.has_whole_objects()
  prove every at: Address { now.is_slot(at) == was.is_slot(at) }
  prove every block: BlockId {
    every slot in was.remembered.list(block) { was.is_slot(slot) }
  }

  prove now.remembers_exactly()
}
