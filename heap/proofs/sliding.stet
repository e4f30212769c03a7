// What holds while a window's survivors are moved, and the references to them are corrected.

part of collector

// How far the work has got. It's done with the window's blocks that are older than `place`. In the
// block that has that place, it has forwarded so many remembered slots, or -1 if it hasn't yet
// taken their list. It has moved the words before `moved`, and corrected the slots before
// `corrected`.
spec data Progress { place: Int, forwarded: Int, moved: Int, corrected: Int }

spec fn Progress.starting(was: Blocks, window: [BlockId], done: Int) -> Progress {
  place = if window.get(done) is some(block) { was.place(block) } else { 1 << 64 }
  Progress { place, forwarded: -1, moved: 0, corrected: 0 }
}

spec fn Progress.forwarding(was: Blocks, block: Int, forwarded: Int) -> Progress {
  Progress { place: was.place(block), forwarded, moved: 0, corrected: 0 }
}

spec fn Progress.moving(was: Blocks, block: Int, moved: Int, corrected: Int) -> Progress {
  Progress { place: was.place(block), forwarded: 1 << 32, moved, corrected }
}

spec fn Progress.has_passed(self, was: Blocks, block: Int, at: Int, limit: Int) -> Bool {
  was.place(block) < @place or (was.place(block) == @place and at < limit)
}

// Whether a block is in the window, and its roots and remembered slots haven't been touched.
spec fn Progress.is_pending(self, was: Blocks, block: Int) -> Bool {
  was.is_taken(block) and not @has_passed(was, block, -1, @forwarded)
}

spec fn Progress.has_moved(self, moves: Moves, at: Int) -> Bool {
  not moves.is_inside(at)
    or @has_passed(moves.was.blocks, moves.was.blocks.block_of(at), at, @moved)
}

// Where a survivor's word is now.
spec fn Progress.position(self, moves: Moves, at: Int) -> Int {
  if @has_moved(moves, at) { moves.of(at) } else { at }
}

// Whether a slot has its final target.
spec fn Progress.has_corrected(self, moves: Moves, slot: Int) -> Bool {
  was = moves.was.blocks
  word = moves.was.word(slot)
  if moves.is_inside(slot) {
    @has_passed(was, was.block_of(slot), slot, @corrected)
  } else {
    word.target() < 0
      or not moves.is_inside(word.target())
      or @has_passed(was, was.block_of(word.target()), word.high, @forwarded)
  }
}

// Whether each survivor's word is where it should be by now, and holds what it should.
spec fn Progress.has_words(self, moves: Moves, memory: Memory) -> Bool {
  opaque

  every at: Address {
    was = moves.was.word(at)
    now = memory.word(@position(moves, at))
    if moves.keeps(at) {
      if moves.was.is_slot(at) {
        now.offset == was.offset
          and now.is_weak == was.is_weak
          and now.target()
            == if @has_corrected(moves, at) { moves.of(was.target()) } else { was.target() }
      } else {
        now == was
      }
    }
  }
}

// Whether a word is a survivor's slot that has been corrected, and has to be remembered.
spec fn Progress.is_due(self, moves: Moves, blocks: Blocks, at: Int) -> Bool {
  target = moves.was.word(at).target()
  moves.keeps(at)
    and moves.was.is_slot(at)
    and @has_corrected(moves, at)
    and moves.keeps(target)
    and blocks.turn_of(moves.of(target)) < blocks.turn_of(moves.of(at))
}

// Whether the pending blocks' lists are as they were, and the others have just the slots that are
// due.
spec fn Progress.has_lists(self, moves: Moves, space: Space) -> Bool {
  opaque

  was = moves.was.blocks
  (every block: BlockId {
    if @is_pending(was, block) {
      space.remembered.list(block) == moves.was.remembered.list(block)
    } else {
      space.remembered.is_true_for(space.memory, was.width(), block)
        and every slot in space.remembered.list(block) {
          moves.of(moves.source(slot)) == slot and @is_due(moves, space.blocks, moves.source(slot))
        }
    }
  })
    and every at: Address {
      if @is_due(moves, space.blocks, at) {
        space.remembered.has(was.width(), moves.of(at), space.word(moves.of(at)))
          and not @is_pending(was, was.block_of(moves.of(moves.was.word(at).target())))
      }
    }
}

spec fn Progress.has_roots(self, moves: Moves, roots: Roots) -> Bool {
  opaque

  was = moves.was
  roots.is_sound(was.blocks.width())
    and roots.table.has_same_handles(was.roots.table)
    and every index: u32 {
      target = was.roots.target_of(index)
      if was.roots.is_held(index) {
        roots.target_of(index)
          == if @is_pending(was.blocks, was.blocks.block_of(target)) {
            target
          } else {
            moves.of(target)
          }
      }
    }
}

spec fn Progress.is_reached(self, moves: Moves, space: Space) -> Bool {
  @has_words(moves, space.memory) and @has_lists(moves, space) and @has_roots(moves, space.roots)
}

// Counts the words below `end` that have been copied.
spec fn Progress.copied_below(self, moves: Moves, end: Int) -> Int {
  opaque

  decreases end

  if end <= 0 { return 0 }
  @copied_below(moves, end - 1) + Int(moves.copies(end - 1) and @has_moved(moves, end - 1))
}

spec fn Progress.copied(self, moves: Moves) -> Int { @copied_below(moves, max_words) }

// Whether these moves can be carried out, given how planning has left the blocks.
spec fn is_ready(moves: Moves, blocks: Blocks) -> Bool {
  was = moves.was.blocks
  was.is_ordered()
    and moves.was.has_sound_contents()
    and blocks.is_sound()
    and keeps_other_blocks(was, blocks)
    and moves.is_good(blocks)
    and slides_back(moves, blocks)
    and every block: BlockId {
      every other: BlockId {
        if was.is_taken(block) and was.used_in(other) > 0 and other != block {
          was.place(other) != was.place(block)
            and (was.is_taken(other)
              or (was.turn(block) < was.turn(other)
                and was.is_behind(other) == (was.place(other) < was.place(block))))
        }
      }
    }
}

// Whether the collector's tables describe these moves.
spec fn Collector.is_sliding(self, moves: Moves, blocks: Blocks) -> Bool {
  is_ready(moves, blocks)
    and @knows_window(moves.was)
    and @has_plans_for(moves, blocks)
    and marks_survivors(@marks.chunks, moves.was)
    and every at: Address { moves.keeps(at) == survives(@marks.chunks, moves.was, at) }
}

proof fn planning_is_done(moves: Moves, chunks: [u64], blocks: Blocks, window: [BlockId]) {
  require is_marked_for(moves.was, chunks, window),
    is_planned(moves, chunks, blocks),
    blocks.is_sound()
  claim is_ready(moves, blocks) and moves.is_thorough() and moves.keeps_nothing_extra()
  claim every at: Address { moves.keeps(at) == survives(chunks, moves.was, at) }

  prove every at: Address { moves.keeps(at) == survives(chunks, moves.was, at) }
  prove moves.loses_nothing()
}

proof fn sliding_starts(moves: Moves, space: Space, window: [BlockId]) {
  spec was = moves.was
  spec start = Progress.starting(was.blocks, window, 0)

  require is_ready(moves, space.blocks), was.blocks.is_window(window)
  require identical(space, Space { ..was, blocks: space.blocks })

  claim start.is_reached(moves, space) and start.copied(moves) == 0

  prove every block: BlockId {
    start.is_pending(was.blocks, block) == was.blocks.is_taken(block)
  }

  prove every block: BlockId {
    if was.blocks.is_taken(block) { start.place <= was.blocks.place(block) }
  }

  sources_are_unique(moves, space.blocks)
  prove start.has_words(moves, space.memory)
  prove every at: Address {
    target = was.word(at).target()
    start.is_due(moves, space.blocks, at)
      == (was.remembered.has(was.blocks.width(), at, was.word(at)) and not moves.is_inside(target))
  }

  prove every at: Address {
    if start.is_due(moves, space.blocks, at) {
      moves.of(at) == at and moves.of(was.word(at).target()) == was.word(at).target()
    }
  }

  prove start.has_lists(moves, space)
}

// Moving the words from `start` up to `stop` adds them to the count, if they go somewhere else.
proof fn more_are_copied(
  moves: Moves,
  before: Progress,
  after: Progress,
  start: Int,
  stop: Int,
  end: Int,
) {
  require 0 <= start <= stop, end <= max_words
  require every at: Address {
    Int(moves.copies(at) and after.has_moved(moves, at))
      == Int(moves.copies(at) and before.has_moved(moves, at)) + Int(start <= at < stop)
  }

  decreases end
  claim after.copied_below(moves, end)
    == before.copied_below(moves, end) + max(0, min(end, stop) - start)

  if end > 0 { more_are_copied(moves, before, after, start, stop, end - 1) }
}

// Progress can pass over whatever needs no work.
proof fn skips_ahead(moves: Moves, space: Space, before: Progress, after: Progress) {
  require before.is_reached(moves, space), is_ready(moves, space.blocks)
  require every block: BlockId {
    before.is_pending(moves.was.blocks, block) == after.is_pending(moves.was.blocks, block)
  }

  require every at: Address {
    if moves.keeps(at) { before.has_moved(moves, at) == after.has_moved(moves, at) }
  }

  require every at: Address {
    if moves.keeps(at) and moves.was.is_slot(at) {
      before.has_corrected(moves, at) == after.has_corrected(moves, at)
    }
  }

  claim after.is_reached(moves, space) and after.copied(moves) == before.copied(moves)

  prove after.has_words(moves, space.memory)
  prove every at: Address {
    before.is_due(moves, space.blocks, at) == after.is_due(moves, space.blocks, at)
  }
}

proof fn skips_words(moves: Moves, space: Space, block: BlockId, from: Int, to: Int) {
  spec was = moves.was.blocks
  spec earlier = Progress.moving(was, block, from, from)
  spec later = Progress.moving(was, block, to, to)

  require is_ready(moves, space.blocks),
    was.is_taken(block),
    earlier.is_reached(moves, space),
    from <= to
  require every at: Address {
    if from <= at < to and was.block_of(at) == block { not moves.keeps(at) }
  }

  claim later.is_reached(moves, space) and later.copied(moves) == earlier.copied(moves)

  skips_ahead(moves, space, earlier, later)
}

// Two survivors' words are never in the same place.
proof fn positions_differ(moves: Moves, blocks: Blocks, progress: Progress) {
  require is_ready(moves, blocks)
  claim every at: Address {
    if moves.keeps(at) {
      0 <= moves.of(at) < max_words and moves.source(moves.of(at)) == at
    }
  }

  claim every at: Address {
    if moves.keeps(at) and progress.has_moved(moves, at) { progress.has_moved(moves, moves.of(at)) }
  }

  sources_are_unique(moves, blocks)
}

// Whether all the roots into a block hold survivors.
spec fn can_forward(moves: Moves, roots: Roots, block: Int) -> Bool {
  roots.is_sound(moves.was.blocks.width()) and every index: u32 {
    target = roots.target_of(index)
    if roots.is_held(index) and moves.was.blocks.block_of(target) == block { moves.keeps(target) }
  }
}

// Whether just the roots into a block have been pointed at their objects' new addresses.
spec fn has_forwarded(moves: Moves, before: Roots, after: Roots, block: Int) -> Bool {
  after.table.has_same_handles(before.table)
    and after.is_sound(moves.was.blocks.width())
    and every index: u32 {
      target = before.target_of(index)
      if before.is_held(index) {
        after.target_of(index)
          == if moves.was.blocks.block_of(target) == block { moves.of(target) } else { target }
      }
    }
}

proof fn takes_a_list(moves: Moves, before: Space, after: Space, block: BlockId) {
  spec was = moves.was.blocks
  spec closed = Progress.forwarding(was, block, -1)
  spec open = Progress.forwarding(was, block, 0)

  require is_ready(moves, before.blocks), was.is_taken(block), closed.is_reached(moves, before)
  require identical(after.memory, before.memory), identical(after.blocks, before.blocks)
  require after.remembered.list(block).size == 0
  require every other: BlockId {
    other == block or after.remembered.list(other) == before.remembered.list(other)
  }

  require has_forwarded(moves, before.roots, after.roots, block)

  claim open.is_reached(moves, after) and open.copied(moves) == closed.copied(moves)

  prove every other: BlockId {
    open.is_pending(was, other) == (other != block and closed.is_pending(was, other))
  }

  prove open.has_words(moves, after.memory)

  prove open.has_lists(moves, after)
  prove every at: Address {
    if moves.keeps(at) and not closed.is_pending(was, was.block_of(at)) {
      was.block_of(moves.of(at)) != block
    }
  }
}

// The roots into a block that's next are just the ones that were there at the start.
proof fn pending_roots_are_kept(moves: Moves, space: Space, block: BlockId) {
  spec was = moves.was.blocks
  spec closed = Progress.forwarding(was, block, -1)

  require is_ready(moves, space.blocks), was.is_taken(block), closed.is_reached(moves, space)

  claim can_forward(moves, space.roots, block)
  claim space.remembered.list(block) == moves.was.remembered.list(block)

  prove every at: Address {
    if moves.keeps(at) and not closed.is_pending(was, was.block_of(at)) {
      was.block_of(moves.of(at)) != block
    }
  }
}

proof fn listed_slot_is_intact(moves: Moves, space: Space, block: BlockId, done: Int, slot: u32) {
  spec was = moves.was
  spec target = was.word(slot).target()

  require is_ready(moves, space.blocks),
    was.blocks.is_taken(block),
    was.remembered.list(block).get(done) == slot
  require Progress.forwarding(was.blocks, block, done).is_reached(moves, space)

  claim slot < max_words
    and was.is_slot(slot)
    and was.word(slot).high == done
    and target >= 0
    and was.blocks.block_of(target) == block
  claim if not moves.is_inside(slot) {
    space.word(slot).target() == target and moves.of(slot) == slot
  }
}

proof fn forwards_a_slot(
  moves: Moves,
  before: Space,
  after: Space,
  block: BlockId,
  done: Int,
  slot: u32,
) {
  spec was = moves.was
  spec earlier = Progress.forwarding(was.blocks, block, done)
  spec later = Progress.forwarding(was.blocks, block, done + 1)
  spec target = was.word(slot).target()

  require is_ready(moves, before.blocks),
    was.blocks.is_taken(block),
    was.remembered.list(block).get(done) == slot
  require earlier.is_reached(moves, before),
    identical(after, Space { ..before, memory: after.memory })
  require if moves.is_inside(slot) {
    identical(after.memory, before.memory)
  } else {
    after.memory.is_same_outside(before.memory, slot, slot + 1)
      and after.word(slot) == Word { ..before.word(slot), low: moves.of(target) + 1 }
  }

  claim later.is_reached(moves, after) and later.copied(moves) == earlier.copied(moves)

  listed_slot_is_intact(moves, before, block, done, slot)
  positions_differ(moves, before.blocks, earlier)
  prove every at: Address {
    if was.is_slot(at) and (at != slot or moves.is_inside(at)) {
      later.has_corrected(moves, at) == earlier.has_corrected(moves, at)
    }
  }

  prove every at: Address {
    if moves.keeps(at) and (at != slot or moves.is_inside(slot)) {
      after.word(later.position(moves, at)) == before.word(earlier.position(moves, at))
    }
  }

  prove later.has_words(moves, after.memory)
  if not moves.is_inside(slot) and moves.keeps(target) {
    prove after.blocks.is_behind(after.blocks.block_of(moves.of(target)))
    prove if was.blocks.is_behind(was.blocks.block_of(slot)) {
      was.blocks.is_older(slot, target) and after.blocks.is_older(slot, moves.of(target))
    }
  }

  lists_are_kept(moves, before, after, earlier, later)
}

// The lists stay right while the same slots are due, and none of those changes.
proof fn lists_are_kept(
  moves: Moves,
  before: Space,
  after: Space,
  earlier: Progress,
  later: Progress,
) {
  require earlier.has_lists(moves, before), identical(after.blocks, before.blocks)
  require every block: BlockId {
    after.remembered.list(block) == before.remembered.list(block)
  }

  require is_ready(moves, before.blocks)
  require every block: BlockId {
    later.is_pending(moves.was.blocks, block) == earlier.is_pending(moves.was.blocks, block)
  }

  require every at: Address {
    later.is_due(moves, after.blocks, at) == earlier.is_due(moves, before.blocks, at)
  }

  require every at: Address {
    if earlier.is_due(moves, before.blocks, at) {
      after.word(moves.of(at)) == before.word(moves.of(at))
    }
  }

  claim later.has_lists(moves, after)
}

proof fn remembers_one_more(
  moves: Moves,
  before: Space,
  after: Space,
  earlier: Progress,
  later: Progress,
  slot: Address,
) {
  spec was = moves.was.blocks
  spec to = moves.of(slot)
  spec target = moves.of(moves.was.word(slot).target())

  require earlier.has_lists(moves, before),
    identical(after.blocks, before.blocks),
    before.blocks.width() == was.width()
  require has_corrected(before, after, to, target),
    0 <= to < max_words,
    0 <= target < max_words,
    moves.source(to) == slot
  require not earlier.is_pending(was, was.block_of(target))
  require every block: BlockId {
    later.is_pending(was, block) == earlier.is_pending(was, block)
  }

  require every at: Address {
    later.is_due(moves, after.blocks, at)
      == (at == slot or earlier.is_due(moves, before.blocks, at))
  }

  require every at: Address {
    if earlier.is_due(moves, before.blocks, at) {
      after.word(moves.of(at)) == before.word(moves.of(at))
    }
  }

  claim later.has_lists(moves, after)

  prove after.remembered.has(was.width(), to, after.word(to))
  prove every at: Address {
    if earlier.is_due(moves, before.blocks, at) {
      after.remembered.has(was.width(), moves.of(at), after.word(moves.of(at)))
    }
  }
}

proof fn forwarding_is_done(moves: Moves, space: Space, block: BlockId) {
  spec was = moves.was
  spec earlier = Progress.forwarding(was.blocks, block, was.remembered.list(block).size)
  spec later = Progress.moving(was.blocks, block, 0, 0)

  require is_ready(moves, space.blocks),
    was.blocks.is_taken(block),
    earlier.is_reached(moves, space)

  claim later.is_reached(moves, space) and later.copied(moves) == earlier.copied(moves)

  prove every at: Address {
    word = was.word(at)
    if was.is_slot(at)
        and not moves.is_inside(at)
        and word.target() >= 0
        and moves.is_inside(word.target()) {
      was.remembered.has(was.blocks.width(), at, word)
    }
  }

  skips_ahead(moves, space, earlier, later)
}

proof fn moves_an_object(
  moves: Moves,
  before: Space,
  after: Space,
  block: BlockId,
  object: Address,
) {
  spec was = moves.was
  spec size = was.size_of(object)
  spec to = moves.of(object)
  spec earlier = Progress.moving(was.blocks, block, object, object)
  spec later = Progress.moving(was.blocks, block, object + size, object + 1)

  require is_ready(moves, before.blocks),
    was.blocks.is_taken(block),
    was.is_object(object),
    moves.keeps(object),
    was.blocks.block_of(object) == block
  require earlier.is_reached(moves, before),
    identical(after, Space { ..before, memory: after.memory })
  require after.memory.is_same_outside(before.memory, to, to + size)
  require every at: Address {
    if to <= at < to + size { after.word(at) == before.word(at - to + object) }
  }

  claim later.is_reached(moves, after)
  claim later.copied(moves) == earlier.copied(moves) + if to == object { 0 } else { size }

  positions_differ(moves, before.blocks, later)
  prove every at in object..object + size {
    at < max_words
      and was.blocks.block_of(at) == block
      and was.owner(at) == object
      and moves.keeps(at)
      and moves.of(at) == at - object + to
  }

  prove every at: Address {
    if was.is_slot(at) {
      later.has_corrected(moves, at) == earlier.has_corrected(moves, at)
    }
  }

  prove every at in to..to + size {
    moves.source(at) == at - to + object and later.has_moved(moves, at)
  } by {
    prove moves.of(at - to + object) == at
  }

  prove every at: Address {
    if moves.keeps(at) {
      after.word(later.position(moves, at)) == before.word(earlier.position(moves, at))
    }
  }

  prove later.has_words(moves, after.memory)
  lists_are_kept(moves, before, after, earlier, later)
  more_are_copied(
    moves,
    earlier,
    later,
    object,
    if to == object { object } else { object + size },
    max_words,
  )
}

// A slot that's about to be corrected still has its old target.
proof fn moved_slot_is_intact(
  moves: Moves,
  space: Space,
  block: BlockId,
  moved: Int,
  slot: Address,
) {
  spec was = moves.was
  spec target = was.word(slot).target()

  require is_ready(moves, space.blocks), is_moved_slot(moves, block, moved, slot)
  require Progress.moving(was.blocks, block, moved, slot).is_reached(moves, space)

  claim space.word(moves.of(slot)).target() == target
  claim target < 0 or moves.is_inside(target) or moves.of(target) == target
}

spec fn is_moved_slot(moves: Moves, block: Int, moved: Int, slot: Int) -> Bool {
  was = moves.was
  was.blocks.is_taken(block)
    and was.blocks.block_of(slot) == block
    and was.is_slot(slot)
    and moves.keeps(slot)
    and slot < moved
}

// Whether one slot has been given this target, and remembered if it has to be.
spec fn has_corrected(before: Space, after: Space, slot: Int, target: Int) -> Bool {
  into = before.blocks.block_of(target)
  list = before.remembered.list(into)
  is_remembered = target >= 0 and before.blocks.turn_of(target) < before.blocks.turn_of(slot)
  after.memory.is_same_outside(before.memory, slot, slot + 1)
    and after.word(slot).target() == target
    and after.word(slot).offset == before.word(slot).offset
    and after.word(slot).is_weak == before.word(slot).is_weak
    and (every other: BlockId {
      (is_remembered and other == into)
        or after.remembered.list(other) == before.remembered.list(other)
    })
    and (not is_remembered
      or (after.remembered.list(into) == list + [u32.wrap(slot)]
        and after.word(slot).high == list.size))
}

proof fn corrects_a_slot(
  moves: Moves,
  before: Space,
  after: Space,
  block: BlockId,
  moved: Int,
  slot: Address,
) {
  spec was = moves.was
  spec to = moves.of(slot)
  spec target = moves.of(was.word(slot).target())
  spec is_remembered = target >= 0 and before.blocks.turn_of(target) < before.blocks.turn_of(to)
  spec earlier = Progress.moving(was.blocks, block, moved, slot)
  spec later = Progress.moving(was.blocks, block, moved, slot + 1)

  require is_ready(moves, before.blocks),
    is_moved_slot(moves, block, moved, slot),
    earlier.is_reached(moves, before)
  require identical(after.blocks, before.blocks), identical(after.roots, before.roots)
  require has_corrected(before, after, to, target)

  claim later.is_reached(moves, after) and later.copied(moves) == earlier.copied(moves)

  positions_differ(moves, before.blocks, earlier)
  prove every at: Address {
    later.has_corrected(moves, at) == (at == slot or earlier.has_corrected(moves, at))
  }

  prove every at: Address {
    if moves.keeps(at) and at != slot {
      after.word(later.position(moves, at)) == before.word(earlier.position(moves, at))
    }
  }

  prove later.has_words(moves, after.memory)

  if is_remembered {
    prove if moves.is_inside(was.word(slot).target()) {
      before.blocks.is_older(target, to) and not was.blocks.is_older(slot, was.word(slot).target())
    }

    remembers_one_more(moves, before, after, earlier, later, slot)
  } else {
    lists_are_kept(moves, before, after, earlier, later)
  }
}

proof fn next_block(moves: Moves, space: Space, window: [BlockId], done: Int, block: BlockId) {
  spec was = moves.was.blocks
  spec earlier = Progress.moving(was, block, max_words, max_words)
  spec later = Progress.starting(was, window, done + 1)

  require is_ready(moves, space.blocks),
    was.is_window(window),
    window.get(done) == block,
    earlier.is_reached(moves, space)

  claim later.is_reached(moves, space) and later.copied(moves) == earlier.copied(moves)

  prove every other in window {
    (was.place(other) <= was.place(block)) == (was.place(other) < later.place)
  }

  skips_ahead(moves, space, earlier, later)
}

proof fn sliding_is_done(moves: Moves, space: Space, window: [BlockId]) {
  spec end = Progress.starting(moves.was.blocks, window, window.size)

  require is_ready(moves, space.blocks), end.is_reached(moves, space)

  claim moves.is_carried_out(space) and end.copied(moves) == moves.words_copied()
  claim space.is_sound()

  prove every block: Int { moves.was.blocks.place(block) < end.place }
  moved_objects_are_sound(moves, space)
  sources_are_unique(moves, space.blocks)
  prove every at: Address {
    (space.is_slot(at) and must_remember(space.blocks, at, space.word(at)))
      == (moves.of(moves.source(at)) == at and end.is_due(moves, space.blocks, moves.source(at)))
  }

  prove space.remembers_exactly()
}

// Whether just the watches into these blocks have followed their objects, or been emptied.
spec fn has_swept(moves: Moves, before: Watches, after: Watches, swept: [BlockId]) -> Bool {
  blocks = moves.was.blocks
  after.has_given_notice(before) and after.is_sound(blocks.width()) and every index: u32 {
    target = before.target_of(index)
    is_swept = target >= 0 and swept.has(u32.wrap(blocks.block_of(target)))
    after.target_of(index) == if is_swept { moves.of(target) } else { target }
  }
}

// A watch isn't forwarded twice, since no survivor goes to a younger block of the window.
proof fn sweeps_a_block(
  moves: Moves,
  blocks: Blocks,
  first: Watches,
  before: Watches,
  after: Watches,
  window: [BlockId],
  done: Int,
) {
  spec was = moves.was.blocks

  require is_ready(moves, blocks), was.is_window(window), 0 <= done < window.size
  require has_swept(moves, first, before, window[..done]),
    has_swept(moves, before, after, [window[done]])

  claim has_swept(moves, first, after, window[..done + 1])

  prove every at: Address {
    if moves.keeps(at) and window[..done].has(u32.wrap(was.block_of(at))) {
      was.block_of(moves.of(at)) != window[done]
    }
  }
}
