// What holds while a window's blocks are given their plans, oldest first.

part of collector

// The marked words before this one in its block.
spec fn rank(chunks: [u64], blocks: Blocks, at: Int) -> Int {
  marks_between(chunks, blocks.start_of(blocks.block_of(at)), at)
}

spec fn live_in(chunks: [u64], blocks: Blocks, block: Int) -> Int {
  marks_between(chunks, blocks.start_of(block), blocks.end_of(block))
}

spec fn Plan.place(self, chunks: [u64], blocks: Blocks, at: Int) -> Int {
  before = rank(chunks, blocks, at)
  if before < @spilled {
    @spill_start + before
  } else {
    blocks.start_of(blocks.block_of(at)) + before - @spilled
  }
}

// Whether spilling this many of a block's marked words would cut no object in two.
spec fn is_clean_cut(chunks: [u64], space: Space, block: Int, words: Int) -> Bool {
  every at: Address {
    if is_marked(chunks, at) and space.blocks.block_of(at) == block {
      (rank(chunks, space.blocks, at) < words)
        == (rank(chunks, space.blocks, space.owner(at)) < words)
    }
  }
}

// Before any block has a plan, only what's outside the window has a place.
spec fn first_moves(space: Space) -> Moves {
  opaque

  claim identical(result.was, space)
  claim every at: Int {
    result.of(at) == if 0 <= at < max_words and is_settled(space.blocks, at) { at } else { -1 }
  }

  Moves {
    was: space,
    destinations: range_list(0, max_words)
      .map(at => if is_settled(space.blocks, at) { at } else { -1 }),
  }
}

spec fn with_plan(moves: Moves, chunks: [u64], block: Int, plan: Plan) -> Moves {
  opaque
  spec blocks = moves.was.blocks

  claim identical(result.was, moves.was)
  claim every at: Int {
    result.of(at)
      == if not 0 <= at < max_words {
        -1
      } else if blocks.block_of(at) == block and is_marked(chunks, at) {
        plan.place(chunks, blocks, at)
      } else {
        moves.of(at)
      }
  }

  was = moves.was
  Moves {
    was,
    destinations: range_list(0, max_words).map(at => {
      if was.blocks.block_of(at) == block and is_marked(chunks, at) {
        plan.place(chunks, was.blocks, at)
      } else {
        moves.of(at)
      }
    }),
  }
}

// Whether each survivor goes behind the window, and no nearer the young end than it is now. That's
// why sliding them oldest first overwrites none.
spec fn slides_back(moves: Moves, blocks: Blocks) -> Bool {
  every at: Address {
    to = moves.of(at)
    if moves.keeps(at) and moves.is_inside(at) {
      blocks.is_behind(blocks.block_of(to))
        and (not moves.is_inside(to) or not moves.was.blocks.is_older(at, to))
    }
  }
}

// Whether only the window's blocks have changed their turns or been put back.
spec fn keeps_other_blocks(was: Blocks, blocks: Blocks) -> Bool {
  blocks.is_ordered() and blocks.width() == was.width() and every block: BlockId {
    if was.is_taken(block) {
      was.used_in(block) > 0
        and (not blocks.is_taken(block) or blocks.used_in(block) == was.used_in(block))
    } else {
      not blocks.is_taken(block)
        and blocks.is_listed(block) == was.is_listed(block)
        and blocks.turn(block) == was.turn(block)
    }
  }
}

// Whether the survivors have good places, apart from those in blocks that are still taken.
spec fn is_planned(moves: Moves, chunks: [u64], blocks: Blocks) -> Bool {
  opaque

  keeps_other_blocks(moves.was.blocks, blocks)
    and (every at: Address {
      moves.keeps(at)
        == (survives(chunks, moves.was, at) and not blocks.is_taken(blocks.block_of(at)))
    })
    and moves.leaves_outside_alone()
    and moves.fills(blocks)
    and moves.keeps_order(blocks)
    and moves.keeps_objects_whole(blocks)
    and slides_back(moves, blocks)
}

// Whether the marks are ready for planning.
spec fn is_marked_for(space: Space, chunks: [u64], window: [BlockId]) -> Bool {
  space.blocks.is_window(window) and space.has_sound_contents() and marks_survivors(chunks, space)
}

// Whether a block is the oldest of those that are still taken.
spec fn is_next(was: Blocks, blocks: Blocks, block: Int) -> Bool {
  blocks.is_taken(block)
    and was.is_taken(block)
    and was.used_in(block) > 0
    and every other: BlockId {
      if was.used_in(other) > 0 and not blocks.is_taken(other) {
        if was.is_taken(other) or was.is_behind(other) {
          was.place(other) < was.place(block)
        } else {
          was.place(block) < was.place(other)
        }
      }
    }
}

// Whether `destination` gives these moves, for the blocks that have been put back.
spec fn Collector.has_plans_for(self, moves: Moves, blocks: Blocks) -> Bool {
  was = moves.was.blocks
  (every block: BlockId {
    if was.is_taken(block) and not blocks.is_taken(block) {
      @marks.is_tallied(was.start_of(block), was.end_of(block))
    }
  })
    and every at: Address {
      if moves.keeps(at) and moves.is_inside(at) {
        @plans.get(was.block_of(at)) is some(plan)
          and moves.of(at) == plan.place(@marks.chunks, was, at)
      }
    }
}

// How `plan` changes the blocks.
spec fn carries_out(
  before: Blocks,
  after: Blocks,
  block: Int,
  previous: Int,
  plan: Plan,
  live: Int,
) -> Bool {
  after.is_ordered()
    and after.width() == before.width()
    and plan.spilled <= live
    and not after.is_taken(block)
    and after.used_in(block) == live - plan.spilled
    and (plan.spilled == live or after.is_last_behind(block))
    and (plan.spilled == 0
      or (before.is_last_behind(previous) and plan.spill_start == before.top_of(previous)))
    and every other: BlockId {
      if other != block {
        after.used_in(other)
            == before.used_in(other) + (if other == previous { Int(plan.spilled) } else { 0 })
          and after.turn(other) == before.turn(other)
          and after.is_taken(other) == before.is_taken(other)
      }
    }
}

proof fn ranks_rise(chunks: [u64], space: Space, block: BlockId) {
  require space.blocks.is_ordered(), space.has_whole_objects(), marks_survivors(chunks, space)

  spec blocks = space.blocks

  claim every at: Address {
    if is_marked(chunks, at) and blocks.block_of(at) == block {
      rank(chunks, blocks, at) < live_in(chunks, blocks, block)
        and rank(chunks, blocks, at)
          == rank(chunks, blocks, space.owner(at)) + space.word(at).offset
    }
  } by {
    marks_grow(chunks, blocks.start_of(block), at, blocks.end_of(block))
    all_marked(chunks, blocks.start_of(block), space.owner(at), at)
  }

  claim every first: Address {
    every second: Address {
      if is_marked(chunks, first)
          and first < second
          and blocks.block_of(first) == block
          and blocks.block_of(second) == block {
        rank(chunks, blocks, first) < rank(chunks, blocks, second)
      }
    }
  } by {
    marks_grow(chunks, blocks.start_of(block), first, second)
  }
}

proof fn survivors_land_in_new_words(
  chunks: [u64],
  space: Space,
  before: Blocks,
  after: Blocks,
  block: BlockId,
  previous: BlockId,
  plan: Plan,
) {
  spec was = space.blocks

  require was.is_ordered(),
    space.has_whole_objects(),
    marks_survivors(chunks, space),
    before.width() == was.width()
  require before.is_taken(block),
    carries_out(before, after, block, previous, plan, live_in(chunks, was, block))

  claim every at: Address {
    if is_marked(chunks, at) and was.block_of(at) == block {
      to = plan.place(chunks, was, at)
      0 <= to < max_words
        and is_settled(after, to)
        and not is_settled(before, to)
        and after.block_of(to)
          == if rank(chunks, was, at) < plan.spilled { previous } else { block }
    }
  } by {
    marks_grow(chunks, was.start_of(block), at, was.end_of(block))
  }
}

proof fn one_more_plan(
  moves: Moves,
  chunks: [u64],
  before: Blocks,
  after: Blocks,
  block: BlockId,
  previous: BlockId,
  plan: Plan,
) {
  spec space = moves.was
  spec was = moves.was.blocks
  spec live = live_in(chunks, was, block)
  spec next = with_plan(moves, chunks, block, plan)

  require was.is_ordered(), space.has_whole_objects(), marks_survivors(chunks, space)
  require is_planned(moves, chunks, before), is_next(was, before, block)
  require carries_out(before, after, block, previous, plan, live),
    is_clean_cut(chunks, space, block, plan.spilled)

  claim is_planned(next, chunks, after)

  unfold is_planned(moves, chunks, before)
  ranks_rise(chunks, space, block)
  prove keeps_other_blocks(was, after)
  survivors_land_in_new_words(chunks, space, before, after, block, previous, plan)
  prove every at: Address {
    if moves.keeps(at) {
      next.of(at) == moves.of(at) and was.block_of(at) != block and is_settled(after, moves.of(at))
    }
  }

  prove every at: Address {
    next.keeps(at) == (survives(chunks, space, at) and not after.is_taken(after.block_of(at)))
  }

  prove next.leaves_outside_alone()
  prove next.keeps_objects_whole(after)
  prove plan.spilled == 0
    or (after.is_behind(previous)
      and was.used_in(previous) > 0
      and was.place(previous) < was.place(block))
  prove every at: Address {
    if is_marked(chunks, at) and was.block_of(at) == block {
      to = next.of(at)
      after.is_behind(after.block_of(to)) and not was.is_older(at, to)
    }
  }

  prove every other: BlockId {
    if before.is_listed(other) { after.turn(other) == before.turn(other) }
  }

  prove slides_back(next, after)
  prove every at: Address {
    if moves.keeps(at) {
      was.is_older(at, was.start_of(block)) == before.is_behind(before.block_of(moves.of(at)))
    }
  }

  prove every at: Address {
    every other: Address {
      if is_marked(chunks, at) and was.block_of(at) == block and is_settled(before, other) {
        if before.is_behind(before.block_of(other)) {
          after.is_older(other, next.of(at))
        } else {
          after.is_older(next.of(at), other)
        }
      }
    }
  }

  prove every first: Address {
    every second: Address {
      if is_marked(chunks, first)
          and is_marked(chunks, second)
          and was.block_of(first) == block
          and was.block_of(second) == block
          and first < second {
        after.is_older(next.of(first), next.of(second))
      }
    }
  }

  prove next.keeps_order(after)
  prove every at: Address {
    if is_settled(after, at) { next.of(next.source(at)) == at }
  } by {
    if is_settled(before, at) {
      prove next.of(moves.source(at)) == at
    } else {
      count = if after.block_of(at) == block {
        at - was.start_of(block) + plan.spilled
      } else {
        at - plan.spill_start
      }

      prove 0 <= count < live
      source = nth_mark(chunks, was.start_of(block), was.end_of(block), count)
      prove was.block_of(source) == block and next.of(source) == at
    }
  }

  prove next.fills(after)
}

proof fn earlier_plans_stand(
  earlier: Collector,
  later: Collector,
  moves: Moves,
  before: Blocks,
  after: Blocks,
  block: BlockId,
  plan: Plan,
) {
  spec was = moves.was.blocks
  spec chunks = earlier.marks.chunks

  require was.is_ordered(),
    is_planned(moves, chunks, before),
    earlier.has_plans_for(moves, before),
    before.is_taken(block)
  require every other: BlockId {
    other == block or after.is_taken(other) == before.is_taken(other)
  }

  require later.marks.chunks == chunks,
    block < earlier.plans.size,
    later.plans == earlier.plans.with_item_at(block, plan)
  require later.marks.is_tallied(was.start_of(block), was.end_of(block))
  require every chunk: Address {
    was.start_of(block) / 64 <= chunk < was.end_of(block) / 64
      or later.marks.earlier.get(chunk) == earlier.marks.earlier.get(chunk)
  }

  claim later.has_plans_for(with_plan(moves, chunks, block, plan), after)

  prove every other: BlockId {
    if was.is_taken(other) and not before.is_taken(other) {
      later.marks.is_tallied(was.start_of(other), was.end_of(other))
    }
  }
}

// Whether an address is in a block, or at its end, and isn't in the middle of a survivor.
spec fn is_between_objects(chunks: [u64], space: Space, block: Int, from: Int) -> Bool {
  space.blocks.start_of(block) <= from <= space.blocks.end_of(block) and every at: Address {
    if is_marked(chunks, at) and space.blocks.block_of(at) == block {
      (at < from) == (space.owner(at) < from)
    }
  }
}

proof fn a_block_starts_between_objects(chunks: [u64], space: Space, block: BlockId) {
  require space.has_whole_objects(), marks_survivors(chunks, space)
  claim is_between_objects(chunks, space, block, space.blocks.start_of(block))
}

proof fn next_mark_is_an_object(
  chunks: [u64],
  space: Space,
  block: BlockId,
  from: Int,
  object: Address,
) {
  spec start = space.blocks.start_of(block)
  spec end = object + space.size_of(object)

  require space.blocks.is_ordered(), space.has_whole_objects(), marks_survivors(chunks, space)
  require is_between_objects(chunks, space, block, from),
    from <= object < space.blocks.end_of(block)
  require is_marked(chunks, object), every at in from..object { not is_marked(chunks, at) }

  claim space.is_object(object)
    and space.blocks.block_of(object) == block
    and is_between_objects(chunks, space, block, end)
  claim every at in object..end { is_marked(chunks, at) and space.owner(at) == object }
  claim marks_between(chunks, start, end)
    == marks_between(chunks, start, from) + space.size_of(object)

  prove space.blocks.block_of(object) == block and space.is_object(object)

  none_marked(chunks, start, from, object)
  all_marked(chunks, start, object, end)
}

proof fn cut_between_objects(chunks: [u64], space: Space, block: BlockId, from: Int) {
  spec start = space.blocks.start_of(block)
  spec words = marks_between(chunks, start, from)

  require space.blocks.is_ordered(), space.has_whole_objects(), marks_survivors(chunks, space)
  require is_between_objects(chunks, space, block, from)

  claim is_clean_cut(chunks, space, block, words)

  prove every at: Address {
    if is_marked(chunks, at) and space.blocks.block_of(at) == block {
      (rank(chunks, space.blocks, at) < words) == (at < from)
    }
  }
}
