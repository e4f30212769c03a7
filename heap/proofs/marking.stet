// What holds while a window's survivors are being marked.

part of collector

spec fn Collector.has_mark(self, at: Int) -> Bool { is_marked(@marks.chunks, at) }

// What holds between collections.
pub spec fn Collector.is_idle(self) -> Bool {
  @unscanned.size == 0
    and (every at: Address { not @has_mark(at) })
    and every block: BlockId { not (@is_in_window.get(block) else false) }
}

spec fn Collector.is_idle_but_for(self, blocks: Blocks, window: [BlockId]) -> Bool {
  @unscanned.size == 0
    and (every at: Address {
      if @has_mark(at) { window.has(u32.wrap(blocks.block_of(at))) }
    })
    and every block: BlockId {
      if @is_in_window.get(block) else false { window.has(block) }
    }
}

spec fn Collector.has_marks_of(self, was: Collector) -> Bool {
  every at: Address {
    if was.has_mark(at) { @has_mark(at) }
  }
}

spec fn is_inside(space: Space, at: Int) -> Bool {
  space.blocks.is_taken(space.blocks.block_of(at))
}

spec fn Collector.knows_window(self, space: Space) -> Bool {
  every block: BlockId {
    (@is_in_window.get(block) else false) == space.blocks.is_taken(block)
  }
}

// Whether this word's target is marked, if it's an ordinary slot that refers into the window.
spec fn Collector.has_followed(self, space: Space, at: Int) -> Bool {
  target = space.word(at).ordinary_target()
  not (space.is_slot(at) and target >= 0 and is_inside(space, target)) or @has_mark(target)
}

// A collection marks only what it must keep, and a full one only what can be reached.
spec fn may_mark(space: Space, object: Int) -> Bool {
  space.is_object(object)
    and is_inside(space, object)
    and space.must_keep(object)
    and (not space.blocks.are_all_taken() or space.is_reachable(object))
}

// Whether each marked object is wholly marked and has had its slots followed, unless it's waiting
// to be scanned, or is the one that's being scanned.
spec fn Collector.is_marking(self, space: Space, scanning: Int) -> Bool {
  space.blocks.is_ordered()
    and space.has_sound_contents()
    and @knows_window(space)
    and (every object in @unscanned {
      object < max_words and space.is_object(object) and @has_mark(object)
    })
    and (every at: Address {
      if @has_mark(at) {
        space.blocks.is_used(at) and @has_mark(space.owner(at)) and may_mark(space, space.owner(at))
      }
    })
    and every at: Address {
      owner = space.owner(at)
      if space.blocks.is_used(at)
          and @has_mark(owner)
          and owner != scanning
          and not @unscanned.has(u32.wrap(owner)) {
        @has_mark(at) and @has_followed(space, at)
      }
    }
}

spec fn Collector.has_reached_roots(self, space: Space, block: Int) -> Bool {
  every index: u32 {
    target = space.roots.target_of(index)
    if space.roots.is_held(index) and space.blocks.block_of(target) == block { @has_mark(target) }
  }
}

// Whether the first so many of a block's remembered slots have been followed, if they're outside
// and ordinary.
spec fn Collector.has_reached_remembered(self, space: Space, block: Int, count: Int) -> Bool {
  every position, slot in space.remembered.list(block) {
    if position < count and not is_inside(space, slot) and not space.word(slot).is_weak {
      @has_mark(space.word(slot).target())
    }
  }
}

spec fn Collector.has_reached_from_outside(self, space: Space, block: Int) -> Bool {
  @has_reached_roots(space, block)
    and @has_reached_remembered(space, block, space.remembered.list(block).size)
}

spec fn survives(chunks: [u64], space: Space, at: Int) -> Bool {
  space.blocks.is_used(at) and (not is_inside(space, at) or is_marked(chunks, at))
}

// Whether whole objects in the window are marked, and all that a root or a survivor's ordinary slot
// refers to survives.
spec fn marks_survivors(chunks: [u64], space: Space) -> Bool {
  (every at: Address {
    if is_marked(chunks, at) {
      space.blocks.is_used(at) and may_mark(space, space.owner(at))
    }
  })
    and (every at: Address {
      if space.blocks.is_used(at) { is_marked(chunks, at) == is_marked(chunks, space.owner(at)) }
    })
    and (every index: u32 {
      if space.roots.is_held(index) { survives(chunks, space, space.roots.target_of(index)) }
    })
    and every at: Address {
      target = space.word(at).ordinary_target()
      if survives(chunks, space, at) and space.is_slot(at) and target >= 0 {
        survives(chunks, space, target)
      }
    }
}

proof fn marking_is_done(collector: Collector, space: Space, window: [BlockId]) {
  require space.blocks.is_window(window),
    collector.is_marking(space, -1),
    collector.unscanned.size == 0
  require every block in window { collector.has_reached_from_outside(space, block) }
  claim marks_survivors(collector.marks.chunks, space)

  window_references_are_remembered(space, window)
  prove every at: Address {
    if not is_inside(space, at) { collector.has_followed(space, at) }
  }
}
