// The terms that claims use for blocks, their age order, and the order that they're collected in.

part of blocks

pub spec fn block_at(width: Int, at: Int) -> Int {
  opaque

  if width > 0 { at / width } else { 0 }
}

pub spec fn block_start(width: Int, block: Int) -> Int {
  opaque

  block * width
}

pub proof fn a_word_is_in_its_block(width: Int, at: Int) {
  about block_at(width, at)
  claim if width > 0 and at >= 0 {
    0 <= block_at(width, at) <= at
      and 0
        <= block_start(width, block_at(width, at))
        <= at
        < block_start(width, block_at(width, at)) + width
  }
}

pub proof fn a_word_is_in_one_block(width: Int, at: Int, block: Int) {
  about block_at(width, at), block_start(width, block)
  claim if width > 0
      and at >= 0
      and block_start(width, block) <= at < block_start(width, block) + width {
    block_at(width, at) == block
  }
}

pub proof fn blocks_are_aligned(width: Int, block: Int) {
  about block_start(width, block)
  claim if width % 64 == 0 and width > 0 and block >= 0 {
    block_start(width, block) >= 0 and block_start(width, block) % 64 == 0
  }
}

// The words in each block.
pub spec fn Blocks.width(self) -> Int { width_of(@shift) }

spec fn width_of(shift: Int) -> Int {
  opaque

  claim 0 < result <= 1 << 31

  if 0 <= shift < 32 { 1 << shift } else { 1 }
}

pub spec fn Blocks.block_of(self, at: Int) -> Int { block_at(@width(), at) }

pub spec fn Blocks.start_of(self, block: Int) -> Int { block_start(@width(), block) }

pub spec fn Blocks.end_of(self, block: Int) -> Int { @start_of(block) + @width() }

pub spec fn Blocks.used_in(self, block: Int) -> Int { @used.get(block) else 0 }

pub spec fn Blocks.top_of(self, block: Int) -> Int { @start_of(block) + @used_in(block) }

pub spec fn Blocks.words_in_use(self) -> Int { @used.sum() }

// Whether a word is part of an object.
pub spec fn Blocks.is_used(self, at: Int) -> Bool { 0 <= at < @top_of(@block_of(at)) }

pub spec fn Blocks.turn(self, block: Int) -> Int { @turns.get(block) else 0 }

pub spec fn Blocks.turn_of(self, at: Int) -> Int { @turn(@block_of(at)) }

pub spec fn Blocks.is_behind(self, block: Int) -> Bool { @turn(block) > next_lap }

// A block's place in the age order. Older blocks have smaller ones.
pub spec fn Blocks.place(self, block: Int) -> Int {
  if @is_behind(block) { @turn(block) - 2 * next_lap } else { @turn(block) }
}

// A word's place in the age order.
pub spec fn Blocks.place_of(self, at: Int) -> Int { @place(@block_of(at)) * (1 << 32) + at }

pub spec fn Blocks.is_older(self, first: Int, second: Int) -> Bool {
  @place_of(first) < @place_of(second)
}

// Whether the next window starts at the oldest block.
pub spec fn Blocks.is_at_old_end(self) -> Bool { @behind.size == 0 }

pub spec fn Blocks.has_room(self, words: Int) -> Bool {
  @free.size > 0 or (@ahead.items().last() is some(last) and @used_in(last) + words <= @width())
}

// Whether a block has been taken out of the age order, and not put back.
pub spec fn Blocks.is_taken(self, block: Int) -> Bool {
  opaque

  0 <= block < @used.size
    and not @behind.has(u32.wrap(block))
    and not @ahead.items().has(u32.wrap(block))
    and not @free.has(u32.wrap(block))
}

// Whether a block is in the age order.
pub spec fn Blocks.is_listed(self, block: Int) -> Bool {
  @used_in(block) > 0 and not @is_taken(block)
}

// Whether the window has all the blocks that are in use.
pub spec fn Blocks.are_all_taken(self) -> Bool {
  every block: BlockId { not @is_listed(block) }
}

spec fn Blocks.has_turns(self, blocks: [BlockId], base: Int) -> Bool {
  (every block in blocks {
    @used_in(block) > 0 and base < @turn(block) <= base + @next_turn
  })
    and every j in 0..blocks.size {
      every i in 0..j { @turn(blocks[i]) < @turn(blocks[j]) }
    }
}

// Whether the lists agree with the turns. Some blocks may have been taken.
pub spec fn Blocks.is_ordered(self) -> Bool {
  opaque

  claim if result { @width() % 64 == 0 and @width() > 0 }
  claim if result {
    every block: BlockId {
      if @is_listed(block) { 0 < @turn(block) < 2 * next_lap }
    }
  }

  claim if result {
    every block: Int {
      if @used_in(block) > 0 { 0 <= block < max_words }
    }
  }

  claim if result {
    every block: BlockId {
      if @used_in(block) > 0 { @used_in(block) <= @width() and @end_of(block) <= max_words }
    }
  }

  @width() % 64 == 0
    and @turns.size == @used.size
    and @used.size <= max_words
    and (every block in 0..@used.size {
      @used_in(block) <= @width() and @end_of(block) <= max_words
    })
    and @has_turns(@behind, next_lap)
    and @has_turns(@ahead.items(), 0)
    and (every block in @free { block < @used.size and @used_in(block) == 0 })
    and every j in 0..@free.size {
      every i in 0..j { @free[i] != @free[j] }
    }
}

// What holds between collections: each block is either in the age order or free.
pub spec fn Blocks.is_sound(self) -> Bool {
  @is_ordered() and every block: BlockId { not @is_taken(block) }
}

// Whether these are just the blocks that have been taken, they're a run of the age order, and their
// turn has come.
pub spec fn Blocks.is_window(self, window: [BlockId]) -> Bool {
  @is_ordered()
    and (every block: BlockId { @is_taken(block) == window.has(block) })
    and (every block in window { @used_in(block) > 0 })
    and (every j in 0..window.size {
      every i in 0..j { @place(window[i]) < @place(window[j]) }
    })
    and every block in window {
      every other: BlockId {
        if @is_listed(other) {
          @turn(block) < @turn(other)
            and if @is_behind(other) {
              @place(other) < @place(block)
            } else {
              @place(block) < @place(other)
            }
        }
      }
    }
}

// Whether a block is behind the window, and younger than all the others that are.
pub spec fn Blocks.is_last_behind(self, block: Int) -> Bool {
  @is_listed(block) and @is_behind(block) and every other: BlockId {
    if @is_listed(other) and other != block { @turn(other) < @turn(block) }
  }
}

// Whether each block has as many words in use as it had, and the same turn, even if it has been
// taken. This says nothing of what those words hold.
pub spec fn Blocks.has_same_layout(self, was: Blocks) -> Bool {
  @shift == was.shift and @used == was.used and @turns == was.turns
}

pub spec fn Blocks.is_same_but_for(self, was: Blocks, block: Int) -> Bool {
  @width() == was.width() and every other: BlockId {
    if other != block {
      @used_in(other) == was.used_in(other)
        and @turn(other) == was.turn(other)
        and @is_taken(other) == was.is_taken(other)
    }
  }
}

// Whether the blocks in use have kept both their age order and the order of their turns.
pub spec fn Blocks.has_same_orders(self, was: Blocks) -> Bool {
  every block: BlockId {
    if was.used_in(block) > 0 {
      @turn(block) == was.turn(block) - next_lap and @place(block) == was.place(block) + next_lap
    }
  }
}

// Whether just the words from `start` up to `end` have been added, in one block at the young end.
pub spec fn Blocks.has_grown_from(self, was: Blocks, start: Int, end: Int) -> Bool {
  end <= max_words
    and (every at: Address { @is_used(at) == (was.is_used(at) or start <= at < end) })
    and (every at: Address {
      if start <= at < end { not was.is_used(at) and @block_of(at) == @block_of(start) }
    })
    and (every at: Address {
      if was.is_used(at) { @turn_of(at) == was.turn_of(at) and @is_older(at, start) }
    })
}

proof fn window_is_taken(was: Blocks, now: Blocks, window: [BlockId]) {
  require was.is_sound(), now.has_same_layout(was), now.next_turn == was.next_turn
  require now.behind == was.behind,
    now.free == was.free,
    window + now.ahead.items() == was.ahead.items()
  claim now.is_window(window)
}

pub proof fn last_behind_is_youngest(blocks: Blocks) {
  require blocks.is_ordered()
  claim if blocks.behind.last() is some(last) { blocks.is_last_behind(last) }
}
