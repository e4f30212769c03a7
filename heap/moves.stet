// Says what a collection has to do, word by word. This is only for claims, and none of it runs.

import ./blocks { BlockId, Blocks }
import ./memory { Address, max_words }
import ./space { Space }

// The space as a collection found it, with the window taken, and where each of its words goes.
pub spec data Moves { was: Space, destinations: List<Int> }

// A word's new address, or -1 if it isn't kept.
pub spec fn Moves.of(self, at: Int) -> Int {
  if at < max_words { @destinations.get(at) else -1 } else { -1 }
}

// A word that goes to this address, if any does.
pub spec fn Moves.source(self, to: Int) -> Int {
  opaque

  claim 0 <= result < max_words
  claim every at: Address {
    if @of(at) == to { @of(result) == to }
  }

  range_list(0, max_words).find_where(at => @of(at) == to) else 0
}

pub spec fn Moves.keeps(self, at: Int) -> Bool { @of(at) >= 0 }

// Whether a word's block is in the window.
pub spec fn Moves.is_inside(self, at: Int) -> Bool {
  @was.blocks.is_taken(@was.blocks.block_of(at))
}

// Rule 1, in part: whole objects are kept, and so is all that a root or a kept object refers to.
pub spec fn Moves.loses_nothing(self) -> Bool {
  (every at: Address {
    if @was.blocks.is_used(at) { @keeps(at) == @keeps(@was.owner(at)) }
  })
    and (every index: u32 {
      if @was.roots.is_held(index) { @keeps(@was.roots.target_of(index)) }
    })
    and every at: Address {
      target = @was.word(at).target()
      if @keeps(at) and @was.is_slot(at) and target >= 0 { @keeps(target) }
    }
}

// Rule 2, where `blocks` is how they are afterward.
pub spec fn Moves.keeps_order(self, blocks: Blocks) -> Bool {
  every first: Address {
    every second: Address {
      if @keeps(first) and @keeps(second) and @was.blocks.is_older(first, second) {
        blocks.is_older(@of(first), @of(second))
      }
    }
  }
}

// Rule 3.
pub spec fn Moves.leaves_outside_alone(self) -> Bool {
  every at: Address {
    if @was.blocks.is_used(at) and not @is_inside(at) { @of(at) == at }
  }
}

// Whether each object stays in one piece, and in one block.
pub spec fn Moves.keeps_objects_whole(self, blocks: Blocks) -> Bool {
  every at: Address {
    owner = @was.owner(at)
    if @keeps(at) {
      @of(at) == @of(owner) + @was.word(at).offset
        and blocks.block_of(@of(at)) == blocks.block_of(@of(owner))
    }
  }
}

// Whether a word is in use, in a block that hasn't been taken.
pub spec fn is_settled(blocks: Blocks, at: Int) -> Bool {
  blocks.is_used(at) and not blocks.is_taken(blocks.block_of(at))
}

// Whether the words that are kept fill just the words that are in use afterward.
pub spec fn Moves.fills(self, blocks: Blocks) -> Bool {
  (every at: Address {
    if @keeps(at) { @was.blocks.is_used(at) and is_settled(blocks, @of(at)) }
  })
    and every at: Address {
      if is_settled(blocks, at) { @of(@source(at)) == at }
    }
}
