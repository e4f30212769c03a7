// The write barrier, and the slots that it remembers.
//
// A slot is remembered exactly when its target's block will be collected before its own. A window
// is always the next blocks to be collected, so that covers every slot outside it that refers into
// it. It also means that a slot is forgotten before it can move or die.

import ./blocks { BlockId, Blocks, block_at }
import ./memory { Address, Memory, Word, max_words }
import ./referrers { Referrers }

pub type Remembered { by_block: Referrers }

pub spec fn Remembered.list(self, block: Int) -> [u32] { @by_block.list(block) }

// Whether a slot is remembered, given its word, with blocks of this width.
pub spec fn Remembered.has(self, width: Int, slot: Int, word: Word) -> Bool {
  word.target() >= 0
    and @list(block_at(width, word.target())).get(word.high) is some(found)
    and found == slot
}

// Whether each slot in a block's list refers into that block, and knows its position.
pub spec fn Remembered.is_true_for(self, memory: Memory, width: Int, block: Int) -> Bool {
  every position, slot in @list(block) {
    word = memory.word(slot)
    slot < max_words
      and word.high == position
      and word.target() >= 0
      and block_at(width, word.target()) == block
  }
}

pub spec fn Remembered.is_true(self, memory: Memory, width: Int) -> Bool {
  every block: BlockId { @is_true_for(memory, width, block) }
}

// Whether a slot with this word has a target that will be collected before it is.
pub spec fn must_remember(blocks: Blocks, slot: Int, word: Word) -> Bool {
  word.target() >= 0 and blocks.turn_of(word.target()) < blocks.turn_of(slot)
}

pub fn Remembered.new(block_count: Size) -> Remembered {
  claim every block: BlockId { result.list(block).size == 0 }

  Remembered { by_block: Referrers.new(block_count) }
}

// The addresses of the remembered slots that refer into a block.
pub fn Remembered.into(self, block: BlockId) -> [u32] { @by_block.into(block) }

// Forgets the slots that refer into a block, and returns them.
pub fn Remembered.take_all(edit self, block: BlockId) -> List<u32> {
  claim result == (old self).list(block) and @list(block).size == 0
  claim every other: BlockId { other == block or @list(other) == (old self).list(other) }

  @by_block.take_all(block)
}

// Changes a slot's target.
pub fn Remembered.write(
  edit self,
  edit memory: Memory,
  blocks: Blocks,
  slot: Address,
  target: Address?,
) {
  spec width = blocks.width()
  spec was = (old memory).word(slot)
  spec is_valid = (old self).is_true(old memory, width)
    and (old self).has(width, slot, was) == must_remember(blocks, slot, was)

  claim memory.word(slot).target() == (target else -1) and memory.word(slot).offset == was.offset
  claim if is_valid { @is_true(memory, width) }
  claim if is_valid {
    @has(width, slot, memory.word(slot)) == must_remember(blocks, slot, memory.word(slot))
  }

  // No other word changes, apart from a remembered slot's position.
  claim if is_valid {
    every at: Address {
      now = memory.word(at)
      before = (old memory).word(at)
      at == slot
        or if (old self).has(width, at, before) {
          @has(width, at, now) and now == Word { ..before, high: now.high }
        } else {
          not @has(width, at, now) and now == before
        }
    }
  }

  if memory.target(slot) is some(previous) and blocks.is_collected_before(previous, slot) {
    position = memory.position(slot)
    moved = @by_block.remove(blocks.containing(previous), position)
    memory.set_position(moved, position)
  }

  memory.set_target(slot, target)
  if target is some(object) { @consider(edit memory, blocks, slot, object) }
}

// Remembers a slot that isn't remembered now, if it has to be.
pub fn Remembered.consider(
  edit self,
  edit memory: Memory,
  blocks: Blocks,
  slot: Address,
  target: Address,
) {
  spec into = blocks.block_of(target)
  spec was = (old memory).word(slot)

  claim memory.is_same_outside(old memory, slot, slot + 1)
  claim every other: BlockId { other == into or @list(other) == (old self).list(other) }
  claim if blocks.turn_of(target) < blocks.turn_of(slot) {
    @list(into) == (old self).list(into) + [u32(slot)]
      and memory.word(slot) == Word { ..was, high: (old self).list(into).size }
  } else {
    @list(into) == (old self).list(into) and memory.word(slot) == was
  }

  if blocks.is_collected_before(target, slot) {
    memory.set_position(slot, @by_block.add(blocks.containing(target), u32(slot)))
  }
}
