// The write barrier, and the slots that it remembers.
//
// A slot is remembered exactly when its target's block will be collected before its own. A window
// is always the next blocks to be collected, so that covers every slot outside it that refers into
// it. It also means that a slot is forgotten before it can move or die.

import ./blocks { BlockId, Blocks }
import ./memory { Address, Memory }
import ./referrers { Referrers }

pub type Remembered { by_block: Referrers }

pub fn Remembered.new(block_count: Size) -> Remembered {
  Remembered { by_block: Referrers.new(block_count) }
}

// The addresses of the remembered slots that refer into a block.
pub fn Remembered.into(self, block: BlockId) -> [u32] { @by_block.into(block) }

// Forgets the slots that refer into a block, and returns them.
pub fn Remembered.take_all(edit self, block: BlockId) -> List<u32> { @by_block.take_all(block) }

// Changes a slot's target.
pub fn Remembered.write(
  edit self,
  edit memory: Memory,
  blocks: Blocks,
  slot: Address,
  target: Address?,
) {
  if memory.target(slot) is some(previous) and blocks.is_collected_before(previous, slot) {
    position = memory.position(slot)
    moved = @by_block.remove(blocks.containing(previous), position)
    memory.set_position(moved, position)
  }

  memory.set_target(slot, target)
  if target is some(object) { @consider(edit memory, blocks, slot, object) }
}

// Remembers a slot that isn't remembered now, if it has to be.
pub fn Remembered.consider(
  edit self,
  edit memory: Memory,
  blocks: Blocks,
  slot: Address,
  target: Address,
) {
  if blocks.is_collected_before(target, slot) {
    memory.set_position(slot, @by_block.add(blocks.containing(target), u32(slot)))
  }
}
