// All that a collection reads and changes.

import ./blocks { Blocks }
import ./memory { Memory }
import ./remembered { Remembered }
import ./roots { Roots }

pub data Space { memory: Memory, blocks: Blocks, roots: Roots, remembered: Remembered }

pub fn Space.new(block_count: Size, block_words: Size, first_generation: Int) -> Space {
  Space {
    memory: Memory.new(block_count * block_words),
    blocks: Blocks.new(block_count, block_words),
    roots: Roots.new(block_count, first_generation),
    remembered: Remembered.new(block_count),
  }
}
