// The weak references that the program has from outside the heap.
//
// Like roots, they're listed by their target's block, so a collection looks only at those into its
// window. Unlike a root, one can outlast its object, and is then in no list.

import ./blocks { BlockId, Blocks }
import ./memory { Address }
import ./referrers { Referrers }

// Finds an object wherever it moves, until the object is freed.
pub type Watch { pub readonly index: u32, generation: Int }

pub Watch is Equal

type State = vacant | watching | emptied

// The generation is that of the last watch to have this entry. The target and the position mean
// something only while it's watching.
type Entry { state: State = :vacant, target: u32 = 0, position: u32 = 0, generation: Int = 0 }

pub type Watches {
  entries: List<Entry> = [],
  vacant: List<u32> = [],
  by_block: Referrers,
  // These are counted as a root's are, from far away from any other heap's.
  pub next_generation: Int,
}

pub fn Watches.new(block_count: Size, first_generation: Int) -> Watches {
  Watches { by_block: Referrers.new(block_count), next_generation: first_generation }
}

pub fn Watches.add(edit self, blocks: Blocks, target: Address) -> Watch {
  index = @vacant.pop() else {
    @entries.push(Entry {})
    u32(@entries.size - 1)
  }

  generation = @next_generation
  @entries[index] = Entry { state: :watching, generation }
  @next_generation += 1
  @point(blocks, index, target)
  Watch { index, generation }
}

// It's none once the object has been freed.
pub fn Watches.target(self, watch: Watch) -> Address? {
  if @entries.get(watch.index) is not some(entry)
      or entry.generation != watch.generation
      or entry.state is :vacant {
    panic("this Watch is from another heap, or has been released")
  }

  if entry.state is :watching { Int(entry.target) } else { none }
}

pub fn Watches.release(edit self, blocks: Blocks, watch: Watch) {
  if @target(watch) is some(target) {
    position = @entries[watch.index].position
    moved = @by_block.remove(blocks.containing(target), position)
    @entries[moved].position = position
  }

  @entries[watch.index].state = :vacant
  @vacant.push(watch.index)
}

pub fn Watches.target_at(self, index: u32) -> Address { @entries[index].target }

// Empties a block's list, and returns the entries that it had. Each has to be pointed again, or
// emptied.
pub fn Watches.take_all(edit self, block: BlockId) -> List<u32> { @by_block.take_all(block) }

// Gives a target to an entry that isn't in any list.
pub fn Watches.point(edit self, blocks: Blocks, index: u32, target: Address) {
  edit entry = @entries[index]
  entry.target = u32(target)
  entry.position = @by_block.add(blocks.containing(target), index)
}

// Empties an entry that isn't in any list.
pub fn Watches.empty(edit self, index: u32) { @entries[index].state = :emptied }
