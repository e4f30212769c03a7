// The references that the program holds from outside the heap.
//
// They're listed by their target's block, so a collection looks only at those into its window,
// however many the program holds.

import ./blocks { BlockId, Blocks }
import ./memory { Address }
import ./referrers { Referrers }

// Keeps an object alive, and finds it wherever it moves, until it's released.
pub type Root { index: u32, generation: Int }

pub Root is Equal

// The generation goes up whenever a root that has this entry is released.
type Entry { target: u32 = 0, position: u32 = 0, generation: Int }

pub type Roots {
  entries: List<Entry> = [],
  vacant: List<u32> = [],
  by_block: Referrers,
  // Each heap has its own, far from any other's.
  first_generation: Int,
}

pub fn Roots.new(block_count: Size, first_generation: Int) -> Roots {
  Roots { by_block: Referrers.new(block_count), first_generation }
}

pub fn Roots.hold(edit self, blocks: Blocks, target: Address) -> Root {
  index = @vacant.pop() else {
    @entries.push(Entry { generation: @first_generation })
    u32(@entries.size - 1)
  }

  @point(blocks, index, target)
  Root { index, generation: @entries[index].generation }
}

pub fn Roots.target(self, root: Root) -> Address {
  if @entries.get(root.index) is not some(entry) or entry.generation != root.generation {
    panic("this Root is from another heap, or has been released")
  }

  entry.target
}

pub fn Roots.release(edit self, blocks: Blocks, root: Root) {
  block = blocks.containing(@target(root))
  position = @entries[root.index].position
  moved = @by_block.remove(block, position)
  @entries[moved].position = position
  @entries[root.index].generation += 1
  @vacant.push(root.index)
}

pub fn Roots.each_target(self, block: BlockId, visit: fn(Address)) {
  for index in @by_block.into(block) { visit(@entries[index].target) }
}

// Points the roots into a block at their objects' new addresses. A window's older blocks have to go
// first, since these roots may join their lists, and mustn't be forwarded twice.
pub fn Roots.forward(
  edit self,
  blocks: Blocks,
  block: BlockId,
  destination: fn(Address) -> Address,
) {
  for index in @by_block.take_all(block) {
    @point(blocks, index, destination(@entries[index].target))
  }
}

fn Roots.point(edit self, blocks: Blocks, index: u32, target: Address) {
  edit entry = @entries[index]
  entry.target = u32(target)
  entry.position = @by_block.add(blocks.containing(target), index)
}
