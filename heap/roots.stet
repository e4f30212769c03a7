// The references that the program holds from outside the heap.

part proofs/roots

import ./blocks { BlockId, Blocks }
import ./handles { Generation, Handles }
import ./memory { Address }

// Keeps an object alive, and finds it wherever it moves, until it's released.
pub type Root { pub readonly index: u32, generation: Generation }

pub Root is Equal

pub type Roots { pub readonly table: Handles<()> }

pub fn Roots.new(block_count: Size, first_generation: Generation) -> Roots {
  claim every width: Int { result.is_sound(width) }
  claim every index: u32 { not result.is_held(index) }

  Roots { table: Handles.new(block_count, first_generation) }
}

pub fn Roots.fork(self, first_generation: Generation) -> Roots {
  Roots { table: @table.fork(first_generation) }
}

pub fn Roots.hold(edit self, blocks: Blocks, target: Address) -> Root {
  spec was = old self

  claim result.generation == was.table.next_generation
    and @table.next_generation > was.table.next_generation
  claim if was.is_sound(blocks.width()) {
    @is_sound(blocks.width())
      and @find(result) == target
      and not was.is_held(result.index)
      and was.table.is_part_of(@table)
      and @table.is_same_but_for(was.table, result.index)
      and every other: Root { other == result or @find(other) == was.find(other) }
  }

  (index, generation) = @table.add(blocks, target, ())
  Root { index, generation }
}

pub fn Roots.target(self, root: Root) -> Address {
  // Whatever Root it's given, it returns only for one that's held here.
  claim @find(root) == Int(result)

  @check(root)
  @target_at(root.index)
}

pub fn Roots.release(edit self, blocks: Blocks, root: Root) {
  spec was = old self

  claim if was.is_sound(blocks.width()) {
    @is_sound(blocks.width())
      and was.find(root) is not none
      and @find(root) is none
      and not @is_held(root.index)
      and @table.is_part_of(was.table)
      and @table.is_same_but_for(was.table, root.index)
      and every other: Root { other == root or @find(other) == was.find(other) }
  }

  @check(root)
  @table.release(blocks, root.index)
}

fn Roots.check(self, root: Root) {
  if not @table.has(root.index, root.generation) {
    panic("this Root is from another heap, or has been released")
  }
}

pub fn Roots.target_at(self, index: u32) -> Address {
  @table.target_at(index) else panic("a root is never emptied")
}

pub fn Roots.take_all(edit self, block: BlockId) -> List<u32> { @table.take_all(block) }

pub fn Roots.point(edit self, blocks: Blocks, index: u32, target: Address) {
  @table.point(blocks, index, target)
}
