// The references that the program holds from outside the heap.
//
// They're listed by their target's block, so a collection looks only at those into its window,
// however many the program holds.

import ./blocks { BlockId, Blocks, block_at }
import ./memory { Address, max_words }
import ./referrers { Referrers }

// Keeps an object alive, and finds it wherever it moves, until it's released.
pub type Root { pub readonly index: u32, generation: Int }

pub Root is Equal

pub spec fn generation_of(root: Root) -> Int { root.generation }

// What a vacant entry has for its target. It isn't an address.
const no_target = max_words

// The generation is that of the last root to have this entry.
type Entry { target: u32 = no_target, position: u32 = 0, generation: Int = 0 }

pub type Roots {
  entries: List<Entry> = [],
  vacant: List<u32> = [],
  by_block: Referrers,
  // Each root gets a new generation. A heap counts them from far away from any other heap's, even
  // one that it shares older roots with.
  pub next_generation: Int,
}

// Whether an entry is in use.
pub spec fn Roots.is_held(self, index: u32) -> Bool {
  index < @entries.size and not @vacant.has(index)
}

pub spec fn Roots.target_of(self, index: u32) -> Int { @entries.get(index)?.target else 0 }

// The object that a root holds, or none if it holds nothing here.
pub spec fn Roots.find(self, root: Root) -> Int? {
  is_current = @entries.get(root.index)?.generation == root.generation
  if @is_held(root.index) and is_current { @target_of(root.index) } else { none }
}

// Whether these are the roots `was`, but for the generation that the next one will get.
pub spec fn Roots.is_fork_of(self, was: Roots) -> Bool {
  identical(self, Roots { ..was, next_generation: @next_generation })
}

// Whether each of these roots is the same among the others.
pub spec fn Roots.is_part_of(self, other: Roots) -> Bool {
  every index: u32 {
    if @is_held(index) {
      other.is_held(index)
        and other.target_of(index) == @target_of(index)
        and other.entries[index].generation == @entries[index].generation
    }
  }
}

pub spec fn Roots.is_listed(self, width: Int, index: u32) -> Bool {
  @entries.get(index) is some(entry)
    and @by_block.list(block_at(width, entry.target)).get(entry.position) == index
}

pub spec fn are_distinct(indexes: [u32]) -> Bool {
  every j in 0..indexes.size {
    every i in 0..j { indexes[i] != indexes[j] }
  }
}

// Whether each entry that's in a list is in use and knows where it is, with blocks of this width.
pub spec fn Roots.is_consistent(self, width: Int) -> Bool {
  opaque

  are_distinct(@vacant)
    and (every index in @vacant {
      index < @entries.size and @entries[index].target == no_target
    })
    and every block: BlockId {
      every position, index in @by_block.list(block) {
        @is_held(index)
          and @entries[index].position == position
          and block_at(width, @entries[index].target) == block
      }
    }
}

// Whether each block lists just the roots into it.
pub spec fn Roots.is_sound(self, width: Int) -> Bool {
  opaque

  @is_consistent(width) and every index: u32 {
    if @is_held(index) { @is_listed(width, index) }
  }
}

// Whether the same roots are held, wherever they point, and none has been made.
pub spec fn Roots.has_same_roots(self, was: Roots) -> Bool {
  @vacant == was.vacant
    and @next_generation == was.next_generation
    and @entries.size == was.entries.size
    and every index, entry in @entries { entry.generation == was.entries[index].generation }
}

// Whether the same roots are held, though others may have come and gone.
pub spec fn Roots.holds_same(self, was: Roots) -> Bool {
  every root: Root { (@find(root) is none) == (was.find(root) is none) }
}

pub fn Roots.new(block_count: Size, first_generation: Int) -> Roots {
  claim every width: Int { result.is_sound(width) }
  claim every index: u32 { not result.is_held(index) }

  Roots { by_block: Referrers.new(block_count), next_generation: first_generation }
}

pub fn Roots.hold(edit self, blocks: Blocks, target: Address) -> Root {
  spec was = old self

  claim result.generation == was.next_generation and @next_generation > was.next_generation
  claim if was.is_sound(blocks.width()) {
    @is_sound(blocks.width())
      and @find(result) == target
      and not was.is_held(result.index)
      and was.is_part_of(self)
      and (every index: u32 {
        index == result.index
          or (@is_held(index) == was.is_held(index) and @target_of(index) == was.target_of(index))
      })
      and every other: Root { other == result or @find(other) == was.find(other) }
  }

  index = @vacant.pop() else {
    @entries.push(Entry {})
    u32(@entries.size - 1)
  }

  @entries[index].generation = @next_generation
  @next_generation += 1
  @point(blocks, index, target)
  Root { index, generation: @entries[index].generation }
}

pub fn Roots.target(self, root: Root) -> Address {
  // Whatever Root it's given, it returns only for one that's held here.
  claim every width: Int {
    if @is_sound(width) { @find(root) == Int(result) }
  }

  if @entries.get(root.index) is not some(entry)
      or entry.generation != root.generation
      or entry.target == no_target {
    panic("this Root is from another heap, or has been released")
  }

  entry.target
}

pub fn Roots.release(edit self, blocks: Blocks, root: Root) {
  spec was = old self

  claim if was.is_sound(blocks.width()) {
    @is_sound(blocks.width())
      and was.find(root) is not none
      and @find(root) is none
      and @is_part_of(was)
      and (every index: u32 {
        @is_held(index) == (was.is_held(index) and index != root.index)
          and (index == root.index or @target_of(index) == was.target_of(index))
      })
      and every other: Root { other == root or @find(other) == was.find(other) }
  }

  block = blocks.containing(@target(root))
  position = @entries[root.index].position
  moved = @by_block.remove(block, position)
  @entries[moved].position = position
  @entries[root.index].target = no_target
  @vacant.push(root.index)
}

// The entries of the roots into a block.
pub fn Roots.into(self, block: BlockId) -> [u32] {
  claim every width: Int {
    if @is_sound(width) {
      every index: u32 {
        result.has(index) == (@is_held(index) and block_at(width, @target_of(index)) == block)
      }
    }
  }

  @by_block.into(block)
}

pub fn Roots.target_at(self, index: u32) -> Address { @entries[index].target }

// Empties a block's list, and returns the entries that it had. Each has to be pointed again.
pub fn Roots.take_all(edit self, block: BlockId) -> List<u32> {
  spec was = old self

  claim @has_same_roots(was) and every index: u32 { @target_of(index) == was.target_of(index) }
  claim every width: Int {
    if was.is_sound(width) {
      @is_consistent(width) and are_distinct(result) and every index: u32 {
        result.has(index) == (was.is_held(index) and block_at(width, was.target_of(index)) == block)
          and (not was.is_held(index) or @is_listed(width, index) != result.has(index))
      }
    }
  }

  @by_block.take_all(block)
}

// Gives a target to an entry that isn't in any list.
pub fn Roots.point(edit self, blocks: Blocks, index: u32, target: Address) {
  spec was = old self
  spec width = blocks.width()

  claim @has_same_roots(was)
  claim every other: u32 {
    @target_of(other) == if other == index { target } else { was.target_of(other) }
  }

  claim if was.is_consistent(width) and was.is_held(index) and not was.is_listed(width, index) {
    @is_consistent(width) and every other: u32 {
      @is_listed(width, other) == (other == index or was.is_listed(width, other))
    }
  }

  edit entry = @entries[index]
  entry.target = u32(target)
  entry.position = @by_block.add(blocks.containing(target), index)
}
