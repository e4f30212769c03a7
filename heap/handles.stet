// A table of references from outside the heap. The roots are one, and the watches are another.
//
// They're listed by their target's block, so a collection looks only at those into its window,
// however many the program has. One that has been emptied is in no list.

part proofs/handles

import ./blocks { BlockId, Blocks, block_at }
import ./memory { Address, max_words }
import ./referrers { Referrers }

// A handle is an entry's index and a generation, and each gets a new generation. A heap counts them
// from far away from any other heap's, even one that it shares older handles with.
pub type Generation = Int where it >= 0

// What a vacant entry has for its generation, so that no handle matches it.
const no_generation = -1

// What an emptied entry has for its target. It isn't an address.
const no_target = max_words

// The position is in the list of its target's block.
type Entry<Label: Plain> {
  target: u32 = no_target,
  position: u32 = 0,
  generation: Int,
  label: Label,
}

// A `Label` is what the table keeps beside each target.
pub type Handles<Label: Plain> {
  entries: List<Entry<Label>> = [],
  vacant: List<u32> = [],
  by_block: Referrers,
  pub readonly next_generation: Generation,
}

pub fn Handles.new(block_count: Size, first_generation: Generation) -> Handles<Label> {
  claim every width: Int { result.is_sound(width) }
  claim every index: u32 { not result.is_held(index) }

  Handles { by_block: Referrers.new(block_count), next_generation: first_generation }
}

// Returns a table with the same handles, whose new ones start from this generation.
pub fn Handles.fork(self, first_generation: Generation) -> Handles<Label> {
  claim result.is_fork_of(self) and result.next_generation == first_generation
  claim every width: Int {
    if @is_sound(width) { result.is_sound(width) }
  }

  Handles { ..copy self, next_generation: first_generation }
}

pub fn Handles.add(edit self, blocks: Blocks, target: Address, label: Label) -> (u32, Generation) {
  spec was = old self

  claim result.1 == was.next_generation and @next_generation > was.next_generation
  claim if was.is_sound(blocks.width()) {
    @is_sound(blocks.width())
      and not was.is_held(result.0)
      and @is_current(result.0, result.1)
      and @target_of(result.0) == target
      and identical(@label_of(result.0), some(label))
      and @is_same_but_for(was, result.0)
  }

  generation = @next_generation
  @next_generation += 1
  entry = Entry { generation, label }
  index = @vacant.pop() else {
    @entries.push(entry)
    u32(@entries.size - 1)
  }

  @entries[index] = entry
  @point(blocks, index, target)
  (index, generation)
}

// It's false for a handle that has been released, or is from another table.
pub fn Handles.has(self, index: u32, generation: Generation) -> Bool {
  claim result == @is_current(index, generation)

  @entries.get(index) is some(entry) and entry.generation == generation
}

// It's none once the entry has been emptied.
pub fn Handles.target_at(self, index: u32) -> Address? {
  claim if @is_held(index) { (result else -1) == @target_of(index) }

  target = @entries[index].target
  if target == no_target { none } else { Int(target) }
}

pub fn Handles.label_at(self, index: u32) -> Label { @entries[index].label }

// Makes an entry vacant.
pub fn Handles.release(edit self, blocks: Blocks, index: u32) {
  spec was = old self

  claim not @is_held(index) and @is_same_but_for(was, index)
  claim if was.is_sound(blocks.width()) and was.is_held(index) { @is_sound(blocks.width()) }

  if @target_at(index) is some(target) {
    position = @entries[index].position
    moved = @by_block.remove(blocks.containing(target), position)
    @entries[moved].position = position
  }

  @entries[index].generation = no_generation
  @vacant.push(index)
}

// The entries that refer into a block.
pub fn Handles.into(self, block: BlockId) -> [u32] {
  claim every width: Int {
    if @is_sound(width) {
      every index: u32 { result.has(index) == @refers_into(width, index, block) }
    }
  }

  @by_block.into(block)
}

// Empties a block's list, and returns the entries that it had. Each has to be pointed again, or
// emptied.
pub fn Handles.take_all(edit self, block: BlockId) -> List<u32> {
  spec was = old self

  claim @has_same_handles(was) and @has_made_none_since(was)
  claim every index: u32 { @target_of(index) == was.target_of(index) }
  claim every width: Int {
    if was.is_sound(width) {
      @is_consistent(width) and are_distinct(result) and every index: u32 {
        result.has(index) == was.refers_into(width, index, block)
          and (was.target_of(index) < 0 or @is_listed(width, index) != result.has(index))
      }
    }
  }

  @by_block.take_all(block)
}

// Gives a target to an entry that isn't in any list.
pub fn Handles.point(edit self, blocks: Blocks, index: u32, target: Address) {
  spec was = old self
  spec width = blocks.width()

  claim @has_same_handles(was) and @has_made_none_since(was)
  claim every other: u32 {
    @target_of(other)
      == if other == index and was.is_held(index) { target } else { was.target_of(other) }
  }

  claim if was.is_consistent(width) and was.is_held(index) and not was.is_listed(width, index) {
    @is_consistent(width) and every other: u32 {
      @is_listed(width, other) == (other == index or was.is_listed(width, other))
    }
  }

  edit entry = @entries[index]
  entry.target = u32(target)
  entry.position = @by_block.add(blocks.containing(target), index)
}

// Takes the target from an entry that isn't in any list. Its handle is still held.
pub fn Handles.empty(edit self, index: u32) {
  spec was = old self

  claim @has_same_handles(was) and @has_made_none_since(was)
  claim every other: u32 {
    @target_of(other) == if other == index { -1 } else { was.target_of(other) }
  }

  claim every width: Int {
    if was.is_consistent(width) and not was.is_listed(width, index) {
      @is_consistent(width)
        and every other: u32 { @is_listed(width, other) == was.is_listed(width, other) }
    }
  }

  @entries[index].target = no_target
}
