// The terms that claims use for a table of roots or watches.

part of handles

spec fn Handles.generation_at(self, index: u32) -> Int {
  @entries.get(index)?.generation else no_generation
}

// Whether an entry is in use.
pub spec fn Handles.is_held(self, index: u32) -> Bool { @generation_at(index) != no_generation }

// Whether a handle is this table's, and hasn't been released.
pub spec fn Handles.is_current(self, index: u32, generation: Int) -> Bool {
  @is_held(index) and @generation_at(index) == generation
}

// An entry's object, or -1 if it's vacant or has been emptied.
pub spec fn Handles.target_of(self, index: u32) -> Int {
  target: Int = @entries.get(index)?.target else no_target
  if @is_held(index) and target != no_target { target } else { -1 }
}

// It's none if the entry is vacant.
pub spec fn Handles.label_of(self, index: u32) -> Label? {
  if @is_held(index) { @entries.get(index)?.label } else { none }
}

pub spec fn Handles.refers_into(self, width: Int, index: u32, block: Int) -> Bool {
  @target_of(index) >= 0 and block_at(width, @target_of(index)) == block
}

pub spec fn Handles.is_listed(self, width: Int, index: u32) -> Bool {
  @entries.get(index) is some(entry)
    and entry.target != no_target
    and @by_block.list(block_at(width, entry.target)).get(entry.position) == index
}

pub spec fn are_distinct(indexes: [u32]) -> Bool {
  every j in 0..indexes.size {
    every i in 0..j { indexes[i] != indexes[j] }
  }
}

// Whether each entry that's in a list is in use and knows where it is, with blocks of this width.
pub spec fn Handles.is_consistent(self, width: Int) -> Bool {
  opaque

  are_distinct(@vacant)
    and (every index: u32 {
      @vacant.has(index) == (index < @entries.size and not @is_held(index))
    })
    and every block: BlockId {
      every position, index in @by_block.list(block) {
        @refers_into(width, index, block) and @entries[index].position == position
      }
    }
}

// Rule 4: each block lists just the handles into it.
pub spec fn Handles.is_sound(self, width: Int) -> Bool {
  opaque

  @is_consistent(width) and every index: u32 {
    if @target_of(index) >= 0 { @is_listed(width, index) }
  }
}

// Whether two tables have the same handle and label in an entry, or it's vacant in both.
spec fn Handles.has_same_handle(self, other: Handles<Label>, index: u32) -> Bool {
  @generation_at(index) == other.generation_at(index)
    and identical(@label_of(index), other.label_of(index))
}

// Whether the same handles are held, wherever they point. Others may have come and gone.
pub spec fn Handles.has_same_handles(self, was: Handles<Label>) -> Bool {
  every index: u32 { @has_same_handle(was, index) }
}

// Whether no handle has been made, even for a moment, so the next gets the entry and the generation
// that it would have.
pub spec fn Handles.has_made_none_since(self, was: Handles<Label>) -> Bool {
  @next_generation == was.next_generation
    and @vacant == was.vacant
    and @entries.size == was.entries.size
}

// Whether each entry but one has the handle and the target that it had.
pub spec fn Handles.is_same_but_for(self, was: Handles<Label>, changed: u32) -> Bool {
  every index: u32 {
    index == changed or (@has_same_handle(was, index) and @target_of(index) == was.target_of(index))
  }
}

// Whether each of these handles is among the others, with the same target.
pub spec fn Handles.is_part_of(self, other: Handles<Label>) -> Bool {
  every index: u32 {
    if @is_held(index) {
      @has_same_handle(other, index) and @target_of(index) == other.target_of(index)
    }
  }
}

// Whether this is the table `was`, but for the generation that the next handle will get.
pub spec fn Handles.is_fork_of(self, was: Handles<Label>) -> Bool {
  identical(self, Handles { ..was, next_generation: @next_generation })
}
