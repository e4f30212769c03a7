// The weak references that the program has from outside the heap, and the notices that they leave.
//
// Like roots, they're listed by their target's block, so a collection looks only at those into its
// window. Unlike a root, one can outlast its object, and is then in no list.

import ./blocks { BlockId, Blocks, block_at }
import ./memory { Address }
import ./referrers { Referrers }
import ./roots { are_distinct }

// Finds an object wherever it moves, until the object is freed.
pub type Watch { pub readonly index: u32, generation: Int }

pub Watch is Equal

pub spec fn generation_of(watch: Watch) -> Int { watch.generation }

type State = vacant | watching | emptied

// The generation is that of the last watch to have this entry. The target and the position mean
// something only while it's watching.
type Entry {
  state: State = :vacant,
  target: u32 = 0,
  position: u32 = 0,
  generation: Int = 0,
  // The program's own number for it.
  number: Int = 0,
  // How many watches were made before it. Generations don't tell, since a snapshot may count them
  // from a lower number.
  serial: Int = 0,
}

// Notices are given in the order of their fields. A collection sweeps its older blocks first, and a
// block's older objects have the lower addresses.
data Notice { sweep: Int, address: u32, serial: Int, number: Int }

Notice is Ordered

pub type Watches {
  entries: List<Entry> = [],
  vacant: List<u32> = [],
  by_block: Referrers,
  // The waiting notices, by their watches' entries, so that one can be withdrawn in constant time.
  notices: Map<u32, Notice> = Map(),
  // Counts the times that a collection has taken a block's list.
  sweep: Int = 0,
  next_serial: Int = 0,
  // These are counted as a root's are, from far away from any other heap's.
  pub next_generation: Int,
}

// Whether an entry is in use.
pub spec fn Watches.is_held(self, index: u32) -> Bool {
  @entries.get(index) is some(entry) and entry.state is not :vacant
}

// An entry's object, or -1 if it has none.
pub spec fn Watches.target_of(self, index: u32) -> Int {
  if @entries.get(index) is some(entry) and entry.state is :watching { entry.target } else { -1 }
}

pub spec fn Watches.number_of(self, index: u32) -> Int { @entries.get(index)?.number else 0 }

pub spec fn Watches.is_waiting(self, index: u32) -> Bool { @notices.has(index) }

// One number for each watch whose notice is waiting, in no special order.
pub spec fn Watches.waiting_numbers(self) -> [Int] {
  @notices.keys().map(index => @number_of(index))
}

// All that a program can learn about a watch. The target is -1 once it's emptied.
pub spec data Status { target: Int, number: Int, is_waiting: Bool }

// It's none for a watch that has been released, or was never here.
pub spec fn Watches.find(self, watch: Watch) -> Status? {
  Watch { index, generation } = watch
  if @is_held(index) and @entries.get(index)?.generation == generation {
    Status { target: @target_of(index), number: @number_of(index), is_waiting: @is_waiting(index) }
  } else {
    none
  }
}

// Whether these are the watches `was`, apart from one.
pub spec fn Watches.is_same_but_for(self, was: Watches, watch: Watch) -> Bool {
  (every index: u32 {
    index == watch.index or @target_of(index) == was.target_of(index)
  }) and every other: Watch { other == watch or @find(other) == was.find(other) }
}

// Whether the same watches are in use, wherever they point, and none has been made.
pub spec fn Watches.has_same_watches(self, was: Watches) -> Bool {
  @next_generation == was.next_generation and every index: u32 {
    @is_held(index) == was.is_held(index)
      and @number_of(index) == was.number_of(index)
      and @entries.get(index)?.generation == was.entries.get(index)?.generation
  }
}

// Rule 11, for collections: an empty watch stays empty, no notice is lost, and just the watches
// that have been emptied have new ones.
pub spec fn Watches.has_given_notice(self, was: Watches) -> Bool {
  @has_same_watches(was) and every index: u32 {
    if was.target_of(index) < 0 {
      @target_of(index) < 0 and @is_waiting(index) == was.is_waiting(index)
    } else {
      @is_waiting(index) == (was.is_waiting(index) or @target_of(index) < 0)
    }
  }
}

// The same, though other watches may have come and gone.
pub spec fn Watches.follows_on_from(self, was: Watches) -> Bool {
  every watch: Watch {
    if was.find(watch) is some(before) {
      @find(watch) is some(after)
        and after.number == before.number
        and (before.target >= 0 or after.target < 0)
        and after.is_waiting == (before.is_waiting or (before.target >= 0 and after.target < 0))
    } else {
      @find(watch) is none
    }
  }
}

// Whether these are the watches `was`, but for the generation that the next one will get.
pub spec fn Watches.is_fork_of(self, was: Watches) -> Bool {
  identical(self, Watches { ..was, next_generation: @next_generation })
}

// Whether each of these watches is the same among the others.
pub spec fn Watches.is_part_of(self, other: Watches) -> Bool {
  every index: u32 {
    if @is_held(index) {
      other.is_held(index)
        and other.target_of(index) == @target_of(index)
        and other.number_of(index) == @number_of(index)
        and other.is_waiting(index) == @is_waiting(index)
        and other.entries[index].generation == @entries[index].generation
    }
  }
}

pub spec fn Watches.is_listed(self, width: Int, index: u32) -> Bool {
  @entries.get(index) is some(entry)
    and @by_block.list(block_at(width, entry.target)).get(entry.position) == index
}

// Whether each entry that's in a list is watching and knows where it is, with blocks of this width,
// and each notice is that of an emptied watch.
pub spec fn Watches.is_consistent(self, width: Int) -> Bool {
  opaque

  are_distinct(@vacant)
    and (every index in @vacant { index < @entries.size and not @is_held(index) })
    and (every index: u32 {
      if @notices.get(index) is some(notice) {
        @is_held(index) and @target_of(index) < 0 and notice.number == @number_of(index)
      }
    })
    and every block: BlockId {
      every position, index in @by_block.list(block) {
        @target_of(index) >= 0
          and @entries[index].position == position
          and block_at(width, @entries[index].target) == block
      }
    }
}

// Rule 4: each block lists just the watches into it.
pub spec fn Watches.is_sound(self, width: Int) -> Bool {
  opaque

  @is_consistent(width) and every index: u32 {
    if @target_of(index) >= 0 { @is_listed(width, index) }
  }
}

pub fn Watches.new(block_count: Size, first_generation: Int) -> Watches {
  claim every width: Int { result.is_sound(width) }
  claim every index: u32 { not result.is_held(index) }

  Watches { by_block: Referrers.new(block_count), next_generation: first_generation }
}

pub fn Watches.add(edit self, blocks: Blocks, target: Address, number: Int) -> Watch {
  spec was = old self

  claim result.generation == was.next_generation and @next_generation > was.next_generation
  claim if was.is_sound(blocks.width()) {
    @is_sound(blocks.width())
      and was.find(result) is none
      and @find(result) == Status { target, number, is_waiting: false }
      and @is_same_but_for(was, result)
  }

  claim if was.is_sound(blocks.width()) {
    was.is_part_of(self) and every index: u32 {
      was.is_held(index) == (@is_held(index) and index != result.index)
    }
  }

  index = @vacant.pop() else {
    @entries.push(Entry {})
    u32(@entries.size - 1)
  }

  generation = @next_generation
  @entries[index] = Entry { state: :watching, generation, number, serial: @next_serial }
  @next_generation += 1
  @next_serial += 1
  @point(blocks, index, target)
  Watch { index, generation }
}

// It's none once the object has been freed.
pub fn Watches.target(self, watch: Watch) -> Address? {
  // Whatever Watch it's given, it returns only for one that's in use here.
  claim @find(watch) is some(status) and status.target == (result else -1)

  if @entries.get(watch.index) is not some(entry)
      or entry.generation != watch.generation
      or entry.state is :vacant {
    panic("this Watch is from another heap, or has been released")
  }

  if entry.state is :watching { Int(entry.target) } else { none }
}

pub fn Watches.release(edit self, blocks: Blocks, watch: Watch) {
  spec was = old self

  claim was.find(watch) is not none and @find(watch) is none
  claim if was.is_sound(blocks.width()) {
    @is_sound(blocks.width()) and not @is_waiting(watch.index) and @is_same_but_for(was, watch)
  }

  claim @is_part_of(was) and every index: u32 {
    @is_held(index) == (was.is_held(index) and index != watch.index)
  }

  if @target(watch) is some(target) {
    position = @entries[watch.index].position
    moved = @by_block.remove(blocks.containing(target), position)
    @entries[moved].position = position
  } else {
    @notices.swap_remove(watch.index)
  }

  @entries[watch.index].state = :vacant
  @vacant.push(watch.index)
}

pub fn Watches.take_notices(edit self) -> List<Int> {
  spec was = old self

  claim @has_same_watches(was)
  claim every index: u32 {
    @target_of(index) == was.target_of(index) and not @is_waiting(index)
  }

  claim every width: Int {
    if was.is_sound(width) {
      @is_sound(width) and is_permutation(result, was.waiting_numbers())
    }
  }

  var notices = replace(edit @notices, Map()).values()
  spec unsorted = notices
  prove every width: Int {
    if was.is_sound(width) {
      unsorted.map(notice => notice.number) == was.waiting_numbers()
    }
  }

  notices.sort()
  notices.map(notice => notice.number)
}

pub fn Watches.target_at(self, index: u32) -> Address { @entries[index].target }

// Empties a block's list, and returns the entries that it had. Each has to be pointed again, or
// emptied.
pub fn Watches.take_all(edit self, block: BlockId) -> List<u32> {
  spec was = old self

  claim @has_given_notice(was) and every index: u32 { @target_of(index) == was.target_of(index) }
  claim every width: Int {
    if was.is_sound(width) {
      @is_consistent(width) and are_distinct(result) and every index: u32 {
        target = was.target_of(index)
        result.has(index) == (target >= 0 and block_at(width, target) == block)
          and (target < 0 or @is_listed(width, index) != result.has(index))
      }
    }
  }

  @sweep += 1
  @by_block.take_all(block)
}

// Gives a target to an entry that isn't in any list.
pub fn Watches.point(edit self, blocks: Blocks, index: u32, target: Address) {
  spec was = old self
  spec width = blocks.width()

  claim @has_given_notice(was)
  claim if was.target_of(index) >= 0 {
    every other: u32 {
      @target_of(other) == if other == index { target } else { was.target_of(other) }
    }
  }

  claim if was.is_consistent(width)
      and was.target_of(index) >= 0
      and not was.is_listed(width, index) {
    @is_consistent(width) and every other: u32 {
      @is_listed(width, other) == (other == index or was.is_listed(width, other))
    }
  }

  edit entry = @entries[index]
  entry.target = u32(target)
  entry.position = @by_block.add(blocks.containing(target), index)
}

// Empties an entry from the list that was last taken, and leaves its notice.
pub fn Watches.empty(edit self, index: u32) {
  spec was = old self

  claim if was.target_of(index) >= 0 { @has_given_notice(was) }
  claim every other: u32 {
    @target_of(other) == if other == index { -1 } else { was.target_of(other) }
  }

  claim every width: Int {
    if was.is_consistent(width) and was.target_of(index) >= 0 and not was.is_listed(width, index) {
      @is_consistent(width)
        and every other: u32 { @is_listed(width, other) == was.is_listed(width, other) }
    }
  }

  edit entry = @entries[index]
  entry.state = :emptied
  @notices[index] = Notice {
    sweep: @sweep,
    address: entry.target,
    serial: entry.serial,
    number: entry.number,
  }
}
