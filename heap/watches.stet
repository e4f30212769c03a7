// The weak references that the program has from outside the heap, and the notices that they leave.
//
// Like roots, they're listed by their target's block, so a collection looks only at those into its
// window. Unlike a root, one can outlast its object, and is then in no list.

import ./blocks { BlockId, Blocks }
import ./memory { Address }
import ./referrers { Referrers }

// Finds an object wherever it moves, until the object is freed.
pub type Watch { pub readonly index: u32, generation: Int }

pub Watch is Equal

type State = vacant | watching | emptied

// The generation is that of the last watch to have this entry. The target and the position mean
// something only while it's watching.
type Entry {
  state: State = :vacant,
  target: u32 = 0,
  position: u32 = 0,
  generation: Int = 0,
  // The program's own number for it.
  number: Int = 0,
  // How many watches were made before it. Generations don't tell, since a snapshot may count them
  // from a lower number.
  serial: Int = 0,
}

// Notices are given in the order of their fields. A collection sweeps its older blocks first, and a
// block's older objects have the lower addresses.
data Notice { sweep: Int, address: u32, serial: Int, number: Int }

Notice is Ordered

pub type Watches {
  entries: List<Entry> = [],
  vacant: List<u32> = [],
  by_block: Referrers,
  // The waiting notices, by their watches' entries, so that one can be withdrawn in constant time.
  notices: Map<u32, Notice> = Map(),
  // Counts the times that a collection has taken a block's list.
  sweep: Int = 0,
  next_serial: Int = 0,
  // These are counted as a root's are, from far away from any other heap's.
  pub next_generation: Int,
}

// Whether these are the watches `was`, but for the generation that the next one will get.
pub spec fn Watches.is_fork_of(self, was: Watches) -> Bool {
  identical(self, Watches { ..was, next_generation: @next_generation })
}

pub fn Watches.new(block_count: Size, first_generation: Int) -> Watches {
  Watches { by_block: Referrers.new(block_count), next_generation: first_generation }
}

pub fn Watches.add(edit self, blocks: Blocks, target: Address, number: Int) -> Watch {
  index = @vacant.pop() else {
    @entries.push(Entry {})
    u32(@entries.size - 1)
  }

  generation = @next_generation
  @entries[index] = Entry { state: :watching, generation, number, serial: @next_serial }
  @next_generation += 1
  @next_serial += 1
  @point(blocks, index, target)
  Watch { index, generation }
}

// It's none once the object has been freed.
pub fn Watches.target(self, watch: Watch) -> Address? {
  if @entries.get(watch.index) is not some(entry)
      or entry.generation != watch.generation
      or entry.state is :vacant {
    panic("this Watch is from another heap, or has been released")
  }

  if entry.state is :watching { Int(entry.target) } else { none }
}

pub fn Watches.release(edit self, blocks: Blocks, watch: Watch) {
  if @target(watch) is some(target) {
    position = @entries[watch.index].position
    moved = @by_block.remove(blocks.containing(target), position)
    @entries[moved].position = position
  } else {
    @notices.swap_remove(watch.index)
  }

  @entries[watch.index].state = :vacant
  @vacant.push(watch.index)
}

pub fn Watches.take_notices(edit self) -> List<Int> {
  var notices = replace(edit @notices, Map()).values()
  notices.sort()
  notices.map(notice => notice.number)
}

pub fn Watches.target_at(self, index: u32) -> Address { @entries[index].target }

// Empties a block's list, and returns the entries that it had. Each has to be pointed again, or
// emptied.
pub fn Watches.take_all(edit self, block: BlockId) -> List<u32> {
  @sweep += 1
  @by_block.take_all(block)
}

// Gives a target to an entry that isn't in any list.
pub fn Watches.point(edit self, blocks: Blocks, index: u32, target: Address) {
  edit entry = @entries[index]
  entry.target = u32(target)
  entry.position = @by_block.add(blocks.containing(target), index)
}

// Empties an entry from the list that was last taken, and leaves its notice.
pub fn Watches.empty(edit self, index: u32) {
  edit entry = @entries[index]
  entry.state = :emptied
  @notices[index] = Notice {
    sweep: @sweep,
    address: entry.target,
    serial: entry.serial,
    number: entry.number,
  }
}
