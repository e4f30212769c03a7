// The weak references that the program has from outside the heap, and the notices that they leave.
//
// Unlike a root, a watch can outlast its object, and is then emptied.

part proofs/watches

import ./blocks { BlockId, Blocks }
import ./handles { Generation, Handles }
import ./memory { Address }

pub data Numbers {
  // The program's own number for a watch.
  number: Int,
  // How many watches were made before it. Generations don't tell, since a snapshot may count them
  // from a lower number.
  serial: Int,
}

// Finds an object wherever it moves, until the object is freed.
pub type Watch { pub readonly index: u32, generation: Generation }

pub Watch is Equal

// Notices are given in the order of their fields. A collection sweeps its older blocks first, and a
// block's older objects have the lower addresses.
data Notice { sweep: Int, address: u32, serial: Int, number: Int }

Notice is Ordered

pub type Watches {
  pub readonly table: Handles<Numbers>,
  // The waiting notices, by their watches' entries, so that one can be withdrawn in constant time.
  notices: Map<u32, Notice> = Map(),
  // Counts the times that a collection has taken a block's list.
  sweep: Int = 0,
  next_serial: Int = 0,
}

pub fn Watches.new(block_count: Size, first_generation: Generation) -> Watches {
  claim every width: Int { result.is_sound(width) }
  claim every index: u32 { not result.is_held(index) }

  Watches { table: Handles.new(block_count, first_generation) }
}

pub fn Watches.fork(self, first_generation: Generation) -> Watches {
  claim every width: Int {
    if @is_sound(width) { result.is_sound(width) }
  }

  Watches { ..self, table: @table.fork(first_generation), notices: copy @notices }
}

pub fn Watches.add(edit self, blocks: Blocks, target: Address, number: Int) -> Watch {
  spec was = old self

  claim result.generation == was.table.next_generation
    and @table.next_generation > was.table.next_generation
  claim if was.is_sound(blocks.width()) {
    @is_sound(blocks.width())
      and was.find(result) is none
      and @find(result) == Status { target, number, is_waiting: false }
      and @is_same_but_for(was, result)
  }

  claim if was.is_sound(blocks.width()) {
    was.is_part_of(self) and every index: u32 {
      was.is_held(index) == (@is_held(index) and index != result.index)
    }
  }

  (index, generation) = @table.add(blocks, target, Numbers { number, serial: @next_serial })
  @next_serial += 1
  Watch { index, generation }
}

// It's none once the object has been freed.
pub fn Watches.target(self, watch: Watch) -> Address? {
  // Whatever Watch it's given, it returns only for one that's in use here.
  claim @find(watch) is some(status) and status.target == (result else -1)

  if not @table.has(watch.index, watch.generation) {
    panic("this Watch is from another heap, or has been released")
  }

  @table.target_at(watch.index)
}

pub fn Watches.release(edit self, blocks: Blocks, watch: Watch) {
  spec was = old self

  claim was.find(watch) is not none and @find(watch) is none
  claim if was.is_sound(blocks.width()) {
    @is_sound(blocks.width()) and not @is_waiting(watch.index) and @is_same_but_for(was, watch)
  }

  claim @is_part_of(was) and every index: u32 {
    @is_held(index) == (was.is_held(index) and index != watch.index)
  }

  if @target(watch) is none { @notices.swap_remove(watch.index) }
  @table.release(blocks, watch.index)
}

pub fn Watches.take_notices(edit self) -> List<Int> {
  spec was = old self

  claim identical(@table, was.table)
  claim every index: u32 { not @is_waiting(index) }
  claim every width: Int {
    if was.is_sound(width) {
      @is_sound(width) and is_permutation(result, was.waiting_numbers())
    }
  }

  var notices = replace(edit @notices, Map()).values()
  spec unsorted = notices
  prove every width: Int {
    if was.is_sound(width) {
      unsorted.map(notice => notice.number) == was.waiting_numbers()
    }
  }

  notices.sort()
  notices.map(notice => notice.number)
}

// The target of an entry from the list that was last taken.
pub fn Watches.target_at(self, index: u32) -> Address {
  @table.target_at(index) else panic("an emptied watch is in no list")
}

pub fn Watches.take_all(edit self, block: BlockId) -> List<u32> {
  claim @has_given_notice(old self)
  claim if (old self).has_true_notices() { @has_true_notices() }

  @sweep += 1
  @table.take_all(block)
}

pub fn Watches.point(edit self, blocks: Blocks, index: u32, target: Address) {
  spec was = old self

  claim if was.target_of(index) >= 0 { @has_given_notice(was) }
  claim if was.target_of(index) >= 0 and was.has_true_notices() { @has_true_notices() }

  @table.point(blocks, index, target)
}

// Empties an entry from the list that was last taken, and leaves its notice.
pub fn Watches.empty(edit self, index: u32) {
  spec was = old self

  claim if was.target_of(index) >= 0 { @has_given_notice(was) }
  claim if was.target_of(index) >= 0 and was.has_true_notices() { @has_true_notices() }

  Numbers { number, serial } = @table.label_at(index)
  address = u32(@target_at(index))
  @table.empty(index)
  @notices[index] = Notice { sweep: @sweep, address, serial, number }
}
