// The terms that claims use for watches and their notices. The rest are their table's.

part of watches

pub spec fn generation_of(watch: Watch) -> Int { watch.generation }

pub spec fn Watches.is_held(self, index: u32) -> Bool { @table.is_held(index) }

pub spec fn Watches.target_of(self, index: u32) -> Int { @table.target_of(index) }

pub spec fn Watches.number_of(self, index: u32) -> Int { @table.label_of(index)?.number else 0 }

pub spec fn Watches.is_waiting(self, index: u32) -> Bool { @notices.has(index) }

// One number for each watch whose notice is waiting, in no special order.
pub spec fn Watches.waiting_numbers(self) -> [Int] {
  @notices.keys().map(index => @number_of(index))
}

// All that a program can learn about a watch. The target is -1 once it's emptied.
pub spec data Status { target: Int, number: Int, is_waiting: Bool }

// It's none for a watch that has been released, or was never here.
pub spec fn Watches.find(self, watch: Watch) -> Status? {
  Watch { index, generation } = watch
  if @table.is_current(index, generation) {
    Status { target: @target_of(index), number: @number_of(index), is_waiting: @is_waiting(index) }
  } else {
    none
  }
}

// Whether each notice is that of an emptied watch, and has its number.
pub spec fn Watches.has_true_notices(self) -> Bool {
  opaque

  every index: u32 {
    if @notices.get(index) is some(notice) {
      @is_held(index) and @target_of(index) < 0 and notice.number == @number_of(index)
    }
  }
}

// The same, and each block lists just the watches into it.
pub spec fn Watches.is_sound(self, width: Int) -> Bool {
  opaque

  @has_true_notices() and @table.is_sound(width)
}

// Whether these are the watches `was`, apart from one.
pub spec fn Watches.is_same_but_for(self, was: Watches, watch: Watch) -> Bool {
  (every index: u32 {
    index == watch.index or @target_of(index) == was.target_of(index)
  }) and every other: Watch { other == watch or @find(other) == was.find(other) }
}

// Rule 11: the same watches are held, an empty one stays empty, no notice is lost, and just the
// watches that have been emptied have new ones.
pub spec fn Watches.has_given_notice(self, was: Watches) -> Bool {
  @table.has_same_handles(was.table) and every index: u32 {
    if was.target_of(index) < 0 {
      @target_of(index) < 0 and @is_waiting(index) == was.is_waiting(index)
    } else {
      @is_waiting(index) == (was.is_waiting(index) or @target_of(index) < 0)
    }
  }
}

// Whether each of these watches is the same among the others.
pub spec fn Watches.is_part_of(self, other: Watches) -> Bool {
  @table.is_part_of(other.table) and every index: u32 {
    if @is_held(index) { other.is_waiting(index) == @is_waiting(index) }
  }
}

// Whether these are the watches `was`, but for the generation that the next one will get.
pub spec fn Watches.is_fork_of(self, was: Watches) -> Bool {
  identical(self, Watches { ..was, table: @table }) and @table.is_fork_of(was.table)
}
