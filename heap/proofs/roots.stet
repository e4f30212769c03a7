// The terms that claims use for roots. The rest are their table's.

part of roots

pub spec fn generation_of(root: Root) -> Int { root.generation }

pub spec fn Roots.is_held(self, index: u32) -> Bool { @table.is_held(index) }

pub spec fn Roots.target_of(self, index: u32) -> Int { @table.target_of(index) }

// The object that a root holds, or none if it holds nothing here.
pub spec fn Roots.find(self, root: Root) -> Int? {
  if @table.is_current(root.index, root.generation) { @target_of(root.index) } else { none }
}

// Whether each block lists just the roots into it, and none has been emptied.
pub spec fn Roots.is_sound(self, width: Int) -> Bool {
  opaque

  @table.is_sound(width) and every index: u32 {
    if @is_held(index) { @target_of(index) >= 0 }
  }
}
