// Running totals of a heap's work.

import ./collector { Collection }

// Sizes include each object's header and padding.
pub data Stats {
  window_collections: Int = 0,
  full_collections: Int = 0,
  bytes_allocated: Int = 0,
  // An object is counted each time that it survives a collection.
  bytes_survived: Int = 0,
  // The survivors that had to move.
  bytes_copied: Int = 0,
  bytes_freed: Int = 0,
}

// What freeing memory has cost. It's none until something has been freed.
pub fn Stats.copied_per_freed(self) -> F64? {
  if @bytes_freed == 0 { none } else { F64(@bytes_copied) / F64(@bytes_freed) }
}

pub fn add_collection(edit stats: Stats, collection: Collection) {
  stats.bytes_survived += collection.bytes_survived
  stats.bytes_copied += collection.bytes_copied
  stats.bytes_freed += collection.bytes_freed
}
