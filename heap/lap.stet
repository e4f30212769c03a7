// Notices when windows have stopped paying their way.
//
// As dead cycles pile up, each lap copies all of them to free a little less than the last one did.
// That can go on for a long time before an allocation finds no room at all.

import ./collector { Collection }

// What the windows have done since they last started over.
pub data Lap { bytes_survived: Int = 0, bytes_freed: Int = 0 }

// Counts a window, and returns true if it ends a lap that kept more than twice what it freed. A
// full collection costs about as much as such a lap, so little is lost if there were no cycles
// after all.
pub fn Lap.ends_poorly(edit self, window: Collection) -> Bool {
  spec survived = old @bytes_survived + window.bytes_survived
  spec freed = old @bytes_freed + window.bytes_freed

  claim result == (window.is_end_of_lap and survived > 2 * freed)
  claim @bytes_survived == if window.is_end_of_lap { 0 } else { survived }
  claim @bytes_freed == if window.is_end_of_lap { 0 } else { freed }

  @bytes_survived += window.bytes_survived
  @bytes_freed += window.bytes_freed
  if not window.is_end_of_lap { return false }

  is_poor = @bytes_survived > 2 * @bytes_freed
  self = Lap {}
  is_poor
}
