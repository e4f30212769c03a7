// How wide each window is, and when a lap is poor, as NOTES.md gives them.

import olderfirst { Collection, Options }

pub data PlainPolicy {
  width: Int,
  limit: Int? = none,
  // The width after each halving in this lap.
  halvings: List<Int> = [],
  // The windows that allocations have needed in this lap.
  needed: List<Collection> = [],
}

// Takes note of any window.
pub fn PlainPolicy.see(edit self, options: Options, window: Collection) {
  if options.window_width is none and window.block_count == @width {
    if window.young_end_survival_percent - window.survival_percent > 12 {
      @width = max(1, @width / 2)
      @limit = min(@limit else @width, @width)
    } else if window.survival_percent > 25 {
      @width = max(1, @width / 2)
    } else if window.survival_percent <= 5 and @width < (@limit else options.block_count / 4) {
      @width += 1
    }

    if @width < window.block_count { @halvings.push(@width) }
  }
}

pub fn PlainPolicy.is_lap_poor(self) -> Bool {
  @needed.sum(window => window.bytes_survived) > 2 * @needed.sum(window => window.bytes_freed)
}

pub fn PlainPolicy.start_over(edit self) {
  self = PlainPolicy { width: @width, limit: @halvings.max() }
}
