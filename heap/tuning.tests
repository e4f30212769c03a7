// Shows the tuner a window with these percentages of survival. Unless it's short, it has the
// tuner's own width.
fn Tuner.see(
  edit self,
  survival: Int,
  young_end: Int,
  is_end_of_lap: Bool = false,
  blocks_short: Int = 0,
) -> ignorable Int {
  @observe(Collection {
    block_count: @width - blocks_short,
    is_end_of_lap,
    bytes_survived: 0,
    bytes_copied: 0,
    bytes_freed: 0,
    survival_percent: survival,
    young_end_survival_percent: young_end,
  })

  @width
}

fn tuner_at_width_8() -> Tuner { Tuner { width: 8, ceiling: 25, widest: 25 } }

test "dead windows widen a block at a time, up to a quarter of the heap" {
  var tuner = Tuner.new(16)
  expect List.filled_by(5, _ => tuner.see(0, 0)) == [2, 3, 4, 4, 4]
}

test "survival widens the window, leaves it alone or halves it" {
  (survival, width) = each((5, 9), (6, 8), (25, 8), (26, 4), (100, 4))
  var tuner = tuner_at_width_8()
  expect tuner.see(survival, survival) == width
}

test "a window that was costly all through may widen again at once" {
  var tuner = tuner_at_width_8()
  expect tuner.see(100, 100) == 4 and tuner.see(0, 0) == 5
}

test "a window that ran into live data stays narrow until a whole lap hasn't halved it" {
  var tuner = tuner_at_width_8()
  expect tuner.see(2, 15) == 4 and tuner.see(0, 0) == 4
  expect tuner.see(0, 0, is_end_of_lap: true) == 4 and tuner.see(0, 0) == 4
  expect tuner.see(0, 0, is_end_of_lap: true) == 4 and tuner.see(0, 0) == 5
}

test "the next lap may widen to the widest that a halving left, but no more" {
  var tuner = tuner_at_width_8()
  expect List.filled_by(4, _ => tuner.see(100, 100)) == [4, 2, 1, 1]
  tuner.see(100, 100, is_end_of_lap: true)
  expect List.filled_by(4, _ => tuner.see(0, 0)) == [2, 3, 4, 4]
}

test "live data that a window of one block meets doesn't hold back the next lap" {
  var tuner = Tuner.new(16)
  expect tuner.see(100, 100, is_end_of_lap: true) == 1 and tuner.see(0, 0) == 2
}

test "a window has overshot only if its youngest block is more than 12 points above it" {
  (survival, young_end, width) = each((2, 14, 9), (2, 15, 4), (20, 32, 8), (20, 33, 4))
  var tuner = tuner_at_width_8()
  expect tuner.see(survival, young_end) == width
}

test "after an overshoot, a window that narrows further may widen back, but no more" {
  var tuner = tuner_at_width_8()
  expect tuner.see(2, 15) == 4 and tuner.see(100, 100) == 2
  expect List.filled_by(3, _ => tuner.see(0, 0)) == [3, 4, 4]
}

test "a window that the young end cuts short leaves the width alone" {
  (survival, young_end) = each((0, 0), (100, 100), (2, 100))
  var tuner = tuner_at_width_8()
  expect tuner.see(survival, young_end, is_end_of_lap: true, blocks_short: each(1, 7, 8)) == 8
}
