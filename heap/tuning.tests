// Shows the tuner a window of its own width, with these percentages of survival.
fn Tuner.see(
  edit self,
  survival: Int,
  young_end: Int,
  is_end_of_lap: Bool = false,
) -> ignorable Int {
  @observe(Collection {
    block_count: @width,
    is_end_of_lap,
    bytes_survived: 0,
    bytes_copied: 0,
    bytes_freed: 0,
    survival_percent: survival,
    young_end_survival_percent: young_end,
  })

  @width
}

fn tuner_at_width_8() -> Tuner { Tuner { width: 8, ceiling: 25, widest: 25 } }

test "dead windows widen a block at a time, up to a quarter of the heap" {
  var tuner = Tuner.new(16)
  expect List.filled_by(5, _ => tuner.see(0, 0)) == [2, 3, 4, 4, 4]
}

test "survival widens the window, leaves it alone or halves it" {
  (survival, width) = each((5, 9), (6, 8), (25, 8), (26, 4), (100, 4))
  var tuner = tuner_at_width_8()
  expect tuner.see(survival, survival) == width
}

test "a window that was costly all through may widen again at once" {
  var tuner = tuner_at_width_8()
  expect tuner.see(100, 100) == 4 and tuner.see(0, 0) == 5
}

test "a window that ran into live data stays narrow until the next lap" {
  var tuner = tuner_at_width_8()
  expect tuner.see(2, 15) == 4 and tuner.see(0, 0) == 4
  expect tuner.see(0, 0, is_end_of_lap: true) == 4 and tuner.see(0, 0) == 5
}
