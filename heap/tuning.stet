// Chooses each window's width from the survival in those before it.
//
// A wide window cuts fewer references, each of which keeps its target alive. But a window that
// overshoots the dead data copies live objects, and leaves them behind it to take up room for the
// rest of the lap. That costs far more, so the width grows a block at a time and shrinks by halves.
//
// An overshoot can even end the lap, since what's left behind keeps all that it refers to. So the
// next lap stays narrower, or it would widen to the same edge and end the same way, for ever.

import ./collector { Collection }

// These are percentages of survival.
const low = 5
const high = 25
const steep_rise = 12

type Verdict = overshot | mostly_dead | costly | fair

fn verdict(collection: Collection) -> Verdict {
  survival = collection.survival_percent
  if collection.young_end_survival_percent > survival + steep_rise { return :overshot }
  if survival > high { :costly } else if survival <= low { :mostly_dead } else { :fair }
}

pub type Tuner {
  pub readonly width: Int,
  // The window doesn't widen beyond this until it starts over.
  ceiling: Int,
  widest: Int,
  // The widest that a halving has left the window in this lap.
  halved_to: Int? = none,
}
  claim 1 <= @width <= @widest and 1 <= @ceiling <= @widest
  claim 1 <= (@halved_to else 1) <= @widest

// Starts with one block, and never goes beyond a quarter of the heap.
pub fn Tuner.new(block_count: Size) -> Tuner {
  claim result.widest == max(1, block_count / 4)
  claim result.width == 1 and result.ceiling == result.widest and result.halved_to is none

  widest = max(1, block_count / 4)
  Tuner { width: 1, ceiling: widest, widest }
}

pub fn Tuner.observe(edit self, collection: Collection) {
  spec survival = collection.survival_percent
  spec is_whole = collection.block_count == old @width
  spec has_overshot = is_whole and collection.young_end_survival_percent > survival + 12
  spec halved_to = if is_whole and (has_overshot or survival > 25) and old @width > 1 {
    some(max((old @halved_to) else 1, old @width / 2))
  } else {
    old @halved_to
  }

  claim @widest == old @widest
  claim if survival > 5 { @width <= old @width }
  claim if not is_whole {
    @width == old @width
  } else if has_overshot or survival > 25 {
    @width == max(1, old @width / 2)
  } else if survival <= 5 and old @width < old @ceiling {
    @width == old @width + 1
  } else {
    @width == old @width
  }

  claim if collection.is_end_of_lap {
    @halved_to is none and @ceiling == (halved_to else @widest)
  } else {
    @halved_to == halved_to
      and @ceiling == if has_overshot { min(old @ceiling, @width) } else { old @ceiling }
  }

  // A window that was cut short by the young end says little about its width.
  if collection.block_count == @width {
    match verdict(collection) {
      :mostly_dead => if @width < @ceiling { @width += 1 }
      :fair => {}
      :costly => @halve()

      // Widening again would only find the same edge, and pay for it again.
      :overshot => {
        @halve()
        @ceiling = min(@ceiling, @width)
      }
    }
  }

  if collection.is_end_of_lap { @ceiling = @halved_to.take() else @widest }
}

fn Tuner.halve(edit self) {
  if @width == 1 { return }
  @width /= 2
  @halved_to = max(@halved_to else 1, @width)
}

// Forgets where windows have run into live data.
pub fn Tuner.lift_ceiling(edit self) {
  claim self == Tuner { width: old @width, ceiling: old @widest, widest: old @widest }

  @ceiling = @widest
  @halved_to = none
}
