// Chooses each window's width from the survival in the last one.
//
// A wide window cuts fewer references, each of which keeps its target alive. But a window that
// overshoots the dead data copies live objects, and leaves them behind it to take up room for the
// rest of the lap. That costs far more, so the width grows a block at a time and shrinks by halves.

import ./collector { Collection }

// These are percentages of survival.
const low = 5
const high = 25
const steep_rise = 12

type Verdict = overshot | mostly_dead | costly | fair

fn verdict(collection: Collection) -> Verdict {
  survival = collection.survival_percent
  if collection.young_end_survival_percent > survival + steep_rise { return :overshot }
  if survival > high { :costly } else if survival <= low { :mostly_dead } else { :fair }
}

pub type Tuner {
  pub readonly width: Int,
  // The window doesn't widen beyond this until it starts over.
  ceiling: Int,
  widest: Int,
}
  claim 1 <= @width <= @ceiling <= @widest

// Starts with one block, and never goes beyond a quarter of the heap.
pub fn Tuner.new(block_count: Size) -> Tuner {
  claim result.widest == max(1, block_count / 4)
  claim result.width == 1 and result.ceiling == result.widest

  widest = max(1, block_count / 4)
  Tuner { width: 1, ceiling: widest, widest }
}

pub fn Tuner.observe(edit self, collection: Collection) {
  spec survival = collection.survival_percent
  spec is_whole = collection.block_count == old @width
  spec has_overshot = is_whole and collection.young_end_survival_percent > survival + 12

  claim @widest == old @widest
  claim if survival > 5 { @width <= old @width }
  claim if not is_whole {
    @width == old @width
  } else if has_overshot or survival > 25 {
    @width == max(1, old @width / 2)
  } else if survival <= 5 {
    @width == min(old @width + 1, old @ceiling)
  } else {
    @width == old @width
  }

  claim if collection.is_end_of_lap {
    @ceiling == @widest
  } else {
    @ceiling == if has_overshot { @width } else { old @ceiling }
  }

  // A window that was cut short by the young end says little about its width.
  if collection.block_count == @width {
    match verdict(collection) {
      :mostly_dead => if @width < @ceiling { @width += 1 }
      :fair => {}
      :costly => @width = max(1, @width / 2)

      // Widening again would only find the same edge, and pay for it again.
      :overshot => {
        @width = max(1, @width / 2)
        @ceiling = @width
      }
    }
  }

  if collection.is_end_of_lap { @start_over() }
}

pub fn Tuner.start_over(edit self) { @ceiling = @widest }
