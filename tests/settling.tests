// Looks for the waste that this collector is there to avoid, without looking at the tuner's rule:
// going over young objects again and again, when data dies in the order that it arrived.

import olderfirst { Options, WindowHeap }
import random
import ../bench/queue { Queue }
import ./helpers { hold_object, make_object }

const block_size = 512
const slot_count = 2

// How each parcel is joined to the one before it. A parcel that dies is unlinked from the next.
type Links = unlinked | to_younger | to_older | both_ways

data Stream { size: Int, links: Links, parcels: Queue }

fn Stream.run(edit self, edit heap: WindowHeap, arrivals: Int) {
  for _ in 0..arrivals {
    parcel = heap.allocate(slot_count, @size - 8 - 8 * slot_count)
    if @parcels.youngest(heap) is some(previous) {
      if @links is :to_younger | :both_ways { heap.set(previous, 0, parcel) }
      if @links is :to_older | :both_ways { heap.set(parcel, 1, previous) }
    }

    releases_one = @parcels.is_full()
    @parcels.add(edit heap, parcel)
    if releases_one and @parcels.oldest(heap) is some(oldest) { heap.set(oldest, 1, none) }
  }
}

test "once a tuned window has settled, it meets nothing that's alive" (seed: u32) {
  var rng = random.new(seed)
  block_count = rng.between(4, 80)
  var heap = WindowHeap.new(Options { block_count, block_size })

  // Live data takes all but a few of the blocks, and some of it may be kept for good.
  spare_blocks = rng.between(2, max(2, block_count / 3))
  kept_blocks = if rng.chance(0.5) { rng.below(block_count - spare_blocks) } else { 0 }
  for _ in 0..kept_blocks { _ = heap.hold(heap.allocate(0, block_size - 8)) }

  size = 8 * rng.between(3, 32)
  per_block = block_size / size
  life = (block_count - spare_blocks - kept_blocks) * per_block - rng.below(per_block)
  var stream = Stream { size, links: each(Links.all), parcels: Queue { life } }

  turnover = block_count * per_block
  stream.run(edit heap, 20 * turnover)
  settled = heap.stats
  stream.run(edit heap, 10 * turnover)
  expect heap.stats.bytes_survived == settled.bytes_survived
  expect heap.stats.full_collections == settled.full_collections
}

test "a tuned window finds the edge of the live data, and then copies nothing" {
  var heap = WindowHeap.new(Options { block_count: 100, block_size: 512 })
  var parcels = Queue { life: 340 }, widest = 0, copied_at_half_time = 0
  for arrival in 0..8000 {
    parcels.add(edit heap, make_object(edit heap, 'p', 128))
    widest = max(widest, heap.window_width())
    if arrival == 4000 { copied_at_half_time = heap.stats.bytes_copied }
  }

  // The live data takes 85 blocks, so the sixteenth block of a window is the first that's alive.
  expect widest == 16 and heap.window_width() == 8
  expect heap.stats.bytes_copied == copied_at_half_time and heap.stats.bytes_survived == 512

  // A full collection starts a new lap, in which the window may widen again.
  heap.collect_all()
  for root in parcels.in_transit { heap.release(root) }
  heap.collect_window()
  expect heap.window_width() == 9
}

test "a tuned window settles when each parcel refers to the next" {
  var heap = WindowHeap.new(Options { block_count: 64, block_size: 512 })
  var parcels = Queue { life: 230 }, copied_at_half_time = 0
  for arrival in 0..4000 {
    parcel = make_object(edit heap, 'p', 128)
    if parcels.youngest(heap) is some(previous) { heap.set(previous, 0, parcel) }
    parcels.add(edit heap, parcel)
    if arrival == 2000 { copied_at_half_time = heap.stats.bytes_copied }
  }

  expect heap.stats.bytes_copied == copied_at_half_time
}

test "a tuned window stops short of the young end, rather than go over old data again" {
  var heap = WindowHeap.new(Options { block_count: 47, block_size: 512 })
  for _ in 0..42 { _ = hold_object(edit heap, 'k', 512) }
  for _ in 0..2000 { heap.release(hold_object(edit heap, 'p')) }
  settled = heap.stats
  for _ in 0..2000 { heap.release(hold_object(edit heap, 'p')) }
  expect heap.stats.bytes_survived == settled.bytes_survived
}
