// Looks for the waste that this collector is there to avoid, without looking at the tuner's rule:
// going over young objects again and again, when data dies in the order that it arrived.

import olderfirst { Options, Root, WindowHeap }
import random

const block_size = 512
const slot_count = 2

// How each parcel is joined to the one before it. A parcel that dies is unlinked from the next.
type Links = unlinked | to_younger | to_older | both_ways

data Stream { size: Int, life: Int, links: Links, in_transit: Deque<Root> = Deque() }

fn Stream.run(edit self, edit heap: WindowHeap, arrivals: Int) {
  for _ in 0..arrivals {
    parcel = heap.allocate(slot_count, @size - 8 - 8 * slot_count)
    if @in_transit.last() is some(previous) {
      if @links is :to_younger | :both_ways { heap.set(heap.object(previous), 0, parcel) }
      if @links is :to_older | :both_ways { heap.set(parcel, 1, heap.object(previous)) }
    }

    @in_transit.push_back(heap.hold(parcel))
    if @in_transit.size > @life and @in_transit.pop_front() is some(delivered) {
      heap.release(delivered)
      heap.set(heap.object(@in_transit[0]), 1, none)
    }
  }
}

test "once a tuned window has settled, it meets nothing that's alive" (seed: u32) {
  var rng = random.new(seed)
  block_count = rng.between(4, 80)
  var heap = WindowHeap.new(Options { block_count, block_size })

  // Live data takes all but a few of the blocks, and some of it may be kept for good.
  spare_blocks = rng.between(2, max(2, block_count / 3))
  kept_blocks = if rng.chance(0.5) { rng.below(block_count - spare_blocks) } else { 0 }
  for _ in 0..kept_blocks { _ = heap.hold(heap.allocate(0, block_size - 8)) }

  size = 8 * rng.between(3, 32)
  per_block = block_size / size
  life = (block_count - spare_blocks - kept_blocks) * per_block - rng.below(per_block)
  var stream = Stream { size, life, links: each(Links.all) }

  turnover = block_count * per_block
  stream.run(edit heap, 20 * turnover)
  settled = heap.stats
  stream.run(edit heap, 10 * turnover)
  expect heap.stats.bytes_survived == settled.bytes_survived
  expect heap.stats.full_collections == settled.full_collections
}
