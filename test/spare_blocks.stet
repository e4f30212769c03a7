// Checks the figures in the README's advice to leave two blocks to spare.

import olderfirst { Options, WindowHeap }
import ../bench/queue { Queue }
import ./support/checks { check }

const block_size = 32 * 1024

// The bytes copied per byte freed by a queue that keeps this share of a tuned heap alive.
fn cost_of_a_queue(blocks: Int, live_percent: Int) -> F64 {
  var heap = WindowHeap.new(Options { block_count: blocks, block_size })
  records = blocks * block_size / 128
  var parcels = Queue { life: records * live_percent / 100 }
  for _ in 0..40 * records {
    record = heap.allocate(2, 104)
    if parcels.youngest(heap) is some(previous) { heap.set(previous, 0, record) }
    parcels.add(edit heap, record)
  }

  heap.stats.copied_per_freed() else panic("the heap has filled many times")
}

fn main() {
  check(cost_of_a_queue(64, 96).to_fixed(2) == "0.03", "64 blocks copy little with two to spare")
  check(cost_of_a_queue(64, 99).round() == 99.0, "64 blocks copy a lot with under one to spare")
  check(cost_of_a_queue(8, 75) == 0.0, "eight blocks copy nothing with two to spare")
  check(cost_of_a_queue(8, 90).round() == 9.0, "eight blocks copy a lot with under one to spare")
}
