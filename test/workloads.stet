// Runs the bench's workloads at a real size, and checks that a tuned window copies little.

import olderfirst { Options, WindowHeap }
import ../bench/workload { workloads }
import ./support/checks { check }

const block_size = 32 * 1024
const block_count = 1024
const capacity = block_count * block_size

fn main() {
  for workload in workloads {
    var heap = WindowHeap.new(Options { block_count, block_size })
    workload.run(edit heap, capacity, 12)
    cost = heap.stats.copied_per_freed() else panic("the heap has filled many times")
    limit = if workload.cyclic == 0.0 and workload.spread < 0.5 { 0.05 } else { 0.5 }
    check(cost < limit, "{workload.name} copied {cost} bytes per byte freed")
  }
}
