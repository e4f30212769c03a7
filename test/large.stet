// Runs the package at a real size: streams of parcels, and the largest structures that one heap of
// that size can hold.

import olderfirst { Options, Root, WindowHeap }
import ../bench/workload { workloads }
import ./support/checks { check }

const block_size = 32 * 1024
const block_count = 1024
const capacity = block_count * block_size

fn run_workloads() {
  for workload in workloads {
    var heap = WindowHeap.new(Options { block_count, block_size })
    workload.run(edit heap, capacity, 12)
    cost = heap.stats.copied_per_freed() else panic("the heap has filled many times")
    limit = if workload.cyclic == 0.0 and workload.spread < 0.5 { 0.05 } else { 0.5 }
    check(cost < limit, "{workload.name} copied {cost} bytes per byte freed")
  }
}

// The bytes copied per byte freed by a queue that keeps this share of a tuned heap alive.
fn cost_of_a_queue(blocks: Int, live_percent: Int) -> F64 {
  var heap = WindowHeap.new(Options { block_count: blocks, block_size }), queue = Deque<Root>()
  records = blocks * block_size / 128
  for _ in 0..40 * records {
    record = heap.allocate(2, 104)
    if queue.last() is some(previous) { heap.set(heap.object(previous), 0, record) }
    queue.push_back(heap.hold(record))
    if 100 * queue.size > live_percent * records and queue.pop_front() is some(oldest) {
      heap.release(oldest)
    }
  }

  heap.stats.copied_per_freed() else panic("the heap has filled many times")
}

// These are the figures in the README's advice on sizing.
fn compare_spare_room() {
  check(cost_of_a_queue(64, 96).to_fixed(2) == "0.03", "64 blocks copy little with two to spare")
  check(cost_of_a_queue(64, 99).round() == 99.0, "64 blocks copy a lot with under one to spare")
  check(cost_of_a_queue(8, 75) == 0.0, "eight blocks copy nothing with two to spare")
  check(cost_of_a_queue(8, 90).round() == 9.0, "eight blocks copy a lot with under one to spare")
}

// One cycle of two million objects, which fills the heap.
fn fill_with_a_cycle(window_width: Int?) {
  var heap = WindowHeap.new(Options { block_count, block_size, window_width })
  first = heap.hold(heap.allocate(1, 0))
  var count = 1
  loop {
    link = heap.allocate(1, 0) catch :out_of_memory { break }
    heap.set(link, 0, heap.get(heap.object(first), 0) else heap.object(first))
    heap.set(heap.object(first), 0, link)
    count += 1
  }

  check(count == capacity / 16, "every byte of the heap can be used")
  if window_width == block_count {
    check(heap.stats.bytes_survived == capacity, "the refusal went over the heap just once")
  }

  var at = heap.object(first)
  for step in 1..=count {
    at = heap.get(at, 0) else panic("the cycle is broken")
    check((at == heap.object(first)) == (step == count), "the cycle has all its objects")
  }

  var saved = heap.snapshot()
  heap.release(first)
  _ = heap.allocate(0, 0)
  check(heap.objects().size == 1, "the dead cycle is cleared")
  check(saved.collect_all().bytes_survived == capacity, "a snapshot still holds the cycle")
}

fn main() {
  run_workloads()
  compare_spare_room()
  fill_with_a_cycle(none)
  fill_with_a_cycle(block_count)
}
