// Fills a heap with one cycle of two million objects, and then lets the cycle die.

import olderfirst { Options, WindowHeap }
import ./support/checks { check }

const block_size = 32 * 1024
const block_count = 1024
const capacity = block_count * block_size

fn fill_with_a_cycle(window_width: Int?) {
  var heap = WindowHeap.new(Options { block_count, block_size, window_width })
  first = heap.hold(heap.allocate(1, 0))
  var count = 1
  loop {
    link = heap.allocate(1, 0) catch :out_of_memory { break }
    heap.set(link, 0, heap.get(heap.object(first), 0) else heap.object(first))
    heap.set(heap.object(first), 0, link)
    count += 1
  }

  check(count == capacity / 16, "every byte of the heap can be used")
  if window_width == block_count {
    check(heap.stats.bytes_survived == capacity, "the refusal went over the heap just once")
  }

  var at = heap.object(first)
  for step in 1..=count {
    at = heap.get(at, 0) else panic("the cycle is broken")
    check((at == heap.object(first)) == (step == count), "the cycle has all its objects")
  }

  var saved = heap.snapshot()
  heap.release(first)
  _ = heap.allocate(0, 0)
  check(heap.objects().size == 1, "the dead cycle is cleared")
  check(saved.collect_all().bytes_survived == capacity, "a snapshot still holds the cycle")
}

fn main() {
  fill_with_a_cycle(none)
  fill_with_a_cycle(block_count)
}
