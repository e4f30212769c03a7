// Makes heaps, objects and roots. Each other topic has a file in tests/. Those can't see inside a
// heap, so the two helpers that do are here.

import ./tests/helpers { small_heap }

// An isolated call can't change what it captures, so it works on one of these. It takes just the
// Refs and Roots that the heap does, and only a test can make it.
pub fn twin_of(heap: WindowHeap) -> WindowHeap {
  var twin = heap.snapshot()
  twin.stamp = heap.stamp
  twin
}

pub fn is_partway_through_a_lap(heap: WindowHeap) -> Bool {
  not heap.space.blocks.behind.is_empty()
}

test "options that no heap could have are refused" {
  block_size = each(-512, 0, 256, 513, 1 << 33, Int.max_value())
  expect WindowHeap.new(Options { block_count: 1, block_size }) fails :block_size
  expect WindowHeap.new(Options { block_count: each(-1, 0) }) fails :block_count
  expect WindowHeap.new(Options { block_count: each(1 << 20, Int.max_value()) }) fails :capacity
  expect WindowHeap.new(Options { block_count: 2, window_width: each(0, 3) }) fails :window_width
}

test "when several options are wrong, the message is for the first of them in a fixed order" {
  (block_count, block_size, message) = each(
    (0, 500, "block_size has to be a power of two from 512 bytes to 4 GiB"),
    (0, 512, "block_count has to be at least 1"),
    (67_108_864, 512, "block_count times block_size has to be less than 32 GiB"),
    (4, 512, "window_width has to be from 1 to block_count"),
  )
  options = Options { block_count, block_size, window_width: 0 }
  expect (WindowHeap.new(options) fails invalid) and "{invalid}" == message
}

test "a new object has empty slots and zeroed bytes" {
  var heap = small_heap(1)
  object = heap.allocate(2, 3)
  expect heap.slot_count(object) == 2 and heap.bytes(object) == [0, 0, 0]
  expect heap.get(object, 0) is none and heap.get(object, 1) is none
}

test "an object's slots and bytes don't disturb each other" {
  var heap = small_heap(1)
  object = heap.allocate(2, 5)
  heap.bytes(object).copy_from("hello")
  heap.set(object, 1, object)
  expect heap.get(object, 0) is none and heap.get(object, 1) == object

  heap.set(object, 1, none)
  expect heap.get(object, 1) is none and heap.bytes(object) == "hello".bytes
}

test "objects are listed oldest first, and none straddles two blocks" {
  var heap = small_heap(2)
  for byte_count in [0, 1, 400, 200] { _ = heap.allocate(0, byte_count) }
  expect heap.objects().map(object => heap.address(object)) == [0, 8, 24, 512]
}

test "an object can fill a block, but can't be larger" {
  var heap = small_heap(2)
  expect heap.allocate(63, 0) succeeds
  expect heap.allocate(0, 504) succeeds
  expect heap.allocate(64, 0) fails :too_large
  expect heap.allocate(0, 505) fails :too_large
  expect heap.allocate(1 << 56, 1 << 56) fails :too_large
}

test "a root finds its object after an allocation, and after other roots are released" {
  var heap = small_heap(2), held = List<Root>()
  for n in 0..3 { held.push(heap.hold(heap.allocate(n, 0))) }
  heap.release(held.remove(0))
  expect held.map(root => heap.slot_count(heap.object(root))) == [1, 2]
}
