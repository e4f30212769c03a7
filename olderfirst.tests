import sim
import tasks

fn small_heap(block_count: Int) -> WindowHeap {
  WindowHeap.new(Options { block_count, block_size: 512 })
}

test "options that no heap could have are refused" {
  block_size = each(-512, 0, 256, 513, 1 << 33, Int.max_value())
  expect WindowHeap.new(Options { block_count: 1, block_size }) fails :block_size
  expect WindowHeap.new(Options { block_count: each(-1, 0) }) fails :block_count
  expect WindowHeap.new(Options { block_count: each(1 << 20, Int.max_value()) }) fails :capacity
}

test "a new object has empty slots and zeroed bytes" {
  var heap = small_heap(1)
  object = heap.allocate(2, 3)
  expect heap.slot_count(object) == 2 and heap.bytes(object) == [0, 0, 0]
  expect heap.get(object, 0) is none and heap.get(object, 1) is none
}

test "an object's slots and bytes don't disturb each other" {
  var heap = small_heap(1)
  object = heap.allocate(2, 5)
  heap.bytes(object).copy_from("hello")
  heap.set(object, 1, object)
  expect heap.get(object, 0) is none and heap.get(object, 1) == object

  heap.set(object, 1, none)
  expect heap.get(object, 1) is none and heap.bytes(object) == "hello".bytes
}

test "objects are listed oldest first, and none straddles two blocks" {
  var heap = small_heap(2)
  for byte_count in [0, 1, 400, 200] { _ = heap.allocate(0, byte_count) }
  expect heap.objects().map(object => heap.address(object)) == [0, 8, 24, 512]
}

test "an object can fill a block, but can't be larger" {
  var heap = small_heap(2)
  expect heap.allocate(63, 0) succeeds
  expect heap.allocate(0, 504) succeeds
  expect heap.allocate(64, 0) fails :too_large
  expect heap.allocate(0, 505) fails :too_large
  expect heap.allocate(1 << 56, 1 << 56) fails :too_large
}

// An isolated call can't change what it captures, so it works on a copy.
fn linked(take heap: WindowHeap, object: Ref, slot: Int, target: Ref) -> WindowHeap {
  heap.set(object, slot, target)
  heap
}

test "a Ref can't be used after an allocation" {
  var heap = small_heap(1)
  stale = heap.allocate(1, 0)
  fresh = heap.allocate(1, 0)
  sim.allow_panics(2)
  expect tasks.isolated(() => heap.get(stale, 0)) fails tasks.StopReport { .. }
  expect tasks.isolated(() => linked(heap, fresh, 0, stale)) fails tasks.StopReport { .. }
}

test "a slot that the object doesn't have can't be used" {
  var heap = small_heap(1)
  object = heap.allocate(1, 8)
  slot = each(-1, 1)
  sim.allow_panics(1)
  expect tasks.isolated(() => linked(heap, object, slot, object)) fails tasks.StopReport { .. }
}

test "a root finds its object after an allocation, and after other roots are released" {
  var heap = small_heap(2), held = List<Root>()
  for n in 0..3 { held.push(heap.hold(heap.allocate(n, 0))) }
  heap.release(held.remove(0))
  expect held.map(root => heap.slot_count(heap.object(root))) == [1, 2]
}

test "a released root can't be used, even once its entry has been reused" {
  var heap = small_heap(1)
  released = heap.hold(heap.allocate(0, 0))
  heap.release(released)
  _ = heap.hold(heap.allocate(0, 0))
  sim.allow_panics(1)
  expect tasks.isolated(() => heap.object(released)) fails tasks.StopReport { .. }
}
