import sim
import ./tests/helpers { hold_object, hold_records, link, link_weakly, slots, small_heap }
import ./tests/misuse { expect_panics_with_watch }

// An isolated call can't change what it captures, so it works on one of these. It takes just the
// Refs and Roots that the heap does, and only a test can make it.
pub fn twin_of(heap: WindowHeap) -> WindowHeap {
  var twin = heap.snapshot()
  twin.stamp = heap.stamp
  twin
}

pub fn is_partway_through_a_lap(heap: WindowHeap) -> Bool {
  not heap.space.blocks.behind.is_empty()
}

test "options that no heap could have are refused" {
  block_size = each(-512, 0, 256, 513, 1 << 33, Int.max_value())
  expect WindowHeap.new(Options { block_count: 1, block_size }) fails :block_size
  expect WindowHeap.new(Options { block_count: each(-1, 0) }) fails :block_count
  expect WindowHeap.new(Options { block_count: each(1 << 20, Int.max_value()) }) fails :capacity
  expect WindowHeap.new(Options { block_count: 2, window_width: each(0, 3) }) fails :window_width
}

test "a new object has empty slots and zeroed bytes" {
  var heap = small_heap(1)
  object = heap.allocate(2, 3)
  expect heap.slot_count(object) == 2 and heap.bytes(object) == [0, 0, 0]
  expect heap.get(object, 0) is none and heap.get(object, 1) is none
}

test "an object's slots and bytes don't disturb each other" {
  var heap = small_heap(1)
  object = heap.allocate(2, 5)
  heap.bytes(object).copy_from("hello")
  heap.set(object, 1, object)
  expect heap.get(object, 0) is none and heap.get(object, 1) == object

  heap.set(object, 1, none)
  expect heap.get(object, 1) is none and heap.bytes(object) == "hello".bytes
}

test "objects are listed oldest first, and none straddles two blocks" {
  var heap = small_heap(2)
  for byte_count in [0, 1, 400, 200] { _ = heap.allocate(0, byte_count) }
  expect heap.objects().map(object => heap.address(object)) == [0, 8, 24, 512]
}

test "an object can fill a block, but can't be larger" {
  var heap = small_heap(2)
  expect heap.allocate(63, 0) succeeds
  expect heap.allocate(0, 504) succeeds
  expect heap.allocate(64, 0) fails :too_large
  expect heap.allocate(0, 505) fails :too_large
  expect heap.allocate(1 << 56, 1 << 56) fails :too_large
}

test "a root finds its object after an allocation, and after other roots are released" {
  var heap = small_heap(2), held = List<Root>()
  for n in 0..3 { held.push(heap.hold(heap.allocate(n, 0))) }
  heap.release(held.remove(0))
  expect held.map(root => heap.slot_count(heap.object(root))) == [1, 2]
}

test "a tuned window finds the edge of the live data, and then copies nothing" {
  var heap = WindowHeap.new(Options { block_count: 100, block_size: 512 })
  var queue = Deque<Root>(), widest = 0, copied_at_half_time = 0
  for arrival in 0..8000 {
    queue.push_back(hold_object(edit heap, 'p', 128))
    if queue.size > 340 { heap.release(try queue.pop_front()) }
    widest = max(widest, heap.window_width())
    if arrival == 4000 { copied_at_half_time = heap.stats.bytes_copied }
  }

  // The live data takes 85 blocks, so the sixteenth block of a window is the first that's alive.
  expect widest == 16 and heap.window_width() == 8
  expect heap.stats.bytes_copied == copied_at_half_time and heap.stats.bytes_survived == 512

  // A full collection starts a new lap, in which the window may widen again.
  heap.collect_all()
  for root in queue { heap.release(root) }
  heap.collect_window()
  expect heap.window_width() == 9
}

test "a tuned window settles when each parcel refers to the next" {
  var heap = WindowHeap.new(Options { block_count: 64, block_size: 512 })
  var queue = Deque<Root>(), copied_at_half_time = 0
  for arrival in 0..4000 {
    parcel = hold_object(edit heap, 'p', 128)
    if queue.last() is some(previous) { link(edit heap, previous, parcel) }
    queue.push_back(parcel)
    if queue.size > 230 { heap.release(try queue.pop_front()) }
    if arrival == 2000 { copied_at_half_time = heap.stats.bytes_copied }
  }

  expect heap.stats.bytes_copied == copied_at_half_time
}

test "a tuned window stops short of the young end, rather than go over old data again" {
  var heap = WindowHeap.new(Options { block_count: 47, block_size: 512 })
  for _ in 0..42 { _ = hold_object(edit heap, 'k', 512) }
  for _ in 0..2000 { heap.release(hold_object(edit heap, 'p')) }
  settled = heap.stats
  for _ in 0..2000 { heap.release(hold_object(edit heap, 'p')) }
  expect heap.stats.bytes_survived == settled.bytes_survived
}

test "a slot is weak until it's stored in the usual way, or emptied" {
  var heap = small_heap(1)
  object = heap.allocate(2, 0)
  heap.set_weak(object, 1, object)
  expect heap.get(object, 1) == object and heap.is_weak(object, 1) and not heap.is_weak(object, 0)

  heap.set(object, 1, object)
  expect heap.get(object, 1) == object and not heap.is_weak(object, 1)

  heap.set_weak(object, 1, object)
  if each(true, false) { heap.set(object, 1, none) } else { heap.set_weak(object, 1, none) }
  expect heap.get(object, 1) is none and not heap.is_weak(object, 1)
  expect heap.stats == Stats { bytes_allocated: 24 }
}

test "a full collection empties a weak slot if it frees the target, and otherwise leaves it weak" {
  var heap = small_heap(4)
  [a, b, c] = hold_records(edit heap, "ABC") else panic("there are three")
  link_weakly(edit heap, c, a)
  link_weakly(edit heap, b, c)
  heap.release(a)

  collection = heap.collect_all()
  expect collection.bytes_freed == 128 and collection.bytes_copied == 256
  expect slots(heap, heap.object(c)) == "empty, empty"
  expect slots(heap, heap.object(b)) == "weak C, empty"
}

test "a weak slot outside the window is remembered, and keeps its target only if it's made ordinary" {
  var heap = small_heap(4)
  held = hold_records(edit heap, "12345678")
  link_weakly(edit heap, held[7], held[0])
  link_weakly(edit heap, held[6], held[1])
  heap.release(held[0])
  expect heap.remembered_count() == 2

  (is_stored_again, freed, copied, slot) = each((false, 128, 384, "empty"), (true, 0, 0, "1"))
  if is_stored_again {
    eighth = heap.object(held[7])
    heap.set(eighth, 0, heap.get(eighth, 0))
    expect not heap.is_weak(eighth, 0)
  }

  window = heap.collect_window()
  expect window.bytes_freed == freed and window.bytes_copied == copied
  expect slots(heap, heap.object(held[7])) == "{slot}, empty"
  expect slots(heap, heap.object(held[6])) == "weak 2, empty"
  expect heap.remembered_count() == 0
}

test "windows free a cycle that spans them if its reference to the older object is weak" {
  var heap = small_heap(4)
  held = hold_records(edit heap, "12345678")
  is_weak = each(true, false)
  link(edit heap, held[0], held[7])
  if is_weak { link_weakly(edit heap, held[7], held[0]) } else { link(edit heap, held[7], held[0]) }
  for root in held { heap.release(root) }

  for _ in 0..2 { heap.collect_window() }
  expect heap.stats.bytes_freed == if is_weak { 1024 } else { 768 }
  if is_weak { expect heap.stats.bytes_copied == 0 }
}

test "a watch finds a dead object, which can be saved, and finds nothing once that's freed" {
  var heap = small_heap(4)
  [a, b] = hold_records(edit heap, "AB") else panic("there are two")
  link(edit heap, a, b)
  watch = heap.watch(heap.object(a), 5)
  for root in [a, b] { heap.release(root) }

  saved = heap.hold(try heap.follow(watch))
  expect heap.collect_all().bytes_freed == 0 and heap.take_notices().is_empty()
  heap.release(saved)
  expect heap.collect_all().bytes_freed == 256 and heap.take_notices() == [5]
  expect heap.take_notices().is_empty()

  _ = hold_records(edit heap, "CD")
  expect heap.follow(watch) is none

  heap.release_watch(watch)
  sim.allow_panics(2)
  expect_panics_with_watch(heap, watch)
}

test "notices go by collection, then by age, then by watch, and releasing a watch withdraws its own" {
  var heap = small_heap(4), by_number = Map<Int, Watch>()
  held = hold_records(edit heap, "12345678")
  for (number, at) in [(80, 7), (30, 2), (29, 1), (10, 0), (21, 1), (40, 3)] {
    by_number[number] = heap.watch(heap.object(held[at]), number)
  }

  for root in held[1..] { heap.release(root) }
  heap.collect_window()
  heap.release_watch(by_number[40])
  heap.release(held[0])
  heap.collect_all()
  expect heap.take_notices() == [29, 21, 30, 10, 80]
}

test "an allocation that's refused has still emptied weak slots, and left notices" {
  var heap = small_heap(1)
  held = hold_records(edit heap, "1234")
  link_weakly(edit heap, held[3], held[0])
  _ = heap.watch(heap.object(held[0]), 7)
  heap.release(held[0])

  expect heap.allocate(0, 248) fails :out_of_memory
  expect heap.stats.bytes_freed == 128 and slots(heap, heap.object(held[3])) == "empty, empty"
  expect heap.take_notices() == [7]
  expect heap.allocate(1, 112) succeeds
}

test "no call on weak slots, watches or notices collects, or ends a Ref's life" {
  var heap = small_heap(1)
  object = heap.allocate(1, 496)
  heap.set_weak(object, 0, object)
  watch = heap.watch(object, 1)
  expect heap.is_weak(object, 0) and heap.follow(watch) == object
  heap.release_watch(watch)
  expect heap.take_notices().is_empty()
  expect heap.get(object, 0) == object and heap.stats == Stats { bytes_allocated: 512 }
}
