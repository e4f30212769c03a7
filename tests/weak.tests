// Refers to objects without keeping them alive, first by weak slots and then by watches.

import olderfirst { Stats, Watch }
import sim
import ./helpers { hold_records, link, link_weakly, slots, small_heap }
import ./misuse { expect_panics_with_watch }

test "a slot is weak until it's stored in the usual way, or emptied" {
  var heap = small_heap(1)
  object = heap.allocate(2, 0)
  heap.set_weak(object, 1, object)
  expect heap.get(object, 1) == object and heap.is_weak(object, 1) and not heap.is_weak(object, 0)

  heap.set(object, 1, object)
  expect heap.get(object, 1) == object and not heap.is_weak(object, 1)

  heap.set_weak(object, 1, object)
  if each(true, false) { heap.set(object, 1, none) } else { heap.set_weak(object, 1, none) }
  expect heap.get(object, 1) is none and not heap.is_weak(object, 1)
  expect heap.stats == Stats { bytes_allocated: 24 }
}

test "a full collection empties a weak slot if it frees the target, and otherwise leaves it weak" {
  var heap = small_heap(4)
  [a, b, c] = hold_records(edit heap, "ABC") else panic("there are three")
  link_weakly(edit heap, c, a)
  link_weakly(edit heap, b, c)
  heap.release(a)

  collection = heap.collect_all()
  expect collection.bytes_freed == 128 and collection.bytes_copied == 256
  expect slots(heap, heap.object(c)) == "empty, empty"
  expect slots(heap, heap.object(b)) == "weak C, empty"
}

test "a weak slot outside the window is remembered, and keeps its target only if it's made ordinary" {
  var heap = small_heap(4)
  held = hold_records(edit heap, "12345678")
  link_weakly(edit heap, held[7], held[0])
  link_weakly(edit heap, held[6], held[1])
  heap.release(held[0])
  expect heap.remembered_count() == 2

  (is_stored_again, freed, copied, slot) = each((false, 128, 384, "empty"), (true, 0, 0, "1"))
  if is_stored_again {
    eighth = heap.object(held[7])
    heap.set(eighth, 0, heap.get(eighth, 0))
    expect not heap.is_weak(eighth, 0)
  }

  window = heap.collect_window()
  expect window.bytes_freed == freed and window.bytes_copied == copied
  expect slots(heap, heap.object(held[7])) == "{slot}, empty"
  expect slots(heap, heap.object(held[6])) == "weak 2, empty"
  expect heap.remembered_count() == 0
}

test "windows free a cycle that spans them if its reference to the older object is weak" {
  var heap = small_heap(4)
  held = hold_records(edit heap, "12345678")
  is_weak = each(true, false)
  link(edit heap, held[0], held[7])
  if is_weak { link_weakly(edit heap, held[7], held[0]) } else { link(edit heap, held[7], held[0]) }
  for root in held { heap.release(root) }

  for _ in 0..2 { heap.collect_window() }
  expect heap.stats.bytes_freed == if is_weak { 1024 } else { 768 }
  if is_weak { expect heap.stats.bytes_copied == 0 }
}

test "a watch finds a dead object, which can be saved, and finds nothing once that's freed" {
  var heap = small_heap(4)
  [a, b] = hold_records(edit heap, "AB") else panic("there are two")
  link(edit heap, a, b)
  watch = heap.watch(heap.object(a), 5)
  for root in [a, b] { heap.release(root) }

  saved = heap.hold(try heap.follow(watch))
  expect heap.collect_all().bytes_freed == 0 and heap.take_notices().is_empty()
  heap.release(saved)
  expect heap.collect_all().bytes_freed == 256 and heap.take_notices() == [5]
  expect heap.take_notices().is_empty()

  _ = hold_records(edit heap, "CD")
  expect heap.follow(watch) is none

  heap.release_watch(watch)
  sim.allow_panics(2)
  expect_panics_with_watch(heap, watch)
}

test "notices go by collection, then by age, then by watch, and releasing a watch withdraws its own" {
  var heap = small_heap(4), by_number = Map<Int, Watch>()
  held = hold_records(edit heap, "12345678")
  for (number, at) in [(80, 7), (30, 2), (29, 1), (10, 0), (21, 1), (40, 3)] {
    by_number[number] = heap.watch(heap.object(held[at]), number)
  }

  for root in held[1..] { heap.release(root) }
  heap.collect_window()
  heap.release_watch(by_number[40])
  heap.release(held[0])
  heap.collect_all()
  expect heap.take_notices() == [29, 21, 30, 10, 80]
}

test "an allocation that's refused has still emptied weak slots, and left notices" {
  var heap = small_heap(1)
  held = hold_records(edit heap, "1234")
  link_weakly(edit heap, held[3], held[0])
  _ = heap.watch(heap.object(held[0]), 7)
  heap.release(held[0])

  expect heap.allocate(0, 248) fails :out_of_memory
  expect heap.stats.bytes_freed == 128 and slots(heap, heap.object(held[3])) == "empty, empty"
  expect heap.take_notices() == [7]
  expect heap.allocate(1, 112) succeeds
}

test "no call on weak slots, watches or notices collects, or ends a Ref's life" {
  var heap = small_heap(1)
  object = heap.allocate(1, 496)
  heap.set_weak(object, 0, object)
  watch = heap.watch(object, 1)
  expect heap.is_weak(object, 0) and heap.follow(watch) == object
  heap.release_watch(watch)
  expect heap.take_notices().is_empty()
  expect heap.get(object, 0) == object and heap.stats == Stats { bytes_allocated: 512 }
}
