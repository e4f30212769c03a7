// Asks for windows and full collections, and sees what they keep, move, remember and report.

import olderfirst { Collection, Stats }
import ./helpers { hold_blocks, hold_object, link, names, small_heap }

test "an empty heap can be collected" {
  var heap = small_heap(1)
  expect heap.collect_all().block_count == 0 and heap.collect_window().block_count == 0
}

test "a full collection keeps what can be reached, in age order and not the order that it's found" {
  var heap = small_heap(3)
  [a, b, c, d, e] =
    "abcde".bytes.map(name => hold_object(edit heap, name, 256)) else panic("there are five")
  link(edit heap, e, d)
  link(edit heap, d, b)
  for root in [a, b, c, d] { heap.release(root) }

  collection = heap.collect_all()
  expect names(heap) == "bde"
  expect heap.get(try heap.get(heap.object(e), 0), 0) == heap.objects()[0]

  // e is at the start of its block already.
  expect collection == Collection {
    block_count: 3,
    is_end_of_lap: true,
    bytes_survived: 768,
    bytes_copied: 512,
    bytes_freed: 512,
    survival_percent: 60,
    young_end_survival_percent: 100,
  }
}

test "memory that's used again is zeroed" {
  var heap = small_heap(1)
  dead = heap.allocate(1, 496)
  heap.set(dead, 0, dead)
  heap.bytes(dead).fill(255)
  heap.collect_all()

  object = heap.allocate(2, 488)
  expect heap.get(object, 0) is none and heap.get(object, 1) is none
  expect heap.bytes(object).all(byte => byte == 0)
}

test "the window moves toward the young end, and then starts over" {
  var heap = small_heap(5, 2)
  held = hold_blocks(edit heap, "abcde")
  for at in [1, 2, 4] { heap.release(held[at]) }
  expect not heap.collect_window().is_end_of_lap and names(heap) == "acde"

  // The window has passed a, so it has to wait for the next lap.
  heap.release(held[0])
  expect not heap.collect_window().is_end_of_lap and names(heap) == "ade"
  expect heap.collect_window().is_end_of_lap and names(heap) == "ad"
  expect heap.collect_window().is_end_of_lap and names(heap) == "d"
}

test "the few survivors of many windows share a block" {
  var heap = small_heap(4)
  for name in "abcd".bytes {
    _ = hold_object(edit heap, name)
    _ = heap.allocate(0, 480)
  }

  for _ in 0..4 { heap.collect_window() }
  expect heap.objects().map(object => heap.address(object)) == [0, 24, 48, 72]
}

test "an object that only a younger one refers to survives, and is found where it has moved" {
  var heap = small_heap(2)
  dead = hold_object(edit heap, 'a', 256)
  target = hold_object(edit heap, 'b', 256)
  source = hold_object(edit heap, 'c', 256)
  link(edit heap, source, target)
  for root in [dead, target] { heap.release(root) }

  heap.collect_window()
  found = try heap.get(heap.object(source), 0)
  expect names(heap) == "bc" and heap.bytes(found)[0] == 'b' and heap.address(found) == 0
}

test "a reference is remembered only while its target will be collected first" {
  var heap = small_heap(4)
  held = hold_blocks(edit heap, "abc")
  link(edit heap, held[0], held[1])
  link(edit heap, held[1], held[1])
  expect heap.remembered_count() == 0

  // Once the window has passed a, all the rest will be collected before it, even a new object.
  heap.collect_window()
  expect heap.remembered_count() == 1
  link(edit heap, held[0], hold_object(edit heap, 'd', 512))
  link(edit heap, held[2], held[0])
  expect heap.remembered_count() == 1

  heap.set(heap.object(held[0]), 0, none)
  expect heap.remembered_count() == 0
}

test "a slot that's written again and again is remembered once" {
  var heap = small_heap(3)
  held = hold_blocks(edit heap, "abc")
  for round in 0..100 { link(edit heap, held[2], held[round % 2]) }
  expect heap.remembered_count() == 1
}

test "the totals cover both kinds of collection, and give the bytes copied per byte freed" {
  var heap = small_heap(2)
  dead = hold_object(edit heap, 'a', 256)
  short_lived = hold_object(edit heap, 'b', 128)
  _ = hold_object(edit heap, 'c', 64)
  heap.collect_window()
  expect heap.stats.copied_per_freed() is none

  heap.release(dead)
  heap.collect_window()
  expect heap.stats.copied_per_freed() == 0.75

  heap.release(short_lived)
  heap.collect_all()
  expect heap.stats == Stats {
    window_collections: 2,
    full_collections: 1,
    bytes_allocated: 448,
    bytes_survived: 448 + 192 + 64,
    bytes_copied: 192 + 64,
    bytes_freed: 256 + 128,
  }
}
