// Duplicates records, in heaps that have room and in heaps that have to collect.

import olderfirst { Ref, Stats, WindowHeap }
import ./helpers { make_records, names, out_of_memory_message, slots, small_heap }

// Makes and holds up to three records, and returns one more that refers to itself and isn't held.
fn make_unheld_loop(edit heap: WindowHeap, held: Int, is_weak: Bool) -> Ref {
  records = make_records(edit heap, "ABC"[..held] + "L")
  for record in records[..held] { _ = heap.hold(record) }
  last = records[held]
  if is_weak { heap.set_weak(last, 0, last) } else { heap.set(last, 0, last) }
  last
}

test "a duplicate is the youngest object, and has bytes of its own" {
  var heap = small_heap(4)
  original = heap.allocate(2, 104)
  heap.bytes(original)[..12].copy_from("at the depot")
  bytes = copy heap.bytes(original)

  made = heap.duplicate(original)
  [a, d] = heap.objects() else panic("there are two")
  expect d == made and slots(heap, d) == "empty, empty" and heap.bytes(d) == bytes
  expect heap.stats == Stats { bytes_allocated: 256 }

  (written, other) = each((d, a), (a, d))
  heap.bytes(written)[..9].copy_from("delivered")
  expect heap.bytes(other) == bytes
}

test "a duplicate's slots are ordinary or weak as its original's are" {
  var heap = small_heap(4)
  [a, b, c] = make_records(edit heap, "ABC") else panic("there are three")
  heap.set(a, 0, b)
  heap.set_weak(a, 1, c)
  d = heap.hold(heap.duplicate(a))
  expect slots(heap, heap.object(d)) == "B, weak C"

  collection = heap.collect_all()
  expect collection.bytes_freed == 256 and collection.bytes_copied == 256
  expect slots(heap, heap.object(d)) == "B, empty"
}

test "a slot that refers to the original still does in the duplicate, and each has its own" {
  var heap = small_heap(4)
  original = heap.allocate(2, 104)
  heap.set(original, 0, original)
  _ = heap.duplicate(original)
  [a, d] = heap.objects() else panic("there are two")
  expect heap.get(d, 0) == a

  (emptied, other) = each((d, a), (a, d))
  heap.set(emptied, 0, none)
  expect heap.get(other, 0) == a
}

test "roots and watches stay with the original" {
  var heap = small_heap(4)
  a = heap.hold(heap.allocate(2, 104))
  watch = heap.watch(heap.object(a), 5)
  _ = heap.duplicate(heap.object(a))
  first = heap.collect_all()
  expect first.bytes_freed == 128 and first.bytes_copied == 0 and heap.take_notices().is_empty()

  _ = heap.hold(heap.duplicate(heap.object(a)))
  heap.release(a)
  second = heap.collect_all()
  expect second.bytes_freed == 128 and second.bytes_copied == 128
  expect heap.take_notices() == [5] and heap.follow(watch) is none
}

test "an object with no slots can be duplicated, from an empty one to one that fills a block" {
  var heap = small_heap(4)
  for byte_count in [0, 5, 504] {
    made = heap.duplicate(heap.allocate(0, byte_count))
    expect heap.slot_count(made) == 0 and heap.bytes(made).size == byte_count
  }

  expect heap.stats.bytes_allocated == 1072
}

test "a heap that's full of live records refuses a duplicate, and leaves them as they were" {
  var heap = small_heap(1)
  records = make_records(edit heap, "ABCD")
  held = records.map(record => heap.hold(record))
  expect heap.duplicate(records[0]) fails :out_of_memory
  expect heap.stats == Stats { window_collections: 1, bytes_allocated: 512, bytes_survived: 512 }
  expect names(heap) == "ABCD" and held.map(root => heap.object(root)) == heap.objects()
}

test "a duplicate's own collection may move its original and its targets, and free a weak one" {
  var heap = small_heap(1)
  [_, a, b, c] = make_records(edit heap, "XABC") else panic("there are four")
  heap.set(a, 0, b)
  heap.set_weak(a, 1, c)
  root = heap.hold(a)
  (is_held, left, expected) = each((true, "ABCA", "B, weak C"), (false, "ABA", "B, empty"))
  if is_held { _ = heap.hold(c) }

  made = heap.duplicate(a)
  expect names(heap) == left and heap.take_notices().is_empty()
  expect slots(heap, made) == expected and slots(heap, heap.object(root)) == expected
}

test "a dead original makes room for its duplicate, which keeps its ordinary targets" {
  var heap = small_heap(1)
  [a, b, c, d] = make_records(edit heap, "ABCD") else panic("there are four")
  heap.set(a, 0, b)
  heap.set_weak(a, 1, a)
  heap.set(b, 0, c)
  _ = heap.hold(d)
  _ = heap.watch(a, 5)

  made = heap.duplicate(a)
  expect names(heap) == "BCDA" and slots(heap, made) == "B, empty"
  expect heap.take_notices() == [5]

  // Nothing is held once the call is over.
  heap.collect_all()
  expect names(heap) == "D"
}

test "a dead original outlasts the collection if its ordinary slots lead back to it" {
  var heap = small_heap(1)
  [_, a, b, _] = make_records(edit heap, "XABY") else panic("there are four")
  heap.set(a, 0, b)
  heap.set_weak(a, 1, a)
  heap.set(b, 0, a)

  made = heap.duplicate(a)
  expect names(heap) == "ABA" and slots(heap, made) == "B, weak A"
  expect heap.get(made, 1) == heap.objects()[0]
}

test "a refused duplicate leaves nothing dead, not even what it would have referred to" {
  var heap = small_heap(1)
  [a, b, c, d] = make_records(edit heap, "ABCD") else panic("there are four")
  heap.set(a, 0, b)
  heap.set(b, 0, a)
  heap.set_weak(c, 0, b)
  for record in [c, d] { _ = heap.hold(record) }
  _ = heap.watch(b, 5)

  expect heap.duplicate(a) fails :out_of_memory
  expect names(heap) == "CD" and heap.take_notices() == [5]
  expect heap.stats.window_collections == 1 and heap.stats.full_collections == 1
}

test "a refused duplicate collects no more than an allocation, if its targets are alive" {
  var heap = small_heap(1)
  [a, b, c, d] = make_records(edit heap, "ABCD") else panic("there are four")
  for (source, target) in [(d, c), (c, a), (a, b), (b, a)] { heap.set(source, 0, target) }
  _ = heap.hold(d)

  expect heap.duplicate(a) fails :out_of_memory
  expect heap.stats == Stats { window_collections: 1, bytes_allocated: 512, bytes_survived: 512 }
}

test "a duplicate's slots are remembered, though its original's needn't be" {
  var heap = small_heap(4)
  [_, a, b, c] = make_records(edit heap, "XABC") else panic("there are four")
  heap.set(a, 0, b)
  heap.set_weak(a, 1, c)
  _ = heap.hold(c)
  expect heap.remembered_count() == 0

  d = heap.hold(heap.duplicate(a))
  expect heap.remembered_count() == 2
  heap.collect_window()
  expect names(heap) == "BCA" and slots(heap, heap.object(d)) == "B, weak C"
}

test "a duplicate's weak slot finds an unheld original, unless the call had to free that" {
  (held, left, expected) = each((2, "ABLL", "weak L, empty"), (3, "ABCL", "empty, empty"))
  var heap = small_heap(1)
  made = heap.duplicate(make_unheld_loop(edit heap, held, is_weak: true))
  expect names(heap) == left and slots(heap, made) == expected
  if held == 2 { expect heap.get(made, 0) == heap.objects()[2] }
}

test "a refusal's reason is true of a duplicate that leaves room, and of an allocation" {
  var heap = small_heap(1)
  original = make_unheld_loop(edit heap, 3, is_weak: false)
  expect (heap.duplicate(original) fails refusal) and "{refusal}" == out_of_memory_message
  expect names(heap) == "ABC"

  refused = heap.stats
  _ = heap.hold(heap.allocate(2, 104))
  expect heap.stats == Stats { ..refused, bytes_allocated: 640 }
  expect (heap.allocate(2, 104) fails next_refusal) and "{next_refusal}" == out_of_memory_message
}
