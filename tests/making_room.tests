// Allocates in heaps that are full, and sees which collections run, and when the object is refused.

import olderfirst { Options, Refusal, Stats, WindowHeap }
import ./helpers { hold_blocks, hold_object, link, names, out_of_memory_message, small_heap }

// The windows and the full collections, and then the bytes survived, copied and freed.
fn WindowHeap.totals(self) -> List<Int> {
  Stats { window_collections, full_collections, bytes_survived, bytes_copied, bytes_freed, .. } =
    @stats
  [window_collections, full_collections, bytes_survived, bytes_copied, bytes_freed]
}

test "an allocation collects only as far as it has to" {
  var heap = small_heap(4)
  held = hold_blocks(edit heap, "abcd")
  for root in held[1..] { heap.release(root) }
  _ = hold_object(edit heap, 'e', 512)
  expect names(heap) == "acde"
  expect heap.stats.window_collections == 2 and heap.stats.full_collections == 0
}

test "a heap that's full of live objects refuses, and recovers once one is released" {
  var heap = small_heap(3)
  held = hold_blocks(edit heap, "abc")
  expect heap.allocate(0, 0) fails :out_of_memory
  heap.release(held[1])
  _ = hold_object(edit heap, 'd', 512)
  expect names(heap) == "acd"
}

test "an allocation can be refused without a full collection, and is told that there's no room" {
  var heap = small_heap(1)
  _ = hold_blocks(edit heap, "a")
  expect heap.allocate(0, 0) fails :out_of_memory
  expect heap.stats.full_collections == 0
  expect "{Refusal.out_of_memory}" == out_of_memory_message
}

test "an object is refused rather than fill a gap before an older one" {
  var heap = small_heap(2)
  held = [256, 256, 240].map(byte_count => heap.hold(heap.allocate(0, byte_count)))
  expect heap.allocate(0, 0) fails :out_of_memory
  expect held.map(root => heap.address(heap.object(root))) == [0, 512, 776]
  expect heap.totals() == [2, 1, 1552, 0, 0]
}

test "a tuned window that takes in the heap's only block is the allocation's last collection" {
  var heap = WindowHeap.new(Options { block_count: 1, block_size: 512 })
  held = List.filled_by(4, _ => hold_object(edit heap, 'a', 128))
  heap.release(held[0])
  _ = hold_object(edit heap, 'b', 128)
  expect heap.totals() == [1, 0, 384, 384, 128]

  expect heap.allocate(1, 112) fails :out_of_memory
  expect heap.totals() == [2, 0, 896, 384, 128]
  heap.collect_all()
  expect heap.totals() == [2, 1, 1408, 384, 128]
}

test "a fixed window that's as wide as the heap is the allocation's last collection" {
  var heap = small_heap(4, 4)
  held = List.filled_by(16, _ => hold_object(edit heap, 'a', 128))
  heap.release(held[0])
  _ = hold_object(edit heap, 'b', 128)
  expect heap.totals() == [1, 0, 1920, 1920, 128]

  expect heap.allocate(1, 112) fails :out_of_memory
  expect heap.totals() == [2, 0, 3968, 1920, 128]
}

test "a dead cycle that spans windows outlasts them, but is cleared before an allocation is refused" {
  var heap = small_heap(4, each(1, 2, 3))
  held = hold_blocks(edit heap, "abcd")
  for at, root in held { link(edit heap, root, held[(at + 1) % 4]) }
  for root in held { heap.release(root) }
  for _ in 0..12 { heap.collect_window() }
  expect names(heap) == "abcd"

  _ = hold_object(edit heap, 'e', 512)
  expect names(heap) == "e" and heap.stats.full_collections == 1
}

test "a dead cycle needs a full collection only if no window takes in the whole heap" {
  (width, totals) = each((4, [1, 0, 1792, 1792, 256]), (3, [2, 1, 3840, 1792, 256]))
  var heap = small_heap(4, width)
  held = List.filled_by(16, _ => hold_object(edit heap, 'a', 128))
  link(edit heap, held[0], held[15])
  link(edit heap, held[15], held[0])
  for at in [0, 15] { heap.release(held[at]) }

  _ = hold_object(edit heap, 'b', 128)
  expect heap.totals() == totals
}

test "a large dead cycle is cleared without waiting for the heap to run out" {
  var heap = small_heap(8)
  held = hold_blocks(edit heap, "abcdefg")
  for at, root in held { link(edit heap, root, held[(at + 1) % 7]) }
  for root in held { heap.release(root) }

  // Windows alone could go on for ever, going over seven blocks to free the eighth.
  for _ in 0..2 { heap.release(hold_object(edit heap, 'x', 512)) }
  expect names(heap) == "x" and heap.stats.full_collections == 1
}

test "laps that free plenty need no full collection" {
  var heap = small_heap(8, 6)
  _ = hold_blocks(edit heap, "ab")
  for _ in 0..100 { heap.release(hold_object(edit heap, 'x', 512)) }

  // Each of the ten laps frees ten blocks, and keeps a and b.
  expect heap.stats.bytes_survived == 10 * 1024 and heap.stats.full_collections == 0
}

test "a lap is poor only if it keeps more than twice what it frees" {
  var heap = small_heap(3)
  (freed, full_collections) = each((512, 0), (504, 1))
  _ = hold_blocks(edit heap, "ab")

  // The lap keeps 1024 bytes, and frees just this object.
  heap.release(hold_object(edit heap, 'c', freed))
  _ = hold_object(edit heap, 'd', 512)
  expect names(heap) == "abd" and heap.stats.full_collections == full_collections
}

test "what a lap kept isn't held against the next, however it ended" {
  var heap = small_heap(7)
  held = hold_blocks(edit heap, "abcdefg")
  heap.release(held[5])

  // This allocation's windows keep five blocks and free one, and the program then ends the lap.
  last = hold_object(edit heap, 'h', 512)
  if each(true, false) {
    heap.collect_all()
  } else {
    while not heap.collect_window().is_end_of_lap {}
  }

  // The next lap's only needed window is its last, which keeps nothing.
  for _ in 0..6 { heap.collect_window() }
  heap.release(last)
  full_collections = heap.stats.full_collections
  _ = hold_object(edit heap, 'i', 512)
  expect names(heap) == "abcdegi" and heap.stats.full_collections == full_collections
}
