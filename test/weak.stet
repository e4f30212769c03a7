// Uses weak slots and watches at a real size.

import olderfirst { Options, Root, WindowHeap }
import ../bench/queue { Queue }
import ../bench/scans
import ./support/checks { check }

fn stream_scans() {
  var unlinked = WindowHeap.new(scans.options), heap = WindowHeap.new(scans.options)
  _ = scans.stream(edit unlinked, :empty)
  in_transit = scans.stream(edit heap, :weak)

  check(heap.stats == unlinked.stats, "weak slots give the same totals as empty ones")
  cost = heap.stats.copied_per_freed() else panic("the heap has filled many times")
  check(cost < 0.001 and heap.stats.full_collections == 0, "windows free parcels and their scans")
  for at, root in in_transit {
    parcel = heap.object(root)
    for slot in 0..(in_transit.size - 1 - at) / scans.arrivals_between_scans {
      scan = heap.get(parcel, slot) else panic("a parcel has lost a scan")
      check(heap.get(scan, 0) == parcel and heap.is_weak(scan, 0), "a scan finds its parcel")
    }
  }
}

// Fills a heap with two million objects, which each have a watch and refer weakly to the first.
// Those with odd numbers are held.
fn watch_a_full_heap(window_width: Int) {
  var heap = WindowHeap.new(Options { block_count: 1024, window_width }), held = List<Root>()
  count = 1024 * 32 * 1024 / 16
  watches = List.filled_by(count, number => heap.watch(heap.allocate(1, 0), number))
  for number, object in heap.objects() {
    heap.set_weak(object, 0, heap.follow(watches[0]))
    if number % 2 == 1 { held.push(heap.hold(object)) }
  }

  while not heap.collect_window().is_end_of_lap {}
  check(heap.stats.bytes_freed == 8 * count, "a lap frees the half that isn't held")
  for at, root in held {
    object = heap.object(root)
    check(heap.get(object, 0) is none, "a weak slot is emptied")
    check(heap.follow(watches[2 * at]) is none, "a watch is emptied")
    check(heap.follow(watches[2 * at + 1]) == object, "a watch follows its object")
  }

  for number in 0..count by 4 { heap.release_watch(watches[number]) }
  check(
    heap.take_notices() == List.filled_by(count / 4, at => 4 * at + 2),
    "the notices that weren't withdrawn are in order",
  )
}

// The watched record lives four times as long as the rest, so the window has passed it by then.
fn outlive_the_window() {
  var heap = WindowHeap.new(Options { block_count: 64 }), parcels = Queue { life: 8192 }
  late = heap.hold(heap.allocate(2, 104))
  watch = heap.watch(heap.object(late), 7)
  for made in 1..=32_768 + 1_638_400 {
    parcels.add(edit heap, heap.allocate(2, 104))
    if made == 32_768 { heap.release(late) }
  }

  check(heap.take_notices().is_empty(), "a settled window doesn't go back for a dead record")
  check(heap.follow(watch) == heap.objects()[0], "its watch still finds it")
  heap.collect_all()
  check(heap.take_notices() == [7] and heap.follow(watch) is none, "a full collection frees it")
}

fn main() {
  stream_scans()
  outlive_the_window()
  watch_a_full_heap(1)
  watch_a_full_heap(1024)
}
