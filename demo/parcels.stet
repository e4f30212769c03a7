// Parcels arrive, and die in the order that they arrived. This prints what it costs to free them.

import olderfirst { Options, Root, WindowHeap }

fn main() {
  // A block is 32 KiB, so this heap is 2 MiB.
  var heap = WindowHeap.new(Options { block_count: 64 })
  var in_transit = Deque<Root>()

  for number in 1..=100_000 {
    // An object has some reference slots and some bytes. A root keeps it alive.
    parcel = heap.hold(heap.allocate(1, 8))
    heap.bytes(heap.object(parcel)).store_le64(0, u64(number))
    in_transit.push_back(parcel)

    // The scan needs no root, since the parcel refers to it.
    scan = heap.allocate(0, 12)
    heap.bytes(scan).copy_from("at the depot")
    heap.set(heap.object(parcel), 0, scan)

    // A parcel is delivered once 30,000 more have arrived.
    if in_transit.size > 30_000 and in_transit.pop_front() is some(oldest) { heap.release(oldest) }
  }

  stats = heap.stats
  Console.print("{stats.bytes_freed} bytes freed, and {stats.bytes_copied} copied")
  if stats.copied_per_freed() is some(cost) {
    Console.print("{cost.to_fixed(3)} bytes copied per byte freed")
  }
}
