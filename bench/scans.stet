// Streams parcels that are each scanned four times in transit. A parcel refers to its scans, which
// are much younger, and they may refer back to it.

import olderfirst { Options, Root, WindowHeap }
import ./queue { Queue }

pub const options = Options { block_count: 2048 }
pub const parcel_count = 2_621_440

// With their scans, this many parcels take 60% of the heap.
const most_in_transit = 209_715
const scans_per_parcel = 4
pub const arrivals_between_scans = most_in_transit / (scans_per_parcel + 1)

// What a scan has in its slot.
pub type BackReference = empty | ordinary | weak

// Returns the parcels that are still in transit, oldest first.
pub fn stream(edit heap: WindowHeap, back: BackReference) -> Deque<Root> {
  var parcels = Queue { life: most_in_transit }
  for _ in 0..parcel_count {
    parcels.add(edit heap, heap.allocate(scans_per_parcel, 88))
    youngest = parcels.in_transit.size - 1
    for slot in 0..scans_per_parcel {
      parcel = parcels.in_transit.get(youngest - (slot + 1) * arrivals_between_scans) else break
      add_scan(edit heap, parcel, slot, back)
    }
  }

  parcels.in_transit
}

fn add_scan(edit heap: WindowHeap, root: Root, slot: Int, back: BackReference) {
  scan = heap.allocate(1, 16)
  parcel = heap.object(root)
  heap.set(parcel, slot, scan)
  match back {
    :empty => {}
    :ordinary => heap.set(scan, 0, parcel)
    :weak => heap.set_weak(scan, 0, parcel)
  }
}
