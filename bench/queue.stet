// Parcels that die in the order that they arrive. The tests and scripts use this too.

import olderfirst { Ref, Root, WindowHeap }

// Each parcel is held until `life` more have arrived. The oldest is first.
pub data Queue { life: Int, in_transit: Deque<Root> = Deque() }

// Holds a new parcel, and releases the oldest if its life is over.
pub inline fn Queue.add(edit self, edit heap: WindowHeap, parcel: Ref) {
  @in_transit.push_back(heap.hold(parcel))
  if @in_transit.size > @life and @in_transit.pop_front() is some(oldest) { heap.release(oldest) }
}

// Whether the next arrival will release a parcel.
pub fn Queue.is_full(self) -> Bool { @in_transit.size >= @life }

pub fn Queue.oldest(self, heap: WindowHeap) -> Ref? { heap.object(try @in_transit.first()) }

pub fn Queue.youngest(self, heap: WindowHeap) -> Ref? { heap.object(try @in_transit.last()) }
