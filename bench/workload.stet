// Runs a stream of parcels through a heap. Each is a tracking record and a label that it refers to.

import olderfirst { Root, WindowHeap }
import random

const record_bytes = 24
const label_bytes = 48

// With their headers, and two slots in the record.
pub const parcel_size = 8 + 16 + record_bytes + 8 + label_bytes

pub data Workload {
  name: Str,
  // The share of the heap that parcels in transit take.
  occupancy: F64,
  // How far a parcel's life may be from the average, as a share of it.
  spread: F64 = 0.0,
  // The share of parcels that are lost, and kept for twenty times as long.
  lost: F64 = 0.0,
  // The share of parcels whose records form a cycle with one that's half a life younger.
  cyclic: F64 = 0.0,
}

pub const workloads: List<Workload> = [
  Workload { name: "in order, 50% live", occupancy: 0.5 },
  Workload { name: "in order, 90% live", occupancy: 0.9 },
  Workload { name: "lives vary by 25%", occupancy: 0.7, spread: 0.25 },
  Workload { name: "1% live 20x as long", occupancy: 0.6, lost: 0.01 },
  Workload { name: "5% in long cycles", occupancy: 0.6, cyclic: 0.05 },
  Workload { name: "lives vary by 100%", occupancy: 0.5, spread: 1.0 },
]

// Time is counted in arrivals, and parcels are delivered in rounds of this many.
const round_size = 16

data Parcel { root: Root, number: Int }

// Allocates parcels until they add up to `turnover` times the heap's capacity. It panics if one has
// changed by the time that it's delivered.
pub fn Workload.run(self, edit heap: WindowHeap, capacity: Int, turnover: Int) {
  life = scaled(capacity / parcel_size / round_size, @occupancy)
  variation = scaled(life, @spread)
  var rng = random.new(1), due = List.filled(20 * life + 1, List<Parcel>())

  for round in 0..turnover * capacity / parcel_size / round_size {
    for number in round * round_size..(round + 1) * round_size {
      root = arrive(edit heap, number)
      if rng.chance(@cyclic) and due[(round + life / 2) % due.size].last() is some(older) {
        heap.set(heap.object(older.root), 1, heap.object(root))
        heap.set(heap.object(root), 1, heap.object(older.root))
      }

      rounds = if rng.chance(@lost) { 20 * life } else { life + rng.between(-variation, variation) }
      due[(round + rounds) % due.size].push(Parcel { root, number })
    }

    for parcel in due[round % due.size].take() { deliver(edit heap, parcel) }
  }
}

fn scaled(count: Int, share: F64) -> Int { (F64(count) * share).to_int() else panic("it's finite") }

fn arrive(edit heap: WindowHeap, number: Int) -> Root {
  root = heap.hold(heap.allocate(2, record_bytes))
  label = heap.allocate(0, label_bytes)
  heap.bytes(label).store_le64(0, u64(number))
  heap.set(heap.object(root), 0, label)
  root
}

fn deliver(edit heap: WindowHeap, parcel: Parcel) {
  label = heap.get(heap.object(parcel.root), 0) else panic("a parcel has lost its label")
  if heap.bytes(label).load_le64(0) != u64(parcel.number) { panic("a parcel has the wrong label") }
  heap.release(parcel.root)
}
