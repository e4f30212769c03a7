// Tracks three months of parcels in a heap of 2.5 MiB, first with a sliding window and then, to
// compare, by collecting the whole heap whenever it's full.

import olderfirst { Options, Root, WindowHeap }

// The heap has to hold a little more than all that's allocated in one parcel's life, which is 2
// MiB.
const block_count = 160
const block_size = 16 * 1024

const days = 90
const parcels_per_day = 3000

// A parcel is scanned on each of these days after it arrives, and its record is then dropped.
const stops: List<Text> = ["picked up", "at the depot", "on the road", "at the hub", "delivered"]

// One parcel in this many is disputed, and its record is kept for good.
const dispute_interval = 1000

// A record holds the parcel's number, and has a slot for each scan. So references go from older
// objects to younger ones, which seldom have to be remembered.
fn register(edit heap: WindowHeap, number: Int) -> Root {
  record = heap.allocate(stops.size, 8)
  heap.bytes(record).store_le64(0, u64(number))
  heap.hold(record)
}

fn add_scan(edit heap: WindowHeap, parcel: Root, stop: Int) {
  scan = heap.allocate(0, stops[stop].size)
  heap.bytes(scan).copy_from(stops[stop])

  // The allocation may have moved the record, so it's looked up afterward.
  heap.set(heap.object(parcel), stop, scan)
}

fn number_of(heap: WindowHeap, parcel: Root) -> u64 { heap.bytes(heap.object(parcel)).load_le64(0) }

fn history(heap: WindowHeap, parcel: Root) -> Text {
  var scans = List<Text>()
  for stop in 0..stops.size {
    if heap.get(heap.object(parcel), stop) is some(scan) {
      scans.push(heap.bytes(scan).utf8_lossy())
    }
  }

  "parcel {number_of(heap, parcel)}: {scans.join(", ")}"
}

// Returns the disputed parcels.
fn track_parcels(edit heap: WindowHeap) -> List<Root> {
  var in_transit = Deque<Root>(), disputed = List<Root>()
  for number in 1..=days * parcels_per_day {
    in_transit.push_front(register(edit heap, number))
    for stop in 0..stops.size {
      if in_transit.get(stop * parcels_per_day) is some(parcel) {
        add_scan(edit heap, parcel, stop)
      }
    }

    if in_transit.size > (stops.size - 1) * parcels_per_day
        and in_transit.pop_back() is some(parcel) {
      if number_of(heap, parcel) % dispute_interval == 0 {
        disputed.push(parcel)
      } else {
        heap.release(parcel)
      }
    }
  }

  disputed
}

fn print_cost(title: Str, heap: WindowHeap) {
  stats = heap.stats
  cost = stats.copied_per_freed() else panic("the heap has filled many times")
  Console.print("{title}: {cost.to_fixed(3)} bytes copied per byte freed")
  Console.print(
    "  {stats.bytes_copied.with_commas()} copied, {stats.bytes_freed.with_commas()} freed"
  )
}

fn main() {
  var heap = WindowHeap.new(Options { block_count, block_size })
  disputed = track_parcels(edit heap)
  Console.print("The oldest of {disputed.size} disputes is {history(heap, disputed[0])}")
  print_cost("Older first", heap)

  var whole = WindowHeap.new(Options { block_count, block_size, window_width: block_count })
  _ = track_parcels(edit whole)
  print_cost("Whole heap", whole)
}
