// Duplicates objects at a real size.

import olderfirst { Options, Ref, WindowHeap }
import ../bench/queue { Queue }
import ./support/checks { check }

// Each record starts as a duplicate of the last, and adds one to the number in its bytes.
fn stream_duplicates() {
  var heap = WindowHeap.new(Options { block_count: 1024 }), records = Queue { life: 200_000 }
  depot = heap.hold(heap.allocate(0, 0))
  var record = heap.allocate(2, 104)
  heap.set(record, 0, heap.object(depot))
  heap.set_weak(record, 1, heap.object(depot))
  for number in 0..3_000_000 {
    heap.bytes(record).store_le64(96, heap.bytes(record).load_le64(96) + 1)
    if records.is_full() and records.oldest(heap) is some(oldest) {
      check(heap.bytes(oldest).load_le64(96) == u64(number - 199_999), "a record has its own bytes")
      check([0, 1].all(slot => heap.get(oldest, slot) == heap.object(depot)), "it finds the depot")
      check(not heap.is_weak(oldest, 0) and heap.is_weak(oldest, 1), "just one slot is weak")
    }

    records.add(edit heap, record)
    record = heap.duplicate(record)
  }
}

const block_size = 64 * 1024 * 1024
const slot_count = block_size / 16

// The slots take turns to be empty, ordinary and weak.
fn check_large(heap: WindowHeap, large: Ref, target: Ref) {
  for slot in 0..slot_count {
    check(heap.get(large, slot) == if slot % 3 == 0 { none } else { target }, "a slot is copied")
    check(heap.is_weak(large, slot) == (slot % 3 == 2), "a slot is as weak as it was")
  }

  for at, byte in heap.bytes(large) { check(byte == u8(at % 251), "a byte is copied") }
}

// Duplicates an object that fills a block, first with room and then in place of dead originals.
fn duplicate_a_large_object() {
  var heap = WindowHeap.new(Options { block_count: 3, block_size })
  target = heap.hold(heap.allocate(0, 0))
  var large = heap.allocate(slot_count, block_size / 2 - 8)
  for slot in 1..slot_count by 3 { heap.set(large, slot, heap.object(target)) }
  for slot in 2..slot_count by 3 { heap.set_weak(large, slot, heap.object(target)) }
  for at, edit byte in heap.bytes(large) { byte = u8(at % 251) }

  large = heap.duplicate(large)
  check_large(heap, large, heap.object(target))

  // Once the first is held, the only room for a duplicate is that of its own original.
  _ = heap.hold(heap.objects()[1])
  for _ in 0..2 {
    large = heap.duplicate(large)
    check_large(heap, large, heap.object(target))
  }

  _ = heap.hold(large)
  _ = heap.duplicate(large) catch :out_of_memory {
    check(heap.stats.bytes_freed == 2 * block_size, "just the dead originals were freed")
    return
  }

  check(false, "a full heap refuses a duplicate")
}

fn main() {
  stream_duplicates()
  duplicate_a_large_object()
}
