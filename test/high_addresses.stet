// Collects heaps whose addresses, block numbers, slot numbers and counts are too large for a field
// that's narrower than it should be.

import olderfirst { Options, Ref, Root, WindowHeap }
import ./support/checks { check }

const mebibyte = 1024 * 1024

// A link has its number at both ends of its bytes, and its references in its last two slots.
fn number_of(heap: WindowHeap, link: Ref) -> Int {
  bytes = heap.bytes(link)
  check(bytes.load_le64(0) == bytes.load_le64(bytes.size - 8), "a link's two ends agree")
  Int(bytes.load_le64(0))
}

fn add_link(edit heap: WindowHeap, size: Int, number: Int) -> Ref {
  link = heap.allocate(size / 16, size / 2 - 8)
  heap.bytes(link).store_le64(0, u64(number))
  heap.bytes(link).store_le64(size / 2 - 16, u64(number))
  link
}

// Expects the links to be numbered in order, each referring to the next and the one before.
fn check_chain(heap: WindowHeap, first: Root, last: Root, count: Int) {
  var link = heap.object(first)
  for number in 1..count {
    slots = heap.slot_count(link)
    next = heap.get(link, slots - 1) else panic("the chain is broken")
    check(number_of(heap, next) == number, "a link refers to the next")
    check(heap.get(next, slots - 2) == link, "a link refers to the one before")
    link = next
  }

  check(link == heap.object(last), "a root finds the last link")
}

// Fills each block with a dead object and then a link, so that every link has to move.
fn collect_a_chain(options: Options) {
  Options { block_count, block_size, .. } = options
  size = block_size / 2
  var heap = WindowHeap.new(options)
  _ = heap.allocate(0, size - 8)
  first = heap.hold(add_link(edit heap, size, 0))
  var last = heap.hold(heap.object(first))
  for number in 1..block_count {
    _ = heap.allocate(0, size - 8)
    link = add_link(edit heap, size, number)
    heap.set(heap.object(last), size / 16 - 1, link)
    heap.set(link, size / 16 - 2, heap.object(last))
    heap.release(last)
    last = heap.hold(link)
  }

  check(heap.address(heap.object(last)) == block_count * block_size - size, "the heap is full")
  check(heap.remembered_count() == block_count - 1, "each reference to an older link is remembered")
  check_chain(heap, first, last, block_count)

  while not heap.collect_window().is_end_of_lap {}
  check_chain(heap, first, last, block_count)
  check(heap.stats.bytes_freed == block_count * size, "a lap frees the dead half")
  check(heap.stats.bytes_copied == block_count * size, "a lap copies the live half")

  full = heap.collect_all()
  check_chain(heap, first, last, block_count)
  check(full.bytes_survived == block_count * size and full.bytes_copied == 0, "nothing more moves")
}

fn main() {
  collect_a_chain(Options { block_count: 200_000, block_size: 512 })
  collect_a_chain(Options { block_count: 20_000, block_size: 32 * 1024 })
  collect_a_chain(Options { block_count: 5, block_size: 64 * mebibyte, window_width: 2 })
}
