// Makes small heaps of named objects, and describes what's in them. An object's name is one
// character, which fills its bytes.

import olderfirst { Options, Ref, Root, WindowHeap }

pub const out_of_memory_message =
  "the heap has no room for the object, beside what's alive and what the object would keep alive"

pub fn small_heap(block_count: Int, window_width: Int = 1) -> WindowHeap {
  WindowHeap.new(Options { block_count, block_size: 512, window_width })
}

// An object with one slot, which takes `size` bytes in all.
pub fn make_object(edit heap: WindowHeap, name: u8, size: Int) -> Ref {
  object = heap.allocate(1, size - 16)
  heap.bytes(object).fill(name)
  object
}

pub fn hold_object(edit heap: WindowHeap, name: u8, size: Int = 24) -> Root {
  heap.hold(make_object(edit heap, name, size))
}

// Gives each name an object that fills a block.
pub fn hold_blocks(edit heap: WindowHeap, names: Str) -> List<Root> {
  names.bytes.map(name => hold_object(edit heap, name, 512))
}

// A record has two slots and 104 bytes, so it takes 128, and four of them fill a block.
pub fn make_record(edit heap: WindowHeap, name: u8) -> Ref {
  record = heap.allocate(2, 104)
  heap.bytes(record).fill(name)
  record
}

// Gives each name a record that nothing holds. The heap has to be empty.
pub fn make_records(edit heap: WindowHeap, names: Str) -> List<Ref> {
  for name in names.bytes { _ = make_record(edit heap, name) }
  heap.objects()
}

pub fn hold_records(edit heap: WindowHeap, names: Str) -> List<Root> {
  names.bytes.map(name => heap.hold(make_record(edit heap, name)))
}

pub fn link(edit heap: WindowHeap, source: Root, target: Root) {
  heap.set(heap.object(source), 0, heap.object(target))
}

pub fn link_weakly(edit heap: WindowHeap, source: Root, target: Root) {
  heap.set_weak(heap.object(source), 0, heap.object(target))
}

// It also expects the bytes to be intact. Any object that doesn't have one slot is a record.
fn name_of(heap: WindowHeap, object: Ref) -> u8 {
  bytes = heap.bytes(object)
  expect bytes.all(byte => byte == bytes[0])
  if heap.slot_count(object) != 1 { expect bytes.size == 104 }
  bytes[0]
}

// The names of all the objects, oldest first.
pub fn names(heap: WindowHeap) -> Text {
  heap.objects().map(object => name_of(heap, object)).into_text_lossy()
}

// What an object's slots refer to, as in "B, weak C, empty".
pub fn slots(heap: WindowHeap, object: Ref) -> Text {
  List
    .filled_by(heap.slot_count(object), slot => {
      name = heap.get(object, slot).map(target => "{Char(name_of(heap, target))}") else "empty"
      if heap.is_weak(object, slot) { "weak {name}" } else { name }
    })
    .join(", ")
}
