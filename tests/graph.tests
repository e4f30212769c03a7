// What a program believes about its objects, with no collector at all. It makes random changes both
// to itself and to a real heap. An object's id is its place in the order of allocation.

import olderfirst { Ref, Root, WindowHeap }
import random { Rng }

pub const block_size = 512

pub data Object { slots: List<Int?>, bytes: List<u8> }

pub fn Object.size(self) -> Int { 8 + 8 * @slots.size + @bytes.size.round_up(8) }

// Most are small, and a few are empty or nearly fill a block.
pub fn random_object(edit rng: Rng) -> Object {
  limit = [1, 20, 100, 100, 481][rng.below(5)]
  byte_count = rng.below(limit)
  Object { slots: List.filled(rng.below(4), none), bytes: rng.bytes(byte_count) }
}

pub data Graph { objects: List<Object> = [], roots: List<(Root, Int)> = [] }

// Records an object that the heap has just allocated, holds it, and returns its id.
pub fn Graph.adopt(edit self, edit heap: WindowHeap, made: Ref, take object: Object) -> Int {
  expect heap.bytes(made).all(byte => byte == 0)
  heap.bytes(made).copy_from(object.bytes)
  @roots.push((heap.hold(made), @objects.size))
  @objects.push(object)
  @objects.size - 1
}

// Changes a slot, or holds or releases a root. It picks among the objects in `refs`.
pub fn Graph.change(edit self, edit heap: WindowHeap, refs: Map<Int, Ref>, edit rng: Rng) {
  source = rng.choice(refs.keys()) else return
  match rng.below(10) {
    0 => @roots.push((heap.hold(refs[source]), source))
    1..=5 => if not @objects[source].slots.is_empty() {
      slot = rng.below(@objects[source].slots.size)
      target = if rng.chance(0.2) { none } else { rng.choice(refs.keys()) }
      @objects[source].slots[slot] = target
      heap.set(refs[source], slot, target.map(id => refs[id]))
    }
    else => for _ in 0..2 {
      if not @roots.is_empty() { heap.release(@roots.remove(rng.below(@roots.size)).0) }
    }
  }
}

// Expects the heap to have these objects just as they were left, and each root to find its own.
pub fn Graph.expect_intact(self, heap: WindowHeap, refs: Map<Int, Ref>) {
  for (root, id) in @roots { expect heap.object(root) == refs[id] }
  for id, found in refs {
    object = @objects[id]
    expect heap.bytes(found) == object.bytes and heap.slot_count(found) == object.slots.size
    for slot, target in object.slots { expect heap.get(found, slot) == target.map(to => refs[to]) }
  }
}
