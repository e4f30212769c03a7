// What a program believes about its objects, with no collector at all. It makes random changes both
// to itself and to a real heap. An object's id is its place in the order of allocation.

import olderfirst { Options, Ref, Root, Watch, WindowHeap }
import random { Rng }

// Half of the heaps have a few of the smallest blocks, and so are soon full. The others have many
// blocks, or larger ones.
pub fn random_options(edit rng: Rng, is_tuned: Bool) -> Options {
  larger = [(48, 512), (20, 1024), (6, 8192)]
  (most_blocks, block_size) = if rng.chance(0.5) { (12, 512) } else { larger[rng.below(3)] }
  block_count = rng.between(1, most_blocks)
  widest = if rng.chance(0.75) { min(block_count, 3) } else { block_count }
  Options {
    block_count,
    block_size,
    window_width: if is_tuned { none } else { rng.between(1, widest) },
  }
}

pub data Link { target: Int, is_weak: Bool }
pub data Object { slots: List<Link?>, bytes: List<u8> }

pub fn Object.ordinary_targets(self) -> List<Int> {
  @slots.filter_map(slot => if slot is some(link) and not link.is_weak {
    some(link.target)
  } else {
    none
  })
}

pub fn Object.size(self) -> Int { 8 + 8 * @slots.size + @bytes.size.round_up(8) }

// Most are small, and a few are empty, or nearly fill a block with bytes or with slots.
pub fn random_object(edit rng: Rng, block_size: Int) -> Object {
  slot_count = rng.below(if rng.chance(0.1) { block_size / 8 } else { 4 })
  room = block_size - 8 - 8 * slot_count
  limit = [0, 19, block_size / 5, block_size / 5, room][rng.below(5)]
  byte_count = rng.between(0, min(limit, room))
  Object { slots: List.filled(slot_count, none), bytes: rng.bytes(byte_count) }
}

// The target is none once it has been freed.
pub data Watched { watch: Watch, number: Int, target: Int? }

// `weak_share` is the share of its stores that are weak, and of its changes that come with a change
// to its watches. Those are in the order that they were made.
pub data Graph {
  weak_share: F64,
  objects: List<Object> = [],
  roots: List<(Root, Int)> = [],
  watches: List<Watched> = [],
  notices: List<Watched> = [],
}

// The ids that ordinary references lead to from the roots and from `others`, oldest first.
pub fn Graph.reached(self, others: [Int] = []) -> List<Int> {
  var ids = Set<Int>(), pending = @roots.map(((_, id)) => id) + others
  while pending.pop() is some(id) {
    if ids.add(id) { pending.extend(@objects[id].ordinary_targets()) }
  }

  ids.keys().sorted()
}

// Records an object that the heap has just allocated, holds it, and returns its id.
pub fn Graph.adopt(edit self, edit heap: WindowHeap, made: Ref, take object: Object) -> Int {
  expect heap.bytes(made).all(byte => byte == 0)
  heap.bytes(made).copy_from(object.bytes)
  @hold_new(edit heap, made, object)
}

// The same for a duplicate, which is like its original as the call's collections left that.
pub fn Graph.adopt_duplicate(edit self, edit heap: WindowHeap, made: Ref, original: Int) -> Int {
  @hold_new(edit heap, made, @objects[original])
}

fn Graph.hold_new(edit self, edit heap: WindowHeap, made: Ref, take object: Object) -> Int {
  @roots.push((heap.hold(made), @objects.size))
  @objects.push(object)
  @objects.size - 1
}

// Changes a slot, or holds or releases a root. It picks among the objects in `refs`.
pub fn Graph.change(edit self, edit heap: WindowHeap, refs: Map<Int, Ref>, edit rng: Rng) {
  source = rng.choice(refs.keys()) else return
  if rng.chance(@weak_share) { @change_watches(edit heap, refs, edit rng) }
  match rng.below(10) {
    0 => @roots.push((heap.hold(refs[source]), source))
    1..=5 => if not @objects[source].slots.is_empty() {
      slot = rng.below(@objects[source].slots.size)
      target = if rng.chance(0.2) { none } else { rng.choice(refs.keys()) }
      is_weak = rng.chance(@weak_share)
      @objects[source].slots[slot] = target.map(id => Link { target: id, is_weak })
      found = target.map(id => refs[id])
      if is_weak {
        heap.set_weak(refs[source], slot, found)
      } else {
        heap.set(refs[source], slot, found)
      }
    }
    else => for _ in 0..2 {
      if not @roots.is_empty() { heap.release(@roots.remove(rng.below(@roots.size)).0) }
    }
  }
}

// Makes a watch, or releases one.
fn Graph.change_watches(edit self, edit heap: WindowHeap, refs: Map<Int, Ref>, edit rng: Rng) {
  if not @watches.is_empty() and rng.chance(0.3) {
    released = @watches.remove(rng.below(@watches.size)).watch
    heap.release_watch(released)
    @notices.retain(notice => notice.watch != released)
  } else if rng.choice(refs.keys()) is some(target) {
    number = rng.between(-50, 50)
    @watches.push(Watched { watch: heap.watch(refs[target], number), number, target })
  }
}

// Takes note that these objects have been freed, in this order.
pub fn Graph.see_freed(edit self, ids: [Int]) {
  if ids.is_empty() { return }
  for edit object in @objects {
    for edit slot in object.slots {
      if slot is some(link) and link.is_weak and ids.has(link.target) { slot = none }
    }
  }

  for id in ids {
    for edit watched in @watches {
      if watched.target == id {
        watched.target = none
        @notices.push(watched)
      }
    }
  }
}

pub fn Graph.take_notices(edit self) -> List<Int> { @notices.take().map(notice => notice.number) }

// Expects the heap to have these objects just as they were left, and each root and watch to find
// its own.
pub fn Graph.expect_intact(self, heap: WindowHeap, refs: Map<Int, Ref>) {
  for (root, id) in @roots { expect heap.object(root) == refs[id] }
  for watched in @watches {
    expect heap.follow(watched.watch) == watched.target.map(id => refs[id])
  }

  for id, found in refs {
    object = @objects[id]
    expect heap.bytes(found) == object.bytes and heap.slot_count(found) == object.slots.size
    for slot, link in object.slots {
      expect heap.get(found, slot) == link.map(to => refs[to.target])
      expect heap.is_weak(found, slot) == (link?.is_weak else false)
    }
  }
}
