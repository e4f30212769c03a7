// Uses a Ref, a Root or a Watch too late or with another heap, or a slot that isn't there, and
// expects a panic.

import olderfirst { Ref, Root, Stats, Watch, WindowHeap, twin_of }
import sim
import tasks
import ./helpers { make_record, names, small_heap }

// Each of these uses a Ref or a Root that may not be the heap's own.
pub type Use =
  | object
  | release
  | hold
  | slot_count
  | get
  | set
  | set_target
  | set_weak
  | set_weak_target
  | is_weak
  | watch
  | bytes
  | address
  | duplicate

fn use_in_twin(heap: WindowHeap, use: Use, own: Ref, object: Ref, root: Root) {
  var twin = twin_of(heap)
  match use {
    :object => _ = twin.object(root)
    :release => twin.release(root)
    :hold => _ = twin.hold(object)
    :slot_count => _ = twin.slot_count(object)
    :get => _ = twin.get(object, 0)
    :set => twin.set(object, 0, own)
    :set_target => twin.set(own, 0, object)
    :set_weak => twin.set_weak(object, 0, own)
    :set_weak_target => twin.set_weak(own, 0, object)
    :is_weak => _ = twin.is_weak(object, 0)
    :watch => _ = twin.watch(object, 1)
    :bytes => _ = twin.bytes(object)
    :address => _ = twin.address(object)
    :duplicate => _ = twin.duplicate(object)
  }
}

pub fn expect_panic_at(heap: WindowHeap, use: Use, own: Ref, object: Ref, root: Root) {
  expect tasks.isolated(() => use_in_twin(heap, use, own, object, root)) fails tasks.StopReport {
    ..,
  }
}

fn set_in_twin(heap: WindowHeap, object: Ref, slot: Int, target: Ref) {
  var twin = twin_of(heap)
  twin.set(object, slot, target)
}

// Expects two panics.
pub fn expect_panics_with_root(heap: WindowHeap, root: Root) {
  expect tasks.isolated(() => heap.object(root)) fails tasks.StopReport { .. }
  expect tasks.isolated(() => {
    var twin = twin_of(heap)
    twin.release(root)
  }) fails tasks.StopReport { .. }
}

// Expects two panics.
pub fn expect_panics_with_watch(heap: WindowHeap, watch: Watch) {
  expect tasks.isolated(() => heap.follow(watch)) fails tasks.StopReport { .. }
  expect tasks.isolated(() => {
    var twin = twin_of(heap)
    twin.release_watch(watch)
  }) fails tasks.StopReport { .. }
}

test "a slot that the object doesn't have can't be used" {
  var heap = small_heap(1)
  object = heap.allocate(1, 8)
  slot = each(-1, 1)
  sim.allow_panics(3)
  expect tasks.isolated(() => set_in_twin(heap, object, slot, object)) fails tasks.StopReport { .. }
  expect tasks.isolated(() => heap.is_weak(object, slot)) fails tasks.StopReport { .. }
  expect tasks.isolated(() => {
    var twin = twin_of(heap)
    twin.set_weak(object, slot, object)
  }) fails tasks.StopReport { .. }
}

test "a Ref can't be used after an allocation" {
  var heap = small_heap(1)
  stale = heap.allocate(1, 0)
  fresh = heap.allocate(1, 0)
  sim.allow_panics(2)
  expect tasks.isolated(() => heap.get(stale, 0)) fails tasks.StopReport { .. }
  expect tasks.isolated(() => set_in_twin(heap, fresh, 0, stale)) fails tasks.StopReport { .. }
}

test "an object that's too large is refused without collecting, and still ends a Ref's life" {
  var heap = small_heap(1)
  stale = make_record(edit heap, 'A')
  expect (heap.allocate(0, 505) fails refusal)
    and "{refusal}" == "the object is larger than the heap's block_size"
  expect names(heap) == "A" and heap.stats == Stats { bytes_allocated: 128 }
  sim.allow_panics(1)
  expect tasks.isolated(() => heap.get(stale, 0)) fails tasks.StopReport { .. }
}

test "a Ref can't be used after a collection" {
  var heap = small_heap(1)
  stale = heap.allocate(1, 0)
  _ = if each(true, false) { heap.collect_all() } else { heap.collect_window() }
  sim.allow_panics(1)
  expect tasks.isolated(() => heap.get(stale, 0)) fails tasks.StopReport { .. }
}

test "a Ref that has been duplicated can't be used again, even if that was refused" {
  var heap = small_heap(1)
  (byte_count, is_refused) = each((104, false), (488, true))
  given = heap.allocate(2, byte_count)
  root = heap.hold(given)
  expect (heap.duplicate(given) fails :out_of_memory) == is_refused

  use = each(Use.get, Use.bytes, Use.duplicate)
  own = heap.object(root)
  sim.allow_panics(1)
  expect_panic_at(heap, use, own, given, root)
}

test "a released root can't be used, even once its entry has been reused" {
  var heap = small_heap(1)
  released = heap.hold(heap.allocate(0, 0))
  heap.release(released)
  _ = heap.hold(heap.allocate(0, 0))
  sim.allow_panics(1)
  expect tasks.isolated(() => heap.object(released)) fails tasks.StopReport { .. }
}

test "a Ref or a Root can't be used with another heap, even one that has had the same calls" {
  var first = small_heap(1), second = small_heap(1)
  foreign = first.allocate(1, 0)
  foreign_root = first.hold(foreign)
  own = second.allocate(1, 0)
  own_root = second.hold(own)
  expect foreign != own and foreign_root != own_root

  use = each(Use.all)
  expect tasks.isolated(() => use_in_twin(second, use, own, own, own_root)) succeeds
  sim.allow_panics(1)
  expect_panic_at(second, use, own, foreign, foreign_root)
}

test "a Watch can't be used with another heap, even one that has had the same calls" {
  var first = small_heap(1), second = small_heap(1)
  foreign = first.watch(first.allocate(0, 0), 1)
  expect second.watch(second.allocate(0, 0), 1) != foreign
  sim.allow_panics(2)
  expect_panics_with_watch(second, foreign)
}
