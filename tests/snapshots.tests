// Takes snapshots, and sees what they start with, and then which Refs, Roots and Watches they take.

import olderfirst { Options, Ref, Root, Stats, WindowHeap, is_partway_through_a_lap }
import sim
import tasks
import ../bench/queue { Queue }
import ./helpers {
  hold_blocks, hold_object, hold_records, make_object, make_record, make_records, names, small_heap,
}
import ./misuse { Use, expect_panic_at, expect_panics_with_root, expect_panics_with_watch }

fn WindowHeap.hold_parcel(edit self, label: Str) -> Root {
  parcel = @allocate(0, label.size)
  @bytes(parcel).copy_from(label)
  @hold(parcel)
}

fn WindowHeap.label(self, root: Root) -> Text { @bytes(@object(root)).utf8_lossy() }

fn WindowHeap.layout(self) -> List<(Int, u8)> {
  @objects().map(object => (@address(object), @bytes(object)[0]))
}

// The address that each of an object's slots finds.
fn WindowHeap.targets(self, object: Ref) -> List<Int?> {
  List.filled_by(@slot_count(object), slot => @get(object, slot).map(target => @address(target)))
}

fn stream(edit heap: WindowHeap, edit parcels: Queue, arrivals: Int) {
  for arrival in 0..arrivals {
    parcels.add(edit heap, make_object(edit heap, u8.wrap(arrival), 128))
  }
}

test "a snapshot has the objects of a block that's been used again, and its next object is blank" {
  var heap = small_heap(4)
  for name in 1..=17 {
    record = heap.allocate(2, 104)
    heap.bytes(record)[0] = u8(name)
    if name >= 5 { _ = heap.hold(record) }
  }

  expect heap.stats.bytes_freed == 512
  var saved = heap.snapshot()
  expect saved.layout() == heap.layout()
  expect saved.layout() == List.filled_by(13, at => ((512 + 128 * at) % 2048, u8(5 + at)))

  edit either = if each(true, false) { heap } else { saved }
  made = either.allocate(2, 104)
  expect either.address(made) == 128 and either.bytes(made) == [u8(0); 104]
  expect either.get(made, 0) is none and either.get(made, 1) is none
}

test "a snapshot of a heap that's been emptied has its totals, and all of its room, blank" {
  var heap = small_heap(4)
  for _ in 0..16 { _ = make_record(edit heap, 255) }
  heap.collect_all()
  var saved = heap.snapshot()
  totals = Stats { full_collections: 1, bytes_allocated: 2048, bytes_freed: 2048 }
  expect saved.objects().is_empty() and saved.stats == totals

  for _ in 0..4 {
    made = saved.allocate(63, 0)
    expect saved.targets(made).count(target => target is none) == 63
  }

  expect saved.stats == Stats { ..totals, bytes_allocated: 4096 }
}

test "a snapshot remembers the same slots, and collecting it leaves the original's alone" {
  var original = small_heap(64)
  records = make_records(edit original, "12345")
  fifth = original.hold(records[4])
  original.set_weak(records[4], 0, records[0])
  original.set(records[4], 1, records[1])
  var saved = original.snapshot()
  expect saved.remembered_count() == 2

  window = saved.collect_window()
  expect window.bytes_freed == 384 and window.bytes_copied == 128
  expect saved.targets(saved.object(fifth)) == [none, 0] and saved.remembered_count() == 0
  expect original.targets(records[4]) == [0, 128] and original.is_weak(records[4], 0)
  expect original.remembered_count() == 2
}

test "a duplicate that collects in a snapshot frees nothing in the original, and leaves it no notice" {
  var original = small_heap(1)
  [a, b, _, _] = make_records(edit original, "ABCD") else panic("there are four")
  _ = original.watch(a, 9)
  root = original.hold(b)
  var saved = original.snapshot()

  _ = saved.duplicate(saved.object(root))
  expect saved.stats == Stats {
    window_collections: 1,
    bytes_allocated: 640,
    bytes_survived: 128,
    bytes_copied: 128,
    bytes_freed: 384,
  }

  expect names(saved) == "BB" and saved.take_notices() == [9]
  expect names(original) == "ABCD" and original.take_notices().is_empty()
  expect original.stats == Stats { bytes_allocated: 512 }
}

test "a snapshot that's taken partway through a lap carries on just as its original does" {
  var heap = WindowHeap.new(Options { block_count: 64, block_size: 512 })
  var parcels = Queue { life: 160 }
  _ = hold_blocks(edit heap, "k")
  stream(edit heap, edit parcels, 300)
  expect heap.window_width() > 1 and is_partway_through_a_lap(heap)

  var saved = heap.snapshot(), saved_parcels = copy parcels
  stream(edit heap, edit parcels, 10_000)
  stream(edit saved, edit saved_parcels, 10_000)
  expect saved.stats == heap.stats and saved.window_width() == heap.window_width()
  expect saved.remembered_count() == heap.remembered_count() and saved.layout() == heap.layout()
}

test "a snapshot has the same watches and waiting notices, and each heap takes its own" {
  var original = small_heap(4)
  [a, b] = hold_records(edit original, "AB") else panic("there are two")
  first = original.watch(original.object(a), 1)
  second = original.watch(original.object(b), 2)
  original.release(a)
  original.collect_all()
  var saved = original.snapshot()

  original.release(b)
  original.collect_all()
  expect original.take_notices() == [1, 2]
  expect saved.take_notices() == [1] and saved.follow(second) == saved.object(b)

  original.release_watch(first)
  expect saved.follow(first) is none

  later = saved.watch(saved.object(b), 3)
  sim.allow_panics(2)
  expect_panics_with_watch(original, later)
}

test "one object's notices keep their order when its watches were made in a line of snapshots" {
  var heap = small_heap(1)
  root = hold_object(edit heap, 'a')
  numbers = [7, Int.max_value(), 7, Int.min_value(), 0, -1, 3, 2, 1, 7]
  for number in numbers {
    _ = heap.watch(heap.object(root), number)
    heap = heap.snapshot()
  }

  heap.release(root)
  heap.collect_window()
  expect heap.take_notices() == numbers
}

test "a snapshot shares the Roots that are held, but no Ref, and no later change" {
  var original = small_heap(4)
  root = original.hold_parcel("parcel A")
  parcel = original.object(root)
  var saved = original.snapshot()
  sim.allow_panics(1)
  expect tasks.isolated(() => saved.bytes(parcel).size) fails tasks.StopReport { .. }

  original.bytes(parcel).copy_from("parcel Z")
  expect original.label(root) == "parcel Z" and saved.label(root) == "parcel A"

  original.release(root)
  expect original.collect_all().bytes_freed == 16 and saved.collect_all().bytes_freed == 0
  expect saved.label(root) == "parcel A"
}

test "a heap and its snapshot each find their own new parcel, and panic at the other's" {
  var original = WindowHeap.new(Options { block_count: 4, block_size: 512 })
  var saved = original.snapshot()
  a = original.hold_parcel("parcel A")
  b = saved.hold_parcel("parcel B")

  sim.allow_panics(6)
  expect_panics_with_root(saved, a)
  expect_panics_with_root(original, b)
  (a_ref, b_ref) = (original.object(a), saved.object(b))
  expect tasks.isolated(() => saved.bytes(a_ref).size) fails tasks.StopReport { .. }
  expect tasks.isolated(() => original.bytes(b_ref).size) fails tasks.StopReport { .. }
  expect original.label(a) == "parcel A" and saved.label(b) == "parcel B"
}

test "a Ref or a Root that's made after a snapshot can't be used with it" {
  var heap = small_heap(4)
  var saved = heap.snapshot()
  foreign = heap.allocate(1, 8)
  foreign_root = heap.hold(foreign)
  own = saved.allocate(1, 8)
  _ = saved.hold(own)

  use = each(Use.all)
  sim.allow_panics(1)
  expect_panic_at(saved, use, own, foreign, foreign_root)
}

test "a Root that was made after a snapshot can't be used where its entry is vacant" {
  var heap = small_heap(1)
  earlier = heap.hold(heap.allocate(0, 0))
  own = heap.allocate(0, 0)
  _ = heap.hold(own)
  heap.release(earlier)

  saved = heap.snapshot()
  later = heap.hold(own)
  use = each(Use.release, Use.object)
  sim.allow_panics(1)
  expect_panic_at(saved, use, own, own, later)
}

test "a Ref can't be duplicated in a snapshot of its heap, or the other way around" {
  var heap = small_heap(4)
  root = heap.hold(heap.allocate(2, 104))
  saved = heap.snapshot()
  (own, foreign) = (heap.object(root), saved.object(root))
  sim.allow_panics(2)
  expect_panic_at(heap, :duplicate, own, foreign, root)
  expect_panic_at(saved, :duplicate, foreign, own, root)
}

test "several snapshots, and a snapshot of one, keep apart the Roots that reuse an entry" {
  var heaps: List<WindowHeap> = [small_heap(4)]
  first = heaps[0].hold_parcel("first")
  for parent in [0, 0, 1] { heaps.push(heaps[parent].snapshot()) }

  var later = List<Root>()
  for at in 0..4 {
    expect heaps[at].label(first) == "first"
    heaps[at].release(first)
    later.push(heaps[at].hold_parcel("parcel {at}"))
  }

  sim.allow_panics(32)
  for at, heap in heaps {
    expect heap.label(later[at]) == "parcel {at}"
    for root in [first] + later[..at] + later[at + 1..] { expect_panics_with_root(heap, root) }
  }
}
