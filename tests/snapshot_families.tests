// Works on a family of heaps that are snapshots of one another, and then tries every Ref, Root and
// Watch on every one of them. Each has to find its own parcel, or panic if it doesn't belong there.

import olderfirst { Options, Ref, Root, Watch, WindowHeap }
import random { Rng }
import sim
import tasks

// What one call of `hold` was given and returned, and a watch that's made and released along with
// the root. A parcel's number is that of its first hold.
data Hold { object: Ref, root: Root, watch: Watch, parcel: Int }

// The holds go by their numbers, since two Refs or Roots that shouldn't be equal might be.
data Member {
  heap: WindowHeap,
  good_roots: List<Int> = [],
  good_refs: List<Int> = [],
  labels: Map<Int, List<u8>> = Map(),
}

fn Member.snapshot(self) -> Member {
  Member { heap: @heap.snapshot(), good_roots: @good_roots, labels: @labels }
}

fn Member.hold(edit self, edit holds: List<Hold>, object: Ref, parcel: Int) {
  @good_roots.push(holds.size)
  @good_refs.push(holds.size)
  holds.push(Hold { object, root: @heap.hold(object), watch: @heap.watch(object, parcel), parcel })
}

fn Member.relabel(edit self, object: Ref, parcel: Int, edit rng: Rng) {
  @labels[parcel] = rng.bytes(@heap.bytes(object).size)
  @heap.bytes(object).copy_from(@labels[parcel])
}

fn Member.change(edit self, edit holds: List<Hold>, edit rng: Rng) {
  if @good_roots.is_empty() or rng.chance(0.3) {
    @good_refs.clear()
    object = @heap.allocate(0, 120) catch :out_of_memory { return }
    @relabel(object, holds.size, edit rng)
    @hold(edit holds, object, holds.size)
    return
  }

  at = rng.below(@good_roots.size)
  Hold { root, watch, parcel, .. } = holds[@good_roots[at]]
  match rng.below(6) {
    0 => @hold(edit holds, @heap.object(root), parcel)
    1 => @relabel(@heap.object(root), parcel, edit rng)
    2 => {
      @good_refs.clear()
      _ = if rng.chance(0.5) { @heap.collect_window() } else { @heap.collect_all() }
    }
    else => {
      @heap.release(root)
      @heap.release_watch(watch)
      _ = @good_roots.remove(at)
    }
  }
}

fn Member.expect_only_its_own(self, holds: [Hold]) {
  for number, hold in holds {
    if @good_roots.has(number) {
      expect @heap.bytes(@heap.object(hold.root)) == @labels[hold.parcel]
      expect @heap.follow(hold.watch) == @heap.object(hold.root)
    } else {
      expect tasks.isolated(() => @heap.object(hold.root)) fails tasks.StopReport { .. }
      expect tasks.isolated(() => @heap.follow(hold.watch)) fails tasks.StopReport { .. }
    }

    if @good_refs.has(number) {
      expect @heap.bytes(hold.object) == @labels[hold.parcel]
    } else {
      expect tasks.isolated(() => @heap.address(hold.object)) fails tasks.StopReport { .. }
    }
  }
}

test "in any family of snapshots, a Ref, Root or Watch finds its own parcel or panics" (seed: u32) {
  var rng = random.new(seed), holds = List<Hold>()
  options = Options { block_count: rng.between(1, 4), block_size: 512 }
  var family: List<Member> = [Member { heap: WindowHeap.new(options) }]
  for _ in 0..rng.between(1, 60) {
    at = rng.below(family.size)
    if family.size < 5 and rng.chance(0.15) {
      family.push(family[at].snapshot())
    } else {
      family[at].change(edit holds, edit rng)
    }
  }

  sim.allow_panics(3 * holds.size * family.size)
  for member in family { member.expect_only_its_own(holds) }
}
