// Lets allocations collect by themselves, and looks only for what would hurt the program: an object
// that's lost, changed or out of order, a refusal while there's room, or totals that are wrong.

import olderfirst { Options, Ref, WindowHeap }
import random
import ./graph { Graph, random_object, random_options }
import ./helpers { out_of_memory_message }

// Follows the same references in the graph and in the heap, from the roots and the watches. Only a
// weak one to a dead object may have been emptied.
fn follow_all(edit graph: Graph, heap: WindowHeap, live: [Int]) -> Map<Int, Ref> {
  var refs = Map<Int, Ref>(), freed = List<Int>()
  var pending = graph.roots.map(((root, id)) => (id, heap.object(root)))
  for watched in graph.watches {
    id = watched.target else continue
    if heap.follow(watched.watch) is some(found) {
      pending.push((id, found))
    } else {
      freed.push(id)
    }
  }

  while pending.pop() is some((id, object)) {
    if refs.has(id) { continue }
    refs[id] = object
    for slot, stored in graph.objects[id].slots {
      link = stored else continue
      if heap.get(object, slot) is some(found) {
        pending.push((link.target, found))
      } else {
        expect link.is_weak
        freed.push(link.target)
      }
    }
  }

  expect not freed.any(id => live.has(id))
  graph.see_freed(freed)
  refs
}

// The fewest blocks that can hold objects of these sizes, in this order.
fn blocks_needed(sizes: [Int], block_size: Int) -> Int {
  var count = 0, room = 0
  for size in sizes {
    if size > room { (count, room) = (count + 1, block_size) }
    room -= size
  }

  count
}

// The original may be dead. The duplicate needs room beside what's alive and what it will refer to.
fn duplicate(edit heap: WindowHeap, edit graph: Graph, options: Options, id: Int, original: Ref) {
  needed = graph.reached(graph.objects[id].ordinary_targets())
  sizes = (needed + [id]).map(kept => graph.objects[kept].size())
  if blocks_needed(sizes, options.block_size) <= options.block_count {
    made = heap.duplicate(original)
    _ = graph.adopt_duplicate(edit heap, made, id)
  } else {
    expect (heap.duplicate(original) fails refusal)
      and refusal == :out_of_memory
      and "{refusal}" == out_of_memory_message
    expect heap.objects().size == graph.reached().size
  }
}

test "nothing is lost or reordered, and an allocation is refused only if it can't fit" (seed: u32) {
  var rng = random.new(seed)
  options = random_options(edit rng, each(true, false))
  var heap = WindowHeap.new(options), graph = Graph { weak_share: each(0.0, 0.5) }

  // Some runs are short of room most of the time, and some never are.
  allocation_share = 0.3 + 0.25 * rng.float()
  duplicate_share = each(0.0, 0.4)
  for _ in 0..600 {
    ids = graph.reached()
    refs = follow_all(edit graph, heap, ids)
    graph.expect_intact(heap, refs)
    oldest_first = refs.keys().sorted().map(id => refs[id])
    expect heap.objects().filter(object => oldest_first.has(object)) == oldest_first
    expect heap.stats.bytes_allocated - heap.stats.bytes_freed == heap.objects().sum(object => {
      8 + 8 * heap.slot_count(object) + heap.bytes(object).size.round_up(8)
    })

    // This test can't tell which collection freed what, so it leaves their order to another.
    if rng.chance(0.05) {
      expect heap.take_notices().sorted() == graph.take_notices().sorted()
    }

    if not rng.chance(allocation_share) {
      graph.change(edit heap, refs, edit rng)
      continue
    }

    if rng.chance(duplicate_share) and rng.choice(refs.keys()) is some(id) {
      duplicate(edit heap, edit graph, options, id, refs[id])
      continue
    }

    object = random_object(edit rng, options.block_size)
    sizes = ids.map(id => graph.objects[id].size()) + [object.size()]
    if blocks_needed(sizes, options.block_size) <= options.block_count {
      made = heap.allocate(object.slots.size, object.bytes.size)
      _ = graph.adopt(edit heap, made, object)
    } else {
      expect (heap.allocate(object.slots.size, object.bytes.size) fails refusal)
        and refusal == :out_of_memory
        and "{refusal}" == out_of_memory_message
      expect heap.objects().size == ids.size
    }
  }
}
