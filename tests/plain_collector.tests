// Compares each collection with a plain collector, which remembers nothing and scans the whole
// heap.

import olderfirst { Collection, Options, Ref, Stats, WindowHeap }
import random
import ./graph { Graph, Object, random_object, random_options }
import ./plain_policy { PlainPolicy }

// The ids in each block, oldest first. The window starts at the block whose position is `cursor`.
// It has no addresses, so it leaves the bytes copied at 0.
data PlainHeap {
  options: Options,
  policy: PlainPolicy,
  blocks: List<List<Int>> = [],
  cursor: Int = 0,
  stats: Stats = Stats {},
  // The ids in all the windows since this was last emptied.
  visited: List<Int> = [],
  // What a duplicate that's being made will refer to in the ordinary way.
  wanted: List<Int> = [],
}

fn size_of(graph: Graph, ids: [Int]) -> Int { ids.sum(id => graph.objects[id].size()) }

fn PlainHeap.fits_in_last(self, graph: Graph, size: Int) -> Bool {
  @blocks.last() is some(last) and size_of(graph, last) + size <= @options.block_size
}

fn PlainHeap.has_room(self, graph: Graph, size: Int) -> Bool {
  @blocks.size < @options.block_count or @fits_in_last(graph, size)
}

fn PlainHeap.pack(edit self, graph: Graph, id: Int) {
  if not @fits_in_last(graph, graph.objects[id].size()) { @blocks.push([]) }
  @blocks[@blocks.size - 1].push(id)
}

// Collects the blocks from `start` up to `end`.
fn PlainHeap.collect(edit self, edit graph: Graph, start: Int, end: Int) -> Collection {
  window = @blocks[start..end].flatten()
  youngest: List<Int> = if end == 0 { [] } else { @blocks[end - 1] }
  var pending =
    graph.roots.map(((_, id)) => id) + @wanted + @blocks.flatten().filter(id => not window.has(id))
  var kept = Set<Int>()
  while pending.pop() is some(id) {
    if kept.add(id) { pending.extend(graph.objects[id].ordinary_targets()) }
  }

  graph.see_freed(window.filter(id => not kept.has(id)))
  younger = @blocks.split_off(end)
  @blocks.truncate(start)
  for id in window.filter(id => kept.has(id)) { @pack(graph, id) }
  @cursor = if younger.is_empty() { 0 } else { @blocks.size }
  collection = Collection {
    block_count: end - start,
    is_end_of_lap: younger.is_empty(),
    bytes_survived: size_of(graph, window.filter(id => kept.has(id))),
    bytes_copied: 0,
    bytes_freed: size_of(graph, window.filter(id => not kept.has(id))),
    survival_percent: survival_percent(graph, window, kept),
    young_end_survival_percent: survival_percent(graph, youngest, kept),
  }

  @blocks.append(younger)
  @visited.extend(window)
  @stats.bytes_survived += collection.bytes_survived
  @stats.bytes_freed += collection.bytes_freed
  collection
}

fn PlainHeap.collect_all(edit self, edit graph: Graph) -> ignorable Collection {
  @stats.full_collections += 1
  @policy.needed.clear()
  @collect(edit graph, 0, @blocks.size)
}

// It's left to the caller to have the policy start over.
fn PlainHeap.collect_window(edit self, edit graph: Graph) -> Collection {
  @stats.window_collections += 1
  window = @collect(edit graph, @cursor, min(@cursor + @policy.width, @blocks.size))
  @policy.see(@options, window)
  window
}

// Collects as an allocation does, and returns whether there's room.
fn PlainHeap.make_room(edit self, edit graph: Graph, size: Int) -> Bool {
  in_use = @blocks.size
  var covered = 0, is_lap_poor = false
  while not @has_room(graph, size) and covered < in_use and not is_lap_poor {
    takes_every_block = @cursor == 0 and @policy.width >= @blocks.size
    window = @collect_window(edit graph)
    covered += window.block_count
    @policy.needed.push(window)
    if window.is_end_of_lap {
      is_lap_poor = @policy.is_lap_poor()
      @policy.start_over()
    }

    if takes_every_block { return @has_room(graph, size) }
  }

  if is_lap_poor or not @has_room(graph, size) { @collect_all(edit graph) }
  @has_room(graph, size)
}

// Counts the references whose targets will be collected before their sources.
fn PlainHeap.references_to_remember(self, graph: Graph) -> Int {
  var turns = Map<Int, Int>()
  for turn, block in @blocks[@cursor..] + @blocks[..@cursor] {
    for id in block { turns[id] = turn }
  }

  turns.keys().sum(id => graph.objects[id].slots.count(slot => {
    slot is some(link) and turns[link.target] < turns[id]
  }))
}

// Pairs the plain heap's objects with the real one's, by their places in the age order.
fn PlainHeap.refs(self, heap: WindowHeap) -> Map<Int, Ref> {
  objects = heap.objects()
  by_block = objects.chunks_by(object => heap.address(object) / @options.block_size)
  expect by_block.map(block => block.size) == @blocks.map(block => block.size)

  var refs = Map<Int, Ref>()
  for place, id in @blocks.flatten() { refs[id] = objects[place] }
  refs
}

fn PlainHeap.addresses(self, heap: WindowHeap) -> Map<Int, Int> {
  Map.of_pairs(@refs(heap).map((id, object) => (id, heap.address(object))))
}

fn survival_percent(graph: Graph, ids: [Int], kept: Set<Int>) -> Int {
  if ids.is_empty() { return 0 }
  100 * size_of(graph, ids.filter(id => kept.has(id))) / size_of(graph, ids)
}

// Checks that only what was in a window has moved, and returns the bytes that have.
fn PlainHeap.expect_moves(edit self, graph: Graph, heap: WindowHeap, before: Map<Int, Int>) -> Int {
  after = @addresses(heap)
  moved = before.keys().filter(id => after.has(id) and after[id] != before[id])
  visited = @visited.take()
  expect moved.all(id => visited.has(id))
  size_of(graph, moved)
}

// Makes the same collection in both heaps, and checks what moved and what was reported.
fn collect_both(edit heap: WindowHeap, edit plain: PlainHeap, edit graph: Graph, is_full: Bool) {
  before = plain.addresses(heap)
  copied_before = heap.stats.bytes_copied
  expected = if is_full { plain.collect_all(edit graph) } else { plain.collect_window(edit graph) }
  if is_full {
    plain.policy = PlainPolicy { width: plain.policy.width }
  } else if expected.is_end_of_lap {
    plain.policy.start_over()
  }

  collection = if is_full { heap.collect_all() } else { heap.collect_window() }

  bytes_copied = plain.expect_moves(graph, heap, before)
  expect collection == Collection { ..expected, bytes_copied }
  expect heap.stats.bytes_copied == copied_before + bytes_copied
}

fn allocate_both(edit heap: WindowHeap, edit plain: PlainHeap, edit graph: Graph, object: Object) {
  before = plain.addresses(heap)
  var by_hand = heap.snapshot()
  if plain.make_room(edit graph, object.size()) {
    made = heap.allocate(object.slots.size, object.bytes.size)
    plain.stats.bytes_allocated += object.size()
    id = graph.adopt(edit heap, made, object)
    plain.pack(graph, id)
  } else {
    expect heap.allocate(object.slots.size, object.bytes.size) fails :out_of_memory
  }

  // One allocation's collections may move an object more than once, so the exact count comes from
  // asking for the same ones.
  moved = plain.expect_moves(graph, heap, before)
  expect moved <= heap.stats.bytes_copied - by_hand.stats.bytes_copied
  repeat_collections(edit by_hand, heap.stats)
  expect heap.stats.bytes_copied == by_hand.stats.bytes_copied
}

// The original may be any object that hasn't been collected.
fn duplicate_both(edit heap: WindowHeap, edit plain: PlainHeap, edit graph: Graph, original: Int) {
  before = plain.addresses(heap)
  object = plain.refs(heap)[original]
  size = graph.objects[original].size()
  targets = graph.objects[original].ordinary_targets()
  var by_hand = heap.snapshot()
  twins = plain.refs(by_hand)
  held = targets.map(id => by_hand.hold(twins[id]))

  plain.wanted = targets
  has_room = plain.make_room(edit graph, size)
  plain.wanted.clear()
  repeat_collections(edit by_hand, plain.stats)
  if has_room {
    made = heap.duplicate(object)
    plain.stats.bytes_allocated += size
    id = graph.adopt_duplicate(edit heap, made, original)
    plain.pack(graph, id)
  } else {
    expect heap.duplicate(object) fails :out_of_memory
    if plain.blocks.flatten() != graph.reached() { plain.collect_all(edit graph) }
  }

  for root in held { by_hand.release(root) }
  repeat_collections(edit by_hand, plain.stats)
  expect heap.stats.bytes_copied == by_hand.stats.bytes_copied
  _ = plain.expect_moves(graph, heap, before)
}

fn repeat_collections(edit heap: WindowHeap, goal: Stats) {
  while heap.stats.window_collections < goal.window_collections { heap.collect_window() }
  if heap.stats.full_collections < goal.full_collections { heap.collect_all() }
}

test "collections come when the plain collector's do, and do just the same" (seed: u32) {
  var rng = random.new(seed)
  options = random_options(edit rng, each(true, false))
  var heap = WindowHeap.new(options), graph = Graph { weak_share: each(0.0, 0.5) }
  var plain = PlainHeap { options, policy: PlainPolicy { width: options.window_width else 1 } }

  // In some runs the program asks for most of the windows, and in others the allocations need them.
  window_share = [0, 2, 8][rng.below(3)]
  duplicate_share = each(0.0, 0.4)
  for _ in 0..400 {
    match rng.below(100) {
      0 => collect_both(edit heap, edit plain, edit graph, true)
      roll if roll <= window_share => collect_both(edit heap, edit plain, edit graph, false)
      9..=45 => if rng.chance(duplicate_share) and rng.choice(plain.blocks.flatten()) is some(id) {
        duplicate_both(edit heap, edit plain, edit graph, id)
      } else {
        object = random_object(edit rng, options.block_size)
        allocate_both(edit heap, edit plain, edit graph, object)
      }
      else => graph.change(edit heap, plain.refs(heap), edit rng)
    }

    // A snapshot has to carry on just as its original would have.
    if rng.chance(0.02) { heap = heap.snapshot() }

    graph.expect_intact(heap, plain.refs(heap))
    if rng.chance(0.05) { expect heap.take_notices() == graph.take_notices() }
    expect heap.remembered_count() == plain.references_to_remember(graph)
    expect heap.window_width() == plain.policy.width
    expect Stats { ..heap.stats, bytes_copied: 0 } == plain.stats
  }
}
