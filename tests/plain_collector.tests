// Compares each collection with a plain collector, which remembers nothing and scans the whole
// heap.

import olderfirst { Options, Ref, WindowHeap }
import random
import ./graph { Graph, random_object, random_options }

// The ids in each block, oldest first. The window starts at the block whose position is `cursor`.
data PlainHeap { options: Options, blocks: List<List<Int>> = [], cursor: Int = 0 }

fn size_of(graph: Graph, ids: [Int]) -> Int { ids.sum(id => graph.objects[id].size()) }

fn PlainHeap.fits_in_last(self, graph: Graph, size: Int) -> Bool {
  @blocks.last() is some(last) and size_of(graph, last) + size <= @options.block_size
}

fn PlainHeap.has_room(self, graph: Graph, size: Int) -> Bool {
  @blocks.size < @options.block_count or @fits_in_last(graph, size)
}

fn PlainHeap.pack(edit self, graph: Graph, id: Int) {
  if not @fits_in_last(graph, graph.objects[id].size()) { @blocks.push([]) }
  @blocks[@blocks.size - 1].push(id)
}

// Collects the blocks from `start` up to `end`, and returns the ids that were in them.
fn PlainHeap.collect(edit self, graph: Graph, start: Int, end: Int) -> List<Int> {
  window = @blocks[start..end].flatten()
  var pending =
    graph.roots.map(((_, id)) => id) + @blocks.flatten().filter(id => not window.has(id))
  var kept = Set<Int>()
  while pending.pop() is some(id) {
    if kept.add(id) {
      pending.extend(graph.objects[id].slots.filter_map(target => target))
    }
  }

  younger = @blocks.split_off(end)
  @blocks.truncate(start)
  for id in window.filter(id => kept.has(id)) { @pack(graph, id) }
  @cursor = if younger.is_empty() { 0 } else { @blocks.size }
  @blocks.append(younger)
  window
}

// Counts the references whose targets will be collected before their sources.
fn PlainHeap.references_to_remember(self, graph: Graph) -> Int {
  var turns = Map<Int, Int>()
  for turn, block in @blocks[@cursor..] + @blocks[..@cursor] {
    for id in block { turns[id] = turn }
  }

  turns.keys().sum(id => graph.objects[id].slots.count(slot => {
    slot is some(target) and turns[target] < turns[id]
  }))
}

// Pairs the plain heap's objects with the real one's, by their places in the age order.
fn PlainHeap.refs(self, heap: WindowHeap) -> Map<Int, Ref> {
  objects = heap.objects()
  by_block = objects.chunks_by(object => heap.address(object) / @options.block_size)
  expect by_block.map(block => block.size) == @blocks.map(block => block.size)

  var refs = Map<Int, Ref>()
  for place, id in @blocks.flatten() { refs[id] = objects[place] }
  refs
}

fn PlainHeap.addresses(self, heap: WindowHeap) -> Map<Int, Int> {
  Map.of_pairs(@refs(heap).map((id, object) => (id, heap.address(object))))
}

fn survival_percent(graph: Graph, ids: [Int], survivors: Map<Int, Int>) -> Int {
  if ids.is_empty() { return 0 }
  100 * size_of(graph, ids.filter(id => survivors.has(id))) / size_of(graph, ids)
}

// Makes the same collection in both heaps, and checks what moved and what was reported.
fn collect_both(edit heap: WindowHeap, edit plain: PlainHeap, graph: Graph, width: Int?) {
  before = plain.addresses(heap)
  start = if width is none { 0 } else { plain.cursor }
  end = min(start + (width else plain.blocks.size), plain.blocks.size)
  is_end_of_lap = end == plain.blocks.size
  youngest: List<Int> = if end == 0 { [] } else { plain.blocks[end - 1] }
  window = plain.collect(graph, start, end)
  collection = if width is none { heap.collect_all() } else { heap.collect_window() }

  after = plain.addresses(heap)
  moved = after.keys().filter(id => after[id] != before[id])
  expect moved.all(id => window.has(id))
  expect collection.block_count == end - start and collection.is_end_of_lap == is_end_of_lap
  expect collection.bytes_copied == size_of(graph, moved)
  expect collection.bytes_survived == size_of(graph, window.filter(id => after.has(id)))
  expect collection.survival_percent == survival_percent(graph, window, after)
  expect collection.young_end_survival_percent == survival_percent(graph, youngest, after)
  expect collection.bytes_freed == size_of(graph, window.filter(id => not after.has(id)))
}

test "each collection does just what the plain collector does" (seed: u32) {
  var rng = random.new(seed)
  options = random_options(edit rng, each(true, false))
  var heap = WindowHeap.new(options)
  var plain = PlainHeap { options }, graph = Graph {}

  for _ in 0..300 {
    match rng.below(100) {
      0 => collect_both(edit heap, edit plain, graph, none)
      1..=8 => collect_both(edit heap, edit plain, graph, heap.window_width())
      9..=45 => {
        object = random_object(edit rng, options.block_size)

        // An allocation with no room would collect by itself, which allocation.tests covers.
        if plain.has_room(graph, object.size()) {
          made = heap.allocate(object.slots.size, object.bytes.size)
          id = graph.adopt(edit heap, made, object)
          plain.pack(graph, id)
        }
      }
      else => graph.change(edit heap, plain.refs(heap), edit rng)
    }

    graph.expect_intact(heap, plain.refs(heap))
    expect heap.remembered_count() == plain.references_to_remember(graph)
  }
}
