// A simulated heap with an older-first collector, for data that lives a predictable while and then
// dies in the order that it arrived.

pub module

part proofs/heap

import clock { random_id }
import ./heap/blocks { BlockId }
import ./heap/collector { Collector }
import ./heap/draft {
  Draft, a_draft_kept_nothing_dead, a_draft_makes_a_duplicate, a_refused_draft_does_no_harm,
}
import ./heap/lap { Lap }
import ./heap/marks { chunk_words }
import ./heap/memory {
  Address, Shape, max_block_size, max_words, object_words, slot_address, word_size,
}
import ./heap/proofs/moves { Moves, a_collection_keeps_routes, weak_references_keep_nothing }
import ./heap/proofs/views {
  Stages, View, a_collection_does_no_harm, a_copy_is_a_duplicate, growing_does_no_harm,
}
import ./heap/reach { are_reachable }
import ./heap/roots
import ./heap/space {
  Space, another_object_is_untouched, next_object, only_bytes_changed, only_roots_changed,
  taking_keeps_contents, words_of,
}
import ./heap/stats as totals
import ./heap/tuning { Tuner }
import ./heap/watches { Status, Watches }

const min_block_size = chunk_words * word_size

// Each heap, and each snapshot, counts its stamps and its generations from a random number below
// this. So a Ref, a Root or a Watch from another heap is caught by the test that catches a stale
// one, at no extra cost.
const origin_limit = 1 << 62

pub data Options {
  block_count: Int,
  // In bytes. It's a power of two from 512 to 4 GiB, and no object can be larger.
  block_size: Int = 32 * 1024,
  // Fixes the number of blocks in a window. Otherwise it's tuned from survival.
  window_width: Int? = none,
}

pub type InvalidOptions = block_size | block_count | capacity | window_width

InvalidOptions is Shown {
  fn text(self) -> Text {
    match self {
      :block_size => "block_size has to be a power of two from {min_block_size} bytes to 4 GiB"
      :block_count => "block_count has to be at least 1"
      :capacity => "block_count times block_size has to be less than 32 GiB"
      :window_width => "window_width has to be from 1 to block_count"
    }
  }
}

// Why an allocation was refused. All that could be reached is still there, and the heap can go on
// being used.
pub type Refusal = too_large | out_of_memory

Refusal is Shown {
  fn text(self) -> Text {
    match self {
      :too_large => "the object is larger than the heap's block_size"
      :out_of_memory => "the heap has no room for the object, beside what's alive and what the object would keep alive"
    }
  }
}

// Refers to an object until the heap's next allocation or collection, and panics if it's used after
// that, or with another heap.
pub type Ref { address: Address, stamp: Int }

pub Ref is Equal

// Keeps an object alive, and finds it wherever it moves, until it's released. It panics if it's
// used after that, or with another heap, except a snapshot that was taken while it was held.
pub type Root = roots.Root

// Finds an object until that's freed, without keeping it alive. It lasts until it's released, and
// panics where a Root would.
pub type Watch = watches.Watch

// What one collection did.
pub type Collection = collector.Collection

// Running totals, and the bytes copied per byte freed.
pub type Stats = totals.Stats

type Width = fixed(Int) | tuned(Tuner)

// It can't be copied, since a copy would accept this heap's Refs and Roots. Use `snapshot`.
pub unique type WindowHeap {
  space: Space,
  watches: Watches,
  collector: Collector,
  width: Width,
  // Counts only the windows that allocations have needed, since one that the program asks for may
  // come before anything has died.
  lap: Lap = Lap {},
  pub readonly stats: Stats = Stats {},
  // Changes in each call that might move an object, whether or not it does. So a Ref that's kept
  // too long fails the first time, and not only when the heap happens to be full.
  stamp: Int,
}
  // The other six keep it sound too, if they're given its own Refs.
  claim every pub method except [duplicate, hold, watch, set, set_weak, bytes] {
    if (old self).is_sound() { @is_sound() }
  }
  // It keeps the size that it was given, and the width if that was fixed.
  claim every pub method except [bytes] { @has_same_options(old self) }
  // It never goes back to a stamp or a generation that it has used.
  claim every pub method except [bytes] {
    @stamp >= old @stamp
      and @space.roots.table.next_generation >= old @space.roots.table.next_generation
      and @watches.table.next_generation >= old @watches.table.next_generation
  }

pub fn WindowHeap.new(options: Options) -> WindowHeap fails InvalidOptions uses Random {
  claim succeeds
    == (512 <= options.block_size <= 1 << 32
      and options.block_size.is_power_of_two()
      and options.block_count >= 1
      and options.block_count * options.block_size < 1 << 35
      and 1 <= (options.window_width else 1) <= options.block_count)

  claim if succeeds {
    result.is_sound()
      and 8 * result.space.blocks.width() == options.block_size
      and result.space.blocks.count() == options.block_count
      and result.space.blocks.words_in_use() == 0
      and result.stats == Stats {}
      and result.window_width() == (options.window_width else 1)
  }

  claim if succeeds { result.counts_from_a_new_origin() }

  Options { block_count, block_size, window_width } = options
  if not min_block_size <= block_size <= max_block_size { fail :block_size }
  if not block_size.is_power_of_two() { fail :block_size }
  if block_count < 1 { fail :block_count }
  block_words = block_size / word_size
  if block_count > max_words / block_words { fail :capacity }
  if window_width is some(width) and not 1 <= width <= block_count { fail :window_width }

  origin = random_id(origin_limit)
  WindowHeap {
    space: Space.new(block_count, block_words, origin),
    watches: Watches.new(block_count, origin),
    collector: Collector.new(block_count, block_words),
    width: if window_width is some(width) { :fixed(width) } else { :tuned(Tuner.new(block_count)) },
    stamp: origin,
  }
}

// Returns a second heap that's just like this one, and independent of it. The Roots and Watches
// that it has now work in both. Any other, and any Ref, works only in the heap that gave it.
pub fn WindowHeap.snapshot(self) -> WindowHeap uses Random {
  claim result.is_snapshot_of(self)
  claim if @is_sound() { result.is_sound() }
  claim if @is_sound() { result.space.has_same_objects(@space) }
  claim every root: Root { result.space.roots.find(root) == @space.roots.find(root) }
  claim every watch: Watch { result.watches.find(watch) == @watches.find(watch) }
  claim result.counts_from_a_new_origin()

  origin = random_id(origin_limit)
  WindowHeap {
    space: @space.snapshot(origin),
    watches: @watches.fork(origin),
    collector: Collector.new(@space.blocks.count(), @space.blocks.block_words()),
    width: @width,
    lap: @lap,
    stats: @stats,
    stamp: origin,
  }
}

// Makes the heap's youngest object, with empty slots and zeroed bytes. It takes 8 bytes, and 8 for
// each slot, and its own bytes rounded up to a multiple of 8.
//
// If there's no room, it collects. So hold any object that you still need before you call it.
pub fn WindowHeap.allocate(edit self, slot_count: Size, byte_count: Size) -> Ref fails Refusal {
  spec size = 8 + 8 * slot_count + 8 * ((byte_count + 7) / 8)

  claim (fails :too_large) == (size > 8 * (old self).space.blocks.block_words())
  claim if fails :out_of_memory { has_collected_every_block() }
  claim before WindowHeap.collect(_, _, _) { not has_collected_every_block() }
  claim @stats.bytes_allocated == old @stats.bytes_allocated + if succeeds { size } else { 0 }
  claim @stamp > old @stamp
  claim @has_made_no_handle_since(old self)
  claim if (old self).is_sound() { @view().is_unharmed_since((old self).view()) }
  claim if (old self).is_sound() and succeeds {
    @has(result) and @space.is_youngest(result.address) and @space.is_blank(result.address, Shape {
      slot_count: u32(slot_count),
      byte_count: u32(byte_count),
    })
  }

  claim if (old self).is_sound() and succeeds { @view().is_unreferenced(result.address) }
  claim if (old self).is_sound() and fails :out_of_memory { @is_too_full_for(size / 8) }

  @stamp += 1
  if object_words(slot_count, byte_count) > @space.blocks.block_words() { fail :too_large }

  shape = Shape { slot_count: u32(slot_count), byte_count: u32(byte_count) }
  @ref_to(@allocate_if_room(shape) else @collect_and_allocate(shape))
}

inline fn WindowHeap.allocate_if_room(edit self, shape: Shape) -> Address? {
  spec was = old self
  spec is_valid = was.is_sound() and shape.words() <= was.space.blocks.width()

  claim if is_valid { @is_sound() }
  claim if is_valid and result is some(made) {
    @space.has_grown_from(was.space, made)
      and @space.is_blank(made, shape)
      and @view().is_new(made)
      and @view().is_unharmed_since(was.view())
  }

  address = try @space.allocate(shape)
  proof if is_valid { growing_does_no_harm(was.view(), @view(), address) }
  @stats.bytes_allocated += shape.words() * word_size
  address
}

// Collects until there's room for an object, and makes it.
fn WindowHeap.collect_and_allocate(edit self, shape: Shape) -> Address fails Refusal {
  spec was = old self
  spec size = 1 + shape.slot_count + (shape.byte_count + 7) / 8
  spec is_valid = was.is_sound() and size <= was.space.blocks.width()

  claim if fails { fails :out_of_memory and has_collected_every_block() }

  claim @stamp >= was.stamp and @has_same_options(was) and @has_made_no_handle_since(was)
  claim @stats.bytes_allocated == was.stats.bytes_allocated + if succeeds { 8 * size } else { 0 }
  claim if is_valid { @is_sound() and @view().is_unharmed_since(was.view()) }
  claim if is_valid and succeeds { @space.is_blank(result, shape) and @view().is_new(result) }

  claim if is_valid and fails { @is_too_full_for(size) }

  var unvisited = @space.blocks.count_in_use()
  while unvisited > 0 {
    invariant @stamp >= was.stamp and @stats.bytes_allocated == was.stats.bytes_allocated
    invariant @has_made_no_handle_since(was)
    invariant if is_valid { @is_sound() and @view().is_unharmed_since(was.view()) }

    in_use = @space.blocks.count_in_use()
    window = @collect_next_window()
    unvisited -= window.block_count
    is_lap_poor = @lap.ends_poorly(window)

    // A window that took in every block has done a full collection's job.
    if window.block_count == in_use { return @allocate_if_room(shape) else fail :out_of_memory }
    if is_lap_poor { break }
    if @allocate_if_room(shape) is some(address) { return address }
  }

  // A window takes all that's outside it to be alive, so it can't free a cycle that it holds only
  // part of.
  _ = @collect_all_blocks()
  @allocate_if_room(shape) else fail :out_of_memory
}

// Makes the heap's youngest object, with the same bytes as this one, and slots that refer to the
// same objects in the same ways. Nothing holds it, watches it or refers to it.
//
// It's an allocation, so it may collect. That keeps what the original's ordinary slots lead to, but
// hold the original itself if you still need it.
pub fn WindowHeap.duplicate(edit self, object: Ref) -> Ref fails Refusal {
  spec was = old self
  spec size = was.space.size_of(object.address)
  spec is_valid = was.is_sound() and was.has(object)

  claim object.stamp == was.stamp and @stamp > was.stamp
  claim @stats.bytes_allocated == was.stats.bytes_allocated + if succeeds { 8 * size } else { 0 }
  claim if was.space.blocks.has_room(size) {
    succeeds and @stats == Stats { ..was.stats, bytes_allocated: @stats.bytes_allocated }
  }

  claim if is_valid { @is_sound() and @view().is_unharmed_since(was.view()) }
  claim if is_valid and succeeds {
    @has(result) and @has_duplicated(was, object.address, result.address)
  }

  claim if is_valid and fails {
    fails :out_of_memory and has_collected_every_block() and @space.has_nothing_dead()
  }

  original = @address_of(object)
  @stamp += 1
  @ref_to(@duplicate_if_room(original) else @collect_and_duplicate(original))
}

inline fn WindowHeap.duplicate_if_room(edit self, original: Address) -> Address? {
  spec was = old self
  spec is_valid = was.is_sound() and was.space.is_object(original)

  claim if result is none { identical(self, was) }
  claim if is_valid and result is some(made) {
    @is_sound() and @view().is_unharmed_since(was.view()) and @has_duplicated(was, original, made)
  }

  address = try @allocate_if_room(@space.memory.shape(original))
  spec grown = @view()

  // This step only speeds up the search.
  prove if is_valid {
    @space.is_object(original)
      and original != address
      and @space.word(original).shape() == @space.word(address).shape()
  }

  @space.copy_contents(original, address)
  proof if is_valid {
    a_copy_is_a_duplicate(was.view(), grown, @view(), original, address)
  }

  address
}

// Keeps a draft of the duplicate while it collects, since that may move the original or free it.
fn WindowHeap.collect_and_duplicate(edit self, original: Address) -> Address fails Refusal {
  spec was = old self
  spec size = was.space.size_of(original)
  spec is_valid = was.is_sound() and was.space.is_object(original)

  claim @stamp >= was.stamp and @has_same_options(was)
  claim @space.roots.table.next_generation >= was.space.roots.table.next_generation
    and @watches.table.next_generation >= was.watches.table.next_generation
  claim @stats.bytes_allocated == was.stats.bytes_allocated + if succeeds { 8 * size } else { 0 }
  claim if is_valid { @is_sound() and @view().is_unharmed_since(was.view()) }
  claim if is_valid and succeeds { @has_duplicated(was, original, result) }
  claim if is_valid and fails {
    fails :out_of_memory and has_collected_every_block() and @space.has_nothing_dead()
  }

  shape = @space.memory.shape(original)
  draft = Draft.new(edit @space, edit @watches, original)
  spec before = @view()
  made = @collect_and_allocate(shape) catch refusal {
    @abandon(draft, proof_only(was.view()), proof_only(before))
    fail refusal
  }

  spec after = @view()
  draft.fill(edit @space, @watches, made)
  spec filled = @view()
  draft.release(edit @space, edit @watches)
  proof if is_valid {
    stages = Stages { was: was.view(), before, after, now: @view(), made }
    a_draft_makes_a_duplicate(draft, stages, filled, original)
  }

  made
}

// Releases the draft of a duplicate that has been refused. It may have kept dead objects, and a
// refusal mustn't leave any (rule 5). Making the draft took the heap from `was` to `before`.
fn WindowHeap.abandon(edit self, draft: Draft, was: ProofOnly<View>, before: ProofOnly<View>) {
  spec refused = old self
  spec after = refused.view()
  spec is_valid =
    refused.is_sound() and refused.space.has_nothing_dead() and draft.has_waited(was, before, after)

  claim @stamp >= refused.stamp and @has_same_options(refused)
  claim @stats.bytes_allocated == refused.stats.bytes_allocated
  claim if is_valid {
    @is_sound() and @view().is_unharmed_since(was) and @space.has_nothing_dead()
  }

  targets = draft.ordinary_targets(@space)
  draft.release(edit @space, edit @watches)
  proof if is_valid {
    a_refused_draft_does_no_harm(draft, Stages { was, before, after, now: @view(), made: -1 })
  }

  if are_reachable(@space, targets) {
    proof if is_valid { a_draft_kept_nothing_dead(draft, @view(), after, targets) }
  } else {
    _ = @collect_all_blocks()
  }
}

// Keeps an object alive, with all that its ordinary slots lead to, until the root is released.
pub fn WindowHeap.hold(edit self, object: Ref) -> Root {
  spec was = old self

  claim identical(self, WindowHeap { ..was, space: Space { ..was.space, roots: @space.roots } })
  claim roots.generation_of(result) == was.space.roots.table.next_generation
    and @space.roots.table.next_generation > was.space.roots.table.next_generation
  claim if was.is_sound() and was.has(object) {
    @is_sound() and was.space.roots.find(result) is none and every root: Root {
      @space.roots.find(root)
        == if root == result { some(Int(object.address)) } else { was.space.roots.find(root) }
    }
  }

  made = @space.roots.hold(@space.blocks, @address_of(object))
  proof if was.is_sound() and was.has(object) { only_roots_changed(was.space, @space) }
  made
}

// Returns the object that a root holds. It panics if the root has been released.
pub fn WindowHeap.object(self, root: Root) -> Ref {
  claim if @is_sound() {
    @has(result) and @space.roots.find(root) == Int(result.address)
  }

  @ref_to(@space.roots.target(root))
}

// Lets go of a root. It panics if the root has been released already.
pub fn WindowHeap.release(edit self, root: Root) {
  spec was = old self

  claim identical(self, WindowHeap { ..was, space: Space { ..was.space, roots: @space.roots } })
  claim if was.is_sound() {
    was.space.roots.find(root) is not none and every other: Root {
      @space.roots.find(other) == if other == root { none } else { was.space.roots.find(other) }
    }
  }

  @space.roots.release(@space.blocks, root)

  // Without this, the search takes many times as long.
  proof if was.is_sound() { only_roots_changed(was.space, @space) }
}

// Keeps track of an object without keeping it alive. When it's freed, the watch leaves a notice
// with this number. If it dies behind a settled window, that may never happen without a full
// collection.
pub fn WindowHeap.watch(edit self, object: Ref, number: Int) -> Watch {
  spec was = old self

  claim identical(self, WindowHeap { ..was, watches: @watches })
  claim watches.generation_of(result) == was.watches.table.next_generation
    and @watches.table.next_generation > was.watches.table.next_generation
  claim if was.is_sound() and was.has(object) {
    @is_sound()
      and was.watches.find(result) is none
      and @watches.find(result) == Status { target: object.address, number, is_waiting: false }
      and @watches.is_same_but_for(was.watches, result)
  }

  @watches.add(@space.blocks, @address_of(object), number)
}

// Returns a watch's object, even a dead one, or none once that's freed. It panics if the watch has
// been released.
pub fn WindowHeap.follow(self, watch: Watch) -> Ref? {
  claim @watches.find(watch) is some(status) and status.target == (result?.address else -1)
  claim if @is_sound() and result is some(object) { @has(object) }

  @ref_to(try @watches.target(watch))
}

// Lets go of a watch, and withdraws its notice if that's waiting. It panics if the watch has been
// released already.
pub fn WindowHeap.release_watch(edit self, watch: Watch) {
  spec was = old self

  claim identical(self, WindowHeap { ..was, watches: @watches })
  claim was.watches.find(watch) is not none and @watches.find(watch) is none
  claim if was.is_sound() {
    not @watches.is_waiting(watch.index) and @watches.is_same_but_for(was.watches, watch)
  }

  @watches.release(@space.blocks, watch)
}

// Takes all the waiting notices, and returns their numbers. Earlier collections come first, then
// older objects, and then the watches that were made first.
pub fn WindowHeap.take_notices(edit self) -> List<Int> {
  spec was = old self

  claim identical(self, WindowHeap { ..was, watches: @watches })
  claim if was.is_sound() { is_permutation(result, was.watches.waiting_numbers()) }
  claim every watch: Watch {
    @watches.find(watch)
      == was.watches.find(watch).map(status => Status { ..status, is_waiting: false })
  }

  @watches.take_notices()
}

pub fn WindowHeap.slot_count(self, object: Ref) -> Int {
  claim object.stamp == @stamp and result == @space.word(object.address).low

  @space.memory.shape(@address_of(object)).slot_count
}

// Returns the object that a slot refers to, or none if the slot is empty.
pub fn WindowHeap.get(self, object: Ref, slot: Int) -> Ref? {
  claim (result?.address else -1) == @space.word(object.address + 1 + slot).target()
  claim if @is_sound() and @has(object) and result is some(target) { @has(target) }

  @ref_to(try @space.memory.target(@slot_of(object, slot)))
}

// Makes a slot refer to an object in the ordinary way, even if it was weak, or empties it.
pub fn WindowHeap.set(edit self, object: Ref, slot: Int, target: Ref?) {
  claim @has_stored(old self, object, slot, target)
  claim not @space.word(object.address + 1 + slot).is_weak

  address = @slot_of(object, slot)
  @space.write(address, target.map(found => @address_of(found)), is_weak: false)
}

// Makes a slot refer to an object without keeping it alive, or empties it. The collection that
// frees the object empties the slot.
pub fn WindowHeap.set_weak(edit self, object: Ref, slot: Int, target: Ref?) {
  claim @has_stored(old self, object, slot, target)
  claim @space.word(object.address + 1 + slot).is_weak

  address = @slot_of(object, slot)
  @space.write(address, target.map(found => @address_of(found)), is_weak: true)
}

// Whether a slot has a weak reference. An empty slot doesn't.
pub fn WindowHeap.is_weak(self, object: Ref, slot: Int) -> Bool {
  spec word = @space.word(object.address + 1 + slot)

  claim result == (word.target() >= 0 and word.is_weak)

  address = @slot_of(object, slot)
  @space.memory.target(address) is not none and @space.memory.is_weak(address)
}

// Lends an object's own bytes, which can be changed in place unless the heap is read-only.
pub fn WindowHeap.bytes(self, object: Ref) -> edit [u8] {
  @space.memory.payload(@address_of(object))
}

// Collects the next window, and moves it on toward the young end.
pub fn WindowHeap.collect_window(edit self) -> ignorable Collection {
  claim @has_collected(old self, (old self).next_window(), result)
  claim @has_moved_on((old self).beyond_next_window(), result)

  collection = @collect_next_window()
  if collection.is_end_of_lap { @lap = Lap {} }
  collection
}

fn WindowHeap.collect_next_window(edit self) -> Collection {
  claim @has_collected(old self, (old self).next_window(), result)
  claim @has_moved_on((old self).beyond_next_window(), result)
  claim if (old self).is_sound() and result.block_count == (old self).all_blocks().size {
    @space.has_nothing_dead()
  }

  @stats.window_collections += 1
  window = @space.blocks.take_window(@window_width())

  // Without this, the search takes many times as long.
  prove if (old self).is_sound() and window.size == (old self).all_blocks().size {
    @space.blocks.are_all_taken()
  }

  collection = @collect(window, proof_only(old self))
  if edit @width is :tuned(tuner) { tuner.observe(collection) }
  collection
}

// Collects the whole heap, which leaves just what can be reached from a root. The next window
// starts at the old end.
pub fn WindowHeap.collect_all(edit self) -> ignorable Collection {
  claim @has_collected(old self, (old self).all_blocks(), result) and @has_moved_on([], result)
  claim if (old self).is_sound() { @space.has_nothing_dead() }

  if edit @width is :tuned(tuner) { tuner.lift_ceiling() }
  @collect_all_blocks()
}

// This leaves the tuner's ceiling alone, since a window that was too wide may be why an allocation
// needs it.
fn WindowHeap.collect_all_blocks(edit self) -> Collection {
  claim @has_collected(old self, (old self).all_blocks(), result) and @has_moved_on([], result)
  claim if (old self).is_sound() { @space.has_nothing_dead() }

  @stats.full_collections += 1
  @lap = Lap {}
  @collect(@space.blocks.take_all(), proof_only(old self))
}

// Collects a window that has just been taken from the heap `was`.
fn WindowHeap.collect(edit self, window: [BlockId], was: ProofOnly<WindowHeap>) -> Collection {
  spec taken = old @space

  claim @has_moved_on(taken.blocks.ahead.items(), result) and result.block_count == window.size
  claim if (old self).has_taken(was, window) { @has_collected(was, window, result) }
  claim if (old self).has_taken(was, window) and was.is_sound() and taken.blocks.are_all_taken() {
    @space.has_nothing_dead()
  }

  @stamp += 1
  proof if (old self).has_taken(was, window) and was.is_sound() {
    taking_keeps_contents(was.space, taken)
  }

  collection = @collector.collect(edit @space, edit @watches, window)
  totals.add_collection(edit @stats, collection)
  prove every moves: Moves {
    if (old self).has_taken(was, window)
        and was.is_sound()
        and identical(moves.was, taken)
        and moves.explains(@space)
        and moves.explains_watches(was.watches, @watches) {
      @view().is_unharmed_since(was.view())
        and moves.keeps_just_what_it_must()
        and (not taken.blocks.are_all_taken() or @space.has_nothing_dead())
    }
  } by {
    a_collection_keeps_routes(moves, was.space, @space, window)
    a_collection_does_no_harm(was.view(), @view(), moves, window)
    weak_references_keep_nothing(moves, @space)
  }

  collection
}

// The number of blocks in the next window, unless it reaches the young end first.
pub fn WindowHeap.window_width(self) -> Int {
  match @width {
    :fixed(width) => width
    :tuned(tuner) => tuner.width
  }
}

// Where an object is now, in bytes from the start of the simulated memory.
pub fn WindowHeap.address(self, object: Ref) -> Int { @address_of(object) * word_size }

// Counts the slots that are remembered, because their targets will be collected before they are.
pub fn WindowHeap.remembered_count(self) -> Int {
  @space.blocks.oldest_first().sum(block => @space.remembered.into(block).size)
}

// Lists all the objects, oldest first, including dead ones that haven't been collected yet.
pub fn WindowHeap.objects(self) -> List<Ref> {
  claim if @is_sound() {
    @lists_in_order(result) and every at: Address {
      if @space.is_object(at) { result.has(@ref_to(at)) }
    }
  }

  var objects = List<Ref>()
  blocks = @space.blocks.oldest_first()
  for done, block in blocks {
    invariant if @is_sound() {
      @lists_in_order(objects) and every at: Address {
        objects.has(@ref_to(at))
          == (@space.is_object(at) and blocks[..done].has(u32.wrap(@space.blocks.block_of(at))))
      }
    }

    var address: Int = @space.blocks.start(block)
    while address < @space.blocks.top(block) {
      invariant if @is_sound() {
        @lists_in_order(objects)
          and @space.blocks.start_of(block) <= address
          and (address >= @space.blocks.top_of(block) or @space.is_object(address))
          and every at: Address {
            objects.has(@ref_to(at))
              == (@space.is_object(at)
                and (blocks[..done].has(u32.wrap(@space.blocks.block_of(at)))
                  or (@space.blocks.block_of(at) == block and at < address)))
          }
      }

      proof if @is_sound() {
        words_of(@space, address)
        next_object(@space, address)
      }

      objects.push(@ref_to(address))
      address += @space.memory.shape(address).words()
    }
  }

  objects
}

fn WindowHeap.ref_to(self, address: Address) -> Ref { Ref { address, stamp: @stamp } }

fn WindowHeap.address_of(self, object: Ref) -> Address {
  if object.stamp != @stamp {
    panic("this Ref is from another heap, or from before an allocation or a collection")
  }

  object.address
}

fn WindowHeap.slot_of(self, object: Ref, slot: Int) -> Address {
  claim result == object.address + 1 + slot
  claim if @is_sound() and @has(object) { @space.is_slot(result) }

  if not 0 <= slot < @slot_count(object) { panic("the object has no such slot") }
  slot_address(object.address, slot)
}
