// Collects a window of blocks: it marks the survivors, plans where they go, and slides them there.
//
// A copying collector would leave survivors in the order that it found them, and need spare blocks.
// Sliding keeps their age order, and works in a heap that's completely full.

part proofs/marking, proofs/planning, proofs/sliding

import ./blocks { BlockId, Blocks, last_behind_is_youngest }
import ./marks {
  Marks, all_marked, is_marked, marks_add_up, marks_between, marks_grow, none_marked, nth_mark,
}
import ./memory { Address, Memory, Word, max_words, slot_address, word_size }
import ./proofs/moves {
  Moves, is_settled, moved_objects_are_sound, sources_are_unique, starting_over_keeps_all,
}
import ./proofs/views { are_watching }
import ./remembered { must_remember }
import ./roots { Roots }
import ./space {
  Space, a_root_reaches, a_slot_keeps, a_slot_outside_keeps, a_slot_reaches,
  window_references_are_remembered,
}
import ./watches { Watches }

// What one collection did.
pub data Collection {
  block_count: Int,
  // Whether it reached the young end, so that the next window starts over at the old end.
  is_end_of_lap: Bool,
  bytes_survived: Int,
  // The survivors that had to move.
  bytes_copied: Int,
  bytes_freed: Int,
  // The share of bytes that survived, in the whole window and in its youngest block.
  survival_percent: Int,
  young_end_survival_percent: Int,
}

// Where a block's survivors go. The first `spilled` words of them fill up the previous block of
// survivors, from `spill_start`, and the rest slide to the start of their own block.
data Plan { spill_start: u32 = 0, spilled: u32 = 0 }

// Scratch space, which is kept from one collection to the next. Between them, nothing is marked,
// in the window or waiting to be scanned.
pub type Collector {
  marks: Marks,
  is_in_window: List<Bool>,
  plans: List<Plan>,
  unscanned: List<u32> = [],
}

pub fn Collector.new(block_count: Size, block_words: Size) -> Collector {
  claim result.is_idle()

  Collector {
    marks: Marks.new(block_count * block_words),
    is_in_window: List.filled(block_count, false),
    plans: List.filled(block_count, Plan {}),
  }
}

// Collects blocks that have been taken out of the age order, oldest first, and puts back those that
// it fills with survivors.
pub fn Collector.collect(
  edit self,
  edit space: Space,
  edit watches: Watches,
  window: [BlockId],
) -> Collection {
  spec was = old space
  spec is_valid = (old self).is_idle()
    and was.blocks.is_window(window)
    and was.has_sound_contents()
    and are_watching(old watches, was)

  claim result.block_count == window.size and space.blocks.width() == was.blocks.width()
  claim result.is_end_of_lap == (was.blocks.ahead.size == 0)
  claim if result.is_end_of_lap {
    space.blocks.is_at_old_end()
  } else {
    space.blocks.ahead.items() == was.blocks.ahead.items()
  }

  claim if is_valid {
    @is_idle() and space.is_sound() and are_watching(watches, space)
  }

  claim if is_valid {
    any moves: Moves {
      identical(moves.was, was)
        and moves.explains(space)
        and moves.explains_watches(old watches, watches)
        and result.bytes_copied == 8 * moves.words_copied()
    }
  }

  claim if is_valid {
    result.bytes_freed == 8 * (was.blocks.words_in_use() - space.blocks.words_in_use())
      and result.bytes_survived + result.bytes_freed
        == 8 * window.sum(block => was.blocks.used_in(block))
  }

  used = window.sum(block => space.blocks.used_words(block))
  @mark(space, window)

  var moves: ProofOnly<Moves> = proof_only(first_moves(space))
  (survived, young_end_survival_percent) =
    @plan_all(space.memory, edit space.blocks, window, edit moves)
  proof if is_valid { planning_is_done(moves, @marks.chunks, space.blocks, window) }

  // Planning has settled what's freed, and nothing after it changes that.
  prove if is_valid {
    space.blocks.words_in_use() == was.blocks.words_in_use() - used + survived
  }

  copied = @slide_all(edit space, window, moves)

  // This step only speeds up the search.
  prove if is_valid { moves.explains(space) }
  @forward_all_watches(edit watches, space.blocks, window, moves)
  @clear(space.blocks, window)

  spec slid = space
  is_end_of_lap = space.blocks.ahead.is_empty()
  if is_end_of_lap {
    space.blocks.start_over()
    proof if is_valid { starting_over_keeps_all(moves, slid, space) }
  }

  Collection {
    block_count: window.size,
    is_end_of_lap,
    bytes_survived: survived * word_size,
    bytes_copied: copied * word_size,
    bytes_freed: (used - survived) * word_size,
    survival_percent: if window.is_empty() { 0 } else { survived * 100 / used },
    young_end_survival_percent,
  }
}

// Leaves the scratch space as it was before the collection.
fn Collector.clear(edit self, blocks: Blocks, window: [BlockId]) {
  spec is_valid = blocks.width() % 64 == 0 and (old self).is_idle_but_for(blocks, window)

  claim if is_valid { @is_idle() }

  for done, block in window {
    invariant if is_valid { @is_idle_but_for(blocks, window[done..]) }

    @marks.clear(blocks.start(block), blocks.end(block))
    @is_in_window[block] = false
  }
}

// Marks every word of the window's survivors.
fn Collector.mark(edit self, space: Space, window: [BlockId]) {
  spec is_valid =
    (old self).is_idle() and space.blocks.is_window(window) and space.has_sound_contents()

  claim if is_valid {
    @knows_window(space) and @unscanned.is_empty() and marks_survivors(@marks.chunks, space)
  }

  for done, block in window {
    invariant if is_valid {
      every other: BlockId {
        (@is_in_window.get(other) else false) == window[..done].has(other)
      }
    }

    @is_in_window[block] = true
  }

  for done, block in window {
    invariant if is_valid {
      @is_marking(space, -1)
        and @unscanned.is_empty()
        and every other in window[..done] { @has_reached_from_outside(space, other) }
    }

    @mark_from_outside(space, block)
  }

  proof if is_valid { marking_is_done(self, space, window) }
}

// Marks what's referred to in this block from outside the window, and all that it leads to in the
// window. Weak references don't count.
fn Collector.mark_from_outside(edit self, space: Space, block: BlockId) {
  spec was = old self
  spec is_valid = was.is_marking(space, -1) and space.blocks.is_taken(block)

  claim @is_in_window == was.is_in_window and @unscanned.is_empty()
  claim if is_valid {
    @is_marking(space, -1) and @has_marks_of(was) and @has_reached_from_outside(space, block)
  }

  @reach_roots(space, block)
  @reach_remembered(space, block)
  while @unscanned.pop() is some(object) {
    invariant if is_valid {
      @is_marking(space, -1) and @has_marks_of(was) and @has_reached_from_outside(space, block)
    }

    @scan(space, object)
  }
}

fn Collector.reach_roots(edit self, space: Space, block: BlockId) {
  spec was = old self
  spec is_valid = was.is_marking(space, -1) and space.blocks.is_taken(block)

  claim @is_in_window == was.is_in_window and @has_marks_of(was)
  claim if is_valid { @is_marking(space, -1) and @has_reached_roots(space, block) }

  indexes = space.roots.table.into(block)
  for done, index in indexes {
    invariant if is_valid { @is_marking(space, -1) }
    invariant if is_valid {
      every other in indexes[..done] { @has_mark(space.roots.target_of(other)) }
    }

    proof if is_valid { a_root_reaches(space, index) }
    @reach(space.roots.target_at(index))
  }
}

fn Collector.reach_remembered(edit self, space: Space, block: BlockId) {
  spec was = old self
  spec is_valid = was.is_marking(space, -1) and space.blocks.is_taken(block)

  claim @is_in_window == was.is_in_window and @has_marks_of(was)
  claim if is_valid {
    @is_marking(space, -1)
      and @has_reached_remembered(space, block, space.remembered.list(block).size)
  }

  for done, slot in space.remembered.into(block) {
    invariant @is_in_window == was.is_in_window and @has_marks_of(was)
    invariant if is_valid {
      @is_marking(space, -1) and @has_reached_remembered(space, block, done)
    }

    if not @is_in_window[space.blocks.containing(slot)] and not space.memory.is_weak(slot) {
      proof if is_valid { a_slot_outside_keeps(space, slot) }
      @reach(remembered_target(space.memory, slot))
    }
  }
}

// Marks all of an object's words, and reaches what its ordinary slots refer to in the window.
fn Collector.scan(edit self, space: Space, object: Address) {
  spec was = old self
  spec is_valid = was.is_marking(space, object) and space.is_object(object) and was.has_mark(object)

  claim @is_in_window == was.is_in_window
  claim if is_valid { @is_marking(space, -1) and @has_marks_of(was) }

  shape = space.memory.shape(object)
  @marks.mark_through(object, object + shape.words() - 1)
  for index in 0..shape.slot_count {
    invariant if is_valid {
      @is_marking(space, object)
        and @has_marks_of(was)
        and (every at: Address {
          if object <= at < object + space.size_of(object) { @has_mark(at) }
        })
        and every at: Address {
          if object <= at <= object + index { @has_followed(space, at) }
        }
    }

    slot = slot_address(object, index)
    target = space.memory.target(slot) else continue
    if space.memory.is_weak(slot) { continue }
    proof if is_valid { a_slot_keeps(space, object, index) }
    proof if is_valid and space.is_reachable(object) { a_slot_reaches(space, object, index) }
    if @is_in_window[space.blocks.containing(target)] { @reach(target) }
  }
}

fn remembered_target(memory: Memory, slot: Address) -> Address {
  memory.target(slot) else panic("a slot is forgotten when it's emptied")
}

fn Collector.reach(edit self, object: Address) {
  claim @is_in_window == old @is_in_window and @has_marks_of(old self) and @has_mark(object)
  claim every space: Space {
    every scanning: Int {
      if (old self).is_marking(space, scanning) and may_mark(space, object) {
        @is_marking(space, scanning)
      }
    }
  }

  if @marks.mark(object) { @unscanned.push(u32(object)) }
}

// Plans each block. Returns the words that survive, and their share of the youngest block.
fn Collector.plan_all(
  edit self,
  memory: Memory,
  edit blocks: Blocks,
  window: [BlockId],
  edit moves: ProofOnly<Moves>,
) -> (Int, Int) {
  spec space = old moves.was
  spec chunks = old @marks.chunks
  spec is_valid = is_marked_for(space, chunks, window)
    and old moves == first_moves(space)
    and identical(memory, space.memory)
    and identical(old blocks, space.blocks)

  claim @marks.chunks == chunks
    and identical(moves.was, space)
    and blocks.width() == (old blocks).width()
    and identical(blocks.ahead, old blocks.ahead)
  claim if is_valid {
    blocks.is_sound()
      and is_planned(moves, chunks, blocks)
      and @has_plans_for(moves, blocks)
      and blocks.words_in_use()
        == space.blocks.words_in_use() - window.sum(block => space.blocks.used_in(block)) + result.0
  }

  var survived = 0, young_end_survival_percent = 0
  for done, block in window {
    invariant @marks.chunks == chunks
      and identical(moves.was, space)
      and blocks.width() == (old blocks).width()
    invariant if is_valid {
      is_planned(moves, chunks, blocks)
        and @has_plans_for(moves, blocks)
        and (every other: BlockId { blocks.is_taken(other) == window[done..].has(other) })
        and blocks.words_in_use()
          == space.blocks.words_in_use()
            - window[..done].sum(other => space.blocks.used_in(other))
            + survived
    }

    held = blocks.used_words(block)

    // This step only speeds up the search.
    prove if is_valid {
      is_next(space.blocks, blocks, block) and blocks.used_in(block) == space.blocks.used_in(block)
    }

    live = @plan(memory, edit blocks, block, edit moves)
    survived += live
    young_end_survival_percent = live * 100 / held
  }

  (survived, young_end_survival_percent)
}

// Decides where a block's survivors go, and keeps the block or frees it. Returns their words.
fn Collector.plan(
  edit self,
  memory: Memory,
  edit blocks: Blocks,
  block: BlockId,
  edit moves: ProofOnly<Moves>,
) -> Int {
  spec space = old moves.was
  spec chunks = old @marks.chunks
  spec is_valid = space.blocks.is_ordered()
    and space.has_whole_objects()
    and marks_survivors(chunks, space)
    and identical(memory, space.memory)
    and is_planned(old moves, chunks, old blocks)
    and (old self).has_plans_for(old moves, old blocks)
    and is_next(space.blocks, old blocks, block)

  claim @marks.chunks == chunks
    and identical(moves.was, space)
    and blocks.width() == (old blocks).width()
  claim if is_valid {
    blocks.words_in_use() == (old blocks).words_in_use() - (old blocks).used_in(block) + result
  }

  claim if is_valid {
    every other: BlockId {
      blocks.is_taken(other) == (other != block and (old blocks).is_taken(other))
    }
  }

  claim if is_valid { is_planned(moves, chunks, blocks) }
  claim if is_valid { @has_plans_for(moves, blocks) }

  // This step only speeds up the search.
  prove if is_valid { keeps_other_blocks(space.blocks, blocks) }
  proof if is_valid {
    ranks_rise(chunks, space, block)
    last_behind_is_youngest(blocks)
  }

  live = @marks.tally(blocks.start(block), blocks.end(block))
  var plan = Plan {}

  // The previous block may be outside the window. Adding to it moves nothing that's there, and
  // otherwise each window with a few survivors would leave a block that's nearly empty.
  if blocks.behind.last() is some(previous) {
    room = blocks.room(previous)
    spilled = if live <= room {
      live
    } else {
      @oldest_that_fit(memory, blocks, block, room, proof_only(space))
    }

    if spilled > 0 {
      plan = Plan { spill_start: u32(blocks.extend(previous, spilled)), spilled: u32(spilled) }
    }
  }

  @plans[block] = plan
  blocks.put_back(block, live - plan.spilled)
  proof if is_valid {
    one_more_plan(moves, chunks, old blocks, blocks, block, (old blocks).behind.last() else 0, plan)
    earlier_plans_stand(old self, self, moves, old blocks, blocks, block, plan)
  }

  moves = proof_only(with_plan(moves, chunks, block, plan))
  live
}

// The words of as many of a block's oldest survivors as fit in `room`.
fn Collector.oldest_that_fit(
  self,
  memory: Memory,
  blocks: Blocks,
  block: BlockId,
  room: Int,
  space: ProofOnly<Space>,
) -> Int {
  spec chunks = @marks.chunks
  spec is_valid = space.blocks.is_ordered()
    and space.has_whole_objects()
    and marks_survivors(chunks, space)
    and identical(memory, space.memory)
    and blocks.width() == space.blocks.width()

  claim 0 <= result <= max(room, 0)
  claim if is_valid { is_clean_cut(chunks, space, block, result) }

  var from: Int = blocks.start(block), total = 0
  while @marks.next(from, blocks.end(block)) is some(object) {
    invariant if is_valid {
      is_between_objects(chunks, space, block, from)
        and total == marks_between(chunks, blocks.start_of(block), from)
    }

    proof if is_valid { next_mark_is_an_object(chunks, space, block, from, object) }
    words = memory.shape(object).words()
    if total + words > room { break }
    total += words
    from = object + words
  }

  proof if is_valid { cut_between_objects(chunks, space, block, from) }
  total
}

// Where a survivor goes. It reads no object, so it's right both before and after that one moves.
fn Collector.destination(
  self,
  blocks: Blocks,
  object: Address,
  moves: ProofOnly<Moves>,
) -> Address {
  spec start = blocks.start_of(blocks.block_of(object))

  claim if @is_sliding(moves, blocks) and moves.is_inside(object) and moves.keeps(object) {
    result == moves.of(object)
  }

  block = blocks.containing(object)
  Plan { spill_start, spilled } = @plans[block]
  before = @marks.count_before(object)
  proof if blocks.width() % 64 == 0 {
    marks_add_up(@marks.chunks, start, object - object % 64, object)
  }

  if before < spilled { spill_start + before } else { blocks.start(block) + before - spilled }
}

// What a reference into the window becomes. It's none if the object is freed, which can only happen
// to a weak one.
inline fn Collector.forwarded(
  self,
  blocks: Blocks,
  target: Address,
  moves: ProofOnly<Moves>,
) -> Address? {
  claim if @is_sliding(moves, blocks) and moves.is_inside(target) {
    (result else -1) == moves.of(target)
  }

  if @marks.has(target) { @destination(blocks, target, moves) } else { none }
}

// Carries out the plans. Returns the words that it copied.
fn Collector.slide_all(self, edit space: Space, window: [BlockId], moves: ProofOnly<Moves>) -> Int {
  spec was = moves.was.blocks
  spec is_valid = @is_sliding(moves, old space.blocks)
    and was.is_window(window)
    and identical(old space, Space { ..moves.was, blocks: old space.blocks })

  claim identical(space.blocks, old space.blocks)
  claim if is_valid {
    space.is_sound() and moves.is_carried_out(space) and result == moves.words_copied()
  }

  proof if is_valid { sliding_starts(moves, space, window) }
  var copied = 0
  for done, block in window {
    spec progress = Progress.starting(was, window, done)

    invariant if is_valid {
      progress.is_reached(moves, space) and copied == progress.copied(moves)
    }

    @correct_from_outside(edit space, block, moves)
    copied += @slide(edit space, block, moves)
    proof if is_valid { next_block(moves, space, window, done, block) }
  }

  proof if is_valid { sliding_is_done(moves, space, window) }
  copied
}

// Corrects the references into a block from outside the window. None of those slots is remembered
// again, since the survivors are now the last to be collected.
fn Collector.correct_from_outside(
  self,
  edit space: Space,
  block: BlockId,
  moves: ProofOnly<Moves>,
) {
  spec was = moves.was.blocks
  spec start = Progress.forwarding(was, block, -1)
  spec end = Progress.moving(was, block, 0, 0)
  spec is_valid = @is_sliding(moves, old space.blocks)
    and was.is_taken(block)
    and start.is_reached(moves, old space)

  claim identical(space.blocks, old space.blocks)
  claim if is_valid {
    end.is_reached(moves, space) and end.copied(moves) == start.copied(moves)
  }

  proof if is_valid { pending_roots_are_kept(moves, space, block) }
  @forward_roots(edit space.roots, space.blocks, block, moves)
  slots = space.remembered.take_all(block)
  proof if is_valid { takes_a_list(moves, old space, space, block) }
  for done, slot in slots {
    spec progress = Progress.forwarding(was, block, done)

    // The slots before this one have been forwarded, and nothing has moved.
    invariant if is_valid {
      progress.is_reached(moves, space) and progress.copied(moves) == start.copied(moves)
    }

    spec before = space
    proof if is_valid { listed_slot_is_intact(moves, space, block, done, slot) }
    if not @is_in_window[space.blocks.containing(slot)] {
      target = remembered_target(space.memory, slot)
      space.memory.set_target(slot, @forwarded(space.blocks, target, moves))
    }

    proof if is_valid { forwards_a_slot(moves, before, space, block, done, slot) }
  }

  proof if is_valid { forwarding_is_done(moves, space, block) }
}

// Points the roots into a block at their objects' new addresses. A window's older blocks have to go
// first, since these roots may join their lists, and mustn't be forwarded twice.
fn Collector.forward_roots(
  self,
  edit roots: Roots,
  blocks: Blocks,
  block: BlockId,
  moves: ProofOnly<Moves>,
) {
  spec was = old roots
  spec width = blocks.width()
  spec is_valid = @is_sliding(moves, blocks)
    and moves.was.blocks.is_taken(block)
    and can_forward(moves, was, block)

  claim if is_valid { has_forwarded(moves, was, roots, block) }

  indexes = roots.take_all(block)
  for done, index in indexes {
    invariant if is_valid {
      roots.table.has_same_handles(was.table)
        and roots.table.is_consistent(width)
        and every other: u32 {
          target = was.target_of(other)
          if was.is_held(other) {
            roots.table.is_listed(width, other) != indexes[done..].has(other)
              and roots.target_of(other)
                == if indexes[..done].has(other) { moves.of(target) } else { target }
          }
        }
    }

    roots.point(blocks, index, @destination(blocks, roots.target_at(index), moves))
  }
}

// Moves a block's survivors, and corrects their slots. Returns the words that it copied. Older
// blocks have to go first, since these survivors may land where theirs were.
fn Collector.slide(self, edit space: Space, block: BlockId, moves: ProofOnly<Moves>) -> Int {
  spec was = moves.was.blocks
  spec start = Progress.moving(was, block, 0, 0)
  spec end = Progress.moving(was, block, max_words, max_words)
  spec is_valid = @is_sliding(moves, old space.blocks)
    and was.is_taken(block)
    and start.is_reached(moves, old space)

  claim identical(space.blocks, old space.blocks)
  claim if is_valid {
    end.is_reached(moves, space) and end.copied(moves) == start.copied(moves) + result
  }

  var from: Int = space.blocks.start(block), copied = 0
  proof if is_valid {
    a_block_starts_between_objects(@marks.chunks, moves.was, block)
    skips_words(moves, space, block, 0, from)
  }

  while @marks.next(from, space.blocks.end(block)) is some(object) {
    spec progress = Progress.moving(was, block, from, from)

    invariant if is_valid {
      is_between_objects(@marks.chunks, moves.was, block, from)
        and progress.is_reached(moves, space)
        and progress.copied(moves) == start.copied(moves) + copied
    }

    proof if is_valid {
      next_mark_is_an_object(@marks.chunks, moves.was, block, from, object)
      skips_words(moves, space, block, from, object)
    }

    (words, has_moved) = @slide_object(edit space, object, moves)
    if has_moved { copied += words }
    from = object + words
  }

  proof if is_valid { skips_words(moves, space, block, from, max_words) }
  copied
}

// Moves one survivor, and corrects its slots. Returns its words, and whether it had to move.
inline fn Collector.slide_object(
  self,
  edit space: Space,
  object: Address,
  moves: ProofOnly<Moves>,
) -> (Int, Bool) {
  spec was = moves.was
  spec block = u32.wrap(was.blocks.block_of(object))
  spec stop = object + was.size_of(object)
  spec start = Progress.moving(was.blocks, block, object, object)
  spec end = Progress.moving(was.blocks, block, stop, stop)
  spec is_valid = @is_sliding(moves, old space.blocks)
    and moves.is_inside(object)
    and was.is_object(object)
    and moves.keeps(object)
    and start.is_reached(moves, old space)

  claim identical(space.blocks, old space.blocks)
  claim if is_valid {
    result.0 == was.size_of(object)
      and end.is_reached(moves, space)
      and end.copied(moves) == start.copied(moves) + if result.1 { result.0 } else { 0 }
  }

  // This step only speeds up the search.
  prove if is_valid { space.word(object) == was.word(object) }
  shape = space.memory.shape(object)
  moved = @destination(space.blocks, object, moves)
  if moved != object { space.memory.move(object, moved, shape.words()) }
  proof if is_valid { moves_an_object(moves, old space, space, block, object) }

  for index in 0..shape.slot_count {
    spec progress = Progress.moving(was.blocks, block, stop, object + 1 + index)

    // The whole object has moved, and the slots before this one have been corrected.
    invariant if is_valid { progress.is_reached(moves, space) }

    spec before = space
    spec slot = object + 1 + index
    proof if is_valid {
      // This step only speeds up the search.
      prove slot < max_words
        and was.owner(slot) == object
        and is_moved_slot(moves, block, stop, slot)
        and moves.of(slot) == moved + 1 + index
      moved_slot_is_intact(moves, space, block, stop, slot)
    }

    @correct(edit space, slot_address(moved, index), moves)
    proof if is_valid { corrects_a_slot(moves, before, space, block, stop, slot) }
  }

  proof if is_valid {
    skips_ahead(
      moves,
      space,
      Progress.moving(was.blocks, block, stop, object + 1 + shape.slot_count),
      end,
    )
  }

  (shape.words(), moved != object)
}

// Corrects a survivor's slot. It's now behind the window, so it may have to be remembered.
fn Collector.correct(self, edit space: Space, slot: Address, moves: ProofOnly<Moves>) {
  spec previous = (old space).word(slot).target()

  claim identical(space.blocks, old space.blocks) and identical(space.roots, old space.roots)
  claim if @is_sliding(moves, space.blocks)
      and (previous < 0 or moves.is_inside(previous) or moves.keeps(previous)) {
    has_corrected(old space, space, slot, moves.of(previous))
  }

  var target = space.memory.target(slot) else return
  if @is_in_window[space.blocks.containing(target)] {
    forwarded = @forwarded(space.blocks, target, moves)
    space.memory.set_target(slot, forwarded)
    target = forwarded else return
  }

  space.remembered.consider(edit space.memory, space.blocks, slot, target)
}

// Points the watches into the window at their objects' new addresses, or empties them. Older blocks
// have to go first, as they do for roots.
fn Collector.forward_all_watches(
  self,
  edit watches: Watches,
  blocks: Blocks,
  window: [BlockId],
  moves: ProofOnly<Moves>,
) {
  spec was = old watches
  spec is_valid = @is_sliding(moves, blocks)
    and moves.was.blocks.is_window(window)
    and are_watching(was, moves.was)

  claim watches.table.has_made_none_since(was.table)
  claim if is_valid {
    watches.is_sound(blocks.width()) and moves.explains_watches(was, watches)
  }

  for done, block in window {
    invariant if is_valid { has_swept(moves, was, watches, window[..done]) }

    spec before = watches
    @forward_watches(edit watches, blocks, block, moves)
    proof if is_valid {
      sweeps_a_block(moves, blocks, was, before, watches, window, done)
    }
  }
}

fn Collector.forward_watches(
  self,
  edit watches: Watches,
  blocks: Blocks,
  block: BlockId,
  moves: ProofOnly<Moves>,
) {
  spec was = old watches
  spec width = blocks.width()
  spec is_valid =
    @is_sliding(moves, blocks) and moves.was.blocks.is_taken(block) and was.is_sound(width)

  claim watches.table.has_made_none_since(was.table)
  claim if is_valid { has_swept(moves, was, watches, [block]) }

  indexes = watches.take_all(block)
  for done, index in indexes {
    invariant if is_valid { watches.has_given_notice(was) and watches.has_true_notices() }
    invariant if is_valid {
      watches.table.is_consistent(width) and every other: u32 {
        target = was.target_of(other)
        watches.target_of(other)
            == (if indexes[..done].has(other) { moves.of(target) } else { target })
          and (watches.target_of(other) < 0
            or watches.table.is_listed(width, other) != indexes[done..].has(other))
      }
    }

    if @forwarded(blocks, watches.target_at(index), moves) is some(target) {
      watches.point(blocks, index, target)
    } else {
      watches.empty(index)
    }
  }
}
