// The terms that a WindowHeap's claims use. They're built on these files in heap/proofs:
// - views.stet says what it is for a call to do no harm, and duplicates.stet what a duplicate is.
// - moves.stet says what one collection has to do, word by word.
// - space.stet has objects, and what can be reached. blocks.stet has the age order.
// - roots.stet and watches.stet say what each finds, and handles.stet has the table that both use.

part of olderfirst

// What holds between calls.
spec fn WindowHeap.is_sound(self) -> Bool {
  @view().is_sound()
    and @collector.is_idle()
    and @stats.bytes_allocated - @stats.bytes_freed == 8 * @space.blocks.words_in_use()
}

spec fn WindowHeap.view(self) -> View { View { space: @space, watches: @watches } }

spec fn WindowHeap.has_same_options(self, was: WindowHeap) -> Bool {
  @space.blocks.width() == was.space.blocks.width()
    and @space.blocks.count() == was.space.blocks.count()
    and (was.width is not :fixed(width) or (@width is :fixed(now) and now == width))
}

// Whether two heaps differ only in the numbers that they'll put in new Refs, Roots and Watches, in
// the words that no object takes, and in what past collections left in the scratch space.
spec fn WindowHeap.is_snapshot_of(self, other: WindowHeap) -> Bool {
  identical(self, WindowHeap {
    ..other,
    space: @space,
    watches: @watches,
    collector: @collector,
    stamp: @stamp,
  })
    and @space.is_snapshot_of(other.space)
    and @collector.is_idle()
    and @watches.is_fork_of(other.watches)
}

// Whether those numbers start from one that this call has drawn at random.
spec fn WindowHeap.counts_from_a_new_origin(self) -> Bool {
  any random_id(limit) returned drawn {
    limit == 1 << 62
      and @stamp == drawn
      and @space.roots.table.next_generation == drawn
      and @watches.table.next_generation == drawn
  }
}

// Whether no Root or Watch has been made, even for a moment.
spec fn WindowHeap.has_made_no_handle_since(self, was: WindowHeap) -> Bool {
  @space.roots.table.has_made_none_since(was.space.roots.table)
    and @watches.table.has_made_none_since(was.watches.table)
}

// Whether a Ref is current, and refers to one of the heap's objects.
spec fn WindowHeap.has(self, object: Ref) -> Bool {
  object.stamp == @stamp and @space.is_object(object.address)
}

// Whether this is the heap `was`, except that one slot has been given a target.
spec fn WindowHeap.has_stored(self, was: WindowHeap, object: Ref, slot: Int, target: Ref?) -> Bool {
  changed = object.address + 1 + slot
  is_valid = was.is_sound() and was.has(object) and (target is not some(found) or was.has(found))
  identical(self, WindowHeap { ..was, space: @space })
    and identical(@space.roots, was.space.roots)
    and identical(@space.blocks, was.space.blocks)
    and @space.word(changed).target() == (target?.address else -1)
    and (not is_valid or (@is_sound() and @space.is_same_but_for(was.space, changed)))
}

// Whether there's a new duplicate at `made`, of an object that the heap `was` had.
spec fn WindowHeap.has_duplicated(self, was: WindowHeap, original: Int, made: Int) -> Bool {
  @view().is_new(made) and @view().is_duplicate(made, was.view(), original)
}

spec fn WindowHeap.next_window(self) -> [BlockId] {
  ahead = @space.blocks.ahead.items()
  ahead[..max(0, min(@window_width(), ahead.size))]
}

spec fn WindowHeap.beyond_next_window(self) -> [BlockId] {
  @space.blocks.ahead.items()[@next_window().size..]
}

// Whether the next window starts at the blocks that are younger than the last, or at the old end if
// there were none.
spec fn WindowHeap.has_moved_on(self, younger: [BlockId], report: Collection) -> Bool {
  report.is_end_of_lap == (younger.size == 0)
    and if report.is_end_of_lap {
      @space.blocks.is_at_old_end()
    } else {
      @space.blocks.ahead.items() == younger
    }
}

// Rule 5. With the window at the old end, the block that `has_room` looks at is the youngest.
spec fn WindowHeap.is_too_full_for(self, words: Int) -> Bool {
  @space.has_nothing_dead() and @space.blocks.is_at_old_end() and not @space.blocks.has_room(words)
}

spec fn WindowHeap.all_blocks(self) -> [BlockId] {
  @space.blocks.behind + @space.blocks.ahead.items()
}

// Whether one of this call's collections, of either kind, has taken in every block that was in use.
spec fn has_collected_every_block() -> Bool {
  any WindowHeap.collect(_, window, was) returned _ { window.size == was.all_blocks().size }
}

// Whether this is the heap `was`, with a window taken from it.
spec fn WindowHeap.has_taken(self, was: WindowHeap, window: [BlockId]) -> Bool {
  identical(@space, Space { ..was.space, blocks: @space.blocks })
    and @space.blocks.has_same_layout(was.space.blocks)
    and (not was.is_sound() or @space.blocks.is_window(window))
    and identical(@watches, was.watches)
    and identical(@collector, was.collector)
    and @has_same_options(was)
    and @stamp == was.stamp
    and @stats == Stats {
      ..was.stats,
      window_collections: @stats.window_collections,
      full_collections: @stats.full_collections,
    }
}

// Whether collecting a window of the heap `was` has kept the rules, and was truly reported.
spec fn WindowHeap.has_collected(
  self,
  was: WindowHeap,
  window: [BlockId],
  report: Collection,
) -> Bool {
  @stamp > was.stamp
    and @has_made_no_handle_since(was)
    and @has_same_options(was)
    and @stats.bytes_allocated == was.stats.bytes_allocated
    and @stats.bytes_copied == was.stats.bytes_copied + report.bytes_copied
    and @stats.bytes_freed == was.stats.bytes_freed + report.bytes_freed
    and @stats.bytes_survived == was.stats.bytes_survived + report.bytes_survived
    and (not was.is_sound()
      or (@is_sound()
        and @view().is_unharmed_since(was.view())
        and report.bytes_survived + report.bytes_freed
          == 8 * window.sum(block => was.space.blocks.used_in(block))
        and any moves: Moves {
          moves.starts_from(was.space, window)
            and moves.explains(@space)
            and moves.keeps_just_what_it_must()
            and moves.explains_watches(was.watches, @watches)
            and report.bytes_copied == 8 * moves.words_copied()
        }))
}

// Whether these are the heap's objects, and each is older than the next.
spec fn WindowHeap.lists_in_order(self, objects: [Ref]) -> Bool {
  (every object in objects { @has(object) }) and every j in 0..objects.size {
    every i in 0..j {
      @space.blocks.is_older(objects[i].address, objects[j].address)
    }
  }
}

// `bytes` can't have claims of its own, so the next two functions have them. Nothing calls these.

// It lends just the bytes that a collection is claimed to keep.
fn WindowHeap.read_bytes(self, object: Ref) -> List<u8> {
  claim result == @space.memory.bytes_of(object.address)

  copy @bytes(object)
}

// Whatever is written to an object's bytes, the heap stays sound, and nothing else in it changes.
fn WindowHeap.write_bytes(edit self, object: Ref, bytes: [u8]) {
  spec was = old self
  spec start = object.address + 1 + was.space.word(object.address).low
  spec end = object.address + was.space.size_of(object.address)

  claim identical(self, WindowHeap { ..was, space: Space { ..was.space, memory: @space.memory } })
  claim @space.memory.is_same_outside(was.space.memory, start, end)
  claim if was.is_sound() and was.has(object) { @is_sound() }

  @bytes(object).copy_from(bytes)
  proof if was.is_sound() and was.has(object) {
    only_bytes_changed(was.space, @space, object.address)
  }
}

type Write = bytes(List<u8>) | set(Int) | set_weak(Int)

// Rule 12, in part: whatever is written to one object's bytes and slots, any other keeps its own.
// Nothing calls this either.
fn WindowHeap.write_beside(edit self, other: Ref, object: Ref, write: Write, target: Ref?) {
  spec was = old self
  spec is_valid = was.is_sound()
    and was.has(object)
    and was.has(other)
    and other != object
    and (target is not some(found) or was.has(found))

  claim if is_valid {
    @space.has_same_contents(other.address, was.space, other.address)
  }

  proof if is_valid { words_of(was.space, object.address) }
  match write {
    :bytes(bytes) => @bytes(object).copy_from(bytes)
    :set(slot) => @set(object, slot, target)
    :set_weak(slot) => @set_weak(object, slot, target)
  }

  proof if is_valid {
    another_object_is_untouched(was.space, @space, object.address, other.address)
  }
}
