// The terms that a WindowHeap's claims use.

part of olderfirst

// What holds between calls.
spec fn WindowHeap.is_sound(self) -> Bool {
  @space.is_sound()
    and @collector.is_idle()
    and @stats.bytes_allocated - @stats.bytes_freed == 8 * @space.blocks.words_in_use()
}

// Whether a Ref is current, and refers to one of the heap's objects.
spec fn WindowHeap.has(self, object: Ref) -> Bool {
  object.stamp == @stamp and @space.is_object(object.address)
}

spec fn WindowHeap.next_window(self) -> [BlockId] {
  ahead = @space.blocks.ahead.items()
  ahead[..max(0, min(@window_width(), ahead.size))]
}

// Whether this is the heap `was`, with a window taken from it.
spec fn WindowHeap.has_taken(self, was: WindowHeap, window: [BlockId]) -> Bool {
  identical(@space, Space { ..was.space, blocks: @space.blocks })
    and @space.blocks.has_same_objects(was.space.blocks)
    and (not was.is_sound() or @space.blocks.is_window(window))
    and identical(@collector, was.collector)
    and @stamp == was.stamp
    and @stats == Stats {
      ..was.stats,
      window_collections: @stats.window_collections,
      full_collections: @stats.full_collections,
    }
}

// Whether collecting a window of the heap `was` has kept the rules, and was truly reported.
spec fn WindowHeap.has_collected(
  self,
  was: WindowHeap,
  window: [BlockId],
  report: Collection,
) -> Bool {
  @stamp > was.stamp
    and @space.blocks.width() == was.space.blocks.width()
    and @stats.bytes_allocated == was.stats.bytes_allocated
    and @stats.bytes_copied == was.stats.bytes_copied + report.bytes_copied
    and @stats.bytes_freed == was.stats.bytes_freed + report.bytes_freed
    and @stats.bytes_survived == was.stats.bytes_survived + report.bytes_survived
    and (not was.is_sound()
      or (@is_sound()
        and @space.looks_like(was.space)
        and report.bytes_survived + report.bytes_freed
          == 8 * window.sum(block => was.space.blocks.used_in(block))
        and any moves: Moves {
          moves.starts_from(was.space, window)
            and moves.explains(@space)
            and report.bytes_copied == 8 * moves.words_copied()
        }))
}
