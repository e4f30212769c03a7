# Notes

## Rules that must always hold
1. An object that I can reach, by a `Root` and ordinary references, is never lost. Its bytes and
   ordinary references stay as I left them. Any other object is dead.
2. Survivors keep their age order.
3. A collection moves nothing outside its window.
4. Every reference into the window, even a weak slot or a watch, is known without scanning the rest
   of the heap. A slot is remembered only if its target will be collected before its source.
5. My allocation is refused for lack of room only when nothing dead is left in the heap. A full
   collection, or a window that took in every block in use, has cleared it all first, including
   cycles that span several blocks.
6. The bytes that are reported as copied and as freed are the bytes that were.
7. A `Ref`, a `Root` or a `Watch` never reads, changes or releases an object other than its own,
   whichever heap or snapshot I give it to.
8. Nothing that I do to one heap changes another.
9. A weak slot or a watch finds its own object, alive or dead, until the very collection that frees
   it, and nothing ever after. That goes for a refused allocation's collections too, and for the
   slots of a duplicate that's being made.
10. Weak references keep nothing alive: a collection frees just what it would if they were all
    empty.
11. A watch gives exactly one notice if its object is freed, unless I release it before taking that,
    and otherwise none.
12. A duplicate starts with the same bytes and references as its original. After that, writing to
    either one's bytes or slots doesn't change the other's.
13. A snapshot is just like its original, and the same calls on both give the same results.
14. A snapshot takes about as much memory as its original really does.

## Other rules that a user would notice

### Sizes and totals
- An object takes 8 bytes, 8 more for each slot, and its own bytes rounded up to a multiple of 8.
  All reported sizes include that overhead.
- An object never straddles two blocks, and a younger one never fills a gap before an older one. So
  an allocation can be refused while the ends of blocks are unused.
- The message for an object that's too large names the option `block_size`.
- A survivor that stays where it is counts in the bytes survived, but not in the bytes copied.
- "Collected before" is decided by block, so a reference within one block is never remembered, and
  one between two blocks of the same window may be. Weak slots are in the remembered count on the
  same terms as ordinary ones. Watches aren't.

### Windows and full collections
- A window's first survivors fill up the block just behind it.
- A window stops at the young end, and doesn't wrap around. After that, or after a full collection,
  the next one starts at the old end.
- An allocation with no room collects windows until it has some. It runs a full collection if they
  have covered as many blocks as the heap had in use, or if they end a lap in which the windows that
  allocations needed kept more than twice what they freed.
- But once one of its windows has taken in every block that's in use, an allocation collects no
  more. It makes its object or is refused. The totals count that as a window, and not as a full
  collection.
- The one exception is a refused duplicate whose collections kept dead objects for it to refer to.
  One more full collection clears those (rule 5), so the heap may have room after the refusal.

### A tuned window's width
- It starts at one block. It widens by a block when at most 5% survives, up to a quarter of the
  heap, and halves when more than 25% does. Percentages are rounded down.
- It also halves, however little survives, when its youngest block's survival is more than 12 points
  above its own. Until it starts over, it then doesn't widen beyond that halved width, though it may
  narrow further and widen back to it.
- After a lap in which it halved, the next lap doesn't widen it beyond the widest that those
  halvings left it. `collect_all()` lifts both limits, but an allocation's full collection doesn't.
- A window that the young end cuts short neither widens nor halves it, whatever survives.

### Dead objects and weak references
- A dead object that hasn't been collected is safe to read, however I found it. Holding it, or
  storing it in an ordinary slot that I can reach, saves it and all that its ordinary references
  lead to.
- A duplicate's collections keep a dead original if its ordinary slots lead back to it. Otherwise
  they may free it, and the duplicate may be made in the room that it left.
- An empty slot isn't weak, however it was emptied. Storing `none` weakly just empties the slot.
- Notices from earlier collections come first. Within one collection older objects come first, and
  one object's watches come in the order that I made them, even if a snapshot came between them.
