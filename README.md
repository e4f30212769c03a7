# olderfirst

A simulated heap with an older-first garbage collector, for data that lives a predictable while and
then dies in the order that it arrived, such as a parcel's tracking record.

The heap keeps its blocks in age order. When it's full, it collects one window of them, and moves
the window on toward the young end before starting over. The window tends to settle just where
objects have died, so it copies almost nothing. Its width is tuned from survival. Dead cycles that
span windows are cleared by collecting the whole heap before any allocation is refused.

    oldest                                                              youngest
    [ survivors, already passed ][ window ][ not reached yet               ] <- new objects
                                    ---->

## Using it

Add this folder to your program with `stet add DIR local/olderfirst`, and put `may use Random` below
its entry in package.stet. Each heap or snapshot draws one random number, to tell its references
from another's.

```stet
import local/olderfirst { Options, WindowHeap }

fn main() {
  var heap = WindowHeap.new(Options { block_count: 64 })

  // An object has some reference slots and some bytes. A root keeps it alive.
  parcel = heap.hold(heap.allocate(1, 0))
  scan = heap.allocate(0, 9)
  heap.bytes(scan).copy_from("delivered")
  heap.set(heap.object(parcel), 0, scan)

  // Nothing holds these, so they're collected as the heap fills.
  for _ in 0..100_000 { _ = heap.allocate(0, 100) }

  if heap.get(heap.object(parcel), 0) is some(found) {
    Console.print(heap.bytes(found).utf8_lossy())
  }

  if heap.stats.copied_per_freed() is some(cost) { Console.print("{cost} copied per byte freed") }
  heap.release(parcel)
}
```

Objects move, so there are two ways to refer to one. A `Ref` is free, but lasts only until the next
allocation or collection. A `Root` lasts until you release it. Using either too late panics, and so
does using either with another heap, or using a slot that an object doesn't have.

To refer to an object without keeping it alive, store it in a slot with `set_weak`, or make a
`Watch` for it. Either one finds the object wherever it moves, until the collection that frees it,
and finds nothing after that. A watch then leaves a notice with the number that you gave it, so you
can prune an index without searching it.

**There's no limit to the wait for a notice.** It comes when a record is freed, and not when it
dies. A window that has settled doesn't go back for a record that was still alive as it passed,
such as one that outlives those around it. However much you go on to allocate, that record may give
no notice, and its watches and weak slots may still find it, as this index would. A full collection
brings all those notices, so call `collect_all()` when you need them.

```stet
import local/olderfirst { Ref, Watch, WindowHeap }

// Finds a parcel's record by its number, without keeping the record alive.
type Index { watches: Map<Int, Watch> = Map() }

fn Index.add(edit self, edit heap: WindowHeap, number: Int, record: Ref) {
  // Releasing an earlier watch withdraws its notice, which would otherwise prune this one.
  if @watches.put(number, heap.watch(record, number)) is some(earlier) {
    heap.release_watch(earlier)
  }
}

// This may find a record that's dead, but not yet freed. Holding it saves it.
fn Index.find(self, heap: WindowHeap, number: Int) -> Ref? { heap.follow(try @watches.get(number)) }

fn Index.prune(edit self, edit heap: WindowHeap) {
  for number in heap.take_notices() {
    heap.release_watch(@watches.swap_remove(number) else panic("only this index makes watches"))
  }
}
```

A watch lasts until you release it, even after its object has gone. Using it after that, or with
another heap, panics.

To start a record just like another, duplicate it. That's an allocation, so it ends the life of the
`Ref` that you give it, and may free an original that you can't reach. The duplicate is still made,
and all that its ordinary slots lead to is kept for it.

```stet
  resent = heap.hold(heap.duplicate(heap.object(parcel)))
```

To try something two ways from the same start, take a snapshot. It's the only way to duplicate a
heap. It takes about as much memory as the original really does, which is far less than its capacity
if most of that has never been used.

```stet
  parcel = heap.hold(heap.allocate(0, 8))
  var saved = heap.snapshot()

  heap.bytes(heap.object(parcel)).copy_from("returned")
  heap.release(parcel)

  // The snapshot still holds the parcel, as it was.
  saved.bytes(saved.object(parcel)).copy_from("received")
```

A `Root` that's held when the snapshot is taken works in both heaps, and each releases it for
itself. One that's made later works only in the heap that made it. So does any `Ref`, even an older
one, which stays good in the original. The same goes for snapshots of snapshots. A `Watch` follows
the same rules as a `Root`, and each heap takes its own notices.

| Call | What it does |
|-|-|
| `WindowHeap.new(options)` | Makes a heap of `block_count` blocks, under 32 GiB in all. `block_size` is 32 KiB unless you set it. Setting `window_width` turns tuning off. |
| `snapshot()` | Returns an independent heap with the same options, objects, addresses, weak slots, watches, waiting notices, totals, window position and tuning. The same calls on both give the same results. |
| `allocate(slot_count, byte_count)` | Returns a new object, and collects first if it has to. It fails with `:too_large` if the object is larger than a block, or with `:out_of_memory`. |
| `duplicate(object)` | Allocates an object with the same bytes, whose slots refer to the same objects and are weak where the original's are. Nothing holds it, watches it or refers to it. It can fail with `:out_of_memory`. |
| `get(object, slot)`, `set(object, slot, target)`, `slot_count(object)` | Read and write references. An empty slot is `none`. |
| `set_weak(object, slot, target)`, `is_weak(object, slot)` | Store a weak reference, and ask whether a slot has one. `get` reads it like any other, and `set` makes the slot ordinary again. |
| `bytes(object)` | Lends the object's bytes, to read or to change in place. |
| `hold(object)`, `object(root)`, `release(root)` | Make, follow and drop a root. |
| `watch(object, number)`, `follow(watch)`, `release_watch(watch)` | Make, follow and drop a watch. An object may have several, and numbers may repeat. Releasing one withdraws its notice, if that's waiting. |
| `take_notices()` | Takes all the waiting notices, and returns their numbers. |
| `collect_window()`, `collect_all()` | Collect now, and return what survived, was copied and was freed. |
| `stats`, `stats.copied_per_freed()` | The totals so far, and the bytes copied per byte freed. |
| `objects()`, `address(object)`, `window_width()`, `remembered_count()` | Look inside the heap. |

To get the most from it:
- **Leave two blocks to spare beyond all that you allocate in one lifetime,** including what dies
  early. Otherwise the window may reach records before they have died, and never settle. With less
  than a block to spare, it can copy all that's alive each time that it frees the little that isn't.
  In 64 blocks, a queue copies 0.03 bytes per byte freed when 96% is live, and 99 when 99% is. In
  eight blocks, it copies nothing at 75%, and 9 at 90%.
- **Refer from older objects to younger ones** where you can. A window takes everything outside it
  to be alive, so a dead young object keeps an older one for another lap. Make a reference back to
  an older object weak, if something else keeps that one alive for as long as you need it.
- **Expect some long pauses.** One allocation may have to collect many windows of live data, or the
  whole heap, before it finds room.

demo/main.stet tracks three months of parcels. Build it with `stet build demo/main.stet -o tmp/demo`,
and `tmp/demo` prints:

    The oldest of 258 disputes is parcel 1000: picked up, at the depot, on the road, at the hub, delivered
    Older first: 0.001 bytes copied per byte freed
      61,760 copied, 44,394,096 freed
    Whole heap: 1.158 bytes copied per byte freed
      51,575,680 copied, 44,551,408 freed

## What it costs

bench/main.stet streams parcels through a heap of 16 MiB, until it has allocated 40 times that. These
are its bytes copied per byte freed, and its rough times for a parcel's whole life, which is two
objects and a root. A fixed window can beat the tuned one, and on these workloads a window of one
block copies no more than it does.

| Parcels | Tuned window | One block | Whole heap each time |
|-|-|-|-|
| Die in order, and 50% of the heap is live | 0.000, 60 ns | 0.000, 60 ns | 1.000, 120 ns |
| Die in order, and 90% is live | 0.000, 60 ns | 0.000, 60 ns | 9.010, 600 ns |
| Lives vary by 25% | 0.001, 180 ns | 0.000, 170 ns | 2.335, 420 ns |
| 1% live 20 times as long | 0.026, 90 ns | 0.010, 90 ns | 2.248, 200 ns |
| 5% form cycles with much younger ones | 0.407, 120 ns | 0.407, 130 ns | 1.567, 160 ns |
| Lives vary by 100% | 0.208, 200 ns | 0.155, 180 ns | 1.001, 290 ns |

The last column is a window as wide as the heap.

It then streams 2.6 million parcels through a tuned heap of 64 MiB, with 60% of it in transit. Each
parcel refers to four scans, which are made over the course of its life. The times are for all five
objects.

| Each scan refers back to its parcel | Tuned window | Full collections |
|-|-|-|
| Not at all | 0.000, 380 ns | 0 |
| Ordinarily | 1.502, 1600 ns | 23 |
| Weakly | 0.000, 420 ns | 0 |

A new heap takes about 100 bytes for each block. It takes the blocks' own memory only as objects
first reach it, and then keeps that. So one record in a heap of 4 GiB takes 13 MiB, and a snapshot
adds about 15. Once objects have reached seven eighths of the memory, a snapshot is one straight
copy. Until then it's made block by block, which takes about three times as long for each byte.

With blocks of 32 KiB, a heap's tables take about 3% more memory, and another 1.6% once you've used
`set_weak`. It also takes about 20 bytes for each root, 45 for each watch, 55 for each waiting
notice and 4 for each remembered reference, in lists that keep some spare room. Releasing a root or
a watch doesn't give its memory back, but leaves it for the next one.

A `duplicate` that has to collect needs working memory, and gives only part of that back:
- **It gives back** a copy of the original's bytes, and about 25 bytes for each slot, as it returns.
- **The heap keeps** the memory of a root for each ordinary reference, and of a watch for each weak
  one, even after a full collection. Later duplicates, roots and watches use it again, and a
  snapshot copies it. If the call frees a weak slot's target, the heap also keeps the memory of a
  notice for that slot, until the next `take_notices()`.

What's kept matters only for objects with very many slots. After duplicating one of 8 million weak
slots in two blocks of 64 MiB, and freeing everything, a program has about 500 MiB if the call had
to collect, and 130 if it didn't. A duplicate that's refused also goes over the live objects once
more, to see whether it kept any dead ones.

## What's proved, and what's tested

These are proved for a heap of any size, after any calls, as long as each `Ref` that it's given is
its own and still good. The numbers are those of the rules in NOTES.md.

1. **Nothing that you can reach is lost or changed.** After a collection or an allocation, even one
   that's refused, each route from a root through ordinary slots finds an object with the same
   number of slots and the same bytes. Two routes lead to the same object just if they did before.
   An object from `allocate` is blank. Setting a slot in either way, writing bytes, making or
   releasing a root or a watch, and taking notices change nothing else that you can read.
2. **Survivors keep their age order.** A new object is the youngest, and `objects()` lists them all
   in that order.
3. **A collection doesn't free or move anything outside its window,** which is the next run of
   blocks in age order. The window then moves on, or starts over if it has reached the young end.
4. **Every reference into the window is remembered.** Between calls, a slot of either kind is
   remembered exactly when its target's block will be collected before its own. Each block also has
   an exact list of the watches on its objects.
5. **An allocation is refused as out of memory only when nothing dead is left.** It has collected
   every block at once, by a full collection or by one window. Every object that's left can be
   reached from a root through ordinary slots. If the call was `allocate`, no block is free and the
   youngest has no room for the object. That isn't proved of `duplicate`, which can be refused and
   leave room if its original was dead (see NOTES.md).
6. **The bytes that a collection reports are exact.** It reports as copied the bytes whose address
   changed, as freed those that are no longer in use, and as survived the rest of its window. It
   adds the same to `stats`. An allocation adds its object's size to the bytes allocated, or nothing
   if it's refused.

So are the rules for weak references:
- **A weak slot or a watch finds its own object until that's freed, and nothing after** (rule 9).
  Each collection points it at its object's new address, or empties it if that's freed, and leaves
  an empty one empty. A slot that keeps its target stays as weak as it was. An allocation, even one
  that's refused, doesn't change an object's bytes or which references find it, as long as a root or
  a watch still leads to it, through slots of either kind.
- **Weak references keep nothing alive** (rule 10). In its window, a collection keeps exactly what
  a root holds, and what ordinary slots lead to from there or from an object outside the window.
- **A watch gives exactly one notice if its object is freed** (rule 11). A notice starts to wait
  just when its watch is emptied, and waits until you take it or release the watch. `take_notices()`
  returns each waiting watch's number once, and leaves none waiting. Their order is only tested.

A call of `duplicate` counts as an allocation in all of that, except that its collections also keep
what the original's ordinary slots lead to. These are proved of it too:
- **A duplicate starts with the same bytes and references as its original** (rule 12). It has as
  many slots, and an empty one stays empty. Each other slot finds the object that the original's
  did, and is weak just if that one was. A weak slot may be empty instead, but only if no root or
  watch leads to its object any more.
- **Writing to one object's bytes or slots leaves any other's as they were** (rule 12), and a
  duplicate is a new object.
- No root, watch or slot refers to a new duplicate, and you have just the roots and watches that you
  had, whether or not it's refused.
- If there's room for it, it's made, and only the bytes allocated change in the totals.

**Those proofs leave a gap around dead objects.** Each collection is proved for every object, but a
whole call of `allocate` or `duplicate` only for those that a root or a watch still leads to. The
others are the dead ones that you'd find by `objects()`, and may include an original that you
haven't held. It's only tested that the call leaves them unharmed unless it frees them, and that it
empties a weak slot or a watch only when it really frees the object. If a duplicate refers to one of
them, it's proved to find the right bytes and number of slots there, and the rest is only tested.

These are also proved:
- Options are accepted exactly when they're within their limits, and an allocation is refused as too
  large exactly when the object is larger than a block.
- Once `allocate` has collected every block at once, it collects nothing more.
- A heap has the blocks that you asked for, and keeps the window's width if you fixed it.
- A `Root` or a `Watch` is accepted only if it matches one that the heap has and hasn't released. To
  tell them apart, a heap numbers them and its `Ref`s upward from a random number of its own, and
  never goes back.
- A snapshot is the same as its original in everything but that number, which it draws afresh, the
  memory that no object is in, and the collector's scratch space (rule 13). So both have the same
  objects at the same addresses, with the same bytes and slots, the same `Root`s and `Watch`es, and
  the same waiting notices.
- Given how much of a window survived, the tuner sets the next width as NOTES.md says. That's from
  one block to a quarter of the heap (or is one block, in a heap of fewer than four).
- Given what the windows did in one pass from the old end to the young end, the pass is found to
  need a full collection exactly when they kept more than twice what they freed.

The compiler sees to it that a heap can't be copied, that taking a snapshot changes nothing in it,
and that two heaps share no memory. So nothing that you do to one changes another (rule 8).

The proofs are about calls that return. They don't say that a call ends, or that it won't panic.
Indexes and arithmetic are checked at run time where they aren't proved, and so is each `Ref`,
`Root`, `Watch` and slot number. Another heap's `Ref`, `Root` or `Watch` is told apart by a random
number, so it has about one chance in 2^62 of getting through. That goes for snapshots too.

These are only tested:
- Valid calls don't panic, and a stale or foreign `Ref`, `Root` or `Watch` does (rule 7). That's
  tested on random families of up to five snapshots too.
- The same calls on a heap and its snapshot give the same results (rule 13).
- A snapshot takes about as much memory as its original (rule 14). On 100 random heaps of up to
  4 GiB, it adds at most a quarter more than the original took, plus 8 MiB. That test needs Linux.
- Survivors are packed tightly, so an allocation is refused only if the reachable objects and the
  new one can't fit in age order. A duplicate also needs room for what its ordinary slots lead to.
- Notices come in the order that NOTES.md gives. One for a record behind a settled window hasn't
  come after 200 lifetimes, and does with `collect_all()`.
- A collection doesn't scan outside its window, or look for weak slots or watches that aren't in its
  lists. Those tests damage the rest of the heap.
- The survival percentages are right, they reach the tuner, and so does a call of `collect_all()`.
- An allocation runs just the windows and full collections that NOTES.md calls for, and changes the
  bytes copied and survived by just what they report. That includes what a duplicate's collections
  keep, and when a refused one collects again.
- When data dies in order and leaves two blocks to spare, a tuned window settles where nothing is
  alive. That's tested on up to 80 blocks, with parcels of one size.
- `copied_per_freed()`, `remembered_count()`, `address()` and the counts of collections.

Most of that is tested on random programs, with up to 48 blocks of up to 8 KiB. Each collection is
compared with a plain collector that scans the whole heap, and what can be reached is compared with
a graph that's never collected. The scripts in test/ go up to 200,000 blocks, blocks of 64 MiB, a
heap of 625 MiB, two million weak slots and watches, and duplicates of 64 MiB.

To read the proofs, start with the claims in olderfirst.stet. Their terms are in proofs/heap.stet,
heap/proofs/space.stet, heap/proofs/moves.stet, heap/proofs/watches.stet, heap/proofs/views.stet and
heap/proofs/duplicates.stet. `stet doc FILE --code` prints a file without its proofs.
