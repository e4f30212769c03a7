# olderfirst

This Stet package is a simulated heap with an older-first garbage collector. It's for data that
lives a predictable while and then dies in the order that it arrived, such as a parcel's tracking
record. You allocate objects in it, and it reports how many bytes it copied for each that it freed.

The heap keeps its blocks in age order. When it's full, it collects one window of them, and moves
the window on toward the young end before starting over. The window tends to settle just where
objects have died, so it copies almost nothing. Its width is tuned from survival. Dead cycles that
span windows are cleared by collecting the whole heap before any allocation is refused.

    oldest                                                              youngest
    [ survivors, already passed ][ window ][ not reached yet               ] <- new objects
                                    ---->

## A whole example

This program is demo/parcels.stet.

```stet
// Parcels arrive, and die in the order that they arrived. This prints what it costs to free them.

import olderfirst { Options, Root, WindowHeap }

fn main() {
  // A block is 32 KiB, so this heap is 2 MiB.
  var heap = WindowHeap.new(Options { block_count: 64 })
  var in_transit = Deque<Root>()

  for number in 1..=100_000 {
    // An object has some reference slots and some bytes. A root keeps it alive.
    parcel = heap.hold(heap.allocate(1, 8))
    heap.bytes(heap.object(parcel)).store_le64(0, u64(number))
    in_transit.push_back(parcel)

    // The scan needs no root, since the parcel refers to it.
    scan = heap.allocate(0, 12)
    heap.bytes(scan).copy_from("at the depot")
    heap.set(heap.object(parcel), 0, scan)

    // A parcel is delivered once 30,000 more have arrived.
    if in_transit.size > 30_000 and in_transit.pop_front() is some(oldest) { heap.release(oldest) }
  }

  stats = heap.stats
  Console.print("{stats.bytes_freed} bytes freed, and {stats.bytes_copied} copied")
  if stats.copied_per_freed() is some(cost) {
    Console.print("{cost.to_fixed(3)} bytes copied per byte freed")
  }
}
```

Run it from this folder:

    $ stet run demo/parcels.stet
    2981160 bytes freed, and 0 copied
    0.000 bytes copied per byte freed

To use the package in a program of your own, run `stet add DIR local/olderfirst` there, where DIR is
this folder, and write `import local/olderfirst`. Put an indented `may use Random` below its entry
in package.stet, since each heap draws a random number to tell its references from another's.

## The calls

Objects move, so you refer to one by a `Ref` or a `Root`. A `Ref` is free, but lasts only until the
next collection or allocation, even one that's refused. A `Root` keeps its object alive until you
release it. A `Watch` also lasts until you release it, but keeps nothing alive. Using any of them
too late or with another heap panics, and so does using a slot that an object doesn't have.

| Call | What it does |
|-|-|
| `WindowHeap.new(options)` | Makes a heap of `block_count` blocks, under 32 GiB in all. `block_size` is 32 KiB unless you set it. Setting `window_width` turns tuning off. |
| `allocate(slot_count, byte_count)` | Returns a new object, and collects first if it has to. It fails with `:too_large` if the object is larger than a block, or with `:out_of_memory`. |
| `hold(object)`, `object(root)`, `release(root)` | Make, follow and drop a root. |
| `get(object, slot)`, `set(object, slot, target)`, `slot_count(object)` | Read and write references. An empty slot is `none`. |
| `bytes(object)` | Lends the object's bytes, to read or to change in place. |
| `collect_window()`, `collect_all()` | Collect now, and return what survived, was copied and was freed. |
| `stats`, `stats.copied_per_freed()` | Give the totals so far, and the bytes copied per byte freed. |
| `set_weak(object, slot, target)`, `is_weak(object, slot)` | Store a weak reference, which doesn't keep its target alive, and ask whether a slot has one. `get` reads it until its target is freed, and `set` makes the slot ordinary again. |
| `watch(object, number)`, `follow(watch)`, `release_watch(watch)` | Make, follow and drop a watch. Once its object is freed, it finds nothing, and leaves a notice with your number. An object may have several, and numbers may repeat. Releasing one withdraws its notice, if that's waiting. |
| `take_notices()` | Takes all the waiting notices and returns their numbers, so that you can prune an index without searching it. |
| `duplicate(object)` | Allocates an object with the same bytes, whose slots refer to the same objects and are weak where the original's are. Nothing holds it, watches it or refers to it. Its collections may free a dead original, but keep all that its ordinary slots lead to. It fails with `:out_of_memory` if there's no room beside that. |
| `snapshot()` | Returns an independent heap with the same options, objects, addresses, weak slots, watches, waiting notices, totals, window position and tuning. It's the only way to copy a heap. |
| `objects()`, `address(object)`, `window_width()`, `remembered_count()` | Look inside the heap. `objects()` lists its objects oldest first, including dead ones that haven't been collected. |

A `Root` or a `Watch` that you have when you take a snapshot works in both heaps. Each heap releases
it for itself, and takes its own notices. One that's made later works only in the heap that made it.
So does any `Ref`, which stays good in the original. The same goes for snapshots of snapshots.

## What's proved, and what's only tested

**These are proved** for a heap of any size, after any calls, as long as each `Ref` that it's given
is its own and still good. An allocation here is a call of `allocate` or `duplicate`, even a refused
one.
- **Nothing that you can reach is lost or changed** by a collection or an allocation. An object from
  `allocate` is blank. Writing a slot or bytes, making or releasing a root or a watch, and taking
  notices change nothing else that you can read.
- **Survivors keep their age order.** A new object is the youngest, and `objects()` lists them all
  in that order.
- **A collection frees and moves nothing outside its window,** which is the next run of blocks in
  age order. The window then moves on, or starts over if it has reached the young end.
- **Every reference into the window is known.** A slot is remembered exactly when its target's block
  will be collected before its own, and each block lists the roots and watches into it.
- **An allocation is refused as out of memory only when nothing dead is left.** It has collected
  every block at once. If it's `allocate`, it collects nothing after that, no block is free, and the
  youngest has no room. An object is refused as too large exactly when it's larger than a block.
- **The bytes that a collection reports are exact,** and it adds the same to `stats`. An allocation
  adds its object's size to the bytes allocated, or nothing if it's refused.
- **A weak slot or a watch finds its own object until that's freed, and nothing after.** Neither
  keeps anything alive, and a slot that keeps its target stays as weak as it was.
- **A watch gives exactly one notice if its object is freed,** unless you release it first, and
  otherwise none.
- **A duplicate is a new object with its original's bytes and references.** A weak slot may be empty
  instead, but only if no root or watch leads to its object any more. Nothing refers to it, you have
  just the roots and watches that you had, and if there's room, it's made without collecting.
- **A snapshot starts out just like its original,** with the same objects at the same addresses, and
  the same roots, watches and notices. The compiler sees to it that the two share no memory, so
  nothing that you do to one changes the other.
- **A `Root` or a `Watch` is accepted only if it matches one that the heap still has.** A heap
  numbers them and its `Ref`s upward from its random number, and never goes back. So another heap's
  has about one chance in 2^62 of getting through.
- **Options are accepted exactly when they're within their limits,** and a heap keeps its size, and
  its window's width if you fixed it.
- **The tuning follows NOTES.md,** given what each window kept and freed. So does the decision that
  a pass from the old end to the young end has kept too much, and needs a full collection.

**Those proofs leave a gap around dead objects.** Each collection is proved for every object, but a
whole allocation only for those that a root or a watch still leads to, through slots of either kind.
The others are the dead ones that you'd find by `objects()`, and may include an original that you
haven't held. It's only tested that the call leaves them unharmed unless it frees them, and that it
empties a weak slot or a watch only when it really frees the object. If a duplicate refers to one of
them, it's proved to find the right bytes and number of slots there, and the rest is only tested.

**These are only tested:**
- Valid calls end and don't panic, since the proofs are only about calls that return. A stale or
  foreign `Ref`, `Root` or `Watch`, or a slot that isn't there, does panic.
- The same calls on a heap and its snapshot give the same results.
- A snapshot adds at most a quarter more memory than its original took, plus 8 MiB. That's tested on
  100 random heaps of up to 4 GiB, and only on Linux.
- Survivors are packed tightly, so an allocation is refused only if the objects that have to be kept
  and the new one can't fit in age order.
- Notices come in the order that NOTES.md gives, and `collect_all()` brings those that a settled
  window doesn't.
- A collection doesn't scan outside its window, or search for weak slots or watches.
- An allocation runs just the collections that NOTES.md calls for, and changes the bytes copied and
  survived by just what they report.
- The survival percentages are right, they reach the tuner, and so does a call of `collect_all()`.
- When parcels of one size die in order and leave two blocks to spare, a tuned window settles where
  nothing is alive. That's tested on up to 80 blocks.
- `copied_per_freed()`, `remembered_count()`, `address()` and the counts of collections are right.

Most of that is tested on random programs, with up to 48 blocks of up to 8 KiB, against a plain
collector that scans the whole heap and a graph that's never collected. The scripts in test/ go up
to 200,000 blocks, 625 MiB of objects, two million weak slots and watches, and duplicates of 64 MiB.

To check it all, run `stet prove --thorough` and then `stet test --thorough --scripts`. To read the
proofs, start with the claims in olderfirst.stet. Their terms are in proofs/heap.stet, whose opening
comment says where the rest are.

## What to watch out for

- **Leave two blocks to spare beyond all that you allocate in one lifetime,** including what dies
  early. Otherwise the window may reach records before they have died, and never settle. With less
  than a block to spare, it can copy all that's alive each time that it frees the little that isn't.
  In 64 blocks, a queue copies 0.03 bytes per byte freed when 96% is live, and 99 when 99% is. In
  eight blocks, it copies nothing at 75%, and 9 at 90%.
- **Refer from older objects to younger ones** where you can. A window takes everything outside it
  to be alive, so a dead young object keeps an older one for another lap. Make a reference back to
  an older object weak, if something else keeps that one alive for as long as you need it.
- **Expect some long pauses.** One allocation may have to collect many windows of live data, or the
  whole heap, before it finds room. A refused duplicate may go over the live objects again.
- **There's no limit to the wait for a notice.** It comes when a record is freed, and not when it
  dies. A window that has settled doesn't go back for a record that was still alive as it passed.
  However much you go on to allocate, that record may give no notice, and its watches and weak slots
  may still find it. Call `collect_all()` when you need those notices.
- **A heap keeps the memory that it has used.** It takes a block's memory only as objects first
  reach it, and doesn't give that back. Releasing a root or a watch leaves its memory for the next.
- **A snapshot takes about as much memory as its original really does.** One record in a heap of
  4 GiB takes 13 MiB, and a snapshot adds about 15. Until objects have reached seven eighths of the
  memory, a snapshot takes about three times as long for each byte.
- **A duplicate that has to collect gives back only some of its working memory.** It gives back a
  copy of the original's bytes, and about 25 bytes for each slot. The heap, and any snapshot of it,
  keeps the memory of a root for each ordinary reference and of a watch for each weak one, to use
  again. It also keeps that of a notice for each weak slot that the call empties, until the next
  `take_notices()`. After duplicating 8 million weak slots in two blocks of 64 MiB, and freeing
  everything, a program has about 430 MiB if the call had to collect, and 130 if it didn't.

## What it costs

demo/main.stet tracks three months of parcels, a few of which are kept for good. It copies 0.001
bytes per byte freed, where collecting the whole heap each time copies 1.158.

bench/main.stet streams parcels through a heap of 16 MiB, until it has allocated 40 times that.
These are its bytes copied per byte freed, and its rough times for a parcel's whole life, which is
two objects and a root. A fixed window can beat the tuned one, and on these workloads a window of
one block copies no more than it does.

| Parcels | Tuned window | One block | Whole heap each time |
|-|-|-|-|
| Die in order, and 50% of the heap is live | 0.000, 60 ns | 0.000, 60 ns | 1.000, 120 ns |
| Die in order, and 90% is live | 0.000, 60 ns | 0.000, 60 ns | 9.010, 600 ns |
| Lives vary by 25% | 0.001, 180 ns | 0.000, 170 ns | 2.335, 420 ns |
| 1% live 20 times as long | 0.026, 90 ns | 0.010, 90 ns | 2.248, 200 ns |
| 5% form cycles with much younger ones | 0.407, 120 ns | 0.407, 130 ns | 1.567, 160 ns |
| Lives vary by 100% | 0.208, 200 ns | 0.155, 180 ns | 1.001, 290 ns |

It then streams 2.6 million parcels through a tuned heap of 64 MiB, with 60% of it in transit. Each
parcel refers to four scans, which are made over the course of its life. The times are for all five
objects.

| Each scan refers back to its parcel | Tuned window | Full collections |
|-|-|-|
| Not at all | 0.000, 380 ns | 0 |
| Ordinarily | 1.502, 1600 ns | 23 |
| Weakly | 0.000, 420 ns | 0 |

A new heap takes about 100 bytes for each block. With blocks of 32 KiB, its tables add about 3% to
the blocks' memory, and another 1.6% once you've used `set_weak`. It also takes about 20 bytes for
each root, 36 for each watch, 55 for each waiting notice and 4 for each remembered reference, in
lists that keep some spare room.
