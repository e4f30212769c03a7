# Reviews

## 2027-01-07: independent review
**Tried,** from a separate program that imports the package: the README's example, blocks of 4 GiB,
a heap of 17 GiB, copies of a heap, and queues from 1% to 98.5% live, with and without links, mixed
sizes, daily batches and permanent data. Also read each claim and guard, and planted five slips to
see what the claims permit.

**Bugs, both fixed.**
1. A snapshot accepted a `Root` that was made after it, if that `Root`'s entry was vacant there.
   Releasing it should have panicked. Instead the next collection freed an unrelated object that was
   still held.
2. The tuned window never settled on a queue that filled more than three quarters of the heap. With
   64 blocks, 90% live and each parcel referring to the next, it should have copied almost nothing,
   as a window of one block does. It copied 1.9 bytes for each that it freed.

**Gaps in the claims.** All five slips passed every proof and test. Four are now ruled out by
claims: a heap smaller than was asked for, a fixed width that's changed, a window that doesn't start
over, and `set` changing the totals. The fifth, an allocation that miscounts what it copied, is now
caught by a test.

**For the owner.** The two open questions at the top of NOTES.md.

## 2027-01-07: second independent review, after snapshots, weak references and `duplicate`
**No bug found.**

**Tried,** from a separate program that imports the package:
- 20,000 random programs of 800 steps, against a model written for this review. They duplicate live
  and dead objects in heaps of 1 to 9 blocks, among weak slots, watches and snapshots. Each of their
  2 million refusals was one that NOTES.md calls for.
- Ten kinds of queue, from 10% to 97% live and in 8 to 8,000 blocks, tuned and with a window of one
  block. Two kinds make each parcel by duplicating. The tuned window never copied more than 0.2 bytes
  per byte freed beyond what one block did.
- Duplicates of 4 million slots, all to one target or all to different ones, and 4 million watches
  on one object. Times grow in step with size, and the notices come in order.
- Duplicates above 16 GiB, stale and foreign handles, extreme options and sizes, the README's index
  with a million duplicates, and the demo and the bench, which copy what the README says.

**For the owner to decide.** The first two follow from the open question in NOTES.md. Holding the
original avoids both.
1. A refused `duplicate` can lose the record, and then give a reason that isn't so. In one block of
   512 bytes, hold three records of 128. Make a fourth that refers to itself, as in the ticket's
   case 3, and duplicate it without holding it. The call says "the heap has no room for the object,
   even with nothing dead left in it". The original is gone, and `allocate(2, 104)` then succeeds
   without collecting. Should the message say that the duplicate's targets need room too?
2. A duplicate of an unheld record depends on how full the heap is. Make that slot weak. With two
   records held, the duplicate's slot finds the original, as the ticket says. With three, it's empty.
3. A `duplicate` that has to collect never gives back the memory for its roots and watches, though
   the README reads as if it does when it returns. In two blocks of 64 MiB, hold an object of 8
   million weak slots that refer to itself, fill the other block with a dead object, and duplicate
   the first. After releasing it and collecting everything, the program has 495 MiB, against 137 if
   the call didn't have to collect (307 against 135 with ordinary slots). A snapshot doubles that.
   With the default block size it's too small to matter.
4. A queue needs about two blocks to spare, and the README's advice on sizing doesn't say so. With
   each parcel referring to the next, 64 blocks copy 0.02 bytes per byte freed when 90% is live, and
   23 when 97% is. Eight blocks copy 10 at 90%. A window of one block does no better there.

## 2027-01-07: third independent review, of changing loads and of misuse
**No bug found.**

**Tried,** from a separate program that imports the package:
- Nine loads, such as seasons, bursts, a queue that drains, and collections called on a timer. Each
  ran with seven ways of linking parcels, in 64 and 1,024 blocks, at 40% and 80% live. No parcel was
  lost, and the tuned window never copied more than 0.17 bytes per byte freed.
- Twin heaps, of which one calls `duplicate` on held records and the other copies them by hand. Over
  1.75 million duplicates, half of which collected, their addresses, slots, bytes, totals and
  notices were always the same.
- The bench, built before and after `duplicate` was added. It copies the same, and runs the same
  number of instructions.
- About 20 misuses, such as keeping lent bytes across a collection, writing through a read-only
  heap, forging a `Root` and editing the totals. Each is refused by the compiler, or panics.
- One heap behind a lock, shared by eight tasks on four cores, in a release build. All the records
  that they read back were right.
- A heap of 8 million blocks, blocks of 1 GiB with almost nothing in them, and repeated refusals in
  a full heap of 64 MiB, which take about 35 ms each.

**For the owner to decide.**
1. A dead record behind a settled window may never be freed, so its notice never comes. In a tuned
   heap of 64 blocks, hold and watch one record of 128 bytes. Stream parcels of that size with half
   the heap live, and release the record after two heaps' worth. After 1,000 more there's no notice,
   and `follow` still finds it. `collect_all()` then gives the notice. The rules allow this, but
   the README's index goes on finding that parcel. Should the README say that the wait has no limit?
2. A snapshot takes a heap's whole capacity, however little of it has been used. A program with one
   record in a heap of 4 GiB uses 15 MiB. `snapshot()` then takes over 3 seconds, and brings that to
   4.1 GiB. The README's "as much memory as the original" is true only of the capacity, so it could
   mislead someone who makes a heap generously large. I didn't try one larger than the machine's
   memory.
