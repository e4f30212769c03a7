# Reviews

## 2027-01-07: independent review
**Tried,** from a separate program that imports the package: the README's example, blocks of 4 GiB,
a heap of 17 GiB, copies of a heap, and queues from 1% to 98.5% live, with and without links, mixed
sizes, daily batches and permanent data. Also read each claim and guard, and planted five slips to
see what the claims permit.

**Bugs, both fixed.**
1. A snapshot accepted a `Root` that was made after it, if that `Root`'s entry was vacant there.
   Releasing it should have panicked. Instead the next collection freed an unrelated object that was
   still held.
2. The tuned window never settled on a queue that filled more than three quarters of the heap. With
   64 blocks, 90% live and each parcel referring to the next, it should have copied almost nothing,
   as a window of one block does. It copied 1.9 bytes for each that it freed.

**Gaps in the claims.** All five slips passed every proof and test. Four are now ruled out by
claims: a heap smaller than was asked for, a fixed width that's changed, a window that doesn't start
over, and `set` changing the totals. The fifth, an allocation that miscounts what it copied, is now
caught by a test.

**For the owner.** The two open questions at the top of NOTES.md.
