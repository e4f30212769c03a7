// Lists, for each block, the numbers of the things that refer into it.
//
// Each referrer keeps its own position in its list. So it can leave in constant time when it's
// changed, and a list never has a duplicate or a stale entry.

import ./blocks { BlockId }

// A list gives its memory back only if it has been longer than this.
const short_list = 64

// `peak` is the most entries that the list has had since it last gave memory back.
type BlockList { entries: List<u32> = [], peak: Size = 0 }

pub type Referrers { lists: List<BlockList> }

pub spec fn Referrers.list(self, block: Int) -> [u32] {
  if @lists.get(block) is some(list) { list.entries } else { [] }
}

pub spec fn Referrers.is_same_but_for(self, was: Referrers, block: Int) -> Bool {
  every other: BlockId { other == block or @list(other) == was.list(other) }
}

pub fn Referrers.new(block_count: Size) -> Referrers {
  claim every block: BlockId { result.list(block).size == 0 }

  Referrers { lists: List.filled(block_count, BlockList {}) }
}

pub fn Referrers.into(self, block: BlockId) -> [u32] { @lists[block].entries }

// Returns the referrer's position.
pub fn Referrers.add(edit self, block: BlockId, referrer: u32) -> u32 {
  claim @into(block) == (old self).into(block) + [referrer]
  claim @into(block)[result] == referrer
  claim result == (old self).list(block).size and @is_same_but_for(old self, block)

  edit list = @lists[block]
  position = u32(list.entries.size)
  list.entries.push(referrer)
  list.peak = max(list.peak, list.entries.size)
  position
}

// Fills the gap with the last referrer and returns it, so that its position can be corrected. If
// the one that left was the last, that's the one that's returned.
pub fn Referrers.remove(edit self, block: BlockId, position: u32) -> u32 {
  spec was = (old self).list(block)

  claim position < was.size and result == was[was.size - 1]
  claim @list(block).size == was.size - 1 and @is_same_but_for(old self, block)
  claim every at, referrer in @list(block) {
    referrer == if at == position { result } else { was[at] }
  }

  edit list = @lists[block]
  last = list.entries[list.entries.size - 1]
  list.entries.swap_remove(position)

  // Otherwise a crowd of references that moved from block to block would leave a large list in
  // each.
  if list.peak > short_list and list.entries.size < list.peak / 4 {
    list.entries.shrink_to_fit()
    list.peak = list.entries.size
  }

  last
}

// Empties a block's list, and returns what it had.
pub fn Referrers.take_all(edit self, block: BlockId) -> List<u32> {
  claim result == (old self).list(block)
  claim @list(block).size == 0 and @is_same_but_for(old self, block)

  replace(edit @lists[block], BlockList {}).entries
}
