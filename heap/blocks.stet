// Divides memory into blocks of one size, and keeps the ones that are in use in age order.
//
// A block's place in that order has nothing to do with its address, so a block that's freed in the
// middle of the heap can be used again at the young end.

import ./memory { Address }

pub type BlockId = u32

pub type Blocks {
  shift: Int where 0 <= it < 32,
  // The words that hold objects in each block. They start at its first word, oldest first.
  used: List<u32>,
  // The blocks that the window has passed, oldest first. They're older than all that are ahead.
  pub readonly behind: List<BlockId> = [],
  // The blocks that it has yet to reach, oldest first. New objects go in the last one.
  pub readonly ahead: Deque<BlockId>,
  pub readonly free: List<BlockId>,
}

pub fn Blocks.new(count: Size, block_words: Int) -> Blocks {
  require block_words.is_power_of_two()

  Blocks {
    shift: block_words.trailing_zeros(),
    used: List.filled(count, u32(0)),
    ahead: Deque(),
    free: List.filled_by(count, i => u32(count - 1 - i)),
  }
}

pub fn Blocks.block_words(self) -> Int { 1 << @shift }

pub fn Blocks.containing(self, address: Address) -> BlockId { u32(address >> @shift) }

pub fn Blocks.start(self, block: BlockId) -> Address { Int(block) << @shift }

pub fn Blocks.end(self, block: BlockId) -> Int { @start(block) + @block_words() }

pub fn Blocks.used_words(self, block: BlockId) -> Int { @used[block] }

// The first word after a block's objects.
pub fn Blocks.top(self, block: BlockId) -> Int { @start(block) + @used[block] }

pub fn Blocks.room(self, block: BlockId) -> Int { @block_words() - @used[block] }

// Sets words aside after a block's objects, and returns where they start.
pub fn Blocks.extend(edit self, block: BlockId, words: Int) -> Address {
  start = @top(block)
  @used[block] = u32(@used[block] + words)
  start
}

// Finds room for a new object at the young end, if there's any.
pub fn Blocks.allocate(edit self, words: Int) -> Address? {
  if @ahead.last() is some(youngest) and words <= @room(youngest) {
    return @extend(youngest, words)
  }

  block = try @free.pop()
  @ahead.push_back(block)
  @extend(block, words)
}

pub fn Blocks.oldest_first(self) -> List<BlockId> { @behind + @ahead.map(block => block) }

// Takes all the blocks out of the age order, to be collected.
pub fn Blocks.take_all(edit self) -> List<BlockId> {
  all = @oldest_first()
  @behind.clear()
  @ahead.clear()
  all
}

// Puts a block behind the window with this many words of survivors, or frees it if it has none.
pub fn Blocks.put_back(edit self, block: BlockId, words: Int) {
  @used[block] = u32(words)
  if words == 0 { @free.push(block) } else { @behind.push(block) }
}

// Moves the window from the young end back to the old end.
pub fn Blocks.start_over(edit self) {
  require @ahead.is_empty()

  @ahead = Deque.of(@behind.take())
}
