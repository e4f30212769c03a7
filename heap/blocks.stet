// Divides memory into blocks of one size, and keeps the ones that are in use in age order.
//
// A block's place in that order has nothing to do with its address, so a block that's freed in the
// middle of the heap can be used again at the young end.

import ./memory { Address }

pub type BlockId = u32

// Added to the turn of a block behind the window, which has to wait for all the blocks that are
// ahead of it, and even for those that haven't been allocated yet.
const next_lap = 1 << 62

pub type Blocks {
  shift: Int where 0 <= it < 32,
  // The words that hold objects in each block. They start at its first word, oldest first.
  used: List<u32>,
  // Blocks that are in use will be collected in the order of these numbers.
  turns: List<Int>,
  next_turn: Int = 0,
  // The blocks that the window has passed, oldest first. They're older than all that are ahead.
  pub readonly behind: List<BlockId> = [],
  // The blocks that it has yet to reach, oldest first. New objects go in the last one.
  pub readonly ahead: Deque<BlockId>,
  pub readonly free: List<BlockId>,
}

pub fn Blocks.new(count: Size, block_words: Int) -> Blocks {
  require block_words.is_power_of_two()

  Blocks {
    shift: block_words.trailing_zeros(),
    used: List.filled(count, u32(0)),
    turns: List.filled(count, 0),
    ahead: Deque(),
    free: List.filled_by(count, i => u32(count - 1 - i)),
  }
}

pub fn Blocks.block_words(self) -> Int { 1 << @shift }

pub fn Blocks.count_in_use(self) -> Int { @behind.size + @ahead.size }

pub fn Blocks.containing(self, address: Address) -> BlockId { u32(address >> @shift) }

pub fn Blocks.start(self, block: BlockId) -> Address { Int(block) << @shift }

pub fn Blocks.end(self, block: BlockId) -> Int { @start(block) + @block_words() }

pub fn Blocks.used_words(self, block: BlockId) -> Int { @used[block] }

// The first word after a block's objects.
pub fn Blocks.top(self, block: BlockId) -> Int { @start(block) + @used[block] }

pub fn Blocks.room(self, block: BlockId) -> Int { @block_words() - @used[block] }

// Whether the first address is in a block that will be collected before the second's. The answer
// stays the same until one of the two is collected.
pub fn Blocks.is_collected_before(self, first: Address, second: Address) -> Bool {
  @turns[@containing(first)] < @turns[@containing(second)]
}

fn Blocks.new_turn(edit self) -> Int {
  @next_turn += 1
  @next_turn
}

// Sets words aside after a block's objects, and returns where they start.
pub fn Blocks.extend(edit self, block: BlockId, words: Int) -> Address {
  start = @top(block)
  @used[block] = u32(@used[block] + words)
  start
}

// Finds room for a new object at the young end, if there's any.
pub fn Blocks.allocate(edit self, words: Int) -> Address? {
  if @ahead.last() is some(youngest) and words <= @room(youngest) {
    return @extend(youngest, words)
  }

  block = try @free.pop()
  @turns[block] = @new_turn()
  @ahead.push_back(block)
  @extend(block, words)
}

pub fn Blocks.oldest_first(self) -> List<BlockId> { @behind + @ahead.map(block => block) }

// Takes the next blocks out of the age order, to be collected. It stops at the young end.
pub fn Blocks.take_window(edit self, width: Int) -> List<BlockId> {
  var window = List<BlockId>()
  while window.size < width and @ahead.pop_front() is some(block) { window.push(block) }
  window
}

// Takes all the blocks out of the age order, to be collected.
pub fn Blocks.take_all(edit self) -> List<BlockId> {
  all = @oldest_first()
  @behind.clear()
  @ahead.clear()
  all
}

// Puts a block behind the window with this many words of survivors, or frees it if it has none.
pub fn Blocks.put_back(edit self, block: BlockId, words: Int) {
  @used[block] = u32(words)
  if words == 0 {
    @free.push(block)
  } else {
    @turns[block] = next_lap + @new_turn()
    @behind.push(block)
  }
}

// Moves the window from the young end back to the old end.
pub fn Blocks.start_over(edit self) {
  require @ahead.is_empty()

  for block in @behind { @turns[block] -= next_lap }
  @ahead = Deque.of(@behind.take())
}
