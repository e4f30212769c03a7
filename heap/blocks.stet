// Divides memory into blocks of one size, and keeps the ones that are in use in age order.
//
// A block's place in that order has nothing to do with its address, so a block that's freed in the
// middle of the heap can be used again at the young end.

part proofs/blocks

import ./memory { Address, max_words }

pub type BlockId = u32

// Added to the turn of a block behind the window, which has to wait for all the blocks that are
// ahead of it, and even for those that haven't been allocated yet.
const next_lap = 1 << 62

// The system provides memory as it's first written, at least 4 KiB at a time.
const page_words = 512

pub type Blocks {
  shift: Int where 0 <= it < 32,
  // The words that hold objects in each block. They start at its first word, oldest first.
  used: List<u32>,
  // The most words that each block has held when it was collected.
  peaks: List<u32>,
  // Blocks that are in use will be collected in the order of these numbers.
  turns: List<Int>,
  next_turn: Int where 0 <= it < next_lap = 0,
  // The blocks that the window has passed, oldest first. They're older than all that are ahead.
  pub readonly behind: List<BlockId> = [],
  // The blocks that it has yet to reach, oldest first. New objects go in the last one.
  pub readonly ahead: Deque<BlockId>,
  pub readonly free: List<BlockId>,
}

pub fn Blocks.new(count: Size, block_words: Int) -> Blocks {
  require block_words.is_power_of_two()
  claim result.width() == block_words and result.words_in_use() == 0
  claim every block: BlockId { result.used_in(block) == 0 }
  claim if block_words >= 64 and count * block_words <= max_words { result.is_sound() }

  blocks = Blocks {
    shift: block_words.trailing_zeros(),
    used: List.filled(count, u32(0)),
    peaks: List.filled(count, u32(0)),
    turns: List.filled(count, 0),
    ahead: Deque(),
    free: List.filled_by(count, i => u32(count - 1 - i)),
  }

  // This step only speeds up the search.
  prove every block in 0..count {
    blocks.free[count - 1 - block] == block and not blocks.is_taken(block)
  }

  blocks
}

pub fn Blocks.block_words(self) -> Int {
  claim result == @width()

  1 << @shift
}

// The number of blocks, in use or not.
pub fn Blocks.count(self) -> Int { @used.size }

pub fn Blocks.count_in_use(self) -> Int { @behind.size + @ahead.size }

pub fn Blocks.containing(self, address: Address) -> BlockId {
  claim result == @block_of(address)

  u32(address >> @shift)
}

pub fn Blocks.start(self, block: BlockId) -> Address {
  claim result == @start_of(block)

  Int(block) << @shift
}

pub fn Blocks.end(self, block: BlockId) -> Int { @start(block) + @block_words() }

pub fn Blocks.used_words(self, block: BlockId) -> Int { @used[block] }

// The words at the start of a block that objects have ever taken.
pub fn Blocks.written_words(self, block: BlockId) -> u32 { max(@used[block], @peaks[block]) }

// Whether objects have ever been in at least seven eighths of the memory's pages.
pub fn Blocks.are_nearly_all_written(self) -> Bool {
  var written = 0
  for block in 0..u32(@count()) {
    written += min(Int(@written_words(block)).round_up(page_words), @block_words())
  }

  8 * written >= 7 * @count() * @block_words()
}

// The first word after a block's objects.
pub fn Blocks.top(self, block: BlockId) -> Int { @start(block) + @used[block] }

pub fn Blocks.room(self, block: BlockId) -> Int { @block_words() - @used[block] }

// Whether the first address is in a block that will be collected before the second's. The answer
// stays the same until one of the two is collected.
pub fn Blocks.is_collected_before(self, first: Address, second: Address) -> Bool {
  @turns[@containing(first)] < @turns[@containing(second)]
}

fn Blocks.new_turn(edit self) -> Int {
  @next_turn += 1
  @next_turn
}

// Sets words aside after a block's objects, and returns where they start.
pub fn Blocks.extend(edit self, block: BlockId, words: Int) -> Address {
  claim result == (old self).top_of(block) and @used_in(block) == (old self).used_in(block) + words
  claim @words_in_use() == (old self).words_in_use() + words
  claim @is_same_but_for(old self, block) and @turn(block) == (old self).turn(block)
  claim @is_taken(block) == (old self).is_taken(block)
  claim if (old self).is_ordered()
      and (old self).is_listed(block)
      and words >= 0
      and @used_in(block) <= @width() {
    @is_ordered()
  }

  start = @top(block)
  @used[block] = u32(@used[block] + words)
  start
}

// Finds room for a new object at the young end, if there's any.
pub inline fn Blocks.allocate(edit self, words: Int) -> Address? {
  spec was = old self
  spec is_valid = was.is_sound() and 0 < words <= was.width()

  claim @width() == was.width()
  claim @words_in_use() == was.words_in_use() + if result is none { 0 } else { words }
  claim if result is none { identical(self, was) }
  claim (result is none) == not was.has_room(words)
  claim if is_valid { @is_sound() }
  claim if is_valid and result is some(start) { @has_grown_from(was, start, start + words) }

  if @ahead.last() is some(youngest) and words <= @room(youngest) {
    return @extend(youngest, words)
  }

  block = try @free.pop()
  @turns[block] = @new_turn()
  @ahead.push_back(block)
  @extend(block, words)
}

pub fn Blocks.oldest_first(self) -> List<BlockId> {
  claim result == @behind + @ahead.items()
  claim if @is_sound() {
    (every block: BlockId { result.has(block) == (@used_in(block) > 0) })
      and every j in 0..result.size {
        every i in 0..j { @place(result[i]) < @place(result[j]) }
      }
  }

  @behind + @ahead.map(block => block)
}

// Takes the next blocks out of the age order, to be collected. It stops at the young end.
pub fn Blocks.take_window(edit self, width: Int) -> List<BlockId> {
  claim @has_same_layout(old self) and @behind == old @behind
  claim result + @ahead.items() == (old @ahead).items()
  claim result.size == min(max(width, 0), old @ahead.size)
  claim if (old self).is_sound() { @is_window(result) }
  claim if (old self).is_sound() and @behind.size + @ahead.size == 0 { @are_all_taken() }

  var window = List<BlockId>()
  while window.size < width and @ahead.pop_front() is some(block) { window.push(block) }

  proof if (old self).is_sound() { window_is_taken(old self, self, window) }
  window
}

// Takes all the blocks out of the age order, to be collected.
pub fn Blocks.take_all(edit self) -> List<BlockId> {
  claim @has_same_layout(old self) and result == old @behind + (old @ahead).items()
  claim if (old self).is_sound() { @is_window(result) and @are_all_taken() }

  all = @oldest_first()
  @behind.clear()
  @ahead.clear()
  all
}

// Puts a block behind the window with this many words of survivors, or frees it if it has none.
pub fn Blocks.put_back(edit self, block: BlockId, words: Int) {
  spec was = old self

  claim @used_in(block) == words and @is_same_but_for(was, block) and not @is_taken(block)
  claim @words_in_use() == was.words_in_use() - was.used_in(block) + words
  claim if was.is_ordered() and was.is_taken(block) and words <= was.width() {
    @is_ordered() and (words == 0 or @is_last_behind(block))
  }

  @peaks[block] = @written_words(block)
  @used[block] = u32(words)
  if words == 0 {
    @free.push(block)
  } else {
    @turns[block] = next_lap + @new_turn()
    @behind.push(block)
  }
}

// Moves the window from the young end back to the old end.
pub fn Blocks.start_over(edit self) {
  require @ahead.is_empty()
  claim @is_at_old_end()
  claim @width() == (old self).width() and @words_in_use() == (old self).words_in_use()
  claim every block: BlockId { @used_in(block) == (old self).used_in(block) }
  claim if (old self).is_sound() { @is_sound() and @has_same_orders(old self) }

  for done, block in @behind {
    invariant if (old self).is_sound() {
      @turns.size == old @turns.size and every at, other in @behind {
        @turn(other) == (old self).turn(other) - if at < done { next_lap } else { 0 }
      }
    }

    @turns[block] -= next_lap
  }

  @ahead = Deque.of(@behind.take())
}
