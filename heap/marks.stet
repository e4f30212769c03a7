// A bit for each word of memory, which a collection sets for all the words of each survivor.
//
// Counting the bits before an object says how far it will slide, so objects need no room for a
// forwarding address.

import ./memory { Address }

// The words that one u64 of marks covers. A block is a whole number of chunks.
pub const chunk_words = 64

pub type Marks {
  chunks: List<u64>,
  // For each chunk, the marks in the earlier chunks of its block, as of the last `tally`.
  earlier: List<u32>,
}

pub fn Marks.new(words: Size) -> Marks {
  count = words / chunk_words
  Marks { chunks: List.filled(count, u64(0)), earlier: List.filled(count, u32(0)) }
}

// The bits of a chunk that stand for the words before this offset.
fn bits_below(offset: Int) -> u64 {
  require 0 <= offset < chunk_words
  claim every bit in 0..64 { (((result >> bit) & 1) == 1) == (bit < offset) }

  (u64(1) << offset) - 1
}

// Marks one word, and returns whether it's the first time.
pub fn Marks.mark(edit self, word: Address) -> Bool {
  edit chunk = @chunks[word / chunk_words]
  bit = u64(1) << (word % chunk_words)
  is_new = (chunk & bit) == 0
  chunk |= bit
  is_new
}

pub fn Marks.mark_through(edit self, first: Address, last: Address) {
  var bits = ~bits_below(first % chunk_words)
  for chunk in first / chunk_words..last / chunk_words {
    @chunks[chunk] |= bits
    bits = u64.max_value()
  }

  @chunks[last / chunk_words] |= bits & (u64.max_value() >> (63 - last % chunk_words))
}

// Finds the first marked word from `from` on, in the block that ends at `end`.
pub fn Marks.next(self, from: Size, end: Size) -> Address? {
  var skipped = bits_below(from % chunk_words)
  for chunk in from / chunk_words..end / chunk_words {
    bits = @chunks[chunk] & ~skipped
    if bits != 0 { return chunk * chunk_words + bits.trailing_zeros() }
    skipped = 0
  }

  none
}

// Counts a block's marks, and prepares it for `count_before`.
pub fn Marks.tally(edit self, start: Size, end: Size) -> Int {
  var count = 0
  for chunk in start / chunk_words..end / chunk_words {
    @earlier[chunk] = u32(count)
    count += @chunks[chunk].count_ones()
  }

  count
}

// Counts the marks before a word in its block.
pub fn Marks.count_before(self, word: Address) -> Int {
  chunk = word / chunk_words
  @earlier[chunk] + (@chunks[chunk] & bits_below(word % chunk_words)).count_ones()
}

pub fn Marks.clear(edit self, start: Size, end: Size) {
  @chunks[start / chunk_words..end / chunk_words].fill(0)
}
