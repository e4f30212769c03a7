// A bit for each word of memory, which a collection sets for all the words of each survivor.
//
// Counting the bits before an object says how far it will slide, so objects need no room for a
// forwarding address.

import ./memory { Address }

// The words that one u64 of marks covers. A block is a whole number of chunks.
pub const chunk_words = 64

pub type Marks {
  pub readonly chunks: List<u64>,
  // For each chunk, the marks in the earlier chunks of its block, as of the last `tally`.
  pub readonly earlier: List<u32>,
}

// Whether a word is marked in these chunks.
pub spec fn is_marked(chunks: [u64], word: Int) -> Bool {
  opaque

  word >= 0 and has_bit(chunks.get(word / 64) else 0, word % 64)
}

// Counts the marked words from `start` up to `end`.
pub spec fn marks_between(chunks: [u64], start: Int, end: Int) -> Int {
  opaque

  decreases end - start
  claim 0 <= result <= max(0, end - start)

  if end <= start {
    0
  } else {
    marks_between(chunks, start, end - 1) + Int(is_marked(chunks, end - 1))
  }
}

// Whether `count_before` is ready for this block.
pub spec fn Marks.is_tallied(self, start: Int, end: Int) -> Bool {
  every chunk in start / 64..end / 64 {
    @earlier.get(chunk) is some(count) and count == marks_between(@chunks, start, 64 * chunk)
  }
}

pub fn Marks.new(words: Size) -> Marks {
  claim every word: Address { not is_marked(result.chunks, word) }

  count = words / chunk_words
  Marks { chunks: List.filled(count, u64(0)), earlier: List.filled(count, u32(0)) }
}

// The bits of a chunk that stand for the words before this offset.
fn bits_below(offset: Int) -> u64 {
  require 0 <= offset < chunk_words
  claim every bit in 0..64 { (((result >> bit) & 1) == 1) == (bit < offset) }

  (u64(1) << offset) - 1
}

pub fn Marks.has(self, word: Address) -> Bool {
  claim result == is_marked(@chunks, word)

  ((@chunks[word / chunk_words] >> (word % chunk_words)) & 1) == 1
}

// Marks one word, and returns whether it's the first time.
pub fn Marks.mark(edit self, word: Address) -> Bool {
  claim result == not is_marked(old @chunks, word)
  claim every at: Address {
    is_marked(@chunks, at) == (at == word or is_marked(old @chunks, at))
  }

  edit chunk = @chunks[word / chunk_words]
  bit = u64(1) << (word % chunk_words)
  is_new = (chunk & bit) == 0
  chunk |= bit
  is_new
}

pub fn Marks.mark_through(edit self, first: Address, last: Address) {
  claim if first <= last {
    every at: Address {
      is_marked(@chunks, at) == (first <= at <= last or is_marked(old @chunks, at))
    }
  }

  var bits = ~bits_below(first % chunk_words)
  for chunk in first / chunk_words..last / chunk_words {
    invariant every bit in 0..64 { has_bit(bits, bit) == (64 * chunk + bit >= first) }
    invariant every at: Address {
      is_marked(@chunks, at) == (first <= at < 64 * chunk or is_marked(old @chunks, at))
    }

    @chunks[chunk] |= bits
    bits = u64.max_value()
  }

  @chunks[last / chunk_words] |= bits & (u64.max_value() >> (63 - last % chunk_words))
}

// Finds the first marked word from `from` on, in the block that ends at `end`.
pub fn Marks.next(self, from: Size, end: Size) -> Address? {
  claim if result is some(word) { from <= word < end and is_marked(@chunks, word) }
  claim if end % 64 == 0 {
    every at in from..(result else end) { not is_marked(@chunks, at) }
  }

  var skipped = bits_below(from % chunk_words)
  for chunk in from / chunk_words..end / chunk_words {
    // Only the words before `from` are skipped.
    invariant every bit in 0..64 { has_bit(skipped, bit) == (64 * chunk + bit < from) }

    // The chunks so far had no other mark.
    invariant every at in from..64 * chunk { not is_marked(@chunks, at) }

    bits = @chunks[chunk] & ~skipped
    if bits != 0 { return chunk * chunk_words + bits.trailing_zeros() }
    skipped = 0
  }

  none
}

// Counts a block's marks, and prepares it for `count_before`.
pub fn Marks.tally(edit self, start: Size, end: Size) -> Int {
  spec is_block = start % 64 == 0 and end % 64 == 0 and start <= end

  claim @chunks == old @chunks
  claim if is_block {
    result == marks_between(@chunks, start, end) and @is_tallied(start, end)
  }

  claim every other: Address {
    if not start / 64 <= other < end / 64 { @earlier.get(other) == (old @earlier).get(other) }
  }

  var count = 0
  for chunk in start / chunk_words..end / chunk_words {
    invariant if is_block {
      count == marks_between(@chunks, start, 64 * chunk) and @is_tallied(start, 64 * chunk)
    }

    proof ones_are_marks(@chunks, start, chunk)
    @earlier[chunk] = u32(count)
    count += @chunks[chunk].count_ones()
  }

  count
}

// Counts the marks before a word in its block.
pub fn Marks.count_before(self, word: Address) -> Int {
  claim result == @earlier[word / 64] + marks_between(@chunks, word - word % 64, word)

  chunk = word / chunk_words
  proof low_ones_are_marks(@chunks, chunk, word % 64)
  @earlier[chunk] + (@chunks[chunk] & bits_below(word % chunk_words)).count_ones()
}

pub fn Marks.clear(edit self, start: Size, end: Size) {
  claim if start % 64 == 0 and end % 64 == 0 {
    every at: Address {
      is_marked(@chunks, at) == (not start <= at < end and is_marked(old @chunks, at))
    }
  }

  @chunks[start / chunk_words..end / chunk_words].fill(0)
}

pub proof fn marks_add_up(chunks: [u64], start: Int, middle: Int, end: Int) {
  require start <= middle <= end
  decreases end - middle
  claim marks_between(chunks, start, end)
    == marks_between(chunks, start, middle) + marks_between(chunks, middle, end)

  if middle < end { marks_add_up(chunks, start, middle, end - 1) }
}

proof fn one_more_bit(bits: u64, count: Int) {
  require 0 <= count < 63
  claim (bits & ((u64(1) << (count + 1)) - 1)).count_ones()
    == (bits & ((u64(1) << count) - 1)).count_ones() + Int(has_bit(bits, count))
}

proof fn low_ones_are_marks(chunks: [u64], chunk: Int, count: Int) {
  require 0 <= chunk, 0 <= count < 64
  decreases count
  claim ((chunks.get(chunk) else 0) & ((u64(1) << count) - 1)).count_ones()
    == marks_between(chunks, 64 * chunk, 64 * chunk + count)

  if count > 0 {
    low_ones_are_marks(chunks, chunk, count - 1)
    one_more_bit(chunks.get(chunk) else 0, count - 1)
  }
}

proof fn ones_are_marks(chunks: [u64], start: Int, chunk: Int) {
  require 0 <= chunk
  claim if start <= 64 * chunk {
    marks_between(chunks, start, 64 * chunk + 64)
      == marks_between(chunks, start, 64 * chunk) + (chunks.get(chunk) else 0).count_ones()
  }

  bits = chunks.get(chunk) else 0
  low_ones_are_marks(chunks, chunk, 63)

  // This step only speeds up the search.
  prove bits.count_ones()
    == (bits & ((u64(1) << 63) - 1)).count_ones() + Int(has_bit(bits, 63)) by bits
  if start <= 64 * chunk { marks_add_up(chunks, start, 64 * chunk, 64 * chunk + 63) }
}

pub proof fn marks_grow(chunks: [u64], start: Int, at: Int, end: Int) {
  claim if start <= at < end and is_marked(chunks, at) {
    marks_between(chunks, start, at) < marks_between(chunks, start, end)
  }
}

pub proof fn all_marked(chunks: [u64], start: Int, from: Int, end: Int) {
  decreases end - from
  claim if start <= from <= end and every at in from..end { is_marked(chunks, at) } {
    marks_between(chunks, start, end) == marks_between(chunks, start, from) + end - from
  }

  if from < end { all_marked(chunks, start, from, end - 1) }
}

pub proof fn none_marked(chunks: [u64], start: Int, from: Int, end: Int) {
  decreases end - from
  claim if start <= from <= end and every at in from..end { not is_marked(chunks, at) } {
    marks_between(chunks, start, end) == marks_between(chunks, start, from)
  }

  if from < end { none_marked(chunks, start, from, end - 1) }
}

// The marked word that has this many before it.
pub spec fn nth_mark(chunks: [u64], start: Int, end: Int, count: Int) -> Int {
  opaque

  decreases end - start
  claim if 0 <= count < marks_between(chunks, start, end) {
    start <= result < end
      and is_marked(chunks, result)
      and marks_between(chunks, start, result) == count
  }

  if end <= start or marks_between(chunks, start, end - 1) <= count {
    end - 1
  } else {
    nth_mark(chunks, start, end - 1, count)
  }
}
