// A flag for each word of memory. A memory keeps one set of them for its weak slots, and a search
// makes another for the objects that it has found.
//
// They take no memory, and almost no time, until the first one is set.

const chunk_words = 64

// `chunks` is empty until a flag is set.
pub type Flags { words: Size, chunks: List<u64> = [] }

pub spec fn Flags.has(self, word: Int) -> Bool {
  opaque

  word >= 0 and has_bit(@chunks.get(word / 64) else 0, word % 64)
}

pub fn Flags.new(words: Size) -> Flags {
  claim every at: Size { not result.has(at) }

  Flags { words }
}

pub fn Flags.get(self, word: Size) -> Bool {
  claim result == @has(word)

  not @chunks.is_empty() and ((@chunks[word / chunk_words] >> (word % chunk_words)) & 1) == 1
}

pub inline fn Flags.set(edit self, word: Size, is_set: Bool) {
  claim every at: Size {
    @has(at) == if at == word { is_set } else { (old self).has(at) }
  }

  if @get(word) != is_set { @flip(word) }
}

fn Flags.flip(edit self, word: Size) {
  claim every at: Size { @has(at) == ((old self).has(at) != (at == word)) }

  @make_chunks()
  @chunks[word / chunk_words] ^= u64(1) << (word % chunk_words)
}

inline fn Flags.make_chunks(edit self) {
  if @chunks.is_empty() { @chunks = List.filled(@words.ceil_div(chunk_words), u64(0)) }
}

// Copies the other's flags from `start` up to `end`, and may copy more of them.
pub fn Flags.copy_from(edit self, other: Flags, start: Size, end: Size) {
  claim every at: Size {
    if start <= at < end or (old self).has(at) == other.has(at) { @has(at) == other.has(at) }
  }

  if other.chunks.is_empty() {
    @chunks.clear()
    return
  }

  @make_chunks()
  (first, last) = (start / chunk_words, end.ceil_div(chunk_words))
  @chunks[first..last].copy_from(other.chunks[first..last])
}

// The two places may overlap, if the flags move down.
pub inline fn Flags.move(edit self, from: Size, to: Size, words: Size) {
  require to <= from or from + words <= to
  claim every at: Size {
    @has(at) == (old self).has(if to <= at < to + words { at - to + from } else { at })
  }

  if @chunks.is_empty() { return }

  var done = 0
  while done < words {
    invariant 0 <= done <= words and every at: Size {
      @has(at) == (old self).has(if to <= at < to + done { at - to + from } else { at })
    }

    done += @move_some(from + done, to + done, words - done)
  }
}

// Moves flags until either place reaches the end of its chunk. Returns how many that was.
fn Flags.move_some(edit self, from: Size, to: Size, most: Size) -> Int {
  require most > 0
  claim 0 < result <= most
  claim every at: Size {
    @has(at) == (old self).has(if to <= at < to + result { at - to + from } else { at })
  }

  (from_bit, to_bit) = (from % chunk_words, to % chunk_words)
  count = min(most, chunk_words - max(from_bit, to_bit))
  mask = (u64.max_value() >> (chunk_words - count)) <<% to_bit
  bits = (@chunks[from / chunk_words] >> from_bit) <<% to_bit
  edit chunk = @chunks[to / chunk_words]
  chunk = (chunk & ~mask) | (bits & mask)
  count
}
