// The simulated memory, and how objects are laid out in it.
//
// Memory is addressed in words of eight bytes. An object is a header word, then a word for each of
// its reference slots, and then its own bytes, padded to a whole word.

import ./flags { Flags }

pub const word_size = 8

// A slot has 32 bits for its target, and one of their values means that it's empty.
pub const max_words = (1 << 32) - 1

// A header has 32 bits for its object's count of bytes, which is always less than a block's size.
pub const max_block_size = 1 << 32

pub type Address = Int where 0 <= it < max_words

// What an object's header says.
pub data Shape { slot_count: u32, byte_count: u32 }

// An object's whole size, with its header and padding.
pub fn object_words(slot_count: Size, byte_count: Size) -> Int {
  claim 0 <= (result - 1 - slot_count) * word_size - byte_count < word_size

  1 + slot_count + (byte_count + word_size - 1) / word_size
}

pub fn Shape.words(self) -> Int { object_words(@slot_count, @byte_count) }

pub type Memory {
  bytes: List<u8>,
  // Which slots were last stored weakly. A slot's own word has no bit to spare.
  weak: Flags,
  // How far each word is from its object's header. Only proofs need to know.
  offsets: ProofOnly<List<Int>>,
}

// A word as proofs see it: its two halves, its place in its object, and its flag.
pub spec data Word { low: Int, high: Int, offset: Int, is_weak: Bool }

// A header's counts of slots and of bytes.
pub spec fn Word.shape(self) -> (Int, Int) { (@low, @high) }

// What a slot refers to, or -1 if it's empty.
pub spec fn Word.target(self) -> Int { @low - 1 }

// What a slot keeps alive, or -1 if it's empty or weak.
pub spec fn Word.ordinary_target(self) -> Int {
  if @is_weak { -1 } else { @target() }
}

spec fn byte_at(bytes: [u8], at: Int) -> Int { bytes.get(at) else 0 }

spec fn half_at(bytes: [u8], at: Int) -> Int {
  byte_at(bytes, at)
    + 0x100 * byte_at(bytes, at + 1)
    + 0x1_0000 * byte_at(bytes, at + 2)
    + 0x100_0000 * byte_at(bytes, at + 3)
}

spec fn Memory.offset(self, at: Int) -> Int { @offsets.get(at) else 0 }

pub spec fn Memory.word(self, at: Int) -> Word {
  opaque

  claim 0 <= result.low < 1 << 32 and 0 <= result.high < 1 << 32

  Word {
    low: half_at(@bytes, 8 * at),
    high: half_at(@bytes, 8 * at + 4),
    offset: @offset(at),
    is_weak: @weak.has(at),
  }
}

// Whether only the words from `start` up to `end` may differ.
pub spec fn Memory.is_same_outside(self, other: Memory, start: Int, end: Int) -> Bool {
  every at: Address { start <= at < end or @word(at) == other.word(at) }
}

// Whether only an object's own bytes, and their padding, may differ.
pub spec fn Memory.is_same_but_for_bytes(self, other: Memory, object: Int) -> Bool {
  start = object + 1 + other.word(object).low
  @is_same_outside(other, start, start + (other.word(object).high + 7) / 8)
    and every at: Address { @word(at).offset == other.word(at).offset }
}

// An object's own bytes.
pub spec fn Memory.bytes_of(self, object: Int) -> [u8] {
  opaque

  start = 8 * (object + 1 + @word(object).low)
  range_list(0, @word(object).high).map(at => @bytes.get(start + at) else 0)
}

pub fn Memory.new(words: Size) -> Memory {
  Memory {
    bytes: List.filled(words * word_size, u8(0)),
    weak: Flags.new(words),
    offsets: proof_only([]),
  }
}

// In words.
pub fn Memory.size(self) -> Size { @bytes.size / word_size }

pub fn Memory.shape(self, object: Address) -> Shape {
  claim result.slot_count == @word(object).low and result.byte_count == @word(object).high

  header = @bytes.load_le64(object * word_size)
  Shape { slot_count: u32.wrap(header), byte_count: u32(header >> 32) }
}

pub fn Memory.set_shape(edit self, object: Address, shape: Shape) {
  claim @word(object)
    == Word { ..(old self).word(object), low: shape.slot_count, high: shape.byte_count }
  claim @is_same_outside(old self, object, object + 1)

  @bytes.store_le64(object * word_size, u64(shape.slot_count) | (u64(shape.byte_count) << 32))
}

pub fn slot_address(object: Address, index: Int) -> Address { object + 1 + index }

// A slot holds its target's address plus one, so that zeroed memory is full of empty slots.
pub fn Memory.target(self, slot: Address) -> Address? {
  claim (result else -1) == @word(slot).low - 1

  stored = Int(@bytes.load_le32(slot * word_size))
  if stored == 0 { none } else { stored - 1 }
}

pub fn Memory.set_target(edit self, slot: Address, target: Address?) {
  claim @word(slot) == Word { ..(old self).word(slot), low: (target else -1) + 1 }
  claim @is_same_outside(old self, slot, slot + 1)

  @bytes.store_le32(slot * word_size, if target is some(object) { u32(object + 1) } else { 0 })
}

// The other half of a slot's word is its position in its list of remembered slots, if it's in one.
pub fn Memory.position(self, slot: Address) -> u32 {
  claim result == @word(slot).high

  @bytes.load_le32(slot * word_size + 4)
}

pub fn Memory.set_position(edit self, slot: Address, position: u32) {
  claim @word(slot) == Word { ..(old self).word(slot), high: position }
  claim @is_same_outside(old self, slot, slot + 1)

  @bytes.store_le32(slot * word_size + 4, position)
}

// This means nothing if the slot is empty. Every store sets it, so it never has to be cleared.
pub fn Memory.is_weak(self, slot: Address) -> Bool {
  claim result == @word(slot).is_weak

  @weak.get(slot)
}

pub inline fn Memory.set_is_weak(edit self, slot: Address, is_weak: Bool) {
  claim @word(slot) == Word { ..(old self).word(slot), is_weak }
  claim @is_same_outside(old self, slot, slot + 1)

  @weak.set(slot, is_weak)
}

// The bytes that follow an object's slots.
pub fn Memory.payload(self, object: Address) -> edit [u8] {
  shape = @shape(object)
  start = (object + 1 + shape.slot_count) * word_size
  @bytes[start..start + shape.byte_count]
}

pub fn Memory.set_payload(edit self, object: Address, bytes: [u8]) {
  claim @is_same_but_for_bytes(old self, object) and @bytes_of(object) == bytes

  @payload(object).copy_from(bytes)
}

// Copies an object's own bytes to another, which has the same shape.
pub fn Memory.copy_payload(edit self, from: Address, to: Address) {
  spec was = old self

  claim if was.word(from).shape() == was.word(to).shape() {
    @is_same_but_for_bytes(was, to) and @bytes_of(to) == was.bytes_of(from)
  }

  shape = @shape(from)
  first = 1 + shape.slot_count
  @bytes.copy_items((from + first) * word_size, (to + first) * word_size, shape.byte_count)
}

// Clears the words of a new object.
pub fn Memory.zero(edit self, start: Int, words: Int) {
  claim every at: Address {
    if start <= at < start + words {
      @word(at) == Word { ..@word(at), low: 0, high: 0, offset: at - start }
    }
  }

  claim @is_same_outside(old self, start, start + words)

  @bytes[start * word_size..(start + words) * word_size].fill(0)
  @offsets = proof_only(
    range_list(0, max_words).map(at => {
      if start <= at < start + words { at - start } else { @offset(at) }
    })
  )
}

// The two places may overlap, if the words move down.
pub fn Memory.move(edit self, from: Address, to: Address, words: Int) {
  claim every at: Address {
    if to <= at < to + words { @word(at) == (old self).word(at - to + from) }
  }

  claim @is_same_outside(old self, to, to + words)

  @bytes.copy_items(from * word_size, to * word_size, words * word_size)
  @weak.move(from, to, words)
  @offsets = proof_only(
    range_list(0, max_words).map(at => {
      @offset(if to <= at < to + words { at - to + from } else { at })
    })
  )
}

// Copies the words from `start` up to `end` from the same addresses in another memory.
pub fn Memory.copy_from(edit self, other: Memory, start: Size, end: Size) {
  claim @size() == (old self).size()
  claim every at: Address {
    if start <= at < end or (old self).word(at) == other.word(at) { @word(at) == other.word(at) }
  }

  (first, last) = (start * word_size, end * word_size)
  @bytes[first..last].copy_from(other.bytes[first..last])
  @weak.copy_from(other.weak, start, end)
  @offsets = other.offsets
}

// Two objects have the same bytes if they have the same header, and the same words after their
// slots.
pub proof fn same_words_same_bytes(memory: Memory, object: Int, other: Memory, twin: Int) {
  spec header = memory.word(object)

  require other.word(twin) == header
  require every at in 1 + header.low..1 + header.low + (header.high + 7) / 8 {
    other.word(twin + at) == memory.word(object + at)
  }

  claim other.bytes_of(twin) == memory.bytes_of(object)

  first = 1 + header.low
  prove every at in 0..header.high {
    byte_at(other.bytes, 8 * (twin + first) + at)
      == byte_at(memory.bytes, 8 * (object + first) + at)
  } by {
    prove other.word(twin + (first + at / 8)) == memory.word(object + (first + at / 8))
  }
}
