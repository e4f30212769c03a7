// The simulated memory, and how objects are laid out in it.
//
// Memory is addressed in words of eight bytes. An object is a header word, then a word for each of
// its reference slots, and then its own bytes, padded to a whole word.

pub const word_size = 8

// A slot has 32 bits for its target, and one of their values means that it's empty.
pub const max_words = (1 << 32) - 1

// A header has 32 bits for its object's count of bytes, which is always less than a block's size.
pub const max_block_size = 1 << 32

pub type Address = Int where 0 <= it < max_words

// What an object's header says.
pub data Shape { slot_count: u32, byte_count: u32 }

// An object's whole size, with its header and padding.
pub fn object_words(slot_count: Size, byte_count: Size) -> Int {
  claim 0 <= (result - 1 - slot_count) * word_size - byte_count < word_size

  1 + slot_count + (byte_count + word_size - 1) / word_size
}

pub fn Shape.words(self) -> Int { object_words(@slot_count, @byte_count) }

pub type Memory { bytes: List<u8> }

pub fn Memory.new(words: Size) -> Memory { Memory { bytes: List.filled(words * word_size, u8(0)) } }

pub fn Memory.shape(self, object: Address) -> Shape {
  header = @bytes.load_le64(object * word_size)
  Shape { slot_count: u32.wrap(header), byte_count: u32(header >> 32) }
}

pub fn Memory.set_shape(edit self, object: Address, shape: Shape) {
  @bytes.store_le64(object * word_size, u64(shape.slot_count) | (u64(shape.byte_count) << 32))
}

pub fn slot_address(object: Address, index: Int) -> Address { object + 1 + index }

// A slot holds its target's address plus one, so that zeroed memory is full of empty slots.
pub fn Memory.target(self, slot: Address) -> Address? {
  stored = Int(@bytes.load_le32(slot * word_size))
  if stored == 0 { none } else { stored - 1 }
}

pub fn Memory.set_target(edit self, slot: Address, target: Address?) {
  @bytes.store_le32(slot * word_size, if target is some(object) { u32(object + 1) } else { 0 })
}

// The other half of a slot's word is its position in its list of remembered slots, if it's in one.
pub fn Memory.position(self, slot: Address) -> u32 { @bytes.load_le32(slot * word_size + 4) }

pub fn Memory.set_position(edit self, slot: Address, position: u32) {
  @bytes.store_le32(slot * word_size + 4, position)
}

// The bytes that follow an object's slots.
pub fn Memory.payload(self, object: Address) -> edit [u8] {
  shape = @shape(object)
  start = (object + 1 + shape.slot_count) * word_size
  @bytes[start..start + shape.byte_count]
}

pub fn Memory.zero(edit self, start: Int, words: Int) {
  @bytes[start * word_size..(start + words) * word_size].fill(0)
}

// The two places may overlap.
pub fn Memory.move(edit self, from: Address, to: Address, words: Int) {
  @bytes.copy_items(from * word_size, to * word_size, words * word_size)
}
