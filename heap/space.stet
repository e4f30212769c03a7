// The objects, and all that decides which of them a collection keeps.

part proofs/space

import ./blocks { BlockId, Blocks }
import ./handles { Generation }
import ./memory { Address, Memory, Shape, Word, max_words, same_words_same_bytes, slot_address }
import ./remembered { Remembered, must_remember }
import ./roots { Roots }

pub data Space { memory: Memory, blocks: Blocks, roots: Roots, remembered: Remembered }

pub fn Space.new(block_count: Size, block_words: Size, first_generation: Generation) -> Space {
  claim result.blocks.width() == block_words and result.blocks.count() == block_count
  claim result.blocks.words_in_use() == 0
  claim if block_words >= 64 and block_count * block_words <= max_words { result.is_sound() }

  Space {
    memory: Memory.new(block_count * block_words),
    blocks: Blocks.new(block_count, block_words),
    roots: Roots.new(block_count, first_generation),
    remembered: Remembered.new(block_count),
  }
}

// Returns a space with the same objects and roots, whose new roots start from this generation.
pub fn Space.snapshot(self, first_generation: Generation) -> Space {
  claim result.is_snapshot_of(self) and result.roots.table.next_generation == first_generation
  claim if @is_sound() { result.is_sound() and result.has_same_objects(self) }

  roots = @roots.fork(first_generation)
  space = Space { memory: @copy_memory(), blocks: @blocks, roots, remembered: @remembered }
  proof if @is_sound() { unused_words_mean_nothing(self, space) }
  space
}

// Memory costs nothing until it's written, so this leaves out the words that no object has taken.
fn Space.copy_memory(self) -> Memory {
  claim @has_objects_in(result)

  // A whole copy gets large pages from the runtime, which makes it about three times as fast.
  if @blocks.are_nearly_all_written() { return @memory }

  var memory = Memory.new(@memory.size())
  for block in 0..u32(@blocks.count()) {
    invariant memory.size() == @memory.size() and every at: Address {
      if @blocks.is_used(at) and @blocks.block_of(at) < block { memory.word(at) == @word(at) }
    }

    start = @blocks.start(block)
    memory.copy_from(@memory, start, start + @blocks.written_words(block))
  }

  memory
}

// Makes the youngest object, with empty slots and zeroed bytes, if there's room for it.
pub inline fn Space.allocate(edit self, shape: Shape) -> Address? {
  spec was = old self
  spec size = 1 + shape.slot_count + (shape.byte_count + 7) / 8
  spec is_valid = was.is_sound() and size <= was.blocks.width()

  claim (result is none) == not was.blocks.has_room(size)
  claim if result is none { identical(self, was) }
  claim identical(@roots, was.roots) and @blocks.width() == was.blocks.width()
  claim @blocks.words_in_use() == was.blocks.words_in_use() + if result is none { 0 } else { size }
  claim if is_valid and result is some(object) {
    @is_sound() and @is_blank(object, shape) and @has_grown_from(was, object)
  }

  claim if is_valid and result is some(object) { @is_youngest(object) and @has_same_routes(was) }

  words = shape.words()
  object = try @blocks.allocate(words)
  @memory.zero(object, words)
  @memory.set_shape(object, shape)
  proof if is_valid {
    new_object_is_sound(was, self, object, shape)
    growing_keeps_routes(was, self, object)
  }

  object
}

// Makes a slot refer to an object, or empties it.
pub fn Space.write(edit self, slot: Address, target: Address?, is_weak: Bool) {
  spec was = old self
  spec is_valid =
    was.is_sound() and was.is_slot(slot) and (target is not some(object) or was.is_object(object))

  claim identical(@roots, was.roots) and identical(@blocks, was.blocks)
  claim @word(slot).target() == (target else -1) and @word(slot).is_weak == is_weak
  claim if is_valid { @is_sound() and @is_same_but_for(was, slot) }

  @memory.set_is_weak(slot, is_weak)
  @remembered.write(edit @memory, @blocks, slot, target)
  proof if is_valid {
    a_write_keeps_objects(was, self, slot)

    // Without these, the search takes many times as long.
    prove @has_no_dangling_references()
    prove @remembers_exactly()
  }
}

// Gives a blank object the references and the bytes of another, which has the same shape.
pub fn Space.copy_contents(edit self, from: Address, to: Address) {
  spec was = old self
  spec is_valid = was.is_sound()
    and was.is_object(from)
    and was.is_object(to)
    and from != to
    and was.word(from).shape() == was.word(to).shape()

  claim identical(@roots, was.roots) and identical(@blocks, was.blocks)
  claim if is_valid {
    @is_sound() and @is_same_but_for_object(was, to) and @has_same_contents(to, was, from)
  }

  proof if is_valid {
    words_of(was, from)
    words_of(was, to)
  }

  // Each slot is stored for itself, since it may have to be remembered where the other needn't be.
  for index in 0..@memory.shape(from).slot_count {
    invariant if is_valid {
      @is_sound()
        and @is_same_but_for_object(was, to)
        and every done in 0..index { @has_same_slot(to + 1 + done, was, from + 1 + done) }
    }

    source = slot_address(from, index)
    @write(slot_address(to, index), @memory.target(source), @memory.is_weak(source))
  }

  spec linked = self
  @memory.copy_payload(from, to)
  proof if is_valid {
    another_object_is_untouched(was, linked, to, from)
    only_bytes_changed(linked, self, to)
  }
}
