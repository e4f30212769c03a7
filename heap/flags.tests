import random

test "flags are set and moved just as a list of Bools would be" (seed: u32) {
  var rng = random.new(seed)
  size = rng.between(1, 300)
  var flags = Flags.new(size), plain = List.filled(size, false)
  for _ in 0..20 {
    for _ in 0..rng.below(size) {
      (word, is_set) = (rng.below(size), rng.chance(0.5))
      flags.set(word, is_set)
      plain[word] = is_set
    }

    (from, to) = (rng.below(size), rng.below(size))
    words = rng.between(0, if to <= from { size - from } else { min(size - to, to - from) })
    flags.move(from, to, words)
    plain.copy_items(from, to, words)
    expect List.filled_by(size, word => flags.get(word)) == plain
  }
}

test "flags take no memory until one is set" {
  var flags = Flags.new(200)
  flags.set(199, false)
  flags.move(100, 0, 100)
  expect not flags.get(199) and flags.chunks.is_empty()
}
