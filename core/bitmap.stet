// The tricks that are played on one word of a bitmap, each with what it means bit by bit.

pub type Bit = Int where 0 <= it < 64

pub spec fn is_set(word: u64, bit: Bit) -> Bool {
  opaque

  claim if result { word != 0 }

  ((word >> bit) & 1) == 1
}

pub inline fn has(word: u64, bit: Bit) -> Bool {
  claim result == is_set(word, bit)

  (word & (u64(1) << bit)) != 0
}

pub inline fn with_bit(word: u64, bit: Bit) -> u64 {
  claim every each: Bit { is_set(result, each) == (each == bit or is_set(word, each)) }
  claim result != 0

  word | (u64(1) << bit)
}

pub inline fn without_bit(word: u64, bit: Bit) -> u64 {
  claim every each: Bit { is_set(result, each) == (each != bit and is_set(word, each)) }
  claim if word == 0 { result == 0 }

  word & ~(u64(1) << bit)
}

pub inline fn lowest_bit(word: u64) -> Bit {
  proved require word != 0
  claim is_set(word, result)

  word.trailing_zeros()
}

// Returns the lowest bit that's set, from `first` up.
pub inline fn lowest_bit_from(word: u64, first: Bit) -> Bit? {
  claim if result is some(bit) {
    bit >= first and is_set(word, bit)
  } else {
    every each: Bit { each < first or not is_set(word, each) }
  }

  rest = word >> first
  if rest == 0 { none } else { first + rest.trailing_zeros() }
}

// Returns the highest bit that's set, from `last` down.
pub inline fn highest_bit_to(word: u64, last: Bit) -> Bit? {
  claim if result is some(bit) { bit <= last and is_set(word, bit) }
  claim every each: Bit {
    if each <= last and is_set(word, each) { result is some(bit) and each <= bit }
  }

  // This puts the last bit at the top, and drops those above it.
  rest = word <<% (63 - last)
  if rest == 0 { none } else { last - rest.leading_zeros() }
}
