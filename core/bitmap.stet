// The tricks that are played on one word of a bitmap, each with what it means bit by bit.

must not panic

pub type Bit = Int where 0 <= it < 64

pub spec fn is_set(word: u64, bit: Bit) -> Bool {
  opaque

  claim if result { word != 0 }

  ((word >> bit) & 1) == 1
}

pub inline fn with_bit(word: u64, bit: Bit) -> u64 {
  claim every each: Bit { is_set(result, each) == (each == bit or is_set(word, each)) }
  claim result != 0

  word | (u64(1) << bit)
}

pub inline fn without_bit(word: u64, bit: Bit) -> u64 {
  claim every each: Bit { is_set(result, each) == (each != bit and is_set(word, each)) }
  claim if word == 0 { result == 0 }

  word & ~(u64(1) << bit)
}

pub inline fn lowest_bit(word: u64) -> Bit {
  proved require word != 0
  claim is_set(word, result)

  word.trailing_zeros()
}

// Returns the lowest bit that's set, from `first` up.
pub inline fn lowest_bit_from(word: u64, first: Bit) -> Bit? {
  claim if result is some(bit) {
    bit >= first and is_set(word, bit)
  } else {
    every each: Bit { each < first or not is_set(word, each) }
  }

  rest = word >> first
  if rest == 0 { none } else { first + rest.trailing_zeros() }
}
