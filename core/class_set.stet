// A set of size classes, as two levels of bitmaps, which finds the next one up without a search.

import ./bitmap { is_set, lowest_bit, lowest_bit_from, with_bit, without_bit }
import ./size_class { SizeClass, class_count }

// The extra word lets a search start past the last class.
const word_count = class_count / 64 + 1

pub type ClassSet {
  pub readonly class_bits: [u64; word_count] = [0; word_count],
  // A bit for each word of class_bits that isn't 0.
  pub readonly word_bits: u64 = 0,
}
  claim @class_bits[word_count - 1] == 0
  claim every word in 0..64 {
    is_set(@word_bits, word) == (word < word_count and @class_bits[word] != 0)
  }

pub fn ClassSet.empty() -> ClassSet {
  claim every class: SizeClass { not result.has(class) }

  ClassSet {}
}

pub spec fn ClassSet.has(self, class: SizeClass) -> Bool {
  opaque

  is_set(@class_bits[class / 64], class % 64)
}

pub inline fn ClassSet.add(edit self, class: SizeClass) {
  claim every each: SizeClass { @has(each) == (each == class or (old self).has(each)) }

  @class_bits[class / 64] = with_bit(@class_bits[class / 64], class % 64)
  @word_bits = with_bit(@word_bits, class / 64)
}

pub inline fn ClassSet.remove(edit self, class: SizeClass) {
  claim every each: SizeClass { @has(each) == (each != class and (old self).has(each)) }

  @class_bits[class / 64] = without_bit(@class_bits[class / 64], class % 64)
  if @class_bits[class / 64] == 0 { @word_bits = without_bit(@word_bits, class / 64) }
}

// Returns the lowest class in the set that's above this one.
pub inline fn ClassSet.first_above(self, class: SizeClass) -> SizeClass? {
  claim if result is some(found) {
    found > class and @has(found)
  } else {
    every each: SizeClass { each <= class or not @has(each) }
  }

  lowest = class + 1
  if lowest_bit_from(@class_bits[lowest / 64], lowest % 64) is some(bit) {
    return lowest / 64 * 64 + bit
  }

  word = try lowest_bit_from(@word_bits, lowest / 64 + 1)
  word * 64 + lowest_bit(@class_bits[word])
}
