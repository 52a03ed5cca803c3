// Sorts the sizes of free gaps into classes, so that a search for a gap only has to look inside
// one. Below 1 KiB each size has its own class, and above that each doubling has 32.

// Every chunk of the region starts at a multiple of this many bytes, and its size is one too.
pub const granule = 16

pub const class_count = 768

pub type SizeClass = Int where 0 <= it < class_count

pub type Height = Int where 0 <= it <= 22

// The sizes in a class differ in just this many of the last bits of their numbers of granules.
pub inline fn height_of(size: u32) -> Height {
  claim result == class_height(size)

  ((size >> 4) | 32).bit_width() - 6
}

pub fn class_of(size: u32) -> SizeClass {
  claim result == class_number(size)

  height = height_of(size)
  height * 32 + Int(size >> (height + 4))
}

// The same, in forms that keep the bit tricks out of the allocator's proofs. These mustn't call
// `bit_width` or the code above. See "Hosts under `must not panic`" in core/README.md.
pub spec fn class_height(size: u32) -> Height {
  opaque

  claim (result > 0) == (size >= 1024)

  26 - ((size >> 4) | 32).leading_zeros()
}

pub spec fn class_number(size: u32) -> Int {
  class_height(size) * 32 + prefix(size, class_height(size))
}

// A size's number of granules, without its last `height` bits.
pub spec fn prefix(size: u32, height: Height) -> u32 {
  opaque

  claim if height == 0 { result == size / granule }
  claim (height < class_height(size)) == (result >= 64)
  claim (height <= class_height(size)) == (height == 0 or result >= 32)

  size >> (height + 4)
}

pub proof fn a_prefix_halves(size: u32, height: Height) {
  require height < 22
  claim prefix(size, height + 1) == prefix(size, height) / 2
}

// Two searches that are at the same place came the same way.
pub proof fn prefixes_agree_higher_up(a: u32, b: u32, low: Height, high: Height) {
  require low <= high and prefix(a, low) == prefix(b, low)
  claim prefix(a, high) == prefix(b, high)

  if low < high {
    prefixes_agree_higher_up(a, b, low, high - 1)
    a_prefix_halves(a, high - 1)
    a_prefix_halves(b, high - 1)
  }
}

pub proof fn a_higher_prefix_is_larger(a: u32, b: u32, height: Height) {
  claim if prefix(a, height) > prefix(b, height) { a > b }
}

// The allocator takes a gap from any class above the request's own without looking at its size.
pub proof fn a_higher_class_is_larger(gap: u32, wanted: u32) {
  claim if class_number(gap) > class_number(wanted) { gap > wanted } by bits
}

test class_of {
  16          => 1
  1008        => 63
  1024        => 64
  1040        => 64
  1056        => 65
  2048        => 96
  0xffff_fff0 => 767
}
