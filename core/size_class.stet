// Sorts the sizes of free gaps into classes, so that a gap that's large enough can be found without
// a search. Below 1 KiB each size has its own class, and above that each doubling has 32.

must not panic

// Every chunk of the region starts at a multiple of this many bytes, and its size is one too.
pub const granule = 16

pub const class_count = 768

pub type SizeClass = Int where 0 <= it < class_count

pub fn class_of(size: u32) -> SizeClass {
  granules = size >> 4
  shift = (granules | 32).bit_width() - 6
  shift * 32 + Int(granules >> shift)
}

// The allocator takes a gap from any class above the request's own without looking at its size.
pub proof fn a_higher_class_is_larger(gap: u32, wanted: u32) {
  claim if class_of(gap) > class_of(wanted) { gap > wanted } by bits
}

test class_of {
  16          => 1
  1008        => 63
  1024        => 64
  1040        => 64
  1056        => 65
  2048        => 96
  0xffff_fff0 => 767
}
