// Sorts the sizes of free gaps into classes, so that a gap that's large enough can be found without
// a search. Below 1 KiB each size has its own class, and above that each doubling has 32.

// Every chunk of the region starts at a multiple of this many bytes, and its size is one too.
pub const granule = 16

pub const class_count = 768

pub type SizeClass = Int where 0 <= it < class_count

pub type Height = Int where 0 <= it <= 22

// The sizes in a class differ in just this many of the last bits of their numbers of granules.
pub inline fn height_of(size: u32) -> Height { ((size >> 4) | 32).bit_width() - 6 }

pub fn class_of(size: u32) -> SizeClass {
  claim result == class_number(size)

  height = height_of(size)
  height * 32 + Int(size >> (height + 4))
}

// The same, in a form that keeps the bit tricks out of the allocator's proofs.
pub spec fn class_number(size: u32) -> u32 {
  opaque

  claim result < class_count

  granules = size >> 4
  shift = (granules | 32).bit_width() - 6
  u32(shift * 32 + (granules >> shift))
}

// The allocator takes a gap from any class above the request's own without looking at its size.
pub proof fn a_higher_class_is_larger(gap: u32, wanted: u32) {
  claim if class_of(gap) > class_of(wanted) { gap > wanted } by bits
}

pub proof fn higher_classes_are_larger(wanted: u32) {
  claim every gap: u32 {
    (class_number(gap) <= class_number(wanted) or gap > wanted)
      and (class_number(gap) >= class_number(wanted) or gap < wanted)
  } by {
    a_higher_class_is_larger(gap, wanted)
  }
}

test class_of {
  16          => 1
  1008        => 63
  1024        => 64
  1040        => 64
  1056        => 65
  2048        => 96
  0xffff_fff0 => 767
}
