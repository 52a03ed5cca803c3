// Finds where a block starts from any position inside it, in constant time. It's kept apart from
// the region, so no bytes that a component writes can pass for the start of a block.

import ./memory { Chunk, nil }
import ./region { Capacity }
import ./size_class { granule }

// A page has as many granules as a word has bits.
const page_size = 64 * granule

pub type BlockIndex {
  // A word for each page, with a bit for each granule where a live block starts.
  starts: List<u64>,
  // For each page, the last block that ran into it from an earlier one. That block may be gone.
  overhangs: List<Chunk>,
}

pub fn BlockIndex.new(capacity: Capacity) -> BlockIndex {
  pages = (granule + capacity).ceil_div(page_size)
  BlockIndex { starts: List.filled(pages, u64(0)), overhangs: List.filled(pages, nil) }
}

pub inline fn BlockIndex.add(edit self, block: Chunk, size: u32) {
  @starts[block / page_size] |= bit_for(block)
  for page in Int(block) / page_size + 1..(Int(block) + size).ceil_div(page_size) {
    @overhangs[page] = block
  }
}

// Leaves the block's overhangs behind, so that the time doesn't depend on its size.
pub inline fn BlockIndex.remove(edit self, block: Chunk) {
  @starts[block / page_size] &= ~bit_for(block)
}

// If the position is inside a live block, returns that block. Otherwise it returns none, or a live
// block that ends before the position, so the caller has to compare with the block's size.
pub inline fn BlockIndex.candidate(self, position: Int) -> Chunk? {
  if not 0 <= position < @starts.size * page_size { return none }
  page = position / page_size

  // This puts the position's own bit at the top, and drops the blocks that start after it.
  slot = position / granule % 64
  at_or_before = @starts[page] <<% (63 - slot)
  if at_or_before != 0 {
    return u32((position / granule - at_or_before.leading_zeros()) * granule)
  }

  block = @overhangs[page]
  if (@starts[block / page_size] & bit_for(block)) != 0 { block } else { none }
}

// Returns every live block, from the lowest position up.
pub fn BlockIndex.blocks(self) -> List<Chunk> {
  var blocks = List<Chunk>()
  for page, starts in @starts {
    var left = starts
    while left != 0 {
      decreases left

      blocks.push(u32(page * page_size + left.trailing_zeros() * granule))
      left &= left - 1
    }
  }

  blocks
}

inline fn bit_for(block: Chunk) -> u64 { u64(1) << (block / granule % 64) }
