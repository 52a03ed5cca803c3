// Finds where a block starts from any position inside it, in constant time. It's kept apart from
// the region, so no bytes that a component writes can pass for the start of a block.

import ./bitmap { Bit, highest_bit_to, is_set, with_bit, without_bit }
import ./memory { Chunk, nil }
import ./region { Capacity }
import ./size_class { granule }

// A page has as many granules as a word has bits.
const page_size = 64 * granule

pub type BlockIndex {
  // A word for each page, with a bit for each granule where a live block starts.
  starts: List<u64>,
  // For each page, the last block that ran into it from an earlier one. That block may be gone.
  overhangs: List<Chunk>,
  sizes: ProofOnly<SpecMap<Chunk, u32>> = proof_only(SpecMap()),
}
  claim @starts.size == @overhangs.size and @starts.size * page_size <= 1 << 32
  claim marks_starts(@starts, @sizes) and marks_overhangs(@overhangs, @sizes)

pub fn BlockIndex.new(capacity: Capacity) -> BlockIndex {
  claim result.end() >= granule + capacity
  claim every block: Chunk { result.size(block) == 0 }

  pages = (granule + capacity).ceil_div(page_size)

  // The memory has to be taken now, and `filled` would only reserve a list of zeros. Memory.new
  // fills with another byte, but an empty index has to be zeros, so `filled_by` writes each one.
  BlockIndex {
    starts: List.filled_by(pages, _ => u64(0)),
    overhangs: List.filled_by(pages, _ => nil),
  }
}

// The size of the live block that starts here, or 0 if none does.
pub spec fn BlockIndex.size(self, block: Chunk) -> u32 { size_of_block_at(@sizes, block) }

// It covers the positions up to this one.
pub spec fn BlockIndex.end(self) -> Int { @starts.size * page_size }

pub inline fn BlockIndex.add(edit self, block: Chunk, size: u32) {
  proved require block != nil and block % granule == 0 and size > 0 and block + size <= @end()
  proved require every other: Chunk {
    @size(other) == 0 or other + @size(other) <= block or block + size <= other
  }

  claim @end() == (old self).end()
  claim every each: Chunk {
    @size(each) == if each == block { size } else { (old self).size(each) }
  }

  @starts[block / page_size] = with_bit(@starts[block / page_size], bit_for(block))
  first = Int(block) / page_size + 1
  for page in first..(Int(block) + size).ceil_div(page_size) { @overhangs[page] = block }

  @sizes = proof_only(@sizes.with_entry(block, size))
}

// Leaves the block's overhangs behind, so that the time doesn't depend on its size.
pub inline fn BlockIndex.remove(edit self, block: Chunk) {
  proved require @size(block) > 0
  claim @end() == (old self).end()
  claim every each: Chunk {
    @size(each) == if each == block { 0 } else { (old self).size(each) }
  }

  @starts[block / page_size] = without_bit(@starts[block / page_size], bit_for(block))
  @sizes = proof_only(@sizes.without(block))
}

// The index stores no sizes, so only the proofs see this. It leaves overhangs behind too.
pub inline fn BlockIndex.shrink(edit self, block: Chunk, size: u32) {
  proved require 0 < size <= @size(block)
  claim @end() == (old self).end()
  claim every each: Chunk {
    @size(each) == if each == block { size } else { (old self).size(each) }
  }

  @sizes = proof_only(@sizes.with_entry(block, size))
}

// If the position is inside a live block, returns that block. Otherwise it returns none, or a live
// block that ends before the position, so the caller has to compare with the block's size.
pub inline fn BlockIndex.candidate(self, position: Int) -> Chunk? {
  claim if result is some(block) { @size(block) > 0 and block <= position }
  claim every block: Chunk {
    if block <= position < block + @size(block) { result == block }
  }

  if not 0 <= position < @starts.size * page_size { return none }
  page = position / page_size
  own_bit = position / granule % 64
  if highest_bit_to(@starts[page], own_bit) is some(bit) {
    return u32((position / granule - (own_bit - bit)) * granule)
  }

  block = @overhangs[page]
  if bitmap.has(@starts[block / page_size], bit_for(block)) { block } else { none }
}

// Returns every live block, from the lowest position up.
pub fn BlockIndex.blocks(self) -> List<Chunk> {
  claim every block in result { @size(block) > 0 }
  claim every block: Chunk { @size(block) == 0 or result.has(block) }

  var blocks = List<Chunk>()
  for page, starts in @starts {
    invariant @lists_up_to(blocks, page * page_size)

    var bit = 0
    while bit < 64 {
      invariant 0 <= bit <= 64 and @lists_up_to(blocks, page * page_size + bit * granule)

      next = bitmap.lowest_bit_from(starts, bit) else break
      blocks.push(u32(page * page_size + next * granule))
      bit = next + 1
    }
  }

  blocks
}

inline fn bit_for(block: Chunk) -> Bit { block / granule % 64 }

spec fn size_of_block_at(sizes: SpecMap<Chunk, u32>, block: Chunk) -> u32 {
  sizes.get(block) else 0
}

// A bit is set just where a block starts, and no block starts inside another.
spec fn marks_starts(starts: [u64], sizes: SpecMap<Chunk, u32>) -> Bool {
  opaque

  (every block: Chunk {
    is_marked = block % granule == 0
      and block < starts.size * page_size
      and is_set(starts[block / page_size], block / granule % 64)
    is_marked == (size_of_block_at(sizes, block) > 0)
      and (not is_marked
        or (block != nil and block + size_of_block_at(sizes, block) <= starts.size * page_size))
  })
    and every a: Chunk {
      every b: Chunk {
        if size_of_block_at(sizes, a) > 0 and size_of_block_at(sizes, b) > 0 and a < b {
          a + size_of_block_at(sizes, a) <= b
        }
      }
    }
}

spec fn marks_overhangs(overhangs: [Chunk], sizes: SpecMap<Chunk, u32>) -> Bool {
  opaque

  every page in 0..overhangs.size {
    overhangs[page] % granule == 0 and overhangs[page] <= page * page_size and every block: Chunk {
      if block < page * page_size < block + size_of_block_at(sizes, block) {
        overhangs[page] == block
      }
    }
  }
}

spec fn BlockIndex.lists_up_to(self, blocks: [Chunk], end: Int) -> Bool {
  (every block in blocks { @size(block) > 0 })
    and every block: Chunk { @size(block) == 0 or block >= end or blocks.has(block) }
}
