// What a block's header says besides who keeps it. A block's size can need all 32 bits of a word,
// which would leave none for a flag. So the header has just the padding, which is the difference
// from the size in the chunk's tag, and the flag goes in the bit above that.

import ./size_class { granule }

// The number of bytes from a block's end to the end of its chunk.
pub type Padding = u32 where it < granule

pub data Details { padding: Padding, is_frozen: Bool = false }

const frozen_flag: u32 = granule

pub inline fn Details.pack(self) -> u32 {
  claim result == word_for(@padding, @is_frozen)

  @padding + if @is_frozen { frozen_flag } else { 0 }
}

pub inline fn unpack(word: u32) -> Details {
  claim every padding: Padding {
    every is_frozen: Bool {
      if word == word_for(padding, is_frozen) { result == Details { padding, is_frozen } }
    }
  }

  Details { padding: word % frozen_flag, is_frozen: word >= frozen_flag }
}

// The same packing, as the claims know it.
pub spec fn word_for(padding: Int, is_frozen: Bool) -> Int {
  padding + if is_frozen { granule } else { 0 }
}
