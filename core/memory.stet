// The region's bytes. Every read and write of them goes through here, so this is the only module
// whose proofs have to think about which bytes overlap. The others reason about `layout` and
// `words`, which `is_sound` ties to the real bytes.

import ./models/layout { Layout, Words }
import ./size_class { granule }

// The position of a chunk's first byte.
pub type Chunk = u32

// Ends a list. No chunk starts at 0, and the granule there is spare, so code may set the links of
// `nil` without a test. Its tag always says that its size is 0.
pub const nil: Chunk = 0

// The rest of a chunk that's in use is its payload, which components may write.
pub const header_size = 32

// The offset of a word in a chunk's header.
pub type Field = Int where 0 <= it < header_size and it % 4 == 0

// Every chunk starts with this field. It has the chunk's size, and flags in the bits below a
// granule.
pub const tag: Field = 0

// Every kind of list keeps its backward link here.
pub const previous_field: Field = 8

pub inline fn size_from_tag(tag_word: u32) -> u32 {
  claim result == tag_word - tag_word % granule

  tag_word & 0xffff_fff0
}

// `is_sound` can't be a claim on the type, since `lend` gives out every byte. The claim on
// ClaimHeap includes it.
pub type Memory {
  pub readonly bytes: List<u8>,
  pub readonly layout: ProofOnly<Layout>,
  pub readonly words: ProofOnly<Words> = proof_only(Words {}),
}

pub spec fn Memory.is_sound(self) -> Bool { @layout.is_sound() and agrees(@bytes, @layout, @words) }

// The bytes have each header's words, and each gap's size in its last word.
spec fn agrees(bytes: [u8], layout: Layout, words: Words) -> Bool {
  opaque

  bytes.size == layout.end + granule
    and (every chunk: Chunk {
      every field: Field {
        if layout.has_field(chunk, field) {
          has_word(bytes, chunk + field, words.get(chunk, field))
        }
      }
    })
    and every gap: Chunk {
      if layout.gaps.has(gap) {
        has_word(bytes, gap + layout.size(gap) - 4, layout.size(gap))
      }
    }
}

spec fn has_word(bytes: [u8], position: Int, word: u32) -> Bool {
  0 <= position <= bytes.size - 4 and bytes.load_le32(position) == word
}

// Makes memory whose last granule is at `end`, with no chunks in it yet.
pub fn Memory.new(end: Chunk) -> Memory {
  claim result.is_sound() and identical(result.layout, Layout.empty(end))
  claim result.layout.gap_bytes() == 0

  // The memory has to be taken now, and a list of zeros is only reserved until it's first written.
  // Any other byte will do here, since each block is zeroed when it's allocated. BlockIndex.new
  // needs its zeros, so it has to take its memory another way.
  Memory { bytes: List.filled(Int(end) + granule, u8(0xff)), layout: proof_only(Layout.empty(end)) }
}

pub inline fn Memory.get(self, chunk: Chunk, field: Field) -> u32 {
  proved require @is_sound() and @layout.has_field(chunk, field)
  claim result == @words.get(chunk, field)

  @bytes.load_le32(Int(chunk) + field)
}

pub inline fn Memory.set(edit self, chunk: Chunk, field: Field, value: u32) {
  proved require @is_sound() and @layout.has_field(chunk, field)
  claim @is_sound() and identical(@layout, old @layout) and @has_payloads_of(old self)
  claim identical(@words, (old @words).set(chunk, field, value))

  @bytes.store_le32(Int(chunk) + field, value)
  @words = proof_only(@words.set(chunk, field, value))
}

// Reads a field and the next as one number.
pub inline fn Memory.get_wide(self, chunk: Chunk, field: Field) -> u64 {
  proved require @is_sound() and field < 28 and @layout.has_field(chunk, field + 4)
  claim result == @words.get_wide(chunk, field)

  @bytes.load_le64(Int(chunk) + field)
}

// Starts a chunk in clear space. Its header has whatever bytes were there.
pub inline fn Memory.add_used(edit self, chunk: Chunk, size: u32) {
  proved require @is_sound() and @layout.is_clear(chunk, size)
  claim @is_sound() and identical(@layout, (old @layout).with_used(chunk, size))
  claim @layout.gap_bytes() == (old @layout).gap_bytes()
  claim @words.differs_only_at(old @words, chunk) and @has_other_payloads_of(old self, chunk)

  @words = proof_only(with_header(@words, @bytes, chunk, 8))
  @layout = proof_only(@layout.with_used(chunk, size))
}

pub inline fn Memory.add_gap(edit self, gap: Chunk, size: u32) {
  proved require @is_sound() and @layout.is_clear(gap, size) and gap + size <= @layout.end
  claim @is_sound() and identical(@layout, (old @layout).with_gap(gap, size))
  claim @layout.gap_bytes() == (old @layout).gap_bytes() + size
  claim @words.differs_only_at(old @words, gap) and @has_payloads_of(old self)

  @bytes.store_le32(Int(gap) + size - 4, size)
  @words = proof_only(with_header(@words, @bytes, gap, 8))
  proof layout.gap_bytes_follow(@layout, @layout.with_gap(gap, size), gap)
  @layout = proof_only(@layout.with_gap(gap, size))
}

pub inline fn Memory.remove_used(edit self, chunk: Chunk) {
  proved require @is_sound() and @layout.is_used(chunk)
  claim @is_sound() and identical(@layout, (old @layout).without_used(chunk))
  claim @layout.gap_bytes() == (old @layout).gap_bytes()
  claim identical(@words, old @words) and @has_other_payloads_of(old self, chunk)

  @layout = proof_only(@layout.without_used(chunk))
}

// Leaves clear space where the end of a chunk was.
pub inline fn Memory.shrink_used(edit self, chunk: Chunk, size: u32) {
  proved require @is_sound() and @layout.is_used(chunk)
  proved require header_size <= size < @layout.size(chunk) and size % granule == 0
  claim @is_sound() and identical(@layout, (old @layout).with_used(chunk, size))
  claim @layout.gap_bytes() == (old @layout).gap_bytes()
  claim identical(@words, old @words) and @has_other_payloads_of(old self, chunk)
  claim @has_cut_payload_of(old self, chunk, size)

  @layout = proof_only(@layout.with_used(chunk, size))
}

pub inline fn Memory.remove_gap(edit self, gap: Chunk) {
  proved require @is_sound() and @layout.gaps.has(gap)
  claim @is_sound() and identical(@layout, (old @layout).without_gap(gap))
  claim @layout.gap_bytes() == (old @layout).gap_bytes() - (old @layout).size(gap)
  claim identical(@words, old @words) and @has_payloads_of(old self)

  proof layout.gap_bytes_follow(@layout, @layout.without_gap(gap), gap)
  @layout = proof_only(@layout.without_gap(gap))
}

pub inline fn Memory.size_of_gap_before(self, chunk: Chunk) -> u32 {
  proved require @is_sound() and @layout.gap_before.has(chunk)
  claim result == @layout.size(@layout.gap_before[chunk])

  @bytes.load_le32(Int(chunk) - 4)
}

// Returns all the bytes, to read or to change in place. The caller has to keep to a payload.
pub fn Memory.lend(self) -> edit [u8] { @bytes }

pub inline fn Memory.zero_payload(edit self, chunk: Chunk, size: u32) {
  proved require @is_sound() and @layout.is_used(chunk)
  proved require size == @layout.size(chunk) and size >= header_size
  claim @is_sound() and identical(@layout, old @layout) and identical(@words, old @words)
  claim @payload(chunk) == repeated_byte(0, size - header_size)
  claim @has_other_payloads_of(old self, chunk)

  @bytes[Int(chunk) + header_size..Int(chunk) + size].fill(0)
}

// The bytes after the header of a chunk that's in use.
pub spec fn Memory.payload(self, chunk: Chunk) -> [u8] {
  opaque

  end = chunk + @layout.size(chunk)
  is_there = @layout.is_used(chunk) and chunk + header_size <= end <= @bytes.size
  if is_there { @bytes[chunk + header_size..end] } else { [] }
}

pub spec fn Memory.is_in_payload(self, chunk: Chunk, position: Int, size: Int) -> Bool {
  is_inside_payload(@layout, chunk, position, size) and chunk + @layout.size(chunk) <= @bytes.size
}

spec fn is_inside_payload(layout: Layout, chunk: Chunk, position: Int, size: Int) -> Bool {
  opaque

  claim result
    == (layout.is_used(chunk)
      and chunk + header_size <= position <= position + size <= chunk + layout.size(chunk))

  layout.is_used(chunk)
    and chunk + header_size <= position <= position + size <= chunk + layout.size(chunk)
}

// Whatever is written to a payload, the headers survive. No step can follow a write to a place that
// was lent, so the prover has to find this by its `about`.
pub proof fn payloads_are_harmless(
  before: [u8],
  after: [u8],
  layout: Layout,
  words: Words,
  chunk: Chunk,
  position: Int,
  size: Int,
) {
  about agrees(before, layout, words),
    agrees(after, layout, words),
    is_inside_payload(layout, chunk, position, size)

  require layout.is_sound()
    and agrees(before, layout, words)
    and is_inside_payload(layout, chunk, position, size)
  require after.size == before.size
    and every at in 0..after.size { position <= at < position + size or after[at] == before[at] }

  claim agrees(after, layout, words)
}

pub spec fn Memory.has_payloads_of(self, before: Memory) -> Bool {
  every chunk: Chunk { identical(@payload(chunk), before.payload(chunk)) }
}

pub spec fn Memory.has_other_payloads_of(self, before: Memory, changed: Chunk) -> Bool {
  every chunk: Chunk {
    chunk == changed or identical(@payload(chunk), before.payload(chunk))
  }
}

// A chunk that's been cut down to `size` has the first part of the payload that it had.
pub spec fn Memory.has_cut_payload_of(self, before: Memory, chunk: Chunk, size: Int) -> Bool {
  0 <= size - header_size <= before.payload(chunk).size
    and @payload(chunk) == before.payload(chunk)[..size - header_size]
}

// Reads the first `count` words of a chunk's header from the bytes.
spec fn with_header(words: Words, bytes: [u8], chunk: Chunk, count: Int) -> Words {
  opaque

  require 0 <= count <= 8
  claim result.differs_only_at(words, chunk)
  claim every field: Field {
    if field < 4 * count and chunk + field + 4 <= bytes.size {
      result.get(chunk, field) == bytes.load_le32(chunk + field)
    }
  }

  if count == 0 { return words }
  field = 4 * (count - 1)
  with_header(words, bytes, chunk, count - 1).set(chunk, field, bytes.le32(chunk + field) else 0)
}
