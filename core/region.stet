// An allocator that cuts the region into chunks. Free gaps are kept in a list for each size, and
// gap_tree.stet finds the first gap of each list.
//
// Every chunk starts with a 4-byte tag, which has its size and two flags. The rest of a chunk
// that's in use belongs to the caller. A gap is laid out as
//
//     tag | next gap | previous gap | left | right | ... | size
//
// and the size at its end lets the chunk after it find its start. Two gaps are never adjacent.

import ./gap_tree { GapTrees }
import ./memory { Chunk, Field, Memory, header_size, nil, size_from_tag, tag }
import ./models/chains { Chains }
import ./models/gap_forest { GapForest }
import ./models/layout { Layout, Words }
import ./size_class { granule }

// Positions have 32 bits, and there's a spare granule at each end of the region.
pub const max_capacity = (1 << 32) - 2 * granule

pub type Capacity = Int where 0 <= it <= max_capacity

const next_gap: Field = 4
const previous_gap = memory.previous_field

const is_gap: u32 = 1
const follows_gap: u32 = 2

pub type Region {
  pub readonly memory: Memory,
  pub readonly free_bytes: Int = 0,
  first_gaps: GapTrees = GapTrees.empty(),
  gap_lists: ProofOnly<Chains> = proof_only(Chains.empty()),
}

// Makes a region whose chunks can add up to `capacity`, rounded down to whole granules.
pub fn Region.new(capacity: Capacity) -> Region {
  claim result.is_sound() and result.layout().end == granule + result.free_bytes
  claim result.free_bytes == capacity / granule * granule
  claim every chunk: Chunk { result.reserved(chunk) == 0 }

  usable = capacity.round_down(granule)
  end = u32(granule + usable)
  var region = Region { memory: Memory.new(end), free_bytes: usable }
  region.memory.add_used(nil, granule)
  region.memory.set(nil, tag, 0)
  region.memory.add_used(end, granule)
  region.memory.set(end, tag, if usable > 0 { follows_gap } else { 0 })
  if usable > 0 { region.add_gap(granule, u32(usable)) }
  region
}

pub inline fn Region.get(self, chunk: Chunk, field: Field) -> u32 {
  proved require @is_sound() and field < @reserved(chunk)
  claim result == @words().get(chunk, field)

  @memory.get(chunk, field)
}

pub inline fn Region.get_wide(self, chunk: Chunk, field: Field) -> u64 {
  proved require @is_sound() and field < 28 and field + 4 < @reserved(chunk)
  claim result == @words().get_wide(chunk, field)

  @memory.get_wide(chunk, field)
}

pub inline fn Region.set(edit self, chunk: Chunk, field: Field, value: u32) {
  proved require @is_sound() and field != tag
  proved require field < @reserved(chunk) or (chunk == nil and field < granule)
  claim @is_sound() and @has_chunks_of(old self) and @memory.has_payloads_of(old @memory)
  claim identical(@words(), (old self).words().set(chunk, field, value))

  @memory.set(chunk, field, value)
  proof lists_survive(old self, self)
}

pub inline fn Region.zero_payload(edit self, chunk: Chunk, size: u32) {
  proved require @is_sound() and size == @reserved(chunk) and size >= header_size
  claim @is_sound() and @has_chunks_of(old self) and identical(@words(), (old self).words())
  claim @memory.payload(chunk) == repeated_byte(0, size - header_size)
  claim @memory.has_other_payloads_of(old @memory, chunk)

  @memory.zero_payload(chunk, size)
}

pub fn Region.lend(self) -> edit [u8] { @memory.lend() }

pub inline fn Region.size_of(self, chunk: Chunk) -> u32 {
  proved require @is_sound() and @layout().has(chunk)
  claim result == if chunk == nil or chunk == @layout().end { 0 } else { @layout().size(chunk) }

  size_from_tag(@memory.get(chunk, tag))
}

// Returns a chunk of exactly this size, or none if no gap is that large. Whatever is left of the
// gap stays free, even a single granule, so what a chunk costs never depends on who came before.
pub fn Region.reserve(edit self, size: u32) -> Chunk? {
  require size > 0 and size % granule == 0
  proved require @is_sound()
  claim @is_sound() and (result is not none) == (old self).has_room_for(size)
  claim if result is some(chunk) {
    (old self).reserved(chunk) == 0
      and @reserved(chunk) == size
      and @free_bytes == old @free_bytes - size
      and @differs_only_at(old self, chunk)
  } else {
    identical(self, old self)
  }

  chunk = try @find_gap(size)
  rest = chunk + size
  end = @open_gap(chunk)
  @start_chunk(chunk, size, end)
  if rest < end { @close_with_gap(rest, end) } else { @close(end) }
  @free_bytes -= size
  chunk
}

// Frees a chunk, and merges it with any gap on either side.
pub fn Region.release(edit self, chunk: Chunk) {
  proved require @is_sound() and @reserved(chunk) > 0
  claim @is_sound() and @reserved(chunk) == 0 and @differs_only_at(old self, chunk)
  claim @free_bytes == old @free_bytes + (old self).reserved(chunk)

  own_tag = @memory.get(chunk, tag)
  size = size_from_tag(own_tag)
  @open_chunk(chunk)
  end = @widen_up(chunk, chunk + size)
  start = if (own_tag & follows_gap) != 0 { @widen_down(chunk, end) } else { chunk }
  @close_with_gap(start, end)
  @free_bytes += size
}

// Cuts a chunk down to this size. The rest becomes a gap, merged with any that follows.
pub fn Region.shrink(edit self, chunk: Chunk, size: u32) {
  spec saved = (old self).reserved(chunk) - size
  proved require @is_sound() and header_size <= size <= @reserved(chunk) and size % granule == 0
  claim @is_sound() and @is_cut_from(old self, chunk, size)
  claim @free_bytes == old @free_bytes + saved and (saved == 0 or @has_room_for(saved))

  old_size = @size_of(chunk)
  if size == old_size { return }
  @open_tail(chunk, size)
  end = @widen_up(chunk + size, chunk + old_size)
  @close_with_gap(chunk + size, end)
  @free_bytes += old_size - size
}

// A split or a merge opens a hole in the row of chunks, moves the hole's edges and then closes it.

// Returns where the hole ends.
inline fn Region.open_gap(edit self, gap: Chunk) -> Chunk {
  proved require @is_sound() and @layout().gaps.has(gap)
  claim result == gap + (old self).layout().size(gap) and @has_lone_hole(gap, result)
  claim @layout().gap_bytes() == @free_bytes - (result - gap) and @has_reserved_chunks_of(old self)

  size = @size_of(gap)
  @remove_gap(gap, size)
  gap + size
}

inline fn Region.open_chunk(edit self, chunk: Chunk) {
  proved require @is_sound() and @reserved(chunk) > 0
  claim @has_hole(chunk, chunk +% (old self).reserved(chunk))
  claim @layout().gap_before.has(chunk) == ((old self).words().get(chunk, tag) & follows_gap != 0)
  claim @layout().gap_bytes() == @free_bytes and @free_bytes == old @free_bytes
  claim @reserved(chunk) == 0 and @differs_only_at(old self, chunk)

  @memory.remove_used(chunk)
  proof lists_survive(old self, self)
}

// Opens a hole where the chunk had more than `size` bytes.
inline fn Region.open_tail(edit self, chunk: Chunk, size: u32) {
  proved require @is_sound() and header_size <= size < @reserved(chunk) and size % granule == 0
  claim @has_hole(chunk +% size, chunk +% (old self).reserved(chunk))
  claim not @layout().gap_before.has(chunk +% size) and @is_cut_from(old self, chunk, size)
  claim @layout().gap_bytes() == @free_bytes and @free_bytes == old @free_bytes

  flag = @memory.get(chunk, tag) & follows_gap
  @memory.shrink_used(chunk, size)
  @memory.set(chunk, tag, size + flag)
  proof lists_survive(old self, self)
  prove is_tiled(@layout(), chunk +% size)
  prove has_tags(@layout(), @words(), chunk +% (old self).reserved(chunk))
}

// Takes in any gap that follows the hole, and returns where the hole then ends. The chunk after a
// gap is already flagged, so this saves a cache miss by not touching it.
inline fn Region.widen_up(edit self, _start: Chunk, end: Chunk) -> Chunk {
  proved require @has_hole(_start, end) and _start < end
  claim @has_hole(_start, result) and result >= end and @is_flagged(result)
  claim @layout().gap_before.has(_start) == (old self).layout().gap_before.has(_start)
  claim @layout().gap_bytes() == (old self).layout().gap_bytes() - (result - end)
  claim @has_reserved_chunks_of(old self)

  next_tag = @memory.get(end, tag)
  prove ((next_tag & is_gap) != 0) == @layout().gaps.has(end)
  if (next_tag & is_gap) == 0 {
    @set_follows_gap(end, true)
    return end
  }

  size = size_from_tag(next_tag)
  prove size == @layout().size(end) and not @layout().gaps.has(end +% size)
  @remove_gap(end, size)
  prove is_tiled(@layout(), _start)
  prove has_tags(@layout(), @words(), end +% size)
  end + size
}

// Takes in the gap before the hole, and returns where the hole then starts.
inline fn Region.widen_down(edit self, start: Chunk, _end: Chunk) -> Chunk {
  proved require @has_hole(start, _end) and start < _end
  proved require @layout().gap_before.has(start) and @is_flagged(_end)
  claim @has_lone_hole(result, _end) and result < start and @has_reserved_chunks_of(old self)
  claim @layout().gap_bytes() == (old self).layout().gap_bytes() - (start - result)

  size = @memory.size_of_gap_before(start)
  prove @layout().gaps.has(start -% size) and not @layout().gap_before.has(start -% size)
  @remove_gap(start - size, size)
  prove is_tiled(@layout(), start -% size)
  prove has_tags(@layout(), @words(), _end)
  start - size
}

// Hands out the start of the hole.
inline fn Region.start_chunk(edit self, chunk: Chunk, size: u32, _end: Chunk) {
  proved require @has_lone_hole(chunk, _end)
  proved require size > 0 and size % granule == 0 and chunk + size <= _end
  claim @has_lone_hole(chunk +% size, _end)
  claim (old self).reserved(chunk) == 0 and @reserved(chunk) == size
  claim @layout().gap_bytes() == (old self).layout().gap_bytes() and @free_bytes == old @free_bytes
  claim @differs_only_at(old self, chunk)

  @memory.add_used(chunk, size)
  @memory.set(chunk, tag, size)
  proof lists_survive(old self, self)
  prove is_tiled(@layout(), chunk +% size)
  prove has_tags(@layout(), @words(), _end)
}

inline fn Region.close_with_gap(edit self, start: Chunk, end: Chunk) {
  proved require @has_lone_hole(start, end) and start < end
  claim @is_whole() and @has_reserved_chunks_of(old self)
  claim @layout().gap_bytes() == (old self).layout().gap_bytes() + end - start
  claim @layout().is_gap_of(start, end - start)

  @add_gap(start, end - start)
  prove is_tiled(@layout(), nil)
  prove has_tags(@layout(), @words(), nil)
}

// Closes a hole that has been used up.
inline fn Region.close(edit self, end: Chunk) {
  proved require @has_lone_hole(end, end)
  claim @is_whole()
    and @has_reserved_chunks_of(old self)
    and identical(@layout(), (old self).layout())

  @set_follows_gap(end, false)
}

inline fn Region.set_follows_gap(edit self, chunk: Chunk, is_after_gap: Bool) {
  proved require @lists_its_gaps() and @layout().is_used(chunk)
  spec size = (old self).words().get(chunk, tag) / granule * granule
  claim @lists_its_gaps() and @has_chunks_of(old self) and @memory.has_payloads_of(old @memory)
  claim identical(
    @words(),
    (old self).words()
      .set(chunk, tag, if is_after_gap { u32(size + follows_gap) } else { u32(size) }),
  )

  @memory.set(
    chunk,
    tag,
    size_from_tag(@memory.get(chunk, tag)) + if is_after_gap { follows_gap } else { 0 },
  )
}

inline fn Region.find_gap(self, size: u32) -> Chunk? {
  proved require @is_sound() and size > 0
  claim if result is some(gap) { @layout().is_gap_of(gap, size) } else { not @has_room_for(size) }

  prove every gap: Chunk {
    if @layout().gaps.has(gap) {
      @first_gaps.forest.size(@gap_lists.first(@layout().size(gap))) == @layout().size(gap)
    }
  } by {
    chains.first_is_newest(@gap_lists, @words(), next_gap, gap)
  }

  @first_gaps.find(@memory, size)
}

inline fn Region.add_gap(edit self, gap: Chunk, size: u32) {
  proved require @lists_its_gaps() and @layout().is_clear(gap, size) and gap + size <= @layout().end
  claim @lists_its_gaps() and identical(@layout(), (old self).layout().with_gap(gap, size))
  claim @words().get(gap, tag) == size + is_gap and @changed_only_links(old self, gap)
  claim @layout().gap_bytes() == (old self).layout().gap_bytes() + size

  @memory.add_gap(gap, size)
  prove (size | is_gap) == size + is_gap
  @memory.set(gap, tag, size | is_gap)
  prove @first_gaps.are_in(@memory)
  next = @first_gaps.put(edit @memory, gap, size)
  spec planted = @memory
  proof chains.stay_linked(@gap_lists, (old self).words(), @words(), next_gap)
  proof chains.push_keeps_links(@gap_lists, @words(), next_gap, size, gap)
  @memory.set(gap, next_gap, next)
  @memory.set(gap, previous_gap, nil)
  @memory.set(next, previous_gap, gap)
  @gap_lists = proof_only(@gap_lists.with_first(size, gap))
  proof gap_tree.stay_in(@first_gaps, planted, @memory)
  prove are_listed_by_size(@layout(), @gap_lists) and are_firsts(@first_gaps.forest, @gap_lists)
}

inline fn Region.remove_gap(edit self, gap: Chunk, size: u32) {
  proved require @lists_its_gaps() and @layout().gaps.has(gap) and size == @layout().size(gap)
  claim @lists_its_gaps() and identical(@layout(), (old self).layout().without_gap(gap))
  claim @changed_only_links(old self, gap)
  claim @layout().gap_bytes() == (old self).layout().gap_bytes() - size

  next = @memory.get(gap, next_gap)
  previous = @memory.get(gap, previous_gap)
  proof chains.removal_keeps_links(@gap_lists, @words(), next_gap, gap)
  @gap_lists = proof_only(@gap_lists.without(gap, next))
  @memory.set(next, previous_gap, previous)
  if previous != nil { @memory.set(previous, next_gap, next) }
  spec unlinked = @memory
  proof gap_tree.stay_in(@first_gaps, old @memory, @memory)
  if previous == nil {
    if next == nil {
      @first_gaps.remove(edit @memory, size)
    } else {
      _ = @first_gaps.put(edit @memory, next, size)
    }
  }

  prove are_firsts(@first_gaps.forest, @gap_lists) and not @first_gaps.forest.has(gap)
  proof chains.stay_linked(@gap_lists, unlinked.words, @words(), next_gap)

  spec unplanted = @memory
  @memory.remove_gap(gap)
  proof gap_tree.stay_in(@first_gaps, unplanted, @memory)
}

// The rest of this file is the vocabulary of the claims above.

pub spec fn Region.layout(self) -> Layout { @memory.layout }

pub spec fn Region.words(self) -> Words { @memory.words }

pub spec fn Region.reserved(self, chunk: Chunk) -> u32 { @layout().reserved(chunk) }

pub spec fn Region.has_room_for(self, size: Int) -> Bool {
  any gap: Chunk { @layout().is_gap_of(gap, size) }
}

pub spec fn Region.is_sound(self) -> Bool { @is_whole() and @free_bytes == @layout().gap_bytes() }

pub spec fn Region.has_chunks_of(self, before: Region) -> Bool {
  identical(@layout(), before.layout()) and @free_bytes == before.free_bytes
}

// Every other chunk that was handed out has the same size, fields and payload, and none is new.
pub spec fn Region.differs_only_at(self, before: Region, changed: Chunk) -> Bool {
  @layout().end == before.layout().end
    and every chunk: Chunk { chunk == changed or @has_same_chunk(before, chunk) }
}

pub spec fn Region.has_same_chunk(self, before: Region, chunk: Chunk) -> Bool {
  if before.reserved(chunk) == 0 { return @reserved(chunk) == 0 }
  @reserved(chunk) == before.reserved(chunk)
    and identical(@memory.payload(chunk), before.memory.payload(chunk))
    and @has_same_fields(before, chunk)
}

// All that has changed is that this chunk has lost what it had past `size`.
pub spec fn Region.is_cut_from(self, before: Region, chunk: Chunk, size: Int) -> Bool {
  @differs_only_at(before, chunk)
    and @reserved(chunk) == size
    and @memory.has_cut_payload_of(before.memory, chunk, size)
    and @has_same_fields(before, chunk)
}

spec fn Region.has_same_fields(self, before: Region, chunk: Chunk) -> Bool {
  every field: Field {
    field == tag or @words().get(chunk, field) == before.words().get(chunk, field)
  }
}

spec fn Region.has_reserved_chunks_of(self, before: Region) -> Bool {
  @free_bytes == before.free_bytes and @differs_only_at(before, nil)
}

spec fn Region.is_whole(self) -> Bool {
  @lists_its_gaps() and is_tiled(@layout(), nil) and has_tags(@layout(), @words(), nil)
}

// It's whole, but that nothing lies between `start` and `end`. The chunk at `end` may be wrong
// about whether it follows a gap.
spec fn Region.has_hole(self, start: Chunk, end: Chunk) -> Bool {
  @lists_its_gaps()
    and nil < start <= end <= @layout().end
    and start % granule == 0
    and @layout().has(end)
    and (start == end or @layout().is_clear(start, end -% start))
    and is_tiled(@layout(), start)
    and has_tags(@layout(), @words(), end)
}

// The hole has no gap on either side, and is ready to become one.
spec fn Region.has_lone_hole(self, start: Chunk, end: Chunk) -> Bool {
  @has_hole(start, end) and not @layout().gap_before.has(start) and @is_flagged(end)
}

// The chunk is in use, and its tag says that it follows a gap.
spec fn Region.is_flagged(self, chunk: Chunk) -> Bool {
  not @layout().gaps.has(chunk) and @words().get(chunk, tag) == @reserved(chunk) + follows_gap
}

// Each chunk is followed by another or by the hole, up to the spare one at the end, and no gap
// follows a gap.
spec fn is_tiled(layout: Layout, hole: Chunk) -> Bool {
  opaque

  layout.end != nil and layout.is_spare(layout.end) and every chunk: Chunk {
    if layout.has(chunk) and chunk != layout.end {
      next = chunk + layout.size(chunk)
      next <= layout.end
        and (next == hole or layout.has(u32(next)))
        and not (layout.gaps.has(chunk) and layout.gap_before.has(chunk))
    }
  }
}

spec fn has_tags(layout: Layout, words: Words, after_hole: Chunk) -> Bool {
  opaque

  words.get(nil, tag) == 0 and every chunk: Chunk {
    word = words.get(chunk, tag)
    if layout.gaps.has(chunk) {
      word == layout.size(chunk) + is_gap
    } else if layout.has(chunk) {
      is_flagged = word == layout.reserved(chunk) + follows_gap
      (is_flagged or word == layout.reserved(chunk))
        and (chunk == after_hole or is_flagged == layout.gap_before.has(chunk))
    }
  }
}

// This much holds even partway through a split or a merge.
spec fn Region.lists_its_gaps(self) -> Bool {
  @memory.is_sound()
    and @layout().is_spare(nil)
    and @gap_lists.are_linked(@words(), next_gap)
    and are_listed_by_size(@layout(), @gap_lists)
    and @first_gaps.are_in(@memory)
    and are_firsts(@first_gaps.forest, @gap_lists)
}

spec fn are_firsts(forest: GapForest, lists: Chains) -> Bool {
  opaque

  every size: u32 { forest.first(size) == lists.first(size) }
}

spec fn are_listed_by_size(layout: Layout, lists: Chains) -> Bool {
  opaque

  every chunk: Chunk {
    if layout.gaps.has(chunk) {
      lists.list_of(chunk) == layout.size(chunk)
    } else {
      lists.list_of(chunk) is none
    }
  }
}

// Apart from this gap's header, nothing has changed but the links of the free lists.
spec fn Region.changed_only_links(self, before: Region, gap: Chunk) -> Bool {
  @free_bytes == before.free_bytes
    and @memory.has_payloads_of(before.memory)
    and every chunk: Chunk {
      every field: Field {
        if chunk != gap and (field == tag or before.reserved(chunk) > 0) {
          @words().get(chunk, field) == before.words().get(chunk, field)
        }
      }
    }
}

// A change to chunks that are in use leaves the gaps listed.
proof fn lists_survive(before: Region, after: Region) {
  require before.lists_its_gaps() and after.memory.is_sound() and after.layout().is_spare(nil)
  require identical(after.first_gaps, before.first_gaps)
  require identical(after.gap_lists, before.gap_lists)
  require identical(after.layout().gaps, before.layout().gaps)
  require every gap: Chunk {
    if before.layout().gaps.has(gap) {
      after.layout().size(gap) == before.layout().size(gap) and every field: Field {
        after.words().get(gap, field) == before.words().get(gap, field)
      }
    }
  }

  claim after.lists_its_gaps()

  chains.stay_linked(before.gap_lists, before.words(), after.words(), next_gap)
  gap_tree.stay_in(before.first_gaps, before.memory, after.memory)
}
