// An allocator that cuts the region into chunks. It's a two-level segregated fit
// (TLSF): free gaps are kept in a list for each size class, and bitmaps say which lists have any.
//
// Every chunk starts with a 4-byte tag, which has its size and two flags. The rest of a chunk
// that's in use belongs to the caller. A gap is laid out as
//
//     tag | next gap | previous gap | ... | size
//
// and the size at its end lets the chunk after it find its start. Two gaps are never adjacent.

import ./class_set { ClassSet }
import ./memory { Chunk, Field, Memory, nil }
import ./size_class { class_count, class_of, granule }

// Positions have 32 bits, and there's a spare granule at each end of the region.
pub const max_capacity = (1 << 32) - 2 * granule

pub type Capacity = Int where 0 <= it <= max_capacity

const tag: Field = 0
const next_gap: Field = 4
const previous_gap: Field = 8

const is_gap: u32 = 1
const follows_gap: u32 = 2
const size_mask: u32 = 0xffff_fff0

pub type Region {
  pub readonly memory: Memory,
  pub readonly free_bytes: Int = 0,
  first_gaps: [Chunk; class_count] = [nil; class_count],
  classes_with_gaps: ClassSet = ClassSet.empty(),
}

// Makes a region whose chunks can add up to `capacity`, rounded down to whole granules.
pub fn Region.new(capacity: Capacity) -> Region {
  usable = capacity.round_down(granule)
  end = u32(granule + usable)
  var region = Region { memory: Memory.new(end), free_bytes: usable }
  region.memory.add_used(nil, granule)
  region.memory.set(nil, tag, 0)
  region.memory.add_used(end, granule)
  region.memory.set(end, tag, if usable > 0 { follows_gap } else { 0 })
  if usable > 0 { region.add_gap(granule, u32(usable)) }

  region
}

pub inline fn Region.get(self, chunk: Chunk, field: Field) -> u32 { @memory.get(chunk, field) }

pub inline fn Region.set(edit self, chunk: Chunk, field: Field, value: u32) {
  @memory.set(chunk, field, value)
}

pub inline fn Region.zero_payload(edit self, chunk: Chunk, size: u32) {
  @memory.zero_payload(chunk, size)
}

pub fn Region.lend(self, position: Int, size: Int) -> edit [u8] { @memory.lend(position, size) }

pub inline fn Region.size_of(self, chunk: Chunk) -> u32 { @get(chunk, tag) & size_mask }

// Returns a chunk of exactly this size, or none if no gap is that large. Whatever is left of the
// gap stays free, even a single granule, so what a chunk costs never depends on who came before.
pub fn Region.reserve(edit self, size: u32) -> Chunk? {
  require size > 0 and size % granule == 0

  chunk = try @find_gap(size)
  gap_size = @size_of(chunk)
  @remove_gap(chunk, gap_size)
  @memory.add_used(chunk, size)
  @set(chunk, tag, size)
  rest = chunk + size
  if gap_size > size { @add_gap(rest, gap_size - size) } else { @set(rest, tag, @size_of(rest)) }
  @free_bytes -= size
  chunk
}

// Frees a chunk, and merges it with any gap on either side.
pub fn Region.release(edit self, chunk: Chunk) {
  own_tag = @get(chunk, tag)
  var start = chunk, end = chunk + (own_tag & size_mask)
  @free_bytes += end - start
  @memory.remove_used(chunk)

  next_tag = @get(end, tag)
  if (next_tag & is_gap) != 0 {
    @remove_gap(end, next_tag & size_mask)
    end += next_tag & size_mask
  } else {
    @set(end, tag, next_tag | follows_gap)
  }

  if (own_tag & follows_gap) != 0 {
    size_before = @memory.size_of_gap_before(chunk)
    start -= size_before
    @remove_gap(start, size_before)
  }

  @add_gap(start, end - start)
}

inline fn Region.find_gap(self, size: u32) -> Chunk? {
  class = class_of(size)
  var gap = @first_gaps[class]
  if @size_of(gap) >= size { return gap }
  if @classes_with_gaps.first_above(class) is some(higher) { return @first_gaps[higher] }

  // Plain TLSF gives up here, and so refuses some requests that fit. Only a class of mixed sizes,
  // from 1 KiB up, has anything to search.
  while gap != nil {
    if @size_of(gap) >= size { return gap }
    gap = @get(gap, next_gap)
  }

  none
}

inline fn Region.add_gap(edit self, gap: Chunk, size: u32) {
  class = class_of(size)
  next = @first_gaps[class]
  @memory.add_gap(gap, size)
  @set(gap, tag, size | is_gap)
  @set(gap, next_gap, next)
  @set(gap, previous_gap, nil)
  @set(next, previous_gap, gap)
  @first_gaps[class] = gap
  @classes_with_gaps.add(class)
}

inline fn Region.remove_gap(edit self, gap: Chunk, size: u32) {
  next = @get(gap, next_gap)
  previous = @get(gap, previous_gap)
  @memory.remove_gap(gap)
  @set(next, previous_gap, previous)
  if previous != nil {
    @set(previous, next_gap, next)
    return
  }

  class = class_of(size)
  @first_gaps[class] = next
  if next == nil { @classes_with_gaps.remove(class) }
}
