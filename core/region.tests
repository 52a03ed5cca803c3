import random

data Span { start: Int, size: Int }

// The plain version of the allocator's state: the spaces between the chunks that are in use.
fn spaces_between(used: [Span], capacity: Int) -> List<Span> {
  var spaces = List<Span>(), at = 16
  for span in used.sorted_by(each => each.start) + [Span { start: 16 + capacity, size: 0 }] {
    expect span.start >= at
    if span.start > at { spaces.push(Span { start: at, size: span.start - at }) }
    at = span.start + span.size
  }

  spaces
}

// Returns the gaps at or below a place in a tree, after checking their links. The place is for
// `count` sizes, from `lowest` up.
fn Region.gaps_under(self, first: Chunk, lowest: Int, count: Int) -> List<Span> {
  var gaps = List<Span>(), gap = first, previous = nil
  if first == nil { return gaps }
  expect lowest <= @size_of(first) < lowest + count * 16
  while gap != nil {
    expect @size_of(gap) == @size_of(first) and @get(gap, previous_gap) == previous
    gaps.push(Span { start: gap, size: @size_of(gap) })
    (previous, gap) = (gap, @get(gap, next_gap))
  }

  if count == 1 { return gaps }
  below = @gaps_under(@get(first, gap_tree.left), lowest, count / 2)
    + @gaps_under(@get(first, gap_tree.right), lowest + count / 2 * 16, count / 2)
  expect below.all(span => span.size != @size_of(first))
  gaps + below
}

// Returns the gaps on the free lists, after checking the trees and the bitmaps.
fn Region.listed_gaps(self) -> List<Span> {
  var gaps = List<Span>(), lowest = 0
  classes = @first_gaps.classes_with_gaps
  for class, root in @first_gaps.roots {
    expect ((classes.class_bits[class / 64] >> (class % 64)) & 1) == u64(root != nil)
    count = 1 << max(class / 32 - 1, 0)
    gaps.append(@gaps_under(root, lowest, count))
    lowest += count * 16
  }

  for word, bits in classes.class_bits {
    expect ((classes.word_bits >> word) & 1) == u64(bits != 0)
  }

  gaps.sorted_by(gap => gap.start)
}

test "chunks never overlap, gaps merge, and a request fails only if no gap fits" (seed: u32) {
  take_random_steps(seed, shrinks: false)
}

test "a chunk that shrinks keeps its bytes, and what it gives up joins the gaps" (seed: u32) {
  take_random_steps(seed, shrinks: true)
}

fn take_random_steps(seed: u32, shrinks: Bool) {
  capacity = 40_000
  var rng = random.new(seed), region = Region.new(capacity), used = List<Span>()
  for _ in 0..100 {
    if shrinks and not used.is_empty() and rng.chance(0.3) {
      edit span = used[rng.below(used.size)]
      if span.size >= header_size {
        span.size -= 16 * rng.below(span.size / 16 - 1)
        region.shrink(u32(span.start), u32(span.size))
        expect region.size_of(u32(span.start)) == span.size
        expect region.lend()[span.start + 4..span.start + span.size].all(byte => byte == 0xff)
      }
    } else if not used.is_empty() and rng.chance(0.4) {
      region.release(u32(used.swap_remove(rng.below(used.size)).start))
    } else {
      size = 16 * (1 + rng.below(if rng.chance(0.5) { 4 } else { 400 }))
      fits = spaces_between(used, capacity).any(space => space.size >= size)
      reserved = region.reserve(u32(size))
      expect (reserved is not none) == fits
      if reserved is some(chunk) {
        expect region.size_of(chunk) == size
        region.lend()[Int(chunk) + 4..Int(chunk) + size].fill(0xff)
        used.push(Span { start: chunk, size })
      }
    }

    expect region.listed_gaps() == spaces_between(used, capacity)
    expect region.free_bytes == capacity - used.sum(span => span.size)
  }
}

// A class has 2 sizes from 1 KiB up, 8 from 4 KiB and 32 from 16 KiB.
test "a gap that fits is found among many of nearly its size" (seed: u32) {
  var rng = random.new(seed)
  lowest = 1024 << rng.below(5)
  sizes = List.filled_by(40, _ => lowest + 16 * rng.below(lowest / 512 + 1))
  capacity = sizes.sum() + 16 * sizes.size
  var region = Region.new(capacity), used = List<Span>()

  // A granule after each chunk keeps their gaps apart, until it's released too.
  for size in sizes.flat_map(size => [size, 16]) {
    used.push(Span { start: try region.reserve(u32(size)), size })
  }

  for _ in 0..100 {
    if not used.is_empty() and rng.chance(0.7) {
      at = rng.below(used.size)
      if used[at].size > 16 or rng.chance(0.1) { region.release(u32(used.swap_remove(at).start)) }
    } else {
      size = lowest + 16 * rng.below(lowest / 512 + 1)
      reserved = region.reserve(u32(size))
      expect (reserved is not none)
        == spaces_between(used, capacity).any(space => space.size >= size)
      if reserved is some(chunk) { used.push(Span { start: chunk, size }) }
    }

    expect region.listed_gaps() == spaces_between(used, capacity)
  }
}

test "one chunk can take the whole region" {
  capacity = each(16, 1008, 1040, 65_552)
  var region = Region.new(capacity + 15)
  chunk = try region.reserve(u32(capacity))
  expect region.reserve(16) is none
  region.release(chunk)
  expect region.reserve(u32(capacity)) == chunk
}

test "a gap that fits is found behind a smaller one of its class" {
  var region = Region.new(1040 + 16 + 1024)
  larger = try region.reserve(1040)
  _ = try region.reserve(16)
  smaller = try region.reserve(1024)
  region.release(larger)
  region.release(smaller)
  expect region.reserve(1040) == larger
}

test "a region of less than a granule has no room" {
  var region = Region.new(each(0, 15))
  expect region.reserve(16) is none and region.reserve(0xffff_fff0) is none
}
