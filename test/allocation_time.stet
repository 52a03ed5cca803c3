// Checks that the gaps which a component leaves don't slow down allocations, whether they're
// granted or refused. One that looked through the gaps would be a hundred times slower or more, so
// the limit can allow for a noisy machine.
import claimheap { Address, ClaimHeap, Component, block_cost }
import random
import ./support/measure { best_of, check, no_quota, time }

const max_slowdown = 10
const large_heap = 128 << 20

fn has_no_room(edit heap: ClaimHeap, owner: Component, size: Int) -> Bool {
  _ = heap.allocate(owner, size) catch refusal { return refusal == :no_room }
  false
}

// Follows the block with an empty one, so that its gap won't merge with the next.
fn add_lone_block(edit heap: ClaimHeap, owner: Component, size: Int) -> Address {
  block = heap.allocate(owner, size)
  _ = heap.allocate(owner, 0)
  block
}

// The room that `add_lone_block` takes.
fn lone_cost(size: Int) -> Int { block_cost(size) + block_cost(0) }

// The room for a lone block of this size, and for one that's just too small to make way for
// another.
fn pair_cost(size: Int) -> Int { lone_cost(size) + lone_cost(size - 16) }

// Fills a large heap with `count` such pairs, and frees them. Returns the time to fill the larger
// gaps again, among the smaller ones, which are newer.
fn time_among_gaps(size: Int, count: Int) -> Duration {
  var heap = ClaimHeap.new(large_heap, secret: 7)
  owner = heap.add_component(large_heap)
  pairs = List.filled_by(count, _ => {
    (add_lone_block(edit heap, owner, size - 16), add_lone_block(edit heap, owner, size))
  })

  for (_, larger) in pairs { heap.free(owner, larger) }
  for (smaller, _) in pairs { heap.free(owner, smaller) }
  unused = large_heap - 2 * count * block_cost(0)
  check(heap.free_bytes() == unused, "only the empty blocks are left")

  elapsed = time(() => for _ in 0..count { _ = heap.allocate(owner, size) })
  check(heap.free_bytes() == unused - count * block_cost(size), "the blocks cost what they should")

  // The heap's end had no room for another pair, but may have for one more block.
  room_at_end = large_heap - count * pair_cost(size)
  if room_at_end >= block_cost(size) { _ = heap.allocate(owner, size) }
  check(has_no_room(edit heap, owner, size), "no other gap is that large")
  check(not has_no_room(edit heap, owner, size - 16), "the smaller gaps can be used")
  elapsed
}

// Returns the time for as many allocations in a heap that was filled once, and is empty again.
fn time_in_empty_heap(size: Int, count: Int) -> Duration {
  var heap = ClaimHeap.new(large_heap, secret: 7)
  owner = heap.add_component(large_heap)
  heap.free(owner, heap.allocate(owner, large_heap - block_cost(0)))
  time(() => for _ in 0..count { _ = heap.allocate(owner, size) })
}

// Returns the best time for 10,000 refusals, once a hog has left `count` gaps that are just too
// small. The heap has room for just those, and for one block that fits.
fn time_refusals(size: Int, count: Int) -> Duration {
  capacity = lone_cost(size) + count * lone_cost(size - 16)
  var heap = ClaimHeap.new(capacity, secret: 7)
  hog = heap.add_component(capacity)
  victim = heap.add_component(capacity)
  larger = add_lone_block(edit heap, hog, size)
  smaller = List.filled_by(count, _ => add_lone_block(edit heap, hog, size - 16))
  check(heap.free_bytes() == 0, "the hog has filled the heap")
  heap.free(hog, larger)
  for block in smaller { heap.free(hog, block) }
  check(heap.allocate(victim, size).position == larger.position, "the one gap that fits is found")
  check(heap.free_bytes() == count * block_cost(size - 16), "the smaller gaps are left")

  best_of(5, () => time(() => {
    for _ in 0..10_000 {
      check(has_no_room(edit heap, victim, size), "no other gap fits")
    }
  }))
}

// Fills a heap with gaps of these sizes, freed in this order, which are all too small for `size`.
// Returns the best times to be refused that, and to allocate, trim, claim and free in those gaps.
fn time_calls(size: Int, gap_sizes: [Int]) -> (Duration, Duration) {
  var heap = ClaimHeap.new(gap_sizes.sum(gap => lone_cost(gap)), secret: 7)
  hog = heap.add_component(no_quota)
  victim = heap.add_component(no_quota)
  for block in gap_sizes.map(gap => add_lone_block(edit heap, hog, gap)) { heap.free(hog, block) }

  refusals = best_of(20, () => time(() => {
    for _ in 0..2000 { check(has_no_room(edit heap, victim, size), "no gap fits") }
  }))

  largest = gap_sizes.max() else 0
  uses = best_of(20, () => time(() => {
    for _ in 0..200 {
      block = heap.allocate(victim, largest)
      heap.trim(victim, block, largest - 16)
      heap.claim(victim, block)
      heap.free(victim, block)
      heap.release(victim, block)
    }
  }))

  (refusals, uses)
}

fn allocates_fast(size: Int) -> Bool {
  count = large_heap / pair_cost(size)
  compare(
    "{count.with_commas()} allocations of {size.with_commas()} bytes",
    best_of(3, () => time_among_gaps(size, count)),
    best_of(3, () => time_in_empty_heap(size, count)),
  )
}

fn refuses_fast(size: Int, gap_count: Int) -> Bool {
  compare(
    "10,000 refusals of {size.with_commas()} bytes",
    time_refusals(size, gap_count),
    time_refusals(size, 50),
  )
}

// Draws gaps of a few sizes or of many, just short of a request of about `scale` bytes.
fn is_fast_among_drawn_gaps(edit rng: random.Rng, scale: Int) -> Bool {
  size = 16 * rng.between(scale / 16, scale / 8)
  kinds = rng.between(1, max(size / (16 << rng.between(1, 8)), 1))
  var gap_sizes =
    List.filled_by(min((1 << 26) / size, 20_000), _ => size - 16 * rng.between(1, kinds))
  if rng.chance(0.5) { gap_sizes.sort() }
  if rng.chance(0.5) { gap_sizes.reverse() }

  many = time_calls(size, gap_sizes)
  few = time_calls(size, gap_sizes[..8])
  name = "{size} bytes, with gaps of {kinds} sizes"
  compare("refusals of {name}", many.0, few.0) and compare("uses of {name}", many.1, few.1)
}

fn compare(name: Str, among_gaps: Duration, usual: Duration) -> Bool {
  Console.print("{name}: {among_gaps} among many gaps, against {usual}")
  among_gaps <= usual * max_slowdown
}

fn main() -> u8 {
  // With its header, each of these sizes is 16 bytes over a power of two. So the gaps that are just
  // too small are in its own size class, where a search has to tell them apart.
  are_fast = [
    allocates_fast(1008),
    allocates_fast(4080),
    refuses_fast(1008, gap_count: 50_000),
    refuses_fast(65_520, gap_count: 10_000),
  ]

  // There are six draws for each doubling from 64 bytes to 256 KiB.
  var rng = random.new(1)
  are_drawn_fast = List.filled_by(72, draw => is_fast_among_drawn_gaps(edit rng, 64 << (draw / 6)))
  if are_fast.has(false) or are_drawn_fast.has(false) { 1 } else { 0 }
}
