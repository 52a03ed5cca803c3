// Checks that the time to remove a component follows its own holdings, and not what else is in the
// heap. A removal that scanned the heap, the components, a block's claimants or a block's bytes
// would be hundreds of times slower in the crowded heap, so the limit can allow for a noisy
// machine.
import claimheap { ClaimHeap }

const no_quota = 1 << 56
const max_slowdown = 25

// Returns the best time to remove a component that has 20 blocks and a claim on each of 20 others.
fn removal_time(neighbors: Int, block_size: Int) -> Duration {
  var heap = ClaimHeap.new(1 << 27, secret: 7)
  lender = heap.add_component(no_quota)
  lent = List.filled_by(20, _ => heap.allocate(lender, block_size))
  early = heap.add_component(0)
  for _ in 0..neighbors {
    neighbor = heap.add_component(no_quota)
    for block in lent {
      heap.claim(neighbor, block)
      _ = heap.allocate(neighbor, 16)
    }
  }

  // The leaver takes this slot, so it's neither the newest component nor the first claimant.
  heap.remove_component(early)
  free_before = heap.free_bytes()
  var best = 1h
  for _ in 0..100 {
    leaver = heap.add_component(no_quota)
    for block in lent {
      heap.claim(leaver, block)
      _ = heap.allocate(leaver, block_size)
    }

    start = Clock.monotonic()
    heap.remove_component(leaver)
    best = min(best, Clock.monotonic() - start)
    if heap.free_bytes() != free_before { panic("the removal left something behind") }
  }

  best
}

fn main() -> u8 {
  alone = removal_time(0, 16)
  crowded = removal_time(50_000, 1 << 16)
  Console.print("alone: {alone}, and among 2 million other holdings: {crowded}")
  if crowded <= max(alone, 1us) * max_slowdown { 0 } else { 1 }
}
