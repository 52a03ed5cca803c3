// Checks that the time to remove a component is proportional to its own holdings, and doesn't
// depend on what else is in the heap. A removal that scanned the heap, the components, a block's
// claimants, a block's bytes or its own lists would be hundreds of times slower in the larger case,
// so the limit can allow for a noisy machine.
import claimheap { ClaimHeap, Component }
import ./support/measure { best_of, check, no_quota, time }

const max_slowdown = 25

// Returns the best time to remove a component that has 20 blocks and a claim on each of 20 others.
fn removal_time(neighbors: Int, block_size: Int) -> Duration {
  var heap = ClaimHeap.new(1 << 27, secret: 7)
  lender = heap.add_component(no_quota)
  lent = List.filled_by(20, _ => heap.allocate(lender, block_size))
  early = heap.add_component(0)
  for _ in 0..neighbors {
    neighbor = heap.add_component(no_quota)
    for block in lent {
      heap.claim(neighbor, block)
      _ = heap.allocate(neighbor, 16)
    }
  }

  // The leaver takes this slot, so it's neither the newest component nor the first claimant.
  heap.remove_component(early)
  free_before = heap.free_bytes()
  best_of(100, () => {
    leaver = heap.add_component(no_quota)
    for block in lent {
      heap.claim(leaver, block)
      _ = heap.allocate(leaver, block_size)
    }

    elapsed = time(() => heap.remove_component(leaver))
    check(heap.free_bytes() == free_before, "the removal left nothing behind")
    elapsed
  })
}

// Each of these takes another path through a removal.
type Holding = own_block | lent_block | own_claimed_block | shared_claim | last_claim

fn add_holding(edit heap: ClaimHeap, kind: Holding, leaver: Component, stayer: Component) {
  match kind {
    :own_block => _ = heap.allocate(leaver, 16)
    :lent_block => heap.claim(stayer, heap.allocate(leaver, 16))
    :own_claimed_block => heap.claim(leaver, heap.allocate(leaver, 16))
    :shared_claim => heap.claim(leaver, heap.allocate(stayer, 16))
    :last_claim => {
      block = heap.allocate(stayer, 16)
      heap.claim(leaver, block)
      heap.free(stayer, block)
    }
  }
}

// Returns the best time, in nanoseconds for each holding, to remove a component that has `count`.
fn time_for_each(kind: Holding, count: Int) -> F64 {
  best = best_of(5, () => {
    var heap = ClaimHeap.new(1 << 23, secret: 7)
    leaver = heap.add_component(no_quota)
    stayer = heap.add_component(no_quota)
    for _ in 0..count {
      add_holding(edit heap, kind, leaver, stayer)

      // This keeps the freed chunks from merging, so that the free lists grow long too.
      _ = heap.allocate(stayer, 0)
    }

    time(() => heap.remove_component(leaver))
  })

  max(best, 1us).float_seconds() * 1e9 / F64(count)
}

fn main() -> u8 {
  alone = removal_time(0, 16)
  crowded = removal_time(50_000, 1 << 16)
  Console.print("alone: {alone}, and among 2 million other holdings: {crowded}")
  var is_proportional = crowded <= max(alone, 1us) * max_slowdown

  for kind in Holding.all {
    few = time_for_each(kind, 100)
    many = time_for_each(kind, 20_000)
    Console.print("{kind}: {few.to_fixed(1)} ns each for 100, and {many.to_fixed(1)} ns for 20,000")
    if many > few * F64(max_slowdown) { is_proportional = false }
  }

  if is_proportional { 0 } else { 1 }
}
