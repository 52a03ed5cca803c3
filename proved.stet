// `bytes` returns a place, so it can't have claims of its own. They go on a caller instead.

import ./claimheap { Address, ClaimHeap, Component, Refusal }

// Asking for bytes never panics, whatever the size, and gives just that many.
pub fn bytes_lent(heap: ClaimHeap, keeper: Component, target: Address, size: Int) -> Int
    fails Refusal {
  claim if succeeds { result == size }
  claim never panics

  heap.bytes(keeper, target, size).size
}
