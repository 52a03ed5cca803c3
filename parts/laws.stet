// The claims that can't go on one call, since they're about the heap itself, about several calls
// together, or about `bytes`.

part of claimheap

// A block lives until its owner and every claimant have let go, and no longer.
pub proof fn a_block_lives_while_it_is_kept(heap: ClaimHeap, target: Address) {
  claim heap.is_live(target) == any keeper: Component { heap.keeps(keeper, target) }

  block = heap.block_at(target)
  keepers_have_accounts(heap, block)
  prove heap.store.ledger.has(block) == heap.store.ledger.is_kept(block)
  prove every slot: u32 {
    if heap.store.ledger.keeps(slot, block) { heap.keeps(heap.accounts.component_in(slot), target) }
  }
}

// None of the four ways to get one address from another allows a byte that the first didn't.
pub proof fn no_address_gains_rights(heap: ClaimHeap, given: Address, offset: Int, size: Int) {
  claim heap.allows_no_more(given.plus(offset), given)
  claim heap.allows_no_more(given.read_only(), given)
  claim if heap.narrow(given, size) succeeds {
    heap.allows_no_more(heap.narrow(given, size), given)
  }

  claim if heap.block(given) is some(block) { heap.allows_no_more(block.start, given) }
}

// An address with no limits reaches all of its block, whatever size that is or is trimmed to.
pub proof fn no_limits_means_whole_block(heap: ClaimHeap, target: Address) {
  spec start = target.position - heap.offset(target)

  require heap.is_live(target) and target.is_unlimited()

  claim heap.reach_start(target) == start
    and heap.reach_end(target) == start + heap.contents(target).size
}

// Wherever it's moved, a limited address finds the same block as its original. The claims on
// `claim`, `release`, `free`, `trim` and `freeze` depend on nothing else about it.
pub proof fn limits_govern_bytes_alone(heap: ClaimHeap, given: Address, offset: Int, size: Int) {
  spec block = heap.block_at(given.plus(offset))
  claim heap.block_at(given.read_only().plus(offset)) == block
  claim if heap.narrow(given, size) succeeds {
    heap.block_at(heap.narrow(given, size).plus(offset)) == block
  }
}

// No address or handle works in two heaps unless their secrets are the same. So a forger has to
// guess the secret exactly, and learns nothing from a guess that's close.
pub proof fn heaps_share_nothing(a: ClaimHeap, b: ClaimHeap) {
  require a.secret() != b.secret()
  claim every target: Address { not (a.is_live(target) and b.is_live(target)) }
  claim every component: Component { not (a.has(component) and b.has(component)) }
}

// `bytes` returns a place, so it can't have claims of its own. These two have them instead.

// `bytes` gives a component just what it asked for of a block that it keeps, or else refuses.
pub proof fn bytes_stay_inside(heap: ClaimHeap, keeper: Component, target: Address, size: Int) {
  spec offset = heap.offset(target)
  claim (heap.bytes(keeper, target, size) succeeds) == heap.may_write(keeper, target, size)
  claim if heap.may_write(keeper, target, size) {
    heap.bytes(keeper, target, size) == heap.contents(target)[offset..offset + size]
  }
}

// Asking for bytes never panics, whatever the size, and gives just that many. Nothing calls this,
// and it's here just for its claims.
fn bytes_lent(heap: ClaimHeap, keeper: Component, target: Address, size: Int) -> Int fails Refusal {
  claim if succeeds { result == size }
  claim never panics

  heap.bytes(keeper, target, size).size
}
