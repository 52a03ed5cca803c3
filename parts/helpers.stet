// The private functions behind claimheap.stet's calls.

part of claimheap

// Returns the address's block, if the component owns it. This takes just the store, so that the
// caller can go on editing the owner's account.
inline fn find_owned(blocks: Store, owner: Component, target: Address) -> Chunk fails Refusal {
  spec block_at_target = blocks.ledger.block_at(target)
  proved require blocks.is_sound() and owner.slot != nobody
  claim succeeds == blocks.ledger.owns(owner.slot, block_at_target)
  claim if succeeds { result == block_at_target }

  block = blocks.find(target) else fail :no_such_block
  if not blocks.is_owner(block, owner.slot) { fail :not_owner }
  block
}

// What a first claim adds to a component's charge. An owner is already paying for the block.
inline fn claim_cost(blocks: Store, block: Chunk, claimant: Component) -> Int {
  proved require blocks.is_sound() and blocks.ledger.has(block) and claimant.slot != nobody

  record_cost + if blocks.is_owner(block, claimant.slot) { 0 } else { Int(blocks.cost_of(block)) }
}

// Returns the address's block.
inline fn ClaimHeap.check_access(self, keeper: Component, target: Address, size: Int) -> Chunk
    fails Refusal {
  claim if succeeds {
    result == @block_at(target) and @store.is_in_payload(result, target.position, size)
  }

  if @accounts.get(keeper) is none { fail :no_such_component }
  block = @store.find(target) else fail :no_such_block
  if not @store.is_keeper(block, keeper.slot) { fail :not_keeper }
  @check_reach(block, target, size)

  // This never fails, but has to stay. See "Hosts under `must not panic`" in core/README.md.
  if not 0 <= target.position <= @store.lend().size - size { panic("a block is inside the region") }
  block
}

inline fn ClaimHeap.check_reach(self, block: Chunk, target: Address, size: Int) fails Refusal {
  proved require @store.ledger.leads_to(target, block)
  claim succeeds == @reaches(target, size)

  if size < 0 { fail :negative_size }
  if not reach.covers(target, @store.extent_of(block), size) { fail :out_of_bounds }
}

// The start is made by moving `target`, so that it allows no more than `target` does.
fn ClaimHeap.describe(self, block: Chunk, target: Address) -> Block {
  proved require @store.ledger.leads_to(target, block)
  claim @is_true_of(result, block) and result.start.has_limits_of(target)

  proof keepers_have_accounts(self, block)
  Block {
    start: target.plus(@store.start_of(block).position - target.position),
    size: @store.size_of(block),
    owner: @store.owner_of(block).map(slot => @accounts.id_in(slot)),
    claimants: @claimants(block),
  }
}

fn ClaimHeap.claimants(self, block: Chunk) -> List<Claimant> {
  proved require @store.ledger.has(block)
  claim @are_claimants(result, block)

  proof keepers_have_accounts(self, block)
  counts = @store.claims_on(block)
  var claimants = counts.map(((slot, claims)) => Claimant { id: @accounts.id_in(slot), claims })
  prove every index, count in counts { @is_claimant(claimants[index], count.0, block) }
  claimants.sort_by(claimant => claimant.id)
  claimants
}
