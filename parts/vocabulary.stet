// The words of the claims in claimheap.stet and laws.stet. The ledger is a plain model of who holds
// what, and the claims on `block` and `bytes` show that it's what a caller really sees.

part of claimheap

spec fn ClaimHeap.secret(self) -> Int { @accounts.secret() }

spec fn ClaimHeap.has(self, component: Component) -> Bool { @accounts.has(component) }

// Where the address's block is in the region, or nil if it's in no live block.
spec fn ClaimHeap.block_at(self, target: Address) -> Chunk { @store.ledger.block_at(target) }

spec fn ClaimHeap.is_live(self, target: Address) -> Bool { @block_at(target) != nil }

spec fn ClaimHeap.owns(self, component: Component, target: Address) -> Bool {
  @has(component) and @store.ledger.owns(component.slot, @block_at(target))
}

spec fn ClaimHeap.claims(self, component: Component, target: Address) -> Int {
  if @has(component) { @store.ledger.claims(component.slot, @block_at(target)) } else { 0 }
}

spec fn ClaimHeap.keeps(self, component: Component, target: Address) -> Bool {
  @owns(component, target) or @claims(component, target) > 0
}

spec fn ClaimHeap.is_kept_by_another(self, component: Component, target: Address) -> Bool {
  any other: Component { other != component and @keeps(other, target) }
}

// What it costs to keep the address's block.
spec fn ClaimHeap.price(self, target: Address) -> Int { @store.ledger.cost(@block_at(target)) }

// All the bytes of the address's block.
spec fn ClaimHeap.contents(self, target: Address) -> [u8] { @store.contents(@block_at(target)) }

spec fn ClaimHeap.is_frozen(self, target: Address) -> Bool {
  @store.ledger.entry(@block_at(target)).is_frozen
}

// How far into its block the address is.
spec fn ClaimHeap.offset(self, target: Address) -> Int { target.position - 32 - @block_at(target) }

spec fn ClaimHeap.reach_start(self, target: Address) -> Int { @store.ledger.reach_start(target) }

spec fn ClaimHeap.reach_end(self, target: Address) -> Int { @store.ledger.reach_end(target) }

// The `size` bytes from the address on are inside its block, and inside its reach.
spec fn ClaimHeap.reaches(self, target: Address, size: Int) -> Bool {
  @is_live(target)
    and 0 <= @offset(target) <= @offset(target) + size <= @contents(target).size
    and @reach_start(target) <= target.position <= @reach_end(target) - size
}

spec fn ClaimHeap.may_read(self, keeper: Component, target: Address, size: Int) -> Bool {
  @keeps(keeper, target) and @reaches(target, size)
}

spec fn ClaimHeap.may_write(self, keeper: Component, target: Address, size: Int) -> Bool {
  @may_read(keeper, target, size) and not target.is_read_only and not @is_frozen(target)
}

// Each byte that can be read or changed by moving `made` to it could be by moving `given` there.
spec fn ClaimHeap.allows_no_more(self, made: Address, given: Address) -> Bool {
  every position: Int {
    if @reaches(made.plus(position -% made.position), 1) {
      @reaches(given.plus(position -% given.position), 1)
        and (made.is_read_only or not given.is_read_only)
    }
  }
}

// The description has the block's start and size, and names all of its keepers and nobody else.
spec fn ClaimHeap.is_true_of(self, description: Block, block: Chunk) -> Bool {
  opaque

  claim if result { @block_at(description.start) == block }

  owner = @store.ledger.entry(block).owner
  @block_at(description.start) == block
    and @offset(description.start) == 0
    and description.size == @store.ledger.entry(block).size
    and description.owner
      == (if owner == nobody { none } else { some(@accounts.component_in(owner).id) })
    and @are_claimants(description.claimants, block)
}

spec fn ClaimHeap.are_claimants(self, claimants: [Claimant], block: Chunk) -> Bool {
  (every claimant in claimants {
    any slot: u32 { @is_claimant(claimant, slot, block) }
  })
    and every slot: u32 {
      @store.ledger.claims(slot, block) == 0
        or any claimant in claimants { @is_claimant(claimant, slot, block) }
    }
}

spec fn ClaimHeap.is_claimant(self, claimant: Claimant, slot: u32, block: Chunk) -> Bool {
  opaque

  claimant.id == @accounts.component_in(slot).id
    and claimant.claims == @store.ledger.claims(slot, block) > 0
}

spec fn ClaimHeap.is_charged(self, before: ClaimHeap, component: Component, extra: Int) -> Bool {
  before.usage(component) is some(was)
    and @usage(component) is some(now)
    and now.quota == was.quota
    and now.charge == was.charge + extra
}

spec fn ClaimHeap.has_same_block(self, before: ClaimHeap, target: Address) -> Bool {
  @block_at(target) == before.block_at(target)
    and @contents(target) == before.contents(target)
    and @is_frozen(target) == before.is_frozen(target)
}

// Once its block is trimmed to `size`, the address finds nothing if its position was cut off.
// Otherwise it finds the block, with the same keepers, and reaches what's left of its reach.
spec fn ClaimHeap.follows_trim(self, before: ClaimHeap, target: Address, size: Int) -> Bool {
  offset = before.offset(target)
  if offset > 0 and offset >= size { return not @is_live(target) }
  end = target.position - offset + size
  @block_at(target) == before.block_at(target)
    and @is_frozen(target) == before.is_frozen(target)
    and @reach_start(target) == min(before.reach_start(target), end)
    and @reach_end(target) == min(before.reach_end(target), end)
    and every component: Component { holds_the_same(before, self, component, target) }
}

spec fn holds_the_same(
  before: ClaimHeap,
  after: ClaimHeap,
  component: Component,
  target: Address,
) -> Bool {
  after.owns(component, target) == before.owns(component, target)
    and after.claims(component, target) == before.claims(component, target)
}

// Every component but the one that acted has the same quota and charge, owns the same blocks and
// has the same claims, and none has come or gone.
spec fn other_components_are_unaffected(
  before: ClaimHeap,
  after: ClaimHeap,
  actor: Component,
) -> Bool {
  every other: Component {
    other == actor
      or (after.usage(other) == before.usage(other)
        and every target: Address { holds_the_same(before, after, other, target) })
  }
}

// Even the component that acted holds the same of every other block.
spec fn other_blocks_have_same_keepers(
  before: ClaimHeap,
  after: ClaimHeap,
  changed: Chunk,
) -> Bool {
  every target: Address {
    if before.block_at(target) != changed and after.block_at(target) != changed {
      after.is_live(target) == before.is_live(target)
        and every component: Component { holds_the_same(before, after, component, target) }
    }
  }
}

// Each block that's still live has the same bytes and hasn't frozen or thawed, and no stale address
// has come back to life.
spec fn live_blocks_have_same_bytes(before: ClaimHeap, after: ClaimHeap) -> Bool {
  every target: Address {
    not after.is_live(target) or after.has_same_block(before, target)
  }
}

spec fn books_balance(table: Accounts, blocks: Store) -> Bool {
  every slot: u32 {
    if table.in_slot(slot) is some(account) {
      is_account_of(account, blocks, slot)
    } else {
      blocks.first_block(slot) == nil and blocks.first_claim(slot) == nil
    }
  }
}

spec fn is_account_of(account: accounts.Account, blocks: Store, slot: u32) -> Bool {
  account.charge == blocks.ledger.charge(slot)
    and account.first_block == blocks.first_block(slot)
    and account.first_claim == blocks.first_claim(slot)
}
