// The lemmas behind claimheap.stet's claims.

part of claimheap

proof fn keepers_have_accounts(heap: ClaimHeap, block: Chunk) {
  claim every slot: u32 {
    if heap.store.ledger.keeps(slot, block) { heap.accounts.in_slot(slot) is not none }
  } by {
    if heap.accounts.in_slot(slot) is none { store.empty_lists_hold_nothing(heap.store, slot) }
  }
}

proof fn live_blocks_are_kept(heap: ClaimHeap, absent: Component) {
  claim every target: Address {
    heap.has(absent) or heap.is_live(target) == heap.is_kept_by_another(absent, target)
  } by {
    a_block_lives_while_it_is_kept(heap, target)
  }
}

proof fn other_keepers_are_claimants(heap: ClaimHeap, owner: Component, target: Address) {
  spec block = heap.block_at(target)

  require heap.owns(owner, target)

  claim heap.is_kept_by_another(owner, target) == any slot: u32 {
    slot != owner.slot and heap.store.ledger.claims(slot, block) > 0
  }

  keepers_have_accounts(heap, block)
  prove every slot: u32 {
    if heap.store.ledger.keeps(slot, block) { heap.keeps(heap.accounts.component_in(slot), target) }
  }
}

proof fn only_others_blocks_remain(before: ClaimHeap, after: ClaimHeap, removed: Component) {
  require other_components_are_unaffected(before, after, removed) and not after.has(removed)
  claim every target: Address {
    after.is_live(target) == before.is_kept_by_another(removed, target)
  }

  live_blocks_are_kept(after, removed)
}

// To see that the books still balance, it's enough to look at the component that acted.
proof fn books_follow(before: ClaimHeap, table: Accounts, blocks: Store, actor: Component) {
  require table.differs_only_for(before.accounts, actor)
  require blocks.spares_others(before.store, actor.slot)
  require blocks.ledger.spares_others(before.store.ledger, actor.slot)
  require table.in_slot(actor.slot) is some(account) and is_account_of(account, blocks, actor.slot)
  claim books_balance(table, blocks)
}
