// The lemmas behind store.stet's claims. Most say that a change to one of the structures in the
// region leaves the others as they were.

part of store

// No list and no tree has this chunk.
spec fn Store.is_unused(self, chunk: Chunk) -> Bool {
  not @trees.has(chunk)
    and not @trees.blocks.has(chunk)
    and @block_lists.list_of(chunk) is none
    and @record_lists.list_of(chunk) is none
}

// No chunk is both a block and a record.
spec fn Store.keeps_kinds_apart(self) -> Bool {
  every chunk: Chunk {
    @block_lists.list_of(chunk) is none or @record_lists.list_of(chunk) is none
  }
}

// Each other block and record has the same payload, and says the same in its header.
spec fn Store.has_data_of(self, before: Store, changed: Chunk) -> Bool {
  every chunk: Chunk {
    was = before.region.words()
    now = @region.words()
    if chunk != changed and (before.trees.blocks.has(chunk) or before.trees.has(chunk)) {
      identical(@payload(chunk), before.payload(chunk))
        and now.get(chunk, holder) == was.get(chunk, holder)
        and if before.trees.has(chunk) {
          now.get(chunk, claimed_block) == was.get(chunk, claimed_block)
            and now.get(chunk, claim_count) == was.get(chunk, claim_count)
        } else {
          now.get(chunk, block_details) == was.get(chunk, block_details)
            and now.get_wide(chunk, serial_number) == was.get_wide(chunk, serial_number)
        }
    }
  }
}

// A change that spares the fields of the lists and the trees leaves them all in the region.
proof fn structures_survive(store: Store, after: Region) {
  require store.has_structures_in(store.region) and after.is_sound()
  require holdings.are_spared(store.block_lists, store.region, after)
  require holdings.are_spared(store.record_lists, store.region, after)
  require claim_tree.are_spared(store.trees, store.region, after)
  claim store.has_structures_in(after)

  holdings.stay_listed(store.block_lists, store.region, after)
  holdings.stay_listed(store.record_lists, store.region, after)  // For the same reason.
  claim_tree.stay_in(store.trees, store.region, after)
}

proof fn stays_stored(store: Store, after: Region, changed: Chunk) {
  require store.has_structures_in(store.region) and after.is_sound()
  require after.differs_only_at(store.region, changed)
  require store.region.reserved(changed) == 0 or store.is_unused(changed)
  claim store.has_structures_in(after) and store.is_unused(changed)

  prove store.is_unused(changed)

  structures_survive(store, after)
}

proof fn lists_survive_trees(store: Store, after: Region, trees: ClaimForest, added: Chunk) {
  require store.has_structures_in(store.region)
  require claim_tree.changed_only_links(store.region, after, trees, added)
  claim holdings.are_listed(store.block_lists, after.layout(), after.words())
  claim holdings.are_listed(store.record_lists, after.layout(), after.words())

  holdings.stay_listed(store.block_lists, store.region, after)
  holdings.stay_listed(store.record_lists, store.region, after)  // For the same reason.
}

proof fn survive_block_lists(store: Store, after: Region, added: Chunk) {
  require store.has_structures_in(store.region) and store.keeps_kinds_apart() and after.is_sound()
  require holdings.changed_only_links(store.region, after, store.block_lists, added)
  require added == nil or (not store.trees.has(added) and store.record_lists.list_of(added) is none)
  claim holdings.are_listed(store.record_lists, after.layout(), after.words())
  claim claim_tree.are_in(store.trees, after)

  holdings.stay_listed(store.record_lists, store.region, after)
}

proof fn survive_record_lists(store: Store, after: Region, added: Chunk) {
  require store.has_structures_in(store.region) and store.keeps_kinds_apart() and after.is_sound()
  require holdings.changed_only_links(store.region, after, store.record_lists, added)
  require added == nil or store.is_unused(added)
  claim holdings.are_listed(store.block_lists, after.layout(), after.words())
  claim claim_tree.are_in(store.trees, after)

  holdings.stay_listed(store.block_lists, store.region, after)
}

proof fn block_is_stored(store: Store, block: Chunk) {
  require store.is_consistent() and store.ledger.has(block)
  claim store.region.reserved(block) == store.ledger.cost(block)
  claim store.index.size(block) == store.ledger.cost(block)
  claim store.trees.blocks.has(block) and not store.trees.has(block)
  claim is_block_header(store.region.words(), block, store.ledger.entry(block))
  claim every slot: u32 {
    (store.trees.record_of(block, slot) != nil) == (store.ledger.claims(slot, block) > 0)
  }
}

proof fn record_is_stored(store: Store, record: Chunk) {
  spec key = store.key(record)

  require store.is_consistent() and store.is_record(record)

  claim store.region.reserved(record) == record_size and not store.ledger.has(record)
  claim store.ledger.has(key.block) and store.trees.blocks.has(key.block)
  claim store.trees.record_of(key.block, key.slot) == record and record != nil
  claim store.ledger.counts.has((key.block, key.slot))
    and store.ledger.claims(key.slot, key.block) > 0
  claim store.record_lists.list_of(record) == key.slot
  claim store.region.words().get(record, holder) == key.slot
  claim is_record_header(store.region.words(), record, key, store.ledger)
}

proof fn record_is_entered(before: Store, after: Store, record: Chunk, block: Chunk, slot: u32) {
  spec key = claim_forest.Key { block, slot }

  require before.trees.is_sound()
    and before.ledger.has(block)
    and before.ledger.claims(slot, block) == 0
  require holders_match(before.ledger, before.trees, before.block_lists, before.record_lists)
  require counts_match(before.ledger, before.trees)
  require headers_match(before.ledger, before.trees, before.region.words())
  require record != nil and before.is_unused(record) and after.has_data_of(before, record)
  require identical(after.ledger, before.ledger.with_claims(slot, block, 1))
  require identical(after.trees, before.trees.with_record(record, key, after.trees.depth(record)))
  require is_record_header(after.region.words(), record, key, after.ledger)

  claim holders_match(
    after.ledger,
    after.trees,
    before.block_lists,
    before.record_lists.with_first(slot, record),
  )
  claim counts_match(after.ledger, after.trees)
  claim headers_match(after.ledger, after.trees, after.region.words())
}

proof fn record_is_struck(before: Store, after: Store, record: Chunk) {
  spec key = before.key(record)

  require before.trees.is_sound() and before.is_record(record)
  require holders_match(before.ledger, before.trees, before.block_lists, before.record_lists)
  require counts_match(before.ledger, before.trees)
  require headers_match(before.ledger, before.trees, before.region.words())
  require after.has_data_of(before, record) and after.trees.is_without(before.trees, record)
  require identical(after.ledger, before.ledger.without_claims(key.slot, key.block))
  require identical(after.record_lists.lists, before.record_lists.lists.without(record))

  claim holders_match(after.ledger, after.trees, before.block_lists, after.record_lists)
  claim counts_match(after.ledger, after.trees)
  claim headers_match(after.ledger, after.trees, after.region.words())
}

proof fn firsts_are_held(store: Store, slot: u32) {
  spec record = store.first_claim(slot)

  require store.is_sound()

  claim store.first_block(slot) == nil or store.ledger.owns(slot, store.first_block(slot))
  claim record == nil
    or (store.is_record(record)
      and store.key(record).slot == slot
      and store.ledger.claims(slot, store.key(record).block) > 0)
}

pub proof fn empty_lists_hold_nothing(store: Store, slot: u32) {
  require store.is_sound() and store.first_block(slot) == nil and store.first_claim(slot) == nil
  claim store.ledger.charge(slot) == 0
    and every block: Chunk { not store.ledger.keeps(slot, block) }

  // Each of its holdings would be on one of the two lists.
  holdings.first_tells_if_empty(store.block_lists, store.region, slot)
  holdings.first_tells_if_empty(store.record_lists, store.region, slot)
  prove every block: Chunk { not store.ledger.owns(slot, block) }
  prove every block: Chunk { store.trees.record_of(block, slot) == nil }
  prove every block: Chunk { store.ledger.claims(slot, block) == 0 }
}

pub proof fn write_stays_inside(
  before: Store,
  after: Store,
  block: Chunk,
  position: Int,
  source: [u8],
) {
  spec offset = position - header_size - block
  spec was = before.contents(block)
  spec bytes = before.region.memory.bytes

  require before.is_sound()
    and before.is_in_payload(block, position, source.size)
    and 0 <= offset <= offset + source.size <= was.size
  require identical(after.ledger, before.ledger)
    and identical(after.region.layout(), before.region.layout())
  require position + source.size <= bytes.size
    and after.region.memory.bytes == bytes[..position] + source + bytes[position + source.size..]

  claim after.contents(block) == was[..offset] + source + was[offset + source.size..]
  claim every other: Chunk {
    other == block or after.payload(other) == before.payload(other)
  }
}
