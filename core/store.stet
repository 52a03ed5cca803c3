// The blocks in the region, and who keeps each alive. It knows components only by their slots, and
// nothing of quotas. A block's bytes follow a header:
//
//     tag | owner | previous holding | next holding | details | claim tree | serial (8 bytes)
//
// A component that has claims on a block has one record for them all:
//
//     tag | claimant | previous holding | next holding | block | count | left | right

part proofs/store

import ./address { Address }
import ./block_index { BlockIndex }
import ./claim_tree
import ./details { Details, Padding }
import ./holdings { holder, nobody }
import ./memory { Chunk, Field, header_size, nil }
import ./models/chains { Chains }
import ./models/claim_forest { ClaimForest }
import ./models/layout { Layout, Words }
import ./models/ledger { Entry, Ledger, cost_of_size }
import ./reach { Extent }
import ./region { Capacity, Region }
import ./size_class { granule }

pub const record_size = 32

const block_details: Field = 16
const serial_number: Field = 24

const claimed_block: Field = 16
const claim_count: Field = 20

// Each method says what it does to `ledger`, and `is_sound` says that the real fields agree with
// it.
pub type Store {
  region: Region,
  index: BlockIndex,
  heap_secret: Int,
  pub readonly last_serial: u64 = 0,
  pub readonly ledger: ProofOnly<Ledger>,
  block_lists: ProofOnly<Chains> = proof_only(Chains.empty()),
  record_lists: ProofOnly<Chains> = proof_only(Chains.empty()),
  trees: ProofOnly<ClaimForest> = proof_only(ClaimForest.empty()),
}

pub fn Store.new(capacity: Capacity, heap_secret: Int) -> Store {
  claim result.is_sound() and identical(result.ledger, Ledger.empty(heap_secret))
  claim result.capacity() == capacity / granule * granule
  claim every slot: u32 {
    result.first_block(slot) == nil and result.first_claim(slot) == nil
  }

  proof ledger.empty_takes_no_room(heap_secret)
  Store {
    region: Region.new(capacity),
    index: BlockIndex.new(capacity),
    heap_secret,
    ledger: proof_only(Ledger.empty(heap_secret)),
  }
}

// The bytes of the region that a block of this size takes up.
pub fn block_cost(size: Size) -> Int {
  claim result == cost_of_size(size)

  header_size + size.round_up(granule)
}

inline fn padding_of(size: u32) -> Padding {
  claim result == padding_for(size)

  u32(block_cost(size) - header_size - size)
}

pub fn Store.free_bytes(self) -> Int {
  proved require @is_sound()
  claim result == @capacity() - @ledger.footprint()

  @region.free_bytes
}

// Returns none if there's no room. The block is zeroed here and not when it's freed, so that the
// time to remove a component doesn't depend on the sizes of its blocks.
pub fn Store.add_block(edit self, owner: u32, edit first_block: Chunk, size: Size) -> Chunk? {
  proved require @is_sound() and owner != nobody and first_block == @first_block(owner)
  claim @is_sound() and first_block == @first_block(owner)
  claim (result is not none) == (old self).has_room_for(cost_of_size(size))
  claim if result is some(block) {
    not (old @ledger).has(block)
      and size < 1 << 32
      and @last_serial == old @last_serial +% 1
      and identical(@ledger, (old @ledger).with_block(block, Entry {
        size: u32(size),
        serial: @last_serial,
        owner,
      }))
      and @payload(block) == repeated_byte(0, cost_of_size(size) - header_size)
      and @spares_others(old self, owner)
      and @first_claim(owner) == (old self).first_claim(owner)
  } else {
    identical(self, old self)
  }

  chunk_size = try u32.of(block_cost(size))
  block = try @region.reserve(chunk_size)
  proof stays_stored(old self, @region, block)
  @last_serial = @last_serial +% 1
  @link_block(block, owner, edit first_block, u32(size))
  @index.add(block, chunk_size)
  @ledger =
    proof_only(@ledger.with_block(block, Entry { size: u32(size), serial: @last_serial, owner }))
  proof {
    prove @has_data_of(old self, block)
    prove sizes_match(@ledger, @trees, @index, @region.layout())
    prove holders_match(@ledger, @trees, @block_lists, @record_lists)
    prove headers_match(@ledger, @trees, @region.words())
    prove @ledger.is_apart()
    ledger.totals_follow(old @ledger, @ledger, block)
    ledger.liveness_follows(old @ledger, @ledger, block)
  }

  block
}

// Writes a new block's header, and puts it on its owner's list.
inline fn Store.link_block(
  edit self,
  block: Chunk,
  owner: u32,
  edit first_block: Chunk,
  size: u32,
) {
  proved require @has_structures_in(@region) and @keeps_kinds_apart() and @is_unused(block)
  proved require @region.reserved(block) == cost_of_size(size)
    and first_block == @first_block(owner)
  claim identical(self, Store {
    ..old self,
    region: @region,
    trees: (old @trees).with_block(block),
    block_lists: (old @block_lists).with_first(owner, block),
  })

  claim @has_structures_in(@region) and @region.has_chunks_of(old @region) and first_block == block
  claim @has_data_of(old self, block)
  claim is_block_header(@region.words(), block, Entry { size, serial: @last_serial, owner })
  claim @payload(block) == repeated_byte(0, cost_of_size(size) - header_size)

  write_block(edit @region, block, size, @last_serial)
  proof stays_stored(old self, @region, block)

  spec written = self
  claim_tree.plant(edit @region, edit @trees, block)
  proof lists_survive_trees(written, @region, @trees, nil)

  spec planted = self
  holdings.link(edit @region, edit @block_lists, edit first_block, block, owner)
  proof survive_block_lists(planted, @region, block)
}

inline fn write_block(edit region: Region, block: Chunk, size: u32, serial: u64) {
  proved require region.is_sound() and region.reserved(block) == cost_of_size(size)
  claim region.is_sound()
    and region.has_chunks_of(old region)
    and region.differs_only_at(old region, block)
  claim region.words().get(block, block_details) == details.word_for(padding_for(size), false)
  claim region.words().get_wide(block, serial_number) == serial
  claim region.memory.payload(block) == repeated_byte(0, cost_of_size(size) - header_size)

  region.set(block, block_details, Details { padding: padding_of(size) }.pack())
  region.set(block, serial_number, u32.wrap(serial))
  region.set(block, serial_number + 4, u32(serial >> 32))
  region.zero_payload(block, u32(block_cost(size)))
}

pub fn Store.freeze(edit self, block: Chunk) {
  proved require @is_sound() and @ledger.has(block) and not @ledger.entry(block).is_frozen
  claim @is_sound() and identical(@ledger, (old @ledger).frozen(block))
  claim @spares_others(old self, nobody)
    and identical(@block_lists, old @block_lists)
    and identical(@record_lists, old @record_lists)

  proof block_is_stored(self, block)
  @region.set(block, block_details, Details { ..@details_of(block), is_frozen: true }.pack())
  proof structures_survive(old self, @region)
  @ledger = proof_only(@ledger.frozen(block))
  proof ledger.totals_follow(old @ledger, @ledger, block)
  proof ledger.liveness_follows(old @ledger, @ledger, block)
}

// Cuts a block down to this size, and gives the region any whole granules that it no longer needs.
pub fn Store.trim(edit self, block: Chunk, size: u32) {
  spec saved = (old @ledger).cost(block) - cost_of_size(size)
  proved require @is_sound() and @ledger.has(block) and size <= @ledger.entry(block).size
  claim @is_sound() and identical(@ledger, (old @ledger).trimmed(block, size))
  claim @contents(block) == (old self).contents(block)[..size]
  claim every other: Chunk {
    if other != block and @ledger.has(other) {
      identical(@payload(other), (old self).payload(other))
    }
  }

  claim @capacity() == (old self).capacity()
  claim identical(@block_lists, old @block_lists) and identical(@record_lists, old @record_lists)
  claim saved == 0 or @has_room_for(saved)

  proof block_is_stored(self, block)
  chunk_size = u32(block_cost(size))
  trimmed = Details { ..@details_of(block), padding: padding_of(size) }
  @region.shrink(block, chunk_size)
  @region.set(block, block_details, trimmed.pack())
  proof structures_survive(old self, @region)
  @index.shrink(block, chunk_size)
  @ledger = proof_only(@ledger.trimmed(block, size))
  proof {
    prove @has_data_of(old self, block)
    prove sizes_match(@ledger, @trees, @index, @region.layout())
    prove headers_match(@ledger, @trees, @region.words())
    ledger.totals_follow(old @ledger, @ledger, block)
    ledger.liveness_follows(old @ledger, @ledger, block)
  }
}

// Ends the owner's hold on a block.
pub fn Store.disown(edit self, block: Chunk, edit first_block: Chunk) {
  spec owner = (old @ledger).entry(block).owner
  proved require @is_sound() and owner != nobody and first_block == @first_block(owner)
  claim @is_sound() and identical(@ledger, (old @ledger).disowned(block).settled(block))
  claim first_block == @first_block(owner) and @first_claim(owner) == (old self).first_claim(owner)
  claim @spares_others(old self, owner)

  @unlink_block(block, edit first_block)
  @free_if_unkept(block)
}

inline fn Store.unlink_block(edit self, block: Chunk, edit first_block: Chunk) {
  spec owner = (old @ledger).entry(block).owner
  proved require @is_consistent() and owner != nobody and first_block == @first_block(owner)
  claim @is_consistent() and identical(@ledger, (old @ledger).disowned(block))
  claim first_block == @first_block(owner) and @first_claim(owner) == (old self).first_claim(owner)
  claim @spares_others(old self, owner)

  holdings.unlink(edit @region, edit @block_lists, edit first_block, block)
  proof survive_block_lists(old self, @region, nil)

  spec unlinked = self
  @region.set(block, holder, nobody)
  proof structures_survive(unlinked, @region)
  @ledger = proof_only(@ledger.disowned(block))
  proof ledger.totals_follow(old @ledger, @ledger, block)
}

// Records a component's first claim on a block, and returns false if there's no room.
pub fn Store.add_record(edit self, block: Chunk, claimant: u32, edit first_claim: Chunk) -> Bool {
  proved require @is_sound() and @ledger.has(block) and @ledger.claims(claimant, block) == 0
  proved require first_claim == @first_claim(claimant)
  claim @is_sound() and first_claim == @first_claim(claimant)
  claim result == (old self).has_room_for(record_size)
  claim if result {
    identical(@ledger, (old @ledger).with_claims(claimant, block, 1))
      and @spares_others(old self, claimant)
      and @first_block(claimant) == (old self).first_block(claimant)
  } else {
    identical(self, old self)
  }

  record = @region.reserve(record_size) else return false
  proof stays_stored(old self, @region, record)
  @link_record(record, block, claimant, edit first_claim)
  @ledger = proof_only(@ledger.with_claims(claimant, block, 1))
  proof {
    prove @has_data_of(old self, record)
    record_is_entered(old self, self, record, block, claimant)
    ledger.totals_follow(old @ledger, @ledger, block)
    ledger.liveness_follows(old @ledger, @ledger, block)
  }

  true
}

// Writes a new record, and puts it on its claimant's list and in its block's tree.
inline fn Store.link_record(
  edit self,
  record: Chunk,
  block: Chunk,
  claimant: u32,
  edit first_claim: Chunk,
) {
  proved require @has_structures_in(@region) and @keeps_kinds_apart() and @is_unused(record)
  proved require @region.reserved(record) == record_size and first_claim == @first_claim(claimant)
  proved require @trees.blocks.has(block) and @trees.record_of(block, claimant) == nil
  claim identical(self, Store {
    ..old self,
    region: @region,
    trees: (old @trees).with_record(
      record,
      claim_forest.Key { block, slot: claimant },
      @trees.depth(record),
    ),
    record_lists: (old @record_lists).with_first(claimant, record),
  })

  claim @has_structures_in(@region) and @region.has_chunks_of(old @region) and first_claim == record
  claim @has_data_of(old self, record)
  claim @region.words().get(record, claimed_block) == block
  claim @region.words().get(record, claim_count) == 1

  write_record(edit @region, record, block)
  proof stays_stored(old self, @region, record)

  spec written = self
  holdings.link(edit @region, edit @record_lists, edit first_claim, record, claimant)
  proof survive_record_lists(written, @region, record)

  spec linked = self
  link = claim_tree.link_for_slot(@region, @trees, block, claimant)
  claim_tree.insert(edit @region, edit @trees, link, record)
  proof lists_survive_trees(linked, @region, linked.trees, record)
}

inline fn write_record(edit region: Region, record: Chunk, block: Chunk) {
  proved require region.is_sound() and region.reserved(record) == record_size
  claim region.is_sound()
    and region.has_chunks_of(old region)
    and region.differs_only_at(old region, record)
  claim region.words().get(record, claimed_block) == block
  claim region.words().get(record, claim_count) == 1

  region.set(record, claimed_block, block)
  region.set(record, claim_count, 1)
}

// Ends all the claims that a record counts.
pub fn Store.remove_record(edit self, record: Chunk, edit first_claim: Chunk) {
  spec key = (old self).key(record)
  proved require @is_sound() and @is_record(record) and first_claim == @first_claim(key.slot)
  claim @is_sound()
    and identical(@ledger, (old @ledger).without_claims(key.slot, key.block).settled(key.block))
  claim first_claim == @first_claim(key.slot)
    and @first_block(key.slot) == (old self).first_block(key.slot)
  claim @spares_others(old self, key.slot)

  block = @free_record(record, edit first_claim)
  @free_if_unkept(block)
}

// Returns the block that the record claimed.
inline fn Store.free_record(edit self, record: Chunk, edit first_claim: Chunk) -> Chunk {
  spec key = (old self).key(record)
  proved require @is_consistent() and @is_record(record) and first_claim == @first_claim(key.slot)
  claim result == key.block and @ledger.has(result)
  claim @is_consistent() and identical(@ledger, (old @ledger).without_claims(key.slot, key.block))
  claim first_claim == @first_claim(key.slot)
    and @first_block(key.slot) == (old self).first_block(key.slot)
  claim @spares_others(old self, key.slot)

  proof record_is_stored(self, record)
  block = @region.get(record, claimed_block)
  @unlink_record(record, block, edit first_claim)
  spec unlinked = self
  @region.release(record)
  @ledger = proof_only(@ledger.without_claims(key.slot, block))
  proof {
    stays_stored(unlinked, @region, record)
    prove @has_data_of(old self, record)
    record_is_struck(old self, self, record)
    ledger.totals_follow(old @ledger, @ledger, block)
  }

  block
}

// Takes a record out of its block's tree, and off its claimant's list.
inline fn Store.unlink_record(edit self, record: Chunk, block: Chunk, edit first_claim: Chunk) {
  spec slot = (old self).key(record).slot
  proved require @has_structures_in(@region) and @keeps_kinds_apart() and @is_record(record)
  proved require @key(record).block == block and @record_lists.list_of(record) == slot
  proved require first_claim == @first_claim(slot)
  claim identical(self, Store {
    ..old self,
    region: @region,
    trees: @trees,
    record_lists: @record_lists,
  })

  claim @trees.is_without(old @trees, record)
    and identical(@record_lists, (old @record_lists).without(record, @first_claim(slot)))
  claim @has_structures_in(@region)
    and @region.has_chunks_of(old @region)
    and first_claim == @first_claim(slot)
  claim @has_data_of(old self, record)

  link = claim_tree.link_for_slot(@region, @trees, block, @region.get(record, holder))
  claim_tree.remove(edit @region, edit @trees, link)
  proof lists_survive_trees(old self, @region, old @trees, nil)

  spec cut = self
  holdings.unlink(edit @region, edit @record_lists, edit first_claim, record)
  proof survive_record_lists(cut, @region, nil)
}

// Lets go of everything on a component's two lists, and looks at no other holding.
pub fn Store.remove_holdings(edit self, _slot: u32, first_block: Chunk, first_claim: Chunk) {
  proved require @is_sound()
    and first_block == @first_block(_slot)
    and first_claim == @first_claim(_slot)
  claim @has_let_go_since(old self, _slot)
    and @first_block(_slot) == nil
    and @first_claim(_slot) == nil

  var block = first_block, record = first_claim
  while block != nil {
    invariant @has_let_go_since(old self, _slot)
      and block == @first_block(_slot)
      and record == @first_claim(_slot)
    decreases @ledger.holdings(_slot)

    proof firsts_are_held(self, _slot)
    proof ledger.disowning(@ledger, _slot, block)
    @disown(copy block, edit block)
  }

  while record != nil {
    invariant @has_let_go_since(old self, _slot)
      and @first_block(_slot) == nil
      and record == @first_claim(_slot)
    decreases @ledger.holdings(_slot)

    proof firsts_are_held(self, _slot)
    proof ledger.unclaiming(@ledger, _slot, @key(record).block)
    @remove_record(copy record, edit record)
  }
}

// This is the only place where a block ends.
inline fn Store.free_if_unkept(edit self, block: Chunk) {
  proved require @is_consistent() and @ledger.has(block)
  claim @is_consistent() and identical(@ledger, (old @ledger).settled(block))
  claim @spares_others(old self, nobody)
    and identical(@block_lists, old @block_lists)
    and identical(@record_lists, old @record_lists)

  proof block_is_stored(self, block)
  if @region.get(block, holder) != nobody or not claim_tree.is_empty(@region, @trees, block) {
    return
  }

  prove not @ledger.is_kept(block)
  @trees = proof_only(@trees.without_block(block))
  @index.remove(block)
  spec forgotten = self
  @region.release(block)
  proof stays_stored(forgotten, @region, block)
  @ledger = proof_only(@ledger.settled(block))
  proof ledger.totals_follow(old @ledger, @ledger, block)
}

pub inline fn Store.record_of(self, block: Chunk, claimant: u32) -> Chunk? {
  proved require @is_sound() and @ledger.has(block)
  claim (result is not none) == (@ledger.claims(claimant, block) > 0)
  claim if result is some(record) {
    @is_record(record) and @key(record) == claim_forest.Key { block, slot: claimant }
  }

  record = claim_tree.link_for_slot(@region, @trees, block, claimant).record(@region, @trees)
  if record == nil { none } else { record }
}

pub inline fn Store.count_of(self, record: Chunk) -> u32 {
  proved require @is_sound() and @is_record(record)
  claim result == @ledger.claims(@key(record).slot, @key(record).block)

  @region.get(record, claim_count)
}

pub inline fn Store.set_count(edit self, record: Chunk, count: u32) {
  spec key = (old self).key(record)
  proved require @is_sound() and @is_record(record) and count > 0
  claim @is_sound() and identical(@ledger, (old @ledger).with_claims(key.slot, key.block, count))
  claim @spares_others(old self, key.slot)
  claim @first_block(key.slot) == (old self).first_block(key.slot)
    and @first_claim(key.slot) == (old self).first_claim(key.slot)

  proof record_is_stored(self, record)
  @region.set(record, claim_count, count)
  proof structures_survive(old self, @region)
  @ledger = proof_only(@ledger.with_claims(key.slot, key.block, count))
  proof ledger.totals_follow(old @ledger, @ledger, key.block)
  prove @ledger.claims(key.slot, key.block) > 0
  proof ledger.liveness_follows(old @ledger, @ledger, key.block)
}

// Returns the live block that an address came from, if the address is still inside it.
pub inline fn Store.find(self, target: Address) -> Chunk? {
  proved require @is_sound()
  claim result
    == if @ledger.block_at(target) == nil { none } else { some(@ledger.block_at(target)) }

  if target.heap_secret != @heap_secret { return none }
  block = try @block_around(target.position)
  if @serial_of(block) == target.serial { block } else { none }
}

// Returns the live block that has a byte at this position. An empty block has just its start.
pub inline fn Store.block_around(self, position: Int) -> Chunk? {
  proved require @is_sound()
  claim if result is some(block) { @ledger.spans(block, position) }
  claim every block: Chunk {
    if @ledger.spans(block, position) { result == block }
  }

  if position < header_size { return none }

  // An empty block's start is also the start of the next chunk, so look from a header earlier.
  block = try @index.candidate(position - header_size)
  offset = position - header_size - block
  if offset < @size_of(block) or offset == 0 { block } else { none }
}

pub inline fn Store.start_of(self, block: Chunk) -> Address {
  proved require @is_sound() and @ledger.has(block)
  claim result.position == block + header_size and @ledger.leads_to(result, block)
  claim result.is_unlimited()

  address.at(Int(block) + header_size, @serial_of(block), @heap_secret)
}

// The same, for the block that was just added. Reading its serial number back from the header would
// have to wait for the writes.
pub inline fn Store.start_of_newest(self, block: Chunk) -> Address {
  proved require @is_sound() and @ledger.has(block) and @ledger.entry(block).serial == @last_serial
  claim result.position == block + header_size and @ledger.leads_to(result, block)
  claim result.is_unlimited()

  address.at(Int(block) + header_size, @last_serial, @heap_secret)
}

pub inline fn Store.extent_of(self, block: Chunk) -> Extent {
  proved require @is_sound() and @ledger.has(block)
  claim result.start == block + header_size and result.size == @ledger.entry(block).size
  claim @is_in_payload(block, result.start, result.size)

  Extent { start: Int(block) + header_size, size: @size_of(block) }
}

pub inline fn Store.size_of(self, block: Chunk) -> Size {
  proved require @is_sound() and @ledger.has(block)
  claim result == @ledger.entry(block).size and @is_in_payload(block, block + header_size, result)

  @region.size_of(block) - header_size - @details_of(block).padding
}

pub inline fn Store.is_frozen(self, block: Chunk) -> Bool {
  proved require @is_sound() and @ledger.has(block)
  claim result == @ledger.entry(block).is_frozen

  @details_of(block).is_frozen
}

inline fn Store.details_of(self, block: Chunk) -> Details {
  proved require @is_sound() and @ledger.has(block)
  claim result.padding == padding_for(@ledger.entry(block).size)
  claim result.is_frozen == @ledger.entry(block).is_frozen

  details.unpack(@region.get(block, block_details))
}

pub inline fn Store.cost_of(self, block: Chunk) -> u32 {
  proved require @is_sound() and @ledger.has(block)
  claim result == @ledger.cost(block)

  @region.size_of(block)
}

pub inline fn Store.is_owner(self, block: Chunk, slot: u32) -> Bool {
  proved require @is_sound() and @ledger.has(block) and slot != nobody
  claim result == @ledger.owns(slot, block)

  @region.get(block, holder) == slot
}

pub inline fn Store.is_keeper(self, block: Chunk, slot: u32) -> Bool {
  proved require @is_sound() and @ledger.has(block) and slot != nobody
  claim result == @ledger.keeps(slot, block)

  @is_owner(block, slot) or @record_of(block, slot) is not none
}

pub inline fn Store.is_claimed_by_another(self, block: Chunk, slot: u32) -> Bool {
  proved require @is_sound() and @ledger.has(block)
  claim result == any other: u32 { other != slot and @ledger.claims(other, block) > 0 }

  claim_tree.has_another(@region, @trees, block, slot)
}

inline fn Store.serial_of(self, block: Chunk) -> u64 {
  proved require @is_sound() and @ledger.has(block)
  claim result == @ledger.entry(block).serial

  @region.get_wide(block, serial_number)
}

pub fn Store.blocks(self) -> List<Chunk> {
  proved require @is_sound()
  claim every block in result { @ledger.has(block) }
  claim every block: Chunk { not @ledger.has(block) or result.has(block) }

  @index.blocks()
}

pub fn Store.owner_of(self, block: Chunk) -> u32? {
  proved require @is_sound() and @ledger.has(block)
  claim result != nobody and (result else nobody) == @ledger.entry(block).owner

  slot = @region.get(block, holder)
  if slot == nobody { none } else { slot }
}

// Returns each claimant's slot, with its number of claims.
pub fn Store.claims_on(self, block: Chunk) -> List<(u32, u32)> {
  proved require @is_sound() and @ledger.has(block)
  claim every entry in result { entry.1 > 0 and entry.1 == @ledger.claims(entry.0, block) }
  claim every slot: u32 {
    @ledger.claims(slot, block) == 0 or any entry in result { entry.0 == slot }
  }

  proof block_is_stored(self, block)
  claim_tree.records(@region, @trees, block).map(record => @claim_in(record))
}

inline fn Store.claim_in(self, record: Chunk) -> (u32, u32) {
  proved require @is_sound() and @is_record(record)
  claim result.0 == @key(record).slot and result.1 > 0
  claim result.1 == @ledger.claims(result.0, @key(record).block)

  proof record_is_stored(self, record)
  (@region.get(record, holder), @count_of(record))
}

// Returns all of the region's bytes. The caller has to keep to those of a block.
pub fn Store.lend(self) -> edit [u8] { @region.lend() }

// The rest of this file is the vocabulary of the claims above.

pub spec fn Store.capacity(self) -> Int { @region.layout().end - granule }

pub spec fn Store.has_room_for(self, size: Int) -> Bool { @region.has_room_for(size) }

// A block's bytes, with the padding after them.
pub spec fn Store.payload(self, block: Chunk) -> [u8] { @region.memory.payload(block) }

pub spec fn Store.contents(self, block: Chunk) -> [u8] {
  @payload(block)[..min(@ledger.entry(block).size, @payload(block).size)]
}

pub spec fn Store.is_in_payload(self, block: Chunk, position: Int, size: Int) -> Bool {
  @ledger.has(block) and @region.memory.is_in_payload(block, position, size)
}

pub spec fn Store.first_block(self, slot: u32) -> Chunk { @block_lists.first(slot) }

pub spec fn Store.first_claim(self, slot: u32) -> Chunk { @record_lists.first(slot) }

pub spec fn Store.is_record(self, chunk: Chunk) -> Bool { @trees.has(chunk) }

pub spec fn Store.key(self, record: Chunk) -> claim_forest.Key { @trees.key(record) }

// The blocks that remain have the same bytes, and the other slots' lists start where they did.
pub spec fn Store.spares_others(self, before: Store, actor: u32) -> Bool {
  @capacity() == before.capacity()
    and (every block: Chunk {
      if @ledger.has(block) and before.ledger.has(block) {
        identical(@payload(block), before.payload(block))
      }
    })
    and every slot: u32 {
      slot == actor
        or (@first_block(slot) == before.first_block(slot)
          and @first_claim(slot) == before.first_claim(slot))
    }
}

// All that has happened is that one component has let go of some things.
pub spec fn Store.has_let_go_since(self, before: Store, actor: u32) -> Bool {
  @is_sound()
    and @spares_others(before, actor)
    and @ledger.spares_others(before.ledger, actor)
    and @ledger.has_no_new_block(before.ledger)
}

pub spec fn Store.is_sound(self) -> Bool { @is_consistent() and @ledger.has_just_kept_blocks() }

// The real fields say just what the ledger does. A block may be waiting to be freed.
spec fn Store.is_consistent(self) -> Bool {
  @has_structures_in(@region)
    and @ledger.heap_secret == @heap_secret
    and @ledger.is_apart()
    and @index.end() >= @region.layout().end
    and @region.free_bytes == @capacity() - @ledger.footprint()
    and sizes_match(@ledger, @trees, @index, @region.layout())
    and holders_match(@ledger, @trees, @block_lists, @record_lists)
    and counts_match(@ledger, @trees)
    and headers_match(@ledger, @trees, @region.words())
}

spec fn Store.has_structures_in(self, region: Region) -> Bool {
  claim_tree.are_in(@trees, region)
    and holdings.are_listed(@block_lists, region.layout(), region.words())
    and holdings.are_listed(@record_lists, region.layout(), region.words())
}

// The chunks in use are just the blocks and the records, so no memory leaks.
spec fn sizes_match(ledger: Ledger, trees: ClaimForest, index: BlockIndex, layout: Layout) -> Bool {
  opaque

  every chunk: Chunk {
    index.size(chunk) == ledger.cost(chunk)
      and layout.reserved(chunk) == if trees.has(chunk) { record_size } else { ledger.cost(chunk) }
  }
}

spec fn holders_match(ledger: Ledger, trees: ClaimForest, blocks: Chains, records: Chains) -> Bool {
  opaque

  every chunk: Chunk {
    owner = ledger.entry(chunk).owner
    trees.blocks.has(chunk) == ledger.has(chunk)
      and blocks.list_of(chunk) == (if owner == nobody { none } else { some(owner) })
      and records.list_of(chunk)
        == (if trees.has(chunk) { some(trees.key(chunk).slot) } else { none })
  }
}

// A component has a record on a block just when it has claims on it.
spec fn counts_match(ledger: Ledger, trees: ClaimForest) -> Bool {
  opaque

  every block: Chunk {
    every slot: u32 {
      count = ledger.counts.get((block, slot))
      count != 0 and (count is none) == (trees.record_of(block, slot) == nil)
    }
  }
}

spec fn headers_match(ledger: Ledger, trees: ClaimForest, words: Words) -> Bool {
  opaque

  every chunk: Chunk {
    (not ledger.has(chunk) or is_block_header(words, chunk, ledger.entry(chunk)))
      and (not trees.has(chunk) or is_record_header(words, chunk, trees.key(chunk), ledger))
  }
}

spec fn is_block_header(words: Words, block: Chunk, entry: Entry) -> Bool {
  words.get(block, holder) == entry.owner
    and words.get(block, block_details)
      == details.word_for(padding_for(entry.size), entry.is_frozen)
    and words.get_wide(block, serial_number) == entry.serial
}

spec fn padding_for(size: u32) -> Int { cost_of_size(size) - header_size - size }

spec fn is_record_header(
  words: Words,
  record: Chunk,
  key: claim_forest.Key,
  ledger: Ledger,
) -> Bool {
  words.get(record, claimed_block) == key.block
    and words.get(record, claim_count) == ledger.claims(key.slot, key.block)
}
