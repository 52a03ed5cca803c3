// The blocks in the region, and who keeps each alive. It knows components only by their slots, and
// nothing of quotas. A block's bytes follow a header:
//
//     tag | owner | previous holding | next holding | size | claim tree | serial number (8 bytes)
//
// A component that has claims on a block has one record for them all:
//
//     tag | claimant | previous holding | next holding | block | count | left | right

import ./address { Address }
import ./block_index { BlockIndex }
import ./chains { Chains }
import ./claim_tree
import ./forest { Forest }
import ./holdings { holder }
import ./memory { Chunk, Field, header_size, nil }
import ./region { Capacity, Region }
import ./size_class { granule }

pub const record_size = 32

const requested_size: Field = 16
const serial_number: Field = 24

const claimed_block: Field = 16
const claim_count: Field = 20

// The owner of a block that has been freed, and that only claims keep alive.
const nobody: u32 = 0xffff_ffff

pub type Store {
  region: Region,
  index: BlockIndex,
  last_serial: u64,
  block_lists: ProofOnly<Chains> = proof_only(Chains.empty()),
  record_lists: ProofOnly<Chains> = proof_only(Chains.empty()),
  trees: ProofOnly<Forest> = proof_only(Forest.empty()),
}

// Serial numbers count on from the heap's secret, and would repeat only after 2^64 blocks.
pub fn Store.new(capacity: Capacity, heap_secret: Int) -> Store {
  Store {
    region: Region.new(capacity),
    index: BlockIndex.new(capacity),
    last_serial: u64.wrap(heap_secret),
  }
}

// The bytes of the region that a block of this size takes up.
pub fn block_cost(size: Size) -> Int { header_size + size.round_up(granule) }

pub fn Store.free_bytes(self) -> Int { @region.free_bytes }

// Returns none if there's no room. The block is zeroed here and not when it's freed, so that the
// time to remove a component doesn't depend on the sizes of its blocks.
pub fn Store.add_block(edit self, owner: u32, edit first_block: Chunk, size: Size) -> Address? {
  cost = try u32.of(block_cost(size))
  block = try @region.reserve(cost)
  @last_serial = @last_serial +% 1
  holdings.link(edit @region, edit @block_lists, edit first_block, block, owner)
  @region.set(block, requested_size, u32(size))
  @region.set(block, claim_tree.root, nil)
  @region.set(block, serial_number, u32.wrap(@last_serial))
  @region.set(block, serial_number + 4, u32(@last_serial >> 32))
  @region.zero_payload(block, cost)
  @index.add(block, cost)
  address.at(Int(block) + header_size, @last_serial)
}

// Ends the owner's hold on a block.
pub fn Store.disown(edit self, block: Chunk, edit first_block: Chunk) {
  holdings.unlink(edit @region, edit @block_lists, edit first_block, block)
  @region.set(block, holder, nobody)
  @free_if_unkept(block)
}

// Records a component's first claim on a block, and returns false if there's no room.
pub fn Store.add_record(edit self, block: Chunk, claimant: u32, edit first_claim: Chunk) -> Bool {
  record = @region.reserve(record_size) else return false
  holdings.link(edit @region, edit @record_lists, edit first_claim, record, claimant)
  @region.set(record, claimed_block, block)
  @region.set(record, claim_count, 1)
  claim_tree.insert(
    edit @region,
    edit @trees,
    claim_tree.search(@region, @trees, block, claimant),
    record,
  )
  true
}

// Ends all the claims that a record counts.
pub fn Store.remove_record(edit self, record: Chunk, edit first_claim: Chunk) {
  block = @region.get(record, claimed_block)
  claim_tree.remove(
    edit @region,
    edit @trees,
    claim_tree.search(@region, @trees, block, @region.get(record, holder)),
  )
  holdings.unlink(edit @region, edit @record_lists, edit first_claim, record)
  @region.release(record)
  @free_if_unkept(block)
}

// Lets go of everything on a component's two lists, and looks at no other holding.
pub fn Store.remove_holdings(edit self, first_block: Chunk, first_claim: Chunk) {
  var block = first_block, record = first_claim
  while block != nil { @disown(copy block, edit block) }
  while record != nil { @remove_record(copy record, edit record) }
}

// This is the only place where a block ends.
inline fn Store.free_if_unkept(edit self, block: Chunk) {
  if @region.get(block, holder) == nobody and @region.get(block, claim_tree.root) == nil {
    @index.remove(block)
    @region.release(block)
  }
}

pub inline fn Store.record_of(self, block: Chunk, claimant: u32) -> Chunk? {
  record = claim_tree.search(@region, @trees, block, claimant).record(@region, @trees)
  if record == nil { none } else { record }
}

pub inline fn Store.count_of(self, record: Chunk) -> u32 { @region.get(record, claim_count) }

pub inline fn Store.set_count(edit self, record: Chunk, count: u32) {
  @region.set(record, claim_count, count)
}

// Returns the live block that an address came from, if the address is still inside it.
pub inline fn Store.find(self, target: Address) -> Chunk? {
  block = try @block_around(target.position)
  if @serial_of(block) == target.serial { block } else { none }
}

// Returns the live block that has a byte at this position. An empty block has just its start.
pub inline fn Store.block_around(self, position: Int) -> Chunk? {
  if position < header_size { return none }

  // An empty block's start is also the start of the next chunk, so look from a header earlier.
  block = try @index.candidate(position - header_size)
  offset = position - header_size - block
  if offset < @size_of(block) or offset == 0 { block } else { none }
}

pub inline fn Store.start_of(self, block: Chunk) -> Address {
  address.at(Int(block) + header_size, @serial_of(block))
}

pub inline fn Store.size_of(self, block: Chunk) -> Size { @region.get(block, requested_size) }

pub inline fn Store.cost_of(self, block: Chunk) -> u32 { @region.size_of(block) }

pub inline fn Store.is_owner(self, block: Chunk, slot: u32) -> Bool {
  @region.get(block, holder) == slot
}

pub inline fn Store.is_keeper(self, block: Chunk, slot: u32) -> Bool {
  @is_owner(block, slot) or @record_of(block, slot) is not none
}

inline fn Store.serial_of(self, block: Chunk) -> u64 {
  @region.memory.get_wide(block, serial_number)
}

pub fn Store.blocks(self) -> List<Chunk> { @index.blocks() }

pub fn Store.owner_of(self, block: Chunk) -> u32? {
  slot = @region.get(block, holder)
  if slot == nobody { none } else { slot }
}

// Returns each claimant's slot, with its number of claims.
pub fn Store.claims_on(self, block: Chunk) -> List<(u32, u32)> {
  claim_tree.records(@region, @trees, block)
    .map(record => (@region.get(record, holder), @count_of(record)))
}

// The caller checks that the range is inside a block.
pub fn Store.bytes(self, position: Int, size: Int) -> edit [u8] { @region.lend(position, size) }
