// A heap for components that don't trust each other. A borrower can claim a block against its own
// quota, and the block then lives until its owner and every claimant have let go.
//
// The host keeps the heap, and makes each call on behalf of the component that asked for it.
//
// This file has the public calls, each with its claims. In parts/, vocabulary.stet defines the
// words of those claims, laws.stet has the claims that belong to no one call, and helpers.stet has
// the private functions.

pub module

part parts/helpers, parts/laws, parts/vocabulary, proofs/claimheap

import ./core/accounts { Accounts }
import ./core/address
import ./core/holdings { nobody }
import ./core/memory { Chunk, nil }
import ./core/models/ledger { Ledger }
import ./core/reach
import ./core/region
import ./core/store { Store }

pub type Component = accounts.Component
pub type Usage = accounts.Usage
pub type Address = address.Address

// The size of a region in bytes, which can be up to 4 GiB less 32.
pub type Capacity = region.Capacity

// A live block, and who keeps it alive. Components are named by their ids, so that showing this to
// one of them doesn't let it act as another.
pub data Block {
  start: Address,
  size: Size,
  owner: Int?,  // This is none once the owner has freed the block, or has been removed.
  claimants: List<Claimant>,  // In order of id.
}

pub data Claimant { id: Int, claims: Int }

// What an address allows. It reaches `size` bytes from `position` on, and can change them unless
// it's read-only or its block is frozen.
pub data Rights { position: Int, size: Int, is_read_only: Bool, is_frozen: Bool }

// Why a call was refused. A call that's refused changes nothing.
pub table Refusal   | message: Str {
  no_such_component | "the component isn't in this heap"
  no_such_block     | "the address isn't inside a live block"
  negative_size     | "the size is negative"
  over_quota        | "the component's quota would be exceeded"
  no_room           | "the region has no gap that's large enough"
  not_owner         | "the component doesn't own the block"
  not_claimed       | "the component has no claim on the block"
  too_many_claims   | "the component already has 4,294,967,295 claims on the block"
  not_keeper        | "the component neither owns the block nor has a claim on it"
  out_of_bounds     | "the bytes aren't all inside the block and the address's reach"
  read_only         | "the address is read-only, or its block is frozen"
  claimed           | "another component has a claim on the block"
}

Refusal is Shown {
  fn text(self) -> Text { @message }
}

// What a component is charged for keeping a block of this size alive: the size rounded up to 16,
// and a header of 32 bytes.
pub fn block_cost(size: Size) -> Int {
  claim size + 32 <= result < size + 48 and result % 16 == 0
  claim never panics

  store.block_cost(size)
}

// What a component is charged for the record of its claims on one block.
pub const record_cost = store.record_size

// It's unique because a silent copy would duplicate the whole region, and every handle's meaning.
pub unique type ClaimHeap { accounts: Accounts, store: Store }
  // The region has just the blocks that someone keeps and the records of their claims, undamaged.
  claim @store.is_sound()
  // Each component is charged for just what it holds, and one that's gone holds nothing.
  claim books_balance(@accounts, @store)
  // Only `allocate` uses up a serial number, and nothing gives one back.
  claim every pub method except [allocate, bytes] { @store.last_serial == old @store.last_serial }
  // Handles and addresses carry the same secret, which never changes.
  claim @store.ledger.heap_secret == @accounts.secret()
  claim every pub method except [bytes] { @secret() == (old self).secret() }
  // A removed component's handle never works again, even once another component has its slot.
  claim every pub method except [bytes] {
    every component: Component {
      if (old @accounts).has_retired(component) { @accounts.has_retired(component) }
    }
  }
  // A frozen block stays frozen, with the same bytes, for as long as it lives. `bytes` refuses it.
  claim every pub method except [bytes] {
    every target: Address {
      if (old self).is_frozen(target) and @is_live(target) { @has_same_block(old self, target) }
    }
  }

// Makes a heap whose blocks and claim records can add up to `capacity` bytes. It takes all of that
// memory from the system now, in time proportional to the capacity.
//
// The secret needs 63 unpredictable bits, drawn anew for each heap: never 32 bits, or the clock.
// Heaps with the same one accept each other's addresses and handles, so with heaps of its own, a
// component can test guesses in private, and forge them once it's right.
pub fn ClaimHeap.new(capacity: Capacity, secret: Int) -> ClaimHeap {
  claim every component: Component { not result.has(component) }
  claim every target: Address { not result.is_live(target) }
  claim result.store.capacity() == capacity - capacity % 16 and result.secret() == secret
  claim never panics

  ClaimHeap { accounts: Accounts.new(secret), store: Store.new(capacity, secret) }
}

// Adds a component that may be charged up to `quota` bytes. No memory is set aside for it.
pub fn ClaimHeap.add_component(edit self, quota: Size) -> Component {
  claim (old self).usage(result) is none and @usage(result) == Usage { quota, charge: 0 }
  claim other_components_are_unaffected(old self, self, result)
  claim live_blocks_have_same_bytes(old self, self)
  claim every target: Address { not @keeps(result, target) }

  component = @accounts.open(quota)
  proof store.empty_lists_hold_nothing(@store, component.slot)
  component
}

// Frees all of a component's blocks and releases all of its claims, in time proportional to their
// number. Blocks that others keep alive stay as they are. Its handle is refused from then on.
pub fn ClaimHeap.remove_component(edit self, component: Component) fails Refusal {
  claim succeeds == (old self).has(component) and not @has(component)
  claim if succeeds { @accounts.has_retired(component) }

  // What's left is just what the others keep.
  claim every target: Address {
    @is_live(target) == (old self).is_kept_by_another(component, target)
  }

  claim other_components_are_unaffected(old self, self, component)
  claim live_blocks_have_same_bytes(old self, self)
  claim if fails { identical(self, old self) }
  claim never allocates
  claim never panics
  claim terminates

  proof live_blocks_are_kept(self, component)
  account = @accounts.close(component) else fail :no_such_component
  @store.remove_holdings(component.slot, account.first_block, account.first_claim)
  proof ledger.addresses_follow(old @store.ledger, @store.ledger, component.slot)
  proof only_others_blocks_remain(old self, self, component)
}

// Makes a block of zeros that the component owns, and returns the address of its first byte.
pub fn ClaimHeap.allocate(edit self, owner: Component, size: Int) -> Address fails Refusal {
  claim if (old self).usage(owner) is some(before) and size >= 0 {
    price = 32 + (size + 15) / 16 * 16
    (fails :over_quota) == (before.charge + price > before.quota)
      and succeeds == (before.charge + price <= before.quota and (old @store).has_room_for(price))
      and (fails or @usage(owner) == Usage { ..before, charge: before.charge + price })
  } else {
    fails
  }

  claim if succeeds {
    not (old self).is_live(result)
      and @owns(owner, result)
      and @offset(result) == 0
      and result.is_unlimited()
      and not @is_frozen(result)
      and @contents(result) == repeated_byte(0, size)
      and @claims(owner, result) == 0
      and other_blocks_have_same_keepers(old self, self, @block_at(result))
  }

  // So no stale address leads to the new block, until the serial numbers wrap after 2^64 blocks.
  claim if succeeds {
    @store.ledger.entry(@block_at(result)).serial
      == @store.last_serial
      == old @store.last_serial +% 1
  }

  claim other_components_are_unaffected(old self, self, owner)
  claim every target: Address {
    not (old self).is_live(target) or @has_same_block(old self, target)
  }

  claim if fails { identical(self, old self) }
  claim never allocates
  claim never panics
  claim terminates

  edit account = @accounts.get(owner) else fail :no_such_component
  if size < 0 { fail :negative_size }
  if size > account.quota or not account.can_afford(block_cost(size)) { fail :over_quota }
  block = @store.add_block(owner.slot, edit account.first_block, size) else fail :no_room
  account.pay(block_cost(size))
  proof ledger.adding(old @store.ledger, block, @store.ledger.entry(block))
  proof books_follow(old self, @accounts, @store, owner)
  @store.start_of_newest(block)
}

// Lets go of a block as its owner, by any address in it. The block lives on if it has claims.
pub fn ClaimHeap.free(edit self, owner: Component, target: Address) fails Refusal {
  spec before = old self
  spec claims = before.claims(owner, target)
  claim succeeds == before.owns(owner, target)
  claim if succeeds {
    not @owns(owner, target)
      and @claims(owner, target) == claims
      and @is_charged(before, owner, if claims > 0 { 0 } else { -before.price(target) })
  }

  claim other_blocks_have_same_keepers(before, self, before.block_at(target))
  claim other_components_are_unaffected(before, self, owner)
  claim live_blocks_have_same_bytes(before, self)
  claim if fails { identical(self, old self) }
  claim never allocates
  claim never panics
  claim terminates

  edit account = @accounts.get(owner) else fail :no_such_component
  block = find_owned(@store, owner, target)
  proof ledger.disowning(@store.ledger, owner.slot, block)
  if @store.record_of(block, owner.slot) is none { account.refund(@store.cost_of(block)) }
  @store.disown(block, edit account.first_block)
  proof books_follow(before, @accounts, @store, owner)
  proof ledger.same_block_or_none(before.store.ledger, @store.ledger, target)
}

// Cuts a block down to its first `size` bytes, in place, by any address in it. Only its owner can,
// and it then pays for just that size. No byte is cut from a block that's frozen, or that another
// component has claimed, since a borrower relies on all of them. Keeping many blocks that were
// cut far down can strand most of a region, and README.md says when to copy instead.
pub fn ClaimHeap.trim(edit self, owner: Component, target: Address, size: Int) fails Refusal {
  spec before = old self
  spec was = before.contents(target)
  spec start = target.plus(-before.offset(target))
  spec saved = before.price(target) - ledger.cost_of_size(size)
  spec is_relied_on = before.is_frozen(target) or before.is_kept_by_another(owner, target)
  claim succeeds
    == (before.owns(owner, target)
      and (size == was.size or (0 <= size < was.size and not is_relied_on)))

  // The bytes that are left are where they were, and no memory is lost.
  claim if succeeds {
    @block_at(start) == before.block_at(target) and @contents(start) == was[..size]
  }

  claim if succeeds {
    @is_charged(before, owner, -saved)
      and @free_bytes() == before.free_bytes() + saved
      and (saved == 0 or @store.has_room_for(saved))
  }

  claim if succeeds {
    every other: Address {
      if before.block_at(other) == before.block_at(target) {
        @follows_trim(before, other, size)
      } else {
        @has_same_block(before, other)
      }
    }
  }

  // Whatever the size, nobody else loses a byte of a block that they keep.
  claim every other: Address {
    if before.is_kept_by_another(owner, other) { @has_same_block(before, other) }
  }

  claim other_blocks_have_same_keepers(before, self, before.block_at(target))
  claim other_components_are_unaffected(before, self, owner)
  claim if fails or size == was.size { identical(self, old self) }
  claim never allocates
  claim never panics
  claim terminates

  edit account = @accounts.get(owner) else fail :no_such_component
  block = find_owned(@store, owner, target)
  if size < 0 { fail :negative_size }
  if size > @store.size_of(block) { fail :out_of_bounds }
  if size == @store.size_of(block) { return }
  if @store.is_frozen(block) { fail :read_only }
  proof other_keepers_are_claimants(self, owner, target)
  if @store.is_claimed_by_another(block, owner.slot) { fail :claimed }
  proof ledger.disowning(before.store.ledger, owner.slot, block)
  account.refund(@store.cost_of(block) - block_cost(size))
  @store.trim(block, u32(size))
  proof ledger.totals_follow(before.store.ledger, @store.ledger, block)
  proof ledger.trimming(before.store.ledger, block, u32(size))

  // An address that was cut off now finds nil. No other component kept its block, and none keeps
  // nil, so they hold the same by way of that address as they did. The prover is slow to see that.
  prove every slot: u32 { not before.store.ledger.keeps(slot, nil) }
}

// Makes a block read-only through every address, for as long as it lives. Only its owner can.
pub fn ClaimHeap.freeze(edit self, owner: Component, target: Address) fails Refusal {
  spec before = old self
  claim succeeds == before.owns(owner, target)
  claim if succeeds { @is_frozen(target) }

  // No other block freezes, and nobody's bytes, holdings or charge change.
  claim every other: Address {
    @block_at(other) == before.block_at(other)
      and @contents(other) == before.contents(other)
      and (@block_at(other) == @block_at(target) or @is_frozen(other) == before.is_frozen(other))
      and every component: Component { holds_the_same(before, self, component, other) }
  }

  claim identical(@accounts, before.accounts) and @free_bytes() == before.free_bytes()
  claim if fails or before.is_frozen(target) { identical(self, old self) }
  claim never allocates
  claim never panics
  claim terminates

  if @accounts.get(owner) is none { fail :no_such_component }
  block = find_owned(@store, owner, target)
  if @store.is_frozen(block) { return }
  @store.freeze(block)
  proof ledger.totals_follow(old @store.ledger, @store.ledger, block)
}

// Keeps a block alive until the claim is released, from any address in it. The claimant is charged
// for a record and for the whole block, but never twice for either.
pub fn ClaimHeap.claim(edit self, claimant: Component, target: Address) fails Refusal {
  spec before = old self
  spec claims = before.claims(claimant, target)
  spec is_owner = before.owns(claimant, target)
  spec extra = if claims > 0 { 0 } else if is_owner { 32 } else { 32 + before.price(target) }
  claim if before.usage(claimant) is some(usage) and before.is_live(target) {
    fits = usage.charge + extra <= usage.quota
    has_room = if claims > 0 { claims < 0xffff_ffff } else { before.store.has_room_for(32) }
    (fails :over_quota) == not fits and succeeds == (fits and has_room)
  } else {
    fails
  }

  claim if succeeds {
    @claims(claimant, target) == claims + 1
      and @owns(claimant, target) == is_owner
      and @is_charged(before, claimant, extra)
  }

  claim other_blocks_have_same_keepers(before, self, before.block_at(target))
  claim other_components_are_unaffected(before, self, claimant)
  claim live_blocks_have_same_bytes(before, self)
  claim if fails { identical(self, old self) }
  claim never allocates
  claim never panics
  claim terminates

  edit account = @accounts.get(claimant) else fail :no_such_component
  block = @store.find(target) else fail :no_such_block
  if @store.record_of(block, claimant.slot) is some(record) {
    count = @store.count_of(record).checked_add(1) else fail :too_many_claims
    @store.set_count(record, count)
    proof ledger.totals_follow(old @store.ledger, @store.ledger, block)
    proof books_follow(before, @accounts, @store, claimant)
    return
  }

  price = claim_cost(@store, block, claimant)
  if not account.can_afford(price) { fail :over_quota }
  if not @store.add_record(block, claimant.slot, edit account.first_claim) { fail :no_room }
  account.pay(price)
  proof ledger.totals_follow(old @store.ledger, @store.ledger, block)
  proof books_follow(before, @accounts, @store, claimant)
}

// Undoes one of the component's claims on a block, by any address in it.
pub fn ClaimHeap.release(edit self, claimant: Component, target: Address) fails Refusal {
  spec before = old self
  spec claims = before.claims(claimant, target)
  spec is_owner = before.owns(claimant, target)
  spec refund = if claims > 1 { 0 } else if is_owner { 32 } else { 32 + before.price(target) }
  claim succeeds == (claims > 0)
  claim if succeeds {
    @claims(claimant, target) == claims - 1
      and @owns(claimant, target) == is_owner
      and @is_charged(before, claimant, -refund)
  }

  claim other_blocks_have_same_keepers(before, self, before.block_at(target))
  claim other_components_are_unaffected(before, self, claimant)
  claim live_blocks_have_same_bytes(before, self)
  claim if fails { identical(self, old self) }
  claim never allocates
  claim never panics
  claim terminates

  edit account = @accounts.get(claimant) else fail :no_such_component
  block = @store.find(target) else fail :no_such_block
  record = @store.record_of(block, claimant.slot) else fail :not_claimed
  count = @store.count_of(record)
  if count > 1 {
    @store.set_count(record, count - 1)
    proof ledger.totals_follow(old @store.ledger, @store.ledger, block)
    return
  }

  proof ledger.unclaiming(@store.ledger, claimant.slot, block)
  account.refund(claim_cost(@store, block, claimant))
  @store.remove_record(record, edit account.first_claim)
  proof books_follow(before, @accounts, @store, claimant)
  proof ledger.same_block_or_none(before.store.ledger, @store.ledger, target)
}

// Returns `size` bytes from an address on, without copying them. They can't be changed through it.
// The component has to be keeping the block alive, and the bytes have to be in the address's reach.
pub fn ClaimHeap.read(self, keeper: Component, target: Address, size: Int) -> [u8] fails Refusal {
  spec offset = @offset(target)
  claim succeeds == @may_read(keeper, target, size)
  claim if succeeds { result == @contents(target)[offset..offset + size] }
  claim never allocates
  claim never panics
  claim terminates

  _ = @check_access(keeper, target, size)
  @store.lend()[target.position..target.position + size]
}

// Returns bytes on the same terms as `read`, to change in place. So the address can't be read-only,
// and the block can't be frozen. Its claims are in parts/laws.stet.
pub fn ClaimHeap.bytes(self, keeper: Component, target: Address, size: Int) -> edit [u8]
    fails Refusal {
  block = @check_access(keeper, target, size)
  if target.is_read_only or @store.is_frozen(block) { fail :read_only }
  @store.lend()[target.position..target.position + size]
}

// Copies bytes in, on the same terms as `bytes`.
pub fn ClaimHeap.write(edit self, keeper: Component, target: Address, source: [u8]) fails Refusal {
  spec before = old self
  spec offset = before.offset(target)
  spec was = before.contents(target)
  claim succeeds == before.may_write(keeper, target, source.size)
  claim if succeeds {
    @contents(target) == was[..offset] + source + was[offset + source.size..]
  }

  // No other block's bytes change, and nobody's holdings or charge do.
  claim every other: Address {
    before.block_at(other) == before.block_at(target) or @has_same_block(before, other)
  }

  claim identical(@accounts, before.accounts) and identical(@store.ledger, before.store.ledger)
  claim if fails { identical(self, old self) }
  claim never allocates
  claim never panics
  claim terminates

  @bytes(keeper, target, source.size).copy_from(source)
  proof store.write_stays_inside(
    before.store,
    @store,
    before.block_at(target),
    target.position,
    source,
  )
}

// Returns an address with the same position that reaches just `size` bytes from there. They have to
// be inside the present reach. It's read-only if the original is.
pub fn ClaimHeap.narrow(self, target: Address, size: Int) -> Address fails Refusal {
  claim succeeds == @reaches(target, size)
  claim if succeeds {
    result.position == target.position
      and @block_at(result) == @block_at(target)
      and @reach_start(result) == target.position
      and @reach_end(result) == target.position + size
      and result.is_read_only == target.is_read_only
  }

  claim never allocates
  claim never panics
  claim terminates

  block = @store.find(target) else fail :no_such_block
  @check_reach(block, target, size)
  reach.narrowed(target, @store.extent_of(block), size)
}

// Says what an address allows, or returns none if it finds no block.
pub fn ClaimHeap.rights(self, target: Address) -> Rights? {
  claim (result is not none) == @is_live(target)
  claim if result is some(rights) {
    rights.position == @reach_start(target)
      and rights.position + rights.size == @reach_end(target)
      and rights.is_read_only == target.is_read_only
      and rights.is_frozen == @is_frozen(target)
  }

  claim never panics

  block = try @store.find(target)
  (start, end) = reach.bounds(target, @store.extent_of(block))
  Rights {
    position: start,
    size: end - start,
    is_read_only: target.is_read_only,
    is_frozen: @store.is_frozen(block),
  }
}

// Says who keeps the block at an address alive, or returns none if there's no such block. The
// start that it gives has the same limits as the address.
pub fn ClaimHeap.block(self, target: Address) -> Block? {
  claim (result is not none) == @is_live(target)
  claim if result is some(block) {
    @is_true_of(block, @block_at(target)) and block.start.has_limits_of(target)
  }

  claim never panics

  @describe(try @store.find(target), target)
}

// Says who keeps each block alive, in order of position. It's for the host, since it gives an
// address for every block.
pub fn ClaimHeap.blocks(self) -> List<Block> {
  claim every block in result {
    @is_live(block.start)
      and @is_true_of(block, @block_at(block.start))
      and block.start.is_unlimited()
  }

  claim every target: Address {
    not @is_live(target) or any block in result { @block_at(block.start) == @block_at(target) }
  }

  claim never panics

  @store.blocks().map(block => @describe(block, @store.start_of(block)))
}

// Turns a bare position, such as one that a device reports, into an address in whichever block is
// there now, with no limits. It's for the host, since a component could reach any block by guessing
// numbers.
pub fn ClaimHeap.address_at(self, position: Int) -> Address? {
  claim if result is some(found) {
    found.position == position and @is_live(found) and found.is_unlimited()
  }

  claim every target: Address {
    if target.position == position and @is_live(target) {
      result is some(found)
        and @block_at(found) == @block_at(target)
        and (found == target) == target.is_unlimited()
    }
  }

  claim never panics

  start = @store.start_of(try @store.block_around(position))
  start.plus(position - start.position)
}

// Returns none if the component has been removed, or belongs to another heap.
pub fn ClaimHeap.usage(self, component: Component) -> Usage? {
  claim (result is not none) == @has(component)
  claim if result is some(usage) {
    usage.charge == @store.ledger.charge(component.slot) <= usage.quota
  }

  claim never panics

  account = try @accounts.get(component)
  Usage { quota: account.quota, charge: account.charge }
}

// The bytes of the region that no block or record is using. They may be in several gaps.
pub fn ClaimHeap.free_bytes(self) -> Int {
  claim result == @store.capacity() - @store.ledger.footprint()
  claim never panics

  @store.free_bytes()
}
