// The plain model that the proofs hold the heap to: which blocks are live, who owns each, and who
// has how many claims on it. None of this exists in a build. store.stet proves that the region says
// just what the ledger does.

import ../address { Address }
import ../holdings { nobody }
import ../memory { Chunk, nil }

pub data Entry { size: u32, serial: u64, owner: u32, is_frozen: Bool = false }

// Blocks go by their positions, and components by their slots.
pub spec data Ledger {
  heap_secret: Int,
  blocks: SpecMap<Chunk, Entry>,
  counts: SpecMap<(Chunk, u32), u32>,
}

pub spec fn Ledger.empty(heap_secret: Int) -> Ledger {
  Ledger { heap_secret, blocks: SpecMap(), counts: SpecMap() }
}

pub spec fn Ledger.has(self, block: Chunk) -> Bool { @blocks.has(block) }

pub spec fn Ledger.entry(self, block: Chunk) -> Entry {
  @blocks.get(block) else Entry { size: 0, serial: 0, owner: nobody }
}

pub spec fn Ledger.owns(self, slot: u32, block: Chunk) -> Bool {
  slot != nobody and @entry(block).owner == slot
}

pub spec fn Ledger.claims(self, slot: u32, block: Chunk) -> u32 {
  @counts.get((block, slot)) else 0
}

pub spec fn Ledger.keeps(self, slot: u32, block: Chunk) -> Bool {
  @owns(slot, block) or @claims(slot, block) > 0
}

pub spec fn Ledger.is_kept(self, block: Chunk) -> Bool {
  @entry(block).owner != nobody or any slot: u32 { @claims(slot, block) > 0 }
}

// A block is live for just as long as someone keeps it.
pub spec fn Ledger.has_just_kept_blocks(self) -> Bool {
  opaque

  every block: Chunk { @has(block) == @is_kept(block) }
}

// The changes that can be made to it.

pub spec fn Ledger.with_block(self, block: Chunk, entry: Entry) -> Ledger {
  Ledger { ..self, blocks: @blocks.with_entry(block, entry) }
}

pub spec fn Ledger.disowned(self, block: Chunk) -> Ledger {
  @with_block(block, Entry { ..@entry(block), owner: nobody })
}

pub spec fn Ledger.frozen(self, block: Chunk) -> Ledger {
  @with_block(block, Entry { ..@entry(block), is_frozen: true })
}

pub spec fn Ledger.trimmed(self, block: Chunk, size: u32) -> Ledger {
  @with_block(block, Entry { ..@entry(block), size })
}

pub spec fn Ledger.with_claims(self, slot: u32, block: Chunk, count: u32) -> Ledger {
  Ledger { ..self, counts: @counts.with_entry((block, slot), count) }
}

pub spec fn Ledger.without_claims(self, slot: u32, block: Chunk) -> Ledger {
  Ledger { ..self, counts: @counts.without((block, slot)) }
}

// Ends a block if nobody keeps it any longer.
pub spec fn Ledger.settled(self, block: Chunk) -> Ledger {
  if @is_kept(block) { self } else { Ledger { ..self, blocks: @blocks.without(block) } }
}

// Costs. These are README.md's figures, and share nothing with the code that they check.

pub spec fn cost_of_size(size: Int) -> Int { 32 + (size + 15) / 16 * 16 }

pub spec fn Ledger.cost(self, block: Chunk) -> Int {
  if @has(block) { cost_of_size(@entry(block).size) } else { 0 }
}

// What one block adds to a component's charge.
pub spec fn Ledger.charge_for(self, slot: u32, block: Chunk) -> Int {
  (if @keeps(slot, block) { @cost(block) } else { 0 })
    + if @claims(slot, block) > 0 { 32 } else { 0 }
}

pub spec fn Ledger.charge(self, slot: u32) -> Int {
  opaque

  claim result >= 0

  all_positions().sum(block => @charge_for(slot, block))
}

// The bytes that all the blocks and claim records take up.
pub spec fn Ledger.footprint(self) -> Int { @block_bytes() + 32 * @counts.size() }

pub spec fn Ledger.block_bytes(self) -> Int {
  opaque

  all_positions().sum(block => @cost(block))
}

// The number of blocks that a component owns, plus the number that it has claims on.
pub spec fn Ledger.holdings(self, slot: u32) -> Int {
  opaque

  claim result >= 0

  all_positions().sum(block => @holdings_in(slot, block))
}

pub spec fn Ledger.holdings_in(self, slot: u32, block: Chunk) -> Int {
  (if @owns(slot, block) { 1 } else { 0 }) + if @claims(slot, block) > 0 { 1 } else { 0 }
}

spec fn all_positions() -> [Chunk] {
  opaque

  claim result.size == 1 << 32 and every index, block in result { block == index }

  range_list(0, 1 << 32).map(position => u32.wrap(position))
}

// Addresses.

// An empty block is found by its start.
pub spec fn Ledger.spans(self, block: Chunk, position: Int) -> Bool {
  offset = position - 32 - block
  @has(block) and (offset == 0 or 0 <= offset < @entry(block).size)
}

pub spec fn Ledger.leads_to(self, target: Address, block: Chunk) -> Bool {
  @spans(block, target.position)
    and target.serial == @entry(block).serial
    and target.heap_secret == @heap_secret
}

// Returns nil if the address isn't in a live block.
pub spec fn Ledger.block_at(self, target: Address) -> Chunk {
  opaque

  claim result == nil or @leads_to(target, result)
  claim if @is_apart() {
    every block: Chunk {
      if @leads_to(target, block) { result == block }
    }
  }

  all_positions().first_where(block => @leads_to(target, block)) else nil
}

// The first position that a live address reaches, and the one just past its last.

pub spec fn Ledger.reach_start(self, target: Address) -> Int {
  @block_at(target) + 32 + min(target.low_limit, @entry(@block_at(target)).size)
}

pub spec fn Ledger.reach_end(self, target: Address) -> Int {
  @block_at(target) + 32 + min(target.high_limit, @entry(@block_at(target)).size)
}

// No two blocks overlap.
pub spec fn Ledger.is_apart(self) -> Bool {
  opaque

  not @has(nil) and every a: Chunk {
    every b: Chunk {
      if @has(a) and @has(b) and a < b { a + @cost(a) <= b }
    }
  }
}

// Comparing two ledgers.

pub spec fn Ledger.differs_only_at(self, before: Ledger, changed: Chunk) -> Bool {
  every block: Chunk {
    block == changed
      or (@blocks.get(block) == before.blocks.get(block)
        and every slot: u32 { @claims(slot, block) == before.claims(slot, block) })
  }
}

// A change to one block changes each total by just that block's part of it.
pub proof fn totals_follow(before: Ledger, after: Ledger, changed: Chunk) {
  require after.differs_only_at(before, changed)
  claim after.block_bytes() - after.cost(changed) == before.block_bytes() - before.cost(changed)
  claim every slot: u32 {
    after.charge(slot) - after.charge_for(slot, changed)
      == before.charge(slot) - before.charge_for(slot, changed)
  } by {
    sum_differs_at(
      all_positions(),
      changed,
      block => before.charge_for(slot, block),
      block => after.charge_for(slot, block),
    )
  }

  claim every slot: u32 {
    after.holdings(slot) - after.holdings_in(slot, changed)
      == before.holdings(slot) - before.holdings_in(slot, changed)
  } by {
    sum_differs_at(
      all_positions(),
      changed,
      block => before.holdings_in(slot, block),
      block => after.holdings_in(slot, block),
    )
  }

  sum_differs_at(all_positions(), changed, block => before.cost(block), block => after.cost(block))
}

pub proof fn empty_takes_no_room(heap_secret: Int) {
  claim Ledger.empty(heap_secret).footprint() == 0
}

// To see that just the kept blocks are live, it's enough to look at the one that changed.
pub proof fn liveness_follows(before: Ledger, after: Ledger, changed: Chunk) {
  require before.has_just_kept_blocks() and after.differs_only_at(before, changed)
  require after.has(changed) == after.is_kept(changed)
  claim after.has_just_kept_blocks()
}

// The other components hold just what they did, and are charged the same for it.
pub spec fn Ledger.spares_others(self, before: Ledger, actor: u32) -> Bool {
  every slot: u32 {
    slot == actor
      or (@charge(slot) == before.charge(slot) and every block: Chunk {
        @owns(slot, block) == before.owns(slot, block)
          and @claims(slot, block) == before.claims(slot, block)
      })
  }
}

// Each block was already live, with the same size and addresses, and none has frozen or thawed.
pub spec fn Ledger.has_no_new_block(self, before: Ledger) -> Bool {
  @heap_secret == before.heap_secret and every block: Chunk {
    if @has(block) {
      before.has(block)
        and @entry(block).size == before.entry(block).size
        and @entry(block).serial == before.entry(block).serial
        and @entry(block).is_frozen == before.entry(block).is_frozen
    }
  }
}

pub proof fn adding(before: Ledger, block: Chunk, entry: Entry) {
  spec after = before.with_block(block, entry)

  require before.has_just_kept_blocks() and not before.has(block) and entry.owner != nobody

  claim after.spares_others(before, entry.owner) and after.differs_only_at(before, block)
  claim after.charge(entry.owner) == before.charge(entry.owner) + cost_of_size(entry.size)
  claim every slot: u32 { after.claims(slot, block) == 0 }

  totals_follow(before, after, block)
}

pub proof fn disowning(before: Ledger, slot: u32, block: Chunk) {
  spec after = before.disowned(block).settled(block)

  require before.owns(slot, block)

  claim after.spares_others(before, slot)
    and after.has_no_new_block(before)
    and after.differs_only_at(before, block)
  claim after.holdings(slot) == before.holdings(slot) - 1
  claim after.charge(slot)
    == before.charge(slot) - if before.claims(slot, block) > 0 { 0 } else { before.cost(block) }

  totals_follow(before, after, block)
}

pub proof fn unclaiming(before: Ledger, slot: u32, block: Chunk) {
  spec after = before.without_claims(slot, block).settled(block)

  require before.claims(slot, block) > 0

  claim after.spares_others(before, slot)
    and after.has_no_new_block(before)
    and after.differs_only_at(before, block)
  claim after.holdings(slot) == before.holdings(slot) - 1
  claim after.charge(slot)
    == before.charge(slot) - 32 - if before.owns(slot, block) { 0 } else { before.cost(block) }

  totals_follow(before, after, block)
}

// A trim leaves each address leading where it did, unless its position was cut off.
pub proof fn trimming(before: Ledger, block: Chunk, size: u32) {
  spec after = before.trimmed(block, size)

  require before.is_apart() and after.is_apart()
  require before.has(block) and size <= before.entry(block).size

  claim every target: Address {
    is_cut_off = before.block_at(target) == block and not after.spans(block, target.position)
    after.block_at(target) == if is_cut_off { nil } else { before.block_at(target) }
  }
}

// The others also hold the same by way of every address.
pub proof fn addresses_follow(before: Ledger, after: Ledger, actor: u32) {
  require before.is_apart()
    and after.is_apart()
    and before.has_just_kept_blocks()
    and after.has_just_kept_blocks()
  require after.spares_others(before, actor) and after.has_no_new_block(before)
  claim every target: Address {
    every slot: u32 {
      slot == actor
        or (after.owns(slot, after.block_at(target)) == before.owns(slot, before.block_at(target))
          and after.claims(slot, after.block_at(target))
            == before.claims(slot, before.block_at(target)))
    }
  }
}

// If no block is new, an address leads where it did, or nowhere if its block has gone.
pub proof fn same_block_or_none(before: Ledger, after: Ledger, target: Address) {
  spec block = before.block_at(target)

  require before.is_apart() and after.is_apart() and after.has_just_kept_blocks()
  require after.has_no_new_block(before)

  claim after.block_at(target) == if after.has(block) { block } else { nil }
  claim every slot: u32 {
    after.owns(slot, after.block_at(target)) == after.owns(slot, block)
      and after.claims(slot, after.block_at(target)) == after.claims(slot, block)
  }
}
