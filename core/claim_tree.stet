// The claim records on one block, as a digital search tree. A search goes left or right by each bit
// of the claimant's slot in turn, so it never needs balancing, and it's no deeper than a slot has
// bits. With a plain list, one component's calls would be slowed by every other claimant.
//
// A component's slot is usually a small number, so a search takes the bits from the lowest up, and
// counts its depth from the root. That leaves the records in no order, which is why the gaps have
// a different tree, in gap_tree.stet.
//
// `trees` describes every block's tree, and exists only in proofs.

part proofs/claim_tree

import ./holdings { holder }
import ./memory { Chunk, Field, header_size, nil }
import ./models/claim_forest { ClaimForest, Key, max_depth, place }
import ./models/layout { Layout, Words }
import ./region { Region }

// The field of a block's header that has the root.
const root: Field = 20

const left: Field = 24
const right: Field = 28

// The field that points to a record, or that would if there were one.
pub type RecordLink { parent: Chunk, field: Field }

pub inline fn RecordLink.record(self, region: Region, trees: ProofOnly<ClaimForest>) -> Chunk {
  proved require are_in(trees, region) and @is_in(trees)
  claim result == @target(trees)

  region.get(@parent, @field)
}

// Gives a new block an empty tree.
pub inline fn plant(edit region: Region, edit trees: ProofOnly<ClaimForest>, block: Chunk) {
  proved require are_in(trees, region) and region.reserved(block) >= header_size
  proved require not trees.has(block) and not trees.blocks.has(block)
  claim are_in(trees, region) and identical(trees, (old trees).with_block(block))
  claim changed_only_links(old region, region, trees, nil)

  region.set(block, root, nil)
  trees = proof_only(trees.with_block(block))
}

pub inline fn is_empty(region: Region, trees: ProofOnly<ClaimForest>, block: Chunk) -> Bool {
  proved require are_in(trees, region) and trees.blocks.has(block)
  claim result == every slot: u32 { trees.record_of(block, slot) == nil }
  claim if result { are_in(trees.without_block(block), region) }

  record = region.get(block, root)
  prove record == nil or trees.record_of(block, trees.key(record).slot) != nil
  prove every slot: u32 { trees.record_of(block, slot) == nil or record != nil } by {
    claim_forest.has_record_at_each_depth(
      trees,
      block,
      slot,
      0,
      trees.depth(trees.record_of(block, slot)),
    )
  }

  record == nil
}

// Says whether any component but this one has a record on the block.
pub inline fn has_another(
  region: Region,
  trees: ProofOnly<ClaimForest>,
  block: Chunk,
  slot: u32,
) -> Bool {
  proved require are_in(trees, region) and trees.blocks.has(block)
  claim result == any other: u32 { other != slot and trees.record_of(block, other) != nil }

  if is_empty(region, trees, block) { return false }
  record = region.get(block, root)
  proof claim_forest.root_is_alone_just_if_leaf(trees, block)
  region.get(record, holder) != slot
    or region.get(record, left) != nil
    or region.get(record, right) != nil
}

// The link's record is nil if this component has no claim. Any change to the tree spoils the link.
pub inline fn link_for_slot(
  region: Region,
  trees: ProofOnly<ClaimForest>,
  block: Chunk,
  slot: u32,
) -> RecordLink {
  proved require are_in(trees, region) and trees.blocks.has(block)
  claim result.is_for(trees, block, slot)

  spec wanted = trees.record_of(block, slot)
  var link = RecordLink { parent: block, field: root }, path = slot
  loop {
    spec depth = link.depth(trees)

    invariant link.is_toward(trees, block, slot) and path == Int(slot) >> depth
    invariant wanted == nil or trees.depth(wanted) >= depth
    decreases max_depth - depth

    record = link.record(region, trees)
    proof if wanted != nil {
      claim_forest.has_record_at_each_depth(trees, block, slot, depth, trees.depth(wanted))
    }

    if record == nil or region.get(record, holder) == slot { return link }

    proof {
      claim_forest.a_place_has_one_depth(slot, depth, trees.key(record).slot, trees.depth(record))
      if depth == max_depth {
        claim_forest.a_path_names_its_slot(slot, trees.key(record).slot, depth)
      }
    }

    link = RecordLink { parent: record, field: if (path & 1) == 0 { left } else { right } }
    path >>= 1
  }
}

// Puts a record where a search for its holder found none.
pub inline fn insert(
  edit region: Region,
  edit trees: ProofOnly<ClaimForest>,
  link: RecordLink,
  record: Chunk,
) {
  spec key = Key { block: link.block(old trees), slot: (old region).words().get(record, holder) }
  proved require are_in(trees, region) and link.is_for(trees, key.block, key.slot)
  proved require trees.record_of(key.block, key.slot) == nil
  proved require region.reserved(record) >= header_size
  proved require not trees.has(record) and not trees.blocks.has(record)
  claim are_in(trees, region) and changed_only_links(old region, region, old trees, record)
  claim identical(trees, (old trees).with_record(record, key, link.depth(old trees)))

  region.set(record, left, nil)
  region.set(record, right, nil)
  region.set(link.parent, link.field, record)
  proof insertion_is_stored(trees, region.layout(), (old region).words(), link, record, key)
  trees = proof_only(trees.with_record(record, key, link.depth(trees)))
}

// Takes out the record that a search found. Any leaf below it can take its place, since their slots
// agree on the bits that led there.
pub inline fn remove(edit region: Region, edit trees: ProofOnly<ClaimForest>, link: RecordLink) {
  spec removed = link.target(old trees)
  proved require are_in(trees, region) and link.is_in(trees) and removed != nil
  claim are_in(trees, region) and changed_only_links(old region, region, old trees, nil)
  claim trees.is_without(old trees, removed)

  record = link.record(region, trees)
  leaf_link = find_leaf(region, trees, link)
  leaf = leaf_link.record(region, trees)
  proof claim_forest.removal_keeps_shape(trees, record, leaf)
  proof removal_is_stored(trees, region.layout(), region.words(), link, leaf_link)
  region.set(leaf_link.parent, leaf_link.field, nil)
  if leaf != record {
    region.set(leaf, left, region.get(record, left))
    region.set(leaf, right, region.get(record, right))
    region.set(link.parent, link.field, leaf)
  }

  trees = proof_only(trees.without(record, leaf))
}

// Returns the link to a leaf at or below a link's record.
inline fn find_leaf(region: Region, trees: ProofOnly<ClaimForest>, top: RecordLink) -> RecordLink {
  proved require are_in(trees, region) and top.is_in(trees) and top.target(trees) != nil
  claim result.is_in(trees) and trees.is_under(result.target(trees), top.target(trees))
  claim trees.is_leaf(result.target(trees))

  spec record = top.target(trees)
  var link = top, leaf = top.record(region, trees)
  loop {
    invariant link.is_in(trees) and leaf == link.target(trees) and trees.is_under(leaf, record)
    decreases max_depth - trees.depth(leaf)

    field = if region.get(leaf, left) != nil { left } else { right }
    child = region.get(leaf, field)
    if child == nil { return link }

    proof {
      claim_forest.child_is_under(trees, leaf, child)
      claim_forest.places_agree_nearer_root(
        trees.key(child).slot,
        trees.key(leaf).slot,
        trees.depth(record),
        trees.depth(leaf),
      )
    }

    (link, leaf) = (RecordLink { parent: leaf, field }, child)
  }
}

// Returns all of a block's records, level by level.
pub fn records(region: Region, trees: ProofOnly<ClaimForest>, block: Chunk) -> List<Chunk> {
  proved require are_in(trees, region) and trees.blocks.has(block)
  claim every record in result { trees.has(record) and trees.key(record).block == block }
  claim every slot: u32 {
    trees.record_of(block, slot) == nil or result.has(trees.record_of(block, slot))
  }

  var found = List<Chunk>(), done = 0
  if region.get(block, root) != nil { found.push(region.get(block, root)) }
  while done < found.size {
    invariant 0 <= done <= found.size and has_children(trees, block, found, done)
    invariant every record in found { trees.has(record) and trees.key(record).block == block }

    record = found[done]
    if region.get(record, left) != nil { found.push(region.get(record, left)) }
    if region.get(record, right) != nil { found.push(region.get(record, right)) }
    done += 1
  }

  prove every slot: u32 {
    trees.record_of(block, slot) == nil or found.has(trees.record_of(block, slot))
  } by {
    has_whole_tree(trees, block, found, slot, trees.depth(trees.record_of(block, slot)))
  }

  found
}

// The rest of this file is the vocabulary of the claims above.

pub spec fn are_in(trees: ClaimForest, region: Region) -> Bool {
  region.is_sound() and trees.is_sound() and are_stored(trees, region.layout(), region.words())
}

// The headers have the links of just these trees.
spec fn are_stored(trees: ClaimForest, layout: Layout, words: Words) -> Bool {
  opaque

  (every block: Chunk {
    if trees.blocks.has(block) {
      layout.reserved(block) >= header_size and words.get(block, root) == trees.at(block, 1)
    }
  })
    and every record: Chunk {
      if trees.has(record) {
        key = trees.key(record)
        layout.reserved(record) >= header_size
          and words.get(record, holder) == key.slot
          and words.get(record, left) == trees.at(key.block, 2 * trees.place_of(record))
          and words.get(record, right) == trees.at(key.block, 2 * trees.place_of(record) + 1)
      }
    }
}

pub spec fn RecordLink.is_in(self, trees: ClaimForest) -> Bool {
  if @field == root { trees.blocks.has(@parent) } else { @field > root and trees.has(@parent) }
}

pub spec fn RecordLink.block(self, trees: ClaimForest) -> Chunk {
  if @field == root { @parent } else { trees.key(@parent).block }
}

pub spec fn RecordLink.depth(self, trees: ClaimForest) -> Int {
  if @field == root { 0 } else { trees.depth(@parent) + 1 }
}

spec fn RecordLink.place(self, trees: ClaimForest) -> Int {
  if @field == root {
    1
  } else {
    2 * trees.place_of(@parent) + if @field == left { 0 } else { 1 }
  }
}

pub spec fn RecordLink.target(self, trees: ClaimForest) -> Chunk {
  trees.at(@block(trees), @place(trees))
}

// A search for this slot passes through the link.
spec fn RecordLink.is_toward(self, trees: ClaimForest, block: Chunk, slot: u32) -> Bool {
  @is_in(trees)
    and @block(trees) == block
    and @depth(trees) <= max_depth
    and @place(trees) == place(slot, @depth(trees))
}

// A search for this slot ends at the link.
pub spec fn RecordLink.is_for(self, trees: ClaimForest, block: Chunk, slot: u32) -> Bool {
  @is_toward(trees, block, slot) and @target(trees) == trees.record_of(block, slot)
}

// Nothing has changed but the links of the trees, and those of `added`.
pub spec fn changed_only_links(
  before: Region,
  after: Region,
  trees: ClaimForest,
  added: Chunk,
) -> Bool {
  after.has_chunks_of(before)
    and after.memory.has_payloads_of(before.memory)
    and every chunk: Chunk {
      every field: Field {
        is_link = if field == root {
          trees.blocks.has(chunk)
        } else {
          field > root and (trees.has(chunk) or chunk == added)
        }

        is_link or after.words().get(chunk, field) == before.words().get(chunk, field)
      }
    }
}

// A change has left the trees' own fields alone.
pub spec fn are_spared(trees: ClaimForest, before: Region, after: Region) -> Bool {
  every chunk: Chunk {
    (was, now) = (before.words(), after.words())
    (not trees.blocks.has(chunk)
        or (after.reserved(chunk) >= header_size and now.get(chunk, root) == was.get(chunk, root)))
      and (not trees.has(chunk)
        or (after.reserved(chunk) == before.reserved(chunk)
          and now.get(chunk, holder) == was.get(chunk, holder)
          and now.get(chunk, left) == was.get(chunk, left)
          and now.get(chunk, right) == was.get(chunk, right)))
  }
}

pub proof fn stay_in(trees: ClaimForest, before: Region, after: Region) {
  require are_in(trees, before) and after.is_sound() and are_spared(trees, before, after)
  claim are_in(trees, after)
}
