// What the proofs know about the shape of every block's claim tree. None of this exists in a build.
// The places in a tree are numbered as in a binary heap: the root is 1, and the places below `n`
// are `2 * n` and `2 * n + 1`.

import ../memory { Chunk, nil }

// A slot has 32 bits, so two slots part ways by this depth.
pub const max_depth = 32

pub type Depth = Int where 0 <= it <= max_depth

// The block that a record claims, and its claimant's slot.
pub data Key { block: Chunk, slot: u32 }

pub spec data ClaimForest {
  blocks: SpecSet<Chunk>,
  keys: SpecMap<Chunk, Key>,
  records: SpecMap<(Chunk, u32), Chunk>,
  depths: SpecMap<Chunk, Depth>,
  occupants: SpecMap<(Chunk, Int), Chunk>,
}

pub spec fn ClaimForest.empty() -> ClaimForest {
  ClaimForest {
    blocks: SpecSet(),
    keys: SpecMap(),
    records: SpecMap(),
    depths: SpecMap(),
    occupants: SpecMap(),
  }
}

pub spec fn ClaimForest.has(self, record: Chunk) -> Bool { @keys.has(record) }

pub spec fn ClaimForest.key(self, record: Chunk) -> Key {
  @keys.get(record) else Key { block: nil, slot: 0 }
}

pub spec fn ClaimForest.record_of(self, block: Chunk, slot: u32) -> Chunk {
  @records.get((block, slot)) else nil
}

pub spec fn ClaimForest.depth(self, record: Chunk) -> Depth { @depths.get(record) else 0 }

pub spec fn ClaimForest.place_of(self, record: Chunk) -> Int {
  place(@key(record).slot, @depth(record))
}

pub spec fn ClaimForest.at(self, block: Chunk, place_number: Int) -> Chunk {
  @occupants.get((block, place_number)) else nil
}

// Where a search for this slot is after `depth` steps.
pub spec fn place(slot: u32, depth: Depth) -> Int {
  opaque

  claim 1 << depth <= result < 2 << depth and result < 1 << 33

  if depth == 0 { 1 } else { 2 * place(slot, depth - 1) + (slot >> (depth - 1)) % 2 }
}

// The maps agree with each other, and each record but a root has a parent.
pub spec fn ClaimForest.is_sound(self) -> Bool {
  opaque

  (every record: Chunk {
    if @has(record) {
      key = @key(record)
      record != nil
        and @blocks.has(key.block)
        and not @blocks.has(record)
        and @record_of(key.block, key.slot) == record
        and @at(key.block, @place_of(record)) == record
        and (@place_of(record) == 1 or @at(key.block, @place_of(record) / 2) != nil)
    }
  })
    and every block: Chunk {
      (every slot: u32 {
        record = @record_of(block, slot)
        record == nil or (@has(record) and @key(record) == Key { block, slot })
      })
        and every number: Int {
          record = @at(block, number)
          record == nil
            or (@has(record) and @key(record).block == block and @place_of(record) == number)
        }
    }
}

pub spec fn ClaimForest.with_block(self, block: Chunk) -> ClaimForest {
  ClaimForest { ..self, blocks: @blocks.with_key(block) }
}

pub spec fn ClaimForest.without_block(self, block: Chunk) -> ClaimForest {
  ClaimForest { ..self, blocks: @blocks.without(block) }
}

pub spec fn ClaimForest.with_record(self, record: Chunk, key: Key, depth: Depth) -> ClaimForest {
  ClaimForest {
    ..self,
    keys: @keys.with_entry(record, key),
    records: @records.with_entry((key.block, key.slot), record),
    depths: @depths.with_entry(record, depth),
    occupants: @occupants.with_entry((key.block, place(key.slot, depth)), record),
  }
}

// Takes out a record, and moves a leaf into its place. The leaf may be the record itself.
pub spec fn ClaimForest.without(self, record: Chunk, leaf: Chunk) -> ClaimForest {
  key = @key(record)
  ClaimForest {
    ..self,
    keys: @keys.without(record),
    records: @records.without((key.block, key.slot)),
    depths: @depths.with_entry(leaf, @depth(record)),
    occupants: @occupants.with_entry((key.block, @place_of(record)), leaf)
      .without((key.block, @place_of(leaf))),
  }
}

// It has the same blocks and records but this one, though others may have moved.
pub spec fn ClaimForest.is_without(self, before: ClaimForest, record: Chunk) -> Bool {
  key = before.key(record)
  identical(@blocks, before.blocks)
    and identical(@keys, before.keys.without(record))
    and identical(@records, before.records.without((key.block, key.slot)))
}

// One record is the other, or is below it in the same tree.
pub spec fn ClaimForest.is_under(self, lower: Chunk, upper: Chunk) -> Bool {
  @has(lower)
    and @has(upper)
    and @key(lower).block == @key(upper).block
    and @depth(lower) >= @depth(upper)
    and place(@key(lower).slot, @depth(upper)) == @place_of(upper)
}

pub spec fn ClaimForest.is_leaf(self, record: Chunk) -> Bool {
  block = @key(record).block
  @at(block, 2 * @place_of(record)) == nil and @at(block, 2 * @place_of(record) + 1) == nil
}

pub proof fn removal_keeps_shape(forest: ClaimForest, record: Chunk, leaf: Chunk) {
  require forest.is_sound() and forest.is_under(leaf, record) and forest.is_leaf(leaf)
  claim forest.without(record, leaf).is_sound()
}

pub proof fn a_place_has_one_depth(a: u32, a_depth: Depth, b: u32, b_depth: Depth) {
  claim if place(a, a_depth) == place(b, b_depth) { a_depth == b_depth }

  if a_depth > 0 and b_depth > 0 { a_place_has_one_depth(a, a_depth - 1, b, b_depth - 1) }
}

// Two searches that are at the same place came the same way.
pub proof fn places_agree_nearer_root(a: u32, b: u32, shallow: Depth, deep: Depth) {
  require shallow <= deep and place(a, deep) == place(b, deep)
  claim place(a, shallow) == place(b, shallow)

  if shallow < deep { places_agree_nearer_root(a, b, shallow, deep - 1) }
}

// A place and the bits that are left make up the whole slot.
pub proof fn a_path_names_its_slot(a: u32, b: u32, depth: Depth) {
  require place(a, depth) == place(b, depth) and Int(a) >> depth == Int(b) >> depth
  claim a == b

  if depth > 0 { a_path_names_its_slot(a, b, depth - 1) }
}

// The way from the root to a record has no empty place.
pub proof fn has_record_at_each_depth(
  forest: ClaimForest,
  block: Chunk,
  slot: u32,
  shallow: Depth,
  deep: Depth,
) {
  require forest.is_sound() and shallow <= deep and forest.at(block, place(slot, deep)) != nil
  claim forest.at(block, place(slot, shallow)) != nil

  if shallow < deep {
    has_record_at_each_depth(forest, block, slot, shallow, deep - 1)
  }
}

// A child is one level below its parent, and its slot leads through the parent's place.
pub proof fn child_is_under(forest: ClaimForest, parent: Chunk, child: Chunk) {
  require forest.is_sound() and forest.has(parent) and forest.has(child)
  require forest.key(child).block == forest.key(parent).block
  require forest.place_of(child) / 2 == forest.place_of(parent)
  claim forest.depth(child) == forest.depth(parent) + 1 and forest.is_under(child, parent)
}

// A tree has no record but its root just when the root has no children.
pub proof fn root_is_alone_just_if_leaf(forest: ClaimForest, block: Chunk) {
  spec root = forest.at(block, 1)

  require forest.is_sound() and root != nil

  claim forest.is_leaf(root) == every slot: u32 {
    slot == forest.key(root).slot or forest.record_of(block, slot) == nil
  }

  prove every slot: u32 {
    if forest.is_leaf(root) and forest.record_of(block, slot) != nil {
      slot == forest.key(root).slot
    }
  } by {
    depth = forest.depth(forest.record_of(block, slot))
    if depth > 0 { has_record_at_each_depth(forest, block, slot, 1, depth) }
  }
}
