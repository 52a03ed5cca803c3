// The lemmas behind claim_tree.stet's claims.

part of claim_tree

proof fn insertion_is_stored(
  trees: ClaimForest,
  layout: Layout,
  words: Words,
  link: RecordLink,
  record: Chunk,
  key: Key,
) {
  require trees.is_sound() and are_stored(trees, layout, words)
  require link.is_for(trees, key.block, key.slot) and trees.record_of(key.block, key.slot) == nil
  require layout.reserved(record) >= header_size and words.get(record, holder) == key.slot
  require not trees.has(record) and not trees.blocks.has(record)

  spec grown = trees.with_record(record, key, link.depth(trees))
  claim grown.is_sound()
  claim are_stored(
    grown,
    layout,
    words.set(record, left, nil).set(record, right, nil).set(link.parent, link.field, record),
  )

  prove trees.at(key.block, 2 * link.place(trees)) == nil
  prove trees.at(key.block, 2 * link.place(trees) + 1) == nil
}

proof fn removal_is_stored(
  trees: ClaimForest,
  layout: Layout,
  words: Words,
  link: RecordLink,
  leaf_link: RecordLink,
) {
  spec record = link.target(trees)
  spec leaf = leaf_link.target(trees)
  spec cut = words.set(leaf_link.parent, leaf_link.field, nil)
  spec moved = cut
    .set(leaf, left, cut.get(record, left))
    .set(leaf, right, cut.get(record, right))
    .set(link.parent, link.field, leaf)

  require trees.is_sound() and are_stored(trees, layout, words)
  require link.is_in(trees) and leaf_link.is_in(trees)
  require trees.is_under(leaf, record) and trees.is_leaf(leaf)

  claim are_stored(trees.without(record, leaf), layout, if leaf == record { cut } else { moved })

  claim_forest.removal_keeps_shape(trees, leaf, leaf)
  cut_is_stored(trees, layout, words, leaf_link)
  if leaf != record {
    prove trees.depth(leaf) > trees.depth(record)
    prove link.parent != leaf
    move_is_stored(trees.without(leaf, leaf), trees.without(record, leaf), layout, cut, link, leaf)
  }
}

proof fn cut_is_stored(trees: ClaimForest, layout: Layout, words: Words, link: RecordLink) {
  spec leaf = link.target(trees)

  require trees.is_sound()
    and are_stored(trees, layout, words)
    and link.is_in(trees)
    and leaf != nil

  claim are_stored(trees.without(leaf, leaf), layout, words.set(link.parent, link.field, nil))
}

// `after` is `before` with a record from outside it in the place of the link's own.
proof fn move_is_stored(
  before: ClaimForest,
  after: ClaimForest,
  layout: Layout,
  words: Words,
  link: RecordLink,
  leaf: Chunk,
) {
  spec record = link.target(before)
  spec block = link.block(before)

  require before.is_sound()
    and are_stored(before, layout, words)
    and link.is_in(before)
    and record != nil
  require not before.has(leaf)
    and not before.blocks.has(leaf)
    and layout.reserved(leaf) >= header_size
  require after.key(leaf) == Key { block, slot: words.get(leaf, holder) }
    and after.place_of(leaf) == link.place(before)
  require identical(after.blocks, before.blocks)
  require every each: Chunk {
    if after.has(each) and each != leaf {
      each != record
        and before.has(each)
        and after.key(each) == before.key(each)
        and after.place_of(each) == before.place_of(each)
    }
  }

  require every each: Chunk {
    every number: Int {
      after.at(each, number)
        == if each == block and number == link.place(before) {
          leaf
        } else {
          before.at(each, number)
        }
    }
  }

  claim are_stored(
    after,
    layout,
    words
      .set(leaf, left, words.get(record, left))
      .set(leaf, right, words.get(record, right))
      .set(link.parent, link.field, leaf),
  )
}

// `found` has the root, and the children of its first `done` records.
spec fn has_children(trees: ClaimForest, block: Chunk, found: [Chunk], done: Int) -> Bool {
  has_place(trees, block, found, 1) and every index, record in found {
    if index < done {
      has_place(trees, block, found, 2 * trees.place_of(record))
        and has_place(trees, block, found, 2 * trees.place_of(record) + 1)
    }
  }
}

spec fn has_place(trees: ClaimForest, block: Chunk, found: [Chunk], number: Int) -> Bool {
  trees.at(block, number) == nil or found.has(trees.at(block, number))
}

proof fn has_whole_tree(
  trees: ClaimForest,
  block: Chunk,
  found: [Chunk],
  slot: u32,
  depth: claim_forest.Depth,
) {
  require trees.is_sound() and has_children(trees, block, found, found.size)
  claim has_place(trees, block, found, place(slot, depth))

  if depth > 0 { has_whole_tree(trees, block, found, slot, depth - 1) }
}
