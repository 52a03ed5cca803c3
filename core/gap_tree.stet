// Finds the first free gap of each size, or a gap that's large enough, in a number of steps that
// doesn't depend on how many gaps there are.
//
// Each size class has a digital search tree, with one gap for each size that it has any of. A
// search goes left or right by each of the bits in which the class's sizes differ, from the highest
// down. So a tree never needs balancing, and every size on a gap's left is smaller than every size
// on its right. The gap's own size may be any that leads to it. Below 1 KiB a tree is just its
// root. A place's height is the number of bits that are left, so it falls as a search goes down.
//
// It's that order which finds a gap that's large enough. The trees in claim_tree.stet have none,
// since they're only asked for an exact key.

part proofs/gap_tree

import ./class_set { ClassSet }
import ./memory { Chunk, Field, Memory, nil, size_from_tag, tag }
import ./models/gap_forest { GapForest }
import ./models/layout { Layout, Words }
import ./size_class {
  Height, SizeClass, class_count, class_height, class_number, class_of, granule, height_of, prefix,
}

// Only a gap above height 0 has these, so the smallest gaps needn't have room for them.
pub const left: Field = 12
pub const right: Field = 16

pub type GapTrees {
  pub readonly roots: [Chunk; class_count] = [nil; class_count],
  pub readonly classes_with_gaps: ClassSet = ClassSet.empty(),
  pub readonly forest: ProofOnly<GapForest> = proof_only(GapForest.empty()),
}

// A place in a class's tree, with the gap that's there or nil, and the field of the parent that
// points to it. A root has no parent. The sizes that lead to the place differ in just the last
// `height` bits of their numbers of granules.
type GapLink { class: SizeClass, height: Height, parent: Chunk, field: Field, gap: Chunk }

pub fn GapTrees.empty() -> GapTrees {
  claim identical(result.forest, GapForest.empty()) and result.is_sound()

  GapTrees {}
}

// Returns a gap of at least this size, or none if there isn't one.
pub inline fn GapTrees.find(self, memory: Memory, size: u32) -> Chunk? {
  proved require @are_in(memory) and size > 0
  claim if result is some(gap) {
    @forest.size(gap) >= size
  } else {
    every gap: Chunk { @forest.size(gap) < size }
  }

  var link = @root(size)

  prove @leads_to_a_fit(link.gap, size) by {
    // Every gap of the class is under its root.
    root_leads_to_a_fit(self, size)
  }

  // The largest gap of a class is somewhere on the path that keeps to the right.
  while link.gap != nil {
    // The search stays in the size's own class.
    invariant link.is_in(@forest) and link.class == class_number(size)

    // No step gives up the last gap that fits.
    invariant @leads_to_a_fit(link.gap, size)
    decreases link.height

    if size_of(memory, link.gap) >= size { return link.gap }
    proof last_child_leads_to_a_fit(self, link.gap, size)
    if link.height == 0 { break }
    link = @last_child(memory, link)
  }

  proof only_higher_classes_fit(self, size)
  @roots[try @classes_with_gaps.first_above(link.class)]
}

// Makes a gap the first of its size, and returns the one that was, or nil.
pub inline fn GapTrees.put(edit self, edit memory: Memory, gap: Chunk, size: u32) -> Chunk {
  proved require @are_in(memory) and not @forest.has(gap)
  proved require gap != nil and memory.layout.gaps.has(gap) and memory.layout.size(gap) == size
  claim @are_in(memory) and changed_only_children(old memory, memory)
  claim result == (old @forest).first(size) and @forest.first(size) == gap
  claim @forest.differs_only_at(old @forest, size)

  link = @link_for_size(memory, size)
  @replace(edit memory, link, gap)
  link.gap
}

// Takes out the gap of this size. Any leaf below it can take its place, since their sizes agree on
// the bits that led there.
pub inline fn GapTrees.remove(edit self, edit memory: Memory, size: u32) {
  proved require @are_in(memory) and @forest.first(size) != nil
  claim @are_in(memory) and changed_only_children(old memory, memory)
  claim @forest.first(size) == nil and @forest.differs_only_at(old @forest, size)

  link = @link_for_size(memory, size)
  leaf = @find_leaf(memory, link)
  @cut(edit memory, leaf)
  if leaf.gap != link.gap { @replace(edit memory, link, leaf.gap) }
}

// Returns the link to the gap of this size, or to where one would go.
inline fn GapTrees.link_for_size(self, memory: Memory, size: u32) -> GapLink {
  proved require @are_in(memory) and size % granule == 0
  claim result.is_toward(@forest, size) and result.gap == @forest.first(size)

  spec wanted = @forest.first(size)
  var link = @root(size)
  while link.height > 0 and link.gap != nil and size_of(memory, link.gap) != size {
    invariant link.is_toward(@forest, size)
    invariant wanted == nil or @forest.height(wanted) <= link.height
    decreases link.height

    proof size_class.a_prefix_halves(size, link.height - 1)
    prove prefix(size, link.height - 1) == size >> (link.height + 3)
    link = @child(memory, link, if (size >> (link.height + 3)) % 2 == 0 { left } else { right })
  }

  proof if wanted != nil {
    gap_forest.has_gap_at_each_height(@forest, wanted, link.height)
  }

  link
}

// Returns the link to a leaf at or below a link's gap.
inline fn GapTrees.find_leaf(self, memory: Memory, top: GapLink) -> GapLink {
  proved require @are_in(memory) and top.is_in(@forest) and top.gap != nil
  claim result.is_in(@forest) and @forest.is_under(result.gap, top.gap)
  claim @forest.last_child(result.gap) == nil

  var link = top
  while link.height > 0 {
    // So the leaf that it ends at can take the top's place.
    invariant link.is_in(@forest) and @forest.is_under(link.gap, top.gap)
    decreases link.height

    lower = @last_child(memory, link)
    if lower.gap == nil { break }
    proof gap_forest.last_child_stays_under(@forest, link.gap, top.gap)
    link = lower
  }

  link
}

// Puts a gap in a link's place, over the same children.
inline fn GapTrees.replace(edit self, edit memory: Memory, link: GapLink, gap: Chunk) {
  spec size = (old memory).layout.size(gap)
  proved require @are_in(memory) and link.is_toward(@forest, size)
  proved require gap != nil and memory.layout.gaps.has(gap) and not @forest.has(gap)
  proved require @forest.first(size) == nil or @forest.first(size) == link.gap
  claim @are_in(memory) and changed_only_children(old memory, memory)
  claim identical(@forest, (old @forest).with_gap(gap, size, link.height))

  proof replacement_is_stored(@forest, memory.layout, memory.words, link, gap)
  if link.height > 0 {
    memory.set(gap, left, if link.gap == nil { nil } else { memory.get(link.gap, left) })
    memory.set(gap, right, if link.gap == nil { nil } else { memory.get(link.gap, right) })
  }

  @point(edit memory, link, gap)
  @forest = proof_only(@forest.with_gap(gap, size, link.height))
  proof roots_follow(old self, self, link, gap)
}

inline fn GapTrees.cut(edit self, edit memory: Memory, leaf: GapLink) {
  proved require @are_in(memory) and leaf.is_in(@forest)
  proved require leaf.gap != nil and @forest.last_child(leaf.gap) == nil
  claim @are_in(memory) and changed_only_children(old memory, memory)
  claim identical(@forest, (old @forest).without_leaf(leaf.gap))

  proof cut_is_stored(@forest, memory.layout, memory.words, leaf)
  @point(edit memory, leaf, nil)
  @forest = proof_only(@forest.without_leaf(leaf.gap))
  proof roots_follow(old self, self, leaf, nil)
}

inline fn GapTrees.point(edit self, edit memory: Memory, link: GapLink, gap: Chunk) {
  proved require memory.is_sound()
  proved require link.parent == nil or memory.layout.has_field(link.parent, link.field)
  claim memory.is_sound() and identical(memory.layout, (old memory).layout)
  claim identical(memory.words, link.pointed((old memory).words, gap))
  claim memory.has_payloads_of(old memory)
  claim @has_roots_of(old self, link, gap) and identical(@forest, old @forest)

  if link.parent != nil {
    memory.set(link.parent, link.field, gap)
    return
  }

  @roots[link.class] = gap
  if gap == nil {
    @classes_with_gaps.remove(link.class)
  } else {
    @classes_with_gaps.add(link.class)
  }
}

inline fn GapTrees.root(self, size: u32) -> GapLink {
  proved require @is_sound()
  claim result.is_toward(@forest, size) and result.height == class_height(size)
  claim result.class == class_number(size)

  class = class_of(size)
  GapLink { class, height: height_of(size), parent: nil, field: left, gap: @roots[class] }
}

inline fn GapTrees.child(self, memory: Memory, link: GapLink, field: Field) -> GapLink {
  proved require @are_in(memory) and link.is_in(@forest) and link.gap != nil and link.height > 0
  proved require field == left or field == right
  claim result.is_in(@forest)
  claim result
    == GapLink { ..link, height: link.height - 1, parent: link.gap, field, gap: result.gap }

  GapLink {
    ..link,
    height: link.height - 1,
    parent: link.gap,
    field,
    gap: memory.get(link.gap, field),
  }
}

// Leads to the right child if there is one, and otherwise to the left.
inline fn GapTrees.last_child(self, memory: Memory, link: GapLink) -> GapLink {
  proved require @are_in(memory) and link.is_in(@forest) and link.gap != nil and link.height > 0
  claim result.is_in(@forest) and result.gap == @forest.last_child(link.gap)
  claim result.class == link.class and result.height == link.height - 1

  @child(memory, link, if memory.get(link.gap, right) == nil { left } else { right })
}

inline fn size_of(memory: Memory, gap: Chunk) -> u32 {
  proved require memory.is_sound() and memory.layout.gaps.has(gap)
  claim result == memory.words.get(gap, tag) / granule * granule

  size_from_tag(memory.get(gap, tag))
}

// The rest of this file is the vocabulary of the claims above.

pub spec fn GapTrees.are_in(self, memory: Memory) -> Bool {
  @is_sound()
    and memory.is_sound()
    and have_sizes(memory.layout, memory.words)
    and are_stored(@forest, memory.layout, memory.words)
}

pub spec fn GapTrees.is_sound(self) -> Bool {
  @forest.is_sound() and are_roots(@roots, @classes_with_gaps, @forest)
}

spec fn are_roots(roots: [Chunk; class_count], classes: ClassSet, forest: GapForest) -> Bool {
  opaque

  every class: SizeClass {
    roots[class] == forest.at(root_height(class), class - 32 * root_height(class))
      and classes.has(class) == (roots[class] != nil)
  }
}

spec fn root_height(class: Int) -> Int { max(class / 32 - 1, 0) }

// Each gap's tag has its size.
pub spec fn have_sizes(layout: Layout, words: Words) -> Bool {
  opaque

  every gap: Chunk {
    if layout.gaps.has(gap) { words.get(gap, tag) / granule * granule == layout.size(gap) }
  }
}

// The gaps have the links of just these trees.
pub spec fn are_stored(forest: GapForest, layout: Layout, words: Words) -> Bool {
  opaque

  every gap: Chunk {
    if forest.has(gap) {
      layout.gaps.has(gap)
        and layout.size(gap) == forest.size(gap)
        and (forest.height(gap) == 0
          or (words.get(gap, left) == forest.child(gap, 0)
            and words.get(gap, right) == forest.child(gap, 1)))
    }
  }
}

spec fn GapLink.prefix(self, forest: GapForest) -> Int {
  if @parent == nil { return @class - 32 * @height }
  2 * forest.prefix_of(@parent) + if @field == left { 0 } else { 1 }
}

spec fn GapLink.is_in(self, forest: GapForest) -> Bool {
  @gap == forest.at(@height, @prefix(forest))
    and if @parent == nil {
      @height == root_height(@class)
    } else {
      forest.has(@parent)
        and forest.height(@parent) == @height + 1
        and (@field == left or @field == right)
    }
}

// A search for this size passes through the link.
spec fn GapLink.is_toward(self, forest: GapForest, size: u32) -> Bool {
  @is_in(forest) and @prefix(forest) == prefix(size, @height)
}

// The headers, once the link points to this gap.
spec fn GapLink.pointed(self, words: Words, gap: Chunk) -> Words {
  if @parent == nil { words } else { words.set(@parent, @field, gap) }
}

// It has the same roots, but that the link points to this gap.
spec fn GapTrees.has_roots_of(self, before: GapTrees, link: GapLink, gap: Chunk) -> Bool {
  every class: SizeClass {
    if link.parent == nil and class == link.class {
      @roots[class] == gap and @classes_with_gaps.has(class) == (gap != nil)
    } else {
      @roots[class] == before.roots[class]
        and @classes_with_gaps.has(class) == before.classes_with_gaps.has(class)
    }
  }
}

// If the size's own class has a gap that fits, then `top` does, or that gap is under it.
spec fn GapTrees.leads_to_a_fit(self, top: Chunk, size: u32) -> Bool {
  every gap: Chunk {
    if @forest.size(gap) >= size and class_number(@forest.size(gap)) == class_number(size) {
      @forest.size(top) >= size or @forest.is_under(gap, top)
    }
  }
}

// Nothing has changed but the links from gaps to their children.
pub spec fn changed_only_children(before: Memory, after: Memory) -> Bool {
  identical(after.layout, before.layout) and after.has_payloads_of(before) and every chunk: Chunk {
    every field: Field {
      if field < left or not before.layout.gaps.has(chunk) {
        after.words.get(chunk, field) == before.words.get(chunk, field)
      }
    }
  }
}

// A change that leaves the gaps' tags and children alone doesn't disturb the trees.
pub proof fn stay_in(trees: GapTrees, before: Memory, after: Memory) {
  require trees.are_in(before) and after.is_sound()
  require every gap: Chunk {
    if after.layout.gaps.has(gap) or trees.forest.has(gap) {
      before.layout.gaps.has(gap)
        and after.layout.gaps.has(gap)
        and after.layout.size(gap) == before.layout.size(gap)
        and after.words.get(gap, tag) == before.words.get(gap, tag)
        and after.words.get(gap, left) == before.words.get(gap, left)
        and after.words.get(gap, right) == before.words.get(gap, right)
    }
  }

  claim trees.are_in(after)
}
