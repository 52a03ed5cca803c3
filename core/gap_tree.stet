// Finds the first free gap of each size, or a gap that's large enough, in a number of steps that
// doesn't depend on how many gaps there are.
//
// Each size class has a digital search tree, with one gap for each size that it has any of. A
// search goes left or right by each of the bits in which the class's sizes differ, from the highest
// down. So a tree never needs balancing, and every size on a gap's left is smaller than every size
// on its right. The gap's own size may be any that leads to it. Below 1 KiB a tree is just its
// root.

import ./class_set { ClassSet }
import ./memory { Chunk, Field, Memory, nil, size_in, tag }
import ./size_class { Height, SizeClass, class_count, class_of, height_of }

// Only a gap above height 0 has these, so the smallest gaps needn't have room for them.
pub const left: Field = 12
pub const right: Field = 16

pub type GapTrees {
  pub readonly roots: [Chunk; class_count] = [nil; class_count],
  pub readonly classes_with_gaps: ClassSet = ClassSet.empty(),
}

// A place in a class's tree, with the gap that's there or nil, and the field of the parent that
// points to it. A root has no parent. The sizes that lead to the place differ in just the last
// `height` bits of their numbers of granules.
type Link { class: SizeClass, height: Height, parent: Chunk, field: Field, gap: Chunk }

pub fn GapTrees.empty() -> GapTrees { GapTrees {} }

// Returns a gap of at least this size, or none if there isn't one.
pub inline fn GapTrees.find(self, memory: Memory, size: u32) -> Chunk? {
  // The largest gap of a class is somewhere on the path that keeps to the right.
  var link = @root(size)
  while link.gap != nil {
    if size_of(memory, link.gap) >= size { return link.gap }
    if link.height == 0 { break }
    link = link.last_child(memory)
  }

  @roots[try @classes_with_gaps.first_above(link.class)]
}

// Makes a gap the first of its size, and returns the one that was, or nil.
pub inline fn GapTrees.put(edit self, edit memory: Memory, gap: Chunk, size: u32) -> Chunk {
  link = @search(memory, size)
  @replace(edit memory, link, gap)
  link.gap
}

// Takes out the gap of this size. Any leaf below it can take its place, since their sizes agree on
// the bits that led there.
pub inline fn GapTrees.remove(edit self, edit memory: Memory, size: u32) {
  link = @search(memory, size)
  leaf = link.find_leaf(memory)
  @point(edit memory, leaf, nil)
  if leaf.gap != link.gap { @replace(edit memory, link, leaf.gap) }
}

// Returns the link to the gap of this size, or to where one would go.
inline fn GapTrees.search(self, memory: Memory, size: u32) -> Link {
  var link = @root(size)
  while link.height > 0 and link.gap != nil and size_of(memory, link.gap) != size {
    link = link.child(memory, if (size >> (link.height + 3)) % 2 == 0 { left } else { right })
  }

  link
}

// Returns the link to a leaf at or below this link's gap.
inline fn Link.find_leaf(self, memory: Memory) -> Link {
  var link = self
  while link.height > 0 {
    lower = link.last_child(memory)
    if lower.gap == nil { break }
    link = lower
  }

  link
}

// Puts a gap in a link's place, over the same children.
inline fn GapTrees.replace(edit self, edit memory: Memory, link: Link, gap: Chunk) {
  if link.height > 0 {
    memory.set(gap, left, if link.gap == nil { nil } else { memory.get(link.gap, left) })
    memory.set(gap, right, if link.gap == nil { nil } else { memory.get(link.gap, right) })
  }

  @point(edit memory, link, gap)
}

inline fn GapTrees.point(edit self, edit memory: Memory, link: Link, gap: Chunk) {
  if link.parent != nil {
    memory.set(link.parent, link.field, gap)
    return
  }

  @roots[link.class] = gap
  if gap == nil {
    @classes_with_gaps.remove(link.class)
  } else {
    @classes_with_gaps.add(link.class)
  }
}

inline fn GapTrees.root(self, size: u32) -> Link {
  class = class_of(size)
  Link { class, height: height_of(size), parent: nil, field: left, gap: @roots[class] }
}

inline fn Link.child(self, memory: Memory, field: Field) -> Link {
  Link { class: @class, height: @height - 1, parent: @gap, field, gap: memory.get(@gap, field) }
}

// Leads to the right child if there is one, and otherwise to the left.
inline fn Link.last_child(self, memory: Memory) -> Link {
  @child(memory, if memory.get(@gap, right) == nil { left } else { right })
}

inline fn size_of(memory: Memory, gap: Chunk) -> u32 { size_in(memory.get(gap, tag)) }
