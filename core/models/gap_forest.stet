// What the proofs know about the shape of every size class's tree of gaps. None of this exists in a
// build. A place is named by its height, and by the prefix of the sizes that lead to it. The places
// below prefix `p` have `2 * p` and `2 * p + 1`, and a root is one whose prefix is under 64.

import ../memory { Chunk, nil }
import ../size_class { Height, class_height, granule, prefix }

pub spec data GapForest {
  sizes: SpecMap<Chunk, u32>,
  firsts: SpecMap<u32, Chunk>,
  heights: SpecMap<Chunk, Height>,
  occupants: SpecMap<(Int, Int), Chunk>,
}

pub spec fn GapForest.empty() -> GapForest {
  GapForest { sizes: SpecMap(), firsts: SpecMap(), heights: SpecMap(), occupants: SpecMap() }
}

// This is 0 for a gap that's in no tree.
pub spec fn GapForest.size(self, gap: Chunk) -> u32 { @sizes.get(gap) else 0 }

pub spec fn GapForest.has(self, gap: Chunk) -> Bool { @size(gap) > 0 }

pub spec fn GapForest.first(self, size: u32) -> Chunk { @firsts.get(size) else nil }

pub spec fn GapForest.height(self, gap: Chunk) -> Height { @heights.get(gap) else 0 }

pub spec fn GapForest.prefix_of(self, gap: Chunk) -> Int { prefix(@size(gap), @height(gap)) }

pub spec fn GapForest.at(self, height: Int, place_prefix: Int) -> Chunk {
  @occupants.get((height, place_prefix)) else nil
}

// The side is 0 for the left, and 1 for the right.
pub spec fn GapForest.child(self, gap: Chunk, side: Int) -> Chunk {
  @at(@height(gap) - 1, 2 * @prefix_of(gap) + side)
}

pub spec fn GapForest.last_child(self, gap: Chunk) -> Chunk {
  if @child(gap, 1) == nil { @child(gap, 0) } else { @child(gap, 1) }
}

// The maps agree with each other, no gap is above its class's root, and each below it has a parent.
pub spec fn GapForest.is_sound(self) -> Bool {
  opaque

  (every gap: Chunk {
    if @has(gap) {
      gap != nil
        and @size(gap) % granule == 0
        and @first(@size(gap)) == gap
        and @at(@height(gap), @prefix_of(gap)) == gap
        and @height(gap) <= class_height(@size(gap))
        and (@prefix_of(gap) < 64 or @at(@height(gap) + 1, @prefix_of(gap) / 2) != nil)
    }
  })
    and (every size: u32 {
      gap = @first(size)
      gap == nil or (@has(gap) and @size(gap) == size)
    })
    and every height: Int {
      every number: Int {
        gap = @at(height, number)
        gap == nil or (@has(gap) and @height(gap) == height and @prefix_of(gap) == number)
      }
    }
}

// Puts a gap at this height on its size's path, and takes out any that was there.
pub spec fn GapForest.with_gap(self, gap: Chunk, size: u32, height: Height) -> GapForest {
  former = @at(height, prefix(size, height))
  GapForest {
    sizes: @sizes.without(former).with_entry(gap, size),
    firsts: @firsts.without(@size(former)).with_entry(size, gap),
    heights: @heights.with_entry(gap, height),
    occupants: @occupants.with_entry((height, prefix(size, height)), gap),
  }
}

pub spec fn GapForest.without_leaf(self, leaf: Chunk) -> GapForest {
  GapForest {
    ..self,
    sizes: @sizes.without(leaf),
    firsts: @firsts.without(@size(leaf)),
    occupants: @occupants.without((@height(leaf), @prefix_of(leaf))),
  }
}

// It has the same first gap of every other size, though they may have moved.
pub spec fn GapForest.differs_only_at(self, before: GapForest, changed: u32) -> Bool {
  every size: u32 { size == changed or @first(size) == before.first(size) }
}

// One gap is the other, or is below it in the same tree.
pub spec fn GapForest.is_under(self, lower: Chunk, upper: Chunk) -> Bool {
  @has(lower)
    and @has(upper)
    and @height(lower) <= @height(upper)
    and prefix(@size(lower), @height(upper)) == @prefix_of(upper)
}

pub proof fn replacement_keeps_shape(forest: GapForest, gap: Chunk, size: u32, height: Height) {
  spec number = prefix(size, height)

  require forest.is_sound() and gap != nil and not forest.has(gap)
  require size > 0 and size % granule == 0 and height <= class_height(size)
  require forest.first(size) == nil or forest.first(size) == forest.at(height, number)
  require number < 64 or forest.at(height + 1, number / 2) != nil

  claim forest.with_gap(gap, size, height).is_sound()
}

// The way from a gap up to its root has no empty place.
pub proof fn has_gap_at_each_height(forest: GapForest, gap: Chunk, height: Height) {
  spec size = forest.size(gap)

  require forest.is_sound() and forest.has(gap)
  require forest.height(gap) <= height <= class_height(size)

  claim forest.is_under(gap, forest.at(height, prefix(size, height)))

  if height > forest.height(gap) {
    has_gap_at_each_height(forest, gap, height - 1)
    size_class.a_prefix_halves(size, height - 1)
  }
}

// A search for a gap that's at least as large as `lower` loses nothing by keeping to the right.
pub proof fn last_child_is_enough(forest: GapForest, lower: Chunk, upper: Chunk) {
  spec child = forest.last_child(upper)

  require forest.is_sound() and forest.is_under(lower, upper) and lower != upper

  claim forest.height(upper) > 0
  claim forest.size(child) >= forest.size(lower) or forest.is_under(lower, child)

  height = forest.height(upper) - 1
  has_gap_at_each_height(forest, lower, height)
  size_class.a_prefix_halves(forest.size(lower), height)

  // If `lower` is on the left and there's a right child, that child is larger.
  size_class.a_higher_prefix_is_larger(forest.size(child), forest.size(lower), height)
}

// What's below a gap is below all that it's below.
pub proof fn last_child_stays_under(forest: GapForest, gap: Chunk, upper: Chunk) {
  spec child = forest.last_child(gap)

  require forest.is_sound() and forest.is_under(gap, upper) and child != nil

  claim forest.is_under(child, upper)

  size_class.a_prefix_halves(forest.size(child), forest.height(child))
  size_class.prefixes_agree_higher_up(
    forest.size(child),
    forest.size(gap),
    forest.height(gap),
    forest.height(upper),
  )
}
