// The lemmas behind gap_tree.stet's claims.

part of gap_tree

proof fn replacement_is_stored(
  forest: GapForest,
  layout: Layout,
  words: Words,
  link: GapLink,
  gap: Chunk,
) {
  spec size = layout.size(gap)
  spec replaced = forest.with_gap(gap, size, link.height)
  spec adopted = words
    .set(gap, left, if link.gap == nil { nil } else { words.get(link.gap, left) })
    .set(gap, right, if link.gap == nil { nil } else { words.get(link.gap, right) })

  require forest.is_sound() and are_stored(forest, layout, words) and link.is_toward(forest, size)
  require gap != nil and layout.gaps.has(gap) and not forest.has(gap)
  require size > 0 and size % granule == 0
  require forest.first(size) == nil or forest.first(size) == link.gap

  claim replaced.is_sound()
  claim are_stored(
    replaced,
    layout,
    link.pointed(if link.height > 0 { adopted } else { words }, gap),
  )

  prove link.height <= class_height(size) and (link.parent == nil) == (link.prefix(forest) < 64)
  gap_forest.replacement_keeps_shape(forest, gap, size, link.height)
  prove if link.height > 0 {
    adopted.get(gap, left) == replaced.child(gap, 0)
      and adopted.get(gap, right) == replaced.child(gap, 1)
  }
}

proof fn cut_is_stored(forest: GapForest, layout: Layout, words: Words, leaf: GapLink) {
  require forest.is_sound() and are_stored(forest, layout, words) and leaf.is_in(forest)
  require leaf.gap != nil and forest.last_child(leaf.gap) == nil

  claim forest.without_leaf(leaf.gap).is_sound()
  claim are_stored(forest.without_leaf(leaf.gap), layout, leaf.pointed(words, nil))
}

// `after` has the forest of `before`, but for the gap in the link's place.
proof fn roots_follow(before: GapTrees, after: GapTrees, link: GapLink, gap: Chunk) {
  require before.is_sound() and link.is_in(before.forest) and after.has_roots_of(before, link, gap)
  require every height: Int {
    every number: Int {
      is_changed = height == link.height and number == link.prefix(before.forest)
      after.forest.at(height, number)
        == if is_changed { gap } else { before.forest.at(height, number) }
    }
  }

  claim are_roots(after.roots, after.classes_with_gaps, after.forest)
}

proof fn root_leads_to_a_fit(trees: GapTrees, size: u32) {
  spec root = trees.forest.at(class_height(size), prefix(size, class_height(size)))

  require trees.is_sound() and size > 0

  claim every gap: Chunk {
    if trees.forest.size(gap) >= size
        and class_number(trees.forest.size(gap)) == class_number(size) {
      trees.forest.is_under(gap, root)
    }
  } by {
    gap_forest.has_gap_at_each_height(trees.forest, gap, class_height(trees.forest.size(gap)))
  }
}

proof fn last_child_leads_to_a_fit(trees: GapTrees, top: Chunk, size: u32) {
  spec forest = trees.forest

  require trees.is_sound() and trees.leads_to_a_fit(top, size) and forest.size(top) < size

  claim trees.leads_to_a_fit(forest.last_child(top), size)

  prove every gap: Chunk {
    if forest.size(gap) >= size and forest.is_under(gap, top) {
      forest.size(forest.last_child(top)) >= size or forest.is_under(gap, forest.last_child(top))
    }
  } by {
    gap_forest.last_child_is_enough(forest, gap, top)
  }
}

proof fn only_higher_classes_fit(trees: GapTrees, size: u32) {
  spec forest = trees.forest

  require trees.is_sound() and size > 0 and trees.leads_to_a_fit(nil, size)

  claim every gap: Chunk {
    if forest.size(gap) >= size {
      class = class_number(forest.size(gap))
      class_number(size) < class < class_count and trees.classes_with_gaps.has(class)
    }
  } by {
    gap_forest.has_gap_at_each_height(forest, gap, class_height(forest.size(gap)))
    size_class.a_higher_class_is_larger(size, forest.size(gap))
  }

  claim every class: SizeClass {
    if class > class_number(size) and trees.classes_with_gaps.has(class) {
      forest.size(trees.roots[class]) >= size
    }
  } by {
    size_class.a_higher_class_is_larger(forest.size(trees.roots[class]), size)
  }
}
