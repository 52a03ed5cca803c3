import random

data Span { start: Int, end: Int }

test "every position in a block finds it, and no position finds one that's gone" (seed: u32) {
  capacity = 8192
  var rng = random.new(seed), index = BlockIndex.new(capacity), live = List<Span>()
  for _ in 0..60 {
    start = 16 * (1 + rng.below(capacity / 16))
    size = 16 * (1 + rng.below(if rng.chance(0.5) { 3 } else { 200 }))
    end = min(start + size, 16 + capacity)

    // The new block takes the place of any that are in its way.
    for span in live {
      if span.start < end and start < span.end { index.remove(u32(span.start)) }
    }

    live.retain(span => span.end <= start or end <= span.start)
    if rng.chance(0.7) {
      index.add(u32(start), u32(end - start))
      live.push(Span { start, end })
    }
  }

  expect index.blocks() == live.map(span => u32(span.start)).sorted()
  for position in 0..capacity + 2000 by 5 {
    found = index.candidate(position)
    if live.first_where(span => span.start <= position < span.end) is some(around) {
      expect found == u32(around.start)
    } else if found is some(block) {
      expect live.any(span => span.start == block and span.end <= position)
    }
  }
}

test "a position outside the region finds nothing" {
  var index = BlockIndex.new(1008)
  index.add(16, 1008)
  expect index.candidate(1023) == 16
  expect index.candidate(each(Int.min_value(), -1, 15, 1024, 1 << 32, Int.max_value())) is none
}
