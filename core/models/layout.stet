// What the proofs know about the region: where its chunks are, and what their headers say. None of
// this exists in a build. memory.stet proves that the real bytes agree with it.

import ../memory { Chunk, Field, nil }
import ../size_class { granule }

// The chunks of a region. The spare granules at `nil` and at `end` count as chunks that are in use.
pub spec data Layout {
  end: Chunk,
  sizes: SpecMap<Chunk, u32>,
  gaps: SpecSet<Chunk>,
  // The start of the gap that ends at each position, if one does.
  gap_before: SpecMap<Chunk, Chunk>,
}

pub spec fn Layout.empty(end: Chunk) -> Layout {
  Layout { end, sizes: SpecMap(), gaps: SpecSet(), gap_before: SpecMap() }
}

// This is 0 where no chunk starts.
pub spec fn Layout.size(self, chunk: Chunk) -> u32 { @sizes.get(chunk) else 0 }

pub spec fn Layout.has(self, chunk: Chunk) -> Bool { @size(chunk) > 0 }

pub spec fn Layout.is_used(self, chunk: Chunk) -> Bool { @has(chunk) and not @gaps.has(chunk) }

pub spec fn Layout.is_spare(self, chunk: Chunk) -> Bool {
  @is_used(chunk) and @size(chunk) == granule
}

pub spec fn Layout.is_gap_of(self, gap: Chunk, at_least: Int) -> Bool {
  @gaps.has(gap) and @size(gap) >= at_least
}

// The size of a chunk that the allocator has handed out, or 0 if there's none at this position.
pub spec fn Layout.reserved(self, chunk: Chunk) -> u32 {
  if @gaps.has(chunk) or chunk == nil or chunk == @end { 0 } else { @size(chunk) }
}

// A gap's last word has its size, so it's never a field.
pub spec fn Layout.has_field(self, chunk: Chunk, field: Field) -> Bool {
  field < @size(chunk) and (field + 4 < @size(chunk) or not @gaps.has(chunk))
}

// The space is inside the region, and no chunk has any of it.
pub spec fn Layout.is_clear(self, start: Chunk, size: u32) -> Bool {
  start % granule == 0
    and size % granule == 0
    and size > 0
    and start + size <= @end + granule
    and every chunk: Chunk {
      if @has(chunk) { chunk + @size(chunk) <= start or start + size <= chunk }
    }
}

// The chunks are aligned, are inside the region, and don't overlap.
pub spec fn Layout.is_sound(self) -> Bool {
  opaque

  (every chunk: Chunk {
    if @has(chunk) {
      chunk % granule == 0
        and @size(chunk) % granule == 0
        and chunk + @size(chunk) <= @end + granule
    }
  })
    and (every a: Chunk {
      every b: Chunk {
        if @has(a) and @has(b) and a < b { a + @size(a) <= b }
      }
    })
    and (every gap: Chunk {
      if @gaps.has(gap) {
        @has(gap) and gap + @size(gap) <= @end and @gap_before.get(u32(gap + @size(gap))) == gap
      }
    })
    and every after: Chunk {
      if @gap_before.get(after) is some(gap) { @gaps.has(gap) and gap + @size(gap) == after }
    }
}

pub spec fn Layout.with_used(self, chunk: Chunk, size: u32) -> Layout {
  Layout { ..self, sizes: @sizes.with_entry(chunk, size) }
}

pub spec fn Layout.without_used(self, chunk: Chunk) -> Layout {
  Layout { ..self, sizes: @sizes.without(chunk) }
}

pub spec fn Layout.with_gap(self, gap: Chunk, size: u32) -> Layout {
  Layout {
    ..@with_used(gap, size),
    gaps: @gaps.with_key(gap),
    gap_before: @gap_before.with_entry(gap +% size, gap),
  }
}

pub spec fn Layout.without_gap(self, gap: Chunk) -> Layout {
  Layout {
    ..@without_used(gap),
    gaps: @gaps.without(gap),
    gap_before: @gap_before.without(gap +% @size(gap)),
  }
}

pub spec fn Layout.gap_bytes(self) -> Int {
  opaque

  claim 0 <= result <= 1 << 60

  range_list(0, @end / granule).sum(number => @gap_size(u32.wrap(number * granule)))
}

pub spec fn Layout.gap_size(self, chunk: Chunk) -> u32 {
  if @gaps.has(chunk) { @size(chunk) } else { 0 }
}

pub proof fn gap_bytes_follow(before: Layout, after: Layout, changed: Chunk) {
  require before.end == after.end and changed % granule == 0 and changed + granule <= before.end
  require every chunk: Chunk {
    chunk == changed or after.gap_size(chunk) == before.gap_size(chunk)
  }

  claim after.gap_bytes() == before.gap_bytes() + after.gap_size(changed) - before.gap_size(changed)

  sum_differs_at(
    range_list(0, before.end / granule),
    changed / granule,
    number => before.gap_size(u32.wrap(number * granule)),
    number => after.gap_size(u32.wrap(number * granule)),
  )
}

// The value of each field of each chunk's header.
pub spec data Words { values: SpecMap<(Chunk, Field), u32> = SpecMap() }

pub spec fn Words.get(self, chunk: Chunk, field: Field) -> u32 {
  @values.get((chunk, field)) else 0
}

// A field and the next, as one number.
pub spec fn Words.get_wide(self, chunk: Chunk, field: Field) -> Int {
  require field < 28

  @get(chunk, field) + (@get(chunk, field + 4) << 32)
}

pub spec fn Words.set(self, chunk: Chunk, field: Field, value: u32) -> Words {
  Words { values: @values.with_entry((chunk, field), value) }
}

// No header differs but this chunk's.
pub spec fn Words.differs_only_at(self, before: Words, changed: Chunk) -> Bool {
  every chunk: Chunk {
    every field: Field {
      chunk == changed or @get(chunk, field) == before.get(chunk, field)
    }
  }
}
