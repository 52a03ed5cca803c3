// A component's blocks, and its claim records, are each on a doubly linked list through the region.
// Both kinds of chunk start with the same fields:
//
//     tag | holder | previous holding | next holding

import ./memory { Chunk, Field, nil }
import ./region { Region }

// The slot of the component that holds the chunk.
pub const holder: Field = 4

const previous_holding: Field = 8
const next_holding: Field = 12

pub inline fn link(edit region: Region, edit first: Chunk, chunk: Chunk, slot: u32) {
  region.set(chunk, holder, slot)
  region.set(chunk, previous_holding, nil)
  region.set(chunk, next_holding, first)
  region.set(first, previous_holding, chunk)
  first = chunk
}

pub inline fn unlink(edit region: Region, edit first: Chunk, chunk: Chunk) {
  previous = region.get(chunk, previous_holding)
  next = region.get(chunk, next_holding)
  region.set(next, previous_holding, previous)
  if previous == nil { first = next } else { region.set(previous, next_holding, next) }
}
