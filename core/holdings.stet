// A component's blocks, and its claim records, are each on a doubly linked list through the region.
// Both kinds of chunk start with the same fields:
//
//     tag | holder | previous holding | next holding

import ./region { Chunk, Field, Region, nil }

// The slot of the component that holds the chunk.
pub const holder: Field = 4

const previous_holding: Field = 8
const next_holding: Field = 12

pub inline fn link(edit memory: Region, edit first: Chunk, chunk: Chunk, slot: u32) {
  memory.set(chunk, holder, slot)
  memory.set(chunk, previous_holding, nil)
  memory.set(chunk, next_holding, first)
  memory.set(first, previous_holding, chunk)
  first = chunk
}

pub inline fn unlink(edit memory: Region, edit first: Chunk, chunk: Chunk) {
  previous = memory.get(chunk, previous_holding)
  next = memory.get(chunk, next_holding)
  memory.set(next, previous_holding, previous)
  if previous == nil { first = next } else { memory.set(previous, next_holding, next) }
}
