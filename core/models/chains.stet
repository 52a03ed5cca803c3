// What the proofs know about a family of doubly linked lists through the region, such as the free
// lists. None of this exists in a build.

import ../memory { Chunk, Field, nil, previous_field }
import ./layout { Words }

// Each list is named by a number. Chunks join at the front, so each is older than those before it,
// which shows that a list has no cycle and reaches all of its members.
pub spec data Chains {
  lists: SpecMap<Chunk, u32>,
  firsts: SpecMap<u32, Chunk>,
  joined_at: List<Int>,
  clock: Int,
}

pub spec fn Chains.empty() -> Chains {
  Chains { lists: SpecMap(), firsts: SpecMap(), joined_at: range_list(0, 1 << 32), clock: 0 }
}

pub spec fn Chains.list_of(self, chunk: Chunk) -> u32? { @lists.get(chunk) }

pub spec fn Chains.first(self, list: u32) -> Chunk { @firsts.get(list) else nil }

pub spec fn Chains.time(self, chunk: Chunk) -> Int { @joined_at.get(chunk) else 0 }

pub spec fn Chains.with_first(self, list: u32, chunk: Chunk) -> Chains {
  Chains {
    lists: @lists.with_entry(chunk, list),
    firsts: @firsts.with_entry(list, chunk),
    joined_at: if chunk < @joined_at.size { @joined_at.with_item_at(chunk, @clock) } else { [] },
    clock: @clock + 1,
  }
}

// `next` is the chunk that follows this one.
pub spec fn Chains.without(self, chunk: Chunk, next: Chunk) -> Chains {
  list = @list_of(chunk) else 0
  first = if @first(list) == chunk { next } else { @first(list) }
  Chains { ..self, lists: @lists.without(chunk), firsts: @firsts.with_entry(list, first) }
}

// The links in the headers make just these lists.
pub spec fn Chains.are_linked(self, words: Words, next_field: Field) -> Bool {
  opaque

  @joined_at.size == 1 << 32
    and @clock >= 0
    and @list_of(nil) is none
    and (every list: u32 {
      first = @first(list)
      first == nil or (@list_of(first) == list and words.get(first, previous_field) == nil)
    })
    and (every chunk: Chunk {
      if @list_of(chunk) is some(list) {
        next = words.get(chunk, next_field)
        previous = words.get(chunk, previous_field)
        0 <= @time(chunk) < @clock
          and (next == nil
            or (@list_of(next) == list
              and words.get(next, previous_field) == chunk
              and @time(next) < @time(chunk)))
          and if previous == nil {
            @first(list) == chunk
          } else {
            @list_of(previous) == list and words.get(previous, next_field) == chunk
          }
      }
    })
}

pub spec fn Chains.have_same_links(self, before: Words, after: Words, next_field: Field) -> Bool {
  every chunk: Chunk {
    if @list_of(chunk) is not none {
      after.get(chunk, next_field) == before.get(chunk, next_field)
        and after.get(chunk, previous_field) == before.get(chunk, previous_field)
    }
  }
}

pub proof fn stay_linked(chains: Chains, before: Words, after: Words, next_field: Field) {
  require chains.are_linked(before, next_field)
    and chains.have_same_links(before, after, next_field)
  claim chains.are_linked(after, next_field)
}

pub proof fn push_keeps_links(
  chains: Chains,
  words: Words,
  next_field: Field,
  list: u32,
  chunk: Chunk,
) {
  require chains.are_linked(words, next_field) and next_field != previous_field
  require chunk != nil and chains.list_of(chunk) is none

  spec next = chains.first(list)
  claim chains.with_first(list, chunk).are_linked(
    words
      .set(chunk, next_field, next)
      .set(chunk, previous_field, nil)
      .set(next, previous_field, chunk),
    next_field,
  )
}

pub proof fn removal_keeps_links(chains: Chains, words: Words, next_field: Field, chunk: Chunk) {
  require chains.are_linked(words, next_field) and next_field != previous_field
  require chains.list_of(chunk) is not none

  spec next = words.get(chunk, next_field)
  spec previous = words.get(chunk, previous_field)
  spec relinked = words.set(next, previous_field, previous)
  claim chains.without(chunk, next).are_linked(
    if previous == nil { relinked } else { relinked.set(previous, next_field, next) },
    next_field,
  )
}

// A list starts with its newest member, so one that has a member isn't empty.
pub proof fn first_is_newest(chains: Chains, words: Words, next_field: Field, chunk: Chunk) {
  require chains.are_linked(words, next_field)
  decreases max(chains.clock - chains.time(chunk), 0)
  claim if chains.list_of(chunk) is some(list) {
    first = chains.first(list)
    first == chunk or (first != nil and chains.time(chunk) < chains.time(first))
  }

  previous = words.get(chunk, previous_field)
  if chains.list_of(chunk) is not none and previous != nil {
    first_is_newest(chains, words, next_field, previous)
  }
}
