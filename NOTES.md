# Notes

## Open questions
None.

## Rules that must always hold
1. A block lives, with its bytes intact, until its owner and every claimant have let go. Then its
   memory can be used again. An owner can let go of the end by a trim, but not of bytes that another
   component has claimed.
2. Nothing that another component does, even being removed, raises my charge or cancels my claims.
3. I'm charged for just the blocks that I keep alive and my claim records, and never past my quota.
   A claim is refused if the block and its record wouldn't fit, and a refusal changes nothing.
4. An address anywhere in a block finds that block. Once the block is gone it finds nothing, even if
   the memory has been reused.
5. The answer to "who keeps this block alive?" names everyone who does, and nobody else.
6. Removing a component gives up all that it held, in time proportional to its own holdings.
7. Nothing that a component passes in or writes can crash the heap, damage its records, or reach the
   bytes of a block that the component doesn't keep.
8. An address or a handle works in no heap with another secret, however close the two secrets are.
9. Nothing that a component does with an address lets it read or change a byte that the address
   didn't allow, or gives it an address that does.
10. A frozen block's bytes never change for as long as it lives.
11. Limits and freezing never change who keeps a block alive, or anyone's charge.
12. A trim leaves the bytes up to the new size where they were, unchanged.
13. A trim loses no memory: the region's unused bytes rise by just as much as the block's cost falls.
14. Whatever gaps others leave, my allocation is answered quickly, and is never refused for room while
    a gap fits.
15. Once a heap is made, filling it needs no more of the system's memory.

## Other rules
- A quota is a ceiling, and sets no memory aside. So a call that's within its quota can be refused
  for room, when others have filled or fragmented the region.
- Of the gaps that fit, an allocation may be given any.
- A repeated claim costs nothing more, and each needs its own release.
- A claimant may write, unless the address's limits forbid it or the block is frozen.
- A component can have up to 4,294,967,295 claims on one block. One more is refused.
- A block that its owner has freed can still be claimed, for as long as someone keeps it alive.
- `free` never undoes a claim, even the owner's own, and `release` never frees as the owner.
- A block may be empty, and is found by its start. For any other, the address just past its last
  byte finds nothing.
- A capacity is rounded down to a multiple of 16.
- If a request is both over its quota and too large for any gap, it's refused as `:over_quota`.
- A heap can have up to 4,294,967,295 components at once. Adding one more panics.
- Component ids count up from 1, and a heap never reuses one.

### Limits and freezing
- Anyone can make a read-only address from any address, even one that finds no block.
- An address has a reach, which is at first its whole block. Anyone can narrow it to some bytes from
  its position on, and the result is read-only if the original was. Narrowing is refused, in this
  order, as `:no_such_block`, `:negative_size`, or `:out_of_bounds` if the range isn't in the reach.
- `read`, `bytes` and `write` are refused, in this order, as `:no_such_component`, `:no_such_block`,
  `:not_keeper`, `:negative_size`, or `:out_of_bounds` if the range isn't in the reach. After those,
  `bytes` and `write` are refused as `:read_only` if the address is read-only or the block is frozen,
  even for no bytes.
- A range of no bytes is in the reach from its first position to just past its last byte, so long as
  the address still finds its block.
- The message of `:out_of_bounds` is "the bytes aren't all inside the block and the address's reach".
- Limits belong to the address. They bind even the owner, stay with it when it's moved, and cost no
  quota and no room. Addresses with different limits are unequal. One that's narrowed to the reach
  that it already had is equal to the original.
- Limits govern bytes alone. From anywhere in its block, a limited address can claim, release, free,
  trim, freeze or ask. A claim keeps the whole block, and any address in the block can release it.
- `block` gives the block's start with the limits of the address that was asked about. The addresses
  from `allocate`, `blocks` and `address_at` have no limits.
- Freezing is refused for the same reasons as a free. It works while others have claims, binds every
  address, and outlasts the owner. Doing it again changes nothing. A new block is never frozen.
- Anyone can ask for an address's reach, whether it's read-only and whether its block is frozen.
  Freezing doesn't make an address count as read-only. One that finds no block gets no answer.

### Trimming
- The new size is counted from the block's start, and may be 0 or the present size. A trim needs no
  spare quota or room. The block then has that size in every answer, and costs what a new block of
  that size would. The memory that's saved can be used again at once.
- A trim is refused, in this order, for the same reasons as a free, as `:negative_size`, or as
  `:out_of_bounds` if the size is more than the block has. After those, one that would cut off any
  byte is refused as `:read_only` if the block is frozen, or as `:claimed` if another component has a
  claim on it. The owner's own claim doesn't stop it. A trim to the present size changes nothing, so
  those two never refuse it.
- An address whose position was cut off finds nothing until it's moved back into the block.
- An address with no limits still has none after a trim. A narrowed one keeps the part of its reach
  that's left, and if none is, it reaches no bytes, at the block's new end. A reach that had no bytes
  stays where it was, unless that's past the new end.
- Two addresses whose reaches become the same by a trim needn't be equal.
