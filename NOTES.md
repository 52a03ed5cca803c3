# Notes

## Open questions
None.

## Rules that must always hold
1. A block lives, with its bytes intact, until its owner and every claimant have let go. Then its
   memory can be used again.
2. Nothing that another component does, even being removed, raises my charge or cancels my claims.
3. I'm charged for just the blocks that I keep alive and my claim records, and never past my quota.
   A claim is refused if the block and its record wouldn't fit, and a refusal changes nothing.
4. An address anywhere in a block finds that block. Once the block is gone it finds nothing, even if
   the memory has been reused, and it never works in a heap with another secret. Nor does a handle.
5. The answer to "who keeps this block alive?" names everyone who does, and nobody else.
6. Removing a component gives up all that it held, in time proportional to its own holdings.
7. Nothing that a component passes in or writes can crash the heap, damage its records, or reach the
   bytes of a block that the component doesn't keep.
8. Nothing that a component does with an address lets it read or change a byte that the address
   didn't allow, or gives it an address that does.
9. A frozen block's bytes never change for as long as it lives.
10. Limits and freezing govern bytes alone. They take no room, and never change who keeps a block
    alive or anyone's charge.
11. A trim keeps the bytes up to the new size where they were, unchanged, and cuts off none that
    another component has claimed. The region's unused bytes rise by just as much as the block's
    cost falls.
12. Whatever gaps others leave, my allocation is answered quickly, and is never refused for room while
    a gap fits.
13. Once a heap is made, filling it needs no more of the system's memory.

## Other rules
These are the ones that neither SPEC.md nor README.md gives.

### Blocks and claims
- A capacity is rounded down to a multiple of 16. Of the gaps that fit, an allocation may get any.
- A block may be empty, and is found by its start. For any other, an address finds nothing while it's
  past the last byte.
- `free` never undoes a claim, even the owner's own, and `release` never frees as the owner.
- Component ids count up from 1, and a heap never reuses one.

### The order of refusals
A call is refused as `:no_such_component` first, if it takes a component, and then as
`:no_such_block`, if it takes an address. The other reasons follow in this order.

| Call | Reasons |
|-|-|
| `allocate` | `:negative_size`, `:over_quota`, `:no_room` |
| `claim` | `:too_many_claims`, `:over_quota`, `:no_room` |
| `release` | `:not_claimed` |
| `free`, `freeze` | `:not_owner` |
| `trim` | `:not_owner`, `:negative_size`, `:out_of_bounds` if the block is smaller, `:read_only`, `:claimed` |
| `narrow` | `:negative_size`, `:out_of_bounds` |
| `read` | `:not_keeper`, `:negative_size`, `:out_of_bounds` |
| `bytes`, `write` | Those of `read`, and then `:read_only`, even for no bytes |

### Addresses
- Anyone can narrow an address, ask for its rights or make it read-only, without keeping its block.
  One that finds no block has no rights, but can still be made read-only.
- A frozen block doesn't make its addresses count as read-only in their rights.
- A range of no bytes is in a reach from its first position to just past its last byte, so long as
  the address still finds its block.
- A reach that began past a trimmed block's new end, even an empty one, has no bytes and is at that
  end.
- Addresses with different limits are unequal, and one that's narrowed to the reach that it already
  has is equal to the original. Two whose reaches become the same by a trim needn't be equal.
