# Notes

## Open questions
- **Is a quota a reservation?** SPEC.md doesn't say. Here it's only a ceiling: quotas may add up to
  more than the region, and a call that's within its quota is refused if no gap is large enough. So
  one component can crowd out another's new blocks and claims, by filling or fragmenting the region.
  Quotas that add up to the region don't prevent that: in 64 KiB split evenly between two, one's two
  empty blocks can leave the other no gap for 24,000 bytes.
- **May one component slow another's `allocate`?** SPEC.md limits only the time of a removal. Here
  a request is never refused while a gap fits, so in a full region it may search every gap of nearly
  its size. With 256 MiB laid out for the worst, 126,144 allocations took 42 s. Giving up early would
  bound that, but refuse some requests that fit. A tree of gaps would do both, with new proofs.
- **Does a second claim on the same block cost more?** Here it doesn't. A component pays for a block
  once and for one record, however many claims it has on it, and must release each of them.
- **May a claimant write to the block?** Here it may. A claim keeps the memory, and doesn't freeze
  what's in it. Anyone with an address can claim, read and write the whole block, even an owner that
  has freed it.

## Rules that must always hold
1. A block lives, with its bytes intact, until its owner and every claimant have let go. Then its
   memory can be used again.
2. Nothing that another component does, even being removed, raises my charge or cancels my claims.
3. I'm charged for just the blocks that I keep alive and my claim records, and never past my quota.
   A claim is refused if the block and its record wouldn't fit, and a refusal changes nothing.
4. An address anywhere in a block finds that block. Once the block is gone it finds nothing, even if
   the memory has been reused.
5. The answer to "who keeps this block alive?" names everyone who does, and nobody else.
6. Removing a component gives up all that it held, in time proportional to its own holdings.
7. Nothing that a component passes in or writes can crash the heap, damage its records, or reach the
   bytes of a block that the component doesn't keep.
8. An address or a handle works in no heap with another secret, however close the two secrets are.

## Other rules
- A component can have up to 4,294,967,295 claims on one block. One more is refused.
- A block that its owner has freed can still be claimed, for as long as someone keeps it alive.
- `free` never undoes a claim, even the owner's own, and `release` never frees as the owner.
- A block may be empty, and is found by its start. For any other, the address just past its last
  byte finds nothing.
- A capacity is rounded down to a multiple of 16.
- If a request is both over its quota and too large for any gap, it's refused as `:over_quota`.
- A heap can have up to 4,294,967,295 components at once. Adding one more panics.
- Component ids count up from 1, and a heap never reuses one.
