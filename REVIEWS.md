# Reviews

## 2027-01-09, at 2046f3d
**No bug found.**

### What was tried
All of it ran from a separate program that imports the package, apart from the last line.
- 900,000 random calls of every kind, on 1,500 heaps of 100 to 65,536 bytes, against a new model written from NOTES.md. They included stale and limited addresses, removed components, and sizes and offsets at each edge, near 2^32 and at both ends of Int. Every answer, order of refusals, charge and list of keepers agreed. Where claim records could be in the way, `:no_room` was only checked against a bound.
- Getting the secret out of an address or a handle, or forging one: printing, logging, `trace`, JSON, bytes, ordering, patterns, edits and importing core/. The compiler refuses each, or hides the private fields.
- Keeping the result of `bytes` past a freeze or a free, or of `read` past a free. The compiler refuses these.
- Eight ways to edit bytes in place, such as by a closure, a sort or an encoder that fails partway. The importer ran, and still proved.
- 3,000,000 allocations of 900 to 1,499 bytes in a full region of 256 MiB, with random frees to make room. They took 2.4 s.
- README.md's examples, the demo, the benchmark, the removal times and the largest region.

### For the owner to decide
NOTES.md or README.md allows each of these, so none counts as a bug. But each could hurt a user. The worst is first.

1. **By trimming, a tiny quota can deny large blocks to everyone.** Take a heap of 16 MiB, a plug-in with a quota of 64 KiB, and a victim whose quota is all the rest. The plug-in repeats this until there's no room: allocate A of 16,368 bytes, trim it to 16,352, allocate B of 16,368, trim B to 0, and free A. (If B is refused, it trims A to 0 and stops.) After 1,021 rounds it's charged 32,704 bytes, and 16,744,512 are unused. The victim holds nothing, yet its request for 17,384 bytes is `:no_room`, until the plug-in lets go or is removed. You settled that a quota sets no memory aside before `trim` existed, on an example that needed a quota of half the region. This needs 0.4% of it. Is that still acceptable?
2. **The slow search in `allocate` can add up to minutes, in a region that's nearly empty.** Fill a heap with blocks of 992, 0, 1,008 and 0 bytes in turn. Free those of 1,008 and then those of 992, which leaves 97% unused, and allocate the 1,008s again. That took 0.9 s in 16 MiB, 25 s in 64 MiB and 104 s in 128 MiB (63,072 calls). In 256 MiB it was stopped after six minutes. You accepted a slow search when the figure given for 256 MiB was 42 s.
3. **Any loan lets its borrower stop a trim.** An encoder allocates 4,000 bytes, and lends a read-only address that reaches no bytes. The borrower claims it. The encoder's trim to 10 is then `:claimed`, and it goes on paying 4,032. A frozen block can't be trimmed either, even if it was never lent. The ticket lists neither refusal. These are the two open questions in NOTES.md.
4. **A loan can't be taken back.** A borrower claims a block and releases it. The owner sees no claimant, and reuses the block for "private". The borrower claims again by its old address, and reads that. So an owner has to free the block and allocate another.
5. **A full region stops a borrower from protecting itself.** In a heap of 4,096 bytes, an owner allocates 100 bytes, lends them and fills the rest. A borrower with 2,048 bytes of unused quota is refused its claim as `:no_room`, since the record needs 32 bytes of the region.
