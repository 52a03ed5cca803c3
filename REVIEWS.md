# Reviews

## 2027-01-09, at 2046f3d
**No bug found.**

### What was tried
All of it ran from a separate program that imports the package, apart from the last line.
- 900,000 random calls of every kind, on 1,500 heaps of 100 to 65,536 bytes, against a new model written from NOTES.md. They included stale and limited addresses, removed components, and sizes and offsets at each edge, near 2^32 and at both ends of Int. Every answer, order of refusals, charge and list of keepers agreed. Where claim records could be in the way, `:no_room` was only checked against a bound.
- Getting the secret out of an address or a handle, or forging one: printing, logging, `trace`, JSON, bytes, ordering, patterns, edits and importing core/. The compiler refuses each, or hides the private fields.
- Keeping the result of `bytes` past a freeze or a free, or of `read` past a free. The compiler refuses these.
- Eight ways to edit bytes in place, such as by a closure, a sort or an encoder that fails partway. The importer ran, and still proved.
- 3,000,000 allocations of 900 to 1,499 bytes in a full region of 256 MiB, with random frees to make room. They took 2.4 s.
- README.md's examples, the demo, the benchmark, the removal times and the largest region.

### For the owner to decide
NOTES.md or README.md allows each of these, so none counts as a bug. But each could hurt a user. The worst is first.

1. **By trimming, a tiny quota can deny large blocks to everyone.** Take a heap of 16 MiB, a plug-in with a quota of 64 KiB, and a victim whose quota is all the rest. The plug-in repeats this until there's no room: allocate A of 16,368 bytes, trim it to 16,352, allocate B of 16,368, trim B to 0, and free A. (If B is refused, it trims A to 0 and stops.) After 1,021 rounds it's charged 32,704 bytes, and 16,744,512 are unused. The victim holds nothing, yet its request for 17,384 bytes is `:no_room`, until the plug-in lets go or is removed. You settled that a quota sets no memory aside before `trim` existed, on an example that needed a quota of half the region. This needs 0.4% of it. Is that still acceptable?
2. **The slow search in `allocate` can add up to minutes, in a region that's nearly empty.** Fill a heap with blocks of 992, 0, 1,008 and 0 bytes in turn. Free those of 1,008 and then those of 992, which leaves 97% unused, and allocate the 1,008s again. That took 0.9 s in 16 MiB, 25 s in 64 MiB and 104 s in 128 MiB (63,072 calls). In 256 MiB it was stopped after six minutes. You accepted a slow search when the figure given for 256 MiB was 42 s.
3. **Any loan lets its borrower stop a trim.** An encoder allocates 4,000 bytes, and lends a read-only address that reaches no bytes. The borrower claims it. The encoder's trim to 10 is then `:claimed`, and it goes on paying 4,032. A frozen block can't be trimmed either, even if it was never lent. The ticket lists neither refusal. These are the two open questions in NOTES.md.
4. **A loan can't be taken back.** A borrower claims a block and releases it. The owner sees no claimant, and reuses the block for "private". The borrower claims again by its old address, and reads that. So an owner has to free the block and allocate another.
5. **A full region stops a borrower from protecting itself.** In a heap of 4,096 bytes, an owner allocates 100 bytes, lends them and fills the rest. A borrower with 2,048 bytes of unused quota is refused its claim as `:no_room`, since the record needs 32 bytes of the region.

## 2027-01-09, at d077229
**No bug found.** This review looked where the one above didn't. That one's five questions are still open.

### What was tried
All of it ran from separate programs that import the package, apart from the package's own release.
- 1,200,000 random steps on 400 heaps with up to 200 components, against a model that knows where every block and claim record is. So `:no_room` was checked exactly, with many requests at the size of the largest gap or a byte either side. All 395,574 refusals were right, and an optimized and a development build agreed.
- Every capacity from 0 to 2,200, filled with empty blocks, and `address_at` at every position in and around each.
- 4,294,967,295 real claims on one block. The next was `:too_many_claims`, and the claimant's removal took a microsecond.
- 2,000,000 claimants on one block, with half of them replaced three times. `block` listed them in order in under 0.2 s, and the region ended up whole. `blocks` listed 8,388,608 blocks in 0.2 s.
- Four real cores sharing a heap behind a lock, with 800,000 components coming and going, and a plug-in stopped 20 times by a CPU limit and then removed. No claimed block changed, and nothing leaked.
- Freezing or freeing a block partway through an expression that writes to it, two overlapping loans from `bytes`, and editing a handle. The compiler refuses each. A copy between or within blocks compiles only with `copy heap.read(…)`, and is then right even where they overlap.
- `stet release` of the package, and an importer's `stet prove deps` and `must only panic explicitly`. Each passes.

Builds for JavaScript and WebAssembly weren't tried.

### For the owner to decide
None of these gave a wrong answer, but each could hurt a user. The worst is first.

1. **Honest trimming can strand most of a region.** This is the ticket's own example, with no attacker. In a heap of 16 MiB, two encoders each allocate 64 KiB, then each trims to 9 KiB and keeps its packet, and they repeat. After 449 packets both are refused as `:no_room`, with 12,624,864 bytes (75%) unused. Eight encoders get 291 packets, with 84% unused, and one alone gets 1,808. What a trim saves can be used again at once, but often only for something smaller than the next 64 KiB. README.md warns of fragmenting by another component, but not that the use it recommends does this.
2. **The system's memory is really taken by `allocate`, and not by `new`.** On Linux, `ClaimHeap.new` of 1 GiB took 0.01 ms and left the process with 0.4 MB resident. Allocating all of it raised that to 1 GiB and took up to 0.8 s, against 0.03 s the second time. README.md says that `allocate` takes "no memory from the system", which holds only in that it makes no request. So a host can make a heap that its device can't back, and find out only when a plug-in uses its quota. Running out wasn't tried. Should `new` touch the region, or README.md say so?
3. **A plug-in can test guesses at the secret without calling the host.** It makes a heap of its own for each guess, and compares a handle from it with its own. That found the secret 68,936,894 in 3.6 s, so a 32-bit secret, or one from the clock, would fall in minutes. The 63 bits in README.md's examples are out of reach. But `new` accepts any number, and README.md's text asks only for a random one, though the comment on `new` does say "large".
4. **An importer under `must not panic` can't be released.** A file with that line that only calls `allocate` is rejected with "`allocate` may panic", though README.md rightly says that it can't. Writing `claim never panics` on the calling function in its place does prove. README.md doesn't mention this.
