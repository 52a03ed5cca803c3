# Inside the heap
This page is for someone who's changing the package. Its users can't import anything in this folder.

## The layers
claimheap.stet sits on top. It decides whether each call is allowed, and then changes the accounts and the store together. The code in each layer below calls only its own layer and those under it.

| Layer | Files | Its job |
|-|-|-|
| Components and blocks | accounts.stet | It keeps each component's quota and charge, outside the region. |
| | store.stet | It keeps the blocks and claim records, and knows nothing of quotas. |
| What the store is made of | address.stet, reach.stet | They say what an address holds, and which bytes it reaches. |
| | block_index.stet | It finds a block from any position inside it. |
| | claim_tree.stet | It finds a component's record among a block's claims. |
| | holdings.stet | It lists each component's blocks and records, for its removal. |
| | details.stet | It packs a block's padding and frozen flag into one word. |
| The allocator | region.stet | It cuts the region into chunks, and merges the gaps between them. |
| | gap_tree.stet, class_set.stet | They find a gap that's large enough. |
| Bytes and bits | memory.stet | It makes every read and write of the region's bytes. |
| | size_class.stet, bitmap.stet | They do the arithmetic of size classes and of bitmaps. |

## What exists only in proofs
Nothing in models/ or proofs/ is in a build, and nor is any `spec fn` or `ProofOnly` field. A file in proofs/ has the lemmas of the module with the same name. A file in models/ is a plain description of some structure, and the module that stores the structure proves that its bytes agree. So never merge a model with that module, or one slip could change both.

| Model | What it describes | Who proves it of the bytes |
|-|-|-|
| ledger.stet | Who holds which blocks. The public claims are worded in its terms. | store.stet |
| claim_forest.stet | Every block's tree of claim records | claim_tree.stet |
| gap_forest.stet | Every size class's tree of gaps | gap_tree.stet |
| chains.stet | A family of doubly linked lists | holdings.stet and region.stet |
| layout.stet | Where the chunks are, and what their headers say | memory.stet |

## Two kinds of tree
Both are digital search trees, which follow the bits of a key and so never need balancing. They share no code, because they answer different questions.

| | A claim tree | A gap tree |
|-|-|-|
| The question | Which record has just this slot? | Which gap has at least this size? |
| The order of the bits | Lowest first, which keeps the tree shallow while slots are small numbers | Highest first, which keeps the sizes in order |
| A level | Its *depth*, which is 0 at the root | Its *height*, which is 0 where no bits are left |
| The root | In the block's header | In a table outside the region |

## Hosts under `must not panic`
Such a host has to show that none of the package's run-time checks can fail. It proves that again for itself from the package's claims, on stricter terms than the package's own proof has. So a change can pass `stet prove` here and still stop that host's release. These two rules keep it working.

1. **A `proved require` mustn't lead to ordinary code,** even through a `spec fn`, and even in std. The host only assumes that such code returns, and so can't use the condition. That's why `Account.pay` spells out its condition in place of calling `can_afford`, and why `class_height` uses the built-in `leading_zeros` where `height_of` uses `bit_width`.
2. **A function that returns a place mustn't have a check that needs claims to prove.** The host can't use them there. Make the same check first in an ordinary function, where it can. That's why `check_access`, in parts/helpers.stet, checks the range that `bytes` is about to lend.

The gate only tries such a host with `allocate`. After a change to code or claims, run slow/importer.sh, which tries every call.
