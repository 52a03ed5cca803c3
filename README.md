# claimheap
This package is a heap for components that don't trust each other, such as the plug-ins in one device. A borrower can claim a block against its own quota, from any address in it. The block then lives until its owner and every claimant have let go, even if the owner frees it or is shut down.

Your program is the *host*. It holds the heap, and makes each call on behalf of the component that asked for it. Components lend each other blocks by passing an `Address`. A component *keeps* a block if it owns it or has a claim on it.

## A first program
Make a project with `stet new app tool empty`. In app/, run `stet add PATH_TO_THIS_FOLDER local/claimheap`, and save this as src/main.stet.

```stet
import local/claimheap { ClaimHeap }

fn main() {
  var heap = ClaimHeap.new(64 * 1024, secret: Random.below(Int.max_value()))
  camera = heap.add_component(quota: 8192)
  encoder = heap.add_component(quota: 8192)

  frame = heap.allocate(camera, 4000)
  heap.write(camera, frame.plus(1000), "a heron")
  loan = heap.narrow(frame.plus(1000), 100).read_only()

  heap.claim(encoder, loan)
  heap.remove_component(camera)  // The claim keeps the frame alive.
  Console.print(heap.read(encoder, loan, 7).utf8_lossy())
  heap.write(encoder, loan, "a crane") catch refusal { Console.print(refusal.name) }

  heap.release(encoder, loan)
  if heap.block(loan) is none { Console.print("the frame is gone") }
}
```

Then `stet run` prints this.

```text
a heron
read_only
the frame is gone
```

For a longer example, run `stet run demo/main.stet` in this folder. Read [Limits that a host must know](#limits-that-a-host-must-know) before you write a real host.

## The calls
A call that can't be allowed fails with a `Refusal`, such as `:over_quota` or `:no_room`, and changes nothing.

| For a component | What it does |
|-|-|
| `allocate(owner, size)` | Returns the address of a new block of zeros. |
| `free(owner, address)` | Lets go of a block as its owner. |
| `claim(claimant, address)` | Keeps any live block alive, even one that its owner has freed. |
| `release(claimant, address)` | Undoes one claim. |
| `read(keeper, address, size)` | Returns bytes without a copy. Use it whenever you only mean to look. |
| `bytes(keeper, address, size)` | Returns bytes to change in place, unless the address is read-only or the block is frozen. |
| `write(keeper, address, source)` | Copies bytes in, on the same terms as `bytes`. |
| `freeze(owner, address)` | Makes a block read-only for everyone, for as long as it lives. |
| `trim(owner, address, size)` | Cuts a block down to its first `size` bytes, in place, with no need for spare quota or room. |
| `address.plus(n)` | Moves an address. |
| `address.read_only()` | Returns an address that can't change any byte. |
| `narrow(address, size)` | Returns an address that reaches just `size` bytes from there on. |
| `rights(address)` | Says which bytes an address reaches, and whether they're read-only or frozen. |
| `block(address)` | Names a block's owner and claimants by `id`. Its `start` has the address's limits. |
| `usage(component)` | Returns a component's quota and charge. |

| For the host alone | What it does |
|-|-|
| `ClaimHeap.new(capacity, secret)` | Makes a heap, whose blocks and claim records share a *region* of that size. |
| `add_component(quota)` | Adds a component, and returns its handle. |
| `remove_component(component)` | Frees its blocks and releases its claims. |
| `blocks()` | Says who keeps each block alive. |
| `address_at(position)` | Makes an address from a bare number anywhere in a live block. |
| `free_bytes()` | Says how much of the region is unused. |

Being narrowed or read-only is a limit of the address, so it binds even the owner, and stays with the address when it's moved. It governs bytes alone, so a claim through such an address keeps the whole block, and pays for all of it.

A component pays once for each block that it keeps. That's `block_cost(size)`, which is the size rounded up to 16, plus 32. It also pays `record_cost`, 32 bytes, for each block that it has claims on, however many. Keepers don't split a block's cost, so nobody's charge rises when another lets go.

## Limits that a host must know
**The secret needs 63 unpredictable bits.** Draw a new one for each heap, as above, since heaps with the same secret accept each other's handles and addresses. Never use 32 bits, or the clock. A component can test millions of guesses a second with heaps of its own, so a 32-bit secret falls in minutes, and you'd see nothing. The heap can't tell how a number was drawn, so it accepts any.

**The host is trusted.** It has to pass the right `Component`. It mustn't call `address_at` or `blocks` on a component's word, since their addresses have no limits. Nor may a component see the raw memory of an address or a handle, since each holds the secret. The compiler hides that field from Stet code, but no proof or test covers that.

**A quota sets no memory aside.** One component can fill or fragment the region, so that the others' allocations and claims are refused as `:no_room` within their quotas. With a quota of just 64 KiB, one that trims can leave a region of 16 MiB with no gap for 17 KiB.

**A loan can't be taken back.** While a block lives, a borrower that has released it can claim it again, and use whatever bytes its address allows. No byte can be trimmed from a block that another component has claimed (`:claimed`) or that's frozen (`:read_only`). So trim a block before you lend it or freeze it.

**Trimming can strand most of a region.** If another block was allocated after the trimmed one, what the trim gives back is too small for the next block of the original size. In 16 MiB, encoders that each allocate 64 KiB, keep a packet of 9 KiB and repeat run out of room after this many packets (`stet run bench/trimming.stet`).

| Encoders at once | Trimming | Copying |
|-|-:|-:|
| 1 | 1,808, with under 1% unused | 1,807, with under 1% unused |
| 2 | 449, with 75% unused | 1,786, with 2% unused |
| 8 | 291, with 84% unused | 1,786, with 2% unused |

So trim when the result is freed soon, when little is cut off, or when nothing else is allocated before the trim. Otherwise copy, which needs quota and room for both blocks for a moment, and gives a new address.

```stet
packet = heap.allocate(encoder, used)
heap.write(encoder, packet, copy heap.read(encoder, buffer, used))
heap.free(encoder, buffer)
```

**A heap takes its memory when it's made,** so a device that can't back it finds out then. That takes time in proportion to the capacity, from 15 to 200 ms for 256 MiB. Besides the region, it has an index of 1.2% of the capacity, 3 KB of free lists and a table of components. Later, only `add_component`, `block` and `blocks` take more. The pages aren't locked, so a system with swap may still move them out.

**The host's own numbers can cause a panic.** A capacity has to be from 0 to 4 GiB less 32 bytes, and a number for `add_component` or `block_cost` from 0 to 2^56, so check one that comes from a component. `add_component` also panics if there are already 4,294,967,295 components. A module of yours under `must not panic` can make every call but that one.

**Claims and serial numbers are finite.** A component can have up to 4,294,967,295 claims on one block, and one more is refused. An address is tied to its block by a serial number, and those wrap after 2^64 blocks.

**A host proves part of the package again,** which adds about a minute to its first `stet prove` or release.

## Speed
Finding a block from an address takes constant time. So do `trim` and `allocate`, granted or refused, apart from the zeroing. Finding a component's claim takes at most one step more than log2 of the most components there have been at once, rounded up. Removing a component does that for each of its claims, and constant work for each of its blocks, whatever their sizes.

None of that grows with the number of gaps. Gaps under 1 KiB need no search. For larger ones, a call makes a few searches for each block or record, which go down at most 7 levels for a gap of 64 KiB and 22 for the largest. Among 50,000 gaps that are 16 bytes too small, a refusal takes under 10 ns, as it does among 50.

These times are from `stet build bench/main.stet -o tmp/bench && tmp/bench`, on one x86-64 core, with blocks of 16 to 512 bytes used in random order. With 100,000 other claimants on a block, a claim and a release take 110 ns.

| | 1,000 blocks | 1,000,000 blocks |
|-|-:|-:|
| Free, then allocate | 60 ns | 450 ns |
| Claim, then release | 30 ns | 350 ns |
| Write 8 bytes | 5 ns | 80 ns |
| Remove a component that was just active, for each holding | 12 ns | 12 ns |

## What's proved
These hold in every state that a heap can reach, whatever the components pass in or write. The proofs go down to the region's bytes. They assume that the system has memory for `ClaimHeap.new`, `block` and `blocks`. The claims are in claimheap.stet and parts/laws.stet.

- **Lifetimes.** A block lives for as long as someone keeps it, and no longer. It starts as zeros, only a keeper can change its bytes, and only a trim changes its size.
- **Other components.** No call for one component, even to add or remove it, changes another's charge, quota or claims, or which blocks it owns.
- **Charges.** A component is charged for just the blocks that it keeps and its records, and never past its quota. `free_bytes` is always the capacity less the live blocks and records.
- **Letting go.** The owner can always free a block, a claimant can always release it, and nobody else can. A claim adds one claim and a release takes one away, and none of the three affects another block. A removed component holds nothing, and its handle never works again.
- **Refusals.** An allocation or a claim is `:over_quota` just when it would exceed the quota. Any other valid one succeeds, unless no gap is large enough or the limit on claims is reached. A refused call changes nothing.
- **Bytes.** `read` succeeds just when the caller keeps the block and the address reaches the range. `bytes` and `write` also need an address that isn't read-only and a block that isn't frozen. Each touches just that range, and can't damage the heap's records.
- **Narrow and read-only addresses.** `narrow` accepts just the ranges within an address's reach, and its result reaches just that range. No address from `plus`, `read_only`, `narrow` or `block` allows a byte that the original didn't. Those from `allocate`, `blocks` and `address_at` reach their whole block. Limits make no difference to claiming, releasing, trimming or freeing, and `rights` reports them truly.
- **Freezing.** The owner can always freeze a block, and nothing else freezes one. It then stays frozen, with the same bytes, for as long as it lives. No other block, holding or charge changes, and freezing it again changes nothing.
- **Trimming.** The owner alone can cut a block to any smaller size, unless it's frozen or another component keeps it. A trim to its present size succeeds even then, and changes nothing. The bytes that are left stay where they were, as do all other blocks. What the block's cost falls by comes off the owner's charge, and is free at once, in one gap. An address finds nothing if its position was cut off, and otherwise keeps what's left of its reach.
- **Addresses.** An address finds its block from anywhere inside it. Until the serial numbers wrap, it finds no other block, even in the same memory. No address or handle works in two heaps whose secrets differ.
- **Who keeps a block.** `block` and `blocks` name the owner and every claimant, with its number of claims, and nobody else. `blocks` has every live block.
- **No panics.** No call but `add_component` panics, if the host's own numbers are in range.
- **Calls end.** `allocate`, `free`, `trim`, `freeze`, `claim`, `release`, `read`, `write`, `narrow` and `remove_component` always end, and ask the system for no memory.

## What's only tested
- All that Speed says is only tested or measured. Scripts compare calls among tens of thousands of gaps with calls among few, and removals of 100 holdings with 20,000, and among two million others.
- A script checks, on Linux, that a new heap already has its memory.
- Scripts check that a host under `must not panic` can be released, and that the compiler refuses a write through `read` or an edit of an address's limits.
- Which `Refusal` a call fails with, apart from `:over_quota`, is tested against a separate model on random steps. So is that `block` and `blocks` are in order and list nothing twice.
- Tests check when two addresses are equal, and calls that race with a removal, a trim or a freeze.
- Tests check that `add_component` doesn't panic, but none reaches the limit on components.

## Changing the package
Start with core/README.md, which explains how the code is laid out, and NOTES.md, which has the finer rules. A change has to pass `stet prove --thorough` and `stet test --thorough --scripts`.

| Where | What belongs there |
|-|-|
| tests/ | Tests of the package as its users see it, with a file for each subject. Most new tests go here. |
| A .tests file beside a module | Tests that need that module's private names. |
| test/ | Scripts, for what only a real build or a real host shows, such as time and memory. Their helpers are in test/support/. |
| slow/ | Checks to run by hand after a change: `sh slow/importer.sh` tries two hosts, and `stet run slow/largest_region.stet` needs over 4 GiB. |
| bench/ | Programs that print the figures on this page. |
