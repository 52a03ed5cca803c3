# claimheap
A heap for components that don't trust each other, such as the plug-ins in one device. A borrower can claim a block against its own quota, from any address in it. The block then lives until its owner and every claimant have let go, even if the owner frees it or is shut down.

Add it to a project with `stet add PATH_TO_THIS_FOLDER local/claimheap`.

```stet
import local/claimheap { ClaimHeap }

fn main() {
  var heap = ClaimHeap.new(64 * 1024, secret: Random.below(Int.max_value()))
  camera = heap.add_component(quota: 8192)
  encoder = heap.add_component(quota: 8192)

  pixels = heap.allocate(camera, 4000).plus(2000)
  heap.write(camera, pixels, "a heron")

  heap.claim(encoder, pixels)    // The encoder now pays for the whole block, and for a record.
  heap.remove_component(camera)  // The block lives on.
  Console.print(heap.read(encoder, pixels, 7).utf8_lossy())
  heap.release(encoder, pixels)  // Now it's gone.
}
```

demo/main.stet is a longer example, which `stet run demo/main.stet` runs.

Your program is the *host*. It keeps the heap, and passes the right `Component` for whichever plug-in is calling. Plug-ins pass each other `Address` values. An address gives the right to claim its whole block, and to use as much of it as its limits allow. It can't be forged without the heap's secret. Once its block is gone, it finds nothing, even if the memory has been reused. Draw a new secret for each heap, as above, and keep it private: heaps with the same secret accept each other's handles and addresses.

**A secret needs 63 unpredictable bits. Never use 32 bits, or the clock.** A plug-in can test guesses in private, without calling the host: it makes a heap of its own for each guess, and compares a handle from that with its own. At millions of guesses a second, a 32-bit secret falls in minutes, and you'd see nothing. The heap can't tell how a number was drawn, so it accepts any.

| On behalf of a component | What it does |
|-|-|
| `allocate(owner, size)` | Returns the address of a new block of zeros. `address.plus(n)` moves an address. |
| `free(owner, address)` | Lets go of a block as its owner. |
| `trim(owner, address, size)` | Cuts a block down to its first `size` bytes, in place, unless it's frozen or another component has claimed it. |
| `claim(claimant, address)` | Keeps the block alive. |
| `release(claimant, address)` | Undoes one claim. |
| `read(keeper, address, size)` | Returns bytes to read without a copy, if the component owns the block or has a claim on it, and they're in the address's reach. |
| `bytes(keeper, address, size)` | Returns them to change in place, unless the address is read-only or the block is frozen. |
| `write(keeper, address, source)` | Copies bytes in, on the same terms as `bytes`. |
| `narrow(address, size)` | Returns an address that reaches just `size` bytes from there on. `address.read_only()` gives one that can't change any. |
| `freeze(owner, address)` | Makes the block read-only for everyone, for as long as it lives. |
| `rights(address)` | Gives the `position` and `size` of its reach, `is_read_only` and `is_frozen`. |
| `block(address)` | Says who keeps the block alive: its owner if it has one, and its claimants, by `id`. The `start` that it gives has the address's limits. |
| `usage(component)` | Returns its quota and its charge. |

| For the host alone | What it does |
|-|-|
| `ClaimHeap.new(capacity, secret)` | Makes a region of up to 4 GiB less 32 bytes, and takes all of its memory from the system at once. |
| `add_component(quota)` | Adds a component. A quota is a ceiling, and sets no memory aside. |
| `remove_component(component)` | Frees its blocks and releases its claims. |
| `blocks()` | Says who keeps each block alive, by addresses with no limits. |
| `address_at(position)` | Makes an address with no limits from a bare number anywhere in a live block. So don't call it on a plug-in's word. |
| `free_bytes()` | Says how much of the region is unused. |

A call that can't be allowed fails with a `Refusal`, such as `:over_quota`, `:no_room` or `:no_such_block`.

A module of yours that begins `must not panic` can make every call but `add_component`. Make that one from a module without the line.

## Limited loans
An owner can lend part of a block, lend it read-only, or freeze it so that even the owner can't change what a borrower has checked.

```stet
import local/claimheap { ClaimHeap }

fn main() {
  var heap = ClaimHeap.new(64 * 1024, secret: Random.below(Int.max_value()))
  camera = heap.add_component(quota: 8192)
  encoder = heap.add_component(quota: 8192)
  frame = heap.allocate(camera, 4000)
  heap.write(camera, frame.plus(1000), "a heron")

  loan = heap.narrow(frame.plus(1000), 100).read_only()
  heap.claim(encoder, loan)
  Console.print(heap.read(encoder, loan, 7).utf8_lossy())                    // a heron
  heap.write(encoder, loan, "a crane") catch e { Console.print(e.name) }     // read_only
  _ = heap.read(encoder, loan.plus(-1), 1) catch e { Console.print(e.name) } // out_of_bounds

  // The camera's own address can still write, until it freezes the block.
  heap.freeze(camera, frame)
  if heap.rights(loan)?.is_frozen == true { Console.print("It can't change now.") }
}
```

Limits belong to the address, so they bind whoever uses it, and stay with it when it's moved. They govern bytes alone: a claim through a limited address still keeps the whole block, and pays for all of it. Use `read` for a read-only address or a frozen block, since `bytes` refuses those even if you only mean to look.

## Trimming
An owner that allocated for the worst case can give back what it didn't use, with no copy and no spare quota or room. But that can strand most of a region, so read [When to copy instead](#when-to-copy-instead) first.

```stet
import local/claimheap { ClaimHeap }

fn main() {
  var heap = ClaimHeap.new(64 * 1024, secret: Random.below(Int.max_value()))
  encoder = heap.add_component(quota: 8192)
  sender = heap.add_component(quota: 2048)
  packet = heap.allocate(encoder, 4000)
  heap.write(encoder, packet, "a heron")

  heap.trim(encoder, packet, 7)  // It now costs 48 bytes, so the sender can afford it.
  heap.claim(sender, packet)
  heap.trim(encoder, packet, 1) catch e { Console.print(e.name) }  // claimed
}
```

Trim a block before you lend it or freeze it. A borrower relies on all of its bytes, so a trim that would cut any off is refused as `:read_only` if the block is frozen, or as `:claimed` while another component has a claim on it.

Older addresses go on working in what's left, and a narrowed one keeps the part of its reach that's left. One whose position was cut off finds nothing until it's moved back into the block.

### When to copy instead
A trimmed block stays where it is. If another block was allocated after it in the meantime, what the trim gives back is a gap that's too small for the next worst case. The heap can't know what will be trimmed, so it doesn't guard against that. In 16 MiB, encoders that each allocate 64 KiB, keep a packet of 9 KiB and repeat are refused as `:no_room` after this many packets (`stet run bench/trimming.stet`):

| Encoders at once | Trimming | Copying |
|-|-:|-:|
| 1 | 1,808, with under 1% unused | 1,807, with under 1% unused |
| 2 | 449, with 75% unused | 1,786, with 2% unused |
| 8 | 291, with 84% unused | 1,786, with 2% unused |

So trim when the result is freed soon, when little is cut off, or when nothing else is allocated between the allocation and its trim. Copy when small results are kept while other large blocks are being filled. That needs quota and room for both blocks for a moment, and gives the packet a new address:

```stet
packet = heap.allocate(encoder, used)
heap.write(encoder, packet, copy heap.read(encoder, buffer, used))
heap.free(encoder, buffer)
```

## Charges
A component pays once for each block that it keeps alive, as owner, claimant or both. That's `block_cost(size)`: the size rounded up to 16, plus 32. It also pays `record_cost`, 32 bytes, for each block that it has claims on. Keepers don't split a block's cost, so nobody's charge rises when another lets go.

Blocks and claim records share the region. Outside it are an index of 1.2% of the capacity, 3 KB of free lists and the table of components.

`ClaimHeap.new` writes to all of the region and its index, so a device that can't back a heap finds out then, and filling it needs no more memory. Only the host's `add_component`, and the lists that `block` and `blocks` return, take any later. The pages aren't locked, so a system with swap may still move them out.

## Speed
Making a heap takes time in proportion to its capacity: from 15 to 200 ms for 256 MiB, depending on how readily the system supplies pages.

Finding a block from an address takes constant time. Finding a component's claim on it takes at most one step more than log2 of the most components there have been at once, rounded up. Removing a component does that once for each of its claims, and constant work for each of its blocks, whatever their sizes. `trim` takes constant time, and so does `allocate`, granted or refused, apart from the zeroing.

None of that grows with the number of gaps. Gaps under 1 KiB are found, added and taken out with no search. Larger ones are in trees of their sizes, with one level for each doubling from 1 KiB up, so a search goes down at most 7 levels for a gap of 64 KiB, and 22 for the largest. A call makes only a few searches for each block or record. Among 50,000 gaps that are 16 bytes too small, a refusal takes under 10 ns, as it does among 50.

These are from bench/main.stet (`stet build bench/main.stet -o tmp/bench && tmp/bench`), on one x86-64 core, with blocks of 16 to 512 bytes used in random order. The larger heap mostly waits for memory.

| | 1,000 blocks | 1,000,000 blocks |
|-|-:|-:|
| Free, then allocate | 60 ns | 450 ns |
| Claim, then release | 30 ns | 350 ns |
| Write 8 bytes | 5 ns | 80 ns |
| Remove a component that was just active, for each holding | 12 ns | 12 ns |

With 100,000 other claimants on a block, a claim and a release take 110 ns.

## What's proved
These hold in every state that a heap can reach, whatever the components pass in or write. The proofs go down to the bytes of the region, and cover the allocator, the index and the claim records. A component *keeps* a block if it owns it or has a claim on it.

- **Lifetimes.** A block lives for as long as someone keeps it, and no longer. A new block is all zeros. Its bytes change only when a keeper changes them, by `write` or through `bytes`. Its size changes only when its owner trims it.
- **Others' holdings.** No call for one component, even its removal, changes another's charge, quota or claims, or which blocks it owns. Nor does adding a component.
- **Charges.** A component's charge is always the cost of the blocks that it keeps, plus a record for each block that it has claims on. It's never past its quota.
- **Freeing and claiming.** The owner can always `free` a block, a claimant can always `release` it, and nobody else can. `claim` adds one claim and `release` takes one away. None of the three affects any other block.
- **Refusals.** An allocation or a claim is refused as `:over_quota` if it would exceed the quota, and only then. A valid one within the quota succeeds, unless no gap is large enough or the limit on repeated claims is reached. A refused call changes nothing.
- **Removal.** A removed component holds nothing, and its handle never works again. The blocks that remain are just those that others keep.
- **No leaks.** `free_bytes` is always the capacity less the live blocks and their records.
- **Bytes.** `read` succeeds if the address is in a block that the caller keeps and the range is inside the address's reach, and only then. `bytes` and `write` also need an address that isn't read-only and a block that isn't frozen. Each touches just that range, and nothing that's stored there can damage the heap's records.
- **Limits.** `narrow` accepts just the ranges that are inside an address's reach, and its result reaches just that range. No address from `plus`, `read_only`, `narrow` or `block` can read or change a byte that the original couldn't, wherever the two are moved. Limits make no difference to claiming, releasing, trimming or freeing. Addresses from `allocate`, `blocks` and `address_at` reach their whole block. `rights` reports the limits that the other calls enforce.
- **Freezing.** The owner can always `freeze` a block, and that's the only way that one is frozen. It then stays frozen, with the same bytes, for as long as it lives. Freezing changes no other block, and nobody's bytes, holdings or charge. Doing it again changes nothing.
- **Trimming.** Only the owner can trim, and a trim never grows a block. The owner can cut a block to any smaller size from 0 up, unless the block is frozen or another component keeps it. A trim to the present size succeeds even then, and changes nothing. The bytes that are left stay where they were, unchanged, and so do all other blocks. The owner's charge falls, and `free_bytes` rises, by just as much as the block's cost falls. That memory is free at once, in one gap. An address finds nothing if its position was cut off, and otherwise keeps what's left of its reach.
- **Addresses.** An address finds its own block from anywhere inside it, and `plus` moves it by just the offset. It has that block's serial number, and finds no block that has a different one. Each new block takes the next number. So an address finds nothing once its block is gone, or when it's moved into another block, unless the heap has made 2^64 blocks and the numbers have wrapped.
- **Other heaps.** No address or handle works in two heaps whose secrets differ.
- **Who keeps a block.** `block` and `blocks` name the owner and every claimant, with its number of claims, and nobody else. `blocks` has every live block.
- **No panics.** No call panics, apart from `add_component`. Indexes and sums are still checked at run time, but those checks are proved never to fail.
- **Calls end.** `allocate`, `free`, `trim`, `freeze`, `claim`, `release`, `read`, `write`, `narrow` and `remove_component` always end, and ask the system for no memory.

### What the proofs leave out
**Components can still get in each other's way.** One can fill or fragment the region, so that others are refused as `:no_room` within their quotas. A small quota is enough: with 64 KiB, a component that trims can leave a region of 16 MiB with no gap for 17 KiB. And a loan can't be taken back. While the block lives, a borrower that has released it can claim it again, which stops a trim and lets it use whatever bytes its address allows.

**The host is trusted.** It has to pass the right `Component`, and draw a secret that can't be guessed, and keep it. Every address and handle holds the secret in a private field, which the compiler hides from Stet code, but no proof or test covers that. So never let a plug-in see the raw memory of one.

**The host can still panic.** It does if it passes a capacity outside its range, or gives `add_component` or `block_cost` a number that's negative or over 2^56. So check such a number first if it comes from a plug-in. The proofs also assume that the system has memory for `ClaimHeap.new`, `block` and `blocks`.

### Where the proofs are
The claims are in claimheap.stet and proved.stet. They're worded in terms of core/models/ledger.stet, a plain model of who holds what, which exists only in proofs. A program that imports the package proves part of it again, which adds about a minute to its first `stet prove` or release. After a change, run slow/importer.sh to check that one still can.

## What's only tested
- That the time of a call doesn't grow with the number of gaps. test/allocation_time.stet compares allocations, refusals, trims, claims and frees among up to tens of thousands of gaps with those among few, at drawn sizes. core/region.tests checks the trees' shape.
- That removal takes time proportional to a component's own holdings. test/removal_time.stet compares 100 holdings with 20,000, of each kind, and an empty heap with one that has two million others. The rest of what Speed says is measured or tested too.
- That a new heap's memory is really there, so that filling it takes no more. test/resident_memory.sh measures that on Linux, in an optimized build.
- That a host under `must not panic` can be released. test/host_without_panics.sh tries one that allocates, and slow/importer.sh one that makes every call.
- Which `Refusal` a call fails with, apart from `:over_quota`, and that `block` and `blocks` are in order and list nothing twice. tests/model.tests checks these against a separate model on random steps, along with most of what's proved.
- That a program can't change bytes through `read`, or edit an address's limits. The compiler refuses those, which test/misuse.sh checks.
- That two addresses at one position in a block are equal just when their limits are, however they were narrowed (tests/limits.tests). Two whose reaches become the same by a trim needn't be equal.
- That `add_component` doesn't panic. It does so on purpose at the limit of 4,294,967,295 components at once, which no test reaches.
- Claims that race with their owner's removal or with a trim, writes that race with a freeze (tests/tasks.tests), and the built code on the largest region (slow/largest_region.stet, which is run by hand).
