# claimheap
A heap for components that don't trust each other, such as the plug-ins in one device. A borrower can claim a block against its own quota, from any address in it. The block then lives until its owner and every claimant have let go, even if the owner frees it or is shut down.

Add it to a project with `stet add PATH_TO_THIS_FOLDER local/claimheap`.

```stet
import local/claimheap { ClaimHeap }

fn main() {
  var heap = ClaimHeap.new(64 * 1024, secret: Random.below(Int.max_value()))
  camera = heap.add_component(quota: 8192)
  encoder = heap.add_component(quota: 8192)

  pixels = heap.allocate(camera, 4000).plus(2000)
  heap.write(camera, pixels, "a heron")

  heap.claim(encoder, pixels)    // The encoder now pays for the whole block, and for a record.
  heap.remove_component(camera)  // The block lives on.
  Console.print(heap.bytes(encoder, pixels, 7).utf8_lossy())
  heap.release(encoder, pixels)  // Now it's gone.
}
```

demo/main.stet is a longer example, which `stet run demo/main.stet` runs.

Your program is the *host*. It keeps the heap, and passes the right `Component` for whichever plug-in is calling. Plug-ins pass each other `Address` values. An address gives the right to claim its whole block, and can't be forged as long as the secret is random and private. Once its block is gone, it finds nothing, even if the memory has been reused.

| On behalf of a component | What it does |
|-|-|
| `allocate(owner, size)` | Returns the address of a new block of zeros. `address.plus(n)` moves an address. |
| `free(owner, address)` | Lets go of a block as its owner. |
| `claim(claimant, address)` | Keeps the block alive. |
| `release(claimant, address)` | Undoes one claim. |
| `bytes(keeper, address, size)` | Returns bytes to read or change in place, if the component owns the block or has a claim on it. |
| `write(keeper, address, source)` | Copies bytes in, on the same terms. |
| `block(address)` | Says who keeps the block alive: its owner if it has one, and its claimants, by `id`. |
| `usage(component)` | Returns its quota and its charge. |

| For the host alone | What it does |
|-|-|
| `ClaimHeap.new(capacity, secret)` | Makes a region of up to 4 GiB less 32 bytes. |
| `add_component(quota)` | Adds a component. A quota is a ceiling, and sets no memory aside. |
| `remove_component(component)` | Frees its blocks and releases its claims. |
| `blocks()` | Says who keeps each block alive. |
| `address_at(position)` | Makes an address from a bare number anywhere in a live block. |
| `free_bytes()` | Says how much of the region is unused. |

A call that can't be allowed fails with a `Refusal`, such as `:over_quota`, `:no_room` or `:no_such_block`.

## Charges
A component pays once for each block that it keeps alive, as owner, claimant or both. That's `block_cost(size)`: the size rounded up to 16, plus 32. It also pays `record_cost`, 32 bytes, for each block that it has claims on. Keepers don't split a block's cost, so nobody's charge rises when another lets go.

Blocks and claim records share the region. Outside it are an index of 1.2% of the capacity, 3 KB of free lists and the table of components.

## Speed
Finding a block from an address takes constant time. Finding a component's claim on it takes at most one step more than log2 of the most components there have been at once, rounded up. Removing a component does that once for each of its claims, and constant work for each of its blocks, whatever their sizes. `allocate` takes constant time plus the zeroing, except that for a block of about 1 KiB or more, when no clearly larger gap is left, it looks through the gaps of nearly that size.

These are from bench/main.stet (`stet build bench/main.stet -o tmp/bench && tmp/bench`), on one x86-64 core, with blocks of 16 to 512 bytes used in random order. The larger heap mostly waits for memory.

| | 1,000 blocks | 1,000,000 blocks |
|-|-:|-:|
| Free, then allocate | 90 ns | 490 ns |
| Claim, then release | 45 ns | 540 ns |
| Write 8 bytes | 6 ns | 75 ns |
| Remove a component that was just active, for each holding | 15 ns | 20 ns |

With 100,000 other claimants on a block, a claim and a release take 190 ns.

## What's proved
These hold for every call that returns or is refused.
- No call for one component changes another's charge or quota, or removes it. Nor does adding a component.
- Nobody is charged past their quota.
- An allocation is refused for its quota exactly when the block's cost doesn't fit, and if it succeeds it's charged just that.
- A claim by a component that isn't already keeping the block is refused for its quota exactly when the block and a record don't fit, and if it succeeds it's charged just that. Finding the block, its cost and its keepers is only tested.
- A refused `allocate`, `free`, `claim`, `release`, `write` or `remove_component` changes nothing. The compiler also checks that these six take no memory from the system.

## What's only tested
- Against a plain model, on random steps: that a block and its bytes last just as long as someone keeps it, that nobody can cancel another's claim, that refunds are right, that stale addresses find nothing, and that `block` and `blocks` name the right keepers.
- That chunks never overlap, and `:no_room` means that no gap fits.
- That forged headers and another heap's handles are refused.
- That removing a component is about as quick among two million other holdings as alone (test/removal_time.stet), and that the largest region works (slow/largest_region.stet, which is run by hand).

That no call panics is tested and not proved. Indexes and sums in the region are checked at run time.
