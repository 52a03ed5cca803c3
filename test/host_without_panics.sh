#!/bin/sh
# Releases a host that has a module under `must not panic`. A host proves that again for itself, on
# stricter terms than the package's own `claim never panics`, so only a real one shows that it can.
set -e
package=$PWD
host=$(mktemp -d)
trap 'rm -rf "$host"' EXIT
cd "$host"
mkdir src
cp "$package/package.stet" .
stet add "$package" local/claimheap

cat > src/buffers.stet <<'END'
must not panic

import local/claimheap { Address, ClaimHeap, Component, Refusal }

pub fn allocate(edit heap: ClaimHeap, owner: Component, size: Int) -> Address fails Refusal {
  heap.allocate(owner, size)
}
END
cat > src/main.stet <<'END'
import local/claimheap { ClaimHeap }
import ./buffers

fn main() {
  var heap = ClaimHeap.new(4096, secret: 7)
  owner = heap.add_component(quota: 1024)
  Console.print("{buffers.allocate(edit heap, owner, 100).position}")
}
END
stet release

# Now it makes every call that README.md says never panics.
cat > src/buffers.stet <<'END'
must not panic

import local/claimheap { Address, Capacity, ClaimHeap, Component, Refusal }

pub fn new_heap(capacity: Capacity, secret: Int) -> ClaimHeap { ClaimHeap.new(capacity, secret) }

pub fn allocate(edit heap: ClaimHeap, owner: Component, size: Int) -> Address fails Refusal {
  heap.allocate(owner, size)
}

pub fn fill(edit heap: ClaimHeap, owner: Component, target: Address, size: Int) fails Refusal {
  heap.bytes(owner, target, size).fill(1)
}

pub fn write(edit heap: ClaimHeap, owner: Component, target: Address, source: [u8]) fails Refusal {
  heap.write(owner, target, source)
}

pub fn finish(edit heap: ClaimHeap, owner: Component, target: Address, size: Int) fails Refusal {
  heap.trim(owner, target, size)
  heap.freeze(owner, target)
}

pub fn borrow(edit heap: ClaimHeap, borrower: Component, given: Address, offset: Int, size: Int)
    -> List<u8> fails Refusal {
  loan = heap.narrow(given.plus(offset), size).read_only()
  heap.claim(borrower, loan)
  seen = copy heap.read(borrower, loan, size)
  heap.release(borrower, loan)
  seen
}

pub fn leave(edit heap: ClaimHeap, owner: Component, target: Address) fails Refusal {
  heap.free(owner, target)
  heap.remove_component(owner)
}

pub fn look(heap: ClaimHeap, component: Component, position: Int, size: Size) -> List<Int?> {
  found = heap.address_at(position) else return []
  [
    heap.rights(found)?.size,
    heap.block(found)?.size,
    heap.blocks().size,
    heap.usage(component)?.charge,
    heap.free_bytes(),
    claimheap.block_cost(size),
  ]
}
END
cat > src/main.stet <<'END'
import ./buffers

fn main() {
  var heap = buffers.new_heap(4096, secret: 7)
  owner = heap.add_component(quota: 1024)
  block = buffers.allocate(edit heap, owner, 100)
  buffers.fill(edit heap, owner, block, 100)
  buffers.write(edit heap, owner, block, "a heron")
  buffers.finish(edit heap, owner, block, 7)
  Console.print(buffers.borrow(edit heap, owner, block, 2, 5).utf8_lossy())
  Console.print("{buffers.look(heap, owner, block.position, 7).size}")
  buffers.leave(edit heap, owner, block)
}
END
stet release
