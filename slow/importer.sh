#!/bin/sh
# Tries two hosts that import the package and make every call. A host proves part of the package
# again, without its saved proofs, so a change can pass the gate and still break one.
#
# The first is an ordinary program. It has to prove the package's `proved require` lines, and that
# the claims on ClaimHeap still hold when it edits bytes in place. The second makes its calls under
# `must not panic`, on the stricter terms that core/README.md explains.
#
# They take a minute or two, so this is run by hand, from the top of the package.
set -e
. test/support/host.sh

# The ordinary host.
cat > src/main.stet <<'END'
import local/claimheap { ClaimHeap }

fn number(edit buffer: [u8]) {
  for at in 0..buffer.size { buffer[at] = u8.wrap(at) }
}

fn main() {
  var heap = ClaimHeap.new(4096, secret: 7)
  owner = heap.add_component(quota: 1024)
  borrower = heap.add_component(quota: 1024)
  block = heap.allocate(owner, 100)
  heap.write(owner, block, "a heron")
  heap.claim(borrower, block.plus(50))
  message = heap.allocate(owner, 100)
  heap.trim(owner, message, 10)
  view = heap.narrow(message.plus(2), 5).read_only()
  heap.freeze(owner, view)
  Console.print("{heap.read(owner, view, 5).size} {heap.rights(view)?.is_frozen else false}")
  heap.free(owner, block)
  heap.remove_component(owner)

  number(edit heap.bytes(borrower, block, 50))
  edit row = heap.bytes(borrower, block, 10)
  for edit byte in row { byte +%= 1 }

  found = heap.address_at(block.position) else panic("the block is claimed")
  Console.print("{heap.block(found)?.size else 0} {heap.blocks().size}")
  heap.release(borrower, block)
  Console.print("{heap.usage(borrower)?.charge else -1} {heap.free_bytes()}")
}
END
stet prove --thorough

# The host under `must not panic`, which can make every call but add_component there.
cat > src/buffers.stet <<'END'
must not panic

import local/claimheap { Address, Capacity, ClaimHeap, Component, Refusal }

pub fn new_heap(capacity: Capacity, secret: Int) -> ClaimHeap { ClaimHeap.new(capacity, secret) }

pub fn allocate(edit heap: ClaimHeap, owner: Component, size: Int) -> Address fails Refusal {
  heap.allocate(owner, size)
}

pub fn fill(edit heap: ClaimHeap, owner: Component, target: Address, size: Int) fails Refusal {
  heap.bytes(owner, target, size).fill(1)
}

pub fn write(edit heap: ClaimHeap, owner: Component, target: Address, source: [u8]) fails Refusal {
  heap.write(owner, target, source)
}

pub fn finish(edit heap: ClaimHeap, owner: Component, target: Address, size: Int) fails Refusal {
  heap.trim(owner, target, size)
  heap.freeze(owner, target)
}

pub fn borrow(edit heap: ClaimHeap, borrower: Component, given: Address, offset: Int, size: Int)
    -> List<u8> fails Refusal {
  loan = heap.narrow(given.plus(offset), size).read_only()
  heap.claim(borrower, loan)
  seen = copy heap.read(borrower, loan, size)
  heap.release(borrower, loan)
  seen
}

pub fn leave(edit heap: ClaimHeap, owner: Component, target: Address) fails Refusal {
  heap.free(owner, target)
  heap.remove_component(owner)
}

pub fn look(heap: ClaimHeap, component: Component, position: Int, size: Size) -> List<Int?> {
  found = heap.address_at(position) else return []
  [
    heap.rights(found)?.size,
    heap.block(found)?.size,
    heap.blocks().size,
    heap.usage(component)?.charge,
    heap.free_bytes(),
    claimheap.block_cost(size),
  ]
}
END
cat > src/main.stet <<'END'
import ./buffers

fn main() {
  var heap = buffers.new_heap(4096, secret: 7)
  owner = heap.add_component(quota: 1024)
  block = buffers.allocate(edit heap, owner, 100)
  buffers.fill(edit heap, owner, block, 100)
  buffers.write(edit heap, owner, block, "a heron")
  buffers.finish(edit heap, owner, block, 7)
  Console.print(buffers.borrow(edit heap, owner, block, 2, 5).utf8_lossy())
  Console.print("{buffers.look(heap, owner, block.position, 7).size}")
  buffers.leave(edit heap, owner, block)
}
END
stet release
