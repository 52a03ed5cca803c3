#!/bin/sh
# Adds the package to a new program that makes every call, and proves that program. An importer
# proves the package's `proved require` lines again, without its saved proofs, and has to keep the
# claims on ClaimHeap when it edits bytes in place. So a change can pass here and still break it.
# It takes about a minute the first time, so it is run by hand, from the top of the package.
set -e
package=$PWD
app=$(mktemp -d)
trap 'rm -rf "$app"' EXIT
cd "$app"
mkdir src
cp "$package/package.stet" .
cat > src/main.stet <<'END'
import local/claimheap { ClaimHeap }

fn number(edit buffer: [u8]) {
  for at in 0..buffer.size { buffer[at] = u8.wrap(at) }
}

fn main() {
  var heap = ClaimHeap.new(4096, secret: 7)
  owner = heap.add_component(quota: 1024)
  borrower = heap.add_component(quota: 1024)
  block = heap.allocate(owner, 100)
  heap.write(owner, block, "a heron")
  heap.claim(borrower, block.plus(50))
  message = heap.allocate(owner, 100)
  heap.trim(owner, message, 10)
  view = heap.narrow(message.plus(2), 5).read_only()
  heap.freeze(owner, view)
  Console.print("{heap.read(owner, view, 5).size} {heap.rights(view)?.is_frozen else false}")
  heap.free(owner, block)
  heap.remove_component(owner)

  number(edit heap.bytes(borrower, block, 50))
  edit row = heap.bytes(borrower, block, 10)
  for edit byte in row { byte +%= 1 }

  found = heap.address_at(block.position) else panic("the block is claimed")
  Console.print("{heap.block(found)?.size else 0} {heap.blocks().size}")
  heap.release(borrower, block)
  Console.print("{heap.usage(borrower)?.charge else -1} {heap.free_bytes()}")
}
END
stet add "$package" local/claimheap
stet prove --thorough
