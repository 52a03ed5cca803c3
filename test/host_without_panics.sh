#!/bin/sh
# Releases a host that has a module under `must not panic`. A host proves that again for itself, on
# stricter terms than the package's own `claim never panics`, so only a real one shows that it can.
# slow/importer.sh does the same with every call.
set -e
. test/support/host.sh

cat > src/buffers.stet <<'END'
must not panic

import local/claimheap { Address, ClaimHeap, Component, Refusal }

pub fn allocate(edit heap: ClaimHeap, owner: Component, size: Int) -> Address fails Refusal {
  heap.allocate(owner, size)
}
END
cat > src/main.stet <<'END'
import local/claimheap { ClaimHeap }
import ./buffers

fn main() {
  var heap = ClaimHeap.new(4096, secret: 7)
  owner = heap.add_component(quota: 1024)
  Console.print("{buffers.allocate(edit heap, owner, 100).position}")
}
END
stet release
