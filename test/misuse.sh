#!/bin/sh
# Checks the limits that only the compiler enforces, by giving it programs that try to get past them.
set -e
mkdir -p tmp
program=tmp/misuse.stet
trap 'rm -f "$program"' EXIT

check() {
  cat > "$program" <<END
import claimheap { ClaimHeap }

fn main() {
  var heap = ClaimHeap.new(1024, secret: 7)
  owner = heap.add_component(1024)
  block = heap.allocate(owner, 5)
  $1
}
END
  stet check "$program" 2>&1
}

# Takes the code of the error that's expected, and a line that should get it.
expect_error() {
  if output=$(check "$2") || ! echo "$output" | grep -q "error: $1:"; then
    printf '%s\nExpected the error %s for: %s\n' "$output" "$1" "$2"
    exit 1
  fi
}

check 'heap.bytes(owner, block, 5)[0] = heap.read(owner, block, 5)[1]'
expect_error immutable 'heap.read(owner, block, 5)[0] = 1'
expect_error edit-exact 'heap.read(owner, block, 5).fill(1)'
expect_error not-a-place 'edit seen = heap.read(owner, block, 5)'
expect_error private-field 'var view = block.read_only(); view.is_read_only = false'
expect_error private-field 'var window = heap.narrow(block, 1); window.high_limit = 5'
expect_error not-public '_ = heap.narrow(block, 1).with_limits(0, 5)'
expect_error private-field '_ = claimheap.Address { ..block.read_only(), is_read_only: false }'
