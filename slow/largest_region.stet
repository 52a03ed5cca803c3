// Runs every call at the top of the largest region, where 32-bit positions could overflow. It needs
// over 4 GiB of memory, so it's run by hand.
import claimheap { ClaimHeap, Rights, block_cost, record_cost }
import /test/support/measure { check, time }

const capacity = (1 << 32) - 32

fn main() {
  var heap = ClaimHeap.new(capacity, secret: 7)
  owner = heap.add_component(capacity)
  borrower = heap.add_component(capacity)

  whole = heap.allocate(owner, capacity - 32)
  heap.write(owner, whole.plus(capacity - 35), "end")
  tail = heap.narrow(whole.plus(capacity - 35), 3).read_only()
  head = heap.narrow(whole, 1)
  check(heap.narrow(whole, capacity - 32) == whole, "a reach can be as large as a block")
  check(heap.rights(head)?.size == 1, "a reach can leave out nearly all of a block")
  heap.freeze(owner, head)
  rights = Rights { position: tail.position, size: 3, is_read_only: true, is_frozen: true }
  check(heap.rights(tail) == rights, "a reach can be at the top of the region")
  check(heap.read(owner, tail, 3).utf8() == "end", "a frozen block keeps its bytes")
  check(heap.read(owner, whole, capacity - 32).size == capacity - 32, "it keeps its size")
  heap.free(owner, whole.plus(capacity - 33))

  // A trim can cut one granule from the top of the region, or nearly all of it.
  packet = heap.allocate(owner, capacity - 32)
  heap.write(owner, packet.plus(capacity - 51), "end")
  window = heap.narrow(packet.plus(capacity - 51), 19)
  heap.trim(owner, packet.plus(capacity - 33), capacity - 48)
  check(heap.free_bytes() == 16 and heap.rights(window)?.size == 3, "one granule was cut off")
  check(heap.read(owner, window, 3).utf8() == "end", "a trimmed block keeps its bytes")
  trim_time = time(() => heap.trim(owner, packet, 0))
  Console.print("trimmed {capacity - 48} bytes in {trim_time}")
  heap.free(owner, heap.allocate(owner, capacity - 64))
  heap.free(owner, packet)

  // Two blocks and their records fill the region exactly.
  size = capacity - 32 - block_cost(16) - 2 * record_cost
  huge = heap.allocate(owner, size)
  small = heap.allocate(owner, 16)
  heap.write(owner, small, "top")
  heap.claim(borrower, heap.address_at(huge.position + size - 1) else panic("no block is there"))
  heap.claim(borrower, small.plus(15))
  check(heap.free_bytes() == 0, "the region is full")
  check(heap.usage(borrower)?.charge == capacity, "the borrower pays for all of it")

  heap.remove_component(owner)
  check(heap.bytes(borrower, small, 3).utf8() == "top", "a claimed block keeps its bytes")
  check(heap.blocks().map(block => block.size) == [size, 16], "both blocks are listed")
  heap.release(borrower, huge)
  heap.remove_component(borrower)
  check(heap.free_bytes() == capacity, "everything was freed")

  // As many holdings as there can be.
  hoarder = heap.add_component(capacity)
  for _ in 0..capacity / block_cost(0) { _ = heap.allocate(hoarder, 0) }
  removal_time = time(() => heap.remove_component(hoarder))
  check(heap.free_bytes() == capacity, "every empty block was freed")
  Console.print("removed {capacity / block_cost(0)} blocks in {removal_time}")
}
