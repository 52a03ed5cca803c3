// Makes a heap and fills it with blocks of one size, and watches the process's memory. An earlier
// heap's memory could be reused, so test/resident_memory.sh runs this anew for each.
import claimheap { Capacity, ClaimHeap, block_cost }
import io
import ./measure { check }

// This allows for the program's own code and stack. It's a quarter of the smallest part of the
// index, in a heap of 256 MiB.
const slack = 256 * 1024

fn resident_memory() -> Int {
  report = io.read_text("/proc/self/smaps_rollup")
  line = report.lines().first_where(each => each.starts_with("Rss:")) else panic("it has no Rss")
  1024 * (line.words().get(1)?.to_int() else panic("Rss isn't a number"))
}

fn fill(edit heap: ClaimHeap, capacity: Capacity, block_size: Size) {
  owner = heap.add_component(capacity)
  borrower = heap.add_component(capacity)
  for _ in 0..capacity / block_cost(block_size) {
    heap.bytes(owner, heap.allocate(owner, block_size), block_size).fill(1)
  }

  check(heap.free_bytes() == capacity % block_cost(block_size), "the heap is full")
  heap.remove_component(owner)

  // The second time, records take up some of the room.
  for _ in 0..capacity / (block_cost(block_size) + claimheap.record_cost) {
    heap.claim(borrower, heap.allocate(borrower, block_size))
  }
}

// Returns the exit code. It isn't named `main`, or stet would take this file for a script.
pub fn run() -> u8 {
  [some(capacity), some(block_size)] = Env.args().map(arg => arg.to_int()) else {
    panic("it needs a capacity and a block size")
  }

  at_start = resident_memory()
  var heap = ClaimHeap.new(capacity, secret: 7)
  when_new = resident_memory()
  fill(edit heap, capacity, block_size)
  (to_make, to_fill) = (when_new - at_start, resident_memory() - when_new)
  Console.print("{capacity} in blocks of {block_size}: {to_make} to make, and {to_fill} to fill")

  // The heap would have been dropped before it was measured, if this didn't use it.
  Console.print("  {heap.free_bytes()} bytes were left")
  if to_make >= capacity and to_fill < slack { 0 } else { 1 }
}
