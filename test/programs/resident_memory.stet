// Makes a heap and fills it, and watches the process's memory. ../resident_memory.sh runs it.
import claimheap { ClaimHeap }
import unix { Process }

fn peak_memory() -> Int {
  :ok(_, _, peak) = Process.resource_usage() else panic("the system doesn't report memory")
  peak
}

fn main() -> u8 {
  at_start = peak_memory()
  var heap = ClaimHeap.new(1 << 28, secret: 7)
  when_new = peak_memory()
  owner = heap.add_component(1 << 28)
  for _ in 0..4096 { _ = heap.allocate(owner, 65_504) }
  if heap.free_bytes() != 0 { panic("the heap isn't full") }
  (to_make, to_fill) = (when_new - at_start, peak_memory() - when_new)
  Console.print(
    "It took {to_make.with_commas()} bytes to make, and {to_fill.with_commas()} to fill."
  )
  if to_make >= 1 << 28 and to_fill < 1 << 20 { 0 } else { 1 }
}
