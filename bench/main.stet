// Times each call on a heap that fits in the cache and on a large one. Build it with optimizations.
import claimheap { Address, ClaimHeap, Component }
import random
import /test/support/measure { best_of, no_quota, time }

const rounds = 5

// Prints the time for each of `calls` calls, in the fastest of a few rounds.
fn report(name: Str, calls: Int, timed_round: fn() -> Duration fails claimheap.Refusal) {
  nanoseconds = best_of(rounds, timed_round).float_seconds() * 1e9 / F64(calls)
  Console.print("  {name.pad_end(48)}{nanoseconds.to_fixed(1).pad_start(7)} ns")
}

fn add_blocks(edit heap: ClaimHeap, owner: Component, count: Int) -> List<Address> {
  List.filled_by(count, number => heap.allocate(owner, 16 + number * 37 % 497))
}

fn time_with_blocks(count: Int) {
  Console.print("{count.with_commas()} blocks of 16 to 512 bytes, used in random order")
  var heap = ClaimHeap.new(count * 1024, secret: 7), rng = random.new(1)
  owner = heap.add_component(no_quota)
  borrower = heap.add_component(no_quota)
  var blocks = add_blocks(edit heap, owner, count)
  steps = List.filled_by(1_000_000, _ => (rng.below(count), rng.between(16, 512)))

  report("free, then allocate", steps.size, () => time(() => {
    for (number, size) in steps {
      heap.free(owner, blocks[number])
      blocks[number] = heap.allocate(owner, size)
    }
  }))

  report("claim from the middle, then release", steps.size, () => time(() => {
    for (number, _) in steps {
      heap.claim(borrower, blocks[number].plus(9))
      heap.release(borrower, blocks[number].plus(9))
    }
  }))

  report("write 8 bytes", steps.size, () => time(() => {
    for (number, _) in steps { heap.write(owner, blocks[number], "8 bytes.") }
  }))

  report("remove a component, for each of 1,000 holdings", 1000, () => {
    leaver = heap.add_component(no_quota)
    _ = add_blocks(edit heap, leaver, 500)
    for number in 0..500 { heap.claim(leaver, blocks[number * (count / 500)]) }
    time(() => heap.remove_component(leaver))
  })
}

fn time_with_claimants(count: Int) {
  Console.print("One block of 1 MiB, with {count.with_noun("other claimant", "other claimants")}")
  var heap = ClaimHeap.new(1 << 23, secret: 7)
  middle = heap.allocate(heap.add_component(no_quota), 1 << 20).plus(1 << 19)
  for _ in 0..count { heap.claim(heap.add_component(no_quota), middle) }
  borrower = heap.add_component(no_quota)
  report("claim from the middle, then release", 1_000_000, () => time(() => {
    for _ in 0..1_000_000 {
      heap.claim(borrower, middle)
      heap.release(borrower, middle)
    }
  }))
}

fn main() {
  for count in [1000, 1_000_000] { time_with_blocks(count) }
  for count in [0, 30, 100_000] { time_with_claimants(count) }
}
