// What an address finds, and that it can't be forged.
import claimheap { Address, ClaimHeap }

test "a stale address doesn't lead to the block that reuses its memory, which starts as zeros" {
  var heap = ClaimHeap.new(1024, secret: 7)
  owner = heap.add_component(1024)
  stale = heap.allocate(owner, 6)
  heap.write(owner, stale, "secret")
  heap.free(owner, stale)
  fresh = heap.allocate(owner, 6)
  expect fresh.position == stale.position
  expect heap.bytes(owner, fresh, 6) == [0, 0, 0, 0, 0, 0]
  expect heap.bytes(owner, stale, 6) fails :no_such_block
  expect heap.free(owner, stale) fails :no_such_block
}

test "a bare position finds a block's own bytes, and no header, padding, record or gap" {
  var heap = ClaimHeap.new(4096, secret: 7)
  owner = heap.add_component(4096)
  block = heap.allocate(owner, 2001)
  heap.claim(owner, block)
  for position in -50..4200 {
    offset = position - block.position
    expect heap.address_at(position) == if 0 <= offset < 2001 { block.plus(offset) } else { none }
  }

  expect heap.address_at(each(Int.min_value(), Int.max_value())) is none
}

test "handles and addresses from a heap with another secret are refused" {
  var heap = ClaimHeap.new(1024, secret: each(-1, 1 << 40, Int.max_value()))
  var imitation = ClaimHeap.new(1024, secret: 7)
  victim = heap.add_component(1024)
  forged_victim = imitation.add_component(1024)
  block = heap.allocate(victim, 16)
  forged_block = imitation.allocate(forged_victim, 16)
  expect forged_victim.id == victim.id and forged_block.position == block.position
  expect heap.free(forged_victim, block) fails :no_such_component
  expect heap.claim(heap.add_component(1024), forged_block) fails :no_such_block
  expect heap.free(victim, block) succeeds
}

test "an address from a heap with the next secret doesn't reach a stranger's block" {
  var heap = ClaimHeap.new(1024, secret: 7), neighbor = ClaimHeap.new(1024, secret: 8)
  foreign = neighbor.allocate(neighbor.add_component(1024), 16)
  victim = heap.add_component(1024)
  heap.free(victim, heap.allocate(victim, 16))
  expect heap.allocate(victim, 16).position == foreign.position
  expect heap.claim(heap.add_component(1024), foreign) fails :no_such_block
}

// If they did, a thousand addresses and a thousand guesses would search a million secrets.
test "a component's own addresses don't tell it when a guess at the secret is close" {
  var heap = ClaimHeap.new(32, secret: 654_321), seen = Set<Address>()
  spy = heap.add_component(32)
  for _ in 0..1000 {
    own = heap.allocate(spy, 0)
    heap.free(spy, own)
    seen.add(own)
  }

  for guess in 0..1_000_000 by 1000 {
    var imitation = ClaimHeap.new(32, secret: guess)
    expect not seen.has(imitation.allocate(imitation.add_component(32), 0))
  }
}
