// The tests that need a heap's private fields. The others are in tests/, by subject.

// No test could make this many claims, so it starts just short of the limit.
test "a count of claims can't wrap around" {
  var heap = ClaimHeap.new(1024, secret: 7)
  owner = heap.add_component(1024)
  block = heap.allocate(owner, 1)
  heap.claim(owner, block)
  record = try heap.store.record_of(try heap.store.find(block), owner.slot)
  heap.store.set_count(record, 0xffff_fffe)
  heap.claim(owner, block)
  expect heap.claim(owner, block) fails :too_many_claims
  expect heap.store.count_of(record) == 0xffff_ffff
}

test "bytes that copy a freed block's header don't bring the block back" {
  var heap = ClaimHeap.new(1024, secret: 7)
  forger = heap.add_component(1024)
  padding = heap.allocate(forger, 16)
  victim = heap.allocate(forger, 16)
  header = copy heap.store.lend()[victim.position - 32..victim.position]
  heap.free(forger, padding)
  heap.free(forger, victim)
  cover = heap.allocate(forger, 200)
  heap.write(forger, cover.plus(victim.position - 32 - cover.position), header)
  expect heap.free(forger, victim) fails :no_such_block
  expect heap.claim(forger, victim) fails :no_such_block
}
