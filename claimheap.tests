test "a removed component isn't mistaken for the one that takes its slot" {
  var heap = ClaimHeap.new(1024, secret: 7)
  first = heap.add_component(100)
  other = heap.add_component(200)
  heap.remove_component(first)
  second = heap.add_component(300)
  expect second.slot == first.slot and second.id != first.id
  expect heap.usage(first) is none
  expect heap.remove_component(first) fails :no_such_component
  expect heap.usage(other) == Usage { quota: 200, charge: 0 }
  expect heap.usage(second) == Usage { quota: 300, charge: 0 }
}

fn ClaimHeap.charge(self, component: Component) -> Int? { @usage(component)?.charge }

test block_cost {
  0   => 32
  1   => 48
  16  => 48
  17  => 64
  100 => 144
}

test "a block is charged to its owner until it's freed" {
  var heap = ClaimHeap.new(1024, secret: 7)
  owner = heap.add_component(144)
  other = heap.add_component(144)
  block = heap.allocate(owner, 100)
  expect heap.charge(owner) == 144 and heap.free_bytes() == 1024 - 144
  expect heap.allocate(owner, 0) fails :over_quota
  expect heap.free(other, block) fails :not_owner
  heap.free(owner, block.plus(99))
  expect heap.charge(owner) == 0 and heap.free_bytes() == 1024
  expect heap.free(owner, block) fails :no_such_block
}

test "a stale address doesn't lead to the block that reuses its memory, which starts as zeros" {
  var heap = ClaimHeap.new(1024, secret: 7)
  owner = heap.add_component(1024)
  stale = heap.allocate(owner, 6)
  heap.write(owner, stale, "secret")
  heap.free(owner, stale)
  fresh = heap.allocate(owner, 6)
  expect fresh.position == stale.position
  expect heap.bytes(owner, fresh, 6) == [0, 0, 0, 0, 0, 0]
  expect heap.bytes(owner, stale, 6) fails :no_such_block
  expect heap.free(owner, stale) fails :no_such_block
}

test "a keeper can reach a block's bytes, and none beyond them" {
  var heap = ClaimHeap.new(1024, secret: 7)
  owner = heap.add_component(1024)
  stranger = heap.add_component(1024)
  block = heap.allocate(owner, 5)
  neighbor = heap.allocate(owner, 5)
  heap.write(owner, block, "hello")
  edit first = heap.bytes(owner, block, 1)
  first[0] = 'j'
  expect heap.bytes(owner, block, 5).utf8() == "jello"
  expect heap.bytes(stranger, block, 5) fails :not_keeper
  expect heap.write(owner, block.plus(1), "hello") fails :out_of_bounds
  expect heap.bytes(owner, block, Int.max_value()) fails :out_of_bounds
  expect heap.bytes(owner, block, -1) fails :negative_size
  for offset in [-1, 5, neighbor.position - block.position, Int.min_value(), Int.max_value()] {
    expect heap.bytes(owner, block.plus(offset), 0) fails :no_such_block
  }
}

test "empty blocks side by side are told apart" {
  var heap = ClaimHeap.new(64, secret: 7)
  owner = heap.add_component(64)
  first = heap.allocate(owner, 0)
  second = heap.allocate(owner, 0)
  heap.free(owner, first)
  expect heap.bytes(owner, second, 0).is_empty()
  heap.free(owner, second)
  expect heap.free_bytes() == 64
}

test "no size is too large or too small to be refused" {
  var heap = ClaimHeap.new(1024, secret: 7)
  owner = heap.add_component(1 << 56)
  expect heap.allocate(owner, each(-1, Int.min_value())) fails :negative_size
  expect heap.allocate(owner, each(1 << 56, Int.max_value())) fails :over_quota
  expect heap.allocate(owner, each(993, (1 << 32) - 48, (1 << 32) - 32, 1 << 32)) fails :no_room
  expect heap.charge(owner) == 0
}

test "a capacity is rounded down to 16, and a request is held to its quota before its room" {
  var heap = ClaimHeap.new(79, secret: 7)
  owner = heap.add_component(80)
  expect heap.free_bytes() == 64
  expect heap.allocate(owner, 33) fails :no_room
  expect heap.allocate(owner, 49) fails :over_quota
  _ = heap.allocate(owner, 32)
  expect heap.charge(owner) == 64 and heap.free_bytes() == 0
}

test "a heap of under 16 bytes has no room for even an empty block" {
  var heap = ClaimHeap.new(15, secret: 7)
  owner = heap.add_component(80)
  expect heap.free_bytes() == 0 and heap.blocks().is_empty()
  expect heap.allocate(owner, 0) fails :no_room
}

test "a claim from the middle keeps the whole block until the last claimant lets go" {
  var heap = ClaimHeap.new(8192, secret: 7)
  owner = heap.add_component(8192)
  first = heap.add_component(8192)
  second = heap.add_component(8192)
  block = heap.allocate(owner, 4000)
  heap.write(owner, block, "hello")
  heap.claim(first, block.plus(3999))
  expect heap.charge(owner) == 4032 and heap.charge(first) == 4064

  heap.free(owner, block)
  expect heap.charge(owner) == 0 and heap.charge(first) == 4064
  expect heap.bytes(owner, block, 5) fails :not_keeper
  expect heap.free(owner, block) fails :not_owner
  expect heap.release(owner, block) fails :not_claimed

  heap.claim(second, block.plus(2000))
  heap.release(first, block)
  expect heap.bytes(second, block, 5).utf8() == "hello"
  heap.release(second, block.plus(1))
  expect heap.free_bytes() == 8192
  expect heap.claim(first, block) fails :no_such_block
}

test "a claim needs quota for the block and its record, to the byte" {
  var heap = ClaimHeap.new(1024, secret: 7)
  block = heap.allocate(heap.add_component(1024), 100)
  short = heap.add_component(each(0, 32, 144, 175))
  exact = heap.add_component(176)
  expect heap.claim(short, block) fails :over_quota
  expect heap.charge(short) == 0 and heap.free_bytes() == 1024 - 144
  heap.claim(exact, block)
  expect heap.charge(exact) == 176 and heap.free_bytes() == 1024 - 176
}

test "a record needs room in the region, and letting go never does" {
  var heap = ClaimHeap.new(176, secret: 7)
  owner = heap.add_component(1024)
  early = heap.add_component(1024)
  late = heap.add_component(1024)
  block = heap.allocate(owner, 100)
  heap.claim(early, block)
  expect heap.claim(late, block) fails :no_room
  expect heap.charge(late) == 0
  heap.free(owner, block)
  heap.release(early, block)
  expect heap.free_bytes() == 176
}

test "repeated claims are charged once, and each needs its release" {
  var heap = ClaimHeap.new(1024, secret: 7)
  owner = heap.add_component(144)
  borrower = heap.add_component(176)
  block = heap.allocate(owner, 100)
  for offset in 0..3 { heap.claim(borrower, block.plus(offset)) }
  heap.free(owner, block)
  for _ in 0..3 {
    expect heap.charge(borrower) == 176
    heap.release(borrower, block)
  }

  expect heap.charge(borrower) == 0 and heap.free_bytes() == 1024
}

test "a repeated claim needs no room, and its record's room comes back with the last release" {
  var heap = ClaimHeap.new(176, secret: 7)
  block = heap.allocate(heap.add_component(1024), 100)
  borrower = heap.add_component(176)
  heap.claim(borrower, block)
  expect heap.free_bytes() == 0
  heap.claim(borrower, block)
  expect heap.charge(borrower) == 176

  expect heap.claim(heap.add_component(175), block) fails :over_quota
  latecomer = heap.add_component(176)
  for _ in 0..2 {
    expect heap.claim(latecomer, block) fails :no_room
    heap.release(borrower, block)
  }

  expect heap.claim(latecomer, block) succeeds
}

test "an owner that claims its own block pays for it once, until it has let go both ways" {
  var heap = ClaimHeap.new(1024, secret: 7)
  owner = heap.add_component(176)
  block = heap.allocate(owner, 100)
  heap.claim(owner, block)
  heap.free(owner, block)
  expect heap.free(owner, block) fails :not_owner
  expect heap.charge(owner) == 176
  heap.release(owner, block)
  expect heap.charge(owner) == 0 and heap.free_bytes() == 1024
}

// No test could make this many claims, so it starts just short of the limit.
test "a count of claims can't wrap around" {
  var heap = ClaimHeap.new(1024, secret: 7)
  owner = heap.add_component(1024)
  block = heap.allocate(owner, 1)
  heap.claim(owner, block)
  record = try heap.store.record_of(try heap.store.find(block), owner.slot)
  heap.store.set_count(record, 0xffff_fffe)
  heap.claim(owner, block)
  expect heap.claim(owner, block) fails :too_many_claims
  expect heap.store.count_of(record) == 0xffff_ffff
}

test "removing a component lets go of all that it held, and of nothing else" {
  var heap = ClaimHeap.new(4096, secret: 7)
  leaver = heap.add_component(4096)
  stayer = heap.add_component(4096)
  unshared = heap.allocate(leaver, 16)
  lent = heap.allocate(leaver, 16)
  borrowed = heap.allocate(stayer, 16)
  abandoned = heap.allocate(stayer, 16)
  heap.write(leaver, lent, "lent")
  heap.claim(stayer, lent)
  for block in [unshared, lent, borrowed, borrowed, abandoned] { heap.claim(leaver, block) }
  heap.free(stayer, abandoned)

  heap.remove_component(leaver)
  expect heap.charge(stayer) == 48 + 80 and heap.free_bytes() == 4096 - 48 - 80
  expect heap.bytes(stayer, lent, 4).utf8() == "lent"
  expect heap.claim(stayer, each(unshared, abandoned)) fails :no_such_block
  expect heap.claim(leaver, borrowed) fails :no_such_component
}

test "a component inherits nothing from the one whose slot it takes" {
  var heap = ClaimHeap.new(1024, secret: 7)
  leaver = heap.add_component(1024)
  borrower = heap.add_component(1024)
  block = heap.allocate(leaver, 16)
  heap.claim(leaver, block)
  heap.claim(borrower, block)
  heap.remove_component(leaver)
  heir = heap.add_component(1024)
  expect heir.slot == leaver.slot
  expect heap.free(heir, block) fails :not_owner
  expect heap.release(heir, block) fails :not_claimed
  expect heap.bytes(heir, block, 1) fails :not_keeper
}

test "it says who keeps each block alive" {
  var heap = ClaimHeap.new(4096, secret: 7)
  ann = heap.add_component(4096)
  bo = heap.add_component(4096)
  cy = heap.add_component(4096)
  quiet = heap.allocate(bo, 10)
  busy = heap.allocate(ann, 2000)
  for claimant in [cy, bo, cy] { heap.claim(claimant, busy.plus(1500)) }
  claimants: List<Claimant> = [Claimant { id: bo.id, claims: 1 }, Claimant { id: cy.id, claims: 2 }]
  expect heap.blocks() == [
    Block { start: quiet, size: 10, owner: bo.id, claimants: [] },
    Block { start: busy, size: 2000, owner: ann.id, claimants },
  ]

  heap.remove_component(ann)
  heap.free(bo, quiet)
  expect heap.block(busy.plus(1999)) == Block { start: busy, size: 2000, owner: none, claimants }
  expect heap.block(quiet) is none
}

test "claimants are listed by id, whichever slots they took and whichever claimed first" {
  var heap = ClaimHeap.new(1024, secret: 7)
  first = heap.add_component(1024)
  second = heap.add_component(1024)
  block = heap.allocate(heap.add_component(1024), 16)
  heap.remove_component(first)
  heap.remove_component(second)
  fourth = heap.add_component(1024)
  fifth = heap.add_component(1024)
  expect fourth.id == 4 and fifth.id == 5

  for claimant in [fifth, fourth, fifth] { heap.claim(claimant, block) }
  claimants: List<Claimant> = [Claimant { id: 4, claims: 1 }, Claimant { id: 5, claims: 2 }]
  expect heap.block(block) == Block { start: block, size: 16, owner: 3, claimants }
  expect heap.charge(fourth) == 80 and heap.charge(fifth) == 80 and heap.free_bytes() == 912
}

test "a bare position finds a block's own bytes, and no header, padding, record or gap" {
  var heap = ClaimHeap.new(4096, secret: 7)
  owner = heap.add_component(4096)
  block = heap.allocate(owner, 2001)
  heap.claim(owner, block)
  for position in -50..4200 {
    offset = position - block.position
    expect heap.address_at(position) == if 0 <= offset < 2001 { block.plus(offset) } else { none }
  }

  expect heap.address_at(each(Int.min_value(), Int.max_value())) is none
}

test "bytes that copy a freed block's header don't bring the block back" {
  var heap = ClaimHeap.new(1024, secret: 7)
  forger = heap.add_component(1024)
  padding = heap.allocate(forger, 16)
  victim = heap.allocate(forger, 16)
  header = copy heap.store.lend()[victim.position - 32..victim.position]
  heap.free(forger, padding)
  heap.free(forger, victim)
  cover = heap.allocate(forger, 200)
  heap.write(forger, cover.plus(victim.position - 32 - cover.position), header)
  expect heap.free(forger, victim) fails :no_such_block
  expect heap.claim(forger, victim) fails :no_such_block
}

test "handles and addresses from a heap with another secret are refused" {
  var heap = ClaimHeap.new(1024, secret: each(-1, 1 << 40, Int.max_value()))
  var imitation = ClaimHeap.new(1024, secret: 7)
  victim = heap.add_component(1024)
  forged_victim = imitation.add_component(1024)
  block = heap.allocate(victim, 16)
  forged_block = imitation.allocate(forged_victim, 16)
  expect forged_victim.id == victim.id and forged_block.position == block.position
  expect heap.free(forged_victim, block) fails :no_such_component
  expect heap.claim(heap.add_component(1024), forged_block) fails :no_such_block
  expect heap.free(victim, block) succeeds
}

test "an address from a heap with the next secret doesn't reach a stranger's block" {
  var heap = ClaimHeap.new(1024, secret: 7), neighbor = ClaimHeap.new(1024, secret: 8)
  foreign = neighbor.allocate(neighbor.add_component(1024), 16)
  victim = heap.add_component(1024)
  heap.free(victim, heap.allocate(victim, 16))
  expect heap.allocate(victim, 16).position == foreign.position
  expect heap.claim(heap.add_component(1024), foreign) fails :no_such_block
}

// If they did, a thousand addresses and a thousand guesses would search a million secrets.
test "a component's own addresses don't tell it when a guess at the secret is close" {
  var heap = ClaimHeap.new(32, secret: 654_321), seen = Set<Address>()
  spy = heap.add_component(32)
  for _ in 0..1000 {
    own = heap.allocate(spy, 0)
    heap.free(spy, own)
    seen.add(own)
  }

  for guess in 0..1_000_000 by 1000 {
    var imitation = ClaimHeap.new(32, secret: guess)
    expect not seen.has(imitation.allocate(imitation.add_component(32), 0))
  }
}

test "read gives the same bytes on the same terms" {
  var heap = ClaimHeap.new(1024, secret: 7)
  owner = heap.add_component(1024)
  stranger = heap.add_component(1024)
  block = heap.allocate(owner, 5)
  heap.write(owner, block, "hello")
  expect heap.read(owner, block.plus(1), 4).utf8() == "ello"
  expect heap.read(owner, block, each(6, Int.max_value())) fails :out_of_bounds
  expect heap.read(owner, block, -1) fails :negative_size
  expect heap.read(stranger, block, -1) fails :not_keeper
  expect heap.read(stranger, block.plus(5), -1) fails :no_such_block
  heap.remove_component(stranger)
  expect heap.read(stranger, block.plus(5), -1) fails :no_such_component
}
