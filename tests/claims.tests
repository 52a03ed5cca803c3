// Claiming and releasing a block, and asking who keeps it.
import claimheap { Block, Claimant, ClaimHeap }
import ./helpers { charge }

test "a claim from the middle keeps the whole block until the last claimant lets go" {
  var heap = ClaimHeap.new(8192, secret: 7)
  owner = heap.add_component(8192)
  first = heap.add_component(8192)
  second = heap.add_component(8192)
  block = heap.allocate(owner, 4000)
  heap.write(owner, block, "hello")
  heap.claim(first, block.plus(3999))
  expect charge(heap, owner) == 4032 and charge(heap, first) == 4064

  heap.free(owner, block)
  expect charge(heap, owner) == 0 and charge(heap, first) == 4064
  expect heap.bytes(owner, block, 5) fails :not_keeper
  expect heap.free(owner, block) fails :not_owner
  expect heap.release(owner, block) fails :not_claimed

  heap.claim(second, block.plus(2000))
  heap.release(first, block)
  expect heap.bytes(second, block, 5).utf8() == "hello"
  heap.release(second, block.plus(1))
  expect heap.free_bytes() == 8192
  expect heap.claim(first, block) fails :no_such_block
}

test "a claim needs quota for the block and its record, to the byte" {
  var heap = ClaimHeap.new(1024, secret: 7)
  block = heap.allocate(heap.add_component(1024), 100)
  short = heap.add_component(each(0, 32, 144, 175))
  exact = heap.add_component(176)
  expect heap.claim(short, block) fails :over_quota
  expect charge(heap, short) == 0 and heap.free_bytes() == 1024 - 144
  heap.claim(exact, block)
  expect charge(heap, exact) == 176 and heap.free_bytes() == 1024 - 176
}

test "a record needs room in the region, and letting go never does" {
  var heap = ClaimHeap.new(176, secret: 7)
  owner = heap.add_component(1024)
  early = heap.add_component(1024)
  late = heap.add_component(1024)
  block = heap.allocate(owner, 100)
  heap.claim(early, block)
  expect heap.claim(late, block) fails :no_room
  expect charge(heap, late) == 0
  heap.free(owner, block)
  heap.release(early, block)
  expect heap.free_bytes() == 176
}

test "repeated claims are charged once, and each needs its release" {
  var heap = ClaimHeap.new(1024, secret: 7)
  owner = heap.add_component(144)
  borrower = heap.add_component(176)
  block = heap.allocate(owner, 100)
  for offset in 0..3 { heap.claim(borrower, block.plus(offset)) }
  heap.free(owner, block)
  for _ in 0..3 {
    expect charge(heap, borrower) == 176
    heap.release(borrower, block)
  }

  expect charge(heap, borrower) == 0 and heap.free_bytes() == 1024
}

test "a repeated claim needs no room, and its record's room comes back with the last release" {
  var heap = ClaimHeap.new(176, secret: 7)
  block = heap.allocate(heap.add_component(1024), 100)
  borrower = heap.add_component(176)
  heap.claim(borrower, block)
  expect heap.free_bytes() == 0
  heap.claim(borrower, block)
  expect charge(heap, borrower) == 176

  expect heap.claim(heap.add_component(175), block) fails :over_quota
  latecomer = heap.add_component(176)
  for _ in 0..2 {
    expect heap.claim(latecomer, block) fails :no_room
    heap.release(borrower, block)
  }

  expect heap.claim(latecomer, block) succeeds
}

test "an owner that claims its own block pays for it once, until it has let go both ways" {
  var heap = ClaimHeap.new(1024, secret: 7)
  owner = heap.add_component(176)
  block = heap.allocate(owner, 100)
  heap.claim(owner, block)
  heap.free(owner, block)
  expect heap.free(owner, block) fails :not_owner
  expect charge(heap, owner) == 176
  heap.release(owner, block)
  expect charge(heap, owner) == 0 and heap.free_bytes() == 1024
}

test "the heap says who keeps each block alive" {
  var heap = ClaimHeap.new(4096, secret: 7)
  ann = heap.add_component(4096)
  bo = heap.add_component(4096)
  cy = heap.add_component(4096)
  quiet = heap.allocate(bo, 10)
  busy = heap.allocate(ann, 2000)
  for claimant in [cy, bo, cy] { heap.claim(claimant, busy.plus(1500)) }
  claimants: List<Claimant> = [Claimant { id: bo.id, claims: 1 }, Claimant { id: cy.id, claims: 2 }]
  expect heap.blocks() == [
    Block { start: quiet, size: 10, owner: bo.id, claimants: [] },
    Block { start: busy, size: 2000, owner: ann.id, claimants },
  ]

  heap.remove_component(ann)
  heap.free(bo, quiet)
  expect heap.block(busy.plus(1999)) == Block { start: busy, size: 2000, owner: none, claimants }
  expect heap.block(quiet) is none
}

test "claimants are listed by id, whichever slots they took and whichever claimed first" {
  var heap = ClaimHeap.new(1024, secret: 7)
  first = heap.add_component(1024)
  second = heap.add_component(1024)
  block = heap.allocate(heap.add_component(1024), 16)
  heap.remove_component(first)
  heap.remove_component(second)
  fourth = heap.add_component(1024)
  fifth = heap.add_component(1024)
  expect fourth.id == 4 and fifth.id == 5

  for claimant in [fifth, fourth, fifth] { heap.claim(claimant, block) }
  claimants: List<Claimant> = [Claimant { id: 4, claims: 1 }, Claimant { id: 5, claims: 2 }]
  expect heap.block(block) == Block { start: block, size: 16, owner: 3, claimants }
  expect charge(heap, fourth) == 80 and charge(heap, fifth) == 80 and heap.free_bytes() == 912
}
