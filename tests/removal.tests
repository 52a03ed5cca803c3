// Removing a component.
import claimheap { ClaimHeap, Usage }
import ./helpers { charge }

test "removing a component lets go of all that it held, and of nothing else" {
  var heap = ClaimHeap.new(4096, secret: 7)
  leaver = heap.add_component(4096)
  stayer = heap.add_component(4096)
  unshared = heap.allocate(leaver, 16)
  lent = heap.allocate(leaver, 16)
  borrowed = heap.allocate(stayer, 16)
  abandoned = heap.allocate(stayer, 16)
  heap.write(leaver, lent, "lent")
  heap.claim(stayer, lent)
  for block in [unshared, lent, borrowed, borrowed, abandoned] { heap.claim(leaver, block) }
  heap.free(stayer, abandoned)

  heap.remove_component(leaver)
  expect charge(heap, stayer) == 48 + 80 and heap.free_bytes() == 4096 - 48 - 80
  expect heap.bytes(stayer, lent, 4).utf8() == "lent"
  expect heap.claim(stayer, each(unshared, abandoned)) fails :no_such_block
  expect heap.claim(leaver, borrowed) fails :no_such_component
}

test "a removed component isn't mistaken for the one that takes its slot" {
  var heap = ClaimHeap.new(1024, secret: 7)
  first = heap.add_component(100)
  other = heap.add_component(200)
  heap.remove_component(first)
  second = heap.add_component(300)
  expect second.slot == first.slot and second.id != first.id
  expect heap.usage(first) is none
  expect heap.remove_component(first) fails :no_such_component
  expect heap.usage(other) == Usage { quota: 200, charge: 0 }
  expect heap.usage(second) == Usage { quota: 300, charge: 0 }
}

test "a component inherits nothing from the one whose slot it takes" {
  var heap = ClaimHeap.new(1024, secret: 7)
  leaver = heap.add_component(1024)
  borrower = heap.add_component(1024)
  block = heap.allocate(leaver, 16)
  heap.claim(leaver, block)
  heap.claim(borrower, block)
  heap.remove_component(leaver)
  heir = heap.add_component(1024)
  expect heir.slot == leaver.slot
  expect heap.free(heir, block) fails :not_owner
  expect heap.release(heir, block) fails :not_claimed
  expect heap.bytes(heir, block, 1) fails :not_keeper
}
