// Trimming a block.
import claimheap { Address, ClaimHeap, Rights, block_cost }
import ./helpers { Device, charge, new_device }

fn reach(start: Address, size: Int, is_read_only: Bool = false) -> Rights {
  Rights { position: start.position, size, is_read_only, is_frozen: false }
}

test "a trimmed block costs less, so a smaller quota can claim it" {
  var Device { heap, camera, widget, frame, .. } = new_device()
  text = frame.plus(1000)
  expect charge(heap, camera) == 4032
  expect heap.claim(widget, text) fails :over_quota

  heap.trim(camera, frame, 1007)
  expect charge(heap, camera) == 1040 and heap.free_bytes() == 64_496
  expect heap.block(frame)
    == claimheap.Block { start: frame, size: 1007, owner: camera.id, claimants: [] }
  expect heap.address_at(frame.position) == frame

  heap.claim(widget, text)
  expect charge(heap, widget) == 1072 and heap.read(widget, text, 7).utf8() == "a heron"
  expect heap.read(widget, text, 8) fails :out_of_bounds
  expect heap.claim(widget, frame.plus(1007)) fails :no_such_block
}

test "a trim is refused for its component, its block, its owner and its size, in that order" {
  var Device { heap, camera, widget, frame, .. } = new_device()
  expect heap.trim(widget, frame, each(10, -1)) fails :not_owner
  expect heap.trim(camera, frame, each(-1, Int.min_value())) fails :negative_size
  expect heap.trim(camera, frame, each(4001, 1 << 32, Int.max_value())) fails :out_of_bounds
  expect heap.trim(camera, frame.plus(4000), 10) fails :no_such_block
  expect heap.trim(widget, frame.plus(4000), -1) fails :no_such_block
  heap.remove_component(widget)
  expect heap.trim(widget, frame.plus(4000), -1) fails :no_such_component
  heap.trim(camera, frame, 4000)
  expect heap.block(frame)?.size == 4000 and charge(heap, camera) == 4032
}

test "a trim that saves no memory still cuts off bytes, and they can't be had back" {
  var Device { heap, camera, frame, .. } = new_device()
  heap.trim(camera, frame, 3985)
  expect charge(heap, camera) == 4032
  expect heap.block(frame.plus(3985)) is none and heap.address_at(frame.position + 3985) is none
  heap.trim(camera, frame, 3984)
  expect charge(heap, camera) == 4016 and heap.free_bytes() == 61_520
  expect heap.trim(camera, frame, 3985) fails :out_of_bounds
}

test "a trim works in a full heap, and what it saves can be used at once" {
  var Device { heap, camera, widget, frame, .. } = new_device(4032)
  heap.bytes(camera, frame, 4000).fill(255)
  heap.trim(camera, frame, 2016)
  expect heap.free_bytes() == 1984

  reply = heap.allocate(widget, 1952)
  expect reply.position == frame.position + 2048
  expect heap.read(widget, reply, 1952) == List.filled(1952, u8(0))
  expect heap.read(camera, frame, 2016) == List.filled(2016, u8(255))
  expect heap.claim(camera, frame.plus(2048)) fails :no_such_block
  expect heap.address_at(frame.position + 2048) == reply

  heap.free(camera, frame)
  heap.free(widget, reply)
  expect heap.allocate(camera, 4000) succeeds
}

test "what two trims save holds a record only once it's in one gap" {
  var heap = ClaimHeap.new(256, secret: 7)
  owner = heap.add_component(1024)
  first = heap.allocate(owner, 96)
  second = heap.allocate(owner, 96)
  for block in [first, second] { heap.trim(owner, block, 80) }
  expect heap.free_bytes() == 32
  expect heap.claim(owner, second) fails :no_room

  heap.trim(owner, first, 64)
  heap.claim(owner, second)
  expect charge(heap, owner) == 240 and heap.free_bytes() == 16
}

test "a narrowed address keeps the part of its reach that's left" {
  var Device { heap, camera, frame, .. } = new_device()
  inside = heap.narrow(frame.plus(1000), 100).read_only()
  across = heap.narrow(frame.plus(1500), 1000)
  beyond = heap.narrow(frame.plus(3000), 100)
  heap.trim(camera, frame.plus(3500), 2000)

  expect heap.rights(inside) == reach(frame.plus(1000), 100, is_read_only: true)
  expect heap.read(camera, inside, 7).utf8() == "a heron"
  expect heap.rights(across) == reach(frame.plus(1500), 500)
  expect heap.write(camera, across, List.filled(500, u8(1))) succeeds
  expect heap.write(camera, across, List.filled(501, u8(1))) fails :out_of_bounds
  expect heap.rights(beyond) is none
  expect heap.rights(beyond.plus(-1500)) == reach(frame.plus(2000), 0)
  expect heap.read(camera, beyond.plus(-1500), 1) fails :out_of_bounds
}

test "a reach of no bytes stays where it is, until a trim cuts off its position" {
  var heap = ClaimHeap.new(1024, secret: 7)
  owner = heap.add_component(1024)
  block = heap.allocate(owner, 300)
  empty = heap.narrow(block.plus(100), 0)
  heap.trim(owner, block, 200)
  expect heap.rights(empty) == reach(block.plus(100), 0)

  heap.trim(owner, block, 50)
  expect heap.rights(empty) is none and heap.block(empty) is none
  expect heap.rights(empty.plus(-100)) == reach(block.plus(50), 0)
  expect heap.read(owner, empty.plus(-100), 0) fails :out_of_bounds
}

test "a block that's trimmed to nothing is found by its start" {
  var Device { heap, camera, frame, .. } = new_device()
  beyond = heap.narrow(frame.plus(3000), 100).plus(-3000)
  heap.trim(camera, frame, 0)
  expect charge(heap, camera) == 32
  for address in [frame, beyond] {
    expect heap.rights(address) == reach(frame, 0) and heap.read(camera, address, 0).is_empty()
  }

  expect heap.block(frame.plus(1)) is none
  heap.free(camera, frame)
  expect heap.free_bytes() == 65_536
}

test "a trimmed block can be frozen, and outlast its owner" {
  var Device { heap, camera, widget, frame, .. } = new_device()
  heap.trim(camera, frame, 1007)
  heap.freeze(camera, frame)
  heap.claim(widget, frame)
  heap.remove_component(camera)
  expect heap.block(frame)?.size == 1007 and heap.rights(frame)?.is_frozen == true
  expect heap.read(widget, frame.plus(1000), 7).utf8() == "a heron"
  heap.release(widget, frame)
  expect heap.free_bytes() == 65_536
}

test "no byte is cut from a block until every other component has released it" {
  var Device { heap, camera, encoder, frame, .. } = new_device()
  own_claim = each("none", "earlier", "later")
  if own_claim == "earlier" { heap.claim(camera, frame) }
  for _ in 0..2 { heap.claim(encoder, heap.narrow(frame, 10)) }
  if own_claim == "later" { heap.claim(camera, frame) }

  expect heap.trim(encoder, frame, 10) fails :not_owner
  expect heap.trim(camera, frame, -1) fails :negative_size
  expect heap.trim(camera, frame, 4001) fails :out_of_bounds
  heap.trim(camera, frame, 4000)
  for _ in 0..2 {
    for size in [0, 10, 3999] { expect heap.trim(camera, frame, size) fails :claimed }
    expect charge(heap, encoder) == 4064 and heap.read(encoder, frame, 4000).size == 4000
    heap.release(encoder, frame)
  }

  expect heap.trim(camera, frame, 10) succeeds
}

test "an owner's own claim doesn't stop a trim, but it can't trim once it has freed the block" {
  var Device { heap, camera, frame, .. } = new_device()
  heap.claim(camera, frame)
  heap.trim(camera, frame, 1007)
  expect charge(heap, camera) == 1072
  heap.free(camera, frame)
  expect heap.trim(camera, frame, 10) fails :not_owner
  heap.release(camera, frame)
  expect charge(heap, camera) == 0 and heap.free_bytes() == 65_536
}

test "no byte is cut from a frozen block" {
  var Device { heap, camera, encoder, frame, .. } = new_device()
  if each(false, true) { heap.claim(encoder, frame) }
  heap.freeze(camera, frame)
  expect heap.trim(camera, frame, each(0, 3999)) fails :read_only
  expect heap.trim(camera, frame, 4001) fails :out_of_bounds
  heap.trim(camera, frame, 4000)
  expect heap.block(frame)?.size == 4000 and heap.rights(frame)?.is_frozen == true
}

test "a trim is refused for a freeze first, then for another's claim, and never for the owner's" {
  var Device { heap, camera, encoder, frame, .. } = new_device()
  heap.claim(camera, frame)
  heap.trim(camera, frame, 3000)
  heap.claim(encoder, frame)
  expect heap.trim(camera, frame, 10) fails :claimed
  heap.freeze(camera, frame)
  expect heap.trim(camera, frame, 10) fails :read_only
  heap.trim(camera, frame, 3000)
  expect charge(heap, camera) == 3072 and charge(heap, encoder) == 3072
}

test "a limited address can trim, as it can free" {
  var Device { heap, camera, frame, .. } = new_device()
  heap.trim(camera, heap.narrow(frame.plus(5), 1).read_only(), 1007)
  expect heap.rights(frame) == reach(frame, 1007)
}

test "after a trim, narrowing to the same reach still gives an equal address" {
  var Device { heap, camera, frame, .. } = new_device()
  to_new_end = heap.narrow(frame.plus(1500), 500)
  across = heap.narrow(frame.plus(1500), 1000)
  heap.trim(camera, frame, 2000)
  expect heap.narrow(frame, 2000) == frame and heap.narrow(across, 500) == across
  expect heap.narrow(frame.plus(1500), 500) == to_new_end
  expect heap.narrow(across.plus(100), 400) == heap.narrow(frame.plus(1600), 400)
}

test "a trim needs no spare quota, and leaves a block as a new one of that size, whatever its padding" {
  before = each(0..=49)
  size = each(0..=before)
  var heap = ClaimHeap.new(1024, secret: 7)
  owner = heap.add_component(block_cost(before))
  block = heap.allocate(owner, before)
  bytes = List.filled_by(before, offset => u8(offset + 1))
  heap.write(owner, block, bytes)
  heap.trim(owner, block, size)
  expect heap.block(block)?.size == size and heap.read(owner, block, size) == bytes[..size]
  expect charge(heap, owner) == block_cost(size) and heap.free_bytes() == 1024 - block_cost(size)
}
