// Freezing a block.
import claimheap { Rights }
import ./helpers { Device, charge, new_device }

test "a frozen block is read-only for everyone, and outlasts its owner" {
  var Device { heap, camera, encoder, frame, .. } = new_device()
  heap.claim(encoder, frame)
  expect heap.freeze(encoder, frame) fails :not_owner
  heap.freeze(camera, frame)
  heap.freeze(camera, frame)
  expect charge(heap, camera) == 4032 and charge(heap, encoder) == 4064
  for keeper in [camera, encoder] {
    for address in [frame, try heap.address_at(frame.position)] {
      expect heap.write(keeper, address, "x") fails :read_only
      expect heap.bytes(keeper, address, 1) fails :read_only
    }
  }

  heap.remove_component(camera)
  expect heap.read(encoder, frame.plus(1000), 7).utf8() == "a heron"
  expect heap.write(encoder, frame, "x") fails :read_only
  expect heap.rights(frame)
    == Rights { position: frame.position, size: 4000, is_read_only: false, is_frozen: true }
}

test "only a live block's owner can freeze it" {
  var Device { heap, camera, encoder, frame, .. } = new_device()
  heap.claim(encoder, frame)
  expect heap.freeze(encoder, frame.plus(4000)) fails :no_such_block
  heap.free(camera, frame)
  expect heap.freeze(camera, frame) fails :not_owner
  heap.remove_component(camera)
  expect heap.freeze(camera, frame.plus(4000)) fails :no_such_component
  expect heap.write(encoder, frame, "x") succeeds
}

test "a new block in a frozen block's memory isn't frozen" {
  var Device { heap, camera, frame, .. } = new_device(4032)
  window = heap.narrow(frame.plus(1000), 100)
  heap.freeze(camera, window)
  heap.free(camera, window)
  fresh = heap.allocate(camera, 4000)
  expect fresh.position == frame.position and heap.rights(fresh)?.is_frozen == false
  expect heap.read(camera, fresh, 4000) == List.filled(4000, u8(0))
  expect heap.write(camera, fresh, "x") succeeds
  expect heap.read(camera, window, 1) fails :no_such_block
  expect heap.narrow(window, 1) fails :no_such_block
  expect heap.freeze(camera, window) fails :no_such_block
  expect heap.rights(window) is none
}

test "an empty block can be narrowed and frozen" {
  var Device { heap, camera, frame, .. } = new_device()
  empty = heap.allocate(camera, 0)
  expect heap.narrow(empty, 0) succeeds
  expect heap.narrow(empty, 1) fails :out_of_bounds
  heap.freeze(camera, empty)
  expect heap.read(camera, empty, 0) succeeds
  expect heap.write(camera, empty, "") fails :read_only
  expect heap.write(camera, frame, "x") succeeds
}

test "freezing keeps a block's size, whatever its padding" {
  var Device { heap, camera, .. } = new_device()
  size = each(0..=33)
  block = heap.allocate(camera, size)
  heap.freeze(camera, block)
  expect heap.block(block)?.size == size
  expect heap.bytes(camera, block, size) fails :read_only
  expect heap.bytes(camera, block, size + 1) fails :out_of_bounds
}
