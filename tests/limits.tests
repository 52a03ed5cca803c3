// Addresses that are read-only, or that reach only part of a block.
import claimheap { ClaimHeap, Rights }
import ./helpers { Device, charge, new_device }

test "a read-only address lets a keeper read, and nobody write" {
  var Device { heap, camera, encoder, frame, .. } = new_device()
  view = frame.plus(1000).read_only()
  expect heap.read(encoder, view, 7) fails :not_keeper
  expect heap.write(encoder, view, "x") fails :not_keeper

  heap.claim(encoder, view)
  expect charge(heap, encoder) == 4064 and charge(heap, camera) == 4032
  expect heap.read(encoder, view, 7).utf8() == "a heron"
  for keeper in [encoder, camera] {
    expect heap.write(keeper, view, "x") fails :read_only
    expect heap.write(keeper, view, "") fails :read_only
    expect heap.bytes(keeper, view, 7) fails :read_only
  }

  heap.write(camera, frame.plus(1000), "a crane")
  expect heap.read(encoder, view, 7).utf8() == "a crane"
}

test "`bytes` is refused as :read_only only when nothing else is wrong" {
  var Device { heap, camera, encoder, frame, .. } = new_device()
  view = frame.read_only()
  expect heap.bytes(camera, view, 4001) fails :out_of_bounds
  expect heap.bytes(camera, view, -1) fails :negative_size
  expect heap.bytes(encoder, view, 1) fails :not_keeper
  expect heap.bytes(camera, view.plus(4000), 1) fails :no_such_block
  heap.remove_component(camera)
  expect heap.bytes(camera, view, 1) fails :no_such_component
}

test "an address stays read-only when it's moved, and when it's asked who keeps its block" {
  var Device { heap, camera, frame, .. } = new_device()
  view = frame.read_only()
  expect view != frame and view.read_only() == view
  expect frame.plus(-5).read_only().plus(5) == view
  expect heap.block(view.plus(3999))?.start == view
  expect heap.write(camera, view.plus(9), "x") fails :read_only
}

test "a borrower that has released a block can claim it again, for as long as it lives" {
  var heap = ClaimHeap.new(1024, secret: 7)
  owner = heap.add_component(1024)
  borrower = heap.add_component(1024)
  block = heap.allocate(owner, 16)
  view = block.read_only()
  heap.claim(borrower, view)
  heap.release(borrower, view)
  heap.write(owner, block, [77])
  expect heap.read(borrower, view, 1) fails :not_keeper

  heap.claim(borrower, view)
  expect heap.read(borrower, view, 1) == [77]
  heap.release(borrower, view)
  heap.free(owner, block)
  expect heap.claim(borrower, view) fails :no_such_block
}

test "a narrowed address reaches just its window, and finds its block from anywhere in it" {
  var Device { heap, encoder, frame, .. } = new_device()
  window = heap.narrow(frame.plus(1000), 100)
  heap.claim(encoder, window)
  expect charge(heap, encoder) == 4064
  expect heap.write(encoder, window, List.filled(100, u8(1))) succeeds
  expect heap.write(encoder, window, List.filled(101, u8(2))) fails :out_of_bounds
  expect heap.bytes(encoder, window, 101) fails :out_of_bounds
  expect heap.read(encoder, window.plus(-1), 1) fails :out_of_bounds
  expect heap.read(encoder, window.plus(100), 0) succeeds
  expect heap.read(encoder, window.plus(100), 1) fails :out_of_bounds
  for offset in [-1, 101] {
    expect heap.read(encoder, window.plus(offset), 0) fails :out_of_bounds
  }

  expect heap.release(encoder, window.plus(3000)) fails :no_such_block
  heap.release(encoder, window.plus(2999))
  expect charge(heap, encoder) == 0
}

test "narrowing never widens an address, or lets it write" {
  var Device { heap, camera, frame, .. } = new_device()
  view = heap.narrow(frame.plus(1000), 100).read_only().plus(40)
  expect heap.narrow(view, each(61, Int.max_value())) fails :out_of_bounds
  expect heap.narrow(view, -1) fails :negative_size
  expect heap.narrow(view.plus(-41), -1) fails :negative_size
  expect heap.narrow(view.plus(-1041), -1) fails :no_such_block

  tail = heap.narrow(view, 60)
  expect heap.rights(tail)
    == Rights { position: frame.position + 1040, size: 60, is_read_only: true, is_frozen: false }
  expect heap.write(camera, tail, List.filled(61, u8(1))) fails :out_of_bounds
  expect heap.write(camera, tail, List.filled(60, u8(1))) fails :read_only
  expect heap.narrow(tail.plus(-1), 1) fails :out_of_bounds
}

test "asking who keeps a block loosens no limit, and the host's addresses have none" {
  var Device { heap, camera, encoder, frame, .. } = new_device()
  view = heap.narrow(frame.plus(1000), 100).read_only()
  heap.claim(encoder, view)
  block = try heap.block(view)
  expect block.start.position == frame.position and block.size == 4000 and block.owner == camera.id
  expect block.claimants == [claimheap.Claimant { id: encoder.id, claims: 1 }]
  expect heap.read(encoder, block.start, 1) fails :out_of_bounds
  expect heap.read(encoder, block.start.plus(1000), 7).utf8() == "a heron"
  expect heap.write(encoder, block.start.plus(1000), "x") fails :read_only

  expect heap.blocks()[0].start == frame
  expect heap.write(encoder, try heap.address_at(frame.position), List.filled(4000, u8(1))) succeeds
}

test "addresses are equal just when their limits are" {
  Device { heap, frame, .. } = new_device()
  middle = frame.plus(1000)
  window = heap.narrow(middle, 100)
  expect window != middle and window != heap.narrow(middle, 99)
  expect window != heap.narrow(middle.plus(-1), 101).plus(1)
  expect heap.narrow(heap.narrow(frame, 2000).plus(1000), 100) == window
  expect heap.narrow(frame, 4000) == frame
}

test "an address has the same rights from anywhere in its block, and none from outside it" {
  Device { heap, frame, .. } = new_device()
  window = heap.narrow(frame.plus(1000), 100)
  expect heap.rights(window.plus(each(-1000, 0, 100, 2999)))
    == Rights { position: window.position, size: 100, is_read_only: false, is_frozen: false }
  for offset in [-1001, 3000] { expect heap.rights(window.plus(offset)) is none }
}

test "the message of :out_of_bounds names both the block and the reach" {
  Device { heap, camera, frame, .. } = new_device()
  var message = ""
  _ = heap.read(camera, heap.narrow(frame, 10), 11) catch refusal {
    message = "{refusal.name}: {refusal}"
  }

  expect message == "out_of_bounds: the bytes aren't all inside the block and the address's reach"
}
