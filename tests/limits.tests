// Loans with limits, as a user of the package sees them.
import claimheap { Address, ClaimHeap, Component }

type Device { heap: ClaimHeap, camera: Component, encoder: Component, frame: Address }

// The camera has a frame of 4,000 bytes, with "a heron" at offset 1,000.
fn new_device(capacity: claimheap.Capacity = 65_536) -> Device {
  var heap = ClaimHeap.new(capacity, secret: 7)
  camera = heap.add_component(8192)
  encoder = heap.add_component(8192)
  frame = heap.allocate(camera, 4000)
  heap.write(camera, frame.plus(1000), "a heron")
  Device { heap, camera, encoder, frame }
}

fn charge(heap: ClaimHeap, component: Component) -> Int? { heap.usage(component)?.charge }

test "a read-only address lets a keeper read, and nobody write" {
  var Device { heap, camera, encoder, frame } = new_device()
  view = frame.plus(1000).read_only()
  expect heap.read(encoder, view, 7) fails :not_keeper
  expect heap.write(encoder, view, "x") fails :not_keeper

  heap.claim(encoder, view)
  expect charge(heap, encoder) == 4064 and charge(heap, camera) == 4032
  expect heap.read(encoder, view, 7).utf8() == "a heron"
  for keeper in [encoder, camera] {
    expect heap.write(keeper, view, "x") fails :read_only
    expect heap.write(keeper, view, "") fails :read_only
    expect heap.bytes(keeper, view, 7) fails :read_only
  }

  heap.write(camera, frame.plus(1000), "a crane")
  expect heap.read(encoder, view, 7).utf8() == "a crane"
}

test "every older reason for refusal comes before :read_only" {
  var Device { heap, camera, encoder, frame } = new_device()
  view = frame.read_only()
  expect heap.bytes(camera, view, 4001) fails :out_of_bounds
  expect heap.bytes(camera, view, -1) fails :negative_size
  expect heap.bytes(encoder, view, 1) fails :not_keeper
  expect heap.bytes(camera, view.plus(4000), 1) fails :no_such_block
  heap.remove_component(camera)
  expect heap.bytes(camera, view, 1) fails :no_such_component
}

test "an address stays read-only when it's moved, and when it's asked who keeps its block" {
  var Device { heap, camera, frame, .. } = new_device()
  view = frame.read_only()
  expect view != frame and view.read_only() == view
  expect frame.plus(-5).read_only().plus(5) == view
  expect heap.block(view.plus(3999))?.start == view
  expect heap.write(camera, view.plus(9), "x") fails :read_only
}
