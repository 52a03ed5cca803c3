// What the other tests in this folder share.
import claimheap { Address, Capacity, ClaimHeap, Component }

pub data Device {
  heap: ClaimHeap,
  camera: Component,
  encoder: Component,
  widget: Component,
  frame: Address,
}

// The camera has a frame of 4,000 bytes, with "a heron" at offset 1,000. The encoder's quota is
// enough to claim the frame, and the widget's isn't.
pub fn new_device(capacity: Capacity = 65_536) -> Device {
  var heap = ClaimHeap.new(capacity, secret: 7)
  camera = heap.add_component(8192)
  encoder = heap.add_component(8192)
  widget = heap.add_component(2048)
  frame = heap.allocate(camera, 4000)
  heap.write(camera, frame.plus(1000), "a heron")
  Device { heap, camera, encoder, widget, frame }
}

pub fn charge(heap: ClaimHeap, component: Component) -> Int? { heap.usage(component)?.charge }
