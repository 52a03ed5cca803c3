// A camera plug-in lends a frame to two others, and is shut down while one is still using it.
import claimheap { Address, ClaimHeap }

fn print_keepers(heap: ClaimHeap, frame: Address) {
  block = heap.block(frame) else return Console.print("  the frame is gone")
  owner = if block.owner is some(id) { "plug-in {id}" } else { "nobody" }
  claimants = block.claimants.map(claimant => claimant.id)
  Console.print("  the frame is owned by {owner}, and claimed by plug-ins {claimants}")
}

fn main() {
  var heap = ClaimHeap.new(64 * 1024, secret: Random.below(Int.max_value()))
  camera = heap.add_component(quota: 8192)
  encoder = heap.add_component(quota: 8192)
  widget = heap.add_component(quota: 1024)

  Console.print(
    "The camera (plug-in {camera.id}) fills a frame, and hands out its pixels' address."
  )
  frame = heap.allocate(camera, 4000)
  pixels = frame.plus(2000)
  heap.write(camera, pixels, "a heron")

  heap.claim(encoder, pixels)
  charge = heap.usage(encoder)?.charge else panic("the encoder is still running")
  Console.print("The encoder (plug-in {encoder.id}) claims it, and is charged {charge} bytes.")
  heap.claim(widget, pixels) catch refusal {
    Console.print("The widget's claim is refused: {refusal}.")
  }

  print_keepers(heap, pixels)

  heap.remove_component(camera)
  Console.print("The camera is shut down.")
  print_keepers(heap, pixels)

  Console.print("The encoder reads \"{heap.read(encoder, pixels, 7).utf8_lossy()}\", and lets go.")
  heap.release(encoder, pixels)
  print_keepers(heap, pixels)
}
