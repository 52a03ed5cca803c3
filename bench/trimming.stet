// Counts the packets that fit in 16 MiB when encoders allocate for the worst case, and then either
// trim or copy. README.md quotes these figures.
import claimheap { ClaimHeap }
import /test/support/measure { no_quota }

const capacity = 16 << 20
const worst_case = 64 << 10
const packet_size = 9 << 10

// Each encoder has a large block before any finishes with its own. It stops when all are refused.
fn count_packets(encoder_count: Int, copies: Bool) {
  var heap = ClaimHeap.new(capacity, secret: 7), packets = 0
  encoders = List.filled_by(encoder_count, _ => heap.add_component(no_quota))
  loop {
    before = packets
    buffers = encoders.filter_map(encoder => {
      (encoder, heap.allocate(encoder, worst_case) catch :no_room { return none })
    })

    for (encoder, buffer) in buffers {
      if copies {
        {
          packet = heap.allocate(encoder, packet_size)
          heap.write(encoder, packet, copy heap.read(encoder, buffer, packet_size))
          packets += 1
        } catch :no_room {}

        heap.free(encoder, buffer)
      } else {
        heap.trim(encoder, buffer, packet_size)
        packets += 1
      }
    }

    if packets == before { break }
  }

  way = if copies { "copying" } else { "trimming" }
  unused = heap.free_bytes().mul_div(100, capacity, :half_even) else 0
  Console.print("{encoder_count} at once, {way}: {packets} packets, with {unused}% unused")
}

fn main() {
  for encoder_count in [1, 2, 8] {
    for copies in [false, true] { count_packets(encoder_count, copies) }
  }
}
