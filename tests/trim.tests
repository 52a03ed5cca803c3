// Trimming a block, as a user of the package sees it.
import claimheap { Address, ClaimHeap, Component, Rights, block_cost }

type Device { heap: ClaimHeap, encoder: Component, sender: Component, packet: Address }

// The encoder has a packet of 4,000 bytes, with "a heron" at offset 1,000.
fn new_device(capacity: claimheap.Capacity = 65_536) -> Device {
  var heap = ClaimHeap.new(capacity, secret: 7)
  encoder = heap.add_component(8192)
  sender = heap.add_component(2048)
  packet = heap.allocate(encoder, 4000)
  heap.write(encoder, packet.plus(1000), "a heron")
  Device { heap, encoder, sender, packet }
}

fn charge(heap: ClaimHeap, component: Component) -> Int? { heap.usage(component)?.charge }

fn reach(start: Address, size: Int, is_read_only: Bool = false) -> Rights {
  Rights { position: start.position, size, is_read_only, is_frozen: false }
}

test "a trimmed block costs less, so a smaller quota can claim it" {
  var Device { heap, encoder, sender, packet } = new_device()
  text = packet.plus(1000)
  expect charge(heap, encoder) == 4032
  expect heap.claim(sender, text) fails :over_quota

  heap.trim(encoder, packet, 1007)
  expect charge(heap, encoder) == 1040 and heap.free_bytes() == 64_496
  expect heap.block(packet)
    == claimheap.Block { start: packet, size: 1007, owner: encoder.id, claimants: [] }
  expect heap.address_at(packet.position) == packet

  heap.claim(sender, text)
  expect charge(heap, sender) == 1072 and heap.read(sender, text, 7).utf8() == "a heron"
  var message = ""
  _ = heap.read(sender, text, 8) catch refusal { message = "{refusal.name}: {refusal}" }
  expect message == "out_of_bounds: the bytes aren't all inside the block and the address's reach"
  expect heap.claim(sender, packet.plus(1007)) fails :no_such_block
}

test "a trim is refused as a free is, and then for its size" {
  var Device { heap, encoder, sender, packet } = new_device()
  expect heap.trim(sender, packet, each(10, -1)) fails :not_owner
  expect heap.trim(encoder, packet, each(-1, Int.min_value())) fails :negative_size
  expect heap.trim(encoder, packet, each(4001, 1 << 32, Int.max_value())) fails :out_of_bounds
  expect heap.trim(encoder, packet.plus(4000), 10) fails :no_such_block
  expect heap.trim(sender, packet.plus(4000), -1) fails :no_such_block
  heap.remove_component(sender)
  expect heap.trim(sender, packet.plus(4000), -1) fails :no_such_component
  heap.trim(encoder, packet, 4000)
  expect heap.block(packet)?.size == 4000 and charge(heap, encoder) == 4032
}

test "a trim that saves no memory still cuts off bytes, and they can't be had back" {
  var Device { heap, encoder, packet, .. } = new_device()
  heap.trim(encoder, packet, 3985)
  expect charge(heap, encoder) == 4032
  expect heap.block(packet.plus(3985)) is none and heap.address_at(packet.position + 3985) is none
  heap.trim(encoder, packet, 3984)
  expect charge(heap, encoder) == 4016 and heap.free_bytes() == 61_520
  expect heap.trim(encoder, packet, 3985) fails :out_of_bounds
}

test "a trim works in a full heap, and what it saves can be used at once" {
  var Device { heap, encoder, sender, packet } = new_device(4032)
  heap.bytes(encoder, packet, 4000).fill(255)
  heap.trim(encoder, packet, 2016)
  expect heap.free_bytes() == 1984

  reply = heap.allocate(sender, 1952)
  expect reply.position == packet.position + 2048
  expect heap.read(sender, reply, 1952) == List.filled(1952, u8(0))
  expect heap.read(encoder, packet, 2016) == List.filled(2016, u8(255))
  expect heap.claim(encoder, packet.plus(2048)) fails :no_such_block
  expect heap.address_at(packet.position + 2048) == reply

  heap.free(encoder, packet)
  heap.free(sender, reply)
  expect heap.allocate(encoder, 4000) succeeds
}

test "what two trims save holds a record only once it's in one gap" {
  var heap = ClaimHeap.new(256, secret: 7)
  owner = heap.add_component(1024)
  first = heap.allocate(owner, 96)
  second = heap.allocate(owner, 96)
  for block in [first, second] { heap.trim(owner, block, 80) }
  expect heap.free_bytes() == 32
  expect heap.claim(owner, second) fails :no_room

  heap.trim(owner, first, 64)
  heap.claim(owner, second)
  expect charge(heap, owner) == 240 and heap.free_bytes() == 16
}

test "a narrowed address keeps the part of its reach that's left" {
  var Device { heap, encoder, packet, .. } = new_device()
  inside = heap.narrow(packet.plus(1000), 100).read_only()
  across = heap.narrow(packet.plus(1500), 1000)
  beyond = heap.narrow(packet.plus(3000), 100)
  heap.trim(encoder, packet.plus(3500), 2000)

  expect heap.rights(inside) == reach(packet.plus(1000), 100, is_read_only: true)
  expect heap.read(encoder, inside, 7).utf8() == "a heron"
  expect heap.rights(across) == reach(packet.plus(1500), 500)
  expect heap.write(encoder, across, List.filled(500, u8(1))) succeeds
  expect heap.write(encoder, across, List.filled(501, u8(1))) fails :out_of_bounds
  expect heap.rights(beyond) is none
  expect heap.rights(beyond.plus(-1500)) == reach(packet.plus(2000), 0)
  expect heap.read(encoder, beyond.plus(-1500), 1) fails :out_of_bounds
}

test "a reach of no bytes stays where it is, until a trim cuts off its position" {
  var heap = ClaimHeap.new(1024, secret: 7)
  owner = heap.add_component(1024)
  block = heap.allocate(owner, 300)
  empty = heap.narrow(block.plus(100), 0)
  heap.trim(owner, block, 200)
  expect heap.rights(empty) == reach(block.plus(100), 0)

  heap.trim(owner, block, 50)
  expect heap.rights(empty) is none and heap.block(empty) is none
  expect heap.rights(empty.plus(-100)) == reach(block.plus(50), 0)
  expect heap.read(owner, empty.plus(-100), 0) fails :out_of_bounds
}

test "a block that's trimmed to nothing is found by its start" {
  var Device { heap, encoder, packet, .. } = new_device()
  beyond = heap.narrow(packet.plus(3000), 100).plus(-3000)
  heap.trim(encoder, packet, 0)
  expect charge(heap, encoder) == 32
  for address in [packet, beyond] {
    expect heap.rights(address) == reach(packet, 0) and heap.read(encoder, address, 0).is_empty()
  }

  expect heap.block(packet.plus(1)) is none
  heap.free(encoder, packet)
  expect heap.free_bytes() == 65_536
}

test "a trimmed block can be frozen, and outlast its owner" {
  var Device { heap, encoder, sender, packet } = new_device()
  heap.trim(encoder, packet, 1007)
  heap.freeze(encoder, packet)
  heap.claim(sender, packet)
  heap.remove_component(encoder)
  expect heap.block(packet)?.size == 1007 and heap.rights(packet)?.is_frozen == true
  expect heap.read(sender, packet.plus(1000), 7).utf8() == "a heron"
  heap.release(sender, packet)
  expect heap.free_bytes() == 65_536
}

test "no byte is cut from a block until every other component has released it" {
  var Device { heap, encoder, packet, .. } = new_device()
  borrower = heap.add_component(8192)
  own_claim = each("none", "earlier", "later")
  if own_claim == "earlier" { heap.claim(encoder, packet) }
  for _ in 0..2 { heap.claim(borrower, heap.narrow(packet, 10)) }
  if own_claim == "later" { heap.claim(encoder, packet) }

  expect heap.trim(borrower, packet, 10) fails :not_owner
  expect heap.trim(encoder, packet, -1) fails :negative_size
  expect heap.trim(encoder, packet, 4001) fails :out_of_bounds
  heap.trim(encoder, packet, 4000)
  for _ in 0..2 {
    for size in [0, 10, 3999] { expect heap.trim(encoder, packet, size) fails :claimed }
    expect charge(heap, borrower) == 4064 and heap.read(borrower, packet, 4000).size == 4000
    heap.release(borrower, packet)
  }

  expect heap.trim(encoder, packet, 10) succeeds
}

test "an owner's own claim doesn't stop a trim, but it can't trim once it has freed the block" {
  var Device { heap, encoder, packet, .. } = new_device()
  heap.claim(encoder, packet)
  heap.trim(encoder, packet, 1007)
  expect charge(heap, encoder) == 1072
  heap.free(encoder, packet)
  expect heap.trim(encoder, packet, 10) fails :not_owner
  heap.release(encoder, packet)
  expect charge(heap, encoder) == 0 and heap.free_bytes() == 65_536
}

test "no byte is cut from a frozen block" {
  var Device { heap, encoder, packet, .. } = new_device()
  if each(false, true) { heap.claim(heap.add_component(8192), packet) }
  heap.freeze(encoder, packet)
  expect heap.trim(encoder, packet, each(0, 3999)) fails :read_only
  expect heap.trim(encoder, packet, 4001) fails :out_of_bounds
  heap.trim(encoder, packet, 4000)
  expect heap.block(packet)?.size == 4000 and heap.rights(packet)?.is_frozen == true
}

test "a trim is refused for a freeze first, then for another's claim, and never for the owner's" {
  var heap = ClaimHeap.new(65_536, secret: 7)
  encoder = heap.add_component(8192)
  sender = heap.add_component(8192)
  packet = heap.allocate(encoder, 4000)
  heap.claim(encoder, packet)
  heap.trim(encoder, packet, 3000)
  heap.claim(sender, packet)
  expect heap.trim(encoder, packet, 10) fails :claimed
  heap.freeze(encoder, packet)
  expect heap.trim(encoder, packet, 10) fails :read_only
  heap.trim(encoder, packet, 3000)
  expect charge(heap, encoder) == 3072 and charge(heap, sender) == 3072
}

// README.md gives these figures, and bench/trimming.stet prints them.
test "two encoders that keep their packets fit four times as many by copying as by trimming" {
  (copies, expected) = each((false, 449), (true, 1786))
  var heap = ClaimHeap.new(16 << 20, secret: 7), packets = 0
  encoder = heap.add_component(1 << 56)
  {
    loop {
      var buffers: List<Address> = [heap.allocate(encoder, 64 << 10)]
      buffers.push(heap.allocate(encoder, 64 << 10)) catch :no_room {}
      for buffer in buffers {
        if copies {
          _ = heap.allocate(encoder, 9 << 10)
          heap.free(encoder, buffer)
        } else {
          heap.trim(encoder, buffer, 9 << 10)
        }

        packets += 1
      }
    }
  } catch :no_room {}

  expect packets == expected
}

test "a limited address can trim, as it can free" {
  var Device { heap, encoder, packet, .. } = new_device()
  heap.trim(encoder, heap.narrow(packet.plus(5), 1).read_only(), 1007)
  expect heap.rights(packet) == reach(packet, 1007)
}

test "after a trim, narrowing to the same reach still gives an equal address" {
  var Device { heap, encoder, packet, .. } = new_device()
  to_new_end = heap.narrow(packet.plus(1500), 500)
  across = heap.narrow(packet.plus(1500), 1000)
  heap.trim(encoder, packet, 2000)
  expect heap.narrow(packet, 2000) == packet and heap.narrow(across, 500) == across
  expect heap.narrow(packet.plus(1500), 500) == to_new_end
  expect heap.narrow(across.plus(100), 400) == heap.narrow(packet.plus(1600), 400)
}

test "a trim needs no spare quota, and leaves a block as a new one of that size, whatever its padding" {
  before = each(0..=49)
  size = each(0..=before)
  var heap = ClaimHeap.new(1024, secret: 7)
  owner = heap.add_component(block_cost(before))
  block = heap.allocate(owner, before)
  bytes = List.filled_by(before, offset => u8(offset + 1))
  heap.write(owner, block, bytes)
  heap.trim(owner, block, size)
  expect heap.block(block)?.size == size and heap.read(owner, block, size) == bytes[..size]
  expect charge(heap, owner) == block_cost(size) and heap.free_bytes() == 1024 - block_cost(size)
}
