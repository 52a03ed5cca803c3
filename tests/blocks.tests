// Allocating and freeing a block, and using its bytes.
import claimheap { ClaimHeap, block_cost }
import ./helpers { charge }

test block_cost {
  0   => 32
  1   => 48
  16  => 48
  17  => 64
  100 => 144
}

test "a block is charged to its owner until it's freed" {
  var heap = ClaimHeap.new(1024, secret: 7)
  owner = heap.add_component(144)
  other = heap.add_component(144)
  block = heap.allocate(owner, 100)
  expect charge(heap, owner) == 144 and heap.free_bytes() == 1024 - 144
  expect heap.allocate(owner, 0) fails :over_quota
  expect heap.free(other, block) fails :not_owner
  heap.free(owner, block.plus(99))
  expect charge(heap, owner) == 0 and heap.free_bytes() == 1024
  expect heap.free(owner, block) fails :no_such_block
}

test "empty blocks side by side are told apart" {
  var heap = ClaimHeap.new(64, secret: 7)
  owner = heap.add_component(64)
  first = heap.allocate(owner, 0)
  second = heap.allocate(owner, 0)
  heap.free(owner, first)
  expect heap.bytes(owner, second, 0).is_empty()
  heap.free(owner, second)
  expect heap.free_bytes() == 64
}

test "no size is too large or too small to be refused" {
  var heap = ClaimHeap.new(1024, secret: 7)
  owner = heap.add_component(1 << 56)
  expect heap.allocate(owner, each(-1, Int.min_value())) fails :negative_size
  expect heap.allocate(owner, each(1 << 56, Int.max_value())) fails :over_quota
  expect heap.allocate(owner, each(993, (1 << 32) - 48, (1 << 32) - 32, 1 << 32)) fails :no_room
  expect charge(heap, owner) == 0
}

test "a capacity is rounded down to 16, and a request is held to its quota before its room" {
  var heap = ClaimHeap.new(79, secret: 7)
  owner = heap.add_component(80)
  expect heap.free_bytes() == 64
  expect heap.allocate(owner, 33) fails :no_room
  expect heap.allocate(owner, 49) fails :over_quota
  _ = heap.allocate(owner, 32)
  expect charge(heap, owner) == 64 and heap.free_bytes() == 0
}

test "a heap of under 16 bytes has no room for even an empty block" {
  var heap = ClaimHeap.new(15, secret: 7)
  owner = heap.add_component(80)
  expect heap.free_bytes() == 0 and heap.blocks().is_empty()
  expect heap.allocate(owner, 0) fails :no_room
}

test "a keeper can reach a block's bytes, and none beyond them" {
  var heap = ClaimHeap.new(1024, secret: 7)
  owner = heap.add_component(1024)
  stranger = heap.add_component(1024)
  block = heap.allocate(owner, 5)
  neighbor = heap.allocate(owner, 5)
  heap.write(owner, block, "hello")
  edit first = heap.bytes(owner, block, 1)
  first[0] = 'j'
  expect heap.bytes(owner, block, 5).utf8() == "jello"
  expect heap.bytes(stranger, block, 5) fails :not_keeper
  expect heap.write(owner, block.plus(1), "hello") fails :out_of_bounds
  expect heap.bytes(owner, block, Int.max_value()) fails :out_of_bounds
  expect heap.bytes(owner, block, -1) fails :negative_size
  for offset in [-1, 5, neighbor.position - block.position, Int.min_value(), Int.max_value()] {
    expect heap.bytes(owner, block.plus(offset), 0) fails :no_such_block
  }
}

test "a read is refused for its component, its block, its keeper and its range, in that order" {
  var heap = ClaimHeap.new(1024, secret: 7)
  owner = heap.add_component(1024)
  stranger = heap.add_component(1024)
  block = heap.allocate(owner, 5)
  heap.write(owner, block, "hello")
  expect heap.read(owner, block.plus(1), 4).utf8() == "ello"
  expect heap.read(owner, block, each(6, Int.max_value())) fails :out_of_bounds
  expect heap.read(owner, block, -1) fails :negative_size
  expect heap.read(stranger, block, -1) fails :not_keeper
  expect heap.read(stranger, block.plus(5), -1) fails :no_such_block
  heap.remove_component(stranger)
  expect heap.read(stranger, block.plus(5), -1) fails :no_such_component
}
