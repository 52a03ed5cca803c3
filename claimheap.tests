test "a removed component isn't mistaken for the one that takes its slot" {
  var heap = ClaimHeap.new(1024)
  first = heap.add_component(100)
  other = heap.add_component(200)
  heap.remove_component(first)
  second = heap.add_component(300)
  expect second.slot == first.slot and second.id != first.id
  expect heap.usage(first) is none
  expect heap.remove_component(first) fails :no_such_component
  expect heap.usage(other) == Usage { quota: 200, charge: 0 }
  expect heap.usage(second) == Usage { quota: 300, charge: 0 }
}

fn ClaimHeap.charge(self, component: Component) -> Int? { @usage(component)?.charge }

test block_cost {
  0   => 32
  1   => 48
  16  => 48
  17  => 64
  100 => 144
}

test "a block is charged to its owner until it's freed" {
  var heap = ClaimHeap.new(1024)
  owner = heap.add_component(144)
  other = heap.add_component(144)
  block = heap.allocate(owner, 100)
  expect heap.charge(owner) == 144 and heap.free_bytes() == 1024 - 144
  expect heap.allocate(owner, 0) fails :over_quota
  expect heap.free(other, block) fails :not_owner
  heap.free(owner, block.plus(99))
  expect heap.charge(owner) == 0 and heap.free_bytes() == 1024
  expect heap.free(owner, block) fails :no_such_block
}

test "a stale address doesn't lead to the block that reuses its memory, which starts as zeros" {
  var heap = ClaimHeap.new(1024)
  owner = heap.add_component(1024)
  stale = heap.allocate(owner, 6)
  heap.write(owner, stale, "secret")
  heap.free(owner, stale)
  fresh = heap.allocate(owner, 6)
  expect fresh.position == stale.position
  expect heap.bytes(owner, fresh, 6) == [0, 0, 0, 0, 0, 0]
  expect heap.bytes(owner, stale, 6) fails :no_such_block
  expect heap.free(owner, stale) fails :no_such_block
}

test "a keeper can reach a block's bytes, and none beyond them" {
  var heap = ClaimHeap.new(1024)
  owner = heap.add_component(1024)
  stranger = heap.add_component(1024)
  block = heap.allocate(owner, 5)
  neighbor = heap.allocate(owner, 5)
  heap.write(owner, block, "hello")
  edit first = heap.bytes(owner, block, 1)
  first[0] = 'j'
  expect heap.bytes(owner, block, 5).utf8() == "jello"
  expect heap.bytes(stranger, block, 5) fails :not_keeper
  expect heap.write(owner, block.plus(1), "hello") fails :out_of_bounds
  expect heap.bytes(owner, block, Int.max_value()) fails :out_of_bounds
  expect heap.bytes(owner, block, -1) fails :negative_size
  for offset in [-1, 5, neighbor.position - block.position, Int.min_value(), Int.max_value()] {
    expect heap.bytes(owner, block.plus(offset), 0) fails :no_such_block
  }
}

test "empty blocks side by side are told apart" {
  var heap = ClaimHeap.new(64)
  owner = heap.add_component(64)
  first = heap.allocate(owner, 0)
  second = heap.allocate(owner, 0)
  heap.free(owner, first)
  expect heap.bytes(owner, second, 0).is_empty()
  heap.free(owner, second)
  expect heap.free_bytes() == 64
}

test "no size is too large or too small to be refused" {
  var heap = ClaimHeap.new(1024)
  owner = heap.add_component(1 << 56)
  expect heap.allocate(owner, each(-1, Int.min_value())) fails :negative_size
  expect heap.allocate(owner, each(1 << 56, Int.max_value())) fails :over_quota
  expect heap.allocate(owner, each(993, (1 << 32) - 48, (1 << 32) - 32, 1 << 32)) fails :no_room
  expect heap.charge(owner) == 0
}
