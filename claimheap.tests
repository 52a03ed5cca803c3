test "a removed component isn't mistaken for the one that takes its slot" {
  var heap = ClaimHeap.new(1024)
  first = heap.add_component(100)
  other = heap.add_component(200)
  heap.remove_component(first)
  second = heap.add_component(300)
  expect second.slot == first.slot and second.id != first.id
  expect heap.usage(first) is none
  expect heap.remove_component(first) fails :no_such_component
  expect heap.usage(other) == Usage { quota: 200, charge: 0 }
  expect heap.usage(second) == Usage { quota: 300, charge: 0 }
}
