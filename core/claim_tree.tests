import random

fn height(memory: Region, record: Chunk) -> Int {
  if record == nil { return 0 }
  1 + max(height(memory, memory.get(record, left)), height(memory, memory.get(record, right)))
}

test "the tree agrees with a Map, and is no deeper than a slot has bits" (seed: u32) {
  var rng = random.new(seed), memory = Region.new(4096), model = Map<u32, Chunk>()
  block = try memory.reserve(32)
  memory.set(block, root, nil)
  for _ in 0..300 {
    slot = u32(rng.below(64))
    link = search(memory, block, slot)
    expect link.record(memory) == (model.get(slot) else nil)
    if model.swap_remove(slot) is some(record) {
      remove(edit memory, link)
      memory.release(record)
    } else {
      record = try memory.reserve(32)
      memory.set(record, holder, slot)
      insert(edit memory, link, record)
      model[slot] = record
    }

    // A slot has 6 bits here, and the root uses none of them.
    expect height(memory, memory.get(block, root)) <= 7
  }

  expect records(memory, block).sorted() == model.values().sorted()
}
