import random

fn height(region: Region, record: Chunk) -> Int {
  if record == nil { return 0 }
  1 + max(height(region, region.get(record, left)), height(region, region.get(record, right)))
}

test "the tree agrees with a Map, and is no deeper than a slot has bits" (seed: u32) {
  var rng = random.new(seed), region = Region.new(4096), model = Map<u32, Chunk>()
  block = try region.reserve(32)
  region.set(block, root, nil)
  for _ in 0..300 {
    slot = u32(rng.below(64))
    link = search(region, block, slot)
    expect link.record(region) == (model.get(slot) else nil)
    if model.swap_remove(slot) is some(record) {
      remove(edit region, link)
      region.release(record)
    } else {
      record = try region.reserve(32)
      region.set(record, holder, slot)
      insert(edit region, link, record)
      model[slot] = record
    }

    // A slot has 6 bits here, and the root uses none of them.
    expect height(region, region.get(block, root)) <= 7
  }

  expect records(region, block).sorted() == model.values().sorted()
}
