import random

fn height(region: Region, record: Chunk) -> Int {
  if record == nil { return 0 }
  1 + max(height(region, region.get(record, left)), height(region, region.get(record, right)))
}

test "the tree agrees with a Map, and is no deeper than a slot has bits" (seed: u32) {
  var rng = random.new(seed), region = Region.new(4096), model = Map<u32, Chunk>()
  var trees: ProofOnly<ClaimForest> = proof_only(ClaimForest.empty())
  block = try region.reserve(32)
  plant(edit region, edit trees, block)
  for _ in 0..300 {
    slot = u32(rng.below(64))
    link = link_for_slot(region, trees, block, slot)
    expect link.record(region, trees) == (model.get(slot) else nil)
    if model.swap_remove(slot) is some(record) {
      remove(edit region, edit trees, link)
      region.release(record)
    } else {
      record = try region.reserve(32)
      region.set(record, holder, slot)
      insert(edit region, edit trees, link, record)
      model[slot] = record
    }

    // A slot has 6 bits here, and the root uses none of them.
    expect height(region, region.get(block, root)) <= 7
  }

  expect records(region, trees, block).sorted() == model.values().sorted()
}
