// The claim records on one block, as a digital search tree. A search goes left or right by each bit
// of the claimant's slot in turn, so it never needs balancing, and it's no deeper than a slot has
// bits. With a plain list, one component's calls would be slowed by every other claimant.

import ./holdings { holder }
import ./memory { Chunk, Field, nil }
import ./region { Region }

// The field of a block's header that has the root.
pub const root: Field = 20

const left: Field = 24
const right: Field = 28

// The field that points to a record, or that would if there were one.
pub type Link { parent: Chunk, field: Field }

pub inline fn Link.record(self, region: Region) -> Chunk { region.get(@parent, @field) }

// The link's record is nil if this component has no claim. Any change to the tree spoils the link.
pub inline fn search(region: Region, block: Chunk, slot: u32) -> Link {
  var link = Link { parent: block, field: root }, path = slot
  loop {
    record = link.record(region)
    if record == nil or region.get(record, holder) == slot { return link }
    link = Link { parent: record, field: if (path & 1) == 0 { left } else { right } }
    path >>= 1
  }
}

// Puts a record where a search for its holder found none.
pub inline fn insert(edit region: Region, link: Link, record: Chunk) {
  region.set(record, left, nil)
  region.set(record, right, nil)
  region.set(link.parent, link.field, record)
}

// Takes out the record that a search found. Any leaf below it can take its place, since their slots
// agree on the bits that led there.
pub inline fn remove(edit region: Region, link: Link) {
  record = link.record(region)
  var leaf = record, leaf_link = link
  loop {
    field = if region.get(leaf, left) != nil { left } else { right }
    child = region.get(leaf, field)
    if child == nil { break }
    (leaf_link, leaf) = (Link { parent: leaf, field }, child)
  }

  region.set(leaf_link.parent, leaf_link.field, nil)
  if leaf != record {
    region.set(leaf, left, region.get(record, left))
    region.set(leaf, right, region.get(record, right))
    region.set(link.parent, link.field, leaf)
  }
}

// Returns all of a block's records, level by level.
pub fn records(region: Region, block: Chunk) -> List<Chunk> {
  var found = List<Chunk>(), done = 0
  if region.get(block, root) != nil { found.push(region.get(block, root)) }
  while done < found.size {
    for child in [region.get(found[done], left), region.get(found[done], right)] {
      if child != nil { found.push(child) }
    }

    done += 1
  }

  found
}
