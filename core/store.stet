// The blocks in the region, and who keeps each alive. It knows components only by their slots, and
// nothing of quotas. A block's bytes follow a header:
//
//     tag | owner | previous holding | next holding | size | unused | serial number (8 bytes)

import ./address { Address }
import ./block_index { BlockIndex }
import ./holdings { holder }
import ./region { Capacity, Chunk, Field, Region }
import ./size_class { granule }

pub const header_size = 32

const requested_size: Field = 16
const serial_number: Field = 24

pub type Store { memory: Region, index: BlockIndex, last_serial: u64 = 0 }

pub fn Store.new(capacity: Capacity) -> Store {
  Store { memory: Region.new(capacity), index: BlockIndex.new(capacity) }
}

// The bytes of the region that a block of this size takes up.
pub fn block_cost(size: Size) -> Int { header_size + ((size + granule - 1) & ~(granule - 1)) }

pub fn Store.free_bytes(self) -> Int { @memory.free_bytes }

// Returns none if there's no room. The block is zeroed here and not when it's freed, so that the
// time to remove a component doesn't depend on the sizes of its blocks.
pub fn Store.add_block(edit self, owner: u32, edit first_block: Chunk, size: Size) -> Address? {
  cost = try u32.of(block_cost(size))
  block = try @memory.reserve(cost)
  @last_serial += 1
  holdings.link(edit @memory, edit first_block, block, owner)
  @memory.set(block, requested_size, u32(size))
  @memory.bytes.store_le64(Int(block) + serial_number, @last_serial)
  @memory.bytes[Int(block) + header_size..Int(block) + cost].fill(0)
  @index.add(block, cost)
  address.at(Int(block) + header_size, @last_serial)
}

// Ends the owner's hold on a block.
pub fn Store.disown(edit self, block: Chunk, edit first_block: Chunk) {
  holdings.unlink(edit @memory, edit first_block, block)
  @index.remove(block)
  @memory.release(block)
}

// Returns the live block that an address came from, if the address is still inside it.
pub inline fn Store.find(self, target: Address) -> Chunk? {
  block = try @block_around(target.position)
  if @serial_of(block) == target.serial { block } else { none }
}

// Returns the live block that has a byte at this position. An empty block has just its start.
pub inline fn Store.block_around(self, position: Int) -> Chunk? {
  if position < header_size { return none }

  // An empty block's start is also the start of the next chunk, so look from a header earlier.
  block = try @index.candidate(position - header_size)
  offset = position - header_size - block
  if offset < @size_of(block) or offset == 0 { block } else { none }
}

pub inline fn Store.start_of(self, block: Chunk) -> Address {
  address.at(Int(block) + header_size, @serial_of(block))
}

pub inline fn Store.size_of(self, block: Chunk) -> Size { @memory.get(block, requested_size) }

pub inline fn Store.cost_of(self, block: Chunk) -> u32 { @memory.size_of(block) }

pub inline fn Store.is_owner(self, block: Chunk, slot: u32) -> Bool {
  @memory.get(block, holder) == slot
}

inline fn Store.serial_of(self, block: Chunk) -> u64 {
  @memory.bytes.load_le64(Int(block) + serial_number)
}

// The caller checks that the range is inside a block.
pub fn Store.bytes(self, position: Int, size: Int) -> edit [u8] {
  @memory.bytes[position..position + size]
}
