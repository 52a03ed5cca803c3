// An address is a position in the region, with the serial number of the block that it came from. A
// heap never uses a serial number twice, so a stale address can't lead to someone else's new block.
pub type Address { pub readonly position: Int, internal serial: u64 }

Address is Equal

// Moves an address by some bytes, in either direction. It finds nothing while it's outside its
// block. It wraps as a pointer does, since the offset may come from a hostile component.
pub fn Address.plus(self, offset: Int) -> Address {
  claim never panics

  Address { position: @position +% offset, serial: @serial }
}

internal fn at(position: Int, serial: u64) -> Address { Address { position, serial } }
