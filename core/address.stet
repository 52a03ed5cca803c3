// An address is a position in the region, with the serial number of the block that it came from. A
// heap never uses a serial number twice, so a stale address can't lead to someone else's new block.
// The secret has a field of its own, so that no address is ever equal to one from another heap.
pub type Address { pub readonly position: Int, internal serial: u64, internal heap_secret: Int }

Address is Equal

// Moves an address by some bytes, in either direction. It finds nothing while it's outside its
// block. It wraps as a pointer does, since the offset may come from a hostile component.
pub fn Address.plus(self, offset: Int) -> Address {
  claim result.position -% @position == offset
  claim result.serial == @serial and result.heap_secret == @heap_secret
  claim never panics

  Address { ..self, position: @position +% offset }
}

internal fn at(position: Int, serial: u64, heap_secret: Int) -> Address {
  Address { position, serial, heap_secret }
}
