// An address is a position in the region, with the serial number of the block that it came from. A
// heap never uses a serial number twice, so a stale address can't lead to someone else's new block.
// The secret has a field of its own, so that no address is ever equal to one from another heap.
//
// Its reach is its block less a margin at each end. So no reach can run outside its block, and two
// addresses with the same reach have the same margins. Components can call any `pub` function here,
// so none of those may loosen a limit.
pub type Address {
  pub readonly position: Int,
  internal serial: u64,
  internal heap_secret: Int,
  internal low_margin: u32 = 0,
  internal high_margin: u32 = 0,
  pub readonly is_read_only: Bool = false,
}

Address is Equal

// Moves an address by some bytes, in either direction. It finds nothing while it's outside its
// block. It wraps as a pointer does, since the offset may come from a hostile component.
pub fn Address.plus(self, offset: Int) -> Address {
  claim result.position -% @position == offset
  claim result == Address { ..self, position: result.position }
  claim never panics

  Address { ..self, position: @position +% offset }
}

// Returns the same address, but one that no byte can be changed through.
pub fn Address.read_only(self) -> Address {
  claim result == Address { ..self, is_read_only: true }
  claim never panics

  Address { ..self, is_read_only: true }
}

internal fn at(position: Int, serial: u64, heap_secret: Int) -> Address {
  Address { position, serial, heap_secret }
}

internal fn Address.with_margins(self, low_margin: u32, high_margin: u32) -> Address {
  Address { ..self, low_margin, high_margin }
}

pub spec fn Address.has_limits_of(self, other: Address) -> Bool {
  @low_margin == other.low_margin
    and @high_margin == other.high_margin
    and @is_read_only == other.is_read_only
}

pub spec fn Address.is_unlimited(self) -> Bool {
  @low_margin == 0 and @high_margin == 0 and not @is_read_only
}
