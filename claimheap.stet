// A heap for components that don't trust each other. A borrower can claim a block against its own
// quota, and the block then lives until its owner and every claimant have let go.
//
// The host keeps the heap, and makes each call on behalf of the component that asked for it.

pub module

import ./core/accounts { Accounts }
import ./core/region { Region }

pub type Component = accounts.Component
pub type Usage = accounts.Usage

// The size of a region in bytes, which can be up to 4 GiB less 32.
pub type Capacity = region.Capacity

// Why a call was refused. A call that's refused changes nothing.
pub type Refusal = no_such_component

Refusal is Shown {
  fn text(self) -> Text {
    match self {
      :no_such_component => "the component has been removed"
    }
  }
}

// It's unique because a silent copy would duplicate the whole region, and every handle's meaning.
pub unique type ClaimHeap { accounts: Accounts, region: Region }

// Makes a heap whose blocks and claim records can add up to `capacity` bytes.
pub fn ClaimHeap.new(capacity: Capacity) -> ClaimHeap {
  ClaimHeap { accounts: Accounts.new(), region: Region.new(capacity) }
}

// Adds a component that may be charged up to `quota` bytes. No memory is set aside for it.
pub fn ClaimHeap.add_component(edit self, quota: Size) -> Component { @accounts.open(quota) }

pub fn ClaimHeap.remove_component(edit self, component: Component) fails Refusal {
  _ = @accounts.close(component) else fail :no_such_component
}

// Returns none if the component has been removed.
pub fn ClaimHeap.usage(self, component: Component) -> Usage? {
  account = try @accounts.get(component)
  Usage { quota: account.quota, charge: account.charge }
}

// The bytes of the region that no block or record is using. They may be in several gaps.
pub fn ClaimHeap.free_bytes(self) -> Int { @region.free_bytes }
