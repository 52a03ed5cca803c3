// The table of components, with each one's quota and charge. It's kept apart from the region, so a
// component that fills the region can't stop the host from adding another.

import ./holdings { nobody }
import ./memory { Chunk, nil }

// The authority to act as a component, so show it to no other. Its `id` is only a name, and is safe
// to share. A heap never uses an id twice.
pub type Component { pub readonly slot: u32, pub readonly id: Int, heap_secret: Int }

Component is Equal

// A component's quota, and how much of it is in use, in bytes.
pub data Usage { quota: Size, charge: Size }

pub type Account {
  pub readonly quota: Size,
  pub readonly charge: Size = 0,
  // The heads of the lists of its holdings, which are linked through the region.
  pub first_block: Chunk = nil,
  pub first_claim: Chunk = nil,
}
  // Nobody is ever charged past their quota.
  claim @charge <= @quota

pub fn Account.can_afford(self, cost: Int) -> Bool { cost <= @quota - @charge }

pub fn Account.pay(edit self, cost: Size) {
  // This mustn't call `can_afford`. See "Hosts under `must not panic`" in core/README.md.
  proved require cost <= @quota - @charge

  @charge += cost
}

pub fn Account.refund(edit self, cost: Size) {
  proved require cost <= @charge

  @charge -= cost
}

// An open slot has its component's id, and a vacant one names the next.
type Slot = open(Int, Account) | vacant(u32?)

pub type Accounts {
  heap_secret: Int,
  slots: List<Slot> = [],
  first_vacant: u32? = none,
  last_id: Int = 0,
}
  // So no component can pass for the owner of a block that has none.
  claim @slots.size <= nobody
  // So the next id isn't in use.
  claim every slot in @slots {
    if slot is :open(id, _) { id <= @last_id }
  }
  // An id names only one component.
  claim every j in 0..@slots.size {
    every i in 0..j {
      if @slots[i] is :open(earlier, _) and @slots[j] is :open(later, _) { earlier != later }
    }
  }

pub fn Accounts.new(heap_secret: Int) -> Accounts {
  claim every slot: u32 { result.in_slot(slot) is none }

  Accounts { heap_secret }
}

// Reuses a vacant slot if there is one, so slots stay below the most components there have been.
pub fn Accounts.open(edit self, quota: Size) -> Component {
  claim (old self).in_slot(result.slot) is none and @has(result)
  claim @in_slot(result.slot) == Account { quota } and @differs_only_for(old self, result)
  claim result.id == @last_id > old @last_id

  @last_id += 1
  account = Account { quota }
  if @first_vacant is some(slot) {
    :vacant(next) = @slots[slot] else panic("the vacant list has only vacant slots")
    @first_vacant = next
    @slots[slot] = :open(@last_id, account)
    return Component { slot, id: @last_id, heap_secret: @heap_secret }
  }

  if @slots.size == nobody {
    panic("a heap can't have more than 4,294,967,295 components at once")
  }

  @slots.push(:open(@last_id, account))
  Component { slot: u32(@slots.size - 1), id: @last_id, heap_secret: @heap_secret }
}

// Returns the account as it was, or none if it had already been closed.
pub fn Accounts.close(edit self, component: Component) -> Account? {
  claim if (old self).has(component) {
    result == (old self).in_slot(component.slot) and @in_slot(component.slot) is none
  } else {
    result is none and identical(self, old self)
  }

  claim @differs_only_for(old self, component)

  account = copy try @get(component)
  @slots[component.slot] = :vacant(@first_vacant)
  @first_vacant = component.slot
  account
}

pub fn Accounts.get(self, component: Component) -> edit Account? {
  if component.heap_secret != @heap_secret { return none }
  edit slot = try @slots.get(component.slot)
  if edit slot is :open(id, account) and id == component.id { account } else { none }
}

// Names the holder of a block or a record.
pub fn Accounts.id_in(self, slot: u32) -> Int {
  proved require @in_slot(slot) is not none
  claim result == @component_in(slot).id

  :open(id, _) = @slots[slot] else panic("a component's holdings are removed with it")
  id
}

pub spec fn Accounts.secret(self) -> Int { @heap_secret }

pub spec fn Accounts.in_slot(self, slot: u32) -> Account? {
  if @slots.get(slot) is some(:open(_, account)) { account } else { none }
}

// The handle of the component that has this slot now, if one does.
pub spec fn Accounts.component_in(self, slot: u32) -> Component {
  id = if @slots.get(slot) is some(:open(open_id, _)) { open_id } else { 0 }
  Component { slot, id, heap_secret: @heap_secret }
}

pub spec fn Accounts.has(self, component: Component) -> Bool {
  @in_slot(component.slot) is not none and component == @component_in(component.slot)
}

// The handle is refused, and its id won't be given out again.
pub spec fn Accounts.has_retired(self, component: Component) -> Bool {
  not @has(component) and component.id <= @last_id
}

// No other component has come or gone, and no other slot has changed.
pub spec fn Accounts.differs_only_for(self, before: Accounts, changed: Component) -> Bool {
  (every other: Component { other == changed or @has(other) == before.has(other) })
    and every slot: u32 {
      slot == changed.slot or @in_slot(slot) == before.in_slot(slot)
    }
}
