// Runs the heap beside a plain model that's written from SPEC.md and README.md. The model keeps no
// totals, and works out every charge and every block's life from who holds what.
import claimheap { Address, Block, Claimant, ClaimHeap, Component, Refusal, Rights }
import random

data Member { handle: Component, quota: Int, is_removed: Bool = false }

// An address at its buffer's start, which should reach the offsets from `first` up to `end`.
data Loan { start: Address, first: Int, end: Int, is_read_only: Bool = false }

fn Loan.covers(self, offset: Int, size: Int) -> Bool { @first <= offset and offset + size <= @end }

// `claims` has a member's id once for each of its claims.
data Buffer {
  start: Address,
  bytes: List<u8>,
  owner: Int?,
  loans: List<Loan>,
  claims: List<Int> = [],
  is_frozen: Bool = false,
}

fn Buffer.is_live(self) -> Bool { @owner is not none or not @claims.is_empty() }

fn Buffer.is_kept_by(self, id: Int) -> Bool { @owner == id or @claims.has(id) }

fn Buffer.is_found_at(self, offset: Int) -> Bool {
  @is_live() and (offset == 0 or 0 <= offset < @bytes.size)
}

fn footprint(size: Int) -> Int { 32 + (size + 15) / 16 * 16 }

// Removed members and dead buffers stay in the lists, so that steps go on trying their handles.
type World {
  heap: ClaimHeap,
  capacity: Int,
  members: List<Member> = [],
  buffers: List<Buffer> = [],
}

fn World.charge(self, id: Int) -> Int {
  @buffers.filter(buffer => buffer.is_kept_by(id)).sum(buffer => footprint(buffer.bytes.size))
    + 32 * @buffers.count(buffer => buffer.claims.has(id))
}

// The sizes of all the blocks and records that should be in the region.
fn World.chunks(self) -> List<Int> {
  var sizes = List<Int>()
  for buffer in @buffers {
    if buffer.is_live() { sizes.push(footprint(buffer.bytes.size)) }
    sizes.grow_by(Set.of(buffer.claims).size, 32)
  }

  sizes
}

// The model doesn't know where the gaps are. But a request can't fit in less than its size, and
// must fit if there's too much free for every gap to be smaller. The region's own tests are exact.
fn World.expect_room(self, size: Int, refusal: Refusal?) {
  chunks = @chunks()
  free = @capacity - chunks.sum()
  if refusal is none {
    expect free >= size
  } else {
    expect refusal == :no_room and free <= (chunks.size + 1) * (size - 16)
  }
}

fn refusal_of(call: fn() fails Refusal) -> Refusal? {
  call() catch refusal { return refusal }
  none
}

fn World.allocate(edit self, member: Member, size: Int) {
  var start: Address? = none
  refusal = refusal_of(() => { start = @heap.allocate(member.handle, size) })
  if member.is_removed {
    expect refusal == :no_such_component
  } else if @charge(member.handle.id) + footprint(size) > member.quota {
    expect refusal == :over_quota
  } else {
    @expect_room(footprint(size), refusal)
  }

  if start is some(address) {
    @buffers.push(Buffer {
      start: address,
      bytes: List.filled(size, u8(0)),
      owner: member.handle.id,
      loans: [Loan { start: address, first: 0, end: size }],
    })
  }
}

type Action = claim | release | free | write | read | freeze

fn World.act(
  edit self,
  action: Action,
  member: Member,
  number: Int,
  loan: Loan,
  offset: Int,
  fill: u8,
) {
  id = member.handle.id
  var buffer = copy @buffers[number]
  address = loan.start.plus(offset)
  source = List.filled(Int(fill) % 40, fill)
  var seen = List<u8>()
  refusal = refusal_of(() => match action {
    :claim => @heap.claim(member.handle, address)
    :release => @heap.release(member.handle, address)
    :free => @heap.free(member.handle, address)
    :write => @heap.write(member.handle, address, source)
    :read => { seen = copy @heap.read(member.handle, address, source.size) }
    :freeze => @heap.freeze(member.handle, address)
  })

  if member.is_removed or not buffer.is_found_at(offset) {
    expect refusal == if member.is_removed { :no_such_component } else { :no_such_block }
    return
  }

  match action {
    :claim => {
      extra = 32 + if buffer.is_kept_by(id) { 0 } else { footprint(buffer.bytes.size) }
      if buffer.claims.has(id) {
        expect refusal is none
      } else if @charge(id) + extra > member.quota {
        expect refusal == :over_quota
      } else {
        @expect_room(32, refusal)
      }

      if refusal is none { buffer.claims.push(id) }
    }
    :release => {
      expect refusal == if buffer.claims.has(id) { none } else { :not_claimed }
      if buffer.claims.find(id) is some(at) { buffer.claims.remove(at) }
    }
    :free => {
      expect refusal == if buffer.owner == id { none } else { :not_owner }
      if refusal is none { buffer.owner = none }
    }
    :freeze => {
      expect refusal == if buffer.owner == id { none } else { :not_owner }
      if refusal is none { buffer.is_frozen = true }
    }
    :read | :write => if not buffer.is_kept_by(id) {
      expect refusal == :not_keeper
    } else if not loan.covers(offset, source.size) {
      expect refusal == :out_of_bounds
    } else if action == :read {
      expect refusal is none and seen == buffer.bytes[offset..offset + source.size]
    } else if loan.is_read_only or buffer.is_frozen {
      expect refusal == :read_only
    } else {
      expect refusal is none
      buffer.bytes[offset..offset + source.size].copy_from(source)
    }
  }

  @buffers[number] = buffer
}

fn World.narrow(edit self, number: Int, loan: Loan, offset: Int, size: Int) {
  var narrowed: Address? = none
  refusal = refusal_of(() => { narrowed = @heap.narrow(loan.start.plus(offset), size) })
  if not @buffers[number].is_found_at(offset) {
    expect refusal == :no_such_block
  } else if size < 0 {
    expect refusal == :negative_size
  } else {
    expect refusal == if loan.covers(offset, size) { none } else { :out_of_bounds }
  }

  if narrowed is some(address) {
    @buffers[number].loans.push(Loan {
      ..loan,
      start: address.plus(-offset),
      first: offset,
      end: offset + size,
    })
  }
}

fn World.trim(edit self, member: Member, number: Int, loan: Loan, offset: Int, size: Int) {
  id = member.handle.id
  refusal = refusal_of(() => @heap.trim(member.handle, loan.start.plus(offset), size))
  edit buffer = @buffers[number]
  if member.is_removed or not buffer.is_found_at(offset) {
    expect refusal == if member.is_removed { :no_such_component } else { :no_such_block }
  } else if buffer.owner != id {
    expect refusal == :not_owner
  } else if not 0 <= size <= buffer.bytes.size {
    expect refusal == if size < 0 { :negative_size } else { :out_of_bounds }
  } else if size < buffer.bytes.size and buffer.is_frozen {
    expect refusal == :read_only
  } else if size < buffer.bytes.size and buffer.claims.any(claimant => claimant != id) {
    expect refusal == :claimed
  } else {
    expect refusal is none
    buffer.bytes.truncate(size)
    for edit kept in buffer.loans {
      kept.end = min(kept.end, size)
      kept.first = min(kept.first, kept.end)
    }
  }
}

fn World.remove(edit self, number: Int) {
  member = copy @members[number]
  refusal = refusal_of(() => @heap.remove_component(member.handle))
  expect refusal == if member.is_removed { :no_such_component } else { none }
  @members[number].is_removed = true
  for edit buffer in @buffers {
    if buffer.owner == member.handle.id { buffer.owner = none }
    buffer.claims.retain(id => id != member.handle.id)
  }
}

fn Buffer.described(self) -> Block {
  claimants = Set.of(@claims)
    .keys()
    .sorted()
    .map(id => Claimant { id, claims: @claims.count(each => each == id) })
  Block { start: @start, size: @bytes.size, owner: @owner, claimants }
}

fn World.expect_limits(self, buffer: Buffer, loan: Loan) {
  rights = Rights {
    position: buffer.start.position + loan.first,
    size: loan.end - loan.first,
    is_read_only: loan.is_read_only,
    is_frozen: buffer.is_frozen,
  }

  expect @heap.rights(loan.start) == if buffer.is_live() { rights } else { none }
  expect @heap.block(loan.start)?.start == if buffer.is_live() { loan.start } else { none }
}

fn World.expect_agreement(self) {
  live = @buffers.filter(buffer => buffer.is_live()).sorted_by(buffer => buffer.start.position)
  expect @heap.blocks() == live.map(buffer => buffer.described())
  expect @heap.free_bytes() == @capacity - @chunks().sum()
  for buffer in @buffers {
    expect (@heap.block(buffer.start) is not none) == buffer.is_live()
    for loan in buffer.loans { @expect_limits(buffer, loan) }
  }

  for member in @members {
    charge = @heap.usage(member.handle)?.charge
    expect charge == if member.is_removed { none } else { @charge(member.handle.id) }
    for buffer in live {
      if buffer.is_kept_by(member.handle.id) {
        size = buffer.bytes.size
        expect @heap.read(member.handle, buffer.start, size) == buffer.bytes
        if buffer.is_frozen {
          expect @heap.bytes(member.handle, buffer.start, size) fails :read_only
        } else {
          expect @heap.bytes(member.handle, buffer.start, size) == buffer.bytes
        }
      }
    }
  }
}

// Favors the newest few of a list, which are the likeliest to be live, so that steps collide.
fn pick(edit rng: random.Rng, count: Int) -> Int {
  count - 1 - rng.below(if rng.chance(0.8) { min(count, 5) } else { count })
}

fn World.add_member(edit self, edit rng: random.Rng) {
  quota = if rng.chance(0.5) { 16 * rng.below(40) } else { rng.below(20_000) }
  @members.push(Member { handle: @heap.add_component(quota), quota })
}

type Step = add_member | remove_member | allocate | act(Action) | narrow | make_read_only | trim

// How often each kind of step is taken on average, compared with the others.
const weights: List<(Step, Int)> = [
  (:add_member, 4),
  (:remove_member, 3),
  (:allocate, 18),
  (:act(:claim), 12),
  (:act(:release), 12),
  (:act(:free), 12),
  (:act(:write), 12),
  (:act(:read), 5),
  (:act(:freeze), 5),
  (:narrow, 9),
  (:make_read_only, 5),
  (:trim, 5),
]

// Returns the steps that one run picks from. Each run has its own mix, since one kind of step can
// keep another from getting far, as a freeze does a write or a trim.
fn draw_mix(edit rng: random.Rng) -> List<Step> {
  weights.flat_map(((step, weight)) => List.filled(rng.between(1, 2 * weight - 1), step))
}

fn World.take_step(edit self, edit rng: random.Rng, step: Step) {
  actor = pick(edit rng, @members.size)
  member = copy @members[actor]
  match if @buffers.is_empty() { Step.allocate } else { step } {
    :add_member => @add_member(edit rng)
    :remove_member => @remove(actor)
    :allocate => @allocate(member, rng.below(if rng.chance(0.7) { 50 } else { 3000 }))
    :act(action) => {
      (number, loan, offset) = @pick_target(edit rng)
      @act(action, member, number, loan, offset, u8(rng.below(256)))
    }
    :narrow => {
      (number, loan, offset) = @pick_target(edit rng)
      @narrow(number, loan, offset, rng.between(-1, max(loan.end - offset, 0) + 1))
    }
    :make_read_only => {
      (number, loan, _) = @pick_target(edit rng)
      view = Loan { ..loan, start: loan.start.read_only(), is_read_only: true }
      @buffers[number].loans.push(view)
    }
    :trim => @try_trim(edit rng, member)
  }
}

// Returns a buffer's number, one of its loans, and an offset that's mostly in or near that reach.
fn World.pick_target(self, edit rng: random.Rng) -> (Int, Loan, Int) {
  number = pick(edit rng, @buffers.size)
  loan = @buffers[number].loans[pick(edit rng, @buffers[number].loans.size)]
  offset = if rng.chance(0.8) {
    rng.between(loan.first - 1, loan.end + 1)
  } else {
    rng.between(-1, @buffers[number].bytes.size + 1)
  }

  (number, loan, offset)
}

// Mostly asks as the owner, since anyone else is refused at once.
fn World.try_trim(edit self, edit rng: random.Rng, anyone: Member) {
  number = pick(edit rng, @buffers.size)
  buffer = copy @buffers[number]
  owner = @members.first_where(member => member.handle.id == buffer.owner)
  member = copy if rng.chance(0.8) { owner else anyone } else { anyone }
  loan = buffer.loans[pick(edit rng, buffer.loans.size)]
  end = buffer.bytes.size + 1
  @trim(member, number, loan, rng.between(-1, end), rng.between(-1, end))
}

test "a tight heap agrees with a plain model, and ends up whole" (seed: u32) {
  set_time_limit(120s)
  run_beside_model(seed, capacity: 2048)
}

test "a roomy heap agrees with a plain model, and ends up whole" (seed: u32) {
  set_time_limit(120s)
  run_beside_model(seed, capacity: 1 << 18)
}

test "a heap of a size in between agrees with a plain model, and ends up whole" (seed: u32) {
  set_time_limit(120s)
  run_beside_model(seed, capacity: 2048 << (seed % 8))
}

fn run_beside_model(seed: u32, capacity: Int) {
  var rng = random.new(seed), world = World { heap: ClaimHeap.new(capacity, secret: 7), capacity }
  mix = draw_mix(edit rng)
  for _ in 0..4 { world.add_member(edit rng) }
  for _ in 0..250 {
    world.take_step(edit rng, mix[rng.below(mix.size)])
    world.expect_agreement()
  }

  for number in 0..world.members.size {
    world.remove(number)
    world.expect_agreement()
  }

  expect world.heap.allocate(world.heap.add_component(capacity), capacity - 32) succeeds
}

// This says what a borrower is promised, and uses none of the model's rules.
test "whatever the others do, a bystander's charge, claims and sizes stay as they were" (
  seed: u32,
) {
  var rng = random.new(seed), heap = ClaimHeap.new(8192, secret: 7)
  var others: List<Component> = [heap.add_component(8192)]
  sizes = [0, 1, 40, 1500]
  borrowed = sizes.map(size => heap.allocate(others[0], size))
  bystander = heap.add_component(8192)
  for address in borrowed { heap.claim(bystander, address) }
  owned = heap.allocate(bystander, 100)
  before = heap.usage(bystander)

  var addresses = borrowed + [owned]
  for _ in 0..300 {
    other = others[pick(edit rng, others.size)]
    address = addresses[rng.below(addresses.size)]
    _ = refusal_of(() => match rng.below(23) {
      0 => heap.remove_component(other)
      1 => others.push(heap.add_component(8192))
      2 | 3 => addresses.push(heap.allocate(other, rng.below(500)))
      4..=8 => heap.claim(other, address)
      9..=14 => heap.release(other, address)
      15..=17 => heap.trim(other, address, rng.below(50))
      else => heap.free(other, address)
    })

    expect heap.usage(bystander) == before and heap.block(owned)?.owner == bystander.id
    for at, kept in borrowed {
      expect heap.block(kept)?.size == sizes[at]
      expect (try heap.block(kept)).claimants.has(Claimant { id: bystander.id, claims: 1 })
    }
  }
}
