// Plug-ins that run as tasks, and share one heap through the host.
import claimheap { Address, ClaimHeap, Component, Refusal }
import sim
import tasks

shared port Device = Host {
  add,
  remove,
  publish,
  claim,
  text,
  write,
  freeze,
  frozen_text,
  trim,
  size,
  release,
  free_bytes,
}

type Host { heap: ClaimHeap }

fn Host.add(edit self) -> Component { @heap.add_component(1024) }

fn Host.remove(edit self, plugin: Component) fails Refusal { @heap.remove_component(plugin) }

fn Host.publish(edit self, plugin: Component) -> Address fails Refusal {
  block = @heap.allocate(plugin, 5)
  @heap.write(plugin, block, "frame")
  block
}

fn Host.claim(edit self, plugin: Component, at: Address) fails Refusal { @heap.claim(plugin, at) }

fn Host.text(self, plugin: Component, at: Address) -> Text fails Refusal {
  @heap.bytes(plugin, at, 3).utf8_lossy()
}

fn Host.write(edit self, plugin: Component, at: Address, text: Str) fails Refusal {
  @heap.write(plugin, at, text)
}

fn Host.freeze(edit self, plugin: Component, at: Address) fails Refusal { @heap.freeze(plugin, at) }

fn Host.frozen_text(self, plugin: Component, at: Address) -> Text? fails Refusal {
  if (try @heap.rights(at)).is_frozen { @heap.read(plugin, at, 5).utf8_lossy() } else { none }
}

fn Host.trim(edit self, plugin: Component, at: Address, size: Int) fails Refusal {
  @heap.trim(plugin, at, size)
}

fn Host.size(self, at: Address) -> Int? { @heap.block(at)?.size }

fn Host.release(edit self, plugin: Component, at: Address) fails Refusal {
  @heap.release(plugin, at)
}

fn Host.free_bytes(self) -> Int { @heap.free_bytes() }

fn pause() { _ = tasks.sleep(Duration.from_ms(Sim.below(4))) }

fn borrow(middle: Address) {
  plugin = Device.add()
  pause()
  Device.claim(plugin, middle) catch :no_such_block { return }
  pause()
  expect Device.text(plugin, middle) == "ame"
  Device.release(plugin, middle)
}

test "a claim that races with the owner's removal is either refused or keeps the bytes"
    with Device = Host { heap: ClaimHeap.new(1024, secret: 7) } {
  owner = Device.add()
  middle = Device.publish(owner).plus(2)
  simulate(only: [], () => {
    _ = tasks.map_index(4, number => if number > 0 {
      borrow(middle)
    } else {
      pause()
      Device.remove(owner)
    })
  })

  expect Device.free_bytes() == 1024
}

// Writes one byte of a message, and returns whether that was allowed.
fn scribble(target: Address) -> Bool {
  plugin = Device.add()
  Device.claim(plugin, target)
  pause()
  Device.write(plugin, target, "#") catch :read_only { return false }
  true
}

test "a write that races with a freeze either lands before it or is refused"
    with Device = Host { heap: ClaimHeap.new(1024, secret: 7) } {
  owner = Device.add()
  message = Device.publish(owner)
  simulate(only: [], () => {
    (checked, landed) = tasks.all(
      () => {
        pause()
        Device.freeze(owner, message)
        Device.frozen_text(owner, message)
      },
      () => tasks.map_index(5, offset => scribble(message.plus(offset))),
    )

    expect Device.frozen_text(owner, message) == checked
    expect (try checked).bytes.map(byte => byte == '#') == landed
  })
}

// Holds a block for a while, and expects it to keep the size that it had when it was claimed.
fn hold(message: Address) {
  plugin = Device.add()
  pause()
  Device.claim(plugin, message)
  size = Device.size(message)
  pause()
  expect Device.size(message) == size and Device.text(plugin, message) == "fra"
  Device.release(plugin, message)
}

test "a trim that races with claims never cuts a block while it's borrowed"
    with Device = Host { heap: ClaimHeap.new(1024, secret: 7) } {
  owner = Device.add()
  message = Device.publish(owner)
  simulate(only: [], () => {
    (is_trimmed, _) = tasks.all(
      () => {
        pause()
        Device.trim(owner, message, 3) catch :claimed { return false }
        true
      },
      () => tasks.map_index(3, _ => hold(message)),
    )

    expect Device.size(message) == if is_trimmed { 3 } else { 5 }
  })
}
