// Adds, changes, removes and moves the branches of a network.
import ./device { Delay, Device, has_same_settings }
import ./network { Network, keeps_locks }

part proofs/editing

// None stands for the supply.
spec fn id_at(network: Network, place: Size?) -> Int? { network.devices.get(try place)?.id }

// The device is there with every field as given, and is fed from the one with that id.
spec fn has_device(network: Network, device: Device, parent_id: Int?) -> Bool {
  any at in 0..network.size() {
    network.devices[at] == device and id_at(network, network.parent(at)) == parent_id
  }
}

fn rows_of(network: Network) -> List<(Size, Device)> {
  List.filled_by(network.size(), at => (network.depths[at], network.devices[at]))
}

pub fn unused_id(network: Network) -> Int {
  claim every device in network.devices { device.id != result }

  ids = Set.of(network.devices.map(device => device.id))
  var id = 1
  while ids.has(id) { id += 1 }

  id
}

// Returns the position and the depth of a new last branch of `parent`, where none is the supply.
fn last_place(network: Network, parent: Size?) -> (Size, Size) {
  top = parent else return (network.size(), 0)
  (network.branch_end(top), network.depths[top] + 1)
}

pub fn add(edit network: Network, parent: Size?, device: Device) {
  spec was = old network

  claim keeps_locks(was, network)
  claim network.size() == was.size() + 1 and has_device(network, device, id_at(was, parent))
  claim every at, other in was.devices { has_device(network, other, id_at(was, was.parent(at))) }

  (at, depth) = last_place(network, parent)
  var rows = rows_of(network)
  rows.insert(at, (depth, device))
  network = Network(rows)
  proof an_addition_keeps_parents(was, network, parent, at)
}

// Replaces the device that has the same id. Returns false, and changes nothing, if that's gone or
// its lock forbids the change.
pub fn update(edit network: Network, device: Device) -> Bool {
  spec was = old network

  claim result == any present in was.devices {
    present.id == device.id
      and (not present.is_locked() or (device.is_locked() and has_same_settings(present, device)))
  }

  claim keeps_locks(was, network)
  claim network.depths == was.depths
  claim every at, present in was.devices {
    network.devices[at] == if result and present.id == device.id { device } else { present }
  }

  at = network.position(device.id) else return false
  if not network.devices[at].may_become(device) { return false }

  var rows = rows_of(network)
  rows[at].1 = device
  network = Network(rows)
  true
}

pub fn set_lock(edit network: Network, id: Int, is_locked: Bool) {
  spec was = old network

  claim network.depths == was.depths
  claim every at, present in was.devices {
    network.devices[at]
      == if present.id == id and present.kind is :breaker(delay) {
        Device { ..present, kind: :breaker(Delay { ..delay, is_locked }) }
      } else {
        present
      }
  }

  at = network.position(id) else return
  :breaker(delay) = network.devices[at].kind else return
  var rows = rows_of(network)
  rows[at].1.kind = :breaker(Delay { ..delay, is_locked })
  network = Network(rows)
}

pub fn remove_branch(edit network: Network, top: Size) {
  spec was = old network

  claim keeps_locks(was, network)
  claim network.size() == was.size() - (was.branch_end(top) - top)
  claim every at, device in was.devices {
    if was.feeds(top, at) {
      network.position(device.id) is none
    } else {
      has_device(network, device, id_at(was, was.parent(at)))
    }
  }

  var rows = rows_of(network)
  rows.remove_range(top, network.branch_end(top))
  network = Network(rows)
  proof a_removal_keeps_parents(was, network, top, was.branch_end(top))
}

// Moves the branch at `top` under `parent`, ahead of that one's child `before` or else last.
// Returns false, and changes nothing, if the branch would feed itself or `before` isn't such a
// child.
pub fn move_branch(edit network: Network, top: Size, parent: Size?, before: Size? = none) -> Bool {
  require top < network.size()
    and (parent else 0) < network.size()
    and (before else 0) < network.size()

  spec was = old network
  spec feeds_itself = parent is some(feeder) and was.feeds(top, feeder)
  spec is_misplaced = before is some(sibling) and was.parent(sibling) != parent

  claim result == not (feeds_itself or is_misplaced)
  claim result or identical(network, was)
  claim keeps_locks(was, network)
  claim network.size() == was.size()
  claim every at, device in was.devices {
    has_device(
      network,
      device,
      id_at(was, if result and at == top { parent } else { was.parent(at) }),
    )
  }

  end = network.branch_end(top)
  if parent is some(feeder) and top <= feeder < end { return false }
  if before is some(sibling) and network.parent(sibling) != parent { return false }

  (last, new_depth) = last_place(network, parent)
  target = before else last
  var rows = rows_of(network)
  branch: List<(Size, Device)> =
    rows[top..end].map(((depth, device)) => (depth - network.depths[top] + new_depth, device))
  rows.remove_range(top, end)
  at = if target >= end { target - branch.size } else { target }
  network = Network(rows[..at] + branch + rows[at..])
  proof a_move_keeps_parents(was, network, Move { top, end, target, depth: new_depth, parent })
  true
}
