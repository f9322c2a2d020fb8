// Changes to the shape of the network, each with a notice of what it did.
import widgets/toasts
import ../rules/device { Device }
import ../rules/editing
import ./selection
import ./workspace

// Adds a device under the one that's selected. `make` is given its id.
pub fn add(make: fn(Int) -> Device) {
  var network = copy workspace.network
  device = make(editing.unused_id(network))
  editing.add(edit network, position_of(selection.device?.id), device)
  workspace.set_network(network)
  selection.choose_device(device.id)
}

pub fn remove(id: Int) {
  var network = copy workspace.network
  top = network.position(id) else return
  below = network.branch_end(top) - top - 1
  others = if below == 0 { "" } else { " and {below.with_noun("device", "devices")} below it" }
  news = "Removed {network.devices[top].name}{others}. You can undo this."
  parent_id = network.parent(top).map(at => network.devices[at].id)
  editing.remove_branch(edit network, top)
  workspace.set_network(network)
  toasts.show(news)
  if parent_id is some(feeder) { selection.choose_device(feeder) }
}

pub fn move(id: Int, parent_id: Int?, before_id: Int? = none) {
  var network = copy workspace.network
  top = network.position(id) else return
  parent = position_of(parent_id)
  has_new_feeder = parent != network.parent(top)
  feeder: Text = parent.map(at => network.devices[at].name) else "the supply"
  news = "{network.devices[top].name} is now fed from {feeder}."
  if not editing.move_branch(edit network, top, parent, position_of(before_id)) { return }

  workspace.set_network(network)
  if has_new_feeder {
    // The page doesn't know the lines' impedances, so it can't work out new currents.
    toasts.show(
      "{news} Rechecked: {workspace.totals.flagged} flagged. Its fault currents are still as you entered them.",
      duration: 8s,
    )
  }
}

fn position_of(id: Int?) -> Size? { workspace.network.position(try id) }
