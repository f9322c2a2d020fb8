// Changes to the shape of the network, each with a notice of what it did.
import widgets/toasts
import ../rules/editing
import ./workspace

pub fn move(id: Int, parent_id: Int?, before_id: Int? = none) {
  var network = copy workspace.network
  top = network.position(id) else return
  parent = position_of(parent_id)
  has_new_feeder = parent != network.parent(top)
  feeder: Text = parent.map(at => network.devices[at].name) else "the supply"
  news = "{network.devices[top].name} is now fed from {feeder}."
  if not editing.move_branch(edit network, top, parent, position_of(before_id)) { return }

  workspace.set_network(network)
  if has_new_feeder {
    // The page doesn't know the lines' impedances, so it can't work out new currents.
    toasts.show(
      "{news} Rechecked: {workspace.totals.flagged} flagged. Its fault currents are still as you entered them.",
      duration: 8s,
    )
  }
}

fn position_of(id: Int?) -> Size? { workspace.network.position(try id) }
