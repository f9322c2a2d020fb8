// The feeder outline, where branches are dragged from one feeder to another.
import icons { Icon }
import extra/tree_view
import extra/tree_view/movable
import extra/viewers/trees
import ../rules/device { Device }
import ../rules/network { Network }
import ../rules/new_devices { new_breaker, new_fuse }
import ../rules/units { seconds_text }
import ../state/branches
import ../state/selection
import ../state/workspace
import ./symbol { Symbol }
import ./verdict { VerdictIcon }

pub view Outline() {
  live content = outline_of(workspace.network)
  live selected = selection.device.map(device => "{device.id}")
  live add_tip = "Add under {selection.device?.name else "the supply"}"
  live tree = tree_view.tree(
    @content,
    selected: @selected,
    selects_branches: true,
    on.select: selection.choose_device(id_of(value)),
  )

  <section class="panel outline" aria-label="Feeder outline">
    <header>
      <h2>"Feeder outline"</h2>
      <button
        class="small"
        aria-label="Add breaker"
        data-tip={@add_tip}
        on.click={add(new_breaker)}
      >
        <Icon name={icons.plus}/>"Breaker"
      </button>
      <button class="small" aria-label="Add fuse" data-tip={@add_tip} on.click={add(new_fuse)}>
        <Icon name={icons.plus}/>"Fuse"
      </button>
    </header>
    <movable.Movable
      tree={@tree}
      label="Devices"
      into_leaves
      on.move={branches.move(
        id_of(value.id),
        value.parent.map(id => id_of(id)),
        value.before.map(id => id_of(id)),
      )}
    >
      view text(row) {
        if workspace.network.device(id_of(row.id)) is some(device) { <DeviceRow device={device}/> }
      }
    </movable.Movable>
    <p class="hint">
      if @selected is none {
        "Begin with the device nearest the supply."
      } else {
        "Click a device to edit it, or drag it to another feeder."
      }
    </p>
  </section>
}

fn add(make: fn(Int) -> Device) {
  branches.add(make)
  Window.focus("device-name")
}

fn outline_of(network: Network) -> trees.Tree {
  trees.from_records(
    List.filled_by(network.size(), at => at),
    at => trees.Item {
      id: "{network.devices[at].id}",
      label: network.devices[at].name,
      starts_open: true,
    },
    at => network.parent(at).map(parent => "{network.devices[parent].id}"),
  )
}

fn id_of(item: Str) -> Int { item.to_int() else panic("an item's id is a device's") }

view DeviceRow(device: Device) {
  live worst = workspace.troubled_faults
    .filter((fault, _) => fault.device_id == device.id)
    .values()
    .min_by(verdict => Int(verdict))

  <span class="device-row">
    <Symbol is_fuse={device.kind is :fuse}/>
    <span class="name">{device.name}</span>
    if @worst is some(verdict) { <VerdictIcon verdict={verdict}/> }
    if device.faults.is_empty() { <span class="badge">"no fault"</span> }
    <span class="setting">
      if device.is_locked() { <Icon name={icons.lock} aria-label="Locked"/> }
      if device.kind is :fuse { "fuse" } else { "+{seconds_text(device.delay())}" }
    </span>
  </span>
}
