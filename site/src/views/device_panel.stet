// The form for one device and its section. Each field takes effect as soon as it's entered.
import icons { Icon }
import ../rules/device { Device, Kind }
import ../rules/entry { read_amps }
import ../rules/new_devices { usual_breaker }
import ../rules/units { Amps, Customers, amps_text }
import ../state/branches
import ../state/presses
import ../state/typing { StudyInput }
import ../state/workspace { change_device }
import ./chart { CurveChart }
import ./curve_dialog
import ./delay_fields { DelayFields }
import ./refusal { report_if_refused }
import ./relay_fields { RelaySummary }

pub view DevicePanel(device: Device) {
  at = workspace.network.position(device.id) else return

  <div class="beside-chart">
    <div class="device-fields">
      <NameAndType device={device}/>
      <FedFrom id={device.id} at={at}/>
      <label>
        "Customers in its section"
        <StudyInput
          inputmode="numeric"
          value={device.customers}
          stored="{device.customers}"
          on.change={set_customers(device.id, value)}
        />
      </label>
      if device.curve is :relay(relay) { <RelaySummary relay={relay}/> }
      if device.kind is :breaker(delay) { <DelayFields id={device.id} delay={delay}/> }
      <FaultCurrents device={device}/>
    </div>
    <div class="stack">
      <CurveChart devices={workspace.network.devices_on_path(at)} faults={device.faults}/>
      <div class="row">
        <button disabled={device.is_locked()} on.click={curve_dialog.open(device)}>
          <Icon name={icons.spline}/>"Edit curve"
        </button>
        <button
          class="ghost danger end"
          on.click={if presses.is_first(event) { branches.remove(device.id) }}
        >
          <Icon name={icons.trash_2}/>"Remove branch"
        </button>
      </div>
    </div>
  </div>
}

view NameAndType(device: Device) {
  <label>
    "Name"
    <StudyInput
      id="device-name"
      class="name-field"
      value={device.name}
      stored={device.name}
      on.change={if not value.is_blank() { rename(device.id, value.trim()) }}
    />
  </label>
  <label>
    "Type"
    <select
      value={if device.kind is :fuse { "fuse" } else { "breaker" }}
      disabled={device.is_locked()}
      on.change={set_kind(device.id, if value == "fuse" { :fuse } else { usual_breaker() })}
    >
      <option value="breaker">"Breaker"</option>
      <option value="fuse">"Fuse"</option>
    </select>
  </label>
}

// This does what a drag does, and offers every device outside the branch itself.
view FedFrom(id: Int, at: Size) {
  network = workspace.network
  end = network.branch_end(at)
  parent_id: Int? = network.parent(at).map(parent => network.devices[parent].id)

  <label>
    "Fed from"
    <select value={parent_id} on.change={branches.move(id, value)}>
      <option value="">"The supply"</option>
      for other, device in network.devices {
        if not at <= other < end { <option value="{device.id}">{device.name}</option> }
      }
    </select>
  </label>
}

view FaultCurrents(device: Device) {
  var typed = ""
  var mistake: Text? = none

  fn add() {
    if @typed.is_blank() { return }
    amps = read_amps(@typed) else {
      @mistake = "Enter whole amperes, from 1 to 1,000,000."
      return
    }

    change_device(device.id, it => if not it.faults.has(amps) {
      it.faults = (it.faults + [amps]).sorted()
    })

    @typed = ""
  }

  <form class="fault-currents both-columns" on.submit={add()}>
    <div class="adder">
      <label>
        "Fault current in its section (A)"
        <StudyInput
          inputmode="numeric"
          value={edit @typed}
          stored=""
          on.input={@mistake = none}
          on.change={add()}
          on.blur={report_if_refused(@typed, @mistake)}
        />
      </label>
      <button>"Add fault"</button>
    </div>
    if @mistake is some(mistake) { <p class="danger" role="alert">{mistake}</p> }
    <ul tabindex="-1">
      for amps in device.faults {
        is_beyond = device.curve.is_beyond(amps)
        <li class="badge" class.warning={is_beyond}>
          {amps_text(amps)}
          if is_beyond { ", beyond its curve" }
          if device.curve.is_below_pickup(amps) { ", below pickup" }
          // The field keeps the focus, since adding its fault would move this in mid-click.
          <button
            type="button"
            class="plain"
            aria-label="Remove {amps.with_commas()} A"
            on.mousedown={event.prevent_default()}
            on.click={if presses.is_first(event) { remove_fault(device.id, amps) }}
          >
            <Icon name={icons.x}/>
          </button>
        </li>
      }
    </ul>
    if device.faults.is_empty() {
      <p class="hint">"Add the least and the greatest, so that this section is checked."</p>
    }
  </form>
}

fn rename(id: Int, name: Str) { change_device(id, it => it.name = name) }

fn set_customers(id: Int, customers: Customers) {
  change_device(id, it => it.customers = customers)
}

// The lock is part of a breaker's kind, and would go with it.
fn set_kind(id: Int, kind: Kind) {
  change_device(id, it => if not it.is_locked() { it = it.with_kind(kind) })
}

fn remove_fault(id: Int, amps: Amps) {
  change_device(id, it => it.faults = it.faults.filter(other => other != amps))
}
