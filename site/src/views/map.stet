// The network as a one-line diagram at night, where a house's window shows whether it has power.
import icons { Icon }
import ../drawing/map_layout
import ../rules/device { Device }
import ../rules/race { Race }
import ../rules/study { Fault }
import ../rules/units { amps_text }
import ../state/playback
import ../state/selection
import ../state/workspace
import ./symbol { Symbol }
import ./verdict { VerdictIcon }

live rows = map_layout.rows(workspace.network.depths)
live finished_race: Race? = if playback.is_over { selection.race } else { none }

// The devices that the fault current is flowing through.
live carrying: List<Size> = if not playback.is_over and selection.race is some(race) {
  workspace.network.path(race.section)
} else {
  []
}

pub view NetworkMap() {
  <section class="night dark" aria-label="One-line diagram">
    <header>
      if workspace.network.size() == 0 {
        <p class="blank">"Add a breaker or a fuse in the feeder outline, and it's drawn here."</p>
      } else {
        <p>
          if selection.fault is none {
            "There are no faults yet."
          } else {
            "Pick a fault to see who loses power."
          }
        </p>
        <PowerCount/>
      }
    </header>
    <div class="frame" style.--across="{map_layout.width_across(workspace.network)}px">
      <div class="scroller">
        <div class="sections">
          for at, device in workspace.network.devices { <Section at={at} device={device}/> }
        </div>
      </div>
    </div>
  </section>
}

view PowerCount() {
  total = workspace.network.customers()
  off = @finished_race?.customers_off(workspace.network) else 0

  <p class="power-count">
    <b>{(total - off).with_commas()}</b>" of {total.with_commas()} have power"
    if @finished_race is some(race) and not race.unchecked.is_empty() { " (not certain)" }
  </p>
}

view Section(at: Size, device: Device) {
  row = @rows.get(at) else return
  parent = workspace.network.parent(at) else 0
  is_open = @finished_race is some(race) and race.opens(at)
  is_off = @finished_race is some(race) and race.is_dark(workspace.network, at)
  is_fed = not is_off or @finished_race?.winner()?.at == at

  <div
    class="section"
    class.carrying={@carrying.has(at)}
    class.off={is_off}
    class.fed={is_fed}
    class.tripped={is_open}
    style.--row="{row}"
    style.--depth="{workspace.network.depths[at]}"
  >
    <span
      class="lead"
      style.--drop="{row - @rows[parent]}"
      style.--stacked-drop="{at - parent}"
    ></span>
    <div class="street">
      <button
        class="plain place"
        aria-label="Edit {device.name}"
        on.click={selection.choose_device(device.id)}
      >
        {device.name}
      </button>
      <Houses customers={device.customers}/>
    </div>
    <div class="line">
      <span class="switch"><Symbol is_fuse={device.kind is :fuse} is_open={is_open}/></span>
      <span class="wire"></span>
      for i, amps in device.faults key i {
        <FaultButton fault={Fault { device_id: device.id, amps }} place={device.name}/>
        <span class="wire"></span>
      }
    </div>
  </div>
}

view FaultButton(fault: Fault, place: Str) {
  <button
    class="plain fault"
    aria-label="{fault.amps.with_commas()} A fault on {place}"
    aria-pressed={selection.fault == fault}
    on.click={selection.choose_fault(fault)}
  >
    if workspace.troubled_faults.get(fault) is some(verdict) {
      <VerdictIcon verdict={verdict}/>
    } else {
      <Icon name={icons.zap}/>
    }
    {amps_text(fault.amps)}
  </button>
}

view Houses(customers: Int) {
  <span class="houses">
    for i in 0..map_layout.house_count(customers) {
      <svg viewBox="0 0 14 16" width="14" height="16" aria-hidden="true" style.--order="{i}">
        if i % 2 == 0 {
          <path d="M0 16V7l7 -6l7 6v9z"/>
        } else {
          <path d="M1 16V5l3 -2h6l3 2v11z"/>
        }
        <rect x="4.5" y="8" width="5" height="5" rx="0.5"/>
      </svg>
    }
    if customers > 0 { <small>{customers.with_commas()}</small> }
  </span>
}
