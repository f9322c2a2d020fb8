// What the person is looking at. None of it is saved.
import ../rules/device { Device }
import ../rules/race { Race }
import ../rules/study { Fault }
import ./playback
import ./workspace

pub table Tab | label: Str {
  race        | "Race"
  device      | "Device"
  margins     | "All margins"
}

pub var tab = Tab.race

// The page opens on the example's most telling fault.
var wanted_fault = Fault { device_id: 4, amps: 1100 }
var wanted_device_id = 3

pub live faults = workspace.study.faults()

// An edit or an undo can take away what was chosen.
pub live fault: Fault? = if @faults.has(@wanted_fault) { @wanted_fault } else { @faults.first() }

pub live device: Device? =
  workspace.network.device(@wanted_device_id) else workspace.network.devices.first()

// A stand-in becomes the choice, or it would give way as soon as something else came first.
task keep_stand_ins {
  restart on @fault, @device

  @wanted_fault = @fault else @wanted_fault
  @wanted_device_id = @device?.id else @wanted_device_id
}

pub live race: Race? = race_of(@fault)

fn race_of(chosen: Fault?) -> Race? {
  Fault { device_id, amps } = try chosen
  Race(workspace.network, try workspace.network.position(device_id), amps)
}

pub fn choose_fault(chosen: Fault) {
  @wanted_fault = chosen
  @tab = :race
  playback.play()
}

pub fn choose_device(id: Int) {
  @wanted_device_id = id
  @tab = :device
  reveal_form()
}

// On a phone, the form is a screen away from the outline. The outline scrolls to its own selected
// row as it's drawn, so this waits until that's done.
action reveal_form() {
  restart if running

  await sleep(50ms)
  Window.scroll_into_view("device-name")
}

pub fn show(chosen: Tab) { @tab = chosen }
