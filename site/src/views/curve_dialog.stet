// Edits a trip curve, as points or as a relay's settings. A curve is only valid as a whole, so
// nothing is stored until it's saved.
import router
import widgets/dialog
import ../rules/curve { Curve }
import ../rules/device { Device }
import ../rules/entry { RelayEntry, read_curve, read_relay, write_curve, write_relay }
import ../rules/new_devices { usual_relay }
import ../rules/standard_curves { Dial, Pickup, Shape, standard_curve }
import ../state/undo_keys
import ../state/workspace
import ./chart { CurveChart }
import ./relay_fields { RelayFields }

type Reading = curve(Curve) | mistake(Text)

table Form | label: Str       | noun: Str {
  relay    | "Relay settings" | "settings"
  points   | "Points"         | "points"
}

// Both forms keep what's typed in them while the other is on show.
data Draft { form: Form, points: Text, relay: RelayEntry }

fn Draft.new(curve: Curve) -> Draft {
  points = write_curve(curve)
  match curve {
    :points(_) => Draft { form: :points, points, relay: write_relay(usual_relay) }
    :relay(relay) => Draft { form: :relay, points, relay: write_relay(relay) }
  }
}

// The device as it was when its dialog opened.
var opened: Device? = none

pub fn open(device: Device) { @opened = device }

// This is drawn outside the device's form, so that typed points outlast the device.
pub view CurveDialog() {
  if @opened is some(device) {
    <CurveEditor device={device} key={device.id} on.close={@opened = none}/>
  }
}

// Says why a curve that was typed for `was` doesn't belong to the device that has its id now.
fn conflict_between(was: Device, now: Device?) -> Text? {
  present = now else return "was removed"
  if present.name != was.name { return "was renamed or replaced" }
  if present.curve != was.curve { return "was given another curve" }
  none
}

view CurveEditor(device: Device, on.close) {
  var draft = Draft(device.curve)
  var earlier_conflict: Text? = none
  live reading = reading_of(@draft, workspace.network.device(device.id))
  live is_edited = @draft != Draft(device.curve)
  live conflict: Text? =
    @earlier_conflict else conflict_between(device, workspace.network.device(device.id))

  // Ids and names are reused, so a device that looks the same later may be another.
  task keep_conflict {
    restart on @conflict

    @earlier_conflict = @conflict
  }

  task guard_points {
    run while @is_edited

    await router.ask_before_leaving("Discard these {@draft.form.noun}?")
  }

  action ask_to_close() {
    skip if running

    if not @is_edited
        or await dialog.confirm(
          "Discard these {@draft.form.noun}?",
          accept: "Discard",
          decline: "Keep editing",
          is_destructive: true,
        ) {
      await on.close()
    }
  }

  fn save() {
    :curve(curve) = @reading else return
    if @conflict is not none { return }
    workspace.change_device(device.id, it => it.curve = curve)

    // If another tab has locked the device, the dialog stays open and keeps what was typed.
    if workspace.network.device(device.id)?.curve == curve { on.close() }
  }

  <dialog.AlertDialog
    class="curve-dialog"
    aria-label="Trip curve"
    on.close={ask_to_close()}
    on.keydown={undo_keys.press(event, may_change_study: false)}
  >
    <h2>"Trip curve of {device.name}"</h2>
    if @conflict is some(conflict) {
      <p class="alert warning conflict" role="alert">
        "{device.name} {conflict} while this was open, so these {@draft.form.noun} can't be saved. Copy them before you close it."
      </p>
    }
    if device.kind is :breaker(_) {
      <label class="form-choice">
        "Set by"
        <select value={edit @draft.form}>
          for form in Form.all { <option value={form.name}>{form.label}</option> }
        </select>
      </label>
    }
    if @draft.form == :points {
      <StandardCurveForm
        is_fuse={device.kind is :fuse}
        on.fill={@draft.points = write_curve(value)}
      />
    }
    <div class="points">
      match @draft.form {
        :relay => <RelayFields entry={edit @draft.relay}/>
        :points => <PointsField typed={edit @draft.points}/>
      }
      match @reading {
        :curve(curve) => if @conflict is none { <Preview id={device.id} curve={curve}/> }
        :mistake(message) => <p class="alert warning" role="status">{message}</p>
      }
    </div>
    <footer class="row">
      <button class="end" on.click={on.close()}>"Cancel"</button>
      <button
        class="primary"
        disabled={@reading is :mistake(_) or @conflict is not none}
        on.click={save()}
      >
        "Save curve"
      </button>
    </footer>
  </dialog.AlertDialog>
}

view PointsField(edit typed: Text) {
  <div class="stack">
    <label>
      "Amperes and seconds"
      <textarea autofocus spellcheck="false" value={edit @typed}></textarea>
    </label>
    <p class="hint">
      "Put one point on each line, without the delay. You can paste two columns from a spreadsheet."
    </p>
  </div>
}

// The curves above the device are drawn beside its own, to compare it with.
view Preview(id: Int, curve: Curve) {
  at = workspace.network.position(id) else return
  path = workspace.network.devices_on_path(at)

  <CurveChart
    devices={path.map(it => if it.id == id { Device { ..it, curve } } else { it })}
    faults={workspace.network.devices[at].faults}
  />
}

// Another tab can make the device a fuse while its dialog is open.
fn reading_of(draft: Draft, present: Device?) -> Reading {
  if draft.form == :relay and present?.kind is some(:fuse) {
    return :mistake("This device is now a fuse, which can't have relay settings.")
  }

  Reading.curve(match draft.form {
    :relay => :relay(read_relay(draft.relay))
    :points => read_curve(draft.points)
  }) catch e {
    :mistake(e.message)
  }
}

view StandardCurveForm(is_fuse: Bool, on.fill: Curve) {
  var shape: Shape = if is_fuse { :fuse } else { :standard_inverse }
  var pickup: Pickup = 100
  var dial: Dial = 0.1

  fn fill() {
    on.fill(
      if @shape == :fuse {
        standard_curve(@shape, @pickup)
      } else {
        standard_curve(@shape, @pickup, @dial)
      }
    )
  }

  <form class="standard" on.submit={fill()}>
    <label>
      "Start from a shape"
      <select value={edit @shape}>
        for choice in Shape.all { <option value={choice.name}>{choice.label}</option> }
      </select>
    </label>
    <label>
      if @shape == :fuse { "Rating (A)" } else { "Pickup (A)" }
      <input required inputmode="numeric" value={edit @pickup}/>
    </label>
    if @shape != :fuse {
      <label>"Time dial"<input required inputmode="decimal" value={edit @dial}/></label>
    }
    <button>"Fill in points"</button>
  </form>
}
