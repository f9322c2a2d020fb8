// Edits a trip curve, as points or as a relay's settings. A curve is only valid as a whole, so
// nothing is stored until it's saved.
import router
import widgets/dialog
import ../rules/curve { Curve }
import ../rules/device { Device }
import ../rules/entry {
  RelayEntry, ShapeEntry, read_curve, read_relay, read_shape, write_curve, write_relay,
}
import ../rules/new_devices { usual_relay }
import ../rules/standard_curves { Shape }
import ../rules/units { amps_text, seconds_text }
import ../state/undo_keys
import ../state/workspace
import ./chart { CurveChart }
import ./relay_fields { RelayFields }

type Reading = curve(Curve) | mistake(Text)

table Form | label: Str       | noun: Str {
  relay    | "Relay settings" | "settings"
  points   | "Points"         | "points"
}

// Both forms keep what's typed in them while the other is on show.
data Draft { form: Form, points: Text, relay: RelayEntry }

fn Draft.new(curve: Curve) -> Draft {
  points = write_curve(curve)
  match curve {
    :points(_) => Draft { form: :points, points, relay: write_relay(usual_relay) }
    :relay(relay) => Draft { form: :relay, points, relay: write_relay(relay) }
  }
}

// Has a sentence for each thing that's lost if the form on show is saved in place of `curve`.
// `filled` is what the shape's fields had when the points were last filled in, or else at first.
fn left_out(curve: Curve, draft: Draft, shape: ShapeEntry, filled: ShapeEntry) -> List<Text> {
  var unused = List<Text>(), losses = List<Text>()
  if shape.shape != filled.shape { unused.push("shape") }
  if shape.pickup != filled.pickup {
    unused.push(if shape.shape == :fuse { "rating" } else { "pickup" })
  }

  if shape.dial != filled.dial { unused.push("time dial") }
  if not unused.is_empty() {
    verb = if unused.size == 1 { "isn't" } else { "aren't" }
    losses.push("The {unused.join(" and ")} under “Start from a shape” {verb} in the points.")
  }

  match draft.form {
    :relay => if draft.points != Draft(curve).points {
      losses.push("The changed points would be left out.")
    }
    :points => {
      if draft.relay != Draft(curve).relay {
        losses.push("The changed relay settings would be left out.")
      }

      if curve is :relay(relay) and relay.instantaneous is some(element) {
        setting = "{seconds_text(element.time)} from {amps_text(element.amps)}"
        losses.push("The instantaneous element, {setting}, would be removed.")
      }
    }
  }

  losses
}

// The device as it was when its dialog opened.
var opened: Device? = none

pub fn open(device: Device) { @opened = device }

// This is drawn outside the device's form, so that typed points outlast the device.
pub view CurveDialog() {
  if @opened is some(device) {
    <CurveEditor device={device} key={device.id} on.close={@opened = none}/>
  }
}

// Says why a curve that was typed for `was` doesn't belong to the device that has its id now.
fn conflict_between(was: Device, now: Device?) -> Text? {
  present = now else return "was removed"
  if present.name != was.name { return "was renamed or replaced" }
  if present.curve != was.curve { return "was given another curve" }
  none
}

view CurveEditor(device: Device, on.close) {
  var draft = Draft(device.curve)
  var shape = ShapeEntry { shape: if device.kind is :fuse { :fuse } else { :standard_inverse } }
  var filled = @shape
  var earlier_conflict: Text? = none
  live reading = reading_of(@draft, workspace.network.device(device.id))
  live is_edited = @draft != Draft(device.curve)
  live conflict: Text? =
    @earlier_conflict else conflict_between(device, workspace.network.device(device.id))

  // Ids and names are reused, so a device that looks the same later may be another.
  task keep_conflict {
    restart on @conflict

    @earlier_conflict = @conflict
  }

  task guard_points {
    run while @is_edited

    await router.ask_before_leaving("Discard these {@draft.form.noun}?")
  }

  action ask_to_close() {
    skip if running

    if not @is_edited
        or await dialog.confirm(
          "Discard these {@draft.form.noun}?",
          accept: "Discard",
          decline: "Keep editing",
          is_destructive: true,
        ) {
      await on.close()
    }
  }

  action save() {
    skip if running

    losses = left_out(device.curve, @draft, @shape, @filled)
    if not losses.is_empty() {
      agrees = await dialog.confirm(
        "Save only the {@draft.form.noun} on show?",
        detail: losses.join(" "),
        accept: "Save anyway",
        decline: "Keep editing",
        is_destructive: true,
      )
      if not agrees { return }
    }

    // Another tab may have changed the device while the question was open.
    :curve(curve) = @reading else return
    if @conflict is not none { return }
    workspace.change_device(device.id, it => it.curve = curve)

    // If another tab has locked the device, the dialog stays open and keeps what was typed.
    if workspace.network.device(device.id)?.curve == curve { await on.close() }
  }

  <dialog.AlertDialog
    class="curve-dialog"
    aria-label="Trip curve"
    on.close={ask_to_close()}
    on.keydown={undo_keys.press(event, may_change_study: false)}
  >
    <h2>"Trip curve of {device.name}"</h2>
    if @conflict is some(conflict) {
      <p class="alert warning conflict" role="alert">
        "{device.name} {conflict} while this was open, so these {@draft.form.noun} can't be saved. Copy them before you close it."
      </p>
    }
    if device.kind is :breaker(_) {
      <label class="form-choice">
        "Set by"
        <select value={edit @draft.form}>
          for form in Form.all { <option value={form.name}>{form.label}</option> }
        </select>
      </label>
    }
    if @draft.form == :points {
      <StandardCurveForm
        entry={edit @shape}
        on.fill={(@draft.points, @filled) = (write_curve(value), @shape)}
      />
    }
    <div class="points">
      match @draft.form {
        :relay => <RelayFields entry={edit @draft.relay}/>
        :points => <PointsField typed={edit @draft.points}/>
      }
      match @reading {
        :curve(curve) => if @conflict is none { <Preview id={device.id} curve={curve}/> }
        :mistake(message) => <p class="alert warning" role="status">{message}</p>
      }
    </div>
    <footer class="row">
      <button class="end" on.click={on.close()}>"Cancel"</button>
      <button
        class="primary"
        disabled={@reading is :mistake(_) or @conflict is not none}
        on.click={save()}
      >
        "Save curve"
      </button>
    </footer>
  </dialog.AlertDialog>
}

view PointsField(edit typed: Text) {
  <div class="stack">
    <label>
      "Amperes and seconds"
      <textarea autofocus spellcheck="false" value={edit @typed}></textarea>
    </label>
    <p class="hint">
      "Put one point on each line, without the delay. You can paste two columns from a spreadsheet."
    </p>
  </div>
}

// The curves above the device are drawn beside its own, to compare it with.
view Preview(id: Int, curve: Curve) {
  at = workspace.network.position(id) else return
  path = workspace.network.devices_on_path(at)

  <CurveChart
    devices={path.map(it => if it.id == id { Device { ..it, curve } } else { it })}
    faults={workspace.network.devices[at].faults}
  />
}

// Another tab can make the device a fuse while its dialog is open.
fn reading_of(draft: Draft, present: Device?) -> Reading {
  if draft.form == :relay and present?.kind is some(:fuse) {
    return :mistake("This device is now a fuse, which can't have relay settings.")
  }

  Reading.curve(match draft.form {
    :relay => :relay(read_relay(draft.relay))
    :points => read_curve(draft.points)
  }) catch e {
    :mistake(e.message)
  }
}

view StandardCurveForm(edit entry: ShapeEntry, on.fill: Curve) {
  var mistake: Text? = none

  fn fill() {
    curve = read_shape(@entry) catch e {
      @mistake = e.message
      return
    }

    @mistake = none
    on.fill(curve)
  }

  <form class="standard" on.submit={fill()} on.input={@mistake = none}>
    <label>
      "Start from a shape"
      <select value={edit @entry.shape}>
        for choice in Shape.all { <option value={choice.name}>{choice.label}</option> }
      </select>
    </label>
    <label>
      if @entry.shape == :fuse { "Rating (A)" } else { "Pickup (A)" }
      <input inputmode="numeric" value={edit @entry.pickup}/>
    </label>
    if @entry.shape != :fuse {
      <label>"Time dial"<input inputmode="decimal" value={edit @entry.dial}/></label>
    }
    <button>"Fill in points"</button>
    if @mistake is some(mistake) { <p class="danger" role="alert">{mistake}</p> }
  </form>
}
