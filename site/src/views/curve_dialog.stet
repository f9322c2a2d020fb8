// Edits a trip curve, as points or as a relay's settings. A curve is only valid as a whole, so
// nothing is stored until it's saved.
import widgets/dialog
import ../rules/curve { Curve }
import ../rules/curve_draft { Draft, Form }
import ../rules/device { Device }
import ../rules/entry { ShapeEntry, read_shape }
import ../rules/standard_curves { Shape }
import ../state/curve_conflict { conflict_watch }
import ../state/undo_keys
import ../state/workspace
import ./chart { CurveChart }
import ./curve_questions { agrees_to_discard, agrees_to_leave_out, ask_before_leaving }
import ./relay_fields { RelayFields }

// The device as it was when its dialog opened.
var opened: Device? = none

pub fn open(device: Device) { @opened = device }

// This is drawn outside the device's form, so that typed points outlast the device.
pub view CurveDialog() {
  if @opened is some(device) {
    <CurveEditor device={device} key={device.id} on.close={@opened = none}/>
  }
}

view CurveEditor(device: Device, on.close) {
  var draft = Draft(device)
  live reading = @draft.typed.reading(workspace.network.device(device.id))
  live conflict = conflict_watch(device)

  task guard_edited_curve {
    run while @draft.has_edited_curve()

    await ask_before_leaving(@draft.typed.form)
  }

  action ask_to_close() {
    skip if running

    if not @draft.has_edited_curve() or await agrees_to_discard(@draft.typed.form) {
      await on.close()
    }
  }

  action save() {
    skip if running

    losses = @draft.left_out()
    if not losses.is_empty() and not await agrees_to_leave_out(losses, @draft.typed.form) { return }

    // Another tab may have changed the device while the question was open.
    :curve(curve) = @reading else return
    if @conflict.reason is not none { return }
    workspace.change_device(device.id, it => it.curve = curve)

    // If another tab has locked the device, the dialog stays open and keeps what was typed.
    if workspace.network.device(device.id)?.curve == curve { await on.close() }
  }

  <dialog.AlertDialog
    class="curve-dialog"
    aria-label="Trip curve"
    on.close={ask_to_close()}
    on.keydown={undo_keys.press(event, may_change_study: false)}
  >
    <h2>"Trip curve of {device.name}"</h2>
    if @conflict.reason is some(reason) {
      <p class="alert warning conflict" role="alert">
        "{device.name} {reason} while this was open, so these {@draft.typed.form.noun} can't be saved. Copy them before you close it."
      </p>
    }
    if device.kind is :breaker(_) {
      <label class="form-choice">
        "Set by"
        <select value={edit @draft.typed.form}>
          for form in Form.all { <option value={form.name}>{form.label}</option> }
        </select>
      </label>
    }
    if @draft.typed.form == :points {
      <ShapeForm entry={edit @draft.typed.shape} on.fill={@draft.fill_in(value)}/>
    }
    <div class="points">
      match @draft.typed.form {
        :relay => <RelayFields entry={edit @draft.typed.relay}/>
        :points => <PointsField typed={edit @draft.typed.points}/>
      }
      match @reading {
        :curve(curve) => if @conflict.reason is none { <Preview id={device.id} curve={curve}/> }
        :mistake(message) => <p class="alert warning" role="status">{message}</p>
      }
    </div>
    <footer class="row">
      <button class="end" on.click={on.close()}>"Cancel"</button>
      <button
        class="primary"
        disabled={@reading is :mistake(_) or @conflict.reason is not none}
        on.click={save()}
      >
        "Save curve"
      </button>
    </footer>
  </dialog.AlertDialog>
}

view PointsField(edit typed: Text) {
  <div class="stack">
    <label>
      "Amperes and seconds"
      <textarea autofocus spellcheck="false" value={edit @typed}></textarea>
    </label>
    <p class="hint">
      "Put one point on each line, without the delay. You can paste two columns from a spreadsheet."
    </p>
  </div>
}

// The curves above the device are drawn beside its own, to compare it with.
view Preview(id: Int, curve: Curve) {
  at = workspace.network.position(id) else return
  path = workspace.network.devices_on_path(at)

  <CurveChart
    devices={path.map(it => if it.id == id { Device { ..it, curve } } else { it })}
    faults={workspace.network.devices[at].faults}
  />
}

view ShapeForm(edit entry: ShapeEntry, on.fill: Curve) {
  var mistake: Text? = none

  fn fill() {
    curve = read_shape(@entry) catch e {
      @mistake = e.message
      return
    }

    @mistake = none
    on.fill(curve)
  }

  <form class="standard" on.submit={fill()} on.input={@mistake = none}>
    <label>
      "Start from a shape"
      <select value={edit @entry.shape}>
        for choice in Shape.all { <option value={choice.name}>{choice.label}</option> }
      </select>
    </label>
    <label>
      if @entry.shape == :fuse { "Rating (A)" } else { "Pickup (A)" }
      <input inputmode="numeric" value={edit @entry.pickup}/>
    </label>
    if @entry.shape != :fuse {
      <label>"Time dial"<input inputmode="decimal" value={edit @entry.dial}/></label>
    }
    <button>"Fill in points"</button>
    if @mistake is some(mistake) { <p class="danger" role="alert">{mistake}</p> }
  </form>
}
