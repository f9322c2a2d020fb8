// Edits a trip curve. A curve is only valid as a whole, so nothing is stored until it's saved.
import router
import widgets/dialog
import ../rules/curve { Curve }
import ../rules/device { Device }
import ../rules/entry { read_curve, write_curve }
import ../rules/standard_curves { Dial, Pickup, Shape, standard_curve }
import ./chart { CurveChart }

type Reading = curve(Curve) | mistake(Text)

// The curves `above` the device are drawn beside its own, to compare it with.
pub view CurveDialog(device: Device, above: List<Device>, on.save: Curve, on.close) {
  var typed = write_curve(device.curve)
  live reading = reading_of(@typed)
  live is_edited = @typed != write_curve(device.curve)

  task guard_points {
    run while @is_edited

    await router.ask_before_leaving("Discard these points?")
  }

  action ask_to_close() {
    skip if running

    if not @is_edited
        or await dialog.confirm(
          "Discard these points?",
          accept: "Discard",
          decline: "Keep editing",
          is_destructive: true,
        ) {
      await on.close()
    }
  }

  <dialog.AlertDialog class="curve-dialog" aria-label="Trip curve" on.close={ask_to_close()}>
    <h2>"Trip curve of {device.name}"</h2>
    <StandardCurveForm is_fuse={device.kind is :fuse} on.fill={@typed = write_curve(value)}/>
    <div class="points">
      <div class="stack">
        <label>
          "Amperes and seconds"
          <textarea autofocus spellcheck="false" value={edit @typed}></textarea>
        </label>
        <p class="hint">
          "Put one point on each line, without the delay. You can paste two columns from a spreadsheet."
        </p>
      </div>
      match @reading {
        :curve(curve) => <CurveChart
          devices={copy above + [Device { ..device, curve }]}
          faults={device.faults}
        />
        :mistake(message) => <p class="alert warning" role="status">{message}</p>
      }
    </div>
    <footer class="row">
      <button class="end" on.click={on.close()}>"Cancel"</button>
      <button
        class="primary"
        disabled={@reading is :mistake(_)}
        on.click={if @reading is :curve(curve) { on.save(curve) }}
      >
        "Save curve"
      </button>
    </footer>
  </dialog.AlertDialog>
}

fn reading_of(typed: Str) -> Reading {
  Reading.curve(read_curve(typed)) catch e { :mistake(e.message) }
}

view StandardCurveForm(is_fuse: Bool, on.fill: Curve) {
  var shape: Shape = if is_fuse { :fuse } else { :standard_inverse }
  var pickup: Pickup = 100
  var dial: Dial = 0.1

  fn fill() {
    on.fill(
      if @shape == :fuse {
        standard_curve(@shape, @pickup)
      } else {
        standard_curve(@shape, @pickup, @dial)
      }
    )
  }

  <form class="standard" on.submit={fill()}>
    <label>
      "Start from a shape"
      <select value={edit @shape}>
        for choice in Shape.all { <option value={choice.name}>{choice.label}</option> }
      </select>
    </label>
    <label>
      if @shape == :fuse { "Rating (A)" } else { "Pickup (A)" }
      <input required inputmode="numeric" value={edit @pickup}/>
    </label>
    if @shape != :fuse {
      <label>"Time dial"<input required inputmode="decimal" value={edit @dial}/></label>
    }
    <button>"Fill in points"</button>
  </form>
}
