// A breaker's delay, the steps that it can be set to, and its lock.
import ../rules/device { Delay }
import ../rules/entry { read_steps, write_steps }
import ../rules/units { seconds_number }
import ../state/typing { StudyInput }
import ../state/workspace
import ./refusal { report_if_refused }

pub view DelayFields(id: Int, delay: Delay) {
  <label>
    "Delay"
    <select
      value={delay.chosen}
      disabled={delay.is_locked}
      on.change={change_delay(id, it => Delay { ..it, chosen: value })}
    >
      for i, step in delay.steps key i {
        <option value="{step}">"{seconds_number(step)} s"</option>
      }
    </select>
  </label>
  <StepsField id={id} delay={delay}/>
  <LockSwitch id={id} is_locked={delay.is_locked}/>
}

pub view LockSwitch(id: Int, is_locked: Bool) {
  <label class="both-columns">
    <input
      type="checkbox"
      role="switch"
      checked={is_locked}
      on.change={workspace.set_lock(id, checked)}
    />
    "Lock these settings"
  </label>
}

// Steps that can't be read stay in the field, to be corrected.
view StepsField(id: Int, delay: Delay) {
  var typed = write_steps(delay.steps)
  var mistake: Text? = none

  // Only keys show or hide the message, since a click would miss a control that it had moved.
  var has_pressed_enter = false

  task follow_steps {
    restart on delay.steps, delay.is_locked

    (@typed, @mistake) = (write_steps(delay.steps), none)
  }

  fn store() {
    steps = read_steps(@typed) catch e {
      @mistake = e.message
      return
    }

    @mistake = none
    change_delay(id, it => it.with_steps(steps))
  }

  <label>
    "Allowed steps (s)"
    <StudyInput
      value={edit @typed}
      stored={write_steps(delay.steps)}
      disabled={delay.is_locked}
      aria-invalid={@mistake is not none}
      on.input={@has_pressed_enter = false}
      on.keydown.enter={@has_pressed_enter = true}
      on.change={store()}
      on.blur={report_if_refused(@typed, @mistake)}
    />
  </label>
  if @has_pressed_enter and @mistake is some(mistake) {
    <p class="danger both-columns" role="alert">{mistake}</p>
  }
}

fn change_delay(id: Int, changed: fn(Delay) -> Delay) {
  workspace.change_device(id, device => if device.kind is :breaker(delay) {
    device.kind = :breaker(changed(delay))
  })
}
