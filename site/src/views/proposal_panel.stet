// The proposed delays, which follow every edit and change nothing until they're applied.
import ../rules/advice { Advice }
import ../rules/changes { Change }
import ../rules/holds { Hold }
import ../rules/network { Network, keeps_locks }
import ../rules/proposal { spoils_no_pair }
import ../rules/units { seconds_number, seconds_text }
import ../state/playback
import ../state/presses
import ../state/workspace
import ./verdict { VerdictIcon }

pub view ProposalPanel() {
  claim never uses workspace.replace_study except [apply]

  advice = workspace.advice

  <section class="panel proposal" aria-label="Proposed delays" tabindex="-1">
    <header>
      <h2>"Proposed delays"</h2>
      if not advice.changes.is_empty() {
        <button
          class="primary small"
          on.click={if presses.is_first(event) { apply(workspace.advice.proposed) }}
        >
          "Apply {advice.changes.size.with_noun("change", "changes")}"
        </button>
      }
    </header>
    <p class="summary muted">{summary(advice, workspace.totals.flagged)}</p>
    if not advice.changes.is_empty() {
      <ol>
        for change in advice.changes { <ChangeRow change={change}/> }
      </ol>
    }
    <ul class="findings">
      for hold in advice.holds { <HoldRow hold={hold}/> }
      for obstacle in advice.obstacles {
        <li><VerdictIcon verdict={obstacle.verdict}/>{obstacle.text}</li>
      }
    </ul>
  </section>
}

// Breakers are reset one visit at a time, so every Apply has to be safe by itself.
fn apply(regraded: Network) {
  proved require keeps_locks(workspace.network, regraded)
  proved require spoils_no_pair(workspace.network, regraded, workspace.study.margins)

  workspace.set_network(regraded)
  playback.play()
}

fn summary(advice: Advice, flags_now: Size) -> Text {
  (changes, flags_left) = (advice.changes.size, advice.flags_left)
  if workspace.checks.is_empty() {
    "Delays are graded once a fault has two devices above it."
  } else if changes == 0 and flags_now == 0 and not advice.holds.is_empty() {
    "Nothing is flagged, and no delay can be shortened until more is checked."
  } else if changes == 0 and flags_now == 0 {
    "Nothing is flagged, and no shorter delay is proposed."
  } else if changes == 0 {
    "No allowed delays clear every flag."
  } else if flags_now == 0 {
    "Nothing is flagged, but faults could be cleared sooner."
  } else if flags_left == flags_now {
    "These clear no flags, but make none worse."
  } else {
    "These take the flagged pairs from {flags_now} to {flags_left}."
  }
}

// A row holds the change that was last drawn, which may not be the one that's proposed now.
fn apply_alone(change: Change) {
  if workspace.advice.changes.has(change) and change.waits_for.is_empty() {
    apply(change.applied_to(workspace.network))
  }
}

view ChangeRow(change: Change) {
  waits = not change.waits_for.is_empty()

  <li class="change">
    <b>{change.name}</b>
    <span class="delays">"{seconds_number(change.from)} → "<b>{seconds_text(change.to)}</b></span>
    // A row can stay and begin to wait, and a disabled button would then lose the focus.
    <button
      class="small"
      aria-label="Apply {change.name}"
      aria-disabled={waits}
      aria-describedby="waits-{change.id}"
      on.click={
        // A row can stay, with another delay, and the rest of a double click would then apply that.
        if presses.is_first(event) { apply_alone(change) }
      }
    >
      "Apply"
    </button>
    <p class="hint">
      {change.reason}
      if not change.unchecked_with.is_empty() {
        <span class="warning">
          " Not fully checked against {change.unchecked_with.join(", ")}."
        </span>
      }
    </p>
    if waits {
      <div class="waits" id="waits-{change.id}">"Apply {change.waits_for.join(", ")} first."</div>
    }
  </li>
}

view HoldRow(hold: Hold) {
  <li class="hold">
    <VerdictIcon verdict={:unchecked}/>
    "{hold.name} is held at {seconds_text(hold.delay)}, since it isn't fully checked against {hold.to_check.join(", ")}."
  </li>
}
