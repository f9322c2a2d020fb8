// The race for the chosen fault: a lane for each device above it, and who won.
import icons { Icon }
import ../rules/margins { checks_of }
import ../rules/outcome { Outcome, describe }
import ../rules/race { Finisher, Race }
import ../rules/units { amps_text, customers_text, seconds_text }
import ../state/playback
import ../state/workspace
import ./chart { CurveChart }
import ./symbol { Symbol }
import ./verdict { VerdictIcon }

pub view RacePanel(race: Race) {
  <div class="beside-chart">
    <Result race={race}/>
    <CurveChart devices={workspace.network.devices_on_path(race.section)} faults={[race.amps]}/>
  </div>
}

view Result(race: Race) {
  live checks = checks_of(workspace.checks, race.section, race.amps)
  live outcome = Outcome(workspace.network, race, @checks)

  <div class="race" class.running={not playback.is_over}>
    <header>
      <p class="muted">
        "{amps_text(race.amps)} fault on {workspace.network.devices[race.section].name}"
      </p>
      <button class="small" on.click={playback.play()}><Icon name={icons.play}/>"Replay"</button>
    </header>
    if not playback.is_over and race.winner() is some(winner) {
      <p class="stopwatch" aria-hidden="true">
        "{(playback.progress * F64(winner.time) / 1000.0).to_fixed(3)}\u{a0}s"
      </p>
    }
    <div class="outcome ending" role="status">
      <h2><VerdictIcon verdict={@outcome.verdict}/>{@outcome.headline}</h2>
      <p>{@outcome.detail}</p>
    </div>
    <ol class="lanes">
      for at in workspace.network.path(race.section) { <Lane race={race} at={at}/> }
    </ol>
    <dl class="podium ending">
      <Place title="Winner" finisher={race.winner()} race={race}/>
      <Place title="Backup, if that fails" finisher={race.backup()} race={race}/>
    </dl>
    <ul class="findings ending">
      for at in workspace.network.path(race.section) { <ElementNote race={race} at={at}/> }
      for i, check in @checks.filter(it => it.verdict.is_flagged) key i {
        <li><VerdictIcon verdict={check.verdict}/>{describe(workspace.network, check)}</li>
      }
      for at in race.unchecked {
        <li>
          <VerdictIcon verdict={:unchecked}/>
          "{workspace.network.devices[at].name} can't be checked, since {amps_text(race.amps)} is beyond its curve."
        </li>
      }
    </ul>
  </div>
}

// A lane fills as its device gets nearer to tripping, and they all stop when the first is full.
view Lane(race: Race, at: Size) {
  device = workspace.network.devices.get(at) else return

  <li class="lane level-{workspace.network.depths[at] % 6}">
    <Symbol is_fuse={device.kind is :fuse} is_open={playback.is_over and race.opens(at)}/>
    <span class="runner">{device.name}</span>
    if race.time_of(at) is some(time) and race.winner() is some(winner) {
      percent = 100.0 * playback.progress * F64(winner.time) / F64(time)
      <span class="track"><span class="travel" style.width="{percent.round_to(1)}%"></span></span>
      <span class="time" class.won={playback.is_over and race.opens(at)}>{seconds_text(time)}</span>
    } else if race.below_pickup.has(at) {
      <span class="track"></span>
      <span class="time">"Below pickup"</span>
    } else {
      <span class="track beyond"></span>
      <span class="time">"Unchecked"</span>
    }
  </li>
}

view ElementNote(race: Race, at: Size) {
  device = workspace.network.devices.get(at) else return
  time = race.time_of(at) else return
  verb = if race.opens(at) { "opens" } else { "would open" }

  if device.is_instant(race.amps) {
    <li>
      <span class="verdict-icon muted"><Icon name={icons.zap}/></span>
      "{device.name} {verb} in {seconds_text(time)}, by its instantaneous element."
    </li>
  }
}

view Place(title: Str, finisher: Finisher?, race: Race) {
  is_sure = race.unchecked.is_empty()

  <div>
    <dt class="hint">{title}</dt>
    if finisher is some(it) {
      <dd>
        <b>{workspace.network.devices[it.at].name}</b>if not is_sure { " (not certain)" }
      </dd>
      <dd>"{customers_text(workspace.network.customers_behind(it.at))} cut off"</dd>
    } else {
      <dd>
        <b>
          match race.risk() {
            some(:no_backup) => "No backup"
            some(_) => "None"
            none => if is_sure { "None in this study" } else { "Unknown" }
          }
        </b>
      </dd>
    }
  </div>
}
