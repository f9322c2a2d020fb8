// Explains a proposal: why each delay changes, and what's in the way of the flags that are left.
import ./device { Device }
import ./margins { Check, Margins, check_all }
import ./network { Network }
import ./proposal { propose }
import ./units { Millis, amps_text }

// `unchecked_with` names the devices in series with this one that the proposal couldn't allow for.
pub data Change {
  key id: Int,
  name: Text,
  from: Millis,
  to: Millis,
  reason: Text,
  unchecked_with: List<Text>,
}

// The changes are in the order that they were worked out, from the ends inward.
pub data Advice {
  proposed: Network,
  changes: List<Change>,
  flags_left: Size,
  obstacles: List<Text>,
}

pub fn Advice.new(network: Network, margins: Margins) -> Advice {
  proposed = propose(network, margins)
  checks = check_all(proposed, margins)
  changes = List
    .filled_by(network.size(), at => at)
    .filter(at => proposed.devices[at].delay() != network.devices[at].delay())
    .sorted_by(at => -Int(network.depths[at]))
    .map(at => change_at(proposed, checks, at, network.devices[at].delay()))
  flagged = checks.filter(check => check.verdict.is_flagged)

  var obstacles = List<Text>()
  for check in flagged {
    text = obstacle(proposed.devices[check.pair.upper], proposed.devices[check.pair.lower].name)
    if not obstacles.has(text) { obstacles.push(text) }
  }

  Advice { proposed, changes, flags_left: flagged.size, obstacles }
}

fn change_at(proposed: Network, checks: [Check], at: Size, from: Millis) -> Change {
  device = proposed.devices[at]
  own_checks = checks.filter(it => it.pair.upper == at or it.pair.lower == at)
  Change {
    id: device.id,
    name: device.name,
    from,
    to: device.delay(),
    reason: reason(proposed, own_checks, at),
    unchecked_with: unchecked_with(proposed, own_checks, at),
  }
}

fn reason(proposed: Network, checks: [Check], at: Size) -> Text {
  slacks = checks
    .filter(it => it.pair.upper == at)
    .filter_map(it => it.margin.map(margin => (margin - it.needed, it.pair)))
  (slack, pair) = slacks.min_by(it => it.0) else return "No checked fault makes it wait."
  lower = "{proposed.devices[pair.lower].name} at {amps_text(pair.amps)}"
  if slack >= 0 {
    "Shortest step that waits for {lower}."
  } else {
    "As near as it can get to waiting for {lower}."
  }
}

// Two devices are unchecked if a fault is beyond a curve, or if no fault passes through both.
fn unchecked_with(proposed: Network, own_checks: [Check], at: Size) -> List<Text> {
  above = proposed.path(at).filter(other => other != at)
  below: List<Size> = List.filled_by(proposed.branch_end(at) - at - 1, i => at + 1 + i)
  unchecked = (above + below).filter(other => {
    shared = own_checks.filter(it => it.pair.upper == other or it.pair.lower == other)
    shared.is_empty() or shared.any(it => it.verdict == :unchecked)
  })

  unchecked.map(other => proposed.devices[other].name)
}

fn obstacle(upper: Device, lower: Str) -> Text {
  why = match upper.kind {
    :fuse => "a fuse has no delay to set"
    :breaker(delay) if delay.is_locked => "it's locked"
    :breaker(delay) if delay.steps.max() == delay.chosen => "it has no longer step"
    else => "that would crowd a device above it"
  }

  "{upper.name} can't wait longer for {lower}, since {why}."
}
