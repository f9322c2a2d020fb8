// Explains a proposal: why each delay changes or is held, and what's in the way of the flags that
// are left.
import ./device { Device }
import ./margins {
  Check, Margin, Margins, Pair, check_all, is_checked_against, is_upstream_pair, margin_of,
  unchecked_below,
}
import ./network { Network, keeps_locks }
import ./proposal { has_no_flags, is_regrading, is_spoiled, propose, spoils_no_pair, unheld_delays }
import ./obstacles { Obstacle, obstacles_of }
import ./units { Amps, Millis, amps_text }

part proofs/advice

// `unchecked_with` names the devices in series with this one that the proposal couldn't allow for.
// `waits_for` names the other device of each pair that this change would spoil if it came first.
pub data Change {
  key id: Int,
  name: Text,
  from: Millis,
  to: Millis,
  reason: Text,
  unchecked_with: List<Text>,
  waits_for: List<Text>,
}

// A breaker that would be shortened, but isn't fully checked against the devices in `to_check`.
pub data Hold { key id: Int, name: Text, delay: Millis, to_check: List<Text> }

// The changes are in the order that they were worked out, from the ends inward.
pub data Advice {
  proposed: Network,
  changes: List<Change>,
  holds: List<Hold>,
  flags_left: Size,
  obstacles: List<Obstacle>,
}

spec fn describes(change: Change, before: Device, after: Device) -> Bool {
  change.id == before.id
    and change.name == before.name
    and change.from == before.delay()
    and change.to == after.delay()
    and change.from != change.to
}

// Whether its breaker is there, and may take its delay.
fn Change.fits(self, network: Network) -> Bool {
  network.device(@id) is some(device) and device.choices().has(@to)
}

// `alone` is the network with this change made, and no other.
spec fn Change.leads_to(self, network: Network, alone: Network) -> Bool {
  is_regrading(network, alone) and every at, device in network.devices {
    if device.id == @id { alone.devices[at].delay() == @to } else { alone.devices[at] == device }
  }
}

spec fn Change.waits_just_if_it_spoils(self, network: Network, margins: Margins) -> Bool {
  every alone: Network {
    if @leads_to(network, alone) {
      @waits_for.is_empty() == spoils_no_pair(network, alone, margins)
    }
  }
}

// Makes this change without the others, which is only safe if it waits for none of them.
pub fn Change.applied_to(self, network: Network) -> Network {
  require @fits(network)

  // The harm: no other device is touched, whatever its name, and nor is any other setting.
  claim @leads_to(network, result) and keeps_locks(network, result)

  delays = network.devices.map(device => if device.id == @id { @to } else { device.delay() })
  network.with_delays(delays)
}

pub fn Advice.new(network: Network, margins: Margins) -> Advice {
  claim result.proposed == propose(network, margins) and is_regrading(network, result.proposed)
  claim keeps_locks(network, result.proposed) and spoils_no_pair(network, result.proposed, margins)

  // The harm: Apply never changes a device that the list leaves out.
  claim every at, device in network.devices {
    result.proposed.devices[at] == device
      or any change in result.changes { describes(change, device, result.proposed.devices[at]) }
  }

  // Apply makes every change that's listed, and none is listed twice.
  claim every change in result.changes {
    any at in 0..network.size() {
      describes(change, network.devices[at], result.proposed.devices[at])
    }
  }

  claim result.changes.all_distinct(change => change.id)

  // A change waits exactly when it would spoil a pair by itself, and at least one doesn't wait.
  claim every change in result.changes { change.fits(network) }
  claim every change in result.changes { change.waits_just_if_it_spoils(network, margins) }
  claim result.changes.is_empty() or any change in result.changes { change.waits_for.is_empty() }

  claim result.flags_left == check_all(result.proposed, margins).count(it => it.verdict.is_flagged)
  claim (result.flags_left == 0) == has_no_flags(result.proposed, margins)
  claim result.obstacles.is_empty() == (result.flags_left == 0)

  proposed = propose(network, margins)
  checks = check_all(proposed, margins)
  changes = changes_to(network, proposed, margins, checks)
  flagged = checks.filter(check => check.verdict.is_flagged)
  prove if flagged.first() is some(first) {
    checks.has(first) and not has_no_flags(proposed, margins)
  }

  obstacles = obstacles_of(proposed, checks, flagged)
  holds = holds_of(network, proposed, margins)
  Advice { proposed, changes, holds, flags_left: flagged.size, obstacles }
}

fn holds_of(network: Network, proposed: Network, margins: Margins) -> List<Hold> {
  unheld = unheld_delays(network, margins)
  var holds = List<Hold>()
  for at, device in network.devices {
    delay = device.delay()
    if unheld[at] >= delay or proposed.devices[at].delay() != delay { continue }
    to_check = unchecked_below(network, at).map(lower => network.devices[lower].name)
    holds.push(Hold { id: device.id, name: device.name, delay, to_check })
  }

  holds
}

fn changes_to(
  network: Network,
  proposed: Network,
  margins: Margins,
  checks: [Check],
) -> List<Change> {
  proved require spoils_no_pair(network, proposed, margins) and are_checks(checks, network, margins)
  claim every at, device in network.devices {
    proposed.devices[at] == device
      or any change in result { describes(change, device, proposed.devices[at]) }
  }

  claim every change in result {
    any at in 0..network.size() { describes(change, network.devices[at], proposed.devices[at]) }
  }

  claim result.all_distinct(change => change.id)
  claim every change in result { change.waits_just_if_it_spoils(network, margins) }
  claim result.is_empty() or any change in result { change.waits_for.is_empty() }

  proof some_change_is_free(network, proposed, margins)
  changed_positions(network, proposed).map(at => change_at(network, proposed, margins, checks, at))
}

// The deepest come first.
fn changed_positions(network: Network, proposed: Network) -> List<Size> {
  require proposed.size() == network.size()
  claim result.all_distinct(at => at)
  claim every at: Size {
    result.has(at)
      == (at < network.size() and proposed.devices[at].delay() != network.devices[at].delay())
  }

  List
    .filled_by(network.size(), at => Size(at))
    .filter(at => proposed.devices[at].delay() != network.devices[at].delay())
    .sorted_by(at => -Int(network.depths[at]))
}

fn change_at(
  network: Network,
  proposed: Network,
  margins: Margins,
  checks: [Check],
  at: Size,
) -> Change {
  proved require is_regrading(network, proposed) and are_checks(checks, network, margins)
  require at < network.size()
  claim result.id == network.devices[at].id and result.name == network.devices[at].name
  claim result.from == network.devices[at].delay() and result.to == proposed.devices[at].delay()
  claim result.waits_for.is_empty() == is_free(network, proposed, margins, at)
  claim result.waits_just_if_it_spoils(network, margins)

  device = proposed.devices[at]
  change = Change {
    id: device.id,
    name: device.name,
    from: network.devices[at].delay(),
    to: device.delay(),
    reason: reason(network, proposed, checks, at),
    unchecked_with: unchecked_with(proposed, at),
    waits_for: spoiled_with(network, proposed, checks, at)
      .map(other => network.devices[other].name),
  }

  proof a_free_change_spoils_nothing(network, proposed, margins, at, change)
  change
}

// Returns the other device of each pair that's spoiled if only the breaker at `at` takes its
// proposed delay, in outline order.
fn spoiled_with(network: Network, proposed: Network, checks: [Check], at: Size) -> List<Size> {
  claim result.is_empty() == every found in checks {
    not spoils_alone(network, proposed, at, found.pair, found.needed)
  }

  var others = Set<Size>()
  for Check { pair, needed, .. } in checks {
    if spoils_alone(network, proposed, at, pair, needed) {
      others.add(if pair.upper == at { pair.lower } else { pair.upper })
    }
  }

  others.keys().sorted()
}

fn spoils_alone(network: Network, proposed: Network, at: Size, pair: Pair, needed: Margin) -> Bool {
  if pair.upper != at and pair.lower != at { return false }
  next = time_alone(network, proposed, at, pair.upper, pair.amps) else return false
  first = time_alone(network, proposed, at, pair.lower, pair.amps) else return false
  next - first < needed and margin_of(network, pair) is some(gap) and next - first < gap
}

// The time of the device at `timed`, if only the one at `at` has its proposed delay.
fn time_alone(network: Network, proposed: Network, at: Size, timed: Size, amps: Amps) -> Int? {
  if timed == at {
    proposed.devices[timed].trip_time(amps)
  } else {
    network.devices[timed].trip_time(amps)
  }
}

// The pair that would fare worst at the next shorter step is the one that decided the delay.
fn reason(network: Network, proposed: Network, checks: [Check], at: Size) -> Text {
  device = proposed.devices[at]
  shorter = device.choices().filter(step => step < device.delay()).max()
  slacks = checks
    .filter(it => it.pair.upper == at)
    .filter_map(it => slack_of(network, proposed, it, shorter).map(slack => (slack, it)))
  (_, tightest) = slacks.min_by(((slack, it)) => (slack, it.verdict.is_flagged))
    else return "No checked fault makes it wait."
  lower = "{proposed.devices[tightest.pair.lower].name} at {amps_text(tightest.pair.amps)}"
  match tightest.verdict {
    :out_of_order => "Shortest step that leaves it no further ahead of {lower}."
    :too_close => "As near as it can get to waiting for {lower}."
    else => "Shortest step that waits for {lower}."
  }
}

// Returns what the pair would have to spare if its upper device took the `shorter` step, or none if
// that device's delay makes no difference to it.
fn slack_of(network: Network, proposed: Network, check: Check, shorter: Millis?) -> Int? {
  (upper, amps) = (proposed.devices[check.pair.upper], check.pair.amps)
  time = try upper.time_with(shorter else upper.delay(), amps)
  if upper.is_instant(amps) and upper.trip_time(amps) == time { return none }
  gap = time - (try proposed.devices[check.pair.lower].trip_time(amps))

  // A pair that stays out of order only has to keep the gap that it had.
  gap
    - if check.verdict == :out_of_order { try margin_of(network, check.pair) } else { check.needed }
}

fn unchecked_with(network: Network, at: Size) -> List<Text> {
  above =
    network.path(at).filter(upper => upper != at and not is_checked_against(network, upper, at))
  (above + unchecked_below(network, at)).map(other => network.devices[other].name)
}
