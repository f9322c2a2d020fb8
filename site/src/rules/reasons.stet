// Says why a breaker gets its proposed delay, and what that couldn't allow for.
import ./margins { Check, is_checked_against, gap_of, unchecked_below }
import ./regrading { Regrading }
import ./units { Millis, amps_text }

// The pair that would fare worst at the next shorter step is the one that decided the delay.
pub fn reason(regrading: Regrading, at: Size) -> Text {
  devices = regrading.proposed.devices
  shorter = devices[at].choices().filter(step => step < devices[at].delay()).max()
  slacks = regrading.checks
    .filter(it => it.pair.upper == at)
    .filter_map(it => slack_of(regrading, it, shorter).map(slack => (slack, it)))
  (_, tightest) = slacks.min_by(((slack, it)) => (slack, it.verdict.is_flagged))
    else return "No checked fault makes it wait."
  lower = "{devices[tightest.pair.lower].name} at {amps_text(tightest.pair.amps)}"
  match tightest.verdict {
    :out_of_order => "Shortest step that leaves it no further ahead of {lower}."
    :too_close => "As near as it can get to waiting for {lower}."
    else => "Shortest step that waits for {lower}."
  }
}

// Returns what the pair would have to spare if its upper device took the `shorter` step, or none if
// that device's delay makes no difference to it.
fn slack_of(regrading: Regrading, check: Check, shorter: Millis?) -> Int? {
  devices = regrading.proposed.devices
  (upper, amps) = (devices[check.pair.upper], check.pair.amps)
  time = try upper.time_with(shorter else upper.delay(), amps)
  if upper.is_instant(amps) and upper.trip_time(amps) == time { return none }
  gap = time - (try devices[check.pair.lower].trip_time(amps))

  // A pair that stays out of order only has to keep the gap that it had.
  if check.verdict == :out_of_order { return gap - (try gap_of(regrading.present, check.pair)) }
  gap - check.margin
}

// Returns the devices in series with this one that it isn't fully checked against. That goes by
// curves and faults, so no delay changes it.
pub fn unchecked_with(regrading: Regrading, at: Size) -> List<Size> {
  present = regrading.present
  above =
    present.path(at).filter(upper => upper != at and not is_checked_against(present, upper, at))
  above + unchecked_below(present, at)
}
