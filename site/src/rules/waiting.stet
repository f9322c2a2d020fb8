// Finds what a change has to wait for. The whole proposal spoils no pair, but one change can, if
// it's made without the others.
import ./margins { Check, Margin, Pair, is_upstream_pair, gap_of }
import ./network { Network }
import ./proposal { is_regrading, is_spoiled, spoils_no_pair }
import ./regrading { Regrading }
import ./units { Amps }

part proofs/waiting

// Returns the other device of each pair that's spoiled if only the breaker at `at` takes its
// proposed delay, in outline order.
pub fn waits_for(regrading: Regrading, at: Size) -> List<Size> {
  claim result.is_empty()
    == every found in regrading.checks { not spoils_alone(regrading, at, found.pair, found.margin) }

  var others = Set<Size>()
  for Check { pair, margin, .. } in regrading.checks {
    if spoils_alone(regrading, at, pair, margin) {
      others.add(if pair.upper == at { pair.lower } else { pair.upper })
    }
  }

  others.keys().sorted()
}

fn spoils_alone(regrading: Regrading, at: Size, pair: Pair, margin: Margin) -> Bool {
  if pair.upper != at and pair.lower != at { return false }
  next = time_alone(regrading, at, pair.upper, pair.amps) else return false
  first = time_alone(regrading, at, pair.lower, pair.amps) else return false
  next - first < margin and gap_of(regrading.present, pair) is some(gap) and next - first < gap
}

// The time of the device at `timed`, if only the one at `at` has its proposed delay.
fn time_alone(regrading: Regrading, at: Size, timed: Size, amps: Amps) -> Int? {
  if timed == at {
    regrading.proposed.devices[timed].trip_time(amps)
  } else {
    regrading.present.devices[timed].trip_time(amps)
  }
}
