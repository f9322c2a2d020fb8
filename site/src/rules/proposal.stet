// Proposes delays for a network, by turning its pairs into needs for grading.stet.
import ./device { Delay, Device }
import ./grading { Need, Problem, is_met }
import ./margins {
  Check, Margins, Pair, check, is_checked_couple, is_upstream_pair, pairs, unchecked_below,
}
import ./network { Network }
import ./units { Millis }

// A fuse or a locked breaker stays as it is, and any other breaker may only move to one of its
// steps.
spec fn is_allowed_change(before: Device, after: Device) -> Bool {
  if before.kind is :breaker(delay) and not delay.is_locked {
    delay.steps.has(after.delay())
      and after == Device { ..before, kind: :breaker(Delay { ..delay, chosen: after.delay() }) }
  } else {
    after == before
  }
}

pub spec fn is_regrading(before: Network, after: Network) -> Bool {
  after.depths == before.depths
    and every at in 0..before.size() { is_allowed_change(before.devices[at], after.devices[at]) }
}

spec fn is_checked_below(network: Network, margins: Margins, at: Int) -> Bool {
  every lower in at + 1..network.size() {
    if network.feeds(at, lower) { is_checked_couple(network, margins, at, lower) }
  }
}

spec fn shortens_only_checked(before: Network, after: Network, margins: Margins) -> Bool {
  after.size() == before.size() and every at in 0..before.size() {
    after.devices[at].delay() >= before.devices[at].delay() or is_checked_below(before, margins, at)
  }
}

pub spec fn has_no_flags(network: Network, margins: Margins) -> Bool {
  every pair: Pair {
    if is_upstream_pair(network, pair) { not check(network, margins, pair).verdict.is_flagged }
  }
}

// The pair was clear and is flagged, or was flagged and has a smaller gap.
pub spec fn is_spoiled(before: Network, after: Network, margins: Margins, pair: Pair) -> Bool {
  if not (pair.upper < pair.lower < min(before.size(), after.size())) { return false }
  (was, now) = (check(before, margins, pair), check(after, margins, pair))
  (was.verdict == :clear and now.verdict.is_flagged)
    or (was.verdict.is_flagged
      and was.gap is some(old_gap)
      and now.gap is some(new_gap)
      and new_gap < old_gap)
}

pub spec fn spoils_no_pair(before: Network, after: Network, margins: Margins) -> Bool {
  is_regrading(before, after) and every pair: Pair {
    if is_upstream_pair(before, pair) { not is_spoiled(before, after, margins, pair) }
  }
}

// A pair is timed if both of its devices have a time. No delay changes the verdict of any other.
spec fn is_timed_flag(found: Check) -> Bool { found.gap is not none and found.verdict.is_flagged }

spec fn has_no_timed_flags(network: Network, margins: Margins) -> Bool {
  every pair: Pair {
    if is_upstream_pair(network, pair) { not is_timed_flag(check(network, margins, pair)) }
  }
}

spec fn is_in_a_timed_pair(network: Network, margins: Margins, at: Int) -> Bool {
  any pair: Pair {
    is_upstream_pair(network, pair)
      and (pair.lower == at or pair.upper == at)
      and check(network, margins, pair).gap is not none
  }
}

// If the device at `at` had `step` for its delay, a pair below it would be flagged, with a smaller
// gap than in `after`. That pair either is in order in `after`, or would have a smaller gap than it
// had `before`.
spec fn needs_its_delay(
  before: Network,
  after: Network,
  margins: Margins,
  at: Int,
  step: Millis,
) -> Bool {
  any pair: Pair {
    is_upstream_pair(before, pair)
      and pair.upper == at
      and check(before, margins, pair).gap is some(old_gap)
      and check(after, margins, pair).gap is some(new_gap)
      and before.devices[at].time_with(step, pair.amps) is some(next)
      and after.devices[pair.lower].trip_time(pair.amps) is some(first)
      and next - first < new_gap
      and next - first < margins.after(before.devices[pair.lower])
      and (new_gap > 0 or next - first < old_gap)
  }
}

pub fn propose(network: Network, margins: Margins) -> Network {
  claim is_regrading(network, result)

  // The harm: a breaker is never made faster when it might then beat a device that nobody has
  // checked.
  claim shortens_only_checked(network, result, margins)

  // The harm: no gap that was enough becomes too small, and none that was too small shrinks.
  claim every pair: Pair {
    if is_upstream_pair(network, pair) and check(network, margins, pair).gap is some(old_gap) {
      check(result, margins, pair).gap is some(new_gap)
        and (new_gap >= old_gap or new_gap >= margins.after(network.devices[pair.lower]))
    }
  }

  claim every pair: Pair {
    if is_upstream_pair(network, pair) and check(network, margins, pair).gap is none {
      check(result, margins, pair) == check(network, margins, pair)
    }
  }

  // The harm: a breaker is never slowed into the margin of a device above it. So a pair that's left
  // flagged would be flagged even if its lower device had kept its old delay.
  claim every pair: Pair {
    if is_upstream_pair(network, pair) and check(result, margins, pair).gap is some(new_gap) {
      new_gap >= margins.after(network.devices[pair.lower])
        or (result.devices[pair.upper].trip_time(pair.amps) is some(next)
          and network.devices[pair.lower].trip_time(pair.amps) is some(first)
          and next - first < margins.after(network.devices[pair.lower]))
    }
  }

  // The harm: faults are never prolonged for a pair that stays out of order, except to keep its
  // gap, nor by a step that doesn't help.
  claim every at, device in network.devices {
    every step in device.choices() {
      if device.delay() <= step < result.devices[at].delay() {
        needs_its_delay(network, result, margins, at, step)
      }
    }
  }

  // The harm: a delay that someone chose is never changed with nothing to go on.
  claim every at in 0..network.size() {
    is_in_a_timed_pair(network, margins, at) or result.devices[at] == network.devices[at]
  }

  // If any permitted settings clear every timed flag, then so does the proposal, with no delay in a
  // timed pair longer.
  claim every other: Network {
    if is_regrading(network, other)
        and shortens_only_checked(network, other, margins)
        and has_no_timed_flags(other, margins) {
      has_no_timed_flags(result, margins) and every at in 0..network.size() {
        if is_in_a_timed_pair(network, margins, at) {
          result.devices[at].delay() <= other.devices[at].delay()
        }
      }
    }
  }

  problem = problem_of(network, margins)
  delays = problem.solve()
  proposed = network.with_delays(delays)
  prove is_regrading(network, proposed) and delays_of(proposed) == delays
  prove every at in 0..network.size() {
    is_in_a_timed_pair(network, margins, at) == problem.is_in_a_need(at)
  }

  prove every at, device in network.devices {
    every step in device.choices() {
      if device.delay() <= step < proposed.devices[at].delay() {
        needs_its_delay(network, proposed, margins, at, step)
      }
    }
  } by {
    if device.delay() <= step < proposed.devices[at].delay() {
      a_tight_need_is_a_pair(network, margins, problem, proposed, at, step)
    }
  }

  prove every other: Network {
    if is_regrading(network, other) and shortens_only_checked(network, other, margins) {
      has_no_timed_flags(other, margins) == problem.is_solved_by(delays_of(other))
    }
  } by {
    if is_regrading(network, other) and shortens_only_checked(network, other, margins) {
      flags_are_unmet_needs(network, margins, problem, other)
    }
  }

  proposed
}

proof fn a_tight_need_is_a_pair(
  network: Network,
  margins: Margins,
  problem: Problem,
  proposed: Network,
  at: Size,
  step: Millis,
) {
  require is_problem_of(problem, network, margins) and is_regrading(network, proposed)
  require at < network.size() and problem.has_no_step_to_spare(at, delays_of(proposed))
  require is_permitted(network, margins, at, step) and step < proposed.devices[at].delay()
  claim needs_its_delay(network, proposed, margins, at, step)

  prove problem.choices[at].has(step)
}

proof fn flags_are_unmet_needs(
  network: Network,
  margins: Margins,
  problem: Problem,
  other: Network,
) {
  require is_problem_of(problem, network, margins) and is_regrading(network, other)
  require shortens_only_checked(network, other, margins)
  claim has_no_timed_flags(other, margins) == problem.is_solved_by(delays_of(other))

  prove problem.allows(delays_of(other))
  prove every pair: Pair {
    is_upstream_pair(other, pair) == is_upstream_pair(network, pair)
  }

  prove every pair: Pair {
    if is_upstream_pair(network, pair) {
      is_timed_flag(check(other, margins, pair))
        == (need_of(network, margins, pair) is some(need) and not is_met(need, delays_of(other)))
    }
  }
}

fn delays_of(network: Network) -> List<Millis> { network.devices.map(device => device.delay()) }

spec fn is_permitted(network: Network, margins: Margins, at: Int, step: Millis) -> Bool {
  network.devices.get(at) is some(device)
    and device.choices().has(step)
    and (step >= device.delay() or is_checked_below(network, margins, at))
}

fn permitted_steps(network: Network, at: Size) -> List<Millis> {
  require at < network.size()
  claim every margins: Margins {
    every step: Millis { result.has(step) == is_permitted(network, margins, at, step) }
  }

  device = network.devices[at]
  may_shorten = unchecked_below(network, at).is_empty()
  device.choices().filter(step => may_shorten or step >= device.delay())
}

spec fn is_problem_of(problem: Problem, network: Network, margins: Margins) -> Bool {
  problem.present == delays_of(network)
    and (every at in 0..network.size() {
      every step: Millis {
        problem.choices[at].has(step) == is_permitted(network, margins, at, step)
      }
    })
    and (every pair: Pair {
      if is_upstream_pair(network, pair) and need_of(network, margins, pair) is some(need) {
        problem.needs.has(need)
      }
    })
    and every need in problem.needs {
      any pair: Pair {
        is_upstream_pair(network, pair) and need_of(network, margins, pair) == need
      }
    }
}

fn problem_of(network: Network, margins: Margins) -> Problem {
  claim is_problem_of(result, network, margins)

  choices = List.filled_by(network.size(), at => permitted_steps(network, at))
  Problem(delays_of(network), choices, needs_of(network, margins))
}

// What the delays would be if any breaker could be shortened. They only show which are held back.
pub fn unheld_delays(network: Network, margins: Margins) -> List<Millis> {
  choices = network.devices.map(device => device.choices())
  Problem(delays_of(network), choices, needs_of(network, margins)).solve()
}

fn needs_of(network: Network, margins: Margins) -> List<Need> {
  pairs(network).filter_map(pair => need_of(network, margins, pair))
}

// A pair that isn't timed asks for nothing.
fn need_of(network: Network, margins: Margins, pair: Pair) -> Need? {
  require pair.upper < pair.lower < network.size()

  lower = network.devices[pair.lower]
  lower_timing = try lower.curve.timing_at(pair.amps)
  upper_timing = try network.devices[pair.upper].curve.timing_at(pair.amps)
  Need {
    lower: pair.lower,
    upper: pair.upper,
    lower_timing,
    upper_timing,
    margin: margins.after(lower),
  }
}
