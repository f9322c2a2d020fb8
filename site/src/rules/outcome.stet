// Judges a race, and says in words what happened.
import ./margins { Check, Margins, Pair, Verdict, check, check_all, checks_of, is_upstream_pair }
import ./network { Network }
import ./race { Race }
import ./units { Amps, amps_text, customers_text, seconds_text }

pub data Outcome { verdict: Verdict, headline: Text, detail: Text }

// `checks` are those of this race's fault.
pub fn Outcome.new(network: Network, race: Race, checks: [Check]) -> Outcome {
  claim (result.verdict == :out_of_order) == is_upset(race)
  claim (result.verdict == :unchecked) == (not is_upset(race) and not is_certain(race))
  claim (result.verdict == :clear)
    == (not is_upset(race)
      and is_certain(race)
      and every it in checks { not it.verdict.is_flagged })

  // Each verdict has its own words, so "as it should" is said of a clear fault and of no other.
  claim if race.winner() is some(winner) {
    winner.at < network.size() and is_headline(result, network.devices[winner.at].name)
  } else {
    result.verdict == :unchecked and result.headline == "This fault can't be checked"
  }

  winner = race.winner() else return Outcome {
    verdict: :unchecked,
    headline: "This fault can't be checked",
    detail: "{amps_text(race.amps)} is beyond every curve above it.",
  }

  first = network.devices[winner.at].name
  if winner.at != race.section and race.time_of(race.section) is not none {
    upset(network, race, first)
  } else if not race.unchecked.is_empty() {
    Outcome {
      verdict: :unchecked,
      headline: "{first} is first, of those that can be checked",
      detail: doubt(network, race),
    }
  } else if checks.any(it => it.verdict.is_flagged) {
    Outcome {
      verdict: :too_close,
      headline: "{first} trips first, but a margin is too small",
      detail: "The nearest device wins. If it's slow or fails, more may go dark than has to.",
    }
  } else {
    Outcome {
      verdict: :clear,
      headline: "{first} trips first, as it should",
      detail: "The nearest device clears the fault, so the outage is as small as it can be.",
    }
  }
}

spec fn is_upset(race: Race) -> Bool {
  race.winner() is some(winner)
    and winner.at != race.section
    and any it in race.finishers { it.at == race.section }
}

spec fn is_certain(race: Race) -> Bool { race.finishers.size > 0 and race.unchecked.size == 0 }

spec fn is_headline(outcome: Outcome, first: Str) -> Bool {
  match outcome.verdict {
    :clear => outcome.headline == "{first} trips first, as it should"
    :too_close => outcome.headline == "{first} trips first, but a margin is too small"
    :below_pickup => false
    :unchecked => outcome.headline == "{first} is first, of those that can be checked"
    :out_of_order => outcome.headline.starts_with("{first} trips before ")
      or outcome.headline.starts_with("{first} trips together with ")
  }
}

fn upset(network: Network, race: Race, first: Str) -> Outcome {
  nearest = network.devices[race.section].name
  order = if race.opens(race.section) { "together with" } else { "before" }
  var detail: Text = match race.needless_outage(network) {
    0 => "The wrong device opens, though it cuts off no more customers."
    extra => "The wrong device opens, and cuts off {customers_text(extra)} needlessly."
  }

  if not race.unchecked.is_empty() {
    detail.add(" The count isn't certain, since {doubt(network, race)}")
  }

  Outcome { verdict: :out_of_order, headline: "{first} trips {order} {nearest}", detail }
}

fn doubt(network: Network, race: Race) -> Text {
  names = race.unchecked.map(at => network.devices[at].name).join(" and ")
  "{amps_text(race.amps)} is beyond what's entered for {names}, which might act sooner."
}

pub fn describe(network: Network, found: Check) -> Text {
  (lower, upper) = (network.devices[found.pair.lower].name, network.devices[found.pair.upper].name)
  gap = found.margin else return "{upper} can't be checked against {lower}."
  timing = match gap {
    0 => "together with"
    _ if gap < 0 => "{seconds_text(-gap)} before"
    else => "{seconds_text(gap)} after"
  }

  "{upper} acts {timing} {lower}. It should be at least {seconds_text(found.needed)} after."
}

// Some device above the nearest is known to open as soon as it does, or sooner.
spec fn is_beaten(network: Network, section: Size, amps: Amps) -> Bool {
  any top in 0..section {
    network.feeds(top, section)
      and network.devices[top].trip_time(amps) is some(time)
      and network.devices[section].trip_time(amps) is some(nearest)
      and time <= nearest
  }
}

spec fn is_all_timed(network: Network, section: Size, amps: Amps) -> Bool {
  every top in 0..=section {
    if network.feeds(top, section) { network.devices[top].trip_time(amps) is not none }
  }
}

spec fn is_all_clear(network: Network, margins: Margins, section: Size, amps: Amps) -> Bool {
  every pair: Pair {
    if is_upstream_pair(network, pair) and pair.section == section and pair.amps == amps {
      check(network, margins, pair).verdict == :clear
    }
  }
}

// The outcome is worked out here as race_panel.stet does it.
pub proof fn outcomes_are_right(network: Network, margins: Margins, section: Size, amps: Amps) {
  require section < network.size() and network.devices[section].faults.has(amps)

  spec race = Race(network, section, amps)
  spec checks = checks_of(check_all(network, margins), section, amps)

  require Outcome(network, race, checks) returns _

  spec verdict = Outcome(network, race, checks).verdict
  spec is_timed = is_all_timed(network, section, amps)

  claim (verdict == :clear) == (is_timed and is_all_clear(network, margins, section, amps))
  claim (verdict == :out_of_order) == is_beaten(network, section, amps)
  claim (verdict == :unchecked) == (not is_timed and not is_beaten(network, section, amps))

  // The harm: nobody reads that a device "trips first" if any but the nearest might open.
  claim if verdict is :clear | :too_close {
    is_timed and every at in 0..network.size() { race.opens(at) == (at == section) }
  }

  the_race_tells(network, section, amps)
  if is_timed { the_checks_tell(network, margins, section, amps) }
}

proof fn the_race_tells(network: Network, section: Size, amps: Amps) {
  require section < network.size()

  spec race = Race(network, section, amps)

  claim is_certain(race) == is_all_timed(network, section, amps)
  claim is_upset(race) == is_beaten(network, section, amps)
  claim if is_certain(race) and not is_upset(race) {
    every at in 0..network.size() { race.opens(at) == (at == section) }
  }
}

proof fn the_checks_tell(network: Network, margins: Margins, section: Size, amps: Amps) {
  require section < network.size() and network.devices[section].faults.has(amps)
  require is_all_timed(network, section, amps)

  spec checks = checks_of(check_all(network, margins), section, amps)
  spec is_clear = is_all_clear(network, margins, section, amps)

  claim is_clear == every it in checks { not it.verdict.is_flagged }
  claim if is_clear { not is_beaten(network, section, amps) }

  prove every upper in 0..section {
    if is_clear and network.feeds(upper, section) {
      check(network, margins, Pair { section, amps, lower: section, upper }).verdict == :clear
    }
  }
}
