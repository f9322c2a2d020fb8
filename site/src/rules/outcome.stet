// Judges a race, and says in words what happened.
import ./margins { Check, Margins, Pair, Verdict, check, check_all, checks_of, is_upstream_pair }
import ./network { Network }
import ./race { Race, is_all_checked }
import ./units { Amps, amps_text, customers_text, seconds_text }

pub data Outcome { verdict: Verdict, headline: Text, detail: Text }

// `checks` are those of this race's fault.
pub fn Outcome.new(network: Network, race: Race, checks: [Check]) -> Outcome {
  claim (result.verdict == :out_of_order) == is_upset(race)
  claim (result.verdict == :unchecked) == (not is_upset(race) and not is_certain(race))
  claim result.verdict.is_risk == (not is_upset(race) and race.risk() is not none)
  claim if result.verdict.is_risk { race.risk() == result.verdict }
  claim (result.verdict == :clear)
    == (not is_upset(race)
      and is_certain(race)
      and race.risk() is none
      and every it in checks { not it.verdict.is_flagged })

  // Each verdict has its own words, so "as it should" is said of a clear fault and of no other.
  claim if race.winner() is some(winner) {
    winner.at < network.size() and is_headline(result, network.devices[winner.at].name)
  } else if is_certain(race) {
    result.verdict == :not_cleared and result.headline == "Nothing clears this fault"
  } else {
    result.verdict == :unchecked and result.headline == "This fault can't be checked"
  }

  winner = race.winner() else return without_winner(network, race)
  first = network.devices[winner.at].name
  is_nearest_known = race.time_of(race.section) is not none or race.below_pickup.has(race.section)
  if winner.at != race.section and is_nearest_known {
    upset(network, race, first)
  } else if not race.unchecked.is_empty() {
    Outcome {
      verdict: :unchecked,
      headline: "{first} is first, of those that can be checked",
      detail: doubt(network, race),
    }
  } else if race.risk() is not none {
    Outcome {
      verdict: :no_backup,
      headline: "{first} trips, but has no backup",
      detail: "No other device sees this fault. If the nearest fails, nothing clears it.",
    }
  } else if checks.any(it => it.verdict.is_flagged) {
    Outcome {
      verdict: :too_close,
      headline: "{first} trips first, but a margin is too small",
      detail: "The nearest device wins. If it's slow or fails, more may go dark than has to.",
    }
  } else {
    Outcome {
      verdict: :clear,
      headline: "{first} trips first, as it should",
      detail: "The nearest device clears the fault, so the outage is as small as it can be.",
    }
  }
}

spec fn is_upset(race: Race) -> Bool {
  race.winner() is some(winner)
    and winner.at != race.section
    and (race.below_pickup.has(race.section) or any it in race.finishers { it.at == race.section })
}

spec fn is_certain(race: Race) -> Bool { race.unchecked.size == 0 }

spec fn is_headline(outcome: Outcome, first: Str) -> Bool {
  match outcome.verdict {
    :clear => outcome.headline == "{first} trips first, as it should"
    :too_close => outcome.headline == "{first} trips first, but a margin is too small"
    :no_backup => outcome.headline == "{first} trips, but has no backup"
    :not_cleared | :below_pickup => false
    :unchecked => outcome.headline == "{first} is first, of those that can be checked"
    :out_of_order => outcome.headline.starts_with("{first} trips before ")
      or outcome.headline.starts_with("{first} trips together with ")
      or outcome.headline.starts_with("{first} trips instead of ")
  }
}

fn without_winner(network: Network, race: Race) -> Outcome {
  amps = amps_text(race.amps)
  if race.unchecked.is_empty() {
    return Outcome {
      verdict: :not_cleared,
      headline: "Nothing clears this fault",
      detail: "No device above it sees {amps}, so none opens and nobody is cut off.",
    }
  }

  detail: Text = if race.below_pickup.is_empty() {
    "{amps} is beyond every curve above it."
  } else {
    "{amps} is beyond what's entered for {unchecked_names(network, race)}, and no other device sees it."
  }

  Outcome { verdict: :unchecked, headline: "This fault can't be checked", detail }
}

fn upset(network: Network, race: Race, first: Str) -> Outcome {
  nearest = network.devices[race.section].name
  order = if race.below_pickup.has(race.section) {
    "instead of"
  } else if race.opens(race.section) {
    "together with"
  } else {
    "before"
  }

  var detail: Text = match race.needless_outage(network) {
    0 => "The wrong device opens, though it cuts off no more customers."
    extra => "The wrong device opens, and cuts off {customers_text(extra)} needlessly."
  }

  if not race.unchecked.is_empty() {
    detail.add(" The count isn't certain, since {doubt(network, race)}")
  }

  Outcome { verdict: :out_of_order, headline: "{first} trips {order} {nearest}", detail }
}

fn doubt(network: Network, race: Race) -> Text {
  names = unchecked_names(network, race)
  "{amps_text(race.amps)} is beyond what's entered for {names}, which might act sooner."
}

fn unchecked_names(network: Network, race: Race) -> Text {
  race.unchecked.map(at => network.devices[at].name).join(" and ")
}

pub fn describe(network: Network, found: Check) -> Text {
  require found.verdict.is_flagged

  (lower, upper) = (network.devices[found.pair.lower].name, network.devices[found.pair.upper].name)
  gap = found.gap
    else return "{upper} sees this fault, but it's below the pickup of {lower}, which should act first."

  timing = match gap {
    0 => "together with"
    _ if gap < 0 => "{seconds_text(-gap)} before"
    else => "{seconds_text(gap)} after"
  }

  "{upper} acts {timing} {lower}. It should be at least {seconds_text(found.margin)} after."
}

// Some device above the nearest is known to open as soon as it does, or sooner, or when it doesn't
// see the fault.
spec fn is_beaten(network: Network, section: Size, amps: Amps) -> Bool {
  any top in 0..section {
    network.feeds(top, section)
      and network.devices[top].trip_time(amps) is some(time)
      and (network.devices[section].curve.is_below_pickup(amps)
        or (network.devices[section].trip_time(amps) is some(nearest) and time <= nearest))
  }
}

spec fn has_no_flag(network: Network, margins: Margins, section: Size, amps: Amps) -> Bool {
  every pair: Pair {
    if is_upstream_pair(network, pair) and pair.section == section and pair.amps == amps {
      not check(network, margins, pair).verdict.is_flagged
    }
  }
}

// The outcome is worked out here as race_panel.stet does it.
pub proof fn outcomes_are_right(network: Network, margins: Margins, section: Size, amps: Amps) {
  require section < network.size() and network.devices[section].faults.has(amps)

  spec race = Race(network, section, amps)
  spec checks = checks_of(check_all(network, margins), section, amps)

  require Outcome(network, race, checks) returns _

  spec verdict = Outcome(network, race, checks).verdict
  spec is_checked = is_all_checked(network, section, amps)
  spec is_wrong = is_beaten(network, section, amps)

  claim (verdict == :clear)
    == (is_checked and race.risk() is none and has_no_flag(network, margins, section, amps))
  claim (verdict == :out_of_order) == is_wrong
  claim (verdict == :unchecked) == (not is_checked and not is_wrong)
  claim if race.risk() is some(risk) { verdict == risk or verdict == :out_of_order }

  // The harm: nobody reads that a device "trips first" if any but the nearest might open.
  claim if verdict is :clear | :too_close | :no_backup {
    is_checked and every at in 0..network.size() { race.opens(at) == (at == section) }
  }

  // The harm: a fault under two or more devices is never "as it should" with nothing to fall back
  // on.
  claim if verdict == :clear and network.parent(section) is not none { race.backup() is not none }

  the_race_tells(network, section, amps)
  the_checks_tell(network, margins, section, amps)
}

proof fn the_race_tells(network: Network, section: Size, amps: Amps) {
  require section < network.size()

  spec race = Race(network, section, amps)

  claim is_certain(race) == is_all_checked(network, section, amps)
  claim is_upset(race) == is_beaten(network, section, amps)
  claim if is_certain(race) and race.winner() is not none and not is_upset(race) {
    every at in 0..network.size() { race.opens(at) == (at == section) }
  }
}

proof fn the_checks_tell(network: Network, margins: Margins, section: Size, amps: Amps) {
  require section < network.size() and network.devices[section].faults.has(amps)

  spec checks = checks_of(check_all(network, margins), section, amps)
  spec is_clear = has_no_flag(network, margins, section, amps)

  claim is_clear == every it in checks { not it.verdict.is_flagged }
  claim if is_clear { not is_beaten(network, section, amps) }

  prove every upper in 0..section {
    if is_clear and network.feeds(upper, section) {
      not check(network, margins, Pair { section, amps, lower: section, upper }).verdict.is_flagged
    }
  }
}
