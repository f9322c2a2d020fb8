// Judges a race, and says in words what happened.
import ./margins { Check, Verdict }
import ./network { Network }
import ./race { Race }
import ./units { amps_text, customers_text, seconds_text }

pub data Outcome { verdict: Verdict, headline: Text, detail: Text }

// `checks` are those of this race's fault.
pub fn Outcome.new(network: Network, race: Race, checks: [Check]) -> Outcome {
  winner = race.winner() else return Outcome {
    verdict: :unchecked,
    headline: "This fault can't be checked",
    detail: "{amps_text(race.amps)} is beyond every curve above it.",
  }

  first = network.devices[winner.at].name
  if winner.at != race.section and race.time_of(race.section) is not none {
    upset(network, race, first)
  } else if not race.unchecked.is_empty() {
    names = race.unchecked.map(at => network.devices[at].name).join(" and ")
    Outcome {
      verdict: :unchecked,
      headline: "{first} is first, of those that can be checked",
      detail: "{amps_text(race.amps)} is beyond what's entered for {names}, which might act sooner.",
    }
  } else if checks.any(check => check.verdict.is_flagged) {
    Outcome {
      verdict: :too_close,
      headline: "{first} trips first, but a margin is too small",
      detail: "The nearest device wins. If it's slow or fails, more may go dark than has to.",
    }
  } else {
    Outcome {
      verdict: :clear,
      headline: "{first} trips first, as it should",
      detail: "The nearest device clears the fault, so the outage is as small as it can be.",
    }
  }
}

fn upset(network: Network, race: Race, first: Str) -> Outcome {
  nearest = network.devices[race.section].name
  order = if race.opens(race.section) { "together with" } else { "before" }
  detail = match race.needless_outage(network) {
    0 => "The wrong device opens, though it cuts off no more customers."
    extra => "The wrong device opens, and cuts off {customers_text(extra)} needlessly."
  }

  Outcome { verdict: :out_of_order, headline: "{first} trips {order} {nearest}", detail }
}

pub fn describe(network: Network, check: Check) -> Text {
  (lower, upper) = (network.devices[check.pair.lower].name, network.devices[check.pair.upper].name)
  gap = check.margin else return "{upper} can't be checked against {lower}."
  timing = match gap {
    0 => "together with"
    _ if gap < 0 => "{seconds_text(-gap)} before"
    else => "{seconds_text(gap)} after"
  }

  "{upper} acts {timing} {lower}. It should be at least {seconds_text(check.needed)} after."
}
