// The study's results as rows to read, and their totals.
import fields
import ./margins { Check, Verdict }
import ./network { Network }
import ./study { Fault }

pub data Finding {
  id: Text,
  fault: Fault,
  section: Text,
  lower: Text,
  upper: Text? = none,
  margin: Int? = none,
  needed: Int? = none,
  verdict: Verdict,
}

pub Finding is fields.Fields

pub fn findings(network: Network, checks: [Check]) -> List<Finding> {
  unpaired_findings(network) + checks.map(check => finding_of(network, check))
}

fn finding_of(network: Network, check: Check) -> Finding {
  pair = check.pair
  section = network.devices[pair.section]
  Finding {
    id: "{pair.section} {pair.amps} {pair.lower} {pair.upper}",
    fault: Fault { device_id: section.id, amps: pair.amps },
    section: section.name,
    lower: network.devices[pair.lower].name,
    upper: network.devices[pair.upper].name,
    margin: check.margin,
    needed: check.needed,
    verdict: check.verdict,
  }
}

// A fault just behind the supply's own device is in no pair, but can still be beyond its curve.
fn unpaired_findings(network: Network) -> List<Finding> {
  var found = List<Finding>()
  for at, device in network.devices {
    for amps in device.faults {
      if network.depths[at] > 0 or device.trip_time(amps) is not none { continue }
      fault = Fault { device_id: device.id, amps }
      found.push(Finding {
        id: "{at} {amps}",
        fault,
        section: device.name,
        lower: device.name,
        verdict: :unchecked,
      })
    }
  }

  found
}

// Returns the worst verdict of each fault that isn't clear.
pub fn troubled_faults(rows: [Finding]) -> Map<Fault, Verdict> {
  var worst = Map<Fault, Verdict>()
  for row in rows {
    if Int(row.verdict) < Int(worst.get(row.fault) else Verdict.clear) {
      worst[row.fault] = row.verdict
    }
  }

  worst
}

pub data Tally { flagged: Size, unchecked: Size, clear: Size }

pub fn tally(rows: [Finding]) -> Tally {
  Tally {
    flagged: rows.count(it => it.verdict.is_flagged),
    unchecked: rows.count(it => it.verdict == :unchecked),
    clear: rows.count(it => it.verdict == :clear),
  }
}
