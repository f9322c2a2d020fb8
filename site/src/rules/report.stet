// The study's results as rows to read, and their totals.
import fields
import ./device { Device }
import ./margins { Check, Margins, Pair, Verdict, check, check_all, is_beyond, is_upstream_pair }
import ./network { Network }
import ./race { Race }
import ./study { Fault }
import ./units { Amps, Seconds }

// The table searches these fields, a word at a time. So its times are in the unit that it shows,
// and the units are here too.
pub data Finding {
  id: Text,
  fault: Fault,
  section: Text,
  lower: Text,
  upper: Text? = none,
  gap: Seconds? = none,
  margin: Seconds? = none,
  verdict: Verdict,
  current_unit: Text = "A",
  time_unit: Text = "s",
}

pub Finding is fields.Fields

// The row names the pair's fault and devices, and has its figures.
spec fn shows(row: Finding, network: Network, found: Check) -> Bool {
  max(found.pair.section, max(found.pair.lower, found.pair.upper)) < network.size()
    and row.fault
      == Fault { device_id: network.devices[found.pair.section].id, amps: found.pair.amps }
    and row.section == network.devices[found.pair.section].name
    and row.lower == network.devices[found.pair.lower].name
    and row.upper == network.devices[found.pair.upper].name
    and row.gap?.units == found.gap
    and row.margin?.units == Int(found.margin)
    and row.verdict == found.verdict
}

pub fn findings(network: Network, checks: [Check]) -> List<Finding> {
  claim result.size == checks.size + unpaired_count(network) + risk_count(network)
  claim reports_unpaired(result, network) and reports_risks(result, network)
  claim every found in checks {
    any row in result { shows(row, network, found) }
  }

  claim tally(result).flagged == checks.count(it => it.verdict.is_flagged)
  claim tally(result).clear == checks.count(it => it.verdict == :clear)
  claim tally(result).below_pickup == checks.count(it => it.verdict == :below_pickup)
  claim tally(result).at_risk == checks.count(it => it.verdict.is_risk) + risk_count(network)
  claim tally(result).unchecked
    == checks.count(it => it.verdict == :unchecked) + unpaired_count(network)

  (unpaired, risks) = (unpaired_findings(network), risk_findings(network))
  paired = checks.map(found => finding_of(network, found))
  prove tally(unpaired) == Tally { flagged: 0, unchecked: unpaired.size, clear: 0 }
  prove tally(risks) == Tally { flagged: 0, unchecked: 0, clear: 0, at_risk: risks.size }
  prove tally(paired).flagged == checks.count(it => it.verdict.is_flagged)
  prove tally(paired).clear == checks.count(it => it.verdict == :clear)
  prove tally(paired).unchecked == checks.count(it => it.verdict == :unchecked)
  prove tally(paired).below_pickup == checks.count(it => it.verdict == :below_pickup)
  prove tally(paired).at_risk == checks.count(it => it.verdict.is_risk)
  unpaired + risks + paired
}

fn finding_of(network: Network, found: Check) -> Finding {
  pair = found.pair
  section = network.devices[pair.section]
  Finding {
    id: "{pair.section} {pair.amps} {pair.lower} {pair.upper}",
    fault: Fault { device_id: section.id, amps: pair.amps },
    section: section.name,
    lower: network.devices[pair.lower].name,
    upper: network.devices[pair.upper].name,
    gap: found.gap.map(gap => Seconds.units(gap)),
    margin: Seconds.units(found.margin),
    verdict: found.verdict,
  }
}

// A fault just behind the supply's own device is in no pair, but can still be beyond its curve.
fn unpaired_findings(network: Network) -> List<Finding> {
  claim every row in result { row.verdict == :unchecked and row.upper is none }
  claim result.size == unpaired_count(network)
  claim reports_unpaired(result, network)

  var found = List<Finding>()
  for at, device in network.devices {
    for amps in device.faults {
      if network.depths[at] > 0 or not device.curve.is_beyond(amps) { continue }
      found.push(fault_finding(at, device, amps, :unchecked))
    }
  }

  found
}

// A row about a whole fault, and not a pair.
fn fault_finding(at: Size, device: Device, amps: Amps, verdict: Verdict) -> Finding {
  fault = Fault { device_id: device.id, amps }
  Finding { id: "{at} {amps}", fault, section: device.name, lower: device.name, verdict }
}

spec fn reports_unpaired(rows: [Finding], network: Network) -> Bool {
  every at, device in network.devices {
    every amps in device.faults {
      if network.depths[at] == 0 and is_beyond(device, amps) {
        any row in rows {
          row.fault == Fault { device_id: device.id, amps } and row.verdict == :unchecked
        }
      }
    }
  }
}

spec fn unpaired_count(network: Network) -> Int {
  range_list(0, network.size()).sum(at => unpaired_at(network, at))
}

spec fn unpaired_at(network: Network, at: Int) -> Int {
  if network.depths.get(at) != 0 { return 0 }
  network.devices[at].faults.count(amps => is_beyond(network.devices[at], amps))
}

fn risk_findings(network: Network) -> List<Finding> {
  claim every row in result { row.verdict is :not_cleared | :no_backup }
  claim result.size == risk_count(network)
  claim reports_risks(result, network)

  var found = List<Finding>()
  for at, device in network.devices {
    for amps in device.faults {
      risk = risk_of(network, at, amps) else continue
      found.push(fault_finding(at, device, amps, risk))
    }
  }

  found
}

fn risk_of(network: Network, section: Size, amps: Amps) -> Verdict? {
  require section < network.size()
  claim result == Race(network, section, amps).risk()

  // The nearest two devices can time most faults, which saves running their races.
  if network.parent(section) is some(parent)
      and network.devices[parent].trip_time(amps) is not none
      and network.devices[section].trip_time(amps) is not none {
    return none
  }

  Race(network, section, amps).risk()
}

spec fn reports_risks(rows: [Finding], network: Network) -> Bool {
  every at, device in network.devices {
    every amps in device.faults {
      if risk_of(network, at, amps) is some(risk) {
        any row in rows {
          row.fault == Fault { device_id: device.id, amps } and row.verdict == risk
        }
      }
    }
  }
}

spec fn risk_count(network: Network) -> Int {
  range_list(0, network.size()).sum(at => risks_at(network, at))
}

spec fn risks_at(network: Network, at: Int) -> Int {
  device = network.devices.get(at) else return 0
  device.faults.count(amps => risk_of(network, at, amps) is not none)
}

// Returns the worst verdict of each fault that's in trouble.
pub fn troubled_faults(rows: [Finding]) -> Map<Fault, Verdict> {
  claim every row in rows {
    not row.verdict.is_trouble
      or (result.get(row.fault) is some(mark) and Int(mark) <= Int(row.verdict))
  }

  claim every fault, mark in result {
    mark.is_trouble and any row in rows { row.fault == fault and row.verdict == mark }
  }

  var worst = Map<Fault, Verdict>()
  for row in rows {
    if row.verdict.is_trouble and Int(row.verdict) < Int(worst.get(row.fault) else Verdict.clear) {
      worst[row.fault] = row.verdict
    }
  }

  worst
}

pub data Tally {
  flagged: Size,
  unchecked: Size,
  clear: Size,
  below_pickup: Size = 0,
  at_risk: Size = 0,
}

pub fn tally(rows: [Finding]) -> Tally {
  claim result.flagged + result.unchecked + result.clear + result.below_pickup + result.at_risk
    == rows.size

  Tally {
    flagged: rows.count(it => it.verdict.is_flagged),
    unchecked: rows.count(it => it.verdict == :unchecked),
    clear: rows.count(it => it.verdict == :clear),
    below_pickup: rows.count(it => it.verdict == :below_pickup),
    at_risk: rows.count(it => it.verdict.is_risk),
  }
}

// The rows that the page shows, worked out as workspace.stet does it.
spec fn are_findings(rows: [Finding], network: Network, margins: Margins) -> Bool {
  check_all(network, margins) returns _
    and findings(network, check_all(network, margins)) returns _
    and rows == findings(network, check_all(network, margins))
}

pub proof fn every_pair_is_reported(
  rows: [Finding],
  network: Network,
  margins: Margins,
  pair: Pair,
) {
  require are_findings(rows, network, margins) and is_upstream_pair(network, pair)

  spec found = check(network, margins, pair)
  spec fault = Fault { device_id: network.devices[pair.section].id, amps: pair.amps }

  claim any row in rows { shows(row, network, found) }

  // The harm: a pair in trouble never leaves its total at zero, or its fault unmarked.
  claim if found.verdict.is_flagged { tally(rows).flagged > 0 }
  claim if found.verdict == :unchecked { tally(rows).unchecked > 0 }
  claim if found.verdict.is_flagged or found.verdict == :unchecked {
    troubled_faults(rows).has(fault)
  }
}

// This holds whether or not the device at `top` is in a pair.
pub proof fn currents_beyond_a_curve_are_reported(
  rows: [Finding],
  network: Network,
  margins: Margins,
  section: Size,
  amps: Amps,
  top: Size,
) {
  require are_findings(rows, network, margins)
  require network.feeds(top, section) and network.devices[section].faults.has(amps)
  require is_beyond(network.devices[top], amps)

  spec fault = Fault { device_id: network.devices[section].id, amps }

  claim any row in rows { row.fault == fault and row.verdict == :unchecked }

  if network.parent(section) is some(parent) {
    upper = if top == section { parent } else { top }
    every_pair_is_reported(rows, network, margins, Pair { section, amps, lower: section, upper })
  }
}

// The harm: a fault that's at risk never leaves its total at zero, or goes unmarked.
pub proof fn risks_are_reported(
  rows: [Finding],
  network: Network,
  margins: Margins,
  section: Size,
  amps: Amps,
) {
  require are_findings(rows, network, margins)
  require section < network.size() and network.devices[section].faults.has(amps)
  require Race(network, section, amps).risk() is not none

  spec fault = Fault { device_id: network.devices[section].id, amps }

  claim tally(rows).at_risk > 0 and troubled_faults(rows).has(fault)
}
