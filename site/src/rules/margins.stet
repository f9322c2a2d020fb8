// Checks that each device acts far enough ahead of every device above it, at each entered fault.
// A pair's *gap* is how much later its upper device does act, and its *margin* is the least gap
// that it needs.
import json { Json }
import ./device { Device }
import ./network { Network }
import ./units { Amps, Millis }

// A margin of nothing would let two devices open together.
pub type Margin = Millis where it >= 1

// How much later a backup has to act. A fuse has no contacts to part, so it usually needs less.
pub data Margins is Json { after_breaker: Margin = 300, after_fuse: Margin = 150 }

pub fn Margins.after(self, lower: Device) -> Margin {
  claim result == match lower.kind {
    :fuse => @after_fuse
    :breaker(_) => @after_breaker
  }

  if lower.kind is :fuse { @after_fuse } else { @after_breaker }
}

// Two devices that both carry a fault of `amps` in `section`. All three are positions.
pub data Pair { section: Size, amps: Amps, lower: Size, upper: Size }

pub spec fn is_upstream_pair(network: Network, pair: Pair) -> Bool {
  pair.upper < pair.lower
    and network.feeds(pair.lower, pair.section)
    and network.feeds(pair.upper, pair.section)
    and network.devices[pair.section].faults.has(pair.amps)
}

// Lists every pair above every fault, and not only neighbors, since curves can cross.
pub fn pairs(network: Network) -> List<Pair> {
  claim every pair in result { is_upstream_pair(network, pair) }
  claim every pair: Pair {
    if is_upstream_pair(network, pair) { result.has(pair) }
  }

  claim result.all_distinct(pair => pair)

  var found = List<Pair>()
  for section, device in network.devices {
    invariant found.all_distinct(pair => pair)
    invariant every pair: Pair {
      if is_upstream_pair(network, pair) and pair.section < section { found.has(pair) }
    }

    couples = ordered_couples(network.path(section))
    spec earlier = found
    for at, amps in device.faults {
      invariant every pair in found {
        pair.section < section or (pair.section == section and device.faults[..at].has(pair.amps))
      }

      invariant every pair in earlier { found.has(pair) }
      invariant every done in device.faults[..at] {
        every (lower, upper) in couples { found.has(Pair { section, amps: done, lower, upper }) }
      }

      found.append(couples.map(((lower, upper)) => Pair { section, amps, lower, upper }))
    }
  }

  found
}

// Returns each two positions of a path, with the one farther from the supply first.
fn ordered_couples(path: [Size]) -> List<(Size, Size)> {
  proved require path.all_distinct(at => at)
  claim every (lower, upper) in result { upper < lower and path.has(lower) and path.has(upper) }
  claim every lower in path {
    every upper in path {
      if upper < lower { result.has((lower, upper)) }
    }
  }

  claim result.all_distinct(couple => couple)

  var couples = List<(Size, Size)>()
  for i, lower in path {
    invariant every couple in couples { path[..i].has(couple.0) }

    for upper in path {
      if upper < lower { couples.push((lower, upper)) }
    }
  }

  couples
}

// The worst comes first. A tie is out of order, since the upper device opens too. A risk is said of
// a whole fault, and never of a pair.
pub table Verdict | label: Str                  | is_flagged: Bool | is_risk: Bool | is_trouble: Bool {
  not_cleared     | "Nothing clears this fault" | false            | true          | true
  out_of_order    | "Out of order"              | true             | false         | true
  no_backup       | "No backup"                 | false            | true          | true
  too_close       | "Too close"                 | true             | false         | true
  unchecked       | "Unchecked"                 | false            | false         | true
  below_pickup    | "Below pickup"              | false            | false         | false
  clear           | "Clear"                     | false            | false         | false
}

// There's only a gap if both devices have a time.
pub data Check { pair: Pair, gap: Int?, margin: Margin, verdict: Verdict }

pub fn check(network: Network, margins: Margins, pair: Pair) -> Check {
  require pair.upper < pair.lower < network.size()
  claim result.pair == pair and result.margin == margins.after(network.devices[pair.lower])

  margin = margins.after(network.devices[pair.lower])
  gap = gap_of(network, pair)
  verdict: Verdict = match gap {
    none if is_unchecked(network, pair) => :unchecked
    none if network.devices[pair.upper].curve.is_below_pickup(pair.amps) => :below_pickup
    none => :out_of_order
    some(millis) if millis <= 0 => :out_of_order
    some(millis) if millis < margin => :too_close
    else => :clear
  }

  Check { pair, gap, margin, verdict }
}

fn is_unchecked(network: Network, pair: Pair) -> Bool {
  network.devices[pair.upper].curve.is_beyond(pair.amps)
    or network.devices[pair.lower].curve.is_beyond(pair.amps)
}

pub fn gap_of(network: Network, pair: Pair) -> Int? {
  upper_time = try network.devices[pair.upper].trip_time(pair.amps)
  lower_time = try network.devices[pair.lower].trip_time(pair.amps)
  upper_time - lower_time
}

pub fn check_all(network: Network, margins: Margins) -> List<Check> {
  claim every pair: Pair {
    if is_upstream_pair(network, pair) { result.has(check(network, margins, pair)) }
  }

  claim every found in result {
    is_upstream_pair(network, found.pair) and found == check(network, margins, found.pair)
  }

  claim result.map(found => found.pair) == pairs(network)

  pairs(network).map(pair => check(network, margins, pair))
}

pub spec fn is_beyond(device: Device, amps: Amps) -> Bool { device.curve.is_beyond(amps) }

pub proof fn verdicts_are_right(network: Network, margins: Margins, pair: Pair) {
  require is_upstream_pair(network, pair)

  spec lower = network.devices[pair.lower]
  spec upper = network.devices[pair.upper]
  spec verdict = check(network, margins, pair).verdict

  claim (verdict == :unchecked) == (is_beyond(lower, pair.amps) or is_beyond(upper, pair.amps))
  claim (verdict == :below_pickup)
    == (upper.curve.is_below_pickup(pair.amps) and not is_beyond(lower, pair.amps))
  claim if lower.curve.is_below_pickup(pair.amps) and upper.trip_time(pair.amps) is not none {
    verdict == :out_of_order
  }

  claim (check(network, margins, pair).gap is none)
    == (lower.trip_time(pair.amps) is none or upper.trip_time(pair.amps) is none)
  claim if lower.trip_time(pair.amps) is some(first) and upper.trip_time(pair.amps) is some(next) {
    check(network, margins, pair).gap == some(next - first)
      and verdict.is_flagged == (next - first < margins.after(lower))
      and (verdict == :clear) == (next - first >= margins.after(lower))
      and (verdict == :out_of_order) == (next <= first)
  }

  claim verdict.is_flagged == (verdict is :out_of_order | :too_close) and not verdict.is_risk

  // The harm: a pair is never called clear if the upper device might open with the lower or sooner.
  claim if verdict == :clear {
    lower.trip_time(pair.amps) is some(first)
      and upper.trip_time(pair.amps) is some(next)
      and first < next
  }
}

pub fn checks_of(checks: [Check], section: Size, amps: Amps) -> List<Check> {
  claim every found: Check {
    result.has(found)
      == (checks.has(found) and found.pair.section == section and found.pair.amps == amps)
  }

  checks.filter(it => it.pair.section == section and it.pair.amps == amps)
}

// Some entered fault passes through both devices, and none of their pairs is unchecked.
pub spec fn is_checked_couple(network: Network, margins: Margins, upper: Int, lower: Int) -> Bool {
  (any pair: Pair {
    is_upstream_pair(network, pair) and pair.upper == upper and pair.lower == lower
  })
    and every pair: Pair {
      if is_upstream_pair(network, pair) and pair.upper == upper and pair.lower == lower {
        check(network, margins, pair).verdict != :unchecked
      }
    }
}

pub fn is_checked_against(network: Network, upper: Size, lower: Size) -> Bool {
  require upper < lower < network.size()
  claim every margins: Margins {
    if network.feeds(upper, lower) { result == is_checked_couple(network, margins, upper, lower) }
  }

  var has_fault = false
  for section in lower..network.branch_end(lower) {
    invariant has_fault == any at in lower..section { not network.devices[at].faults.is_empty() }
    invariant every pair: Pair {
      if is_upstream_pair(network, pair)
          and pair.upper == upper
          and pair.lower == lower
          and pair.section < section {
        not is_unchecked(network, pair)
      }
    }

    faults = network.devices[section].faults
    for amps in faults {
      pair = Pair { section, amps, lower, upper }
      if is_unchecked(network, pair) { return false }
    }

    if not faults.is_empty() { has_fault = true }
  }

  prove every section in lower..network.branch_end(lower) {
    if network.feeds(upper, lower) and network.devices[section].faults.first() is some(amps) {
      is_upstream_pair(network, Pair { section, amps, lower, upper })
    }
  }

  has_fault
}

// Returns the devices below this one, at any depth, that it isn't fully checked against.
pub fn unchecked_below(network: Network, upper: Size) -> List<Size> {
  require upper < network.size()
  claim every lower: Size {
    result.has(lower)
      == (upper < lower
        and network.feeds(upper, lower)
        and not is_checked_against(network, upper, lower))
  }

  var found = List<Size>()
  for lower in upper + 1..network.branch_end(upper) {
    if not is_checked_against(network, upper, lower) { found.push(lower) }
  }

  found
}
