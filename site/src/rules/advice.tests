import ./device { Delay, Device }
import ./helpers {
  RelaySprout, Sprout, advice_above, breaker, flat, fuse, grown, grown_with_relays, relay_breaker,
  village,
}
import ./margins { Check, gap_of }
import ./relay { Element }
import ./units { amps_text }

fn change_lines(advice: Advice) -> List<Text> {
  advice.changes.map(it => "{it.name} {it.from} {it.to} {it.reason}")
}

test "changes run from the ends inward, each with the pair that decided it" {
  expect change_lines(Advice(village(), Margins {})) == [
    "B1 200 500 Shortest step that waits for F3 at 900\u{a0}A.",
    "B4 0 200 Shortest step that waits for F5 at 700\u{a0}A.",
    "B0 600 800 Shortest step that waits for B1 at 5,000\u{a0}A.",
  ]
}

fn locked_main_over(below_feeder: [(Size, Device)]) -> Advice {
  rows: List<(Size, Device)> = [
    (0, breaker(0, 600, is_locked: true)),
    (1, Device { ..breaker(1, 500), faults: [5000] }),
  ]
  Advice(Network(rows + below_feeder), Margins {})
}

test "a feeder is held above a spur with no fault, though that leaves a flag" {
  advice = locked_main_over([(2, fuse(2, 100))])
  expect advice.changes.is_empty() and advice.flags_left == 1
  expect advice.holds == [Hold { id: 1, name: "B1", delay: 500, to_check: ["F2"] }]
}

test "a feeder is shortened once its spur has a fault, or if it feeds nothing" {
  advice = locked_main_over([(2, Device { ..fuse(2, 100), faults: [1000] })])
  expect change_lines(advice) == ["B1 500 200 Shortest step that waits for F2 at 1,000\u{a0}A."]
  expect advice.holds.is_empty() and advice.flags_left == 0
  expect change_lines(locked_main_over([])) == ["B1 500 0 No checked fault makes it wait."]
}

test "a breaker is lengthened above a device that has no fault entered, and owns up to it" {
  network =
    Network([(0, breaker(0, 0)), (1, fuse(1, 300)), (1, Device { ..fuse(2, 100), faults: [500] })])
  advice = Advice(network, Margins {})
  expect advice.changes[0].to == 200 and advice.changes[0].unchecked_with == ["F1"]
  expect advice.holds.is_empty()
}

test "a delay that a checked pair needs isn't said to be held" {
  network = Network([
    (0, breaker(0, 200)),
    (1, fuse(1, 300)),
    (1, Device { ..fuse(2, 100), faults: [500] }),
  ])
  expect Advice(network, Margins {}).holds.is_empty()
}

test "breakers are graded for the fuse that they can wait for, and not for one that's too slow" {
  main = Delay { steps: List.filled_by(16, i => i * 100), chosen: 300 }
  network = Network([
    (0, Device { ..breaker(0, 300), kind: :breaker(main) }),
    (1, Device { ..breaker(1, 0), faults: [5000] }),
    (2, Device { ..fuse(2, 2000), faults: [1000] }),
    (2, Device { ..fuse(3, 100), faults: [1000] }),
  ])
  advice = Advice(network, Margins {})
  expect change_lines(advice) == [
    "B1 0 200 Shortest step that waits for F3 at 1,000\u{a0}A.",
    "B0 300 500 Shortest step that waits for B1 at 5,000\u{a0}A.",
  ]
  expect check_all(network, Margins {}).count(it => it.verdict.is_flagged) == 3
  expect advice.flags_left == 2
  expect advice.obstacles.map(it => it.text) == [
    "B0 can't wait long enough for F2, since even its longest step would leave them out of order.",
    "B1 can't wait long enough for F2, since even its longest step would leave them out of order.",
  ]
}

fn feeder_over(spur_time: Int) -> Advice {
  feeder = Device { ..breaker(0, 0), faults: [5000] }
  Advice(Network([(0, feeder), (1, Device { ..fuse(1, spur_time), faults: [1000] })]), Margins {})
}

test "a breaker takes its longest step to put a pair in order, but not to tie" {
  in_order = feeder_over(1000)
  expect change_lines(in_order)
    == ["B0 0 1000 As near as it can get to waiting for F1 at 1,000\u{a0}A."]
  expect check_all(in_order.proposed, Margins {})
    is [Check { gap: some(100), verdict: :too_close, .. }]
  expect feeder_over(1100).changes.is_empty() and feeder_over(1100).flags_left == 1
}

test "a breaker that's out of order is slowed only as much as the one below it" {
  advice = advice_above([breaker(0, 100), Device { ..breaker(1, 0), curve: flat(2000) }], 2000)
  expect change_lines(advice) == [
    "B1 0 200 Shortest step that waits for F9 at 500\u{a0}A.",
    "B0 100 300 Shortest step that leaves it no further ahead of B1 at 500\u{a0}A.",
  ]
}

test "on any network, a held breaker stays, and names just the unchecked devices below it" (
  sprouts: [Sprout; 8],
) {
  network = grown(sprouts)
  advice = Advice(network, Margins {})
  for hold in advice.holds {
    at = network.position(hold.id) else panic("a hold is on a device")
    below = List
      .filled_by(network.size(), i => i)
      .filter(other => other > at and is_unchecked_couple(network, at, other))
    expect hold.to_check == below.map(other => network.devices[other].name) and not below.is_empty()
    expect advice.proposed.devices[at] == network.devices[at]
      and not network.devices[at].is_locked()
  }
}

test "on any network, a change warns of just the devices that it wasn't checked against" (
  sprouts: [Sprout; 8],
) {
  network = grown(sprouts)
  for change in Advice(network, Margins {}).changes {
    at = network.position(change.id) else panic("a change is to a device")
    others = List
      .filled_by(network.size(), i => i)
      .filter(other => is_unchecked_couple(network, at, other))
    expect change.unchecked_with == others.map(other => network.devices[other].name)
  }
}

// The two are in series, and no fault passes through both, or one that does can't be timed.
fn is_unchecked_couple(network: Network, a: Size, b: Size) -> Bool {
  (upper, lower) = (min(a, b), max(a, b))
  currents = network.devices[lower..network.branch_end(lower)].flat_map(device => device.faults)
  is_untimed = currents.any(amps => [a, b].any(at => network.devices[at].trip_time(amps) is none))
  upper < lower < network.branch_end(upper) and (currents.is_empty() or is_untimed)
}

test "on any network, changes run inward, and one that's said to wait does" (sprouts: [Sprout; 8]) {
  advice = Advice(grown(sprouts), Margins {})
  checks = check_all(advice.proposed, Margins {})
  var depths = List<Size>()
  for change in advice.changes {
    at = advice.proposed.position(change.id) else panic("a change is to a device")
    depths.push(advice.proposed.depths[at])
    expect change.reason.starts_with("As near as it can get")
      == checks.any(it => it.pair.upper == at and it.verdict == :too_close)
    for it in checks.filter(check => check.pair.upper == at) {
      lower = "{advice.proposed.devices[it.pair.lower].name} at {amps_text(it.pair.amps)}."
      if change.reason.ends_with("waits for {lower}") { expect it.verdict == :clear }
      if change.reason.ends_with("ahead of {lower}") { expect it.verdict == :out_of_order }
    }
  }

  expect depths == depths.sorted().reversed()
}

test "a pair that the element times isn't given as the reason for a longer delay" {
  network = Network([
    (0, relay_breaker(0, 600, 0, Element { amps: 4000, time: 250 })),
    (1, Device { ..relay_breaker(1, 200), faults: [3600, 5000] }),
  ])
  expect change_lines(Advice(network, Margins {}))
    == ["B0 0 200 Shortest step that waits for B1 at 3,600\u{a0}A."]
}

test "on any network of relays, a longer delay names a pair that a shorter step would flag" (
  sprouts: [RelaySprout; 7],
) {
  advice = Advice(grown_with_relays(sprouts), Margins {})
  for change in advice.changes.filter(it => it.to > it.from) {
    at = advice.proposed.position(change.id) else panic("a change is to a device")
    var delays = advice.proposed.devices.map(device => device.delay())
    delays[at] -= 100
    expect check_all(advice.proposed.with_delays(delays), Margins {}).any(it => {
      lower = "{advice.proposed.devices[it.pair.lower].name} at {amps_text(it.pair.amps)}."
      is_helped = it.gap != gap_of(advice.proposed, it.pair)
      it.pair.upper == at and it.verdict.is_flagged and is_helped and change.reason.ends_with(lower)
    })
  }

  expect advice.holds.all(hold => not hold.to_check.is_empty())
}
