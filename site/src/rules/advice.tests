import ./helpers { Sprout, breaker, fuse, grown, village }

fn advice_above(upper: [Device], fuse_time: Int) -> Advice {
  chain = upper + [Device { ..fuse(9, fuse_time), faults: [500] }]
  Advice(Network(List.filled_by(chain.size, at => (at, chain[at]))), Margins {})
}

test "changes run from the ends inward, each with the pair that decided it" {
  expect Advice(village(), Margins {}).changes.map(it => "{it.name} {it.from} {it.to} {it.reason}")
    == [
      "B1 200 500 Shortest step that waits for F3 at 900 A.",
      "B4 0 200 Shortest step that waits for F5 at 700 A.",
      "B0 600 800 Shortest step that waits for B1 at 5,000 A.",
    ]
}

test "each flag that's left has its reason" {
  expect advice_above([fuse(0, 100)], 90).obstacles
    == ["F0 can't wait longer for F9, since a fuse has no delay to set."]
  expect advice_above([breaker(0, 0)], 2000).obstacles
    == ["B0 can't wait longer for F9, since it has no longer step."]
  expect advice_above([breaker(0, 500, is_locked: true), breaker(1, 0)], 600).obstacles == [
    "B0 can't wait longer for F9, since it's locked.",
    "B1 can't wait longer for F9, since that would crowd a device above it.",
  ]
}

test "a change owns up to a device below it that has no fault entered" {
  network = Network([
    (0, breaker(2, 900, is_locked: true)),
    (1, Device { ..breaker(0, 500), faults: [500] }),
    (2, fuse(1, 300)),
  ])
  advice = Advice(network, Margins {})
  expect advice.changes[0].reason == "No checked fault makes it wait."
  expect advice.changes[0].unchecked_with == ["F1"]
}

test "on any network, a change warns of just the devices that it wasn't checked against" (
  sprouts: [Sprout; 8],
) {
  network = grown(sprouts)
  for change in Advice(network, Margins {}).changes {
    at = network.position(change.id) else panic("a change is to a device")
    others = List
      .filled_by(network.size(), i => i)
      .filter(other => is_unchecked_couple(network, at, other))
    expect change.unchecked_with == others.map(other => network.devices[other].name)
  }
}

// The two are in series, and no fault passes through both, or one that does can't be timed.
fn is_unchecked_couple(network: Network, a: Size, b: Size) -> Bool {
  (upper, lower) = (min(a, b), max(a, b))
  currents = network.devices[lower..network.branch_end(lower)].flat_map(device => device.faults)
  is_untimed = currents.any(amps => [a, b].any(at => network.devices[at].trip_time(amps) is none))
  upper < lower < network.branch_end(upper) and (currents.is_empty() or is_untimed)
}

test "on any network, changes run inward, and one that's said to wait does" (sprouts: [Sprout; 8]) {
  advice = Advice(grown(sprouts), Margins {})
  flagged = check_all(advice.proposed, Margins {}).filter(it => it.verdict.is_flagged)
  var depths = List<Size>()
  for change in advice.changes {
    at = advice.proposed.position(change.id) else panic("a change is to a device")
    depths.push(advice.proposed.depths[at])
    expect change.reason.starts_with("As near as it can get")
      == flagged.any(it => it.pair.upper == at)
  }

  expect depths == depths.sorted().reversed()
}
