import ./helpers {
  RelaySprout, Sprout, breaker, chain, flat, fuse, grown, grown_with_relays, locked, relay_breaker,
  village, with_devices,
}
import ./margins { check_all }
import ./relay { Element }
import ./units { Amps }

test "the village's flags are cleared with the shortest steps" {
  proposed = propose(village(), Margins {})
  expect delays_of(proposed) == [800, 500, 0, 0, 200, 0]
  expect check_all(proposed, Margins {}).all(it => it.verdict == :clear)
  expect propose(proposed, Margins {}) == proposed
}

test "a locked delay stays, and those above it wait for it" {
  network =
    Network([(0, breaker(0, 0)), (1, Device { ..breaker(1, 600, is_locked: true), faults: [500] })])
  expect delays_of(propose(network, Margins {})) == [900, 600]
}

test "a feeder isn't slowed until a locked incomer would beat it" {
  (fuse_time, feeder) = each((200, 200), (600, 0))
  network = Network([
    (0, breaker(0, 500, is_locked: true)),
    (1, breaker(1, 0)),
    (2, Device { ..fuse(2, fuse_time), faults: [500] }),
  ])
  expect delays_of(propose(network, Margins {})) == [500, feeder, 0]
}

test "a feeder isn't slowed until it ties with an incomer whose steps have run out" {
  (fuse_time, incomer, feeder) = each((700, 1000, 700), (900, 1000, 0), (2000, 300, 0))
  network = Network([
    (0, breaker(0, 0)),
    (1, Device { ..breaker(1, 0), faults: [900] }),
    (2, Device { ..fuse(2, fuse_time), faults: [500] }),
  ])
  expect delays_of(propose(network, Margins {})) == [incomer, feeder, 0]
}

expect propose(Network([]), Margins {}) == Network([])

// Every section has a fault, the outline tends to run deep, and a fuse's time is between two steps.
test "applying a proposal leaves nothing more to propose" (sprouts: [Sprout; 6]) {
  deep = grown(sprouts.map(it => Sprout { ..it, climb: it.climb / 5 }))
  network = with_devices(deep, (at, device) => {
    time = if device.kind is :fuse { sprouts[at].tenths * 90 + 1 } else { 100 }
    Device { ..device, curve: flat(time), faults: [500] }
  })

  proposed = propose(network, Margins {})
  expect delays_of(propose(proposed, Margins {})) == delays_of(proposed)
}

// No claim says that a breaker is slowed at all while some flag can't be cleared.
test "on any network, a breaker takes any harmless longer step that leaves a flagged pair in order" (
  sprouts: [Sprout; 8],
) {
  proposed = propose(grown(sprouts), Margins {})
  checks = check_all(proposed, Margins {})
  for flagged in checks.filter(it => it.verdict.is_flagged) {
    upper = proposed.devices[flagged.pair.upper]
    above = checks.filter(it => it.pair.lower == flagged.pair.upper)
    for step in upper.choices().filter(it => it > upper.delay()) {
      extra = Int(step) - upper.delay()
      is_in_order = flagged.gap is some(gap) and gap + extra > 0
      crowds = above.any(it => it.gap is some(gap_above) and gap_above - extra < it.margin)
      expect crowds or not is_in_order
    }
  }

  expect propose(proposed, Margins {}) == proposed
}

fn proposed_for(main: Device, feeder: Device, faults: [Amps]) -> List<Millis> {
  delays_of(propose(chain([main, Device { ..feeder, faults }]), Margins {}))
}

test "pairs below pickup don't hold a delay, and a breaker in no timed pair keeps its own" {
  (main, feeder) = (relay_breaker(0, 600, 500), relay_breaker(1, 200))
  expect proposed_for(main, feeder, [150, 500, 3600]) == [200, 0]
  expect proposed_for(main, feeder, [500]) == [500, 0]
}

test "a breaker waits for a lower element only from that element's current up" {
  feeder = locked(relay_breaker(1, 200, 200, Element { amps: 5000, time: 50 }))
  expect proposed_for(relay_breaker(0, 600), feeder, [1500, 5000]) == [200, 200]
  expect proposed_for(relay_breaker(0, 600), feeder, [1500, 4999, 5000]) == [400, 200]
}

test "a breaker isn't slowed past the step at which its element takes over" {
  main = relay_breaker(0, 600, each(0, 100, 700), Element { amps: 4000, time: 250 })
  expect proposed_for(main, relay_breaker(1, 200), [5000]) == [100, 0]
}

test "a breaker may be slowed under a locked one, if its element keeps it ahead" {
  (element, delay) = each((some(Element { amps: 4000, time: 50 }), 300), (none, 0))
  network = chain([
    locked(relay_breaker(0, 600, 200)),
    Device { ..relay_breaker(1, 200, 0, element), faults: [5000] },
    Device { ..fuse(2, 1050), faults: [500] },
  ])
  expect delays_of(propose(network, Margins {})) == [200, delay, 0]
}

test "on any network of relays, a breaker takes any harmless longer step that helps a flagged pair" (
  sprouts: [RelaySprout; 7],
) {
  proposed = propose(grown_with_relays(sprouts), Margins {})
  checks = check_all(proposed, Margins {})
  for at, device in proposed.devices {
    if not checks.any(it => it.pair.upper == at and it.verdict.is_flagged) { continue }
    for step in device.choices().filter(it => it > device.delay()) {
      var delays = delays_of(proposed), helps = false, crowds = false
      delays[at] = step
      slowed = proposed.with_delays(delays)
      for was in checks {
        before = was.gap else continue
        after = check(slowed, Margins {}, was.pair).gap else panic("it's still timed")
        if was.verdict.is_flagged and after > max(before, 0) { helps = true }
        if after < min(before, Int(was.margin)) { crowds = true }
      }

      expect crowds or not helps
    }
  }

  expect propose(proposed, Margins {}) == proposed
}
