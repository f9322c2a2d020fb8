import ./helpers { Sprout, breaker, fuse, grown, village }
import ./margins { check_all }

test "the village's flags are cleared with the shortest steps" {
  proposed = propose(village(), Margins {})
  expect delays_of(proposed) == [800, 500, 0, 0, 200, 0]
  expect check_all(proposed, Margins {}).all(it => it.verdict == :clear)
  expect propose(proposed, Margins {}) == proposed
}

test "a locked delay stays, and those above it wait for it" {
  network =
    Network([(0, breaker(0, 0)), (1, Device { ..breaker(1, 600, is_locked: true), faults: [500] })])
  expect delays_of(propose(network, Margins {})) == [900, 600]
}

test "a feeder isn't slowed until a locked incomer would beat it" {
  (fuse_time, feeder) = each((200, 200), (600, 0))
  network = Network([
    (0, breaker(0, 500, is_locked: true)),
    (1, breaker(1, 0)),
    (2, Device { ..fuse(2, fuse_time), faults: [500] }),
  ])
  expect delays_of(propose(network, Margins {})) == [500, feeder, 0]
}

test "a feeder isn't slowed until it ties with an incomer whose steps have run out" {
  (fuse_time, incomer, feeder) = each((700, 1000, 700), (900, 1000, 0), (2000, 300, 0))
  network = Network([
    (0, breaker(0, 0)),
    (1, Device { ..breaker(1, 0), faults: [900] }),
    (2, Device { ..fuse(2, fuse_time), faults: [500] }),
  ])
  expect delays_of(propose(network, Margins {})) == [incomer, feeder, 0]
}

expect propose(Network([]), Margins {}) == Network([])

type Tenths = Int where 0 <= it <= 10
type Link { tenths: Tenths, is_fuse: Bool, is_locked: Bool, climb: Tenths }

test "applying a proposal leaves nothing more to propose" (links: [Link; 6]) {
  var rows = List<(Size, Device)>(), depth: Size = 0
  for id, link in links {
    device = if link.is_fuse {
      fuse(id, link.tenths * 90 + 1)
    } else {
      breaker(id, link.tenths * 100, link.is_locked)
    }

    rows.push((depth, Device { ..device, faults: [500] }))
    depth = max(depth + 1 - link.climb / 5, 0)
  }

  proposed = propose(Network(rows), Margins {})
  expect delays_of(propose(proposed, Margins {})) == delays_of(proposed)
}

// No claim says that a breaker is slowed at all while some flag can't be cleared.
test "on any network, a breaker takes any harmless longer step that leaves a flagged pair in order" (
  sprouts: [Sprout; 8],
) {
  proposed = propose(grown(sprouts), Margins {})
  checks = check_all(proposed, Margins {})
  for flagged in checks.filter(it => it.verdict.is_flagged) {
    upper = proposed.devices[flagged.pair.upper]
    above = checks.filter(it => it.pair.lower == flagged.pair.upper)
    for step in upper.choices().filter(it => it > upper.delay()) {
      extra = Int(step) - upper.delay()
      is_in_order = flagged.margin is some(gap) and gap + extra > 0
      crowds = above.any(it => it.margin is some(room) and room - extra < it.needed)
      expect crowds or not is_in_order
    }
  }

  expect propose(proposed, Margins {}) == proposed
}
