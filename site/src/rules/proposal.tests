import ./helpers { breaker, fuse, village }
import ./margins { check_all }

test "the village's flags are cleared with the shortest steps" {
  proposed = propose(village(), Margins {})
  expect delays_of(proposed) == [800, 500, 0, 0, 200, 0]
  expect check_all(proposed, Margins {}).all(it => it.verdict == :clear)
  expect propose(proposed, Margins {}) == proposed
}

test "a locked delay stays, and those above it wait for it" {
  network =
    Network([(0, breaker(0, 0)), (1, Device { ..breaker(1, 600, is_locked: true), faults: [500] })])
  expect delays_of(propose(network, Margins {})) == [900, 600]
}

test "a feeder isn't slowed until a locked incomer would beat it" {
  network = Network([
    (0, breaker(0, 500, is_locked: true)),
    (1, breaker(1, 0)),
    (2, Device { ..fuse(2, 600), faults: [500] }),
  ])
  expect delays_of(propose(network, Margins {})) == [500, 200, 0]
}

test "a feeder isn't slowed until it ties with an incomer whose steps have run out" {
  network = Network([
    (0, breaker(0, 0)),
    (1, Device { ..breaker(1, 0), faults: [900] }),
    (2, Device { ..fuse(2, each(900, 2000)), faults: [500] }),
  ])
  expect delays_of(propose(network, Margins {})) == [1000, 700, 0]
}

expect propose(Network([]), Margins {}) == Network([])

type Tenths = Int where 0 <= it <= 10
type Link { tenths: Tenths, is_fuse: Bool, is_locked: Bool, climb: Tenths }

test "applying a proposal leaves nothing more to propose" (links: [Link; 6]) {
  var rows = List<(Size, Device)>(), depth: Size = 0
  for id, link in links {
    device = if link.is_fuse {
      fuse(id, link.tenths * 90 + 1)
    } else {
      breaker(id, link.tenths * 100, link.is_locked)
    }

    rows.push((depth, Device { ..device, faults: [500] }))
    depth = max(depth + 1 - link.climb / 5, 0)
  }

  proposed = propose(Network(rows), Margins {})
  expect delays_of(propose(proposed, Margins {})) == delays_of(proposed)
}
