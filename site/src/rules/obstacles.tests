import ./advice { Advice }
import ./helpers { advice_above, breaker, chain, fuse, locked, relay_breaker }
import ./margins { Margins }
import ./relay { Element }

test "each flag that's left has its reason" {
  expect advice_above([fuse(0, 100)], 90).obstacles.map(it => it.text)
    == ["F0 can't wait longer for F9, since a fuse has no delay to set."]
  expect advice_above([breaker(0, 0)], 1000).obstacles.map(it => it.text)
    == ["B0 can't wait longer for F9, since it has no longer step."]
  expect advice_above([breaker(0, 0)], 2000).obstacles.map(it => it.text) == [
    "B0 can't wait long enough for F9, since even its longest step would leave them out of order.",
  ]
  expect advice_above([breaker(0, 500, is_locked: true), breaker(1, 0)], 200).obstacles
      .map(it => it.text)
    == ["B1 can't wait longer for F9, since that would crowd a device above it."]
  expect advice_above([breaker(0, 500, is_locked: true), breaker(1, 0)], 600).obstacles
      .map(it => it.text)
    == [
      "B0 can't wait longer for F9, since it's locked.",
      "B1 can't wait long enough for F9, since that would crowd a device above it.",
    ]
}

test "an obstacle has the worst verdict of its pairs" {
  lower = Device { ..relay_breaker(1, 200), faults: each([500, 5000], [5000, 500]) }
  expect Advice(chain([fuse(0, 200), lower]), Margins {}).obstacles == [
    Obstacle {
      text: "F0 can't wait longer for B1, since a fuse has no delay to set.",
      verdict: :out_of_order,
    },
  ]
}

test "an element is named if it stops the breaker below it from waiting, and not otherwise" {
  (time, crowded) = each((400, "the instantaneous element of B0"), (900, "a device above it"))
  network = chain([
    locked(relay_breaker(0, 600, 300, Element { amps: 4000, time })),
    Device { ..relay_breaker(1, 200), faults: [5000] },
    Device { ..fuse(2, 1050), faults: [500] },
  ])
  expect Advice(network, Margins {}).obstacles.map(it => it.text)
    == ["B1 can't wait long enough for F2, since that would crowd {crowded}."]
}
