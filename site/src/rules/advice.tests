import ./helpers { breaker, fuse, village }

fn advice_above(upper: [Device], fuse_time: Int) -> Advice {
  chain = upper + [Device { ..fuse(9, fuse_time), faults: [500] }]
  Advice(Network(List.filled_by(chain.size, at => (at, chain[at]))), Margins {})
}

test "changes run from the ends inward, each with the pair that decided it" {
  expect Advice(village(), Margins {}).changes.map(it => "{it.name} {it.from} {it.to} {it.reason}")
    == [
      "B1 200 500 Shortest step that waits for F3 at 900 A.",
      "B4 0 200 Shortest step that waits for F5 at 700 A.",
      "B0 600 800 Shortest step that waits for B1 at 5,000 A.",
    ]
}

test "each flag that's left has its reason" {
  expect advice_above([fuse(0, 100)], 90).obstacles
    == ["F0 can't wait longer for F9, since a fuse has no delay to set."]
  expect advice_above([breaker(0, 0)], 2000).obstacles
    == ["B0 can't wait longer for F9, since it has no longer step."]
  expect advice_above([breaker(0, 500, is_locked: true), breaker(1, 0)], 600).obstacles == [
    "B0 can't wait longer for F9, since it's locked.",
    "B1 can't wait longer for F9, since that would crowd a device above it.",
  ]
}

test "a change owns up to a device below it that has no fault entered" {
  advice = Advice(Network([(0, breaker(0, 500)), (1, fuse(1, 300))]), Margins {})
  expect advice.changes[0].reason == "No checked fault makes it wait."
  expect advice.changes[0].unchecked_with == ["F1"]
}
