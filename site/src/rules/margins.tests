import ./helpers { breaker, fuse, relay_breaker, village }

fn verdict_of(upper: Device, lower: Device, amps: Amps = 500) -> Verdict {
  network = Network([(0, upper), (1, Device { ..lower, faults: [amps] })])
  check_all(network, Margins {})[0].verdict
}

test "each fault is checked against every pair above it" {
  found = check_all(village(), Margins {})
  expect found.map(it => "{it.pair.amps}: {it.pair.lower} under {it.pair.upper}, {it.gap else 0}")
    == [
      "5000: 1 under 0, 400",
      "800: 1 under 0, 400",
      "800: 2 under 0, 650",
      "800: 2 under 1, 250",
      "2000: 1 under 0, 400",
      "2000: 2 under 0, 650",
      "2000: 2 under 1, 250",
      "900: 1 under 0, 400",
      "900: 3 under 0, 300",
      "900: 3 under 1, -100",
      "700: 4 under 0, 600",
      "700: 5 under 0, 600",
      "700: 5 under 4, 0",
    ]
}

test "exactly the margin is enough, and a millisecond less isn't" {
  expect verdict_of(breaker(0, 200), fuse(1, 150)) == :clear
  expect verdict_of(breaker(0, 200), fuse(1, 151)) == :too_close
  expect verdict_of(breaker(0, 200), fuse(1, 300)) == :out_of_order
}

test "the lower device decides which margin is needed" {
  expect verdict_of(breaker(0, 200), fuse(1, 100)) == :clear
  expect verdict_of(breaker(0, 200), breaker(1, 0)) == :too_close
  expect verdict_of(fuse(0, 300), breaker(1, 0)) == :too_close
}

test "a current beyond a curve is unchecked" {
  expect verdict_of(breaker(0, 900), fuse(1, 10), amps: 99) == :unchecked
  expect verdict_of(breaker(0, 900), fuse(1, 10), amps: 10_001) == :unchecked
}

test "a pair is below pickup if its upper relay doesn't see the fault, whatever the lower does" {
  expect verdict_of(relay_breaker(0, 500), relay_breaker(1, 200)) == :below_pickup
  expect verdict_of(relay_breaker(0, 500), relay_breaker(1, 600)) == :below_pickup
  expect verdict_of(relay_breaker(0, 499), relay_breaker(1, 200)) == :clear
}

test "a pair is out of order, with no gap, if only its lower relay doesn't see the fault" {
  network = Network([(0, breaker(0, 900)), (1, Device { ..relay_breaker(1, 500), faults: [500] })])
  expect check_all(network, Margins {}) is [Check { gap: none, verdict: :out_of_order, .. }]
}

test "beyond either curve, a pair is unchecked though the other is below pickup" {
  expect verdict_of(relay_breaker(0, 600), relay_breaker(1, 10)) == :unchecked
  expect verdict_of(relay_breaker(0, 10), relay_breaker(1, 600)) == :unchecked
}

test "a pair that isn't unchecked counts toward being fully checked" {
  (lower_pickup, is_checked) = each((200, true), (700, true), (10, false))
  lower = Device { ..relay_breaker(1, lower_pickup), faults: [500, 650] }
  expect is_checked_against(Network([(0, relay_breaker(0, 600)), (1, lower)]), 0, 1) == is_checked
}

expect check_all(Network([]), Margins {}).is_empty()
