import ./curve { Curve }
import ./device { Device }
import ./helpers { breaker, chain, fuse, relay_breaker, village }
import ./margins { Margins, check_all, checks_of }

fn outcome_of(network: Network, section: Size) -> Outcome {
  amps = network.devices[section].faults[0]
  checks = checks_of(check_all(network, Margins {}), section, amps)
  Outcome(network, Race(network, section, amps), checks)
}

test "a tie counts as the wrong device opening" {
  expect outcome_of(village(), 5).headline == "B4 trips together with F5"
  expect outcome_of(village(), 5).verdict == :out_of_order
}

test "a fault beyond the only curve is unchecked, though it has no pair" {
  lone = Network([(0, Device { ..fuse(0, 10), faults: [50] })])
  expect outcome_of(lone, 0).headline == "This fault can't be checked"
}

test "the nearest device isn't called the winner while one above it is unchecked" {
  short = Device { ..breaker(0, 900), curve: Curve.through([(600, 10), (900, 10)]) }
  network = Network([(0, short), (1, Device { ..fuse(1, 10), faults: [500] })])
  expect outcome_of(network, 1).verdict == :unchecked
}

test "an upset that costs no customers says so, and a tie is described as one" {
  network =
    Network([(0, breaker(0, 0)), (1, Device { ..fuse(1, 100), customers: 5, faults: [500] })])
  expect outcome_of(network, 1).detail
    == "The wrong device opens, though it cuts off no more customers."
  expect describe(network, check_all(network, Margins {})[0])
    == "B0 acts together with F1. It should be at least 0.15\u{a0}s after."
}

test "a win isn't as it should be while the two devices above it are out of order" {
  network = Network([
    (0, breaker(0, 300)),
    (1, breaker(1, 600)),
    (2, Device { ..fuse(2, 10), faults: [500] }),
  ])
  expect outcome_of(network, 2).headline == "F2 trips first, but a margin is too small"
}

test "an upset's count isn't given as certain while a device above it is unchecked" {
  short = Device { ..breaker(0, 0), customers: 900, curve: Curve.through([(100, 10), (400, 10)]) }
  network = Network([(0, short), (1, breaker(1, 0)), (2, Device { ..fuse(2, 200), faults: [500] })])
  expect outcome_of(network, 2).headline == "B1 trips before F2"
  expect outcome_of(network, 2).detail
    == "The wrong device opens, though it cuts off no more customers. The count isn't certain, since "
      + "500\u{a0}A is beyond what's entered for B0, which might act sooner."
}

// Each relay feeds the next. At 500 A, a pickup of 10 is beyond its curve and one of 600 isn't
// reached.
fn outcome_under(pickups: [Int]) -> Outcome {
  relays =
    List.filled_by(pickups.size, at => Device { ..relay_breaker(at, pickups[at]), faults: [500] })
  outcome_of(chain(relays), pickups.size - 1)
}

test "a fault is only at risk if no device above it is unchecked" {
  expect outcome_under([600, 600]).verdict == :not_cleared
  expect outcome_under([600, 200]).verdict == :no_backup
  expect outcome_under([10, 600, 200]).verdict == :unchecked
  expect outcome_under([10, 600]).detail
    == "500\u{a0}A is beyond what's entered for B0, and no other device sees it."
}

test "a relay that doesn't see the fault casts no doubt, unless one above it does see it" {
  expect outcome_under([600, 300, 200]).headline == "B2 trips first, as it should"
  expect outcome_under([300, 600, 200]).verdict == :too_close
}

test "a race is out of order if the nearest doesn't see the fault and another opens" {
  expect outcome_under([10, 300, 600]).headline == "B1 trips instead of B2"
  expect outcome_under([10, 300, 600]).detail.contains("The count isn't certain")
}
