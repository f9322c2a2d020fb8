// Small networks for the tests of the rules.
import ./curve { Curve, TripTime }
import ./device { Delay, Device }
import ./network { Network }
import ./units { Millis }

// The same time from 100 A to 10,000 A, which makes answers easy to work out by hand.
pub fn flat(time: TripTime) -> Curve { Curve.through([(100, time), (10_000, time)]) }

pub fn fuse(id: Int, time: TripTime) -> Device {
  Device { id, name: "F{id}", kind: :fuse, curve: flat(time) }
}

// It takes 100 ms, plus a delay of up to a second in steps of 100 ms.
pub fn breaker(id: Int, chosen: Millis, is_locked: Bool = false) -> Device {
  steps: List<Millis> = List.filled_by(11, i => i * 100)
  Device { id, name: "B{id}", kind: :breaker(Delay { steps, chosen, is_locked }), curve: flat(100) }
}

// Each device's id is its position, and its section has ten times the customers of the one before.
pub fn village() -> Network {
  Network([
    (0, Device { ..breaker(0, 600), customers: 1 }),
    (1, Device { ..breaker(1, 200), customers: 10, faults: [5000] }),
    (2, Device { ..fuse(2, 50), customers: 100, faults: [800, 2000] }),
    (2, Device { ..fuse(3, 400), customers: 1000, faults: [900] }),
    (1, Device { ..breaker(4, 0), customers: 10_000 }),
    (2, Device { ..fuse(5, 100), customers: 100_000, faults: [700] }),
  ])
}
