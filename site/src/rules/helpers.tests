// Small networks for the tests of the rules.
import ./curve { Curve, TripTime }
import ./device { Delay, Device }
import ./units { Millis }

// The same time from 100 A to 10,000 A, which makes answers easy to work out by hand.
pub fn flat(time: TripTime) -> Curve { Curve.through([(100, time), (10_000, time)]) }

pub fn fuse(id: Int, time: TripTime) -> Device {
  Device { id, name: "F{id}", kind: :fuse, curve: flat(time) }
}

// It takes 100 ms, plus a delay of up to a second in steps of 100 ms.
pub fn breaker(id: Int, chosen: Millis, is_locked: Bool = false) -> Device {
  steps: List<Millis> = List.filled_by(11, i => i * 100)
  Device { id, name: "B{id}", kind: :breaker(Delay { steps, chosen, is_locked }), curve: flat(100) }
}
