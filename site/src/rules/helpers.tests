// Small networks for the tests of the rules.
import ./advice { Advice }
import ./curve { Curve, TripTime }
import ./device { Delay, Device }
import ./margins { Margins }
import ./network { Network }
import ./relay { Element, Relay }
import ./standard_curves { Pickup }
import ./units { Millis }

// The same time from 100 A to 10,000 A, which makes answers easy to work out by hand.
pub fn flat(time: TripTime) -> Curve { Curve.through([(100, time), (10_000, time)]) }

pub fn fuse(id: Int, time: TripTime) -> Device {
  Device { id, name: "F{id}", kind: :fuse, curve: flat(time) }
}

// It takes 100 ms, plus a delay of up to a second in steps of 100 ms.
pub fn breaker(id: Int, chosen: Millis, is_locked: Bool = false) -> Device {
  steps: List<Millis> = List.filled_by(11, i => i * 100)
  Device { id, name: "B{id}", kind: :breaker(Delay { steps, chosen, is_locked }), curve: flat(100) }
}

// A very inverse relay with a dial of 0.1, and the same steps.
pub fn relay_breaker(
  id: Int,
  pickup: Pickup,
  chosen: Millis = 0,
  element: Element? = none,
) -> Device {
  relay = Relay { shape: :very_inverse, pickup, dial: 0.1, instantaneous: element }
  Device { ..breaker(id, chosen), curve: :relay(relay) }
}

pub fn locked(device: Device) -> Device {
  :breaker(delay) = device.kind else panic("only a breaker has a lock")
  Device { ..device, kind: :breaker(Delay { ..delay, is_locked: true }) }
}

// Each device feeds the next.
pub fn chain(devices: [Device]) -> Network {
  Network(List.filled_by(devices.size, at => (at, devices[at])))
}

// Keeps the outline, and puts what `changed` makes of each position and device in its place.
pub fn with_devices(network: Network, changed: fn(Size, Device) -> Device) -> Network {
  Network(
    List.filled_by(network.size(), at => (network.depths[at], changed(at, network.devices[at])))
  )
}

// Each device's id is its position, and its section has ten times the customers of the one before.
pub fn village() -> Network {
  Network([
    (0, Device { ..breaker(0, 600), customers: 1 }),
    (1, Device { ..breaker(1, 200), customers: 10, faults: [5000] }),
    (2, Device { ..fuse(2, 50), customers: 100, faults: [800, 2000] }),
    (2, Device { ..fuse(3, 400), customers: 1000, faults: [900] }),
    (1, Device { ..breaker(4, 0), customers: 10_000 }),
    (2, Device { ..fuse(5, 100), customers: 100_000, faults: [700] }),
  ])
}

// Each device feeds the next, and the last feeds the fuse F9, which has a fault of 500 A.
pub fn advice_above(upper: [Device], fuse_time: Int) -> Advice {
  Advice(chain(upper + [Device { ..fuse(9, fuse_time), faults: [500] }]), Margins {})
}

pub type Tenths = Int where 0 <= it <= 10

// One row of a generated network. Times are in whole tenths of a second, so that ties are common.
pub data Sprout {
  tenths: Tenths,
  is_fuse: Bool,
  is_locked: Bool,
  has_short_curve: Bool,
  has_low_fault: Bool,
  has_high_fault: Bool,
  climb: Tenths,
}

// Each section has twice the customers of the one before, so no two sets of them have the same
// total. No id is a position, and a high fault is beyond a short curve.
pub fn grown(sprouts: [Sprout]) -> Network {
  var rows = List<(Size, Device)>(), depth: Size = 0
  for at, sprout in sprouts {
    var device = if sprout.is_fuse {
      fuse(100 - at, 100 + sprout.tenths * 100)
    } else {
      breaker(100 - at, sprout.tenths * 100, sprout.is_locked)
    }

    time = device.curve.to_points()[0].time
    if sprout.has_short_curve { device.curve = Curve.through([(100, time), (1000, time)]) }
    if sprout.has_low_fault { device.faults = [500] }
    if sprout.has_high_fault { device.faults = device.faults + [5000] }
    rows.push((depth, Device { ..device, customers: 2.pow(at) }))
    depth = max(depth + 1 - sprout.climb % 4, 0)
  }

  Network(rows)
}

// `pickup` and `element` choose settings for a breaker, so that each of the two faults can be below
// pickup, beyond the curve, or on either side of the element.
pub data RelaySprout { sprout: Sprout, pickup: Tenths, element: Tenths }

pub fn grown_with_relays(sprouts: [RelaySprout]) -> Network {
  with_devices(grown(sprouts.map(it => it.sprout)), (at, device) => {
    if device.kind is :fuse { return device }
    RelaySprout { pickup: pickup_choice, element: element_choice, .. } = sprouts[at]
    pickup: Pickup = [200, 200, 250, 250, 300, 200, 250, 100, 500, 600, 5000][pickup_choice]
    amps = if element_choice % 3 == 0 { pickup + 1 } else { max(pickup + 1, 5000) }
    element: Element? = if element_choice < 3 {
      none
    } else {
      Element { amps, time: (element_choice - 2) * 100 }
    }

    Device { ..device, curve: relay_breaker(0, pickup, element: element).curve }
  })
}
