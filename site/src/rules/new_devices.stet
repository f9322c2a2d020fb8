// What a device starts out as, before its own figures are entered.
import ./device { Delay, Device, Kind }
import ./relay { Relay }
import ./standard_curves { standard_curve }

pub const usual_relay = Relay { shape: :very_inverse, pickup: 250, dial: 0.1 }

pub fn usual_breaker() -> Kind {
  :breaker(Delay { steps: List.filled_by(31, i => i * 50), chosen: 0 })
}

pub fn new_breaker(id: Int) -> Device {
  Device { id, name: "Breaker {id}", kind: usual_breaker(), curve: :relay(usual_relay) }
}

pub fn new_fuse(id: Int) -> Device {
  Device { id, name: "Fuse {id}", kind: :fuse, curve: standard_curve(:fuse, 80) }
}
