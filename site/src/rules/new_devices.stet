// What a device starts out as, before its own figures are entered.
import ./device { Delay, Device, Kind }
import ./standard_curves { standard_curve }

pub fn usual_breaker() -> Kind {
  :breaker(Delay { steps: List.filled_by(31, i => i * 50), chosen: 0 })
}

pub fn new_breaker(id: Int) -> Device {
  Device {
    id,
    name: "Breaker {id}",
    kind: usual_breaker(),
    curve: standard_curve(:very_inverse, 250),
  }
}

pub fn new_fuse(id: Int) -> Device {
  Device { id, name: "Fuse {id}", kind: :fuse, curve: standard_curve(:fuse, 80) }
}
