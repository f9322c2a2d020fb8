// The study that a first visit opens. Its delays are wrong on purpose, and one of its faults is
// beyond a fuse's curve.
import ./curve { Curve }
import ./device { Delay, Device, Kind }
import ./network { Network }
import ./standard_curves { standard_curve }
import ./study { Study }
import ./units { Amps, Customers, Millis }

fn breaker(chosen: Millis, step: Millis, is_locked: Bool = false) -> Kind {
  :breaker(Delay { steps: List.filled_by(13, i => i * step), chosen, is_locked })
}

fn device(
  id: Int,
  name: Str,
  kind: Kind,
  curve: Curve,
  customers: Customers,
  faults: [Amps],
) -> Device {
  Device { id, name, kind, curve, customers, faults }
}

pub fn example() -> Study {
  incomer = standard_curve(:standard_inverse, 400)
  feeder = standard_curve(:very_inverse, 250)
  spur = standard_curve(:very_inverse, 140, 0.05)
  (small_fuse, large_fuse) = (standard_curve(:fuse, 50), standard_curve(:fuse, 80))

  network = Network([
    (0, device(1, "Incomer", breaker(800, 100, is_locked: true), incomer, 0, [9000])),
    (1, device(2, "Hill feeder", breaker(400, 50), feeder, 420, [5200])),
    (2, device(3, "Ridge Road", breaker(0, 50), spur, 260, [2800])),
    (3, device(4, "Orchard Lane", :fuse, large_fuse, 35, [1100, 1900])),
    (3, device(5, "Hilltop Farms", :fuse, small_fuse, 18, [1400])),
    (2, device(6, "School Street", :fuse, large_fuse, 140, [3100])),
    (1, device(7, "Harbor feeder", breaker(100, 50), feeder, 610, [6000])),
    (2, device(8, "Fish Market", :fuse, large_fuse, 75, [2400])),
    (2, device(9, "Lighthouse", :fuse, small_fuse, 4, [1500, 3300])),
  ])
  Study { title: "Alder Bay substation", network }
}
