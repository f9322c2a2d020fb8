// An ordinary town's study, set with relays. No delay has been graded yet.
import ./curve { Curve }
import ./device { Device }
import ./network { Network }
import ./new_devices { usual_breaker }
import ./relay { Relay, RelayShape }
import ./standard_curves { Pickup, standard_curve }
import ./study { Study }
import ./units { Amps, Customers }

fn breaker(
  id: Int,
  name: Str,
  pickup: Pickup,
  customers: Customers,
  faults: [Amps],
  shape: RelayShape = :standard_inverse,
) -> Device {
  curve = Curve.relay(Relay { shape, pickup, dial: 0.1 })
  Device { id, name, kind: usual_breaker(), curve, customers, faults }
}

fn fuse(id: Int, name: Str, rating: Pickup, customers: Customers, faults: [Amps]) -> Device {
  Device { id, name, kind: :fuse, curve: standard_curve(:fuse, rating), customers, faults }
}

pub fn town() -> Study {
  network = Network([
    (0, breaker(1, "T1 11 kV incomer", 1200, 0, [10_500, 13_100])),
    (1, breaker(2, "North feeder", 400, 350, [4200, 11_800])),
    (2, breaker(3, "Mill Lane recloser", 250, 220, [1900, 4200])),
    (3, breaker(4, "Quarry recloser", 120, 90, [700, 1900])),
    (4, fuse(5, "Quarry spur", 40, 12, [420, 900])),
    (5, fuse(6, "Quarry cottages", 20, 5, [350, 420])),
    (3, fuse(7, "Church spur", 65, 60, [1200, 2600])),
    (1, breaker(8, "South feeder", 400, 800, [5100, 11_800])),
    (2, breaker(9, "Hospital", 200, 1, [3900, 5100], shape: :very_inverse)),
    (2, fuse(10, "Retail park", 100, 14, [3000, 5100])),
    (2, breaker(11, "New estate", 150, 240, [])),
  ])
  Study { title: "Town study", network }
}
