import json

const steep = Curve.through([(100, 10_000), (1000, 100), (4000, 100)])

test "between two points, a curve is straight on log-log paper" {
  // Twice the current takes a quarter of the time. A straight line on plain paper would give 8,900.
  expect steep.time_at(200) == 2500
  expect steep.time_at(300) == 1111
  expect steep.time_at(600) == 278
  expect steep.time_at(2000) == 100
}

test "a curve covers its ends, and nothing past them" {
  expect steep.time_at(100) == 10_000 and steep.time_at(4000) == 100
  expect steep.time_at(99) is none and steep.time_at(4001) is none
}

test "an entered point gives exactly its time" (a: Point, b: Point) {
  if a.amps == b.amps { return }
  curve = Curve.through([
    (min(a.amps, b.amps), max(a.time, b.time)),
    (max(a.amps, b.amps), min(a.time, b.time)),
  ])
  for point in curve.to_points() { expect curve.time_at(point.amps) == point.time }
}

// A hundred and one currents, from one end of the curve to the other.
fn currents_along(points: Points) -> List<Amps> {
  span = points[points.size - 1].amps - points[0].amps
  List.filled_by(101, i => points[0].amps + span * i / 100)
}

test "more current never reads as slower" (points: Points) {
  curve = Curve.points(points)
  times = currents_along(points).filter_map(amps => curve.time_at(amps))
  expect times.size == 101 and times == times.sorted().reversed()
}

test "any reading is within half a millisecond of the line on log-log paper" (points: Points) {
  curve = Curve.points(points)
  for i in 1..points.size {
    (left, right) = (points[i - 1], points[i])
    for amps in currents_along([left, right]) {
      // On the paper, each end weighs as much as the current is far from the other.
      from_left = F64(amps).ln() - F64(left.amps).ln()
      from_right = F64(right.amps).ln() - F64(amps).ln()
      weighed = F64(left.time).ln() * from_right + F64(right.time).ln() * from_left
      exact = (weighed / (from_left + from_right)).exp()

      // The second term allows for this formula's own rounding.
      expect curve.time_at(amps) is some(time) and (F64(time) - exact).abs() <= 0.5 + exact * 1e-7
    }
  }
}

test "the steepest curve that can be entered is still read exactly" {
  cliff = Curve.through([(999_999, 10_000_000), (1_000_000, 1)])
  expect cliff.time_at(999_999) == 10_000_000 and cliff.time_at(1_000_000) == 1
}

test "a saved curve that's too short or rises isn't read" {
  expect json.try_decode<Curve>(json.encode(steep)) == steep
  expect json.try_decode<Curve>(`{"points":[{"amps":1,"time":5}]}`) is none
  expect json.try_decode<Curve>(`{"points":[{"amps":1,"time":5},{"amps":2,"time":6}]}`) is none
}

test "a saved curve has points or a relay, and not both or neither" {
  relay = `"relay":{"shape":"very_inverse","pickup":200,"dial":0.1}`
  expect json.try_decode<Curve>("\{{relay}}") is some(:relay(_))
  expect json.try_decode<Curve>(json.encode(steep).replace(`"points"`, relay + `,"points"`)) is none
  expect json.try_decode<Curve>(`{}`) is none
}
