import json

const steep = Curve.through([(100, 10_000), (1000, 100), (4000, 100)])

test "between two points, a curve is straight on log-log paper" {
  // Twice the current takes a quarter of the time. A straight line on plain paper would give 8,900.
  expect steep.time_at(200) == 2500
  expect steep.time_at(300) == 1111
  expect steep.time_at(600) == 278
  expect steep.time_at(2000) == 100
}

test "a curve covers its ends, and nothing past them" {
  expect steep.time_at(100) == 10_000 and steep.time_at(4000) == 100
  expect steep.time_at(99) is none and steep.time_at(4001) is none
}

test "an entered point gives exactly its time" (a: Point, b: Point) {
  if a.amps == b.amps { return }
  curve = Curve.through([
    (min(a.amps, b.amps), max(a.time, b.time)),
    (max(a.amps, b.amps), min(a.time, b.time)),
  ])
  for point in curve.points { expect curve.time_at(point.amps) == point.time }
}

test "the steepest curve that can be entered is still read exactly" {
  cliff = Curve.through([(999_999, 10_000_000), (1_000_000, 1)])
  expect cliff.time_at(999_999) == 10_000_000 and cliff.time_at(1_000_000) == 1
}

test "a saved curve that's too short or rises isn't read" {
  expect json.try_decode<Curve>(json.encode(steep)) == steep
  expect json.try_decode<Curve>(`{"points":[{"amps":1,"time":5}]}`) is none
  expect json.try_decode<Curve>(`{"points":[{"amps":1,"time":5},{"amps":2,"time":6}]}`) is none
}
