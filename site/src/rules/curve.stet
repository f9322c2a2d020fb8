// A trip curve says how long a device takes to open at each current.
import json { Json }
import ./units { Amps, Millis }

// Zero has no place on a logarithmic scale.
pub type TripTime = Millis where it >= 1

pub data Point is Json { amps: Amps, time: TripTime }

// More current never makes a device slower.
pub fn is_in_order(points: [Point]) -> Bool {
  claim result == every i in 1..points.size {
    points[i - 1].amps < points[i].amps and points[i - 1].time >= points[i].time
  }

  for i in 1..points.size {
    if points[i - 1].amps >= points[i].amps or points[i - 1].time < points[i].time { return false }
  }

  true
}

pub data Curve is Json { points: List<Point> } where points.size >= 2 and is_in_order(points)

pub fn Curve.least_amps(self) -> Amps { @points[0].amps }

pub fn Curve.most_amps(self) -> Amps { @points[@points.size - 1].amps }

// Returns none for a current beyond either end, since a curve is never extended by guessing.
pub fn Curve.time_at(self, amps: Amps) -> TripTime? {
  claim (result is none) == (amps < @points[0].amps or amps > @points[@points.size - 1].amps)

  if amps < @least_amps() { return none }
  for i in 1..@points.size {
    if amps <= @points[i].amps { return time_between(@points[i - 1], @points[i], amps) }
  }

  none
}

// Follows the straight line that joins two points on log-log paper, to the nearest millisecond.
fn time_between(left: Point, right: Point, amps: Amps) -> TripTime {
  share = (F64(amps) / F64(left.amps)).ln() / (F64(right.amps) / F64(left.amps)).ln()
  time = F64(left.time) * (F64(right.time) / F64(left.time)).pow(share)
  time.round().to_int_clamped(right.time, left.time)
}

// Builds a curve from pairs of amperes and milliseconds that are written in the source.
pub fn Curve.through(pairs: [(Amps, TripTime)]) -> Curve {
  Curve { points: pairs.map(((amps, time)) => Point { amps, time }) }
}
