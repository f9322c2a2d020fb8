// A trip curve says how long a device takes to open at each current.
import json { Json }
import ./units { Amps, Millis }

// Zero has no place on a logarithmic scale.
pub type TripTime = Millis where it >= 1

pub data Point is Json { amps: Amps, time: TripTime }

// More current never makes a device slower.
pub fn is_in_order(points: [Point]) -> Bool {
  claim result == every i in 1..points.size {
    points[i - 1].amps < points[i].amps and points[i - 1].time >= points[i].time
  }

  for i in 1..points.size {
    if points[i - 1].amps >= points[i].amps or points[i - 1].time < points[i].time { return false }
  }

  true
}

// What holds of neighbors holds of any two points.
proof fn order_carries_on(points: [Point]) {
  require is_in_order(points)
  claim every later in 0..points.size {
    every earlier in 0..later {
      points[earlier].amps < points[later].amps and points[earlier].time >= points[later].time
    }
  }

  if points.size > 1 { order_carries_on(points[..points.size - 1]) }
}

pub data Curve is Json { points: List<Point> } where points.size >= 2 and is_in_order(points)

pub fn Curve.least_amps(self) -> Amps { @points[0].amps }

pub fn Curve.most_amps(self) -> Amps { @points[@points.size - 1].amps }

// Returns none for a current beyond either end, since a curve is never extended by guessing.
pub fn Curve.time_at(self, amps: Amps) -> TripTime? {
  claim (result is none) == (amps < @points[0].amps or amps > @points[@points.size - 1].amps)
  claim every point in @points {
    if amps == point.amps { result == point.time }
  }

  claim every i in 1..@points.size {
    if @points[i - 1].amps < amps < @points[i].amps {
      result == time_between(@points[i - 1], @points[i], amps)
    }
  }

  // The harm: a reading never contradicts an entered point, by being slower at more current or
  // faster at less.
  claim if result is some(time) {
    every point in @points {
      if point.amps <= amps { time <= point.time } else { time >= point.time }
    }
  }

  proof order_carries_on(@points)
  if amps < @least_amps() { return none }
  for i in 1..@points.size {
    if amps <= @points[i].amps { return time_between(@points[i - 1], @points[i], amps) }
  }

  none
}

// Follows the straight line that joins two points on log-log paper, to the nearest millisecond.
fn time_between(left: Point, right: Point, amps: Amps) -> TripTime {
  proved require left.amps <= amps <= right.amps and left.amps < right.amps
  proved require right.time <= left.time
  claim right.time <= result <= left.time

  // An entered point doesn't depend on how a browser rounds its logarithms.
  if amps == left.amps { return left.time }
  if amps == right.amps { return right.time }
  share = (F64(amps) / F64(left.amps)).ln() / (F64(right.amps) / F64(left.amps)).ln()
  time = F64(left.time) * (F64(right.time) / F64(left.time)).pow(share)
  time.round().to_int_clamped(right.time, left.time)
}

// Builds a curve from pairs of amperes and milliseconds that are written in the source.
pub fn Curve.through(pairs: [(Amps, TripTime)]) -> Curve {
  Curve { points: pairs.map(((amps, time)) => Point { amps, time }) }
}
