// A trip curve says how long a device takes to open at each current.
import json { Json }
import ./relay { InstantTime, Relay }
import ./standard_curves { standard_points }
import ./units { Amps, Millis }

// Zero has no place on a logarithmic scale.
pub type TripTime = Millis where it >= 1

pub data Point is Json { amps: Amps, time: TripTime }

// More current never makes a device slower.
pub fn is_in_order(points: [Point]) -> Bool {
  claim result == every i in 1..points.size {
    points[i - 1].amps < points[i].amps and points[i - 1].time >= points[i].time
  }

  for i in 1..points.size {
    if points[i - 1].amps >= points[i].amps or points[i - 1].time < points[i].time { return false }
  }

  true
}

// What holds of neighbors holds of any two points.
proof fn order_carries_on(points: [Point]) {
  require is_in_order(points)
  claim every later in 0..points.size {
    every earlier in 0..later {
      points[earlier].amps < points[later].amps and points[earlier].time >= points[later].time
    }
  }

  if points.size > 1 { order_carries_on(points[..points.size - 1]) }
}

pub type Points = List<Point> where it.size >= 2 and is_in_order(it)

pub type Curve = points(Points) | relay(Relay)

// A curve is saved with one of these two fields. Studies from before there were relays have the
// first.
pub data SavedCurve is Json { points: List<Point>? = none, relay: Relay? = none }

pub Curve is StandIn {
  fn stand_in(self) -> SavedCurve {
    match self {
      :points(points) => SavedCurve { points }
      :relay(relay) => SavedCurve { relay }
    }
  }

  rejection = "must have either a relay, or two or more points that never rise"

  fn from_stand_in(take saved: SavedCurve) -> Curve? {
    match (saved.points, saved.relay) {
      (some(points), none) => Curve.points(try Points.of(points))
      (none, some(relay)) => Curve.relay(relay)
      else => none
    }
  }
}

// A relay gives the points that its shape would fill in, which leave out any instantaneous element.
pub fn Curve.to_points(self) -> Points {
  match self {
    :points(points) => points
    :relay(relay) => standard_points(relay.shape, relay.pickup, relay.dial)
  }
}

// Only a relay is known not to see a current. Points say nothing of what's below their first.
pub fn Curve.is_below_pickup(self, amps: Amps) -> Bool {
  claim result == (self is :relay(relay) and amps <= relay.pickup)

  self is :relay(relay) and amps <= relay.pickup
}

pub fn Curve.is_beyond(self, amps: Amps) -> Bool {
  claim result == match self {
    :points(points) => amps < points[0].amps or amps > points[points.size - 1].amps
    :relay(relay) => relay.is_beyond(amps)
  }

  @time_at(amps) is none and not @is_below_pickup(amps)
}

// Returns none for a current that's below pickup or beyond the curve.
pub fn Curve.time_at(self, amps: Amps) -> TripTime? {
  // These carry the claims about points and relays through to a device's time.
  claim if self is :points(points) { result == time_along(points, amps) }
  claim if self is :relay(relay) { result == relay.time_at(amps) }

  match self {
    :points(points) => time_along(points, amps)
    :relay(relay) => relay.time_at(amps)
  }
}

// How soon a device opens at one current. A delay adds to `on_curve`, and not to `instant`.
pub data Timing { on_curve: TripTime, instant: InstantTime? = none }

pub fn Timing.with_delay(self, delay: Millis) -> Int {
  time = Int(@on_curve) + delay
  if @instant is some(instant) and instant < time { instant } else { time }
}

pub fn Curve.timing_at(self, amps: Amps) -> Timing? {
  on_curve = try @time_at(amps)
  if self is :relay(relay) and relay.instantaneous is some(element) and amps >= element.amps {
    return Timing { on_curve, instant: element.time }
  }

  Timing { on_curve }
}

// Returns none for a current beyond either end, since a curve is never extended by guessing.
fn time_along(points: Points, amps: Amps) -> TripTime? {
  claim (result is none) == (amps < points[0].amps or amps > points[points.size - 1].amps)
  claim every point in points {
    if amps == point.amps { result == point.time }
  }

  claim every i in 1..points.size {
    if points[i - 1].amps < amps < points[i].amps {
      result == time_between(points[i - 1], points[i], amps)
    }
  }

  // The harm: a reading never contradicts an entered point, by being slower at more current or
  // faster at less.
  claim if result is some(time) {
    every point in points {
      if point.amps <= amps { time <= point.time } else { time >= point.time }
    }
  }

  proof order_carries_on(points)
  if amps < points[0].amps { return none }
  for i in 1..points.size {
    if amps <= points[i].amps { return time_between(points[i - 1], points[i], amps) }
  }

  none
}

// Follows the straight line that joins two points on log-log paper, to the nearest millisecond.
fn time_between(left: Point, right: Point, amps: Amps) -> TripTime {
  proved require left.amps <= amps <= right.amps and left.amps < right.amps
  proved require right.time <= left.time
  claim right.time <= result <= left.time

  // An entered point doesn't depend on how a browser rounds its logarithms.
  if amps == left.amps { return left.time }
  if amps == right.amps { return right.time }
  share = (F64(amps) / F64(left.amps)).ln() / (F64(right.amps) / F64(left.amps)).ln()
  time = F64(left.time) * (F64(right.time) / F64(left.time)).pow(share)
  time.round().to_int_clamped(right.time, left.time)
}

// Builds a curve from pairs of amperes and milliseconds that are written in the source.
pub fn Curve.through(pairs: [(Amps, TripTime)]) -> Curve {
  :points(pairs.map(((amps, time)) => Point { amps, time }))
}
