// A breaker or a fuse, with the section of line that runs from it to the next devices.
import json { Json }
import ./curve { Curve }
import ./relay { Element }
import ./units { Amps, Customers, Millis }

// How long a breaker waits on top of its curve. It can only be set to one of its steps.
pub data Delay is Json { steps: List<Millis>, chosen: Millis, is_locked: Bool = false }
  where steps.has(chosen)

pub type Kind = fuse | breaker(Delay)
pub Kind is Json { tag = :member("type") }

pub type FaultCurrents = List<Amps> where Set.of(it).size == it.size, "has a current twice"

pub data Device is Json {
  key id: Int,
  name: Text,
  kind: Kind,
  curve: Curve,
  customers: Customers = 0,
  faults: FaultCurrents = [],
} where kind is :breaker(_) or curve is :points(_), "is a fuse, which can't have relay settings"

pub fn Device.delay(self) -> Millis {
  match @kind {
    :fuse => 0
    :breaker(delay) => delay.chosen
  }
}

pub fn Device.is_locked(self) -> Bool {
  claim result == (@kind is :breaker(Delay { is_locked: true, .. }))

  @kind is :breaker(delay) and delay.is_locked
}

// What a lock protects: the curve, the type, the steps and the delay.
pub spec fn has_same_settings(a: Device, b: Device) -> Bool {
  a.curve == b.curve and match a.kind {
    :fuse => b.kind is :fuse
    :breaker(delay) =>
      b.kind is :breaker(other) and other.steps == delay.steps and other.chosen == delay.chosen
  }
}

// Taking a lock off isn't an edit like the others. Only editing.set_lock does that.
pub fn Device.may_become(self, edited: Device) -> Bool {
  claim result == (not @is_locked() or (edited.is_locked() and has_same_settings(self, edited)))

  not @is_locked() or (edited.curve == @curve and edited.kind == @kind)
}

// The delays that a proposal may give this device.
pub fn Device.choices(self) -> List<Millis> {
  claim result.has(@delay())

  match @kind {
    :breaker(delay) if not delay.is_locked => delay.steps
    else => [@delay()]
  }
}

pub fn Device.with_delay(self, chosen: Millis) -> Device {
  require @choices().has(chosen)
  claim result.delay() == chosen

  :breaker(delay) = @kind else return self
  Device { ..self, kind: :breaker(Delay { ..delay, chosen }) }
}

// Returns none if the current is below the device's pickup, or beyond its curve.
pub fn Device.trip_time(self, amps: Amps) -> Int? {
  claim (result is none) == (@curve.is_below_pickup(amps) or @curve.is_beyond(amps))
  claim if @curve.time_at(amps) is some(on_curve) {
    result is some(time) and match @kind {
      :fuse => time == on_curve
      :breaker(delay) => time == match reached_element(@curve, amps) {
        some(element) => min(Int(element.time), on_curve + delay.chosen)
        none => on_curve + delay.chosen
      }
    }
  }

  // The harm: no element makes a relay open at or below its pickup, or gives it a time where its
  // curve has none.
  claim if @curve is :relay(relay) and (amps <= relay.pickup or relay.is_beyond(amps)) {
    result is none
  }

  @time_with(@delay(), amps)
}

// The time that it would have with this delay.
pub fn Device.time_with(self, delay: Millis, amps: Amps) -> Int? {
  (try @curve.timing_at(amps)).with_delay(delay)
}

spec fn reached_element(curve: Curve, amps: Amps) -> Element? {
  :relay(relay) = curve else return none
  element = try relay.instantaneous
  if amps >= element.amps { element } else { none }
}

// Whether its time at this current is its instantaneous element's.
pub fn Device.is_instant(self, amps: Amps) -> Bool {
  claim result
    == (reached_element(@curve, amps) is some(element) and @trip_time(amps) == Int(element.time))

  @curve.timing_at(amps)?.instant is some(instant) and @trip_time(amps) == Int(instant)
}

// A fuse can't be a relay, so it's left with the points of the relay's shape.
pub fn Device.with_kind(take self, kind: Kind) -> Device {
  Device { ..self, kind, curve: if kind is :fuse { :points(@curve.to_points()) } else { @curve } }
}

// Returns the delay with other steps, set to the one nearest its old setting.
pub fn Delay.with_steps(self, steps: [Millis]) -> Delay {
  require not steps.is_empty()
  claim result.steps == steps and result.is_locked == @is_locked
  claim every step in steps { (result.chosen - @chosen).abs() <= (step - @chosen).abs() }

  chosen = steps.min_by(step => (step - @chosen).abs()) else panic("there's at least one step")
  Delay { ..self, steps, chosen }
}
