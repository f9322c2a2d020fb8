// A breaker or a fuse, with the section of line that runs from it to the next devices.
import json { Json }
import ./curve { Curve }
import ./units { Amps, Customers, Millis }

// How long a breaker waits on top of its curve. It can only be set to one of its steps.
pub data Delay is Json { steps: List<Millis>, chosen: Millis, is_locked: Bool = false }
  where steps.has(chosen)

pub type Kind = fuse | breaker(Delay)
pub Kind is Json { tag = :member("type") }

pub type FaultCurrents = List<Amps> where Set.of(it).size == it.size, "has a current twice"

pub data Device is Json {
  key id: Int,
  name: Text,
  kind: Kind,
  curve: Curve,
  customers: Customers = 0,
  faults: FaultCurrents = [],
}

pub fn Device.delay(self) -> Millis {
  match @kind {
    :fuse => 0
    :breaker(delay) => delay.chosen
  }
}

pub fn Device.is_locked(self) -> Bool {
  claim result == (@kind is :breaker(Delay { is_locked: true, .. }))

  @kind is :breaker(delay) and delay.is_locked
}

// What a lock protects: the curve, the type, the steps and the delay.
pub spec fn has_same_settings(a: Device, b: Device) -> Bool {
  a.curve == b.curve and match a.kind {
    :fuse => b.kind is :fuse
    :breaker(delay) =>
      b.kind is :breaker(other) and other.steps == delay.steps and other.chosen == delay.chosen
  }
}

// Taking a lock off isn't an edit like the others. Only editing.set_lock does that.
pub fn Device.may_become(self, edited: Device) -> Bool {
  claim result == (not @is_locked() or (edited.is_locked() and has_same_settings(self, edited)))

  not @is_locked() or (edited.curve == @curve and edited.kind == @kind)
}

// The delays that a proposal may give this device.
pub fn Device.choices(self) -> List<Millis> {
  claim result.has(@delay())

  match @kind {
    :breaker(delay) if not delay.is_locked => delay.steps
    else => [@delay()]
  }
}

pub fn Device.with_delay(self, chosen: Millis) -> Device {
  require @choices().has(chosen)
  claim result.delay() == chosen

  :breaker(delay) = @kind else return self
  Device { ..self, kind: :breaker(Delay { ..delay, chosen }) }
}

// Returns none if the current is beyond the device's curve.
pub fn Device.trip_time(self, amps: Amps) -> Int? {
  claim (result is none) == (@curve.time_at(amps) is none)
  claim if @curve.time_at(amps) is some(on_curve) {
    result is some(time) and match @kind {
      :fuse => time == on_curve
      :breaker(delay) => time == on_curve + delay.chosen
    }
  }

  Int(try @curve.time_at(amps)) + @delay()
}

// Returns the delay with other steps, set to the one nearest its old setting.
pub fn Delay.with_steps(self, steps: [Millis]) -> Delay {
  require not steps.is_empty()
  claim result.steps == steps and result.is_locked == @is_locked
  claim every step in steps { (result.chosen - @chosen).abs() <= (step - @chosen).abs() }

  chosen = steps.min_by(step => (step - @chosen).abs()) else panic("there's at least one step")
  Delay { ..self, steps, chosen }
}
