// A relay works out its time from its settings, where another device has entered points.
import json { Json }
import ./curve { TripTime }
import ./standard_curves { Dial, Pickup, Shape }
import ./units { Amps, amps_text, seconds_text }

pub type RelayShape = Shape where it != :fuse, "must be one of the three IEC shapes"
pub type InstantTime = Int where 1 <= it <= 1000, "must be from 1 to 1000 milliseconds"

// An instantaneous element opens the breaker in `time`, at `amps` or more, whatever its delay.
pub data Element is Json { amps: Amps, time: InstantTime }

pub fn Element.setting_text(self) -> Text { "{seconds_text(@time)} from {amps_text(@amps)}" }

pub data Relay is Json {
  shape: RelayShape,
  pickup: Pickup,
  dial: Dial,
  instantaneous: Element? = none,
}
  where instantaneous is none or (instantaneous is some(element) and element.amps > pickup),
    "must have its instantaneous current above its pickup"

pub fn Relay.most_amps(self) -> Amps { 30 * @pickup }

// This is dial × k / ((I / pickup)^power − 1), in milliseconds. It's rearranged to divide only
// once, so that a time of exactly half a millisecond isn't nudged to the wrong side before it's
// rounded. Filled-in points can round that half down: see `point_formula` in standard_curves.stet.
pub fn Relay.formula(self, amps: Amps) -> F64 {
  (base, current) = (F64(@pickup).pow(@shape.power), F64(amps).pow(@shape.power))
  F64(@dial.units) * @shape.k * base / (current - base)
}

pub spec fn Relay.is_beyond(self, amps: Amps) -> Bool {
  amps > 30 * @pickup or (amps > @pickup and @formula(amps) > 10_000_000.0)
}

// Returns none if the relay doesn't see the current, or that's beyond its curve.
pub fn Relay.time_at(self, amps: Amps) -> TripTime? {
  claim (result is none) == (amps <= @pickup or @is_beyond(amps))

  if amps <= @pickup or amps > @most_amps() { return none }
  time = @formula(amps)
  if time > 10_000_000.0 { return none }
  time.round().to_int_clamped(1, 10_000_000)
}
