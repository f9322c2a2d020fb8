import json
import ./standard_curves { standard_points }

const feeder = Relay { shape: :very_inverse, pickup: 200, dial: 0.1 }

test "a relay is timed from just above its pickup to 30 times that" {
  expect feeder.time_at(200) is none and feeder.time_at(6001) is none
  expect feeder.time_at(201) == 270_000 and feeder.time_at(250) == 5400
  expect feeder.time_at(2000) == 150 and feeder.time_at(6000) == 47
}

test "each shape has its own formula" {
  expect Relay { ..feeder, shape: :standard_inverse }.time_at(2000) == 297
  expect Relay { ..feeder, shape: :extremely_inverse, dial: 10 }.time_at(2000) == 8081
}

test "a formula's time is kept up to 10,000 s, and no further" {
  expect Relay { ..feeder, shape: :extremely_inverse, dial: 10 }.time_at(201) is none
  slow = Relay { ..feeder, pickup: 2000, dial: 10 }
  expect slow.time_at(2027) == 10_000_000 and slow.time_at(2026) is none
}

test "a relay rounds 5,062.5 ms up, though the point that its shape fills in has that rounded down" {
  expect Relay { ..feeder, pickup: 75, dial: 0.185 }.time_at(112) == 5063
  expect standard_points(:very_inverse, 75, 0.185)[0] == curve.Point { amps: 112, time: 5062 }
}

// Two of the shapes can be worked out exactly, as a fraction of whole numbers.
fn exact_time(relay: Relay, amps: Int) -> Int? {
  (pickup, dial) = (Int(relay.pickup), relay.dial.units)
  (top, bottom) = if relay.shape == :very_inverse {
    (27 * dial * pickup, 2 * (amps - pickup))
  } else {
    (80 * dial * pickup * pickup, amps * amps - pickup * pickup)
  }

  if amps <= pickup or amps > 30 * pickup or top > 10_000_000 * bottom { return none }
  (2 * top + bottom) / (2 * bottom)
}

// These run from below the pickup to above 30 times that.
fn currents_around(pickup: Pickup) -> List<Amps> {
  List.filled_by(30, i => pickup - 1 + i) + List.filled_by(120, i => pickup * (i + 4) / 4)
}

test "any very or extremely inverse time is the nearest millisecond, and a half rounds up" (
  pickup: Pickup,
  dial: Dial,
) {
  relay = Relay { shape: each(Shape.very_inverse, :extremely_inverse), pickup, dial }
  for amps in currents_around(pickup) {
    expect relay.time_at(amps).map(time => Int(time)) == exact_time(relay, amps)
  }
}

test "any standard inverse time is within half a millisecond of the formula" (
  pickup: Pickup,
  dial: Dial,
) {
  relay = Relay { shape: :standard_inverse, pickup, dial }
  for amps in currents_around(pickup).filter(it => pickup < it <= 30 * pickup) {
    exact = F64(dial.units) * 0.14 / (((F64(amps) / F64(pickup)).ln() / 50.0).exp() - 1.0)
    match relay.time_at(amps) {
      some(time) => expect (F64(time) - exact).abs() <= 0.5 + exact * 1e-9
      none => expect exact > 10_000_000.0
    }
  }
}

// This is written out, since a round trip would still pass after people's files had stopped
// opening.
const saved =
  `{"shape":"very_inverse","pickup":200,"dial":0.1,"instantaneous":{"amps":5000,"time":50}}`

test "saved settings are read, unless they're outside their limits" {
  expect json.try_decode<Relay>(saved)
    == Relay { ..feeder, instantaneous: Element { amps: 5000, time: 50 } }
  (good, bad) = each(
    ("very_inverse", "fuse"),
    (":200", ":1"),
    (":200", ":5000"),
    (":0.1", ":10.001"),
    (":5000", ":200"),
    (":50}", ":0}"),
    (":50}", ":1001}"),
  )
  expect json.try_decode<Relay>(saved.replace(good, bad)) is none
}
