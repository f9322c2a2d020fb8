// Curves to start from, for someone who has no data sheet at hand.
import json { Json }
import ./curve { Curve, Point, Points }

// The inverse shapes are those of IEC 60255: t = dial × k / ((I / pickup)^power − 1). The fuse is a
// teaching curve of the same form, and matches no maker's link.
pub table Shape     | label: Str              | k: F64 | power: F64 {
  standard_inverse  | "IEC standard inverse"  | 0.14   | 0.02
  very_inverse      | "IEC very inverse"      | 13.5   | 1.0
  extremely_inverse | "IEC extremely inverse" | 80.0   | 2.0
  fuse              | "Typical fuse"          | 400.0  | 2.0
}

pub Shape is Json

pub type Pickup = Int where 2 <= it <= 20_000, "Enter a current from 2 to 20,000\u{a0}A."
pub type Thousandths = Decimal(3)
pub type Dial = Thousandths where 0.01 <= it <= 10, "Enter a time dial from 0.01 to 10."

// Where the points go, in tenths of the pickup current.
const relay_tenths: List<Int> = [15, 20, 30, 50, 70, 100, 150, 200, 300]
const fuse_tenths: List<Int> = [20, 30, 50, 100, 200, 300, 500]

pub fn standard_curve(shape: Shape, pickup: Pickup, dial: Dial = 0.1) -> Curve {
  :points(standard_points(shape, pickup, dial))
}

pub fn standard_points(shape: Shape, pickup: Pickup, dial: Dial) -> Points {
  multiples = if shape == :fuse { fuse_tenths } else { relay_tenths }
  multiples.map(tenths => {
    amps = pickup * tenths / 10
    time = point_formula(shape, pickup, dial, amps)
    Point { amps, time: time.round().to_int_clamped(1, 10_000_000) }
  })
}

// The dial's units are thousandths, so this comes out in milliseconds.
//
// On paper it's Relay.formula. But this divides twice, so an exact half millisecond can come out a
// hair short and round down, where the relay's rounds up. Using either for both would change some
// points or some races by a millisecond.
fn point_formula(shape: Shape, pickup: Pickup, dial: Dial, amps: Int) -> F64 {
  F64(dial.units) * shape.k / ((F64(amps) / F64(pickup)).pow(shape.power) - 1.0)
}

test "at ten times pickup and a dial of 1, the shapes give their published times" {
  expect standard_curve(:standard_inverse, 100, 1).time_at(1000) == 2971
  expect standard_curve(:very_inverse, 100, 1).time_at(1000) == 1500
  expect standard_curve(:extremely_inverse, 100, 1).time_at(1000) == 808
}

test "any settings give a curve that begins above the pickup" (
  shape: Shape,
  pickup: Pickup,
  dial: Dial,
) {
  expect standard_points(shape, pickup, dial)[0].amps > pickup
}

test "an odd pickup's first point has the time for its own current" {
  expect standard_curve(:very_inverse, 75, 1).time_at(112) == 27_365
}

test "with any settings, each point's time gives back its own current" (
  shape: Shape,
  pickup: Pickup,
  dial: Dial,
) {
  for point in standard_points(shape, pickup, dial) {
    // The formula is solved for the current, just over half a millisecond to each side.
    bounds = [0.501, -0.501].map(slack => {
      F64(pickup)
        * (F64(dial.units) * shape.k / (F64(point.time) + slack) + 1.0).pow(1.0 / shape.power)
    })

    expect bounds[0] <= F64(point.amps) <= bounds[1]
  }
}
