// Works out a time-current chart, which is logarithmic along both sides.
import ../rules/device { Device }
import ../rules/units { Amps }

pub const width = 460.0
pub const height = 320.0
pub const left = 46.0
pub const right = 446.0
pub const top = 22.0
pub const bottom = 294.0

// A value, and how far along its side of the drawing it falls.
pub data Tick { key value: Int, at: F64, is_labeled: Bool }

pub type Scale { low: Int, high: Int, from: F64, to: F64 } where 1 <= low < high

// The scale's ends are the nearest of 1, 2, 5, 10, 20 and so on that leave room for the values.
fn Scale.around(values: [Int], from: F64, to: F64) -> Scale {
  (least, most) = (values.min() else 1, values.max() else 1)
  ends = List.filled_by(27, i => [1, 2, 5][i % 3] * 10.pow(i / 3))
  low = ends.last_where(it => it <= least) else panic("currents and times are at least 1")
  high = ends.first_where(it => it > most) else panic("currents and times have limits")
  Scale { low, high, from, to }
}

pub fn Scale.place(self, value: Int) -> F64 {
  share = (F64(value) / F64(@low)).ln() / (F64(@high) / F64(@low)).ln()
  (@from + share * (@to - @from)).round_to(1)
}

// Each power of ten has a label, and so do the twos and fives if there's room.
pub fn Scale.ticks(self) -> List<Tick> {
  var ticks = List<Tick>()
  for power in 0..9 {
    for digit in 1..=9 {
      value = digit * 10.pow(power)
      is_labeled = digit == 1 or (digit is 2 | 5 and @high <= @low * 250)
      if @low <= value <= @high { ticks.push(Tick { value, at: @place(value), is_labeled }) }
    }
  }

  ticks
}

pub data Chart { amps: Scale, time: Scale }

pub fn Chart.new(devices: [Device]) -> Chart {
  currents = devices.flat_map(device => device.curve.to_points().map(it => Int(it.amps)))
  times =
    devices.flat_map(device => device.curve.to_points().map(it => Int(it.time) + device.delay()))
  Chart { amps: Scale.around(currents, left, right), time: Scale.around(times, bottom, top) }
}

pub fn Chart.shows(self, amps: Amps) -> Bool { @amps.low <= amps <= @amps.high }

pub fn Chart.spot(self, device: Device, amps: Amps) -> (F64, F64)? {
  (@amps.place(amps), @time.place(try device.trip_time(amps)))
}

// A delay bends the line between two entered points, so it's drawn in several pieces.
pub fn Chart.line(self, device: Device) -> List<(F64, F64)> {
  pieces = 6
  points = device.curve.to_points()
  var currents: List<Amps> = [points[0].amps]
  for i in 1..points.size {
    (from, to) = (points[i - 1].amps, points[i].amps)
    for piece in 1..=pieces {
      amps = F64(from) * (F64(to) / F64(from)).pow(F64(piece) / F64(pieces))
      currents.push(amps.round().to_int_clamped(from, to))
    }
  }

  currents.filter_map(amps => @spot(device, amps))
}

test "each tenfold step takes the same room" {
  scale = Scale.around([100, 9000], 0.0, 200.0)
  expect [100, 1000, 10_000].map(value => scale.place(value)) == [0.0, 100.0, 200.0]
  expect scale.ticks().filter(it => it.is_labeled).map(it => it.value)
    == [100, 200, 500, 1000, 2000, 5000, 10_000]
}

test "any device's line stays inside the frame" (device: Device) {
  for (x, y) in Chart([device]).line(device) { expect left <= x <= right and top <= y <= bottom }
}
