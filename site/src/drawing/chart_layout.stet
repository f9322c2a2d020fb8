// Works out a time-current chart, which is logarithmic along both sides.
import ../rules/curve { Points }
import ../rules/device { Device }
import ../rules/new_devices { usual_breaker }
import ../rules/relay { Relay }
import ../rules/units { Amps }

pub const width = 460.0
pub const height = 320.0
pub const left = 46.0
pub const right = 446.0
pub const top = 22.0
pub const bottom = 294.0

// A value, and how far along its side of the drawing it falls.
pub data Tick { key value: Int, at: F64, is_labeled: Bool }

pub type Scale { low: Int, high: Int, from: F64, to: F64 } where 1 <= low < high

// The scale's ends are the nearest of 1, 2, 5, 10, 20 and so on that leave room for the values.
fn Scale.around(values: [Int], from: F64, to: F64) -> Scale {
  (least, most) = (values.min() else 1, values.max() else 1)
  ends = List.filled_by(27, i => [1, 2, 5][i % 3] * 10.pow(i / 3))
  low = ends.last_where(it => it <= least) else panic("currents and times are at least 1")
  high = ends.first_where(it => it > most) else panic("currents and times have limits")
  Scale { low, high, from, to }
}

pub fn Scale.place(self, value: Int) -> F64 {
  share = (F64(value) / F64(@low)).ln() / (F64(@high) / F64(@low)).ln()
  (@from + share * (@to - @from)).round_to(1)
}

// Each power of ten has a label, and so do the twos and fives if there's room.
pub fn Scale.ticks(self) -> List<Tick> {
  var ticks = List<Tick>()
  for power in 0..9 {
    for digit in 1..=9 {
      value = digit * 10.pow(power)
      is_labeled = digit == 1 or (digit is 2 | 5 and @high <= @low * 250)
      if @low <= value <= @high { ticks.push(Tick { value, at: @place(value), is_labeled }) }
    }
  }

  ticks
}

pub data Chart { amps: Scale, time: Scale }

// A fault that's below a relay's pickup is given room too, to show how far short it falls.
pub fn Chart.new(devices: [Device], faults: [Amps]) -> Chart {
  var currents = List<Int>(), times = List<Int>()
  for device in devices {
    for amps in currents_along(device, faults) {
      currents.push(amps)
      times.push(device.trip_time(amps) else panic("a line only goes where there's a time"))
    }

    for amps in faults {
      if device.curve.is_below_pickup(amps) { currents.push(amps) }
    }
  }

  Chart { amps: Scale.around(currents, left, right), time: Scale.around(times, bottom, top) }
}

pub fn Chart.shows(self, amps: Amps) -> Bool { @amps.low <= amps <= @amps.high }

pub fn Chart.spot(self, device: Device, amps: Amps) -> (F64, F64)? {
  (@amps.place(amps), @time.place(try device.trip_time(amps)))
}

pub fn Chart.line(self, device: Device, faults: [Amps]) -> List<(F64, F64)> {
  currents_along(device, faults).filter_map(amps => @spot(device, amps))
}

// Returns the currents that a device's line is drawn through, from left to right.
fn currents_along(device: Device, faults: [Amps]) -> List<Amps> {
  match device.curve {
    :points(points) => currents_between(points)
    :relay(relay) => relay_currents(relay, faults)
  }
}

// A delay bends the line between two entered points, so it's drawn in several pieces.
fn currents_between(points: Points) -> List<Amps> {
  var currents: List<Amps> = [points[0].amps]
  for i in 1..points.size {
    currents.append(spread(points[i - 1].amps, points[i].amps, 6))
  }

  currents
}

// A relay's time soars near its pickup, so its line starts a tenth above that, unless a fault or
// its instantaneous element is nearer. An element makes a drop between two currents that are 1 A
// apart.
fn relay_currents(relay: Relay, faults: [Amps]) -> List<Amps> {
  var marks: List<Amps> = faults + [relay.pickup + relay.pickup.ceil_div(10)]
  if relay.instantaneous is some(element) { marks.extend([element.amps - 1, element.amps]) }
  marks.retain(amps => relay.time_at(amps) is not none)
  first = marks.min() else panic("every relay has a time at a tenth above its pickup")

  // The pieces are spread by how far they are above the pickup, so they're closest where it bends.
  excesses = spread(first - relay.pickup, relay.most_amps() - relay.pickup, 48)
  marks.append(excesses.map(excess => excess + relay.pickup))
  marks.sorted()
}

// Returns where each piece ends, if the pieces take the same room on a logarithmic scale.
fn spread(from: Amps, to: Amps, pieces: Size) -> List<Amps> {
  List.filled_by(pieces, i => {
    amps = F64(from) * (F64(to) / F64(from)).pow(F64(i + 1) / F64(pieces))
    amps.round().to_int_clamped(from, to)
  })
}

test "each tenfold step takes the same room" {
  scale = Scale.around([100, 9000], 0.0, 200.0)
  expect [100, 1000, 10_000].map(value => scale.place(value)) == [0.0, 100.0, 200.0]
  expect scale.ticks().filter(it => it.is_labeled).map(it => it.value)
    == [100, 200, 500, 1000, 2000, 5000, 10_000]
}

test "any device's line stays inside the frame" (device: Device, faults: List<Amps>) {
  for (x, y) in Chart([device], faults).line(device, faults) {
    expect left <= x <= right and top <= y <= bottom
  }
}

test "any relay's line passes through each fault that it times, and never rises" (relay: Relay) {
  device = Device { id: 1, name: "Relay", kind: usual_breaker(), curve: :relay(relay) }
  faults: List<Amps> = [relay.pickup, relay.pickup + 1, relay.pickup * 7, relay.most_amps()]
  chart = Chart([device], faults)
  line = chart.line(device, faults)
  expect faults.all(amps => chart.shows(amps))
  expect faults.filter_map(amps => chart.spot(device, amps)).all(spot => line.has(spot))
  for i in 1..line.size {
    expect line[i - 1].0 <= line[i].0 and top <= line[i - 1].1 <= line[i].1
  }
}
