// Reads the currents, steps, curves and relay settings that people type or paste, and writes them
// back.
import json { Json }
import ./curve { Curve, Point, TripTime }
import ./relay { Element, InstantTime, Relay, RelayShape }
import ./standard_curves { Dial, Pickup, Shape, Thousandths, standard_curve }
import ./units { Amps, Millis }

pub data Mistake { message: Text }

// This keeps a slip such as "0 to 9999 by 0.001" from freezing the page.
const max_steps = 2001

// A comma is only taken where it groups thousands, so that "1,5" isn't read as 15.
pub fn read_amps(text: Str) -> Amps? {
  // A current that's copied from the page has a no-break space before its unit.
  spaced = text.replace("\u{a0}", " ")
  digits = (spaced.trim().strip_suffix("A") else spaced).trim()
  amps = try digits.replace(",", "").to_int()
  if digits.has(',') and digits != amps.with_commas() { return none }
  Amps.of(amps)
}

// Times and dials are both typed with up to three decimals.
fn read_thousandths(text: Str) -> Thousandths? {
  trimmed = text.trim()
  number: Text = if trimmed.starts_with(".") { "0{trimmed}" } else { trimmed }
  Thousandths.read(number)
}

fn write_thousandths(count: Int) -> Text { "{F64(count) / 1000.0}" }

fn read_seconds(text: Str) -> Millis? { Millis.of((try read_thousandths(text)).units) }

pub fn write_seconds(millis: Int) -> Text { write_thousandths(millis) }

// Reads a list such as "0, 0.1, 0.25", in which an item may be a run such as "0 to 1 by 0.05".
pub fn read_steps(text: Str) -> List<Millis> {
  if text.words().list().any(may_have_decimal_comma) {
    fail Mistake { message: `Use a point for decimals, and a space between steps, as in "0, 0.5".` }
  }

  var steps = Set<Millis>()
  for item in text.split(',') {
    (from, to, stride) = read_run(item)
      else fail Mistake { message: `Write seconds, as in "0, 0.1, 0.25" or "0 to 1 by 0.05".` }
    for step in 0..=(to - from) / stride {
      steps.add(from + step * stride)
      if steps.size > max_steps {
        fail Mistake { message: "A device can have up to {max_steps.with_commas()} steps." }
      }
    }
  }

  steps.keys().sorted()
}

// "0,5" could be half a second, or two steps.
fn may_have_decimal_comma(word: Str) -> Bool {
  not word.has('.') and word.split(',').list().count(part => not part.is_empty()) > 1
}

fn read_run(item: Str) -> (Millis, Millis, Millis)? {
  (from, to, stride): (Millis, Millis, Millis) = match item.words().list() {
    [only] => (try read_seconds(only), try read_seconds(only), 1)
    [first, "to", last, "by", size] =>
      (try read_seconds(first), try read_seconds(last), try read_seconds(size))
    else => return none
  }

  if from <= to and stride > 0 { (from, to, stride) } else { none }
}

pub fn write_steps(steps: [Millis]) -> Text {
  if steps.size > 3 {
    strides = List.filled_by(steps.size - 1, i => Int(steps[i + 1]) - steps[i])
    if strides.all(stride => stride > 0 and stride == strides[0]) {
      (first, last) = (write_seconds(steps[0]), write_seconds(steps[steps.size - 1]))
      return "{first} to {last} by {write_seconds(strides[0])}"
    }
  }

  steps.map(step => write_seconds(step)).join(", ")
}

// Reads a current and a time from each line, in any order of lines.
pub fn read_curve(text: Str) -> Curve {
  var points = List<Point>()
  for index, line in text.lines() {
    if line.is_blank() { continue }
    point = read_point(line) else fail Mistake {
      message: "Line {index + 1} needs whole amperes, a space, and a time from 0.001 to 10000\u{a0}s with up to three decimals.",
    }

    points.push(point)
  }

  if points.size < 2 {
    fail Mistake { message: "A curve needs at least two points." }
  }

  points.sort_by(point => point.amps)
  for i in 1..points.size {
    amps = units.amps_text(points[i].amps)
    if points[i].amps == points[i - 1].amps {
      fail Mistake {
        message: "{amps} is there twice. For a sudden drop, use two currents 1\u{a0}A apart.",
      }
    }

    if points[i].time > points[i - 1].time {
      fail Mistake { message: "The time rises at {amps}, but more current can't take longer." }
    }
  }

  :points(points)
}

fn read_point(line: Str) -> Point? {
  [amps, time] = line.words().list() else return none
  Point {
    amps: try read_amps(amps.strip_suffix(",") else amps),
    time: try TripTime.of(try read_seconds(time)),
  }
}

pub fn write_curve(curve: Curve) -> Text {
  curve.to_points().map(point => "{point.amps}".pad_end(8) + write_seconds(point.time)).join("\n")
}

// Returns the message that's written on a type that refuses 0. Only a reader can get at that.
fn message_on<T: Json + Owned>() -> Text {
  _ = json.decode<T>("0") catch e { return "{e.reason}" }
  panic("the type takes 0")
}

const pickup_message = message_on<Pickup>()
const dial_message = message_on<Dial>()

// `noun` is what a mistake calls the field, where the type's own message says "current".
fn read_pickup(text: Str, noun: Str = "current") -> Pickup {
  if read_amps(text) is some(amps) and Pickup.of(amps) is some(pickup) { return pickup }
  fail Mistake { message: pickup_message.replace("current", noun) }
}

// No dial has thousands, so a comma could only be a decimal mark.
fn read_dial(text: Str, takes_decimal_comma: Bool = false) -> Dial {
  pointed: Text = if takes_decimal_comma { text.replace(",", ".") } else { text }
  if read_thousandths(pointed) is some(number) and Dial.of(number) is some(dial) { return dial }
  fail Mistake { message: dial_message }
}

pub fn write_dial(dial: Dial) -> Text { write_thousandths(dial.units) }

// A relay's settings as they stand in their fields, where any of them may be half typed.
pub data RelayEntry {
  shape: RelayShape,
  pickup: Text,
  dial: Text,
  has_element: Bool,
  element_amps: Text,
  element_time: Text,
}

pub fn read_relay(entry: RelayEntry) -> Relay {
  pickup = read_pickup(entry.pickup, noun: "pickup")
  dial = read_dial(entry.dial, takes_decimal_comma: false)
  if not entry.has_element { return Relay { shape: entry.shape, pickup, dial } }

  amps = read_amps(entry.element_amps) else fail Mistake {
    message: "Enter an instantaneous current in whole amperes, above the pickup and up to 1,000,000\u{a0}A.",
  }

  if amps <= pickup {
    fail Mistake {
      message: "The instantaneous current has to be above the pickup, which is {units.amps_text(pickup)}.",
    }
  }

  time = read_instant_time(entry.element_time)
    else fail Mistake { message: "Enter an instantaneous time from 0.001 to 1\u{a0}s." }
  Relay { shape: entry.shape, pickup, dial, instantaneous: Element { amps, time } }
}

fn read_instant_time(text: Str) -> InstantTime? { InstantTime.of(try read_seconds(text)) }

pub fn write_relay(relay: Relay) -> RelayEntry {
  RelayEntry {
    shape: relay.shape,
    pickup: "{relay.pickup}",
    dial: write_dial(relay.dial),
    has_element: relay.instantaneous is not none,
    element_amps: relay.instantaneous.map(it => "{it.amps}") else "",
    element_time: write_seconds(relay.instantaneous?.time else 50),
  }
}

// The fields that points are filled in from, where any of them may be half typed.
pub data ShapeEntry { shape: Shape, pickup: Text = "100", dial: Text = "0.1" }

pub fn read_shape(entry: ShapeEntry) -> Curve {
  pickup = read_pickup(entry.pickup)
  if entry.shape == :fuse { return standard_curve(:fuse, pickup) }
  standard_curve(entry.shape, pickup, read_dial(entry.dial, takes_decimal_comma: true))
}
