test "a current may be written as the page writes it" {
  expect ["1100", " 1,100 ", "1,100 A"].all(text => read_amps(text) == 1100)
  expect ["", "0", "-5", "1,5", "1.5", "2 kA", "1000001"].all(text => read_amps(text) is none)
}

test "steps are a list, a run or both" {
  expect read_steps("0.4, .1, 0.4") == [100, 400]
  expect read_steps("0 to 0.25 by 0.1, 1") == [0, 100, 200, 1000]
  expect write_steps([0, 50, 100, 150]) == "0 to 0.15 by 0.05"
}

test "steps that make no sense are refused" {
  text =
    each("", "fast", "-1", "0,1 0,2", "1 to 0 by 1", "0 to 1 by 0", "0 to 9999 by 0.001", "0.0005")
  expect read_steps(text) fails Mistake { .. }
}

test "a decimal comma isn't taken for two steps" {
  expect read_steps(each("0,5", "0,1, 0,2, 0,3", "0 to 3 by 1,5")) fails Mistake { .. }
  expect read_steps("0,0.1,0.25") == [0, 100, 250]
}

test "steps read back as they're written" (first: Millis, others: List<Millis>) {
  steps = Set.of([first] + others).keys().sorted()
  expect read_steps(write_steps(steps)) == steps
}

test "steps with decimal commas are never read as other steps" (
  first: Millis,
  others: List<Millis>,
) {
  steps = Set.of([first] + others).keys().sorted()
  typed = write_steps(steps).replace(", ", each(", ", ",")).replace(".", ",")
  found = read_steps(typed) catch _ { return }
  expect found == steps
}

test "a curve can be pasted from a spreadsheet, in either order" {
  expect read_curve("2,000\t0.1\r\n\r\n100, 12\r\n") == Curve.through([(100, 12_000), (2000, 100)])
}

test "a curve that's short, doubled, rising or garbled is refused" {
  text = each("", "100 1", "100 1\n100 0.5", "100 1\n200 2", "100 1\n200", "100 1\n200 0")
  expect read_curve(text) fails Mistake { .. }
}

test "a curve reads back as it's written" (points: curve.Points) {
  expect read_curve(write_curve(:points(points))) == :points(points)
}

test "a current that's copied from the page is read back" (amps: Amps) {
  expect read_amps(units.amps_text(amps)) == amps
}

test "a relay's settings read back as they're written" (relay: Relay) {
  expect read_relay(write_relay(relay)) == relay
}

const typed_relay = RelayEntry {
  shape: :very_inverse,
  pickup: "2,000",
  dial: ".1",
  has_element: true,
  element_amps: "2001",
  element_time: "1",
}

test "a relay's settings are refused outside their limits" {
  expect read_relay(typed_relay).instantaneous == Element { amps: 2001, time: 1000 }
  entry = each(
    RelayEntry { ..typed_relay, pickup: "1" },
    RelayEntry { ..typed_relay, pickup: "20001", has_element: false },
    RelayEntry { ..typed_relay, pickup: "2001" },
    RelayEntry { ..typed_relay, dial: "0.009" },
    RelayEntry { ..typed_relay, dial: "10.001" },
    RelayEntry { ..typed_relay, dial: "0,2" },
    RelayEntry { ..typed_relay, element_amps: "" },
    RelayEntry { ..typed_relay, element_time: "0" },
    RelayEntry { ..typed_relay, element_time: "1.001" },
  )
  expect read_relay(entry) fails Mistake { .. }
}

test "a shape is read from its fields, and a fuse's hidden dial is left alone" {
  entry = ShapeEntry { shape: :very_inverse, pickup: "1,200", dial: each("0.2", "0,2") }
  expect read_shape(entry) == standard_curve(:very_inverse, 1200, 0.2)
  expect read_shape(ShapeEntry { ..entry, dial: "11" }) fails Mistake { .. }
  expect read_shape(ShapeEntry { shape: :fuse, dial: "11" }) == standard_curve(:fuse, 100)
}

test "a pickup or a dial that can't be used is told its range" {
  bad = each("", "0", "20001", "slow")
  (relay, shape) = (typed_relay, ShapeEntry { shape: :very_inverse })
  expect read_relay(RelayEntry { ..relay, pickup: bad }) fails Mistake {
    message: "Enter a pickup from 2 to 20,000\u{a0}A.",
  }

  expect read_shape(ShapeEntry { ..shape, pickup: bad }) fails Mistake {
    message: "Enter a current from 2 to 20,000\u{a0}A.",
  }

  expect read_relay(RelayEntry { ..relay, dial: bad }) fails Mistake {
    message: "Enter a time dial from 0.01 to 10.",
  }

  expect read_shape(ShapeEntry { ..shape, dial: bad }) fails Mistake {
    message: "Enter a time dial from 0.01 to 10.",
  }
}
