// Currents are whole amperes and times are whole milliseconds, so that a gap is compared with its
// margin exactly. The limits are far outside any real network.

pub type Amps = Int where 1 <= it <= 1_000_000, "Enter a current from 1 to 1,000,000\u{a0}A."
pub type Millis = Int where 0 <= it <= 10_000_000, "Enter a time from 0 to 10,000\u{a0}s."
pub type Customers = Int where 0 <= it <= 100_000_000, "Enter from 0 to 100,000,000\u{a0}customers."

// People read and type times in seconds.
pub type Seconds = Decimal(3)

// U+00A0 is a no-break space, which keeps a number on the same line as its unit.
pub fn amps_text(amps: Int) -> Text { "{amps.with_commas()}\u{a0}A" }

// Writes two decimals, and a third only where it's needed.
pub fn seconds_number(millis: Int) -> Text {
  text = "{Seconds.units(millis)}"
  text.strip_suffix("0") else text
}

pub fn seconds_text(millis: Int) -> Text { "{seconds_number(millis).replace("-", "−")}\u{a0}s" }

pub fn customers_text(count: Int) -> Text {
  if count == 1 { "1\u{a0}customer" } else { "{count.with_commas()}\u{a0}customers" }
}

expect amps_text(12_500) == "12,500\u{a0}A"

expect [0, 300, 1025, -40].map(seconds_text)
  == ["0.00\u{a0}s", "0.30\u{a0}s", "1.025\u{a0}s", "−0.04\u{a0}s"]

expect [0, 1, 1200].map(customers_text)
  == ["0\u{a0}customers", "1\u{a0}customer", "1,200\u{a0}customers"]
