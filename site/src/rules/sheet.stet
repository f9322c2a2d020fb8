// The settings sheet, a CSV file for whoever sets the devices.
import csv
import ./device { Device }
import ./entry { write_dial, write_seconds }
import ./network { Network }

const headings: List<Text> = [
  "Name",
  "Fed from",
  "Type",
  "Shape",
  "Pickup (A)",
  "Time dial",
  "Instantaneous current (A)",
  "Instantaneous time (s)",
  "Delay (s)",
  "Lock",
]

pub fn settings_sheet(network: Network) -> Text {
  // This keeps a spreadsheet from running a name as a formula, or taking it for a date.
  var sheet = csv.Writer.for_people(',', [:words, :words])
  sheet.write_row(headings)
  for at, device in network.devices {
    feeder: Text = network.parent(at).map(parent => network.devices[parent].name) else "the supply"
    sheet.write_row(row_of(device, feeder))
  }

  // Without a byte-order mark, Excel shows letters outside ASCII wrongly.
  "\u{feff}{sheet.take_text()}"
}

fn row_of(device: Device, feeder: Str) -> List<Text> {
  var row: List<Text> = [device.name, feeder, if device.kind is :fuse { "fuse" } else { "breaker" }]
  row.append(match device.curve {
    :points(_) => ["Points", "", "", "", ""]
    :relay(relay) => [
      relay.shape.name.replace("_", " "),
      "{relay.pickup}",
      write_dial(relay.dial),
      relay.instantaneous.map(it => "{it.amps}") else "",
      relay.instantaneous.map(it => write_seconds(it.time)) else "",
    ]
  })

  row.append(match device.kind {
    :fuse => ["", ""]
    :breaker(delay) => [
      write_seconds(delay.chosen),
      if delay.is_locked { "locked" } else { "unlocked" },
    ]
  })

  row
}
