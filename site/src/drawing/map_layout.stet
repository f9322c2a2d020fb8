// Places the devices of a one-line diagram, in which power flows from left to right.
import ../rules/device { Device }
import ../rules/network { Network }
import ../rules/units { amps_text }

// Returns each device's row. A first branch carries straight on, and any other starts a new row.
pub fn rows(depths: [Size]) -> List<Int> {
  var found = List<Int>(), row = 0
  for at, depth in depths {
    if at > 0 and depth <= depths[at - 1] { row += 1 }
    found.push(row)
  }

  found
}

// Returns about how many pixels the diagram needs to go across, with a column for each depth.
pub fn width_across(network: Network) -> Int {
  var columns = List<Int>()
  for at, depth in network.depths {
    if depth == columns.size { columns.push(0) }
    columns[depth] = max(columns[depth], section_width(network.devices[at]))
  }

  columns.sum()
}

// These follow the sizes in map.css. Measuring instead would move every page test to Chromium.
fn section_width(device: Device) -> Int {
  var name = 0
  for letter in device.name.chars {
    name += if letter is 'a'..='z' | ' ' { 8 } else { 12 }
  }

  houses = 16 * house_count(device.customers) + 8 * device.customers.with_commas().size
  faults = device.faults.sum(amps => 32 + 7 * amps_text(amps).char_count())
  max(36 + min(name, 176) + houses, 52 + faults)
}

pub table house_count(customers: Int) -> Int {
  0         => 0
  1..=9     => 1
  10..=49   => 2
  50..=199  => 3
  200..=499 => 4
  else      => 5
}

expect rows([0, 1, 2, 2, 1, 2, 0]) == [0, 0, 0, 1, 2, 2, 3]
