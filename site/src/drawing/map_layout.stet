// Places the devices of a one-line diagram, in which power flows from left to right.

// Returns each device's row. A first branch carries straight on, and any other starts a new row.
pub fn rows(depths: [Size]) -> List<Int> {
  var found = List<Int>(), row = 0
  for at, depth in depths {
    if at > 0 and depth <= depths[at - 1] { row += 1 }
    found.push(row)
  }

  found
}

pub table house_count(customers: Int) -> Int {
  0         => 0
  1..=9     => 1
  10..=49   => 2
  50..=199  => 3
  200..=499 => 4
  else      => 5
}

expect rows([0, 1, 2, 2, 1, 2, 0]) == [0, 0, 0, 1, 2, 2, 3]
