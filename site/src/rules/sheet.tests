import ./helpers { breaker, fuse, relay_breaker }
import ./relay { Element }

test "each device has a row, in which what doesn't apply is empty" {
  network = Network([
    (0, breaker(0, 800, is_locked: true)),
    (1, relay_breaker(1, 1200, 300, Element { amps: 12_000, time: 45 })),
    (2, fuse(2, 100)),
    (1, relay_breaker(3, 200)),
  ])
  expect settings_sheet(network).lines()[1..] == [
    "B0,the supply,breaker,Points,,,,,0.8,locked",
    "B1,B0,breaker,very inverse,1200,0.1,12000,0.045,0.3,unlocked",
    "F2,B1,fuse,Points,,,,,,",
    "B3,B0,breaker,very inverse,200,0.1,,,0,unlocked",
  ]
}

test "a blank study's sheet has just the headings" {
  expect settings_sheet(Network([]))
    == "\u{feff}Name,Fed from,Type,Shape,Pickup (A),Time dial,Instantaneous current (A),"
      + "Instantaneous time (s),Delay (s),Lock\r\n"
}

fn rows_under(name: Str) -> List<List<Text>> {
  csv.rows(settings_sheet(Network([(0, Device { ..fuse(0, 10), name }), (1, fuse(1, 10))])), ',')
}

test "any name stays in one cell" (name: Text) {
  rows = rows_under(name)
  expect rows.map(row => row.size) == [10, 10, 10]
  expect csv.unescape_formula(rows[1][0]) == name and rows[2][1] == rows[1][0]
}

test "a name isn't left to run as a formula" { expect rows_under("=1+1")[1][0] == "'=1+1" }
