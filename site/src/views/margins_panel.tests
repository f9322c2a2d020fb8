import test_tabs { BrowserTab, css, open_tab, wait }
import ../rules/device { Device }
import ./helpers { enter, feeder_relay, main_relay, open_chain, open_device, totals }

with test_tabs

test "the table lists the worst pairs first" {
  tab = open_tab("/")
  tab.click("All margins")
  expect totals(tab) == "3 flagged, 2 unchecked, 30 clear"
  expect tab.texts(css("tbody :is(td, th)")).chunks(7).map(cells => cells.join(" | "))[..5] == [
    "Orchard Lane | 1,100 A | Orchard Lane | Ridge Road | −0.114 s | 0.15 s | Out of order",
    "Orchard Lane | 1,900 A | Orchard Lane | Ridge Road | −0.017 s | 0.15 s | Out of order",
    "Hilltop Farms | 1,400 A | Hilltop Farms | Ridge Road | 0.024 s | 0.15 s | Too close",
    "Lighthouse | 3,300 A | Lighthouse | Incomer | – | 0.15 s | Unchecked",
    "Lighthouse | 3,300 A | Lighthouse | Harbor feeder | – | 0.15 s | Unchecked",
  ]
}

test "changing a margin rechecks every pair, and a margin of nothing is refused" {
  tab = open_tab("/")
  tab.click("All margins")
  enter(tab, "Margin after a fuse (s)", "0.024")
  expect totals(tab) == "2 flagged, 2 unchecked, 31 clear"
  enter(tab, "Margin after a breaker (s)", "0.5")
  expect totals(tab) == "3 flagged, 2 unchecked, 30 clear"
  enter(tab, "Margin after a breaker (s)", "0")
  expect totals(tab) == "3 flagged, 2 unchecked, 30 clear"
}

test "a row leads to its race" {
  tab = open_tab("/")
  tab.click("All margins")
  tab.click(css("tbody tr:nth-child(3) button"))
  expect tab.texts(css(".race header p")) == ["1,400 A fault on Hilltop Farms"]
}

test "a current beyond the top device's curve has a row, and is in the totals" {
  tab = open_device("Incomer")
  enter(tab, "Fault current in its section (A)", "12001")
  tab.click("All margins")
  expect totals(tab) == "3 flagged, 3 unchecked, 30 clear"
  expect tab.texts(css("tbody tr:nth-child(4) :is(td, th)"))
    == ["Incomer", "12,001 A", "Incomer", "–", "–", "–", "Unchecked"]
}

test "the search finds a row by the time that it shows" {
  (shown, rows) = each(("0.024", 1), ("0.114", 1), ("0.15", 17), ("0.30", 18))
  tab = open_tab("/")
  tab.click("All margins")
  tab.type("Search", shown)
  wait(1s)
  expect tab.count(css("tbody tr")) == rows
  expect tab.texts(css("tbody tr")).all(row => row.contains("{shown} s"))
}

test "a pair below pickup has a row and a total, but doesn't mark its fault" {
  middle = Device { ..main_relay(pickup: 300), id: 3, name: "Middle" }
  tab = open_chain([main_relay(), middle, feeder_relay([500])])
  tab.click("All margins")
  expect totals(tab) == "0 flagged, 0 unchecked, 1 clear, 2 below pickup"
  expect tab.texts(css("tbody tr:nth-child(2) :is(td, th)"))
    == ["Feeder", "500 A", "Feeder", "Main", "–", "0.30 s", "Below pickup"]
  expect tab.count(css(":is(.fault, .device-row) .verdict-icon")) == 0
}

test "each fault at risk has a row, a mark and a place in the totals" {
  tab = open_chain([main_relay(delay: 500), feeder_relay([150, 500, 3600])])
  tab.click("All margins")
  expect totals(tab) == "0 flagged, 0 unchecked, 1 clear, 2 below pickup, 2 at risk"
  expect tab.texts(css("tbody :is(td, th)")).chunks(7).map(cells => cells.join(" | "))[..2] == [
    "Feeder | 150 A | Feeder | – | – | – | Nothing clears this fault",
    "Feeder | 500 A | Feeder | – | – | – | No backup",
  ]
  expect tab.texts(css(".fault:has([aria-label='Nothing clears this fault'])")) == ["150 A"]
  expect tab.texts(css(".fault:has([aria-label='No backup'])")) == ["500 A"]
  expect tab.texts(css(".device-row:has([aria-label='Nothing clears this fault']) .name"))
    == ["Feeder"]
}

test "a fault that's both out of order and at risk is counted as both" {
  tab = open_chain([main_relay(pickup: 300), feeder_relay([400, 3000], pickup: 500)])
  expect totals(tab) == "2 flagged, 0 unchecked, 0 clear, 1 at risk"
}

fn search(tab: BrowserTab, text: Str) -> List<Text> {
  tab.type("Search", text)
  wait(1s)
  tab.texts(css("tbody tr"))
}

test "a time is found with or without its unit" {
  set_time_limit(120s)
  tab = open_tab("/")
  tab.click("All margins")
  for text in ["−0.114 s", "-0.114 s", "−0.114\u{a0}s", "0.114"] {
    expect search(tab, text)
      == ["Orchard Lane 1,100 A Orchard Lane Ridge Road −0.114 s 0.15 s Out of order"]
  }

  rows = search(tab, "0.15 s")
  expect rows.size == 17 and rows.count(row => row.ends_with("Out of order")) == 2
  expect search(tab, "0.30 s").size == 18 and search(tab, "1,100 A").size == 6
}

// No name has an a or an s, which a unit could match by luck.
test "whatever a cell shows finds every row that shows it" {
  set_time_limit(240s)
  top = Device { ..main_relay(pickup: 300), name: "Top" }
  tab = open_chain([top, feeder_relay([150, 400, 600, 3600, 9500], pickup: 500)])
  tab.click("All margins")
  rows = tab.texts(css("tbody tr"))
  cells = tab.texts(css("tbody :is(td, th)"))
  for text in Set.of(cells).keys().filter(text => text != "–") {
    found = search(tab, text)
    for at, cell in cells {
      if cell == text { expect found.has(rows[at / 7]) }
    }
  }
}
