import test_tabs { css, open_tab }
import ../rules/relay { Element }
import ./helpers { feeder_relay, main_relay, open_chain, strike }

with test_tabs

test "the chart marks where the fault crosses each curve above it" {
  tab = open_tab("/")
  expect tab.texts(css("figcaption span"))
    == ["Incomer", "Hill feeder", "Ridge Road", "Orchard Lane"]
  expect tab.texts(css(".time-axis text")) == ["0.01 s", "0.1 s", "1 s", "10 s"]

  // The chart spans 100 A to 20 kA and 0.01 s to 20 s. The incomer takes 1.496 s with its delay.
  expect tab.attribute(css(".level-0 .crossing"), "cx") == "227"
  expect tab.attribute(css(".level-0 .crossing"), "cy") == "114.8"
  expect tab.attribute(css(".level-3 polyline"), "points")?.ends_with(" 324.5,277.2") == true
}

test "a curve that stops short of the fault has no mark" {
  tab = open_tab("/")
  strike(tab, "3,300 A fault on Lighthouse")
  expect tab.count(css("figure polyline")) == 3 and tab.count(css(".crossing")) == 2
}

test "a relay's line drops to its instantaneous time, and it has no mark below its pickup" {
  feeder = feeder_relay([2000, 500], delay: 200, element: Element { amps: 2000, time: 50 })
  tab = open_chain([main_relay(), feeder])

  // The chart spans 200 A to 20 kA and 0.02 s to 20 s. The drop is from 0.35 s, and ends at 6 kA.
  points = tab.attribute(css(".level-1 polyline"), "points") else panic("a line has points")
  expect points.contains(" 246,181.3 246,257.9 ") and points.ends_with(" 341.4,257.9")
  expect tab.attribute(css(".level-1 .crossing"), "cy") == "257.9"
  strike(tab, "500 A fault on Feeder")
  expect tab.count(css(".level-0 .crossing")) == 0 and tab.count(css(".level-1 .crossing")) == 1
}
