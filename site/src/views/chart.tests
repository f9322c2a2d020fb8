import test_tabs { css, open_tab }
import ./helpers { strike }

with test_tabs

test "the chart marks where the fault crosses each curve above it" {
  tab = open_tab("/")
  expect tab.texts(css("figcaption span"))
    == ["Incomer", "Hill feeder", "Ridge Road", "Orchard Lane"]
  expect tab.texts(css(".time-axis text")) == ["0.01 s", "0.1 s", "1 s", "10 s"]

  // The chart spans 100 A to 20 kA and 0.01 s to 20 s. The incomer takes 1.496 s with its delay.
  expect tab.attribute(css(".level-0 .crossing"), "cx") == "227"
  expect tab.attribute(css(".level-0 .crossing"), "cy") == "114.8"
  expect tab.attribute(css(".level-3 polyline"), "points")?.ends_with(" 324.5,277.2") == true
}

test "a curve that stops short of the fault has no mark" {
  tab = open_tab("/")
  strike(tab, "3,300 A fault on Lighthouse")
  expect tab.count(css("figure polyline")) == 3 and tab.count(css(".crossing")) == 2
}
