import test_tabs { css, open_tab, wait }
import ./helpers { enter, open_device, strike }

with test_tabs

test "an upset names the winner, its backup and who is cut off" {
  tab = open_tab("/")
  expect tab.texts(css(".outcome > *")) == [
    "Ridge Road trips before Orchard Lane",
    "The wrong device opens, and cuts off 278 customers needlessly.",
  ]
  expect tab.texts(css(".runner")) == ["Incomer", "Hill feeder", "Ridge Road", "Orchard Lane"]
  expect tab.texts(css(".lane .time")) == ["1.496 s", "0.802 s", "0.099 s", "0.213 s"]
  expect tab.texts(css(".podium dd"))
    == ["Ridge Road", "313 customers cut off", "Orchard Lane", "35 customers cut off"]
  expect tab.texts(css(".race .findings li"))
    == ["Ridge Road acts 0.114 s before Orchard Lane. It should be at least 0.15 s after."]
}

test "each lane stops at the share of its time that had passed" {
  tab = open_tab("/")
  expect tab.attribute(css(".level-2 .travel"), "style")?.contains("100%") == true
  expect tab.attribute(css(".level-3 .travel"), "style")?.contains("46.5%") == true
}

test "a narrow win, a clean win and an unchecked fault each say so" {
  tab = open_tab("/")
  strike(tab, "1,400 A fault on Hilltop Farms")
  expect tab.is_visible("Hilltop Farms trips first, but a margin is too small")
  strike(tab, "9,000 A fault on Incomer")
  expect tab.is_visible("Incomer trips first, as it should")
    and tab.is_visible("None in this study")
  strike(tab, "3,300 A fault on Lighthouse")
  expect tab.is_visible("Harbor feeder is first, of those that can be checked")
  expect tab.texts(css(".lane .time")).last() == "Unchecked"
  expect tab.texts(css(".power-count")) == ["873 of 1,562 have power (not certain)"]
}

test "the lights stay on until the race is over, and a second fault starts it again" {
  tab = open_tab("/")
  tab.click("9,000 A fault on Incomer")
  wait(1s)
  tab.click("2,400 A fault on Fish Market")
  wait(1s)
  expect tab.count(css(".off")) == 0 and not tab.is_visible("Fish Market trips first, as it should")
  expect tab.texts(css(".carrying .place")) == ["Incomer", "Harbor feeder", "Fish Market"]
  wait(1s)
  expect tab.texts(css(".off .place")) == ["Fish Market"]
  expect tab.is_visible("Fish Market trips first, as it should")
  tab.click("Replay")
  expect tab.count(css(".off")) == 0
}

test "with reduced motion, the result shows at once" {
  tab = open_tab("/")
  tab.set_reduced_motion(true)
  tab.click("2,400 A fault on Fish Market")
  expect tab.texts(css(".off .place")) == ["Fish Market"]
}

test "a winner and a backup aren't given as certain while a device is unchecked" {
  tab = open_device("Lighthouse")
  enter(tab, "Fault current in its section (A)", "9000")
  strike(tab, "9,000 A fault on Lighthouse")
  expect tab.texts(css(".podium dd"))
    == ["Incomer (not certain)", "1,562 customers cut off", "Unknown"]
}
