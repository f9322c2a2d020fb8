import test_tabs { css, open_tab }
import ./helpers { enter, open_device, outline_names, outline_row, strike, totals }

with test_tabs

test "the outline shows each device's setting, and marks the troubled sections" {
  tab = open_tab("/")
  expect tab.texts(css(".device-row .setting"))[..4] == ["+0.80 s", "+0.40 s", "+0.00 s", "fuse"]
  expect tab.texts(css(".device-row:has(.verdict-icon) .name"))
    == ["Orchard Lane", "Hilltop Farms", "Lighthouse"]
}

test "dragging a branch to another feeder rechecks it, and Undo takes it back" {
  tab = open_tab("/")
  tab.drag(outline_row("Ridge Road"), outline_row("Harbor feeder"))
  expect outline_names(tab)[6..] == ["Ridge Road", "Orchard Lane", "Hilltop Farms"]
  expect tab.texts(css(".runner")) == ["Incomer", "Harbor feeder", "Ridge Road", "Orchard Lane"]

  // Harbor feeder is 0.3 s quicker than Hill feeder, which is too close at 1,900 A and 2,800 A.
  expect totals(tab) == "5 flagged, 2 unchecked, 28 clear"
  expect tab.has_text(
    css(".toast"),
    "Ridge Road is now fed from Harbor feeder. Rechecked: 5 flagged.",
  )
  strike(tab, "6,000 A fault on Harbor feeder")
  expect tab.is_visible("1,002\u{a0}customers cut off")

  tab.click("Undo")
  expect totals(tab) == "3 flagged, 2 unchecked, 30 clear" and tab.is_disabled("Undo")
  tab.press("ctrl+shift+z")
  expect totals(tab) == "5 flagged, 2 unchecked, 28 clear"
}

test "a branch can't be dropped into itself" {
  tab = open_tab("/")
  tab.drag(outline_row("Hill feeder"), outline_row("Orchard Lane"))
  expect tab.is_disabled("Undo")
}

test "a change is kept over a reload, and Undo can't erase another tab's work" {
  (first, second) = (open_tab("/"), open_tab("/"))
  first.click("All margins")
  enter(first, "Margin after a fuse (s)", "0.02")
  second.click("All margins")
  enter(second, "Margin after a breaker (s)", "0.5")
  expect first.is_disabled("Undo")
  first.reload()
  first.click("All margins")
  expect first.value("Margin after a fuse (s)") == "0.020"
  expect first.value("Margin after a breaker (s)") == "0.500"
}

test "a section with several troubles is marked with the worst" {
  tab = open_device("Hilltop Farms")
  enter(tab, "Fault current in its section (A)", "3000")
  expect tab.texts(css(".device-row:has([aria-label='Too close']) .name")) == ["Hilltop Farms"]
}

test "the keys move a branch ahead of its neighbor" {
  tab = open_device("Lighthouse")
  tab.press("alt+shift+up")
  expect outline_names(tab)[7..] == ["Lighthouse", "Fish Market"]
}

test "Escape in the middle of a drag leaves the branch where it was" {
  escapes = each(false, true)
  tab = open_tab("/")
  tab.point_at(outline_row("Ridge Road"), 10, 10)
  tab.pointer_down()
  tab.point_at(outline_row("School Street"), 10, 10)
  tab.point_at(outline_row("Harbor feeder"), 10, 10)
  if escapes { tab.press("escape") }
  tab.pointer_up()
  expect tab.is_disabled("Undo") == escapes
}

test "no edit takes the race off a fault that's still there" {
  tab = open_device("Harbor feeder")
  tab.type("Fed from", "The supply")
  tab.click(outline_row("Hill feeder"))
  tab.click("Remove branch")
  tab.click("Race")
  expect tab.texts(css(".race header p")) == ["9,000 A fault on Incomer"]

  tab.click("Device")
  match each("drag", "feeder", "fault") {
    "drag" => tab.drag(outline_row("Incomer"), outline_row("Harbor feeder"))
    "feeder" => tab.type("Fed from", "Harbor feeder")
    else => enter(tab, "Fault current in its section (A)", "700")
  }

  tab.click("Race")
  expect tab.texts(css(".race header p")) == ["9,000 A fault on Incomer"]
}
