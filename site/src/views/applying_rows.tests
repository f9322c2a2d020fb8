// Applying one row of Proposed delays, by pointer or by keyboard.
import test_tabs { css, open_tab, wait }
import ../rules/device { Delay, Device, Kind }
import ../rules/example { example }
import ./helpers {
  change_rows, feeder_relay, main_relay, open_chain, open_device, open_town, open_two_mains,
  outline_delays, row_button, saved_study, totals,
}

with test_tabs

test "a row's button applies that change alone, and the rest is worked out again" {
  tab = open_tab("/")
  expect tab.texts(css(".change button")) == ["Apply", "Apply"]
  tab.click("Apply Hill feeder")
  expect outline_delays(tab) == ["+0.80 s", "+0.55 s", "+0.00 s", "+0.10 s"]
  expect totals(tab) == "3 flagged, 2 unchecked, 30 clear"
  expect change_rows(tab) == ["Ridge Road 0.00 → 0.30 s"] and tab.is_visible("Apply 1 change")

  wait(2s)
  expect tab.texts(css(".off .place")) == ["Ridge Road", "Orchard Lane", "Hilltop Farms"]
  tab.click("Apply Ridge Road")
  expect totals(tab) == "0 flagged, 2 unchecked, 33 clear" and change_rows(tab).is_empty()
  expect tab.count(css(".race.running")) == 1
  wait(2s)
  expect tab.count(css(".race.running")) == 0 and tab.texts(css(".off .place")) == ["Orchard Lane"]
}

test "each row that's applied is saved, and is one step for Undo" {
  tab = open_tab("/")
  tab.click("Apply Hill feeder")
  after_one = saved_study(tab)
  tab.click("Apply Ridge Road")
  tab.click("Undo")
  expect outline_delays(tab) == ["+0.80 s", "+0.55 s", "+0.00 s", "+0.10 s"]
  expect saved_study(tab) == after_one
  tab.click("Undo")
  expect saved_study(tab) == example() and tab.is_disabled("Undo")
  tab.click("Redo")
  tab.reload()
  expect outline_delays(tab) == ["+0.80 s", "+0.55 s", "+0.00 s", "+0.10 s"]
}

test "of two breakers with one name, only the row's own is changed" {
  tab = open_two_mains()
  expect totals(tab) == "2 flagged, 0 unchecked, 0 clear"
  expect change_rows(tab) == ["Main 0.00 → 0.20 s", "Main 0.00 → 0.40 s"]
  expect tab.name_of(row_button(2)) == "Apply Main"
  tab.click(row_button(2))
  expect outline_delays(tab) == ["+0.00 s", "+0.00 s", "+0.40 s", "+0.20 s"]
  expect change_rows(tab) == ["Main 0.00 → 0.20 s"]
  expect totals(tab) == "1 flagged, 0 unchecked, 1 clear"
}

test "steps that are still being typed are stored first, and the row's new delay is applied" {
  tab = open_device("Hill feeder")
  tab.type("Allowed steps (s)", "0.4, 0.58, 0.7")
  tab.click("Apply Hill feeder")
  expect outline_delays(tab) == ["+0.80 s", "+0.58 s", "+0.00 s", "+0.10 s"]
}

test "in the town, two rows and then the rest give the same study as the whole list" {
  set_time_limit(120s)
  tab = open_town()
  tab.click("Apply 5 changes")
  graded = saved_study(tab)
  tab.click("Undo")

  tab.click("Apply T1 11 kV incomer")
  expect saved_study(tab).network.device(1)?.delay() == 800
  expect totals(tab) == "12 flagged, 2 unchecked, 54 clear, 28 below pickup"
  tab.click("Apply South feeder")
  expect saved_study(tab).network.device(8)?.delay() == 100
  expect totals(tab) == "10 flagged, 2 unchecked, 56 clear, 28 below pickup"
  tab.click("Apply 3 changes")
  expect totals(tab) == "0 flagged, 2 unchecked, 66 clear, 28 below pickup"
  expect saved_study(tab) == graded
  expect tab.texts(css(".summary")) == ["Nothing is flagged, and no shorter delay is proposed."]
}

test "a row is applied from the keyboard, and the focus stays in the panel" {
  tab = open_chain([main_relay(delay: 500), feeder_relay([3600])])
  expect change_rows(tab) == ["Main 0.50 → 0.20 s"]
  tab.focus("Apply 1 change")
  tab.press("tab")
  expect tab.is_focused("Apply Main")
  tab.press(each("enter", "space"))
  wait(2s)
  expect tab.texts(css(".lane .time"))[0] == "0.47 s"
  expect totals(tab) == "0 flagged, 0 unchecked, 1 clear" and change_rows(tab).is_empty()
  expect tab.is_focused(css(".proposal"))
}

test "the keyboard goes on to the rows that are left, and a second Enter applies none of them" {
  tab = open_tab("/")
  tab.press_in("Apply Hill feeder", "enter")
  tab.press("enter")
  expect tab.is_focused(css(".proposal")) and change_rows(tab) == ["Ridge Road 0.00 → 0.30 s"]
  tab.press("tab")
  tab.press("tab")
  expect tab.is_focused("Apply Ridge Road")
}

test "on a phone, a row's name, delays and button fit side by side in the panel" {
  name = each("Main", "Northumberland_Avenue_primary_substation_incomer_number_2")
  kind = Kind.breaker(Delay { steps: [10_125, 20_125], chosen: 20_125 })
  tab = open_chain([Device { ..main_relay(), name, kind }, feeder_relay([3600])])
  tab.resize(390, 800)
  expect change_rows(tab) == ["{name} 20.125 → 10.125 s"]
  panel = tab.bounding_box(css(".proposal"))
  [label, delays, button] =
    tab.bounding_boxes(css(".change > :is(b, .delays, button)")) else panic("a row has three parts")
  expect panel.x < label.x and label.x + label.width <= delays.x
  expect delays.x + delays.width <= button.x and button.x + button.width < panel.x + panel.width

  // Only the name may take a second line.
  expect delays.height < 30.0 and button.height < 30.0
  expect not tab.overflows_horizontally(css("html"))
  expect not tab.overflows_horizontally(css(".proposal"))
}
