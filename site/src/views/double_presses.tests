// A double click or a double tap applies one row of Proposed delays.
import test_tabs { wait }
import ../rules/device { Device }
import ../rules/helpers as rule_helpers { relay_breaker }
import ../rules/relay { Element }
import ./helpers {
  change_rows, double_tap, feeder_relay, main_relay, open_chain, open_network, open_on_phone,
  open_two_mains, outline_delays, row_button, saved_study, town_after, town_rows,
}

with test_tabs

// A phone has the panel at the foot of the page, so there the rows above move down instead.
test "a double click applies one row, and not what moves into its place" {
  tab = open_two_mains()
  tab.resize(each(1366, 390), 800)
  tab.double_click(row_button(1))
  expect outline_delays(tab) == ["+0.20 s", "+0.00 s", "+0.00 s", "+0.20 s"]
  expect change_rows(tab) == ["Main 0.00 → 0.40 s"]
  tab.click("Undo")
  expect outline_delays(tab) == ["+0.00 s", "+0.00 s", "+0.00 s", "+0.20 s"]
    and tab.is_disabled("Undo")
}

test "a double click applies one delay, though its row stays and then shows another" {
  tab = open_chain([
    Device { ..main_relay(pickup: 200, delay: 200), faults: [1000] },
    feeder_relay([1000], pickup: 600, delay: 100, element: Element { amps: 5000, time: 300 }),
    Device { ..relay_breaker(3, 600, 100), faults: [5000] },
  ])
  expect change_rows(tab).last() == "Main 0.20 → 0.60 s"
  tab.double_click("Apply Main")
  expect outline_delays(tab) == ["+0.60 s", "+0.10 s", "+0.10 s"]
  expect change_rows(tab).last() == "Main 0.60 → 0.70 s"
  tab.click("Apply Main")
  expect outline_delays(tab) == ["+0.70 s", "+0.10 s", "+0.10 s"]
}

test "on a phone, a double click on any of the town's rows changes just that breaker" {
  set_time_limit(120s)
  row = each(0..5)
  tab = open_network(town_after(row))
  tab.resize(390, 800)
  tab.double_click("Apply {town_rows[row].0}")
  expect saved_study(tab).network == town_after(row + 1)
  tab.click("Undo")
  expect saved_study(tab).network == town_after(row)
}

test "a double tap applies one row, and not the list's button that moves under the finger" {
  set_time_limit(120s)
  tab = open_on_phone(town_after(3))

  // A test's clock never lags, so the last of these stands for a busy phone's late second tap.
  double_tap(tab, "Apply Quarry recloser", each(200ms, 300ms, 470ms, 570ms))
  expect saved_study(tab).network == town_after(4)
  expect change_rows(tab) == ["South feeder 0.00 → 0.10 s"]
  wait(2s)
  tab.tap("Apply 1 change")
  expect saved_study(tab).network == town_after(5)
  for _ in 0..2 { tab.click("Undo") }

  expect saved_study(tab).network == town_after(3) and tab.is_disabled("Undo")
}
