// The rows of Proposed delays that wait for others.
import test_tabs { css, open_tab }
import ../rules/curve { Curve }
import ../rules/device { Delay, Device, Kind }
import ../rules/helpers as rule_helpers { breaker, locked, relay_breaker }
import ../rules/relay { Relay }
import ./helpers {
  change_rows, enter, feeder_relay, main_relay, open_chain, open_town, outline_delays, saved_study,
  strike, totals, town_rows, waits,
}

with test_tabs

fn standard_inverse(pickup: Int) -> Curve {
  :relay(Relay { shape: :standard_inverse, pickup, dial: 0.1 })
}

test "Ridge Road waits for Hill feeder, and does again after Undo" {
  tab = open_tab("/")
  expect waits(tab) == ["Apply Hill feeder first.", ""]
  tab.point_at("Apply Ridge Road", 9.0, 9.0)
  tab.pointer_down()
  tab.pointer_up()
  for key in ["enter", "space"] { tab.press_in("Apply Ridge Road", key) }

  expect tab.is_disabled("Undo")

  tab.click("Apply Hill feeder")
  expect totals(tab) == "3 flagged, 2 unchecked, 30 clear" and waits(tab) == [""]
  tab.click("Apply Ridge Road")
  expect totals(tab) == "0 flagged, 2 unchecked, 33 clear"
  tab.click("Undo")
  expect waits(tab) == [""]
  tab.click("Undo")
  expect waits(tab) == ["Apply Hill feeder first.", ""]
}

test "a row waits if, without the others, it would flag a pair that's clear" {
  spur = Device { ..relay_breaker(3, 150), faults: [3000] }
  tab = open_chain([main_relay(delay: 200), feeder_relay([3600]), spur])
  expect totals(tab) == "1 flagged, 0 unchecked, 3 clear"
  expect change_rows(tab) == ["Feeder 0.00 → 0.30 s", "Main 0.20 → 0.50 s"]
  expect waits(tab) == ["Apply Main first.", ""]
  tab.press_in("Apply Feeder", "enter")
  expect outline_delays(tab) == ["+0.20 s", "+0.00 s", "+0.00 s"]
}

test "a shorter delay waits for the breaker below it" {
  tab = open_chain([main_relay(delay: 900), feeder_relay([3600], delay: 500)])
  expect change_rows(tab) == ["Feeder 0.50 → 0.00 s", "Main 0.90 → 0.20 s"]
  expect waits(tab) == ["", "Apply Feeder first."]
  for name in ["Feeder", "Main"] {
    tab.click("Apply {name}")
    expect totals(tab) == "0 flagged, 0 unchecked, 1 clear"
  }

  expect outline_delays(tab) == ["+0.20 s", "+0.00 s"]
  expect tab.texts(css(".summary")) == ["Nothing is flagged, and no shorter delay is proposed."]
}

test "with a smaller margin, the row that was waited for goes, and the other no longer waits" {
  tab = open_tab("/")
  tab.click("All margins")
  enter(tab, "Margin after a breaker (s)", "0.15")
  expect change_rows(tab) == ["Ridge Road 0.00 → 0.30 s"] and waits(tab) == [""]
  expect tab.texts(css(".summary")) == ["These take the flagged pairs from 3 to 0."]
}

test "North feeder's row can't make the town's incomer trip first" {
  set_time_limit(120s)
  tab = open_town()
  tab.press_in("Apply North feeder", "enter")
  strike(tab, "4,200 A fault on North feeder")
  expect tab.texts(css(".podium dd"))[..2] == ["North feeder", "737 customers cut off"]
}

test "the town's rows name what they wait for, fit a phone, and add up to the whole list" {
  set_time_limit(120s)
  tab = open_town()
  tab.resize(390, 800)
  expect waits(tab) == [
    "Apply North feeder, Mill Lane recloser first.",
    "Apply T1 11 kV incomer, North feeder first.",
    "Apply T1 11 kV incomer first.",
    "Apply T1 11 kV incomer first.",
    "",
  ]
  expect not tab.overflows_horizontally(css("html, .proposal, .waits"))
  tab.click("Apply 5 changes")
  graded = saved_study(tab)
  tab.click("Undo")

  for at, flags in [12, 6, 3, 2, 0] {
    tab.click("Apply {town_rows[at].0}")
    expect totals(tab).starts_with("{flags} flagged")
  }

  expect saved_study(tab) == graded
}

test "a row that stays and begins to wait keeps the focus, and can't go back and forth" {
  tab = open_chain([
    Device { ..relay_breaker(1, 400, 700), name: "A" },
    Device { ..relay_breaker(2, 400, 800), name: "B", faults: [1000, 2500] },
    Device { ..breaker(3, 500), name: "C", curve: standard_inverse(200), faults: [300, 1000] },
    Device { ..locked(relay_breaker(4, 200)), name: "D", faults: [300, 1000] },
  ])
  expect totals(tab).starts_with("5 flagged")
  expect waits(tab) == ["Apply A, B first.", "Apply A first.", ""]
  expect change_rows(tab).last() == "A 0.70 → 1.00 s"

  tab.press_in("Apply A", "enter")
  tab.press("enter")
  expect tab.is_focused("Apply A") and waits(tab).last() == "Apply B first."
  expect change_rows(tab).last() == "A 1.00 → 0.70 s" and change_rows(tab).has("B 0.80 → 0.40 s")
  tab.click("Apply B")
  expect totals(tab).starts_with("1 flagged")
}

test "where a flag can't be cleared, going row by row can leave more flags than the whole list" {
  short_steps = Kind.breaker(Delay { steps: [0, 100, 200, 300, 400, 500], chosen: 300 })
  tab = open_chain([
    Device { id: 1, name: "A", kind: short_steps, curve: standard_inverse(800) },
    Device { ..breaker(2, 500), name: "B", curve: standard_inverse(400), faults: [2500, 4000] },
    Device {
      ..breaker(3, 300, is_locked: true),
      name: "C",
      curve: standard_inverse(250),
      faults: [4000],
    },
  ])
  expect tab.texts(css(".summary")) == ["These take the flagged pairs from 5 to 3."]
  expect change_rows(tab) == ["B 0.50 → 0.60 s", "A 0.30 → 0.50 s"]
  expect waits(tab) == ["Apply A first.", ""]
  tab.click("Apply A")
  expect change_rows(tab).is_empty() and totals(tab).starts_with("4 flagged")
  expect tab.texts(css(".summary")) == ["No allowed delays clear every flag."]
}
