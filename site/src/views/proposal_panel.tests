import test_tabs { BrowserTab, css, open_tab, wait }
import ../rules/curve { Curve }
import ../rules/device { Delay, Device, Kind }
import ../rules/example { example }
import ../rules/helpers as rule_helpers { breaker, locked, relay_breaker }
import ../rules/network { Network }
import ../rules/relay { Element, Relay }
import ../rules/town { town }
import ../rules/units { Millis }
import ./helpers {
  change_rows, double_tap, enter, feeder_relay, main_relay, open_chain, open_device, open_network,
  open_on_phone, open_town, outline_delays, outline_row, row_button, saved_study, strike, totals,
  waits,
}

with test_tabs

test "the proposal changes nothing until it's applied, and then clears the flags" {
  tab = open_tab("/")
  expect change_rows(tab) == ["Ridge Road 0.00 → 0.30 s", "Hill feeder 0.40 → 0.55 s"]
  expect tab.texts(css(".delays b")) == ["0.30 s", "0.55 s"]
  expect tab.texts(css(".change p")) == [
    "Shortest step that waits for Orchard Lane at 1,100 A.",
    "Shortest step that waits for Ridge Road at 2,800 A.",
  ]
  expect tab.texts(css(".hold"))
    == ["Harbor feeder is held at 0.10 s, since it isn't fully checked against Lighthouse."]
  expect tab.has_text(css(".summary"), "from 3 to 0.")

  tab.click("Apply 2 changes")
  wait(2s)
  expect totals(tab) == "0 flagged, 2 unchecked, 33 clear"
  expect tab.texts(css(".device-row .setting"))[..3] == ["+0.80 s", "+0.55 s", "+0.30 s"]
  expect tab.texts(css(".off .place")) == ["Orchard Lane"]
  expect tab.is_visible("Nothing is flagged, and no delay can be shortened until more is checked.")

  tab.click("Undo")
  expect totals(tab) == "3 flagged, 2 unchecked, 30 clear"
}

test "graded delays are held once the faults that they wait for are removed" {
  tab = open_device("Orchard Lane")
  tab.click("Apply 2 changes")
  tab.click("Remove 1,100 A")
  tab.click("Remove 1,900 A")
  tab.click(outline_row("Hilltop Farms"))
  tab.click("Remove 1,400 A")
  expect change_rows(tab).is_empty()
  expect tab.texts(css(".hold")) == [
    "Hill feeder is held at 0.55 s, since it isn't fully checked against Orchard Lane, Hilltop Farms.",
    "Ridge Road is held at 0.30 s, since it isn't fully checked against Orchard Lane, Hilltop Farms.",
    "Harbor feeder is held at 0.10 s, since it isn't fully checked against Lighthouse.",
  ]
}

test "a longer delay says what it wasn't checked against" {
  tab = open_device("Harbor feeder")
  tab.type("Delay", "0.00 s")
  expect tab.texts(css(".change p")).last()
    == "Shortest step that waits for Fish Market at 2,400 A. Not fully checked against Lighthouse."
}

test "a drag brings a new proposal, which says what it cannot mend" {
  tab = open_tab("/")
  tab.click("Apply 2 changes")
  tab.drag(outline_row("Harbor feeder"), outline_row("Ridge Road"))
  expect change_rows(tab) == ["Ridge Road 0.30 → 0.35 s", "Hill feeder 0.55 → 0.60 s"]
  expect tab.texts(css(".proposal .findings li")) == [
    "Harbor feeder is held at 0.10 s, since it isn't fully checked against Lighthouse.",
    "Ridge Road can't wait longer for Harbor feeder, since that would crowd a device above it.",
  ]
  tab.click("Apply 2 changes")
  expect tab.is_visible("No allowed delays clear every flag.")
}

test "the summary tells a proposal that only saves time from one that clears no flag" {
  tab = open_device("Lighthouse")
  tab.click("Remove 3,300 A")
  tab.click("Apply 3 changes")
  expect tab.texts(css(".summary")) == ["Nothing is flagged, and no shorter delay is proposed."]
  tab.click(outline_row("Harbor feeder"))
  tab.type("Delay", "0.10 s")
  expect tab.texts(css(".summary")) == ["Nothing is flagged, but faults could be cleared sooner."]
  tab.click(outline_row("Ridge Road"))
  tab.type("Delay", "0.00 s")
  tab.click("Lock these settings")
  expect tab.texts(css(".summary")) == ["These clear no flags, but make none worse."]
}

test "delays that are set before any fault is entered aren't offered for zeroing" {
  tab = open_device("Incomer")
  tab.click("Remove branch")
  for delay in ["0.80 s", "0.40 s"] {
    tab.click("Add breaker")
    tab.type("Delay", delay)
  }

  expect tab.texts(css(".summary")) == ["Delays are graded once a fault has two devices above it."]
  expect change_rows(tab).is_empty()
}

fn obstacles(tab: BrowserTab, mark: Str) -> List<Text> {
  tab.texts(css(".proposal .findings li:has([aria-label='{mark}'])"))
}

test "a relay is shortened past pairs below pickup, but not if those are all that it has" {
  tab = open_chain([main_relay(delay: 500), feeder_relay([150, 500, 3600])])
  expect change_rows(tab) == ["Main 0.50 → 0.20 s"]
  tab.click(outline_row("Feeder"))
  tab.click("Remove 150 A")
  tab.click("Remove 3,600 A")
  expect tab.count(css(".change, .hold")) == 0
  expect tab.texts(css(".summary")) == ["Nothing is flagged, and no shorter delay is proposed."]
}

test "a pickup that's in the way is named, with the mark for out of order" {
  tab = open_chain([main_relay(pickup: 300), feeder_relay([400, 3000], pickup: 500)])
  expect change_rows(tab) == ["Main 0.00 → 0.50 s"]
  expect obstacles(tab, "Out of order") == [
    "Feeder's pickup is in the way at 400 A. It doesn't see that fault and Main does, which no delay can change.",
  ]
  tab.click("Apply 1 change")
  expect totals(tab) == "1 flagged, 0 unchecked, 1 clear, 1 at risk"
}

test "an element that beats the device below it is named, and the other pair is cleared" {
  main = main_relay(element: Element { amps: 4000, time: 50 })
  tab = open_chain([main, feeder_relay([3600, 5000])])
  strike(tab, "5,000 A fault on Feeder")
  expect tab.texts(css(".lane .time")) == ["0.05 s", "0.056 s"]
  expect change_rows(tab) == ["Main 0.00 → 0.20 s"]
  expect tab.texts(css(".change p")) == ["Shortest step that waits for Feeder at 3,600 A."]
  expect obstacles(tab, "Out of order") == [
    "Main can't wait long enough for Feeder, since its instantaneous element opens it within 0.05 s.",
  ]
  tab.click("Apply 1 change")
  expect totals(tab) == "1 flagged, 0 unchecked, 1 clear"
}

test "a relay is slowed as far as its element, and no further" {
  tab = open_chain([main_relay(element: Element { amps: 4000, time: 250 }), feeder_relay([5000])])
  expect tab.texts(css(".lane .time")) == ["0.184 s", "0.056 s"]
  expect tab.has_text(css(".race .findings"), "Main acts 0.128")
  expect change_rows(tab) == ["Main 0.00 → 0.10 s"]
  expect obstacles(tab, "Too close") == [
    "Main can't wait long enough for Feeder, since its instantaneous element opens it within 0.25 s.",
  ]
  tab.click("Apply 1 change")
  wait(2s)
  expect tab.texts(css(".race .findings li:has([aria-label='Too close'])"))
    == ["Main acts 0.194 s after Feeder. It should be at least 0.30 s after."]
  expect tab.count(css(".change")) == 0
}

test "a row's button applies that change alone, and the rest is worked out again" {
  tab = open_tab("/")
  expect tab.texts(css(".change button")) == ["Apply", "Apply"]
  tab.click("Apply Hill feeder")
  expect outline_delays(tab) == ["+0.80 s", "+0.55 s", "+0.00 s", "+0.10 s"]
  expect totals(tab) == "3 flagged, 2 unchecked, 30 clear"
  expect change_rows(tab) == ["Ridge Road 0.00 → 0.30 s"] and tab.is_visible("Apply 1 change")

  wait(2s)
  expect tab.texts(css(".off .place")) == ["Ridge Road", "Orchard Lane", "Hilltop Farms"]
  tab.click("Apply Ridge Road")
  expect totals(tab) == "0 flagged, 2 unchecked, 33 clear" and change_rows(tab).is_empty()
  expect tab.count(css(".race.running")) == 1
  wait(2s)
  expect tab.count(css(".race.running")) == 0 and tab.texts(css(".off .place")) == ["Orchard Lane"]
}

test "each row that's applied is saved, and is one step for Undo" {
  tab = open_tab("/")
  tab.click("Apply Hill feeder")
  after_one = saved_study(tab)
  tab.click("Apply Ridge Road")
  tab.click("Undo")
  expect outline_delays(tab) == ["+0.80 s", "+0.55 s", "+0.00 s", "+0.10 s"]
  expect saved_study(tab) == after_one
  tab.click("Undo")
  expect saved_study(tab) == example() and tab.is_disabled("Undo")
  tab.click("Redo")
  tab.reload()
  expect outline_delays(tab) == ["+0.80 s", "+0.55 s", "+0.00 s", "+0.10 s"]
}

test "in the town, two rows and then the rest give the same study as the whole list" {
  set_time_limit(120s)
  tab = open_town()
  tab.click("Apply 5 changes")
  graded = saved_study(tab)
  tab.click("Undo")

  tab.click("Apply T1 11 kV incomer")
  expect saved_study(tab).network.device(1)?.delay() == 800
  expect totals(tab) == "12 flagged, 2 unchecked, 54 clear, 28 below pickup"
  tab.click("Apply South feeder")
  expect saved_study(tab).network.device(8)?.delay() == 100
  expect totals(tab) == "10 flagged, 2 unchecked, 56 clear, 28 below pickup"
  tab.click("Apply 3 changes")
  expect totals(tab) == "0 flagged, 2 unchecked, 66 clear, 28 below pickup"
  expect saved_study(tab) == graded
  expect tab.texts(css(".summary")) == ["Nothing is flagged, and no shorter delay is proposed."]
}

test "a row is applied from the keyboard, and the focus stays in the panel" {
  tab = open_chain([main_relay(delay: 500), feeder_relay([3600])])
  expect change_rows(tab) == ["Main 0.50 → 0.20 s"]
  tab.focus("Apply 1 change")
  tab.press("tab")
  expect tab.is_focused("Apply Main")
  tab.press(each("enter", "space"))
  wait(2s)
  expect tab.texts(css(".lane .time"))[0] == "0.47 s"
  expect totals(tab) == "0 flagged, 0 unchecked, 1 clear" and change_rows(tab).is_empty()
  expect tab.is_focused(css(".proposal"))
}

test "the keyboard goes on to the rows that are left, and a second Enter applies none of them" {
  tab = open_tab("/")
  tab.press_in("Apply Hill feeder", "enter")
  tab.press("enter")
  expect tab.is_focused(css(".proposal")) and change_rows(tab) == ["Ridge Road 0.00 → 0.30 s"]
  tab.press("tab")
  tab.press("tab")
  expect tab.is_focused("Apply Ridge Road")
}

fn open_two_mains() -> BrowserTab {
  open_network(Network([
    (0, main_relay()),
    (1, feeder_relay([3600])),
    (0, Device { ..main_relay(), id: 3 }),
    (1, locked(Device { ..feeder_relay([5000], delay: 200), id: 4 })),
  ]))
}

test "of two breakers with one name, only the row's own is changed" {
  tab = open_two_mains()
  expect totals(tab) == "2 flagged, 0 unchecked, 0 clear"
  expect change_rows(tab) == ["Main 0.00 → 0.20 s", "Main 0.00 → 0.40 s"]
  expect tab.name_of(row_button(2)) == "Apply Main"
  tab.click(row_button(2))
  expect outline_delays(tab) == ["+0.00 s", "+0.00 s", "+0.40 s", "+0.20 s"]
  expect change_rows(tab) == ["Main 0.00 → 0.20 s"]
  expect totals(tab) == "1 flagged, 0 unchecked, 1 clear"
}

test "a row waits if, without the others, it would flag a pair that's clear" {
  spur = Device { ..relay_breaker(3, 150), faults: [3000] }
  tab = open_chain([main_relay(delay: 200), feeder_relay([3600]), spur])
  expect totals(tab) == "1 flagged, 0 unchecked, 3 clear"
  expect change_rows(tab) == ["Feeder 0.00 → 0.30 s", "Main 0.20 → 0.50 s"]
  expect waits(tab) == ["Apply Main first.", ""]
  tab.press_in("Apply Feeder", "enter")
  expect outline_delays(tab) == ["+0.20 s", "+0.00 s", "+0.00 s"]
}

// A phone has the panel at the foot of the page, so there the rows above move down instead.
test "a double click applies one row, and not what moves into its place" {
  tab = open_two_mains()
  tab.resize(each(1366, 390), 800)
  tab.double_click(row_button(1))
  expect outline_delays(tab) == ["+0.20 s", "+0.00 s", "+0.00 s", "+0.20 s"]
  expect change_rows(tab) == ["Main 0.00 → 0.40 s"]
  tab.click("Undo")
  expect outline_delays(tab) == ["+0.00 s", "+0.00 s", "+0.00 s", "+0.20 s"]
    and tab.is_disabled("Undo")
}

test "a double click applies one delay, though its row stays and then shows another" {
  tab = open_chain([
    Device { ..main_relay(pickup: 200, delay: 200), faults: [1000] },
    feeder_relay([1000], pickup: 600, delay: 100, element: Element { amps: 5000, time: 300 }),
    Device { ..relay_breaker(3, 600, 100), faults: [5000] },
  ])
  expect change_rows(tab).last() == "Main 0.20 → 0.60 s"
  tab.double_click("Apply Main")
  expect outline_delays(tab) == ["+0.60 s", "+0.10 s", "+0.10 s"]
  expect change_rows(tab).last() == "Main 0.60 → 0.70 s"
  tab.click("Apply Main")
  expect outline_delays(tab) == ["+0.70 s", "+0.10 s", "+0.10 s"]
}

// The town's breakers, in an order in which none waits, with their ids and proposed delays.
const town_rows: List<(Text, Int, Millis)> = [
  ("T1 11 kV incomer", 1, 800),
  ("North feeder", 2, 550),
  ("Mill Lane recloser", 3, 300),
  ("Quarry recloser", 4, 50),
  ("South feeder", 8, 100),
]

fn town_after(rows: Size) -> Network {
  network = town().network
  network.with_delays(network.devices.map(device => {
    town_rows[..rows].first_where(row => row.1 == device.id).map(row => row.2) else device.delay()
  }))
}

test "on a phone, a double click on any of the town's rows changes just that breaker" {
  set_time_limit(120s)
  row = each(0..5)
  tab = open_network(town_after(row))
  tab.resize(390, 800)
  tab.double_click("Apply {town_rows[row].0}")
  expect saved_study(tab).network == town_after(row + 1)
  tab.click("Undo")
  expect saved_study(tab).network == town_after(row)
}

test "steps that are still being typed are stored first, and the row's new delay is applied" {
  tab = open_device("Hill feeder")
  tab.type("Allowed steps (s)", "0.4, 0.58, 0.7")
  tab.click("Apply Hill feeder")
  expect outline_delays(tab) == ["+0.80 s", "+0.58 s", "+0.00 s", "+0.10 s"]
}

test "on a phone, a row's name, delays and button fit side by side in the panel" {
  name = each("Main", "Northumberland_Avenue_primary_substation_incomer_number_2")
  kind = Kind.breaker(Delay { steps: [10_125, 20_125], chosen: 20_125 })
  tab = open_chain([Device { ..main_relay(), name, kind }, feeder_relay([3600])])
  tab.resize(390, 800)
  expect change_rows(tab) == ["{name} 20.125 → 10.125 s"]
  panel = tab.bounding_box(css(".proposal"))
  [label, delays, button] =
    tab.bounding_boxes(css(".change > :is(b, .delays, button)")) else panic("a row has three parts")
  expect panel.x < label.x and label.x + label.width <= delays.x
  expect delays.x + delays.width <= button.x and button.x + button.width < panel.x + panel.width

  // Only the name may take a second line.
  expect delays.height < 30.0 and button.height < 30.0
  expect not tab.overflows_horizontally(css("html"))
  expect not tab.overflows_horizontally(css(".proposal"))
}

test "North feeder's row can't make the town's incomer trip first" {
  set_time_limit(120s)
  tab = open_town()
  tab.press_in("Apply North feeder", "enter")
  strike(tab, "4,200 A fault on North feeder")
  expect tab.texts(css(".podium dd"))[..2] == ["North feeder", "737 customers cut off"]
}

test "Ridge Road waits for Hill feeder, and does again after Undo" {
  tab = open_tab("/")
  expect waits(tab) == ["Apply Hill feeder first.", ""]
  tab.point_at("Apply Ridge Road", 9.0, 9.0)
  tab.pointer_down()
  tab.pointer_up()
  for key in ["enter", "space"] { tab.press_in("Apply Ridge Road", key) }

  expect tab.is_disabled("Undo")

  tab.click("Apply Hill feeder")
  expect totals(tab) == "3 flagged, 2 unchecked, 30 clear" and waits(tab) == [""]
  tab.click("Apply Ridge Road")
  expect totals(tab) == "0 flagged, 2 unchecked, 33 clear"
  tab.click("Undo")
  expect waits(tab) == [""]
  tab.click("Undo")
  expect waits(tab) == ["Apply Hill feeder first.", ""]
}

test "the town's rows name what they wait for, fit a phone, and add up to the whole list" {
  set_time_limit(120s)
  tab = open_town()
  tab.resize(390, 800)
  expect waits(tab) == [
    "Apply North feeder, Mill Lane recloser first.",
    "Apply T1 11 kV incomer, North feeder first.",
    "Apply T1 11 kV incomer first.",
    "Apply T1 11 kV incomer first.",
    "",
  ]
  expect not tab.overflows_horizontally(css("html, .proposal, .waits"))
  tab.click("Apply 5 changes")
  graded = saved_study(tab)
  tab.click("Undo")

  for at, flags in [12, 6, 3, 2, 0] {
    tab.click("Apply {town_rows[at].0}")
    expect totals(tab).starts_with("{flags} flagged")
  }

  expect saved_study(tab) == graded
}

test "a shorter delay waits for the breaker below it" {
  tab = open_chain([main_relay(delay: 900), feeder_relay([3600], delay: 500)])
  expect change_rows(tab) == ["Feeder 0.50 → 0.00 s", "Main 0.90 → 0.20 s"]
  expect waits(tab) == ["", "Apply Feeder first."]
  for name in ["Feeder", "Main"] {
    tab.click("Apply {name}")
    expect totals(tab) == "0 flagged, 0 unchecked, 1 clear"
  }

  expect outline_delays(tab) == ["+0.20 s", "+0.00 s"]
  expect tab.texts(css(".summary")) == ["Nothing is flagged, and no shorter delay is proposed."]
}

test "a row that stays and begins to wait keeps the focus, and can't go back and forth" {
  tab = open_chain([
    Device { ..relay_breaker(1, 400, 700), name: "A" },
    Device { ..relay_breaker(2, 400, 800), name: "B", faults: [1000, 2500] },
    Device { ..breaker(3, 500), name: "C", curve: standard_inverse(200), faults: [300, 1000] },
    Device { ..locked(relay_breaker(4, 200)), name: "D", faults: [300, 1000] },
  ])
  expect totals(tab).starts_with("5 flagged")
  expect waits(tab) == ["Apply A, B first.", "Apply A first.", ""]
  expect change_rows(tab).last() == "A 0.70 → 1.00 s"

  tab.press_in("Apply A", "enter")
  tab.press("enter")
  expect tab.is_focused("Apply A") and waits(tab).last() == "Apply B first."
  expect change_rows(tab).last() == "A 1.00 → 0.70 s" and change_rows(tab).has("B 0.80 → 0.40 s")
  tab.click("Apply B")
  expect totals(tab).starts_with("1 flagged")
}

test "a double tap applies one row, and not the list's button that moves under the finger" {
  set_time_limit(120s)
  tab = open_on_phone(town_after(3))

  // A test's clock never lags, so the last of these stands for a busy phone's late second tap.
  double_tap(tab, "Apply Quarry recloser", each(200ms, 300ms, 470ms, 570ms))
  expect saved_study(tab).network == town_after(4)
  expect change_rows(tab) == ["South feeder 0.00 → 0.10 s"]
  wait(2s)
  tab.tap("Apply 1 change")
  expect saved_study(tab).network == town_after(5)
  for _ in 0..2 { tab.click("Undo") }

  expect saved_study(tab).network == town_after(3) and tab.is_disabled("Undo")
}

test "under a locked feeder, a breaker gets as near as it can, and the rest is still in the way" {
  in_the_way =
    "Ridge Road can't wait longer for Orchard Lane, since that would crowd a device above it."
  tab = open_device("Hill feeder")
  tab.click("Lock these settings")
  expect change_rows(tab) == ["Ridge Road 0.00 → 0.15 s"] and waits(tab) == [""]
  expect tab.texts(css(".change p"))
    == ["As near as it can get to waiting for Orchard Lane at 1,100 A."]
  expect tab.texts(css(".summary")) == ["These take the flagged pairs from 3 to 2."]
  expect tab.is_visible(in_the_way)
  tab.click("Apply Ridge Road")
  expect totals(tab) == "2 flagged, 2 unchecked, 31 clear" and tab.is_visible(in_the_way)
}

test "with a smaller margin, the row that was waited for goes, and the other no longer waits" {
  tab = open_tab("/")
  tab.click("All margins")
  enter(tab, "Margin after a breaker (s)", "0.15")
  expect change_rows(tab) == ["Ridge Road 0.00 → 0.30 s"] and waits(tab) == [""]
  expect tab.texts(css(".summary")) == ["These take the flagged pairs from 3 to 0."]
}

fn standard_inverse(pickup: Int) -> Curve {
  :relay(Relay { shape: :standard_inverse, pickup, dial: 0.1 })
}

test "where a flag can't be cleared, going row by row can leave more flags than the whole list" {
  short_steps = Kind.breaker(Delay { steps: [0, 100, 200, 300, 400, 500], chosen: 300 })
  tab = open_chain([
    Device { id: 1, name: "A", kind: short_steps, curve: standard_inverse(800) },
    Device { ..breaker(2, 500), name: "B", curve: standard_inverse(400), faults: [2500, 4000] },
    Device {
      ..breaker(3, 300, is_locked: true),
      name: "C",
      curve: standard_inverse(250),
      faults: [4000],
    },
  ])
  expect tab.texts(css(".summary")) == ["These take the flagged pairs from 5 to 3."]
  expect change_rows(tab) == ["B 0.50 → 0.60 s", "A 0.30 → 0.50 s"]
  expect waits(tab) == ["Apply A first.", ""]
  tab.click("Apply A")
  expect change_rows(tab).is_empty() and totals(tab).starts_with("4 flagged")
  expect tab.texts(css(".summary")) == ["No allowed delays clear every flag."]
}
