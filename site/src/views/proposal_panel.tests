// What Proposed delays says: its rows, its summary, and what's held or in the way.
import test_tabs { BrowserTab, css, open_tab, wait }
import ../rules/relay { Element }
import ./helpers {
  change_rows, feeder_relay, main_relay, open_chain, open_device, outline_row, strike, totals,
  waits,
}

with test_tabs

fn obstacles(tab: BrowserTab, mark: Str) -> List<Text> {
  tab.texts(css(".proposal .findings li:has([aria-label='{mark}'])"))
}

test "the proposal changes nothing until it's applied, and then clears the flags" {
  tab = open_tab("/")
  expect change_rows(tab) == ["Ridge Road 0.00 → 0.30 s", "Hill feeder 0.40 → 0.55 s"]
  expect tab.texts(css(".delays b")) == ["0.30 s", "0.55 s"]
  expect tab.texts(css(".change p")) == [
    "Shortest step that waits for Orchard Lane at 1,100 A.",
    "Shortest step that waits for Ridge Road at 2,800 A.",
  ]
  expect tab.texts(css(".hold"))
    == ["Harbor feeder is held at 0.10 s, since it isn't fully checked against Lighthouse."]
  expect tab.has_text(css(".summary"), "from 3 to 0.")

  tab.click("Apply 2 changes")
  wait(2s)
  expect totals(tab) == "0 flagged, 2 unchecked, 33 clear"
  expect tab.texts(css(".device-row .setting"))[..3] == ["+0.80 s", "+0.55 s", "+0.30 s"]
  expect tab.texts(css(".off .place")) == ["Orchard Lane"]
  expect tab.is_visible("Nothing is flagged, and no delay can be shortened until more is checked.")

  tab.click("Undo")
  expect totals(tab) == "3 flagged, 2 unchecked, 30 clear"
}

test "a drag brings a new proposal, which says what it cannot mend" {
  tab = open_tab("/")
  tab.click("Apply 2 changes")
  tab.drag(outline_row("Harbor feeder"), outline_row("Ridge Road"))
  expect change_rows(tab) == ["Ridge Road 0.30 → 0.35 s", "Hill feeder 0.55 → 0.60 s"]
  expect tab.texts(css(".proposal .findings li")) == [
    "Harbor feeder is held at 0.10 s, since it isn't fully checked against Lighthouse.",
    "Ridge Road can't wait longer for Harbor feeder, since that would crowd a device above it.",
  ]
  tab.click("Apply 2 changes")
  expect tab.is_visible("No allowed delays clear every flag.")
}

test "a longer delay says what it wasn't checked against" {
  tab = open_device("Harbor feeder")
  tab.type("Delay", "0.00 s")
  expect tab.texts(css(".change p")).last()
    == "Shortest step that waits for Fish Market at 2,400 A. Not fully checked against Lighthouse."
}

test "under a locked feeder, a breaker gets as near as it can, and the rest is still in the way" {
  in_the_way =
    "Ridge Road can't wait longer for Orchard Lane, since that would crowd a device above it."
  tab = open_device("Hill feeder")
  tab.click("Lock these settings")
  expect change_rows(tab) == ["Ridge Road 0.00 → 0.15 s"] and waits(tab) == [""]
  expect tab.texts(css(".change p"))
    == ["As near as it can get to waiting for Orchard Lane at 1,100 A."]
  expect tab.texts(css(".summary")) == ["These take the flagged pairs from 3 to 2."]
  expect tab.is_visible(in_the_way)
  tab.click("Apply Ridge Road")
  expect totals(tab) == "2 flagged, 2 unchecked, 31 clear" and tab.is_visible(in_the_way)
}

test "the summary tells a proposal that only saves time from one that clears no flag" {
  tab = open_device("Lighthouse")
  tab.click("Remove 3,300 A")
  tab.click("Apply 3 changes")
  expect tab.texts(css(".summary")) == ["Nothing is flagged, and no shorter delay is proposed."]
  tab.click(outline_row("Harbor feeder"))
  tab.type("Delay", "0.10 s")
  expect tab.texts(css(".summary")) == ["Nothing is flagged, but faults could be cleared sooner."]
  tab.click(outline_row("Ridge Road"))
  tab.type("Delay", "0.00 s")
  tab.click("Lock these settings")
  expect tab.texts(css(".summary")) == ["These clear no flags, but make none worse."]
}

test "delays that are set before any fault is entered aren't offered for zeroing" {
  tab = open_device("Incomer")
  tab.click("Remove branch")
  for delay in ["0.80 s", "0.40 s"] {
    tab.click("Add breaker")
    tab.type("Delay", delay)
  }

  expect tab.texts(css(".summary")) == ["Delays are graded once a fault has two devices above it."]
  expect change_rows(tab).is_empty()
}

test "graded delays are held once the faults that they wait for are removed" {
  tab = open_device("Orchard Lane")
  tab.click("Apply 2 changes")
  tab.click("Remove 1,100 A")
  tab.click("Remove 1,900 A")
  tab.click(outline_row("Hilltop Farms"))
  tab.click("Remove 1,400 A")
  expect change_rows(tab).is_empty()
  expect tab.texts(css(".hold")) == [
    "Hill feeder is held at 0.55 s, since it isn't fully checked against Orchard Lane, Hilltop Farms.",
    "Ridge Road is held at 0.30 s, since it isn't fully checked against Orchard Lane, Hilltop Farms.",
    "Harbor feeder is held at 0.10 s, since it isn't fully checked against Lighthouse.",
  ]
}

test "a relay is shortened past pairs below pickup, but not if those are all that it has" {
  tab = open_chain([main_relay(delay: 500), feeder_relay([150, 500, 3600])])
  expect change_rows(tab) == ["Main 0.50 → 0.20 s"]
  tab.click(outline_row("Feeder"))
  tab.click("Remove 150 A")
  tab.click("Remove 3,600 A")
  expect tab.count(css(".change, .hold")) == 0
  expect tab.texts(css(".summary")) == ["Nothing is flagged, and no shorter delay is proposed."]
}

test "a pickup that's in the way is named, with the mark for out of order" {
  tab = open_chain([main_relay(pickup: 300), feeder_relay([400, 3000], pickup: 500)])
  expect change_rows(tab) == ["Main 0.00 → 0.50 s"]
  expect obstacles(tab, "Out of order") == [
    "Feeder's pickup is in the way at 400 A. It doesn't see that fault and Main does, which no delay can change.",
  ]
  tab.click("Apply 1 change")
  expect totals(tab) == "1 flagged, 0 unchecked, 1 clear, 1 at risk"
}

test "an element that beats the device below it is named, and the other pair is cleared" {
  main = main_relay(element: Element { amps: 4000, time: 50 })
  tab = open_chain([main, feeder_relay([3600, 5000])])
  strike(tab, "5,000 A fault on Feeder")
  expect tab.texts(css(".lane .time")) == ["0.05 s", "0.056 s"]
  expect change_rows(tab) == ["Main 0.00 → 0.20 s"]
  expect tab.texts(css(".change p")) == ["Shortest step that waits for Feeder at 3,600 A."]
  expect obstacles(tab, "Out of order") == [
    "Main can't wait long enough for Feeder, since its instantaneous element opens it within 0.05 s.",
  ]
  tab.click("Apply 1 change")
  expect totals(tab) == "1 flagged, 0 unchecked, 1 clear"
}

test "a relay is slowed as far as its element, and no further" {
  tab = open_chain([main_relay(element: Element { amps: 4000, time: 250 }), feeder_relay([5000])])
  expect tab.texts(css(".lane .time")) == ["0.184 s", "0.056 s"]
  expect tab.has_text(css(".race .findings"), "Main acts 0.128")
  expect change_rows(tab) == ["Main 0.00 → 0.10 s"]
  expect obstacles(tab, "Too close") == [
    "Main can't wait long enough for Feeder, since its instantaneous element opens it within 0.25 s.",
  ]
  tab.click("Apply 1 change")
  wait(2s)
  expect tab.texts(css(".race .findings li:has([aria-label='Too close'])"))
    == ["Main acts 0.194 s after Feeder. It should be at least 0.30 s after."]
  expect tab.count(css(".change")) == 0
}
