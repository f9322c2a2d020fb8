import test_tabs { css, open_tab, wait }
import ./helpers { open_device, outline_row, totals }

with test_tabs

test "the proposal changes nothing until it's applied, and then clears the flags" {
  tab = open_tab("/")
  expect tab.texts(css(".change > b")) == ["Ridge Road", "Hill feeder"]
  expect tab.texts(css(".delays")) == ["0.00 → 0.30 s", "0.40 → 0.55 s"]
  expect tab.texts(css(".change p")) == [
    "Shortest step that waits for Orchard Lane at 1,100 A.",
    "Shortest step that waits for Ridge Road at 2,800 A.",
  ]
  expect tab.texts(css(".hold"))
    == ["Harbor feeder is held at 0.10 s, since it isn't fully checked against Lighthouse."]
  expect tab.has_text(css(".summary"), "from 3 to 0.")

  tab.click("Apply 2 changes")
  wait(2s)
  expect totals(tab) == "0 flagged, 2 unchecked, 33 clear"
  expect tab.texts(css(".device-row .setting"))[..3] == ["+0.80 s", "+0.55 s", "+0.30 s"]
  expect tab.texts(css(".off .place")) == ["Orchard Lane"]
  expect tab.is_visible("Nothing is flagged, and no delay can be shortened until more is checked.")

  tab.click("Undo")
  expect totals(tab) == "3 flagged, 2 unchecked, 30 clear"
}

test "graded delays are held once the faults that they wait for are removed" {
  tab = open_device("Orchard Lane")
  tab.click("Apply 2 changes")
  tab.click("Remove 1,100 A")
  tab.click("Remove 1,900 A")
  tab.click(outline_row("Hilltop Farms"))
  tab.click("Remove 1,400 A")
  expect tab.texts(css(".delays")).is_empty()
  expect tab.texts(css(".hold")) == [
    "Hill feeder is held at 0.55 s, since it isn't fully checked against Orchard Lane, Hilltop Farms.",
    "Ridge Road is held at 0.30 s, since it isn't fully checked against Orchard Lane, Hilltop Farms.",
    "Harbor feeder is held at 0.10 s, since it isn't fully checked against Lighthouse.",
  ]
}

test "a longer delay says what it wasn't checked against" {
  tab = open_device("Harbor feeder")
  tab.type("Delay", "0.00 s")
  expect tab.texts(css(".change p")).last()
    == "Shortest step that waits for Fish Market at 2,400 A. Not fully checked against Lighthouse."
}

test "a drag brings a new proposal, which says what it cannot mend" {
  tab = open_tab("/")
  tab.click("Apply 2 changes")
  tab.drag(outline_row("Harbor feeder"), outline_row("Ridge Road"))
  expect tab.texts(css(".change > b")) == ["Ridge Road", "Hill feeder"]
  expect tab.texts(css(".delays")) == ["0.30 → 0.35 s", "0.55 → 0.60 s"]
  expect tab.texts(css(".proposal .findings li")) == [
    "Harbor feeder is held at 0.10 s, since it isn't fully checked against Lighthouse.",
    "Ridge Road can't wait longer for Harbor feeder, since that would crowd a device above it.",
  ]
  tab.click("Apply 2 changes")
  expect tab.is_visible("No allowed delays clear every flag.")
}

test "the summary tells a proposal that only saves time from one that clears no flag" {
  tab = open_device("Lighthouse")
  tab.click("Remove 3,300 A")
  tab.click("Apply 3 changes")
  expect tab.texts(css(".summary"))
    == ["Nothing is flagged, and no unlocked delay in a checked pair can be shorter."]
  tab.click(outline_row("Harbor feeder"))
  tab.type("Delay", "0.10 s")
  expect tab.texts(css(".summary")) == ["Nothing is flagged, but faults could be cleared sooner."]
  tab.click(outline_row("Ridge Road"))
  tab.type("Delay", "0.00 s")
  tab.click("Lock these settings")
  expect tab.texts(css(".summary")) == ["These clear no flags, but make none worse."]
}

test "delays that are set before any fault is entered aren't offered for zeroing" {
  tab = open_device("Incomer")
  tab.click("Remove branch")
  for delay in ["0.80 s", "0.40 s"] {
    tab.click("Add breaker")
    tab.type("Delay", delay)
  }

  expect tab.texts(css(".summary")) == ["Delays are graded once a fault has two devices above it."]
  expect tab.texts(css(".delays")).is_empty()
}
