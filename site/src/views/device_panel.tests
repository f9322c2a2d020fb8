import json
import test_tabs { BrowserTab, css }
import ../rules/study { Study }
import ./helpers {
  change_rows, enter, open_device, outline_names, outline_row, strike, totals, use_real_browser,
}

with test_tabs

test "a delay that's set by hand is rechecked at once" {
  tab = open_device("Ridge Road")
  tab.type("Delay", "0.15 s")
  expect totals(tab) == "2 flagged, 2 unchecked, 31 clear"
}

test "a locked device leaves the proposal, and its settings can't be edited" {
  tab = open_device("Ridge Road")
  expect change_rows(tab).any(row => row.starts_with("Ridge Road"))
  tab.click("Lock these settings")
  expect not change_rows(tab).any(row => row.starts_with("Ridge Road"))
  expect tab.is_visible("Ridge Road can't wait longer for Orchard Lane, since it's locked.")
  expect ["Delay", "Allowed steps (s)", "Type"].all(field => tab.is_disabled(field))
}

test "the proposal keeps to the steps that are entered, and bad steps change nothing" {
  tab = open_device("Ridge Road")
  enter(tab, "Allowed steps (s)", "slow")
  expect tab.has_text(css(".device-fields [role=alert]"), "Write seconds")
    and tab.is_disabled("Undo")
  enter(tab, "Allowed steps (s)", "0.02, 0.26, 0.33")
  expect change_rows(tab)[0] == "Ridge Road 0.02 → 0.33 s"
  expect tab.is_focused("Allowed steps (s)") and tab.value("Delay") == "20"
  tab.click("Undo")
  expect tab.value("Allowed steps (s)") == "0 to 0.6 by 0.05"
}

test "new steps move the delay to the nearest without a notice, and to the shorter of two" {
  tab = open_device("Hill feeder")
  steps = tab.value("Allowed steps (s)")
  enter(tab, "Allowed steps (s)", "0, 1, 2")
  expect tab.value("Delay") == "0" and tab.count(css(".toast")) == 0
  expect totals(tab) == "8 flagged, 2 unchecked, 25 clear"
  tab.click("Undo")
  expect tab.value("Delay") == "400" and tab.value("Allowed steps (s)") == steps
  enter(tab, "Allowed steps (s)", "0.3, 0.5")
  expect tab.value("Delay") == "300"
}

test "the lock stays under the pointer as bad or corrected steps are left" {
  tab = open_device("Ridge Road")
  if each(false, true) { enter(tab, "Allowed steps (s)", "slow") }
  tab.type("Allowed steps (s)", each("0, 0.7", "0 0.7"))
  use_real_browser(tab)
  tab.click("Lock these settings")
  expect tab.is_checked("Lock these settings")
}

test "a name or a count that's left in its field goes to its own device" {
  tab = open_device("Hilltop Farms")
  tab.type("Name", "High Farms")
  tab.type("Customers in its section", "118")
  tab.click(outline_row("Lighthouse"))
  expect tab.value("Customers in its section") == "4"
  expect outline_names(tab)[4] == "High Farms"
  tab.click("Race")
  expect tab.is_visible("413\u{a0}customers cut off")
}

test "a fault current that's left in its field is checked" {
  tab = open_device("Fish Market")
  tab.type("Fault current in its section (A)", "400")
  tab.click(outline_row("Lighthouse"))
  expect tab.is_visible("400 A fault on Fish Market")
}

test "however a field is left, its entry is stored, or a notice quotes it" {
  set_time_limit(120s)
  (field, typed, is_valid) = each(
    ("Name", "Summit", true),
    ("Customers in its section", "77", true),
    ("Allowed steps (s)", "0, 0.7", true),
    ("Allowed steps (s)", "0 0.7", false),
    ("Fault current in its section (A)", "700", true),
    ("Fault current in its section (A)", "7 kA", false),
  )
  tab = open_device("Ridge Road")
  tab.type(field, typed)
  tab.click(each(outline_row("Lighthouse"), "Race"))
  expect tab.is_disabled("Undo") == not is_valid
  expect tab.texts(css(".toast")).count(notice => notice.contains(typed))
    == if is_valid { 0 } else { 1 }
}

test "a blank name and a negative count are refused" {
  tab = open_device("Lighthouse")
  enter(tab, "Name", "  ")
  enter(tab, "Customers in its section", "-3")
  expect tab.value("Name") == "Lighthouse" and tab.is_disabled("Undo")
}

test "fault currents are added once each, and removed" {
  tab = open_device("Fish Market")
  for typed in ["9,000", "9000", "500", "lots"] {
    enter(tab, "Fault current in its section (A)", typed)
  }

  expect tab.texts(css(".fault-currents li")) == ["500 A", "2,400 A", "9,000 A, beyond its curve"]
  expect tab.is_visible("Enter whole amperes, from 1 to 1,000,000.")
  expect totals(tab) == "3 flagged, 7 unchecked, 31 clear"
  tab.click("Remove 9,000 A")
  expect tab.texts(css(".fault-currents li")) == ["500 A", "2,400 A"]
}

test "the button adds a fault as one step, with no complaint" {
  tab = open_device("Fish Market")
  tab.type("Fault current in its section (A)", "400")
  tab.click("Add fault")
  expect tab.texts(css(".fault-currents :is(li, [role=alert])")) == ["400 A", "2,400 A"]
  tab.click("Undo")
  expect tab.is_disabled("Undo")
}

test "a fault can be removed while its replacement is still in the field" {
  tab = open_device("Orchard Lane")
  tab.type("Fault current in its section (A)", "1000")
  use_real_browser(tab)
  tab.click("Remove 1,900 A")
  tab.click("Name")
  expect tab.texts(css(".fault-currents li")) == ["1,000 A", "1,100 A"]
}

test "a branch can be moved without dragging, but not into itself" {
  tab = open_device("Hill feeder")
  expect not tab.texts(css("option")).has("Ridge Road")
    and tab.texts(css("option")).has("Lighthouse")
  tab.type("Fed from", "The supply")
  tab.click("Race")
  expect tab.texts(css(".runner")) == ["Hill feeder", "Ridge Road", "Orchard Lane"]
}

test "the form stays on its device when that's given another feeder" {
  tab = open_device("Harbor feeder")
  tab.type("Fed from", "The supply")
  tab.click("Add fuse")
  tab.click("Undo")
  expect tab.value("Name") == "Incomer"
  tab.type("Fed from", "Harbor feeder")
  expect tab.value("Name") == "Incomer"
}

test "a double click removes only one branch, and the race moves to a fault that's left" {
  tab = open_device("Ridge Road")
  tab.double_click("Remove branch")
  expect outline_names(tab)
    == ["Incomer", "Hill feeder", "School Street", "Harbor feeder", "Fish Market", "Lighthouse"]
  tab.click("Race")
  expect tab.texts(css(".race header p")) == ["9,000 A fault on Incomer"]
}

test "a study is built up from nothing" {
  tab = open_device("Incomer")
  tab.click("Remove branch")
  expect tab.is_visible("Begin with the device nearest the supply.")
  tab.click("Add breaker")
  tab.click("Add fuse")
  expect tab.is_focused("Name")
  enter(tab, "Customers in its section", "12")
  enter(tab, "Fault current in its section (A)", "800")
  strike(tab, "800 A fault on Fuse 2")
  expect tab.texts(css(".podium dd"))
    == ["Fuse 2", "12 customers cut off", "Breaker 1", "12 customers cut off"]
}

test "a fuse can become a breaker, and a fuse again" {
  tab = open_device("Lighthouse")
  tab.type("Type", "Breaker")
  expect tab.texts(css(".device-row .setting")).last() == "+0.00 s"
  tab.type("Type", "Fuse")
  expect tab.texts(css(".device-row .setting")).last() == "fuse"
}

test "a locked device's name, customers and faults can still be changed" {
  tab = open_device("Incomer")
  enter(tab, "Name", "Main")
  enter(tab, "Customers in its section", "8")
  enter(tab, "Fault current in its section (A)", "7000")
  strike(tab, "7,000 A fault on Main")
  expect tab.texts(css(".power-count")) == ["0 of 1,570 have power"]
}

// Each edit has to leave its mark, since one that touched the lock would be refused as a whole.
test "a locked device is still locked after every other edit, and a reload" {
  set_time_limit(120s)
  tab = open_device("Incomer")
  expect_lock_kept(tab, () => tab.click("Remove 9,000 A"))
  tab.reload()
  tab.click(outline_row("Incomer"))
  expect tab.is_checked("Lock these settings") and tab.count(css(".fault-currents li")) == 0

  expect_lock_kept(tab, () => enter(tab, "Name", "Main"))
  expect_lock_kept(tab, () => enter(tab, "Customers in its section", "8"))
  expect_lock_kept(tab, () => enter(tab, "Fault current in its section (A)", "7000"))
  expect_lock_kept(tab, () => tab.click("Apply 2 changes"))
  expect_lock_kept(tab, () => tab.click("Add fuse"))
  expect_lock_kept(tab, () => tab.type("Fed from", "Hill feeder"))
  expect_lock_kept(tab, () => tab.click("Remove branch"))
  expect_lock_kept(tab, () => tab.drag(outline_row("Harbor feeder"), outline_row("Ridge Road")))
  expect_lock_kept(tab, () => tab.click("Add breaker"))
  expect_lock_kept(tab, () => tab.click("Lock these settings"))
  expect_lock_kept(tab, () => tab.click("Lock these settings"))
  expect_lock_kept(tab, () => tab.type("Fed from", "The supply"))
  expect_lock_kept(tab, () => enter(tab, "Study title", "Renamed"))
  tab.click(outline_row("Main"))
  expect_lock_kept(tab, () => tab.type("Fed from", "Breaker 10"))
  tab.click("All margins")
  expect_lock_kept(tab, () => enter(tab, "Margin after a breaker (s)", "0.25"))
  expect_lock_kept(tab, () => enter(tab, "Margin after a fuse (s)", "0.1"))

  tab.reload()
  tab.click(outline_row("Main"))
  expect tab.is_checked("Lock these settings") and tab.value("Delay") == "800"
}

fn expect_lock_kept(tab: BrowserTab, make_edit: fn()) {
  before = tab.stored(:local, "study")
  make_edit()
  saved = tab.stored(:local, "study")
  expect saved != before
  expect saved is some(text)
    and json.try_decode<Study>(text)?.network.device(1) is some(incomer)
    and incomer.is_locked()
    and incomer.delay() == 800
}
