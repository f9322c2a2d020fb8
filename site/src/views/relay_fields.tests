import test_tabs { BrowserTab, css }
import ../rules/helpers as rule_helpers { chain }
import ../rules/relay { Element }
import ./helpers {
  change_rows, feeder_relay, main_relay, open_chain, open_device, outline_row, store_network,
  strike,
}

with test_tabs

fn relay_summary(tab: BrowserTab) -> List<Text> { tab.texts(css(".relay-summary dd")) }

fn edit_feeder(tab: BrowserTab) {
  tab.click(outline_row("Feeder"))
  tab.click("Edit curve")
}

fn times_at(tab: BrowserTab, amps: Str) -> List<Text> {
  strike(tab, "{amps} A fault on Feeder")
  tab.texts(css(".lane .time"))
}

test "a new breaker is a very inverse relay, which keeps its shape as points if it's made a fuse" {
  tab = open_device("Incomer")
  expect relay_summary(tab).is_empty()
  tab.click("Add breaker")
  expect relay_summary(tab) == ["IEC very inverse", "250 A", "0.1"]
  tab.type("Type", "Fuse")
  expect relay_summary(tab).is_empty()
  tab.click("Edit curve")
  expect tab.value("Amperes and seconds").lines().has("2500    0.15")
    and not tab.is_visible("Set by")
}

test "a relay is edited from its present values, as one step for Undo" {
  tab = open_chain([feeder_relay([201, 2000], delay: 200)])
  edit_feeder(tab)
  expect ["Shape", "Pickup (A)", "Time dial"].map(field => tab.value(field))
    == ["very_inverse", "200", "0.1"]
  tab.type("Shape", "IEC standard inverse")
  tab.click("Save curve")
  expect times_at(tab, "2,000") == ["0.497 s"]

  tab.click(outline_row("Feeder"))
  tab.type("Delay", "0.00 s")
  tab.click("Edit curve")
  tab.type("Shape", "IEC extremely inverse")
  tab.type("Time dial", "10")
  tab.click("Save curve")
  expect times_at(tab, "2,000") == ["8.081 s"] and times_at(tab, "201") == ["Unchecked"]
  tab.click("Undo")
  tab.click(outline_row("Feeder"))
  expect relay_summary(tab) == ["IEC standard inverse", "200 A", "0.1"]
}

test "an element has to be above the pickup, whichever of the two is changed" {
  tab = open_chain([feeder_relay([6000, 6001])])
  edit_feeder(tab)
  tab.click("Instantaneous element")
  expect tab.value("Instantaneous time (s)") == "0.05"
  tab.type("Instantaneous current (A)", "200")
  expect tab.is_disabled("Save curve")
  expect tab.texts(css("dialog .alert"))
    == ["The instantaneous current has to be above the pickup, which is 200 A."]
  tab.type("Instantaneous current (A)", "5000")
  tab.click("Save curve")
  expect relay_summary(tab) == ["IEC very inverse", "200 A", "0.1", "0.05 s from 5,000 A"]
  expect times_at(tab, "6,000") == ["0.047 s"] and times_at(tab, "6,001") == ["Unchecked"]

  edit_feeder(tab)
  tab.type("Pickup (A)", "5000")
  expect tab.is_disabled("Save curve")
  tab.click("Instantaneous element")
  tab.click("Save curve")
  expect relay_summary(tab) == ["IEC very inverse", "5,000 A", "0.1"]
  expect tab.texts(css(".fault-currents li")) == ["6,000 A", "6,001 A"]
}

test "a locked relay gets an element only while it's unlocked, and the proposal follows" {
  set_time_limit(120s)
  tab = open_chain([main_relay(), feeder_relay([1500, 5000], delay: 200)])
  tab.click(outline_row("Feeder"))
  tab.click("Lock these settings")
  expect tab.is_disabled("Edit curve")
  expect times_at(tab, "5,000") == ["0.184 s", "0.256 s"]
  expect change_rows(tab) == ["Main 0.00 → 0.40 s"]

  tab.click(outline_row("Feeder"))
  tab.click("Lock these settings")
  tab.click("Edit curve")
  tab.click("Instantaneous element")
  tab.type("Instantaneous current (A)", "5000")
  tab.click("Save curve")
  tab.click("Lock these settings")
  expect times_at(tab, "1,500") == ["0.90 s", "0.408 s"]
  expect times_at(tab, "5,000") == ["0.184 s", "0.05 s"]
  expect tab.has_text(css(".race .findings"), "by its instantaneous element")
  expect change_rows(tab) == ["Main 0.00 → 0.20 s"]
  expect tab.has_text(css(".summary"), "from 1 to 0.")

  tab.click(outline_row("Feeder"))
  tab.type("Fault current in its section (A)", "4999")
  tab.click("Add fault")
  expect change_rows(tab) == ["Main 0.00 → 0.40 s"]
}

test "a breaker's points can give way to a relay, and that to points" {
  tab = open_device("Ridge Road")
  tab.click("Edit curve")
  tab.type("Set by", "Relay settings")
  tab.type("Pickup (A)", "2800")
  tab.click("Save curve")
  expect relay_summary(tab) == ["IEC very inverse", "2,800 A", "0.1"]
  expect tab.texts(css(".fault-currents li")) == ["2,800 A, below pickup"]
  tab.click("Edit curve")
  tab.type("Set by", "Points")
  tab.click("Save curve")
  expect relay_summary(tab).is_empty()
  expect tab.texts(css(".fault-currents li")) == ["2,800 A, beyond its curve"]
}

test "typed settings aren't lost to Escape without a question" {
  tab = open_chain([feeder_relay([])])
  edit_feeder(tab)
  tab.type("Pickup (A)", "300")
  tab.press("escape")
  expect tab.is_visible("Discard these settings?")
}

test "settings aren't saved over another tab's, and stay to be copied" {
  changed =
    each(feeder_relay([], pickup: 201), feeder_relay([], element: Element { amps: 900, time: 50 }))
  tab = open_chain([feeder_relay([])])
  edit_feeder(tab)
  tab.type("Time dial", "0.3")
  store_network(tab, chain([changed]))
  expect tab.is_disabled("Save curve") and tab.value("Time dial") == "0.3"
  expect tab.has_text(
    css("dialog [role=alert]"),
    "was given another curve while this was open, so these settings",
  )
}

test "settings aren't saved to a breaker that another tab has locked or made a fuse" {
  (first, second) = (open_device("Ridge Road"), open_device("Ridge Road"))
  first.click("Edit curve")
  first.type("Set by", "Relay settings")
  second.click("Lock these settings")
  first.click("Save curve")
  expect first.has_text(css(".toast"), "Ridge Road is locked") and relay_summary(second).is_empty()
  second.click("Lock these settings")
  second.type("Type", "Fuse")
  expect first.is_disabled("Save curve") and first.has_text(css("dialog .alert"), "now a fuse")
}
