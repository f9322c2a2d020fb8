import test_tabs { BrowserTab, css, open_tab }
import ../rules/example { example }
import ./helpers { enter, outline_names, outline_row, saved_study }

with test_tabs

// Only a real browser has an undo of its own, and asking for a layout moves a test to one.
fn open_real_tab() -> BrowserTab {
  tab = open_tab("/")
  _ = tab.bounding_box("Undo")
  tab
}

test "Ctrl+Z in a new breaker's name removes the breaker, and leaves the title" {
  tab = open_real_tab()
  enter(tab, "Study title", "Mine")
  tab.click("Add breaker")
  expect tab.is_focused("Name")
  tab.press("ctrl+z")
  expect tab.value("Study title") == "Mine" and outline_names(tab).size == 9
  tab.press("ctrl+shift+z")
  expect outline_names(tab).size == 10
  tab.press("ctrl+z")
  tab.click("Race")
  tab.reload()
  expect tab.value("Study title") == "Mine" and outline_names(tab).size == 9
}

test "Ctrl+Z takes back a fault and then a customer count, in that order" {
  customers = "Customers in its section"
  tab = open_real_tab()
  tab.click(outline_row("Hill feeder"))
  faults = tab.texts(css(".fault-currents li"))
  enter(tab, customers, "900")
  enter(tab, "Fault current in its section (A)", "4000")
  tab.press("ctrl+z")
  expect tab.texts(css(".fault-currents li")) == faults and tab.value(customers) == "900"
  tab.press("ctrl+z")
  expect tab.value(customers) == "420" and saved_study(tab) == example()
  tab.press("ctrl+shift+z")
  expect tab.value(customers) == "900"
}
