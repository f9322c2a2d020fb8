import test_tabs { css, open_tab }
import ./helpers { strike }

with test_tabs

test "the page opens on a fault that darkens more than it should" {
  tab = open_tab("/")
  expect tab.texts(css(".tripped .place")) == ["Ridge Road"]
  expect tab.texts(css(".off .place")) == ["Ridge Road", "Orchard Lane", "Hilltop Farms"]
  expect tab.texts(css(".power-count")) == ["1,249 of 1,562 have power"]
}

test "picking another fault moves the outage" {
  tab = open_tab("/")
  strike(tab, "6,000 A fault on Harbor feeder")
  expect tab.texts(css(".off .place")) == ["Harbor feeder", "Fish Market", "Lighthouse"]
  expect tab.texts(css(".power-count")) == ["873 of 1,562 have power"]
}

test "the faults that are flagged or unchecked are marked" {
  tab = open_tab("/")
  expect tab.texts(css(".fault:has([aria-label='Out of order'])")) == ["1,100 A", "1,900 A"]
  expect tab.texts(css(".fault:has([aria-label='Too close'])")) == ["1,400 A"]
  expect tab.texts(css(".fault:has([aria-label='Unchecked'])")) == ["3,300 A"]
}

test "a name on the diagram opens its device" {
  tab = open_tab("/")
  tab.click("Edit Fish Market")
  expect tab.value("Name") == "Fish Market"
}

test "each lead comes from its parent's row, and is live as far as the open device" {
  tab = open_tab("/")
  expect tab.texts(css(".section:not(.fed) .place")) == ["Orchard Lane", "Hilltop Farms"]

  // A row is 58 pixels high, and a wire is 2 thick.
  expect tab.bounding_box(css(".section:has([aria-label='Edit Harbor feeder']) .lead")).height
    == 176.0
  expect tab.bounding_box(css(".section:has([aria-label='Edit Lighthouse']) .lead")).height == 60.0
}
