import test_tabs { BrowserTab, css, open_tab }
import ../rules/helpers as rule_helpers { chain }
import ../rules/new_devices { new_breaker }
import ./helpers { open_town, store_network, strike }

with test_tabs

test "the page opens on a fault that darkens more than it should" {
  tab = open_tab("/")
  expect tab.texts(css(".tripped .place")) == ["Ridge Road"]
  expect tab.texts(css(".off .place")) == ["Ridge Road", "Orchard Lane", "Hilltop Farms"]
  expect tab.texts(css(".power-count")) == ["1,249 of 1,562 have power"]
}

test "picking another fault moves the outage" {
  tab = open_tab("/")
  strike(tab, "6,000 A fault on Harbor feeder")
  expect tab.texts(css(".off .place")) == ["Harbor feeder", "Fish Market", "Lighthouse"]
  expect tab.texts(css(".power-count")) == ["873 of 1,562 have power"]
}

test "the faults that are flagged or unchecked are marked" {
  tab = open_tab("/")
  expect tab.texts(css(".fault:has([aria-label='Out of order'])")) == ["1,100 A", "1,900 A"]
  expect tab.texts(css(".fault:has([aria-label='Too close'])")) == ["1,400 A"]
  expect tab.texts(css(".fault:has([aria-label='Unchecked'])")) == ["3,300 A"]
}

test "a name on the diagram opens its device" {
  tab = open_tab("/")
  tab.click("Edit Fish Market")
  expect tab.value("Name") == "Fish Market"
}

test "each lead comes from its parent's row, and is live as far as the open device" {
  tab = open_tab("/")
  expect tab.texts(css(".section:not(.fed) .place")) == ["Orchard Lane", "Hilltop Farms"]

  // A row is 58 pixels high, and a wire is 2 thick.
  expect tab.bounding_box(css(".section:has([aria-label='Edit Harbor feeder']) .lead")).height
    == 176.0
  expect tab.bounding_box(css(".section:has([aria-label='Edit Lighthouse']) .lead")).height == 60.0
}

fn open_feeder(depth: Size, like: Device, window_width: Int) -> BrowserTab {
  tab = open_tab("/")
  tab.resize(window_width, 768)
  store_network(tab, chain(List.filled_by(depth, id => Device { ..like, id })))
  tab
}

fn recloser() -> Device {
  Device { ..new_breaker(0), name: "Mill Lane recloser", customers: 1200, faults: [1100, 12_500] }
}

test "a feeder six deep shows every device, fault and house on a laptop" {
  tab = open_feeder(6, recloser(), 1366)
  expect not tab.overflows_horizontally(css(".night .scroller"))
  expect tab.count(css(".fault")) == 12 and tab.texts(css(".houses")) == List.filled(6, "1,200")
  expect not tab.overflows_horizontally(css(".section:last-child .place"))
  (frame, last) = (tab.bounding_box(css(".night")), tab.bounding_box(css(".section:last-child")))
  expect last.y + last.height <= frame.y + frame.height
}

test "whatever makes a feeder wide, it isn't cut off at any width of window" {
  set_time_limit(120s)
  (depth, like) = each(
    (8, recloser()),
    (6, Device { ..recloser(), name: "WEST MOOR MAIN", customers: 0, faults: [] }),
    (5, Device { ..recloser(), name: "A", customers: 100_000_000, faults: [] }),
    (3, Device { ..recloser(), name: "A", faults: [900, 8000, 20_000, 300_000] }),
  )
  tab = open_feeder(depth, like, 1100)
  for width in 1100..=1900 by 50 {
    tab.resize(width, 768)
    expect not tab.overflows_horizontally(css(".night .scroller"))
  }
}

test "all eleven of the town's sections show on a laptop, with no scrolling inside the diagram" {
  set_time_limit(120s)
  tab = open_town()
  tab.resize(1366, 800)
  (frame, last) = (tab.bounding_box(css(".scroller")), tab.bounding_box(css(".section:last-child")))
  expect tab.count(css(".section")) == 11 and not tab.overflows_horizontally(css(".scroller"))

  // The frame has 8 pixels of padding, which would scroll too.
  expect last.y + last.height + 8.0 <= min(frame.y + frame.height, 800.0)
}
