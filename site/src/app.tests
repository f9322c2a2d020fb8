import test_tabs { css, open_tab, wait }
import ./views/helpers { outline_row }

with test_tabs

test "every tab fits a phone, and picking a device brings its form into view" {
  tab = open_tab("/")
  tab.resize(390, 800)
  expect not tab.overflows_horizontally(css(".night .scroller"))
  for name in ["Device", "All margins", "Race"] {
    tab.click(name)
    expect not tab.overflows_horizontally(css("html"))
  }

  tab.click(outline_row("Lighthouse"))
  wait(100ms)
  expect 0.0 <= tab.bounding_box("Name").y < 800.0
}

test "random use doesn't break the page" {
  set_time_limit(120s)
  open_tab("/").run_random_steps(80)
}
