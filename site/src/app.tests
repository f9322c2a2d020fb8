import test_tabs { css, open_tab, wait }
import ./rules/example { example }
import ./views/helpers {
  change_rows, double_tap, open_on_phone, outline_row, saved_study, strike, totals,
}

with test_tabs

test "README.md's example runs as shown" {
  tab = open_tab("/")
  expect totals(tab) == "3 flagged, 2 unchecked, 30 clear"
  strike(tab, "1,100 A fault on Orchard Lane")
  expect tab.is_visible("Ridge Road trips before Orchard Lane")
  expect tab.texts(css(".lane .time"))[2..] == ["0.099 s", "0.213 s"]
  expect tab.texts(css(".podium dd"))[..2] == ["Ridge Road", "313 customers cut off"]

  expect change_rows(tab) == ["Ridge Road 0.00 → 0.30 s", "Hill feeder 0.40 → 0.55 s"]
  tab.click("Apply 2 changes")
  wait(2s)
  expect tab.is_visible("Orchard Lane trips first, as it should")
  expect tab.texts(css(".lane .time"))[2..] == ["0.399 s", "0.213 s"]
  expect tab.texts(css(".podium dd"))[..2] == ["Orchard Lane", "35 customers cut off"]
  expect totals(tab) == "0 flagged, 2 unchecked, 33 clear"
}

test "every tab fits a phone, and picking a device brings its form into view" {
  tab = open_tab("/")
  tab.resize(390, 800)
  expect not tab.overflows_horizontally(css(".night .scroller"))
  for name in ["Device", "All margins", "Race"] {
    tab.click(name)
    expect not tab.overflows_horizontally(css("html"))
  }

  tab.click(outline_row("Lighthouse"))
  wait(100ms)
  expect 0.0 <= tab.bounding_box("Name").y < 800.0
}

// A line can break at a plain space, but not at a no-break space. Controls' names are in brackets,
// and aren't drawn.
fn breakable_units(screen: Str) -> List<Text> {
  drawn = screen.split('[').list().map(piece => piece.cut(']').1 else piece).join(" ")
  words = drawn.split(' ').list()
  var found = List<Text>()
  for i in 1..words.size {
    unit = words[i].replace(".", "").replace(",", "")
    is_after_number = words[i - 1].bytes.last() is some(last) and last.is_digit()
    if is_after_number and ["s", "A", "customer", "customers"].has(unit) {
      found.push("{words[i - 1]} {unit}")
    }
  }

  found
}

test "no sentence can break between a number and its unit" {
  tab = open_tab("/")
  for name in ["Race", "Device", "All margins", "How it works"] {
    tab.click(name)
    expect breakable_units(tab.screen()) == []
  }
}

test "a slow double tap on a button that goes away is one step for Undo" {
  set_time_limit(240s)
  (before, button) = each(
    (outline_row("Orchard Lane"), "Remove 1,100 A"),
    (outline_row("Orchard Lane"), "Remove branch"),
    (outline_row("Ridge Road"), "Remove branch"),
    ("Race", "Apply 2 changes"),
    ("Race", "Apply Hill feeder"),
    ("Apply Hill feeder", "Apply Ridge Road"),
  )
  tab = open_on_phone(example().network)
  tab.click(before)
  wait(1s)
  study = saved_study(tab)
  tab.hover(button)
  double_tap(tab, button, 570ms)
  expect saved_study(tab) != study
  tab.click("Undo")
  expect saved_study(tab) == study
}

test "random use doesn't break the page" {
  set_time_limit(120s)
  open_tab("/").run_random_steps(80)
}
