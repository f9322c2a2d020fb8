import test_tabs { css, open_tab, wait }
import ./rules/example { example }
import ./views/helpers { double_tap, open_on_phone, outline_row, saved_study }

with test_tabs

test "every tab fits a phone, and picking a device brings its form into view" {
  tab = open_tab("/")
  tab.resize(390, 800)
  expect not tab.overflows_horizontally(css(".night .scroller"))
  for name in ["Device", "All margins", "Race"] {
    tab.click(name)
    expect not tab.overflows_horizontally(css("html"))
  }

  tab.click(outline_row("Lighthouse"))
  wait(100ms)
  expect 0.0 <= tab.bounding_box("Name").y < 800.0
}

// A line can break at a plain space, but not at a no-break space. Controls' names are in brackets,
// and aren't drawn.
fn breakable_units(screen: Str) -> List<Text> {
  drawn = screen.split('[').list().map(piece => piece.cut(']').1 else piece).join(" ")
  words = drawn.split(' ').list()
  var found = List<Text>()
  for i in 1..words.size {
    unit = words[i].replace(".", "").replace(",", "")
    is_after_number = words[i - 1].bytes.last() is some(last) and last.is_digit()
    if is_after_number and ["s", "A", "customer", "customers"].has(unit) {
      found.push("{words[i - 1]} {unit}")
    }
  }

  found
}

test "no sentence can break between a number and its unit" {
  tab = open_tab("/")
  for name in ["Race", "Device", "All margins", "How it works"] {
    tab.click(name)
    expect breakable_units(tab.screen()) == []
  }
}

test "a slow double tap on a button that goes away is one step for Undo" {
  set_time_limit(240s)
  (before, button) = each(
    (outline_row("Orchard Lane"), "Remove 1,100 A"),
    (outline_row("Orchard Lane"), "Remove branch"),
    (outline_row("Ridge Road"), "Remove branch"),
    ("Race", "Apply 2 changes"),
    ("Race", "Apply Hill feeder"),
    ("Apply Hill feeder", "Apply Ridge Road"),
  )
  tab = open_on_phone(example().network)
  tab.click(before)
  wait(1s)
  study = saved_study(tab)
  tab.hover(button)
  double_tap(tab, button, 570ms)
  expect saved_study(tab) != study
  tab.click("Undo")
  expect saved_study(tab) == study
}

test "random use doesn't break the page" {
  set_time_limit(120s)
  open_tab("/").run_random_steps(80)
}
