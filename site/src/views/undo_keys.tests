import test_tabs { BrowserTab, css, open_tab }
import ../rules/example { example }
import ./helpers {
  change_rows, enter, open_device, outline_names, outline_row, saved_study, use_real_browser,
}

with test_tabs

fn open_real_tab() -> BrowserTab {
  tab = open_tab("/")
  use_real_browser(tab)
  tab
}

test "Ctrl+Z in a new breaker's name removes the breaker, and leaves the title" {
  tab = open_real_tab()
  enter(tab, "Study title", "Mine")
  tab.click("Add breaker")
  expect tab.is_focused("Name")
  tab.press("ctrl+z")
  expect tab.value("Study title") == "Mine" and outline_names(tab).size == 9
  tab.press("ctrl+shift+z")
  expect outline_names(tab).size == 10
  tab.press("ctrl+z")
  tab.click("Race")
  tab.reload()
  expect tab.value("Study title") == "Mine" and outline_names(tab).size == 9
}

test "Ctrl+Z takes back a fault and then a customer count, in that order" {
  customers = "Customers in its section"
  tab = open_real_tab()
  tab.click(outline_row("Hill feeder"))
  faults = tab.texts(css(".fault-currents li"))
  enter(tab, customers, "900")
  enter(tab, "Fault current in its section (A)", "4000")
  tab.press("ctrl+z")
  expect tab.texts(css(".fault-currents li")) == faults and tab.value(customers) == "900"
  tab.press("ctrl+z")
  expect tab.value(customers) == "420" and saved_study(tab) == example()
  tab.press("ctrl+shift+z")
  expect tab.value(customers) == "900"
}

// Tab finds the controls, so this covers any that's added later.
test "wherever the focus is, the keys do what the buttons do, but nothing in Search" {
  set_time_limit(240s)
  tab = open_real_tab()
  tab.click(outline_row("Hill feeder"))
  tab.click(each("Device", "All margins"))
  enter(tab, "Study title", "First")
  first = saved_study(tab)
  enter(tab, "Study title", "Second")
  second = saved_study(tab)

  var fields = 0
  while tab.count(css("tbody :focus, .danger:focus")) == 0 {
    is_in_search = tab.count(css("[type=search]:focus")) == 1
    fields += tab.count(css("input:focus"))
    tab.press("ctrl+z")
    expect saved_study(tab) == if is_in_search { second } else { first }
    expect tab.value("Study title") == saved_study(tab).title
    tab.press("ctrl+shift+z")
    expect saved_study(tab) == second and tab.value("Study title") == "Second"
    tab.press("tab")
  }

  expect fields >= 4
}

test "every text field outside a dialog, except Search, is a StudyInput" {
  tab = open_device("Hill feeder")
  (panel, fields) = each(("Device", 5), ("All margins", 3))
  tab.click(panel)
  expect tab.count(css("input[data-stored]")) == fields
  expect tab.count(css(":is(input:not([type]), [type=text], textarea):not([data-stored])")) == 0
}

test "in any of the study's fields, Ctrl+Z takes back the typing, and only then the last entry" {
  set_time_limit(240s)
  (panel, field, entry, stored, refused) = each(
    ("Device", "Study title", "Mine", "Mine", none),
    ("Device", "Name", "Summit", "Summit", none),
    ("Device", "Customers in its section", "0900", "900", some("-3")),
    ("Device", "Allowed steps (s)", "0.40,0.7", "0.4, 0.7", some("slow")),
    ("Device", "Fault current in its section (A)", "4000", "", some("lots")),
    ("All margins", "Margin after a breaker (s)", "0.25", "0.250", some("0")),
    ("All margins", "Margin after a fuse (s)", "0.1", "0.100", some("soon")),
  )
  tab = open_real_tab()
  tab.click(outline_row("Hill feeder"))
  tab.click(panel)
  at_first = tab.value(field)
  enter(tab, field, entry)
  (entered, study) = (tab.value(field), saved_study(tab))

  tab.press("7")
  typed = tab.value(field)
  for (key, text) in [
    ("ctrl+shift+z", typed),
    ("ctrl+z", entered),
    ("ctrl+shift+z", typed),
    ("ctrl+z", entered),
  ] {
    tab.press(key)
    expect tab.value(field) == text and saved_study(tab) == study and tab.is_focused(field)
  }

  // What's refused hasn't been entered either.
  if refused is some(text) {
    enter(tab, field, text)
    tab.press("ctrl+z")
    expect tab.value(field) == stored and saved_study(tab) == study
  }

  tab.press("ctrl+z")
  expect tab.value(field) == at_first and saved_study(tab) == example()
  tab.press("ctrl+shift+z")
  expect tab.value(field) == stored and saved_study(tab) == study
  tab.click("Race")
  expect saved_study(tab) == study
}

test "in a curve's dialog, the keys only change the field that has the focus" {
  set_time_limit(240s)
  fields = ["Amperes and seconds", "Pickup (A)", "Time dial"]
  tab = open_real_tab()
  enter(tab, "Study title", "Mine")
  study = saved_study(tab)
  tab.click(outline_row("Ridge Road"))
  tab.click("Edit curve")
  opened = fields.map(field => tab.value(field))
  for field in fields { tab.type(field, "7") }

  for at, target in fields[..] + ["Cancel"] {
    for _ in 0..3 { tab.press_in(target, "ctrl+z") }

    expect fields.map(field => tab.value(field))
      == List<Text>.filled_by(3, i => if i == at { opened[i] } else { "7" })
    expect tab.is_enabled("Save curve") == (at == 0)
    tab.press(if at == 0 { "ctrl+y" } else { "ctrl+shift+z" })
    expect fields.all(field => tab.value(field) == "7")
  }

  tab.click("Cancel")
  expect saved_study(tab) == study and tab.value("Study title") == "Mine"
}

test "Ctrl+Z leaves the study alone while How it works is open" {
  tab = open_real_tab()
  tab.click("Apply Hill feeder")
  tab.click("How it works")
  tab.press("ctrl+z")
  tab.click("Close")
  expect change_rows(tab) == ["Ridge Road 0.00 → 0.30 s"]
  tab.press("ctrl+z")
  expect change_rows(tab) == ["Ridge Road 0.00 → 0.30 s", "Hill feeder 0.40 → 0.55 s"]
}

test "typing that's put back is entered as it's left, and Search takes back only its own" {
  tab = open_real_tab()
  tab.click("All margins")
  tab.type("Search", "Orchard")
  tab.type("Study title", "Ærø 𝄞")
  tab.press("ctrl+z")
  tab.press("ctrl+shift+z")
  for _ in 0..2 { tab.press_in("Search", "ctrl+z") }

  expect tab.value("Search") == "" and saved_study(tab).title == "Ærø 𝄞"
}

test "typing isn't taken back to steps that another tab has replaced" {
  (first, second) = (open_real_tab(), open_real_tab())
  for tab in [first, second] { tab.click(outline_row("Ridge Road")) }

  first.type("Allowed steps (s)", "0, 0.7")
  enter(second, "Allowed steps (s)", "0, 0.9")
  first.press("ctrl+z")
  first.click("Race")
  expect saved_study(first).network.device(3)?.choices() == some([0, 900])
}
