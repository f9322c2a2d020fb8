import csv
import json
import test_tabs { css, open_tab }
import ./helpers {
  change_rows, enter, open_file, open_town, outline_names, outline_row, strike, totals,
}

with test_tabs

test "a downloaded study opens as it was" {
  tab = open_tab("/")
  enter(tab, "Study title", "Graded")
  tab.click("Apply 2 changes")
  tab.click("Download")
  tab.click("New")
  tab.click("Blank study")
  tab.click("Replace")
  expect outline_names(tab).is_empty()

  expect tab.downloads()[0].name == "Graded.json"
  open_file(tab, tab.downloads()[0].body)
  expect tab.value("Study title") == "Graded"
  expect totals(tab) == "0 flagged, 2 unchecked, 33 clear"
}

test "a file with a delay off its steps is refused, and the study stays" {
  tab = open_tab("/")
  open_file(tab, json.encode(example()).replace(`"chosen":400`, `"chosen":401`))
  expect tab.has_text(css(".toast"), "That file isn't a study") and tab.is_disabled("Undo")
}

test "a file with an unknown field is refused by that name, and the study stays" {
  set_time_limit(120s)
  (good, bad, field) = each(
    (`"is_locked"`, `"is_lockd"`, "is_lockd"),
    (`"faults"`, `"fault"`, `.fault"`),
    (`"faults"`, `"fault currents"`, "fault currents"),
    (`"margins"`, `"margn"`, "margn"),
    (`"after_fuse"`, `"after_fuze"`, "after_fuze"),
    (`"depths"`, `"levels": [], "depths"`, "levels"),
    (`"points"`, `"shape": 1, "points"`, "shape"),
    (`"amps"`, `"volts": 1, "amps"`, "volts"),
    (`"fuse"`, `"fuse", "is_locked": true`, "is_locked"),
  )
  tab = open_tab("/")
  tab.click("Download")
  open_file(tab, tab.downloads()[0].body.replace(good, bad))
  expect tab.has_text(css(".toast"), "That file isn't a study")
    and tab.has_text(css(".toast"), field)
  expect tab.is_disabled("Undo") and tab.stored(:local, "study") is none
}

test "Undo brings back the study that a blank one replaced" {
  tab = open_tab("/")
  tab.click("New")
  tab.click("Blank study")
  expect tab.is_visible("There's nothing to race yet. Give a device a fault current.")
  tab.click("Undo")
  expect outline_names(tab).size == 9
}

test "a saved study that's damaged is owned up to" {
  tab = open_tab("/")
  tab.store(:local, "study", "oops")
  tab.reload()
  expect tab.has_text(css(".alert"), "couldn't be read")
}

test "the warning downloads exactly the text that couldn't be read" {
  tab = open_tab("/")
  enter(tab, "Study title", "Ærø “east”")
  saved = tab.stored(:local, "study") else panic("an edit is saved")
  damaged: Text = if each(true, false) {
    saved.first_bytes(saved.size - 3)
  } else {
    " not\r\n\tJSON \n"
  }

  tab.store(:local, "study", damaged)
  tab.reload()
  tab.click("Download its text")
  expect tab.downloads()[0].body.utf8() == damaged
  expect tab.stored(:local, "study") == damaged
}

test "one click on New or Open doesn't erase a study that someone has worked on" {
  tab = open_tab("/")
  enter(tab, "Study title", "A week's work")

  second = open_tab("/")
  match each("Blank study", "Example study", "Town study", "file") {
    "file" => open_file(second, json.encode(Study { ..example(), title: "A colleague's" }))
    item => {
      second.click("New")
      second.click(item)
    }
  }

  second.close()
  expect tab.value("Study title") == "A week's work"
}

test "Cancel keeps the study, and Replace opens the file" {
  (answer, title) = each(("Cancel", "Mine"), ("Replace", "Theirs"))
  tab = open_tab("/")
  enter(tab, "Study title", "Mine")
  open_file(tab, json.encode(Study { ..example(), title: "Theirs" }))
  tab.click(answer)
  expect tab.value("Study title") == title
}

test "New offers the town study, whose proposal clears its flags" {
  set_time_limit(120s)
  tab = open_town()
  expect totals(tab) == "20 flagged, 2 unchecked, 46 clear, 28 below pickup"
  strike(tab, "420 A fault on Quarry spur")
  expect tab.texts(css(".podium b")) == ["Quarry spur", "Quarry recloser"]
  expect not tab.screen().contains("certain")
  expect tab.texts(css(".lane .time"))
    == ["Below pickup", "14.34 s", "1.342 s", "0.552 s", "0.366 s"]
  expect change_rows(tab) == [
    "Quarry recloser 0.00 → 0.05 s",
    "Mill Lane recloser 0.00 → 0.30 s",
    "North feeder 0.00 → 0.55 s",
    "South feeder 0.00 → 0.10 s",
    "T1 11 kV incomer 0.00 → 0.80 s",
  ]
  tab.click("Apply 5 changes")
  expect totals(tab) == "0 flagged, 2 unchecked, 66 clear, 28 below pickup"
}

test "the untouched town study is replaced without a question" {
  tab = open_town()
  tab.click("New")
  tab.click("Blank study")
  expect outline_names(tab).is_empty()
}

test "a relay's settings outlast a reload and a file, and are on the settings sheet" {
  set_time_limit(120s)
  name = `Hospital, "A" wing`
  tab = open_town()
  tab.click("Apply 5 changes")
  tab.click(outline_row("Hospital"))
  enter(tab, "Name", name)
  tab.click("Edit curve")
  tab.click("Instantaneous element")
  tab.type("Instantaneous current (A)", "3000")
  tab.type("Instantaneous time (s)", "0.04")
  tab.click("Save curve")
  tab.click("Lock these settings")
  if each("reload", "file") == "reload" {
    tab.reload()
  } else {
    tab.click("Download")
    tab.click("New")
    tab.click("Blank study")
    tab.click("Replace")
    open_file(tab, tab.downloads()[0].body)
  }

  tab.click(css(".section:nth-child(9) .place"))
  expect tab.value("Name") == name and tab.is_checked("Lock these settings")
  expect tab.texts(css(".relay-summary dd"))
    == ["IEC very inverse", "200 A", "0.1", "0.04 s from 3,000 A"]

  tab.click("Settings sheet")
  sheet = tab.downloads().last() else panic("the sheet is downloaded")
  rows = csv.rows(sheet.body.utf8_lossy(), ',')[1..].map(row => row.join("|"))
  expect sheet.name == "Town study settings.csv" and rows.size == 11
  expect rows[0] == "T1 11 kV incomer|the supply|breaker|standard inverse|1200|0.1|||0.8|unlocked"
  expect rows[6] == "Church spur|Mill Lane recloser|fuse|Points||||||"
  expect rows[8] == "{name}|South feeder|breaker|very inverse|200|0.1|3000|0.04|0|locked"
}

test "a file with a misspelled relay setting is refused by that name" {
  tab = open_tab("/")
  open_file(tab, json.encode(town()).replace(`"dial"`, `"instant": 1, "dial"`))
  expect tab.has_text(css(".toast"), "relay.instant") and tab.is_disabled("Undo")
}
