import json
import test_tabs { BrowserTab, css }
import ../rules/example { example }
import ../rules/helpers as rule_helpers { breaker, chain }
import ../rules/relay { Element, Relay }
import ./helpers {
  feeder_relay, main_relay, open_chain, open_device, open_file, outline_row, saved_study,
  store_network, strike, study_text, totals,
}

with test_tabs

test "extending a curve brings its unchecked fault into the study" {
  tab = open_device("Lighthouse")
  tab.click("Edit curve")
  tab.type("Amperes and seconds", "{tab.value("Amperes and seconds")}\n3300 0.012")
  tab.click("Save curve")
  expect totals(tab) == "3 flagged, 0 unchecked, 32 clear"
  strike(tab, "3,300 A fault on Lighthouse")
  expect tab.texts(css(".lane .time")).last() == "0.012 s"
}

test "a rising curve can't be saved, and Escape drops it" {
  tab = open_device("Lighthouse")
  tab.click("Edit curve")
  tab.type("Amperes and seconds", "100 1\n200 2")
  expect tab.is_visible("The time rises at 200\u{a0}A, but more current can't take longer.")
  expect tab.is_disabled("Save curve")
  tab.press("escape")
  tab.click("Discard")
  expect tab.is_disabled("Undo")
  tab.click("Edit curve")
  expect tab.value("Amperes and seconds").starts_with("100     13.333\n")
}

test "typed points aren't lost to Escape or a reload without a question" {
  is_edited = each(false, true)
  tab = open_device("Lighthouse")
  tab.click("Edit curve")
  if is_edited { tab.type("Amperes and seconds", "100 9\n9000") }

  if each("reload", "escape") == "reload" {
    tab.reload()
    expect tab.browser_messages().has("Leave site?") == is_edited
  } else if is_edited {
    tab.press("escape")
    tab.click("Keep editing")
    expect tab.value("Amperes and seconds") == "100 9\n9000"
  } else {
    tab.press("escape")
    expect tab.count(css("dialog")) == 0
  }
}

test "Escape only asks about a shape once it has filled in the points, and Cancel never asks" {
  tab = open_device("Orchard Lane")
  tab.click("Edit curve")
  tab.type("Rating (A)", "40")
  tab.press("escape")
  expect tab.count(css("dialog")) == 0 and tab.is_disabled("Undo")

  tab.click("Edit curve")
  expect tab.value("Rating (A)") == "100"
  tab.type("Rating (A)", "40")
  tab.click("Fill in points")
  tab.press("escape")
  expect tab.is_visible("Discard these points?")
  tab.click("Keep editing")
  tab.click("Cancel")
  expect tab.count(css("dialog")) == 0 and tab.is_disabled("Undo")
}

test "a standard shape fills in the points" {
  tab = open_device("Ridge Road")
  tab.click("Edit curve")
  tab.type("Start from a shape", "IEC very inverse")
  tab.type("Pickup (A)", "200")
  tab.type("Time dial", "0.2")
  tab.click("Fill in points")
  expect tab.value("Amperes and seconds").lines().has("2000    0.3")
}

test "a fuse's shape is filled in from its rating" {
  tab = open_device("Lighthouse")
  tab.click("Edit curve")
  tab.type("Rating (A)", "200")
  tab.click("Fill in points")
  expect tab.value("Amperes and seconds").lines().has("600     5")
}

test "a shape's fields and a relay's word their mistakes apart, and only a shape's dial takes a comma" {
  tab = open_device("Ridge Road")
  tab.click("Edit curve")
  tab.type("Start from a shape", "IEC very inverse")
  tab.type("Pickup (A)", "1")
  tab.click("Fill in points")
  expect tab.texts(css("dialog [role=alert]")) == ["Enter a current from 2 to 20,000 A."]
  tab.type("Pickup (A)", "200")
  tab.type("Time dial", "0,2")
  tab.click("Fill in points")
  expect tab.value("Amperes and seconds").starts_with("300     5.4\n")

  tab.type("Set by", "Relay settings")
  tab.type("Time dial", "0,2")
  expect tab.texts(css("dialog .alert")) == ["Enter a time dial from 0.01 to 10."]
  expect tab.is_disabled("Save curve")
  tab.type("Time dial", "0.2")
  tab.type("Pickup (A)", "1")
  expect tab.texts(css("dialog .alert")) == ["Enter a pickup from 2 to 20,000 A."]
}

test "a relay's points can be a millisecond from its race, at exactly half of one" {
  curve = Curve.relay(Relay { shape: :very_inverse, pickup: 75, dial: 0.185 })
  tab = open_chain([Device { ..feeder_relay([112]), curve }])
  expect tab.texts(css(".lane .time")) == ["5.063 s"]
  tab.click(outline_row("Feeder"))
  tab.click("Edit curve")
  tab.type("Set by", "Points")
  expect tab.value("Amperes and seconds").starts_with("112     5.062\n")
}

test "a locked device's curve can't be edited" {
  expect open_device("Incomer").is_disabled("Edit curve")
}

test "a curve isn't saved if another tab has locked its device meanwhile" {
  (first, second) = (open_device("Ridge Road"), open_device("Ridge Road"))
  first.click("Edit curve")
  first.type("Amperes and seconds", "100 9\n9000 9")
  second.click("Lock these settings")
  first.click("Save curve")
  expect totals(second) == "3 flagged, 2 unchecked, 30 clear"
  expect first.has_text(css(".toast"), "Ridge Road is locked")

  // What was typed is still there, to save once the lock is off.
  second.click("Lock these settings")
  first.click("Save curve")
  first.click("Race")
  expect first.texts(css(".lane .time"))[2] == "9.00 s"
}

test "the preview follows what's typed" {
  tab = open_device("Lighthouse")
  tab.click("Edit curve")
  expect tab.count(css("dialog .level-2 .crossing")) == 1
  tab.type("Amperes and seconds", "100 1\n4000 0.01")
  expect tab.count(css("dialog .level-2 .crossing")) == 2
}

test "points aren't saved to another study's device, or lost with their own" {
  set_time_limit(120s)
  (first, second) = (open_device("Ridge Road"), open_device("Ridge Road"))
  first.click("Edit curve")
  first.type("Amperes and seconds", "100 9\n9000 9")
  why = each("Ridge Road was renamed or replaced", "Ridge Road was removed")
  if why.ends_with("removed") {
    second.click("Remove branch")
  } else {
    open_file(second, json.encode(example()).replace("Ridge Road", "Mill Lane recloser"))
  }

  expect first.value("Amperes and seconds") == "100 9\n9000 9"
  expect first.is_disabled("Save curve") and first.has_text(css("dialog [role=alert]"), why)
  expect first.stored(:local, "study") is some(saved) and not saved.contains(`"time":9000`)
}

test "whichever field another tab changes, the points stay, and only go to the same device" {
  set_time_limit(120s)
  ridge = example().network.devices[2]
  (changed, why) = each(
    (Device { ..ridge, id: 30 }, "Ridge Road was removed"),
    (Device { ..ridge, name: "Summit" }, "Ridge Road was renamed or replaced"),
    (
      Device { ..ridge, curve: Curve.through([(1, 2), (3, 1)]) },
      "Ridge Road was given another curve",
    ),
    (Device { ..ridge, kind: :fuse }, ""),
    (Device { ..ridge, customers: 1, faults: [] }, ""),
  )
  tab = open_device("Ridge Road")
  tab.click("Edit curve")
  tab.type("Amperes and seconds", "100 9\n9000 9")
  store_network(tab, chain([changed]))
  expect tab.value("Amperes and seconds") == "100 9\n9000 9"

  if why.is_empty() {
    tab.click("Save curve")
    curve = Curve.through([(100, 9000), (9000, 9000)])
    expect tab.stored(:local, "study") == study_text(chain([Device { ..changed, curve }]))
    expect tab.count(css("dialog")) == 0
  } else {
    expect tab.is_disabled("Save curve")

    // Ids and names are reused, so one that looks the same afterward may be another device.
    store_network(tab, chain([ridge]))
    expect tab.is_disabled("Save curve") and tab.has_text(css("dialog [role=alert]"), why)
  }
}

fn question(tab: BrowserTab) -> Text { tab.texts(css("dialog.confirm p")).join(" ") }

test "Save curve asks about a rating that isn't in the points" {
  tab = open_device("Orchard Lane")
  tab.click("Edit curve")
  tab.type("Rating (A)", "40")
  tab.click("Save curve")
  expect question(tab) == "The rating under “Start from a shape” isn't in the points."
  tab.click("Keep editing")
  expect tab.value("Rating (A)") == "40" and tab.is_disabled("Undo")

  tab.click("Fill in points")
  tab.click("Save curve")
  expect tab.count(css("dialog")) == 0
  points = saved_study(tab).network.device(4)?.curve.to_points() else panic("the fuse is there")
  expect points[0].amps == 80 and points.last()?.amps == 2000
}

test "Save curve asks once about a relay's changed settings and its element" {
  relay = main_relay(element: Element { amps: 3000, time: 400 })
  tab = open_chain([relay])
  tab.click(outline_row("Main"))
  tab.click("Edit curve")
  tab.type("Pickup (A)", "900")
  tab.type("Set by", "Points")
  tab.click("Save curve")
  expect question(tab)
    == "The changed relay settings would be left out. The instantaneous element, 0.40 s from 3,000 A, would be removed."
  tab.click("Keep editing")
  tab.type("Set by", "Relay settings")
  expect tab.value("Pickup (A)") == "900" and saved_study(tab).network.devices == [relay]

  tab.type("Set by", "Points")
  tab.click("Save curve")
  tab.click("Save anyway")
  expect saved_study(tab).network.devices[0].curve == :points(relay.curve.to_points())
  expect tab.count(css("dialog")) == 0
}

type ShapeEdit = untouched | filled | changed | changed_after_filling

test "whatever is typed and on show, Save curve names just what it would leave out" {
  set_time_limit(480s)
  element = Element { amps: 3000, time: 400 }
  device = each(Device { ..breaker(1, 0), name: "Main" }, main_relay(element: element))
  shape =
    each(ShapeEdit.untouched, ShapeEdit.filled, ShapeEdit.changed, ShapeEdit.changed_after_filling)
  tab = open_chain([device])
  tab.click(outline_row("Main"))
  for (types_points, types_relay) in [(false, false), (true, false), (false, true), (true, true)] {
    for shown in ["Points", "Relay settings"] {
      tab.click("Edit curve")
      tab.type("Set by", "Points")
      if shape != :untouched { tab.type("Pickup (A)", "70") }
      if shape is :filled | :changed_after_filling { tab.click("Fill in points") }
      if shape == :changed_after_filling { tab.type("Pickup (A)", "100") }
      if types_points { tab.type("Amperes and seconds", "1 2\n3 1") }
      tab.type("Set by", "Relay settings")
      if types_relay { tab.type("Time dial", "3") }
      tab.type("Set by", shown)
      tab.click("Save curve")

      has_new_points = types_points or shape is :filled | :changed_after_filling
      expected = [
        shape is :changed | :changed_after_filling,
        has_new_points and shown != "Points",
        types_relay and shown == "Points",
        device.curve is :relay(_) and shown == "Points",
      ]
      said = question(tab)
      expect ["a shape", "changed points", "changed relay", "element"].map(it => said.contains(it))
        == expected[..]
      if expected.has(true) { tab.click("Save anyway") }

      saved = saved_study(tab).network.devices[0]
      expect tab.count(css("dialog")) == 0 and (saved.curve is :points(_)) == (shown == "Points")
      if saved != device { tab.click("Undo") }
    }
  }
}

test "a shape's fields are kept and asked about, even if they can't be read or aren't on show" {
  tab = open_device("Ridge Road")
  tab.click("Edit curve")
  points = tab.value("Amperes and seconds")
  tab.type("Start from a shape", "IEC very inverse")
  tab.type("Pickup (A)", "30000")
  tab.type("Time dial", "slow")
  tab.click("Fill in points")
  expect tab.texts(css("dialog [role=alert]")) == ["Enter a current from 2 to 20,000 A."]
  tab.type("Set by", "Relay settings")
  tab.click("Save curve")
  expect question(tab)
    == "The shape and pickup and time dial under “Start from a shape” aren't in the points."
  tab.click("Keep editing")
  tab.type("Set by", "Points")
  expect ["Start from a shape", "Pickup (A)", "Time dial", "Amperes and seconds"].map(
    it => tab.value(it)
  ) == ["very_inverse", "30000", "slow", points]
}

test "a field that's changed and changed back isn't asked about" {
  tab = open_device("Orchard Lane")
  tab.click("Edit curve")
  tab.type("Rating (A)", "40")
  tab.type("Rating (A)", "100")
  tab.click("Save curve")
  expect tab.count(css("dialog")) == 0
}

test "Save anyway doesn't save over what another tab did while the question was open" {
  theirs = chain([Device { ..example().network.devices[3], name: "Summit" }])
  tab = open_device("Orchard Lane")
  tab.click("Edit curve")
  tab.type("Amperes and seconds", "100 9\n9000 9")
  tab.type("Rating (A)", "40")
  tab.click("Save curve")
  store_network(tab, theirs)
  tab.click("Save anyway")
  expect tab.stored(:local, "study") == study_text(theirs) and tab.value("Rating (A)") == "40"
}
