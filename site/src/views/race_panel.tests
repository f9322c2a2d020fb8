import test_tabs { css, open_tab, wait }
import ../rules/relay { Element }
import ./helpers {
  enter, feeder_relay, main_relay, open_chain, open_device, open_town, outline_row, strike,
}

with test_tabs

test "an upset names the winner, its backup and who is cut off" {
  tab = open_tab("/")
  expect tab.texts(css(".outcome > *")) == [
    "Ridge Road trips before Orchard Lane",
    "The wrong device opens, and cuts off 278 customers needlessly.",
  ]
  expect tab.texts(css(".runner")) == ["Incomer", "Hill feeder", "Ridge Road", "Orchard Lane"]
  expect tab.texts(css(".lane .time")) == ["1.496 s", "0.802 s", "0.099 s", "0.213 s"]
  expect tab.texts(css(".podium dd"))
    == ["Ridge Road", "313 customers cut off", "Orchard Lane", "35 customers cut off"]
  expect tab.texts(css(".race .findings li"))
    == ["Ridge Road acts 0.114 s before Orchard Lane. It should be at least 0.15 s after."]
}

test "each lane stops at the share of its time that had passed" {
  tab = open_tab("/")
  expect tab.attribute(css(".level-2 .travel"), "style")?.contains("100%") == true
  expect tab.attribute(css(".level-3 .travel"), "style")?.contains("46.5%") == true
}

test "a narrow win, a clean win and an unchecked fault each say so" {
  tab = open_tab("/")
  strike(tab, "1,400 A fault on Hilltop Farms")
  expect tab.is_visible("Hilltop Farms trips first, but a margin is too small")
  strike(tab, "9,000 A fault on Incomer")
  expect tab.is_visible("Incomer trips first, as it should")
    and tab.is_visible("None in this study")
  strike(tab, "3,300 A fault on Lighthouse")
  expect tab.is_visible("Harbor feeder is first, of those that can be checked")
  expect tab.texts(css(".lane .time")).last() == "Unchecked"
  expect tab.texts(css(".power-count")) == ["873 of 1,562 have power (not certain)"]
}

test "the lights stay on until the race is over, and a second fault starts it again" {
  tab = open_tab("/")
  tab.click("9,000 A fault on Incomer")
  wait(1s)
  tab.click("2,400 A fault on Fish Market")
  wait(1s)
  expect tab.count(css(".off")) == 0 and not tab.is_visible("Fish Market trips first, as it should")
  expect tab.texts(css(".carrying .place")) == ["Incomer", "Harbor feeder", "Fish Market"]
  wait(1s)
  expect tab.texts(css(".off .place")) == ["Fish Market"]
  expect tab.is_visible("Fish Market trips first, as it should")
  tab.click("Replay")
  expect tab.count(css(".off")) == 0
}

test "with reduced motion, the result shows at once" {
  tab = open_tab("/")
  tab.set_reduced_motion(true)
  tab.click("2,400 A fault on Fish Market")
  expect tab.texts(css(".off .place")) == ["Fish Market"]
}

test "a winner and a backup aren't given as certain while a device is unchecked" {
  tab = open_device("Lighthouse")
  enter(tab, "Fault current in its section (A)", "9000")
  strike(tab, "9,000 A fault on Lighthouse")
  expect tab.texts(css(".podium dd"))
    == ["Incomer (not certain)", "1,562 customers cut off", "Unknown"]
}

test "a lone relay clears what's above its pickup, up to 30 times that" {
  tab = open_chain([feeder_relay([200, 201, 250, 2000, 6000, 6001])])
  tab.set_reduced_motion(true)
  for (amps, time, headline) in [
    ("200", "Below pickup", "Nothing clears this fault"),
    ("201", "270.00 s", "Feeder trips first, as it should"),
    ("250", "5.40 s", "Feeder trips first, as it should"),
    ("2,000", "0.15 s", "Feeder trips first, as it should"),
    ("6,000", "0.047 s", "Feeder trips first, as it should"),
    ("6,001", "Unchecked", "This fault can't be checked"),
  ] {
    tab.click("{amps} A fault on Feeder")
    expect tab.texts(css(".lane .time")) == [time] and tab.texts(css(".outcome h2")) == [headline]
  }
}

test "a fault that neither relay sees cuts off nobody, and one that one sees has no backup" {
  tab = open_chain([main_relay(delay: 500), feeder_relay([150, 500, 3600])])
  strike(tab, "150 A fault on Feeder")
  expect tab.is_visible("Nothing clears this fault")
  expect tab.texts(css(".power-count")) == ["600 of 600 have power"]

  strike(tab, "500 A fault on Feeder")
  expect tab.is_visible("Feeder trips, but has no backup")
  expect tab.texts(css(".lane .time")) == ["Below pickup", "0.90 s"]
  expect tab.texts(css(".podium dd")) == ["Feeder", "100 customers cut off", "No backup"]
  expect tab.texts(css(".power-count")) == ["500 of 600 have power"]
  expect tab.count(css(".race .findings li")) == 0

  strike(tab, "3,600 A fault on Feeder")
  expect tab.is_visible("Feeder trips first, as it should")
  expect tab.texts(css(".lane .time")) == ["0.77 s", "0.079 s"]
}

test "a fault that only the upper relay sees is out of order, with no backup" {
  tab = open_chain([main_relay(pickup: 300), feeder_relay([400, 3000], pickup: 500)])
  strike(tab, "400 A fault on Feeder")
  expect tab.texts(css(".outcome:has([aria-label='Out of order']) > *")) == [
    "Main trips instead of Feeder",
    "The wrong device opens, and cuts off 500 customers needlessly.",
  ]
  expect tab.texts(css(".lane .time")) == ["4.05 s", "Below pickup"]
  expect tab.texts(css(".podium dd")) == ["Main", "600 customers cut off", "No backup"]
  expect tab.texts(css(".race .findings li"))
    == ["Main sees this fault, but it's below the pickup of Feeder, which should act first."]
}

test "the race says when an instantaneous element acts, and not when the curve is sooner" {
  tab = open_chain([
    main_relay(delay: 500, element: Element { amps: 5500, time: 400 }),
    feeder_relay([1500, 5000, 6000], element: Element { amps: 5000, time: 50 }),
  ])
  strike(tab, "1,500 A fault on Feeder")
  expect tab.count(css(".race .findings li")) == 0
  strike(tab, "5,000 A fault on Feeder")
  expect tab.texts(css(".race .findings li"))
    == ["Feeder opens in 0.05 s, by its instantaneous element."]
  strike(tab, "6,000 A fault on Feeder")
  expect tab.texts(css(".race .findings li"))
    == ["Main would open in 0.40 s, by its instantaneous element."]
}

test "each unchecked device is listed once, however many pairs it's in" {
  set_time_limit(120s)
  tab = open_town()
  tab.click("Apply 5 changes")
  tab.click(outline_row("Quarry spur"))
  enter(tab, "Fault current in its section (A)", "3700")
  strike(tab, "3,700 A fault on Quarry spur")
  expect tab.texts(css(".race .findings li")) == [
    "Quarry recloser can't be checked, since 3,700 A is beyond its curve.",
    "Quarry spur can't be checked, since 3,700 A is beyond its curve.",
  ]
}
