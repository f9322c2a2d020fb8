import json
import test_tabs { BrowserTab, css, open_blank_tab, open_tab, wait }
import ../rules/device { Device }
import ../rules/helpers { chain, locked, relay_breaker }
import ../rules/network { Network }
import ../rules/relay { Element }
import ../rules/standard_curves { Pickup }
import ../rules/study { Study }
import ../rules/town { town }
import ../rules/units { Amps, Millis }

// Picks a fault on the diagram, and watches its race to the end.
pub fn strike(tab: BrowserTab, fault: Str) {
  tab.click(fault)
  wait(2s)
}

pub fn enter(tab: BrowserTab, field: Str, text: Str) {
  tab.type(field, text)
  tab.press("enter")
}

pub fn totals(tab: BrowserTab) -> Text { tab.texts(css(".totals .badge")).join(", ") }

pub fn saved_study(tab: BrowserTab) -> Study {
  json.decode<Study>(tab.stored(:local, "study") else panic("no study is saved"))
}

// What's saved for a study of this network.
pub fn study_text(network: Network) -> Text { json.encode(Study { title: "Stored", network }) }

// The page hears of this as it would of another tab's edit.
pub fn store_network(tab: BrowserTab, network: Network) {
  tab.store(:local, "study", study_text(network))
}

// The simulated browser has no layout, and no undo of its own. Asking it for a layout is what moves
// a test to Chromium.
pub fn use_real_browser(tab: BrowserTab) { _ = tab.bounding_box(css("main")) }

pub fn outline_row(name: Str) -> Text { css(".device-row .name", text: name) }

pub fn outline_names(tab: BrowserTab) -> List<Text> { tab.texts(css(".device-row .name")) }

// The breakers' delays, in outline order.
pub fn outline_delays(tab: BrowserTab) -> List<Text> {
  tab.texts(css(".device-row .setting")).filter(text => text.starts_with("+"))
}

// Each row of Proposed delays, as in "Main 0.00 → 0.20 s".
pub fn change_rows(tab: BrowserTab) -> List<Text> {
  tab.texts(css(".change > b, .delays")).chunks(2).map(cells => cells.join(" "))
}

pub fn row_button(row: Int) -> Text { css(".change:nth-child({row}) button") }

// What each row says that it waits for. Just those rows' buttons are off.
pub fn waits(tab: BrowserTab) -> List<Text> {
  List.filled_by(tab.count(css(".change")), at => {
    said = tab.texts(css(".change:nth-child({at + 1}) .waits")).join("")
    expect tab.is_disabled(row_button(at + 1)) == not said.is_empty()
    said
  })
}

pub fn open_device(name: Str) -> BrowserTab {
  tab = open_tab("/")
  tab.click(outline_row(name))
  tab
}

pub fn open_file(tab: BrowserTab, bytes: [u8]) {
  tab.add_file("study.json", "application/json", bytes)
  tab.type(css("input[type=file]"), "study.json")
}

pub fn open_chain(devices: [Device]) -> BrowserTab { open_network(chain(devices)) }

pub fn open_network(network: Network) -> BrowserTab {
  tab = open_tab("/")
  store_network(tab, network)
  tab
}

// Main and Feeder are very inverse relays with a dial of 0.1, and steps from 0 to 1 s by 0.1.
pub fn main_relay(pickup: Pickup = 600, delay: Millis = 0, element: Element? = none) -> Device {
  Device { ..relay_breaker(1, pickup, delay, element), name: "Main", customers: 500 }
}

pub fn feeder_relay(
  faults: [Amps],
  pickup: Pickup = 200,
  delay: Millis = 0,
  element: Element? = none,
) -> Device {
  Device { ..relay_breaker(2, pickup, delay, element), name: "Feeder", customers: 100, faults }
}

// Two feeders with the same names, the second of which has its lower breaker locked.
pub fn open_two_mains() -> BrowserTab {
  open_network(Network([
    (0, main_relay()),
    (1, feeder_relay([3600])),
    (0, Device { ..main_relay(), id: 3 }),
    (1, locked(Device { ..feeder_relay([5000], delay: 200), id: 4 })),
  ]))
}

pub fn open_town() -> BrowserTab {
  tab = open_tab("/")
  tab.click("New")
  tab.click("Town study")
  tab
}

// The town's breakers, in an order in which none waits, with their ids and proposed delays.
pub const town_rows: List<(Text, Int, Millis)> = [
  ("T1 11 kV incomer", 1, 800),
  ("North feeder", 2, 550),
  ("Mill Lane recloser", 3, 300),
  ("Quarry recloser", 4, 50),
  ("South feeder", 8, 100),
]

// The town, with that many of those rows applied.
pub fn town_after(rows: Size) -> Network {
  network = town().network
  network.with_delays(network.devices.map(device => {
    town_rows[..rows].first_where(row => row.1 == device.id).map(row => row.2) else device.delay()
  }))
}

// Opens a study on a touch screen, scrolled to the foot of the page.
pub fn open_on_phone(network: Network) -> BrowserTab {
  tab = open_blank_tab()
  tab.add_touch_screen()
  tab.resize(390, 800)
  store_network(tab, network)
  tab.visit("/")
  tab.scroll_by(css(".proposal h2"), 0.0, 9000.0)
  wait(1s)
  tab
}

// Taps twice on the spot of the screen where the target was at first.
pub fn double_tap(tab: BrowserTab, target: Str, apart: Duration) {
  box = tab.bounding_box(target)
  for _ in 0..2 {
    page = tab.bounding_box(css("main"))
    tab.finger_down(
      css("main"),
      box.x + box.width / 2.0 - page.x,
      box.y + box.height / 2.0 - page.y,
    )
    wait(90ms)
    tab.finger_up()
    wait(apart - 90ms)
  }
}
