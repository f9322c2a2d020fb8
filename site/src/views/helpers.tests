import test_tabs { BrowserTab, css, open_tab, wait }

// Picks a fault on the diagram, and watches its race to the end.
pub fn strike(tab: BrowserTab, fault: Str) {
  tab.click(fault)
  wait(2s)
}

pub fn enter(tab: BrowserTab, field: Str, text: Str) {
  tab.type(field, text)
  tab.press("enter")
}

pub fn totals(tab: BrowserTab) -> Text { tab.texts(css(".totals .badge")).join(", ") }

pub fn outline_row(name: Str) -> Text { css(".device-row .name", text: name) }

pub fn outline_names(tab: BrowserTab) -> List<Text> { tab.texts(css(".device-row .name")) }

pub fn open_device(name: Str) -> BrowserTab {
  tab = open_tab("/")
  tab.click(outline_row(name))
  tab
}

pub fn open_file(tab: BrowserTab, bytes: [u8]) {
  tab.add_file("study.json", "application/json", bytes)
  tab.type(css("input[type=file]"), "study.json")
}
