import test_tabs { BrowserTab, wait }

// Picks a fault on the diagram, and watches its race to the end.
pub fn strike(tab: BrowserTab, fault: Str) {
  tab.click(fault)
  wait(2s)
}
