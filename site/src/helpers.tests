import test_tabs { BrowserTab, css }

pub fn ask(tab: BrowserTab, name: Str, dollars: Str) {
  tab.click(css(".seat[aria-label={name}]"))
  tab.type("Share in dollars", dollars)
  tab.click(css(".ask > button"))
}

// What each of the nine pays, in the order that they sit, as the check shows it.
pub fn payments(tab: BrowserTab) -> Text { tab.texts(css(".receipt .pays")).join(" ") }
