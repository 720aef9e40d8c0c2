import test_tabs { BrowserTab, css }

// Asks for a share, and leaves any flashback open.
pub fn propose(tab: BrowserTab, name: Str, dollars: Str) {
  tab.click(css(".seat[aria-label={name}]"))
  tab.type("Share in dollars", dollars)
  tab.click(css(".ask > button"))
}

pub fn ask(tab: BrowserTab, name: Str, dollars: Str) {
  propose(tab, name, dollars)
  if tab.count(css("dialog")) > 0 { tab.press("escape") }
}

pub fn choose(tab: BrowserTab, label: Str) { tab.click(css(".choice b", text: label)) }

// What each of the nine pays, in the order that they sit, as the check shows it.
pub fn payments(tab: BrowserTab) -> Text { tab.texts(css(".receipt .pays")).join(" ") }
