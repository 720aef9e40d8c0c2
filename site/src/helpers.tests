import json
import test_tabs { BrowserTab, css, open_blank_tab, wait }
import ./rules/moves { Move }

// Opens the page on a save that holds these moves.
pub fn open_game(played: List<Move>) -> BrowserTab {
  tab = open_blank_tab()
  tab.store(:local, "nine-friends", "\{\"moves\":{json.encode(played)}}")
  tab.visit("/")
  tab
}

pub const share_field = css(".ask input")

// Asks for a share, and leaves any flashback open.
pub fn propose(tab: BrowserTab, name: Str, dollars: Str) {
  tab.click(css(".seat[aria-label={name}]"))
  tab.type(share_field, dollars)
  tab.click(css(".ask > button"))
}

pub fn ask(tab: BrowserTab, name: Str, dollars: Str) {
  propose(tab, name, dollars)
  if tab.count(css("dialog")) > 0 { tab.press("escape") }
}

// Asks the eight friends for these amounts, in the order that they sit.
pub fn ask_everyone(tab: BrowserTab, dollars: Str) {
  names = ["Dee", "Marcus", "Priya", "Theo", "June", "Gus", "Noor", "Felix"]
  for at, amount in dollars.words().list() { ask(tab, names[at], amount) }
}

// Cancels the circle with this route, telling any secret that's in the way.
pub fn cancel(tab: BrowserTab, route: Str) {
  tab.click(css("[role=tab]:last-child"))
  tab.click(css(".entry b", text: route))
  if tab.count(css(".vote button")) > 0 { tab.click(css(".vote button")) }
  choose(tab, "Cancel the circle")
}

pub fn choose(tab: BrowserTab, label: Str) { tab.click(css(".choice b", text: label)) }

// What each of the nine pays, in the order that they sit, as the check shows it.
pub fn payments(tab: BrowserTab) -> Text { tab.texts(css(".receipt .pays")).join(" ") }

// The ending's buttons are within a window of this height, which hasn't been scrolled.
pub fn expect_buttons_in_view(tab: BrowserTab, height: F64) {
  wait(1s)
  expect tab.bounding_box(css(".masthead")).y == 0.0
  for label in tab.texts(css(".letter button")) {
    button = tab.bounding_box(label)
    expect 0.0 < button.y and button.y + button.height <= height
  }
}
