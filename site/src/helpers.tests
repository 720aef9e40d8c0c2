// What the page tests share. The openings that they begin with are in rules/games.tests.
import json { Json }
import test_tabs { BrowserTab, css, open_blank_tab, wait }
import ./rules/moves { Move }

const save_key = "nine-friends"

data Save { moves: List<Move> }
Save is Json

pub fn as_save(played: [Move]) -> Text { json.encode(Save { moves: copy played }) }

pub fn stored_save(tab: BrowserTab) -> Text? { tab.stored(:local, save_key) }

pub fn saved_moves(tab: BrowserTab) -> List<Move> {
  json.decode<Save>(stored_save(tab) else panic("nothing has been saved")).moves
}

// An open page hears of this, as it would of another tab's save.
pub fn store_save(tab: BrowserTab, save: Str) { tab.store(:local, save_key, save) }

// Saves moves as another tab would, in the instant before this one hears of them.
pub fn save_unheard(tab: BrowserTab, played: [Move]) {
  tab.store(:local, save_key, as_save(played), is_heard: false)
}

// Opens the page on a save that holds these moves.
pub fn open_game(played: [Move]) -> BrowserTab {
  tab = open_blank_tab()
  store_save(tab, as_save(played))
  tab.visit("/")
  tab
}

// The eight friends, in the order that they sit.
pub const friend_names: List<Text> = [
  "Dee", "Marcus", "Priya", "Theo", "June", "Gus", "Noor", "Felix",
]

// An ending lists a full table like this.
pub const all_nine_names = "Dee, Marcus, Priya, Theo, June, Gus, Noor, Felix and you"

pub const go_on = "Go to next year’s dinner"
pub const share_out = "Share it out"
pub const share_field = css(".ask input")

// A name alone may also match the notebook's tab.
fn choose_seat(tab: BrowserTab, name: Str) { tab.click(css(".seat[aria-label={name}]")) }

// Chooses a friend, and reads the part of their card that the selector matches.
pub fn read_card(tab: BrowserTab, name: Str, selector: Str) -> Text {
  choose_seat(tab, name)
  tab.texts(css(".friend-card {selector}")).join(" ")
}

pub fn fair_share(tab: BrowserTab, name: Str) -> Text { read_card(tab, name, ".fair dd") }

pub fn mood(tab: BrowserTab, name: Str) -> Text { read_card(tab, name, ".mood") }

pub fn hint(tab: BrowserTab, name: Str) -> Text { read_card(tab, name, ".forecast") }

// Asks for a share, and leaves any flashback open.
pub fn propose(tab: BrowserTab, name: Str, dollars: Str) {
  choose_seat(tab, name)
  tab.type(share_field, dollars)
  tab.click(css(".ask > button"))
}

pub fn ask(tab: BrowserTab, name: Str, dollars: Str) {
  propose(tab, name, dollars)
  if tab.count(css("dialog")) > 0 { tab.press("escape") }
}

// Asks the eight friends for these amounts, in the order that they sit.
pub fn ask_everyone(tab: BrowserTab, dollars: Str) {
  for at, amount in dollars.words().list() { ask(tab, friend_names[at], amount) }
}

// Asking everyone for this leaves the player dining alone next year.
pub const what_they_had = "82.48 141.76 34.15 55.42 67.01 83.77 38.02 94.08"

// Cancels the circle with this route, telling any secret that's in the way.
pub fn cancel(tab: BrowserTab, route: Str) {
  tab.click(css("[role=tab]:last-child"))
  tab.click(css(".entry b", text: route))
  if tab.count(css(".vote button")) > 0 { tab.click(css(".vote button")) }
  choose(tab, "Cancel the circle")
}

pub fn choose(tab: BrowserTab, label: Str) { tab.click(css(".choice b", text: label)) }

// Which dinner the masthead says that it is.
pub fn dinner(tab: BrowserTab) -> Text { tab.texts(css(".masthead p")).join("") }

// What each of the nine pays, in the order that they sit, as the check shows it.
pub fn payments(tab: BrowserTab) -> Text { tab.texts(css(".receipt .pays")).join(" ") }

// The ending's buttons are within a window of this height, which hasn't been scrolled.
pub fn expect_buttons_in_view(tab: BrowserTab, height: F64) {
  wait(1s)
  expect tab.bounding_box(css(".masthead")).y == 0.0
  for label in tab.texts(css(".letter button")) {
    button = tab.bounding_box(label)
    expect 0.0 < button.y and button.y + button.height <= height
  }
}
