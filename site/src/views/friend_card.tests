import test_tabs { BrowserTab, css, open_tab }
import ../helpers { ask, open_game }
import ../rules/games
import ../rules/moves { Move }

with test_tabs

const asking = "Keep asking to turn up a favor of your own."
const treating = "Treat someone to dinner."
const either = "Keep asking to turn up a favor of your own, or treat someone to dinner."

// What a friend's card says after it has said that they're adrift.
fn advice(tab: BrowserTab, name: Str) -> Text {
  tab.click(css(".seat[aria-label={name}]"))
  note = tab.texts(css(".friend-card .note")).join("")
  expect note.starts_with("Adrift: ")
  (note.cut_text("won’t get there.").1 else panic("it doesn't say why that matters")).trim()
}

test "in a new game, an adrift friend's card suggests both asking and a treat" {
  tab = open_tab("/")
  ask(tab, "June", "100")
  expect advice(tab, "June") == either
}

test "at a table of three, it suggests nothing, and then a treat once threads lead there" {
  tab = open_game(games.only_gus_and_noor() + [Move.go_on])
  expect advice(tab, "Felix") == ""
  for _ in 0..4 {
    for name in ["Gus", "Noor"] { ask(tab, name, "0") }
  }

  tab.click("Share it out")
  expect [advice(tab, "Gus"), advice(tab, "Felix")] == [treating, treating]
}
