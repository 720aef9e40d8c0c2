import test_tabs { css, open_tab }
import ../helpers { ask, choose, open_game, propose }
import ../rules/games
import ../rules/moves { Move }

with test_tabs

test "the briefing and the count of favors speak of this year and this party" {
  tab = open_game(games.only_gus_and_noor() + [Move.go_on])
  expect tab.texts(css(".briefing p"))[0]
    .starts_with("Twenty-one years after the house on Alder Street, three of you")
  expect tab.texts(css(".briefing b")) == ["$170.76", "$65"]
  tab.click("Favors (9)")
  expect tab.is_visible("9 of 18 favors have come up.")
}

test "the list of favors says what became of each" {
  tab = open_tab("/")
  tab.click("Favors (0)")
  expect tab.is_visible("Nobody has brought anything up yet. Ask someone for a share.")
  ask(tab, "Marcus", "141.76")
  ask(tab, "Dee", "80")
  propose(tab, "Priya", "30")
  choose(tab, "Mention it for $50")
  tab.click("Favors (3)")
  expect tab.texts(css(".entry :is(b, small, em)")) == [
    "The month on the couch", "Priya owes Theo", "Mentioned, $50",
    "The ruined coat", "Dee owes June", "Secret",
    "The borrowed van", "Marcus owes Dee", "Open",
  ]
}
