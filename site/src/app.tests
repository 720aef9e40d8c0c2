// The page as a whole. Each view's own tests are beside it, in views/.
import test_tabs { css, open_tab }
import ./helpers { ask_everyone, choose, open_game, payments, propose }
import ./rules/games
import ./rules/moves { Move }

with test_tabs

test "the page leads from the first friend to the next, and flags anyone who's upset" {
  tab = open_tab("/")
  tab.click("Start with Marcus, who had the steak")
  tab.click("Ask Marcus to pay")
  choose(tab, "Let it lie")
  tab.click("Next, ask Dee")
  tab.click("Ask Dee to pay")
  choose(tab, "Keep it quiet")
  expect tab.texts(css(".seat .tag")) == ["Fed up", "Adrift"]
  expect tab.is_visible("Next, ask Priya")
}

test "the table and a flashback fit a phone and a tablet" {
  set_time_limit(120s)
  tab = open_tab("/")
  width = each(340, 390, 820)
  tab.resize(width, 800)
  propose(tab, "Marcus", "141.76")
  expect not tab.overflows_horizontally(css("dialog"))
  expect tab.bounding_box(css("dialog")).width <= F64(width)
  choose(tab, "Let it lie")
  expect not tab.overflows_horizontally(css("html"))
}

test "a toast doesn't stop a seat or Undo from being pressed" {
  set_time_limit(120s)
  tab = open_tab("/")

  // The window is tall enough that the page doesn't scroll Undo out from under the toast.
  tab.resize(390, 1200)
  propose(tab, "Priya", "30")
  choose(tab, "Mention it for $50")
  expect tab.bounding_box(css(".toast")).overlaps(tab.bounding_box("Undo"))
  tab.click("Undo")
  tab.click("Theo")
  expect payments(tab).starts_with("$615.66") and tab.is_visible("Ask Theo to pay")
}

test "pressing things at random breaks nothing" {
  set_time_limit(180s)
  tab = open_tab("/")
  ask_everyone(tab, "80 140 30 15 60 80 30 70")
  tab.run_random_steps(100)
}

test "pressing things at random breaks nothing in a later year, with friends away" {
  set_time_limit(180s)
  tab = open_game(games.without_priya_and_theo() + [Move.go_on] + games.round([0; 8]))
  tab.run_random_steps(60)
}
