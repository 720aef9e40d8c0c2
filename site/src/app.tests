// The page as a whole. Each view's own tests are beside it, in views/.
import test_tabs { css, open_tab }
import ./helpers { ask_everyone, choose, open_game }
import ./rules/games
import ./rules/moves { Move }

with test_tabs

test "the page leads from the first friend to the next, and flags anyone who's upset" {
  tab = open_tab("/")
  tab.click("Start with Marcus, who had the steak")
  tab.click("Ask Marcus to pay")
  choose(tab, "Let it lie")
  tab.click("Next, ask Dee")
  tab.click("Ask Dee to pay")
  choose(tab, "Keep it quiet")
  expect tab.texts(css(".seat .tag")) == ["Fed up", "Adrift"]
  expect tab.is_visible("Next, ask Priya")
}

test "pressing things at random breaks nothing" {
  set_time_limit(180s)
  tab = open_tab("/")
  ask_everyone(tab, "80 140 30 15 60 80 30 70")
  tab.run_random_steps(100)
}

test "pressing things at random breaks nothing in a later year, with friends away" {
  set_time_limit(180s)
  tab = open_game(games.without_priya_and_theo() + [Move.go_on] + games.round([0; 8]))
  tab.run_random_steps(60)
}
