// The page as a whole. Each view's own tests are beside it, in views/.
import test_tabs { css, open_tab }
import ./helpers { ask_everyone, choose, mood, open_game, payments, propose }
import ./rules/games
import ./rules/moves { Move }

with test_tabs

test "the example first dinner in README.md plays as it's shown" {
  tab = open_tab("/")
  let_lie: List<Text> = ["Let it lie"]
  steps: List<(Text, Text, Text, List<Text>)> = [
    ("Marcus", "140", "The borrowed van", let_lie),
    ("Dee", "60", "The ruined coat", ["Tell June", "Let it lie"]),
    ("June", "85", "The retyped thesis", ["It’s part of a circle", "Cancel the circle"]),
    ("Priya", "30", "The month on the couch", ["Mention it for $50"]),
    ("Theo", "15", "The haircut", let_lie),
    ("Gus", "80", "The piano", let_lie),
    ("Noor", "35", "The cat", let_lie),
    ("Felix", "75", "The bail money", let_lie),
    ("Marcus", "165", "The calculus final", let_lie),
  ]
  for (name, dollars, flashback, choices) in steps {
    propose(tab, name, dollars)
    expect tab.texts(css("dialog h2")) == [flashback]
    for label in choices { choose(tab, label) }
  }

  expect mood(tab, "Priya") == "Fed up"
  expect payments(tab) == "$50.66 $60.00 $165.00 $80.00 $15.00 $85.00 $80.00 $35.00 $75.00"
  tab.click("Pay the check")
  expect tab.texts(css(".letter h2")) == ["A smaller table will do."]
  expect tab.texts(css(".letter li :is(b, small)")) == [
    "Dee comes.",
    "Still owes you dinner.",
    "Marcus comes.",
    "Still owes you for the calculus final.",
    "Theo comes.",
    "Still owes Dee for the haircut.",
    "Priya stays away.",
    "Still fed up about last year’s bill.",
    "June stays away.",
    "No hard feelings, but no open debt to bring them back.",
    "Gus stays away.",
    "No thread led from you to them.",
    "Noor stays away.",
    "No thread led from you to them.",
    "Felix stays away.",
    "No thread led from you to them.",
  ]
}

test "the page leads from the first friend to the next, and flags anyone who's upset" {
  tab = open_tab("/")
  tab.click("Start with Marcus, who had the steak")
  tab.click("Ask Marcus to pay")
  choose(tab, "Let it lie")
  tab.click("Next, ask Dee")
  tab.click("Ask Dee to pay")
  choose(tab, "Keep it quiet")
  expect tab.texts(css(".seat .tag")) == ["Fed up", "Adrift"]
  expect tab.is_visible("Next, ask Priya")
}

test "pressing things at random breaks nothing" {
  set_time_limit(180s)
  tab = open_tab("/")
  ask_everyone(tab, "80 140 30 15 60 80 30 70")
  tab.run_random_steps(100)
}

test "pressing things at random breaks nothing in a later year, with friends away" {
  set_time_limit(180s)
  tab = open_game(games.without_priya_and_theo() + [Move.go_on] + games.round([0; 8]))
  tab.run_random_steps(60)
}
