import test_tabs { css, open_tab }
import ../helpers {
  all_nine_names, ask, ask_everyone, cancel, choose, go_on, open_game, payments, propose,
  what_they_had,
}
import ../rules/games
import ../rules/moves { Move }

with test_tabs

const fed_up = "Still fed up about last year’s bill."
const broke = "Couldn’t afford last year’s dinner, and won’t risk another."
const no_chain = "No thread led from you to them."

test "a well-played evening brings all nine back" {
  tab = open_game(games.settled())
  ask_everyone(tab, "100 166 47 15 85 85 55 75")
  expect payments(tab) == "$17.66 $100.00 $166.00 $47.00 $15.00 $85.00 $85.00 $55.00 $75.00"
  tab.click("Pay the check")
  expect tab.texts(css(".letter :is(.eyebrow, h2)"))
    == ["One year later · 9 of 9 at the table", "The same table, please."]
  expect tab.count(css(".vacant")) == 0 and tab.count(css(".strand")) == 9
  expect tab.is_visible("Of the 16 favors that came up, you mentioned 0, canceled 7 and let 9 lie.")
}

test "the ending leaves a chair empty for each friend who stays away, and says why" {
  tab = open_game(games.settled())
  ask_everyone(tab, "101 132 47 15 85 85 55 76")
  tab.click("Pay the check")
  expect tab.texts(css(".vacant b")) == ["Dee", "Priya", "Gus", "Noor", "Felix"]
  expect tab.texts(css(".letter li :is(b, small)")) == [
    "Marcus comes.",
    "Still owes you for the calculus final.",
    "Theo comes.",
    "Still owes you dinner.",
    "June comes.",
    "You still owe June for the goldfish.",
    "Dee stays away.",
    "Still fed up about last year’s bill.",
    "Priya stays away.",
    "Would have come with Felix, who isn’t coming.",
    "Gus stays away.",
    "Would have come with Felix, who isn’t coming.",
    "Noor stays away.",
    "Would have come with Gus, who isn’t coming.",
    "Felix stays away.",
    "Couldn’t afford last year’s dinner, and won’t risk another.",
  ]
  expect tab.count(css(".strand")) == 3
}

test "a friend who's content, but owes and is owed nothing, drifts away" {
  tab = open_game(games.settled())
  cancel(tab, "Noor → Gus → Noor")
  ask_everyone(tab, "100 166 47 15 85 85 55 75")
  tab.click("Pay the check")
  expect tab.texts(css(".vacant b")) == ["Noor"]
  expect tab.texts(css(".absent :is(b, small)"))
    == ["Noor stays away.", "No hard feelings, but no open debt to bring them back."]
}

test "the ending counts the favors that were mentioned" {
  tab = open_tab("/")
  propose(tab, "Priya", "30")
  choose(tab, "Mention it for $50")
  ask_everyone(tab, what_they_had)
  tab.click("Pay the check")
  expect tab.is_visible("Of the 9 favors that came up, you mentioned 1, canceled 0 and let 8 lie.")
}

test "the headline counts the guests" {
  expect [1, 2, 3, 5, 6, 7, 8, 9].map(count => Text(epilogues.headline(count, true))) == [
    "A table for one.",
    "Dinner for two.",
    "A smaller table will do.",
    "A smaller table will do.",
    "Most of the old crowd.",
    "Most of the old crowd.",
    "One empty chair.",
    "The same table, please.",
  ]
}

test "nobody owes a dinner to a player who pays only for their own" {
  tab = open_tab("/")
  ask_everyone(tab, "0 0 0 0 0 0 0 0")
  ask(tab, "Theo", "596.69")
  expect payments(tab).starts_with("$48.97 ") and tab.count(css(".strand.treat")) == 0
  tab.click("Dee")
  expect tab.texts(css(".friend-card .mood")) == ["Content"]
  tab.click("Pay the check")
  expect tab.is_visible("A table for one.")
  expect tab.texts(css(".absent small"))
    == [no_chain, no_chain, fed_up, broke, no_chain, no_chain, no_chain, no_chain]
}

test "one cent more than the player's own dinner treats six friends" {
  tab = open_tab("/")
  ask_everyone(tab, "0 0 0 0 0 0 0 0")
  ask(tab, "Theo", "596.68")
  expect payments(tab).starts_with("$48.98 ") and tab.count(css(".strand.treat")) == 6
  tab.click("Pay the check")
  expect tab.texts(css(".vacant b")) == ["Priya", "Theo"]
  expect tab.texts(css(".letter li:not(.absent) small"))
    == List.filled(6, Text("Still owes you dinner."))
}

test "friends whom no chain joins to the player don't blame each other" {
  tab = open_tab("/")
  ask_everyone(tab, "82.48 141.76 34.15 55.42 67.01 60 30 120")
  tab.click("Pay the check")
  expect tab.texts(css(".absent small"))
    == [fed_up, no_chain, no_chain, broke, no_chain, no_chain, no_chain, broke]
}

test "a friend would have come with whoever is just before them on a shortest chain" {
  tab = open_tab("/")
  ask_everyone(tab, "82.48 141.76 34.15 55.42 67.01 60 30 120")
  for dollars in ["90", "90", "120"] { ask(tab, "Felix", dollars) }

  tab.click("Pay the check")
  expect tab.texts(css(".absent small")) == [
    fed_up,
    "Would have come with Dee, who isn’t coming.",
    fed_up,
    broke,
    "Would have come with Marcus, who isn’t coming.",
    "Would have come with Felix, who isn’t coming.",
    "Would have come with Felix, who isn’t coming.",
    broke,
  ]
}

test "a player who'd dine alone is offered no next dinner" {
  tab = open_tab("/")
  ask_everyone(tab, what_they_had)
  tab.click("Pay the check")
  expect tab.is_visible("A table for one.") and not tab.is_visible(go_on)
}

test "a game that ends early, with a table for one, shows the dinners that there were" {
  tab = open_game(
    games.only_gus_and_noor() + [Move.go_on, :ask(:noor, 38_02), :ask(:gus, 83_77), :pay]
  )
  expect tab.is_visible("A table for one.") and not tab.is_visible(go_on)
  expect tab.texts(css(".history tbody :is(th, td)"))
    == ["The first", all_nine_names, "$645.66", "The second", "Gus, Noor and you", "$170.76"]
}

test "a later ending says which bill drove each friend off" {
  second = [Move.go_on] + games.round([0; 8]) + [Move.ask(:marcus, 500_00), :pay]
  tab = open_game(games.without_priya_and_theo() + second)
  expect tab.texts(css(".absent :is(b, small)")) == [
    "Marcus stays away.",
    "Couldn’t afford last year’s dinner, and won’t risk another.",
    "Priya stays away.",
    "Still fed up about the first dinner’s bill.",
    "Theo stays away.",
    "Couldn’t afford the first dinner, and won’t risk another.",
  ]
  expect tab.has_text(css(".letter"), "favors that came up in two dinners")
}

test "a table of three that hasn't shrunk is a few of the old crowd" {
  tab = open_game(games.then_noor_and_felix())
  expect tab.texts(css(".letter li:not(.absent) b")) == ["Noor comes.", "Felix comes."]
  expect tab.texts(css(".letter :is(h2, .moral)")) == [
    "A few of the old crowd.",
    "Someone proposes a toast to absent friends. Starting from the first dinner, there was a way to keep all nine.",
  ]
}
