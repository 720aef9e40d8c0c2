// What the page shows and allows while some of the friends are away.
import test_tabs { BrowserTab, css, open_tab }
import ./helpers { ask_everyone, choose, go_on, mood, open_game, propose, read_card }
import ./rules/games
import ./rules/moves { Move }

with test_tabs

fn without_priya_and_theo(then: List<Move> = []) -> BrowserTab {
  open_game(games.without_priya_and_theo() + [Move.go_on] + then)
}

test "those who stayed away have empty chairs, aren't on the check and can't be asked" {
  tab = open_game(games.without_priya_and_theo())
  tab.click(go_on)
  expect tab.texts(css(".vacant .place-card > *"))
    == ["Priya", "Gone for good", "Theo", "Gone for good"]
  expect tab.texts(css(".receipt .guest"))
    == ["You", "Dee", "Marcus", "June", "Gus", "Noor", "Felix"]
  expect tab.is_visible("Table 4 · party of 7") and tab.texts(css(".total dd")) == ["$556.10"]
  expect tab.texts(css(".receipt .had"))[3] == "$67.02"
  expect tab.is_visible("Ask Dee, Marcus, June, Gus, Noor and Felix.")
  tab.click("Dee")
  expect tab.texts(css(".reckoning dd")) == ["$82.48", "−$40.00", "−$2.00", "$40.48"]
  expect tab.is_visible("the haircut") and tab.count(css(".ask")) == 1
  tab.click("Theo")
  expect tab.count(css(".ask")) == 0
  expect tab.texts(css(".friend-card p")) == [
    "Theo couldn’t afford the bill at the first dinner, and will never come back or pass on an invitation.",
  ]
}

test "a friend who's gone for good keeps the face that they left with" {
  tab = without_priya_and_theo()
  for (name, face) in [("Priya", "angry"), ("Theo", "worried")] {
    expect mood(tab, name) == "Gone for good"
    expect tab.attribute(css(".friend-card .portrait"), "data-face") == face
  }
}

test "at a dinner for two, an absent friend's card says whether they're gone for good" {
  tab = open_tab("/")
  ask_everyone(tab, "10 198.21 34.15 55.42 67.01 83.77 38.02 94.08")
  tab.click("Pay the check")
  expect tab.is_visible("Dinner for two.") and tab.is_visible("Dee comes.")
  tab.click(go_on)
  expect tab.is_visible("Table 4 · party of 2") and tab.texts(css(".total dd")) == ["$131.45"]
  expect read_card(tab, "Dee", "[aria-label='An even half'] b") == "$65.72"
  expect [mood(tab, "Marcus"), mood(tab, "Gus")] == ["Gone for good", "Not here"]
  expect read_card(tab, "Marcus", "p").contains("was fed up with the bill at the first dinner")
  expect read_card(tab, "Gus", "p").contains("has nothing against coming back")
  expect read_card(tab, "Gus", ".note")
    .contains("to Gus without passing someone who’s gone for good")
}

test "a favor can't be mentioned without both of its people, and says who's missing" {
  (token, missing) = each(
    ("The haircut: Theo owes Dee", "Theo isn’t here"),
    ("The month on the couch: Priya owes Theo", "Priya and Theo aren’t here"),
    ("The bail money: Felix owes Priya", "Priya isn’t here"),
  )
  tab = without_priya_and_theo()
  tab.click(token)
  expect tab.texts(css(".missing"))
    == ["{missing}, so this can’t be mentioned or canceled tonight."]
  expect tab.texts(css(".choice b")) == ["Let it lie"]

  // Only someone who's at the table wants anything off the bill.
  expect tab.has_text(css(".choice"), "It nags at") == token.contains("haircut")
}

test "an absent friend isn't shown raising a favor, or speaking" {
  tab = without_priya_and_theo()
  tab.click("The haircut: Theo owes Dee")
  expect tab.texts(css("dialog .eyebrow")) == ["Theo remembered at an earlier dinner"]
  expect tab.texts(css(".opinion :is(b, strong)"))
    == ["Dee says", "$20", "Theo isn’t here, but would say", "$60"]
}

test "a guest can wake a secret that's kept from an absent friend, but it can't be told" {
  tab = without_priya_and_theo()
  propose(tab, "Noor", "40")
  expect tab.texts(css("dialog :is(.eyebrow, h2)")) == ["Noor remembers", "The envelope"]
  expect tab.texts(css(".opinion :is(b, strong)"))
    == ["Noor says", "$100", "Theo isn’t here, and doesn’t know.", "?"]
  expect tab.texts(css(".missing"))
    == ["Theo isn’t here, so this can’t be told, mentioned or canceled tonight."]
  expect tab.texts(css(".choice b")) == ["Keep it quiet"]
}

test "June can be told of the goldfish, though Theo, who raised it, has gone" {
  tab = without_priya_and_theo([:ask(:june, 67_02)])
  tab.click("The goldfish: You owe June")
  expect tab.has_text(
    css(".choices"),
    "The invitation would have a way to reach Dee, Marcus and June.",
  )
  choose(tab, "Tell June")
  expect tab.texts(css(".choice b")) == ["Mention it for $20", "Mention it for $45", "Let it lie"]
}

test "both of the airport run's prices warn that the invitation would no longer reach Felix" {
  tab = without_priya_and_theo()
  propose(tab, "Felix", "75")
  expect tab.texts(css("dialog h2")) == ["The airport run"]
  for price in ["$40", "$25"] {
    expect tab.has_text(
      css(".choice", showing: "Mention it for {price}"),
      "Felix couldn’t afford that share. The invitation would have no way to reach Felix.",
    )
  }
}

test "a circle says who's missing, and they accept nothing" {
  tab = without_priya_and_theo([:ask(:dee, 0)])
  tab.click("The wedding cake: Dee owes Priya")
  expect tab.has_text(css(".choices"), "Priya → Theo → Dee → Priya. Priya and Theo aren’t here.")
  choose(tab, "It’s part of a circle")
  expect tab.texts(css("dialog h2")) == ["Priya and Theo aren’t here"]
  expect tab.texts(css(".vote b")) == ["Theo isn’t here", "Dee accepts", "Priya isn’t here"]
  expect tab.count(css(".choice")) == 0
  tab.press("escape")
  tab.click("Circles (3)")
  expect tab.texts(css(".entry small"))
    == ["Everyone would accept", "Someone has to be told first", "Priya and Theo aren’t here"]
}

test "a circle offers no way to tell a secret while its other person is away" {
  // Dee can't afford the first dinner, and June never hears about the coat.
  tab = open_game(games.round([0; 8]) + [Move.ask(:dee, 596_68), :pay, :go_on])
  tab.click("The ruined coat: Dee owes June")
  choose(tab, "It’s part of a circle")
  expect tab.texts(css(".vote b")) == ["Dee isn’t here", "June doesn’t know", "Marcus accepts"]
  expect tab.is_visible("about the ruined coat, and can’t be told without Dee.")
  expect tab.count(css(".vote button")) == 0
}
