import test_tabs { css, open_tab }
import ../helpers { ask, cancel, choose, open_game, payments, propose }
import ../rules/games

with test_tabs

test "a circle with a secret in it can be canceled once that's told, and no money moves" {
  tab = open_tab("/")
  ask(tab, "Marcus", "100")
  ask(tab, "Dee", "80")
  expect tab.is_visible("Circles (0)")
  propose(tab, "June", "60")
  choose(tab, "It’s part of a circle")
  expect tab.name_of(css(".ring")) == "Marcus → Dee → June → Marcus"
  expect tab.texts(css(".vote b")) == ["Dee accepts", "June doesn’t know", "Marcus accepts"]
  expect tab.count(css(".choice")) == 0

  // Clockwise from Marcus at the top come the van, Dee, the coat, June and the thesis.
  for at, degrees in [60, 120, 180, 240, 300, 360] {
    expect (tab.attribute(css(".on-ring:nth-of-type({at + 1})"), "style") else "").contains(
      "{degrees}deg"
    )
  }

  expect tab.texts(css(".on-ring b")) == ["Dee", "June", "Marcus"]

  tab.click("Tell June")
  expect tab.texts(css(".vote strong")) == ["$450", "$400", "$200", "$120", "$150", "$140"]
  choose(tab, "Cancel the circle")
  expect payments(tab) == "$405.66 $80.00 $100.00 $0.00 $0.00 $60.00 $0.00 $0.00 $0.00"
  expect tab.count(css(".token")) == 0 and tab.is_visible("Circles (0)")
  expect tab.texts(css(".reckoning dd")) == ["$67.01", "+$10.00", "$77.01", "$60.00"]
}

test "a circle that one person refuses can't be canceled" {
  tab = open_tab("/")
  ask(tab, "Felix", "70")
  ask(tab, "Priya", "30")
  ask(tab, "Priya", "30")
  tab.click("Circles (1)")
  expect tab.texts(css(".entry :is(b, small)")) == ["Felix → Priya → Felix", "Someone refuses"]
  tab.click(css(".entry"))
  expect tab.texts(css(".vote :is(b, strong)"))
    == ["Priya refuses", "$35", "$500", "Felix accepts", "$120", "$60"]
  expect tab.count(css(".choice")) == 0
}

test "a circle of all nine shows each one's vote, and can't be canceled" {
  tab = open_game(games.four_rounds())
  tab.click("Circles (10)")
  tab.click(css(".entries li:last-child .entry"))
  expect tab.texts(css("dialog :is(.eyebrow, h2)")) == ["A circle of 9", "Someone refuses"]
  expect tab.texts(css(".vote b")).sorted() == [
    "Dee refuses", "Felix refuses", "Gus refuses", "June doesn’t know", "Marcus accepts",
    "Noor refuses", "Priya accepts", "Theo doesn’t know", "You accept",
  ]
  expect tab.texts(css(".vote button")).sorted() == ["Tell June", "Tell Theo"]
  expect tab.count(css(".choice")) == 0
}

test "the player is warned when a circle would cut someone loose" {
  tab = open_tab("/")
  ask(tab, "Gus", "80")
  propose(tab, "Noor", "10")
  choose(tab, "It’s part of a circle")
  expect tab.has_text(css(".choice"), "No thread would lead from you to Gus.")
}

test "a favor that's been canceled offers no way to spend it again" {
  tab = open_tab("/")
  ask(tab, "Gus", "80")
  ask(tab, "Noor", "10")
  cancel(tab, "Noor → Gus → Noor")
  tab.click("Favors (2)")
  expect tab.texts(css(".entry em")) == ["Canceled", "Canceled"]
  tab.click(css(".entry b", text: "The piano"))
  expect tab.count(css(".choice")) == 0
  expect tab.is_visible("This was canceled in a circle. It’s spent, and can’t be used again.")
}

test "the circles are listed with the most promising first" {
  tab = open_tab("/")
  for name in ["Felix", "Priya", "Priya", "Marcus", "Dee", "June", "Gus", "Noor"] {
    ask(tab, name, "10")
  }

  tab.click("Circles (3)")
  expect tab.texts(css(".entry :is(b, small)")) == [
    "Noor → Gus → Noor", "Everyone would accept",
    "Marcus → Dee → June → Marcus", "Someone has to be told first",
    "Felix → Priya → Felix", "Someone refuses",
  ]
}

test "Theo can't vote on the envelope, or give its value, until he's told" {
  tab = open_tab("/")
  for (name, dollars) in [
    ("Priya", "30"), ("Felix", "70"), ("Noor", "40"), ("Noor", "40"), ("Noor", "30"),
  ] {
    ask(tab, name, dollars)
  }

  propose(tab, "Noor", "30")
  choose(tab, "It’s part of a circle")
  expect tab.texts(css(".vote :is(b, strong)")) == [
    "Theo doesn’t know",
    "Noor accepts", "$250", "$100",
    "Felix accepts", "$120", "$80",
    "Priya accepts", "$600", "$500",
  ]
  expect tab.count(css(".choice")) == 0
  tab.click("Tell Theo")
  expect tab.texts(css(".vote :is(b, strong)"))[..3] == ["Theo accepts", "$380", "$50"]
  expect tab.texts(css(".choice b")) == ["Cancel the circle"]
}
