// Games that go on from one dinner to the next.
import test_tabs { BrowserTab, css }
import ./helpers {
  all_nine_names, ask, ask_everyone, cancel, choose, dinner, fair_share, friend_names, go_on,
  open_game, payments, propose,
}
import ./rules/games
import ./rules/moves { Move }

with test_tabs

// This is the table a year after `games.all_nine`.
pub fn expect_second_dinner_for_nine(tab: BrowserTab) {
  expect dinner(tab) == "The second dinner of three" and tab.count(css(".vacant")) == 0
  expect payments(tab) == "$652.75 $0.00 $0.00 $0.00 $0.00 $0.00 $0.00 $0.00 $0.00"
  expect tab.texts(css(".receipt .had"))[3] == "$41.24"
  expect friend_names.map(name => fair_share(tab, name)).join(" ")
    == "$70.96 $138.52 $31.39 $75.42 $60.02 $59.54 $26.04 $61.16"
  expect tab.count(css(".strand.open")) == 9 and tab.count(css(".strand")) == 9
}

test "all nine go on to a second dinner, and remember the first" {
  set_time_limit(120s)
  tab = open_game(games.settled())
  expect dinner(tab) == "The first dinner of three"
  ask_everyone(tab, "100 155 40 15 80 72 44 75")
  expect payments(tab).starts_with("$64.66 ")
  tab.click("Pay the check")
  tab.click(go_on)
  expect tab.is_focused(css(".dining-table")) and tab.count(css(".briefing")) == 1
  expect_second_dinner_for_nine(tab)
  tab.reload()
  expect_second_dinner_for_nine(tab)

  tab.click("Dee")
  expect tab.texts(css(".reckoning :is(dt, dd)"))[2..4] == ["Paid too much last year", "−$9.52"]
  ask(tab, "Theo", "40")
  expect tab.texts(css(".reckoning :is(dt, dd)"))[2..4] == ["Was treated last year", "+$20.00"]
  expect tab.texts(css(".suggestions b")).last() == "$40.00"
  tab.click("Favors (16)")
  tab.click(css(".entry b", text: "The borrowed van"))
  expect tab.count(css(".choice")) == 0 and tab.count(css(".spent")) == 1
  tab.press("escape")

  for _ in 0..2 { tab.click("Undo") }

  expect dinner(tab) == "After the first dinner of three"
    and tab.is_visible("The same table, please.")
}

test "a dinner for three wins four friends back" {
  tab = open_game(games.only_gus_and_noor())
  tab.click(go_on)
  expect tab.texts(css(".receipt .guest")) == ["You", "Gus", "Noor"]
  expect payments(tab) == "$170.76 $0.00 $0.00"
  cancel(tab, "Noor → Gus → Noor")
  tab.click("Felix")
  expect tab.texts(css(".friend-card .mood")) == ["Not here"]
  expect tab.has_text(css(".friend-card"), "Adrift:")
  for (name, dollars, title) in [
    ("Noor", "18", "The night in the ER"),
    ("Gus", "80", "The broken guitar"),
    ("Gus", "88", "The tuxedo"),
  ] {
    propose(tab, name, dollars)
    expect tab.texts(css("dialog h2")) == [title]
    tab.press("escape")
  }

  expect payments(tab) == "$64.76 $88.00 $18.00" and tab.count(css(".adrift")) == 0
  tab.click("Pay the check")
  expect tab.is_visible("Still owes you dinner.")
  tab.click(go_on)
  expect dinner(tab) == "The third dinner of three"
  expect tab.texts(css(".vacant b")) == ["Priya", "Theo"]
  expect [fair_share(tab, "Noor"), fair_share(tab, "Dee")] == ["$58.02", "$40.48"]
}

// Asks each friend for nothing, and returns the flashbacks that have only just woken.
fn wake_with_nothing(tab: BrowserTab) -> List<Text> {
  var woken = List<Text>()
  for name in friend_names {
    propose(tab, name, "0")
    if tab.texts(css("dialog .eyebrow")) == ["{name} remembers"] {
      woken.push("{name}: {tab.texts(css("dialog h2"))[0]}")
    }

    tab.press("escape")
  }

  woken
}

test "all nine can come three years running, and the last ending shows each year's check" {
  set_time_limit(120s)
  tab = open_game(games.all_nine())
  tab.click(go_on)
  expect wake_with_nothing(tab) == ["Marcus: The tuxedo", "Gus: The amplifier"]
  expect tab.texts(css(".receipt .note b")) == ["$570.63", "$587.75"]
  tab.click("The tuxedo: Marcus owes Gus")
  choose(tab, "Mention it for $80")
  ask_everyone(tab, "75 218 38 40 66 44 36 71")
  tab.click("Pay the check")
  expect tab.count(css(".history")) == 0
  tab.click(go_on)
  expect [fair_share(tab, "Marcus"), fair_share(tab, "Gus")] == ["$141.76", "$43.31"]
  expect wake_with_nothing(tab) == ["Marcus: The driving lessons", "Priya: The wedding toast"]
  tab.click("The wedding toast: Priya owes June")
  choose(tab, "Mention it for $65")
  ask_everyone(tab, "86 155 101 40 49 60 35 62")
  tab.click("Pay the check")
  expect tab.is_visible("One year later · 9 of 9 at the table") and not tab.is_visible(go_on)
  expect tab.texts(css(".history tbody :is(th, td)")) == [
    "The first", all_nine_names, "$645.66",
    "The second", all_nine_names, "$652.75",
    "The third", all_nine_names, "$652.75",
  ]

  tab.click("Play the evening again")
  expect tab.is_visible("Play the third dinner again?")
  tab.press("escape")
  expect tab.count(css(".history")) == 1
  tab.click("Play the evening again")
  tab.click("Yes, play it again")
  expect dinner(tab) == "The third dinner of three" and payments(tab).starts_with("$652.75 ")
  expect tab.is_focused(css(".dining-table"))
  tab.click("Favors (18)")
  expect tab.texts(css(".entry :is(b, em)"))[..4]
    == ["The amplifier", "Open", "The tuxedo", "Mentioned, $80"]
}
