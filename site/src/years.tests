import test_tabs { BrowserTab, css, open_tab, wait }
import ./helpers { ask, ask_everyone, cancel, choose, open_game, payments, propose }
import ./rules/games
import ./rules/moves { Move }

with test_tabs

const go_on = "Go to next year’s dinner"

fn dinner(tab: BrowserTab) -> Text { tab.texts(css(".masthead p")).join("") }

fn fair_share(tab: BrowserTab, name: Str) -> Text {
  tab.click(css(".seat[aria-label={name}]"))
  tab.texts(css(".fair dd")).join("")
}

fn expect_second_dinner_for_nine(tab: BrowserTab) {
  expect dinner(tab) == "The second dinner of three" and tab.count(css(".vacant")) == 0
  expect payments(tab) == "$652.75 $0.00 $0.00 $0.00 $0.00 $0.00 $0.00 $0.00 $0.00"
  expect tab.texts(css(".receipt .had"))[3] == "$41.24"
  names = ["Dee", "Marcus", "Priya", "Theo", "June", "Gus", "Noor", "Felix"]
  expect names.map(name => fair_share(tab, name)).join(" ")
    == "$70.96 $138.52 $31.39 $75.42 $60.02 $59.54 $26.04 $61.16"
  expect tab.count(css(".strand.open")) == 9 and tab.count(css(".strand")) == 9
}

test "all nine go on to a second dinner, and remember the first" {
  set_time_limit(120s)
  tab = open_tab("/")
  expect dinner(tab) == "The first dinner of three"
  for _ in 0..4 { ask_everyone(tab, "10 10 10 10 10 10 10 10") }

  for (secret, name) in [("coat", "June"), ("envelope", "Theo"), ("goldfish", "June")] {
    tab.click(css(".token[aria-label*={secret}]"))
    choose(tab, "Tell {name}")
    choose(tab, "Let it lie")
  }

  cancel(tab, "Marcus → Dee → June → Marcus")
  cancel(tab, "Priya → Theo → Noor → Felix → Priya")
  ask_everyone(tab, "100 155 40 15 80 72 44 75")
  expect payments(tab).starts_with("$64.66 ")
  tab.click("Pay the check")
  tab.click(go_on)
  expect tab.is_focused(css(".dining-table")) and tab.count(css(".briefing")) == 1
  expect_second_dinner_for_nine(tab)
  tab.reload()
  expect_second_dinner_for_nine(tab)

  tab.click("Dee")
  expect tab.texts(css(".reckoning :is(dt, dd)"))[2..4] == ["Paid too much last year", "−$9.52"]
  ask(tab, "Theo", "40")
  expect tab.texts(css(".reckoning :is(dt, dd)"))[2..4] == ["Was treated last year", "+$20.00"]
  expect tab.texts(css(".suggestions b")).last() == "$40.00"
  tab.click("Favors (16)")
  tab.click(css(".entry b", text: "The borrowed van"))
  expect tab.count(css(".choice")) == 0 and tab.count(css(".spent")) == 1
  tab.press("escape")

  for _ in 0..2 { tab.click("Undo") }

  expect dinner(tab) == "The first dinner of three" and tab.is_visible("The same table, please.")
}

test "a save from when there was one dinner opens at its ending, and goes on" {
  names = ["dee", "marcus", "priya", "theo", "june", "gus", "noor", "felix"]
  shares = [100, 155, 40, 15, 80, 72, 44, 75]
  tens = names.map(name => "\{\"ask\":[\"{name}\",1000]},").join("").repeat(4)
  told = `{"tell":"coat"},{"tell":"rent"},{"tell":"goldfish"},`
  circles = `{"cancel":["van","coat","thesis"]},{"cancel":["couch","rent","hospital","bail"]},`
  asks = List.filled_by(8, at => "\{\"ask\":[\"{names[at]}\",{shares[at]}00]},").join("")
  tab = open_tab("/")
  tab.store(:local, "nine-friends", "\{\"moves\":[{tens}{told}{circles}{asks}\"pay\"]}")
  tab.reload()
  expect tab.is_visible("The same table, please.")
  tab.click(go_on)
  expect_second_dinner_for_nine(tab)
}

test "a player who'd dine alone is offered no next dinner" {
  tab = open_tab("/")
  ask_everyone(tab, "82.48 141.76 34.15 55.42 67.01 83.77 38.02 94.08")
  tab.click("Pay the check")
  expect tab.is_visible("A table for one.") and not tab.is_visible(go_on)
}

test "those who stayed away have empty chairs, aren't on the check and can't be asked" {
  tab = open_game(games.without_priya_and_theo())
  tab.click(go_on)
  expect tab.texts(css(".vacant .place-card > *"))
    == ["Priya", "Gone for good", "Theo", "Gone for good"]
  expect tab.texts(css(".receipt .guest"))
    == ["You", "Dee", "Marcus", "June", "Gus", "Noor", "Felix"]
  expect tab.is_visible("Table 4 · party of 7") and tab.texts(css(".total dd")) == ["$556.10"]
  expect tab.texts(css(".receipt .had"))[3] == "$67.02"
  expect tab.is_visible("Ask Dee, Marcus, June, Gus, Noor and Felix.")
  tab.click("Dee")
  expect tab.texts(css(".reckoning dd")) == ["$82.48", "−$40.00", "−$2.00", "$40.48"]
  expect tab.is_visible("the haircut") and tab.count(css(".ask")) == 1
  tab.click("Theo")
  expect tab.count(css(".ask")) == 0
  expect tab.texts(css(".friend-card p")) == [
    "Theo couldn’t afford the bill at the first dinner, and will never come back or pass on an invitation.",
  ]
}

test "a dinner for three wins four friends back" {
  tab = open_game(games.only_gus_and_noor())
  tab.click(go_on)
  expect tab.texts(css(".receipt .guest")) == ["You", "Gus", "Noor"]
  expect payments(tab) == "$170.76 $0.00 $0.00"
  cancel(tab, "Noor → Gus → Noor")
  tab.click("Felix")
  expect tab.texts(css(".friend-card .mood")) == ["Not here"]
  expect tab.has_text(css(".friend-card"), "Adrift:")
  for (name, dollars, title) in [
    ("Noor", "18", "The night in the ER"),
    ("Gus", "80", "The broken guitar"),
    ("Gus", "88", "The tuxedo"),
  ] {
    propose(tab, name, dollars)
    expect tab.texts(css("dialog h2")) == [title]
    tab.press("escape")
  }

  expect payments(tab) == "$64.76 $88.00 $18.00" and tab.count(css(".adrift")) == 0
  tab.click("Pay the check")
  expect tab.is_visible("Still owes you dinner.")
  tab.click(go_on)
  expect dinner(tab) == "The third dinner of three"
  expect tab.texts(css(".vacant b")) == ["Priya", "Theo"]
  expect [fair_share(tab, "Noor"), fair_share(tab, "Dee")] == ["$58.02", "$40.48"]
}

test "on a phone, the next dinner opens at the top of the page" {
  set_time_limit(120s)
  tab = open_game(games.without_priya_and_theo())
  tab.resize(390, 800)
  tab.click(go_on)
  wait(1s)
  expect 0.0 <= tab.bounding_box(css(".masthead p")).y < 100.0
  expect not tab.overflows_horizontally(css("html"))
}
