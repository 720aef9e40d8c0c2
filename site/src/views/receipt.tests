import test_tabs { BrowserTab, css, open_tab }
import ../helpers {
  as_save, ask, ask_everyone, cancel, choose, expect_buttons_in_view, go_on, mood, open_game,
  payments, saved_moves, share_field, share_out, store_save, what_they_had,
}
import ../rules/drift
import ../rules/friends { others }
import ../rules/games
import ../rules/moves { Move }
import ../rules/reunion

with test_tabs

test "the check lists what everyone had" {
  tab = open_tab("/")
  expect tab.texts(css(".receipt .had")).join(" ")
    == "$48.97 $82.48 $141.76 $34.15 $55.42 $67.01 $83.77 $38.02 $94.08"
  expect tab.texts(css(".receipt dd")) == ["$501.00", "$144.66", "$645.66"]
}

test "the check sorts by what everyone had, and keeps that order as the shares change" {
  by_had: List<Text> = ["Priya", "Noor", "You", "Theo", "June", "Dee", "Gus", "Felix", "Marcus"]
  guests = css(".receipt .guest")
  tab = open_tab("/")
  tab.click("Had")
  expect tab.texts(guests) == by_had
  ask(tab, "Gus", "80")
  expect tab.texts(guests) == by_had
  expect payments(tab) == "$0.00 $0.00 $565.66 $0.00 $0.00 $0.00 $80.00 $0.00 $0.00"
  tab.click("Had")
  expect tab.texts(guests) == by_had.reversed()
}

test "the check says what's left to do, and can't be paid until that's done" {
  tab = open_tab("/")
  ask_everyone(tab, "100 166 47 15 85 85")
  expect tab.texts(css(".receipt li"))
    == ["Ask Noor and Felix.", "Find $82.66 more. Your card only takes $65."]
  ask(tab, "Noor", "55")
  ask(tab, "Felix", "27.65")
  expect tab.is_disabled("Pay the check")
  ask(tab, "Felix", "27.66")
  expect tab.texts(css(".receipt li"))
    == ["Everyone has been asked.", "Your $65 card covers the rest."]
  expect tab.is_enabled("Pay the check")
}

test "once everyone is asked, the check says whether their limits would cover it" {
  tab = open_tab("/")
  expect tab.count(css(".receipt .note")) == 0
  ask_everyone(tab, what_they_had)

  // In order: 50.48, 142.76, nothing from Priya, 15, 77.01, 85.77, 45.02 and 75.
  expect tab.texts(css(".receipt .note")) == [
    "Their limits add up to $491.04, and you need $580.66. A circle or a mention may raise them.",
  ]
  store_save(tab, as_save(games.settled()))
  expect tab.texts(css(".receipt .note")) == [
    "Their limits add up to $630.19, and you need $580.66. That’s enough, if you share it out well.",
  ]
}

test "the check doesn't say that sharing it out will do, while no share would please Priya" {
  tab = open_tab("/")
  ask_everyone(tab, what_they_had)
  cancel(tab, "Marcus → Dee → June → Marcus")
  cancel(tab, "Noor → Gus → Noor")

  // The circles add $84 and $46 to the $491.04 above, less $3.77 that Gus can't afford.
  expect tab.texts(css(".receipt .note")) == [
    "Their limits add up to $617.27, and you need $580.66. But even $0 would leave Priya fed up.",
  ]
}

test "limits that cover the check to the cent are enough" {
  tab = open_tab("/")
  for (name, dollars) in [
    ("Marcus", "141"), ("Dee", "83"), ("Noor", "38"), ("Gus", "84"), ("June", "68"),
    ("Priya", "35"), ("Theo", "56"), ("Felix", "95"), ("Marcus", "0"), ("Priya", "0"),
    ("Priya", "0"),
  ] {
    ask(tab, name, dollars)
  }

  tab.click("The month on the couch: Priya owes Theo")
  choose(tab, "Mention it for $55.42")
  tab.click("The calculus final: Marcus owes you")
  choose(tab, "Mention it for $48.97")
  expect tab.texts(css(".receipt .note")) == [
    "Their limits add up to $580.66, and you need $580.66. That’s enough, if you share it out well.",
  ]
}

const first_shares = "$65.00 $95.56 $156.84 $42.23 $15.00 $80.09 $70.85 $45.09 $75.00"

fn limits(tab: BrowserTab) -> Text { tab.texts(css(".receipt .note b"))[0] }

pub const warning = css(".receipt .caution")

pub fn warning_of(names: Str) -> List<Text> {
  ["Sharing it out would set {names} adrift, out of reach of next year’s invitation."]
}

// This plays `games.settled` through the page. Other tests open it from a save.
test "the check can be shared out once the limits are enough, and one Undo takes it all back" {
  set_time_limit(120s)
  tab = open_tab("/")
  expect tab.is_disabled(share_out)
  for _ in 0..4 { ask_everyone(tab, "10 10 10 10 10 10 10 10") }

  expect tab.is_disabled(share_out) and limits(tab) == "$471.12"
  for (secret, name) in [("coat", "June"), ("envelope", "Theo"), ("goldfish", "June")] {
    tab.click(css(".token[aria-label*={secret}]"))
    choose(tab, "Tell {name}")
    choose(tab, "Let it lie")
  }

  cancel(tab, "Marcus → Dee → June → Marcus")
  cancel(tab, "Priya → Theo → Noor → Felix → Priya")
  tab.click(share_out)
  expect payments(tab) == first_shares and tab.count(css("dialog")) == 0
  tab.reload()
  expect payments(tab) == first_shares
  tab.click(share_out)
  expect payments(tab) == first_shares
  tab.click("Undo")
  expect payments(tab) == "$565.66" + " $10.00".repeat(8)
  tab.click("Favors (16)")
  expect tab.count(css(".entry.is-spent")) == 7
}

test "sharing it out ignores what the friends were down for before" {
  tab = open_game(games.settled())
  ask(tab, "Theo", "100")
  ask(tab, "Marcus", "400")
  expect payments(tab).starts_with("$85.66 ")
  tab.click(share_out)
  expect payments(tab) == first_shares
}

test "the check can't be shared out while even $0 would leave someone fed up" {
  tab = open_game(games.settled())
  expect not tab.is_disabled(share_out)
  tab.click(css(".token[aria-label*=piano]"))
  choose(tab, "Mention it for $38.02")
  expect limits(tab) == "$599.40" and tab.is_disabled(share_out)
  expect tab.has_text(css(".receipt .note"), "But even $0 would leave Noor fed up.")
}

test "the check can't be shared out while a favor could still wake, and says in whom" {
  tab = open_game(games.envelope_asleep())
  expect limits(tab) == "$621.50" and tab.is_disabled(share_out)
  expect tab.texts(css(".receipt .asleep")) == [
    "“Share it out” has to wait for Gus and Noor to run out of favors to bring up. Keep asking.",
  ]
  ask(tab, "Noor", "10")
  expect limits(tab) == "$611.50" and tab.count(css(".receipt .asleep")) == 0
  tab.click(share_out)
  expect payments(tab) == "$65.00 $110.40 $159.68 $2.06 $15.00 $82.92 $101.68 $45.93 $62.99"
}

test "the check doesn't say whose favors could still wake until the limits are enough" {
  tab = open_game(games.envelope_asleep())
  tab.click("Undo")
  expect limits(tab) == "$579.27" and tab.count(css(".receipt .asleep")) == 0
}

test "paying doesn't wait for the favors" {
  tab = open_game(games.envelope_asleep() + [Move.ask(:marcus, 510_66)])
  expect tab.is_disabled(share_out) and tab.count(css(".receipt .asleep")) == 1
  tab.click("Pay the check")
  expect tab.count(css(".ending")) == 1
}

test "the check warns that sharing it out sets Dee adrift, and Undo brings the warning back" {
  tab = open_game(games.envelope_asleep())
  expect tab.count(warning) == 0
  ask(tab, "Noor", "10")
  expect tab.texts(warning) == warning_of("Dee")
  tab.click(share_out)
  expect tab.count(css(".adrift")) == 1 and tab.count(css(".seat[aria-label=Dee] .adrift")) == 1
  expect tab.count(warning) == 0
  tab.click("Undo")
  expect payments(tab) == "$565.66" + " $10.00".repeat(8)
  expect tab.texts(warning) == warning_of("Dee")
}

test "the check warns of setting absent friends adrift, and can still be shared out" {
  tab = open_game(games.gus_and_noor_run_out())
  expect tab.count(css(".adrift")) == 0
  expect tab.texts(warning) == warning_of("Dee, Marcus, June, Gus, Noor and Felix")
  tab.click(share_out)
  expect payments(tab) == "$65.00 $72.26 $33.50"
  expect tab.texts(css(".seat:has(.adrift) b")) == ["Dee", "Marcus", "June", "Gus", "Noor", "Felix"]
}

test "the check gives no warning if sharing it out would set nobody adrift" {
  tab = open_game(games.settled())
  expect not tab.is_disabled(share_out) and tab.count(warning) == 0
}

test "in any game, a press sets adrift just the friends whom the check named" (seed: u32) {
  set_time_limit(120s)

  // Only ending a treat can set anyone adrift, so half of the games have one.
  played = games.drawn(
    seed,
    evening => evening.can_share_out()
      and (seed % 2 == 0 or reunion.threads(evening).any(thread => thread.cause == :treat)),
  )
  tab = open_game(played)
  warned = tab.texts(warning)
  tab.click(share_out)
  pressed = saved_moves(tab)
  (before, after) = (drift.adrift(moves.replay(played)), drift.adrift(moves.replay(pressed)))
  lost = others.filter(friend => after.has(friend) and not before.has(friend))
  expect payments(tab).starts_with("$65.00 ") and tab.count(warning) == 0
  expect warned == if lost.is_empty() { [] } else { warning_of(words.names(lost)) }
}

test "all nine come three years running when each check is shared out" {
  set_time_limit(120s)
  tab = open_game(games.settled())
  tab.resize(1366, 768)
  for label in [share_out, "Pay the check", go_on] { tab.click(label) }

  ask_everyone(tab, "0 0 0 0 0 0 0 0")
  expect limits(tab) == "$570.97" and tab.is_disabled(share_out)
  tab.click("The tuxedo: Marcus owes Gus")
  choose(tab, "Mention it for $80")
  tab.click(share_out)
  expect payments(tab) == "$65.00 $83.81 $220.00 $37.57 $40.00 $68.34 $35.10 $33.36 $69.57"
  for label in ["Pay the check", go_on] { tab.click(label) }

  expect tab.texts(css(".briefing p"))[0].starts_with("Twenty-two years after")
  ask_everyone(tab, "0 0 0 0 0 0 0 0")
  tab.click("The wedding toast: Priya owes June")
  choose(tab, "Mention it for $65")
  tab.click(share_out)
  expect payments(tab) == "$65.00 $82.07 $151.17 $100.83 $40.00 $46.60 $67.08 $35.33 $64.67"
  tab.click("Pay the check")
  expect tab.is_visible("One year later · 9 of 9 at the table")
  expect tab.has_text(
    css(".letter li", showing: "Theo comes."),
    "Has kept the job, and the haircut",
  )
  expect tab.texts(css(".letter .note")) == [
    "Of the 20 favors that came up in three dinners, you mentioned 2, canceled 7 and let 11 lie.",
  ]
  expect tab.texts(css(".letter button"))
    == ["Play the evening again", "Go back to before you paid"]
  expect_buttons_in_view(tab, 768.0)
}

test "a table of three shares it out over what's fair, and after a circle under it" {
  tab = open_game(games.gus_and_noor_run_out())
  tab.click(share_out)
  expect payments(tab) == "$65.00 $72.26 $33.50"
  expect [mood(tab, "Gus"), mood(tab, "Noor")] == ["Grumbling", "Grumbling"]
  cancel(tab, "Noor → Gus → Noor")
  tab.click(share_out)
  expect payments(tab) == "$65.00 $77.26 $28.50"
  expect [mood(tab, "Gus"), mood(tab, "Noor")] == ["Content", "Content"]
}

test "sharing it out keeps the focus, shows in an open form, and leaves a share free to change" {
  tab = open_game(games.settled())
  tab.click("Marcus")
  tab.press_in(share_out, "enter")
  expect tab.is_focused(share_out) and tab.value(share_field) == "156.84"
  ask(tab, "Marcus", "150")
  expect payments(tab) == "$71.84 $95.56 $150.00 $42.23 $15.00 $80.09 $70.85 $45.09 $75.00"
  expect tab.is_disabled("Pay the check")
}
