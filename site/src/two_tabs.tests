// Two tabs play one game, and either may move before it has heard of the other's moves.
import test_tabs { css, open_tab }
import ./helpers {
  as_save, ask, ask_everyone, choose, dinner, go_on, hint, open_game, payments, propose,
  save_unheard, saved_moves, share_out, stored_save,
}
import ./rules/friends { Friend }
import ./rules/games
import ./rules/moves { Move }
import ./views/ask_form { if_eased, if_pressed }
import ./views/receipt { warning, warning_of }

with test_tabs

test "two tabs play one game, and can't both spend a favor" {
  first = open_tab("/")
  second = open_tab("/")
  propose(first, "Priya", "30")
  second.click("The month on the couch: Priya owes Theo")
  expect second.count(css(".choice")) == 3
  choose(first, "Mention it for $50")
  expect second.count(css(".choice")) == 0
  ask(second, "Gus", "80")
  expect payments(first) == "$485.66 $0.00 $0.00 $80.00 $0.00 $0.00 $80.00 $0.00 $0.00"
  expect payments(second) == payments(first)
}

test "a favor that another tab has just spent isn't spent again" {
  tab = open_tab("/")
  propose(tab, "Priya", "30")
  save_unheard(tab, [:ask(:priya, 30_00), :mention(:couch, :taker)])
  choose(tab, "Mention it for $50")
  expect payments(tab) == "$560.24 $0.00 $0.00 $85.42 $0.00 $0.00 $0.00 $0.00 $0.00"
  expect tab.count(css(".toast")) == 0 and tab.count(css(".choice")) == 0
}

test "a circle that another tab has just broken isn't canceled" {
  tab = open_tab("/")
  ask(tab, "Gus", "80")
  propose(tab, "Noor", "10")
  choose(tab, "It’s part of a circle")
  save_unheard(tab, [:ask(:gus, 80_00), :ask(:noor, 10_00), :mention(:cat, :giver)])
  choose(tab, "Cancel the circle")
  expect tab.count(css(".toast")) == 0 and tab.count(css(".choice")) == 0
  expect tab.count(css(".token")) == 1
}

test "a share that another tab has just left no room for is refused" {
  tab = open_tab("/")
  save_unheard(tab, [:ask(:marcus, 600_00)])
  propose(tab, "Dee", "80")
  expect payments(tab) == "$45.66 $0.00 $600.00 $0.00 $0.00 $0.00 $0.00 $0.00 $0.00"
  expect tab.count(css("dialog")) == 0
}

test "a share brings up its own flashback, though another tab has just woken one" {
  tab = open_tab("/")
  save_unheard(tab, [:ask(:marcus, 100_00)])
  propose(tab, "Dee", "80")
  expect payments(tab).starts_with("$465.66 $80.00 $100.00")
  expect tab.texts(css("dialog :is(.eyebrow, h2)")) == ["Dee remembers", "The ruined coat"]
}

test "a share brings up its own flashback, though another tab has just started over" {
  tab = open_tab("/")
  ask(tab, "Marcus", "100")
  save_unheard(tab, [])
  propose(tab, "Dee", "80")
  expect payments(tab).starts_with("$565.66 $80.00 $0.00")
  expect tab.texts(css("dialog :is(.eyebrow, h2)")) == ["Dee remembers", "The ruined coat"]
}

test "a tab that missed some moves doesn't ask if the favor that it promised is gone" {
  tab = open_tab("/")
  expect hint(tab, "Theo") == "{if_pressed} {if_eased}"
  newest = [Move.ask(:priya, 0)]
  save_unheard(tab, newest)
  propose(tab, "Theo", "60")
  expect stored_save(tab) == as_save(newest) and hint(tab, "Theo") == if_eased
  expect tab.has_text(css(".toast"), "Another tab has played since")
}

test "a tab that missed some moves still asks if the kind of favor that it promised would wake" {
  tab = open_tab("/")
  save_unheard(tab, [:ask(:priya, 0)])
  propose(tab, "Theo", "10")
  expect tab.texts(css("dialog h2")) == ["The haircut"] and tab.is_visible("Favors (2)")
}

test "a tab that missed some moves doesn't set anyone adrift whom its check hadn't named" {
  tab = open_game(games.settled())
  newest = games.envelope_asleep() + [Move.ask(:noor, 10_00)]
  save_unheard(tab, newest)
  tab.click(share_out)
  expect stored_save(tab) == as_save(newest) and tab.texts(warning) == warning_of("Dee")
  expect tab.has_text(css(".toast"), "Another tab has played since")
  tab.click(share_out)
  expect payments(tab).starts_with("$65.00 $110.40 ")
}

test "a tab that missed a mention doesn't share out limits that are no longer enough" {
  tab = open_game(games.settled())
  newest = games.settled() + [Move.mention(:piano, :giver)]
  save_unheard(tab, newest)
  tab.click(share_out)
  expect stored_save(tab) == as_save(newest)
}

test "two tabs that both go on only go on one year, and neither replays a year that it hasn't seen" {
  first = open_game(games.all_nine())
  second = open_tab("/")
  second.click("Play the evening again")
  first.click(go_on)
  second.click("Yes, start over")
  expect dinner(first) == "The second dinner of three" and dinner(second) == dinner(first)

  // This time the other tab goes on just before the press.
  gone_on = saved_moves(first)
  first.click("Undo")
  save_unheard(first, gone_on)
  first.click(go_on)
  expect stored_save(first) == as_save(gone_on)
  expect dinner(first) == "The second dinner of three"
}

test "a tab that still shows the ending doesn't undo a move of the next game" {
  tab = open_tab("/")
  ask_everyone(tab, "100 166 47 15 85 85 55 75")
  tab.click("Pay the check")
  save_unheard(tab, [:ask(:marcus, 100_00), :ask(:dee, 80_00)])
  tab.click("Go back to before you paid")
  expect payments(tab).starts_with("$465.66 $80.00 $100.00")
  expect tab.has_text(css(".toast"), "Another tab has played since, so nothing was taken back.")
}

test "a yes to starting over doesn't cover what another tab played while the question was up" {
  first = open_tab("/")
  second = open_tab("/")
  ask(first, "June", "60")
  first.click("Start over")
  ask(second, "Dee", "80")
  first.click("Yes, start over")
  expect payments(first).starts_with("$505.66 $80.00") and payments(second) == payments(first)
}

// Nobody is asked for more than $2.55, so the rules allow every one of these moves.
fn asking(shares: [(Friend, u8)]) -> List<Move> {
  shares.filter(share => share.0 != :you).map(((friend, cents)) => Move.ask(friend, cents))
}

test "moves are only ever taken from the game that the player was looking at" (
  earlier: List<(Friend, u8)>,
  meanwhile: (u8, List<(Friend, u8)>)?,
  starts_over: Bool,
) {
  seen = [Move.ask(:dee, 80_00)] + asking(earlier)
  tab = open_game(seen)

  // Another tab takes back some moves and makes some others, or perhaps does neither.
  (undone, later) = meanwhile else (0, [])
  newest = seen[..seen.size - undone % (seen.size + 1)] + asking(later)
  save_unheard(tab, newest)
  tab.click(if starts_over { "Start over" } else { "Undo" })
  if starts_over { tab.click("Yes, start over") }

  kept = if newest != seen { newest.size } else if starts_over { 0 } else { seen.size - 1 }
  expect stored_save(tab) == as_save(newest[..kept])
}
