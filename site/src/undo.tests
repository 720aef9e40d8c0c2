// Taking moves back, by Undo, "Play the evening again" and Start over.
import test_tabs { css, open_tab }
import ./helpers {
  ask, ask_everyone, choose, dinner, open_game, payments, propose, share_field, what_they_had,
}
import ./rules/games
import ./rules/moves { Move }

with test_tabs

test "Undo takes back one move at a time, and puts its favor back to sleep" {
  tab = open_tab("/")
  expect tab.is_disabled("Undo")
  propose(tab, "Priya", "30")
  choose(tab, "Mention it for $50")
  tab.click("Undo")
  expect payments(tab).starts_with("$615.66 $0.00 $0.00 $30.00") and tab.count(css(".token")) == 1
  expect tab.value(share_field) == "30.00"
  tab.click("Undo")
  expect payments(tab).starts_with("$645.66") and tab.is_visible("Favors (0)")
  expect tab.is_disabled("Undo")
}

test "asking again for the same share, to no effect, isn't a step to undo" {
  tab = open_tab("/")
  ask(tab, "June", "60")
  ask(tab, "June", "60")
  tab.click("Undo")
  expect tab.is_disabled("Undo")
}

test "starting over asks first" {
  tab = open_tab("/")
  ask(tab, "June", "60")
  tab.click("Start over")
  expect tab.is_visible("Start the evening over?")
  tab.press("escape")
  expect payments(tab).starts_with("$585.66")
  tab.click("Start over")
  tab.click("Yes, start over")
  expect payments(tab).starts_with("$645.66") and tab.is_visible("The check arrives.")
}

test "Start over asks first, and then takes back all three years" {
  tab = open_game(games.all_nine_twice() + [Move.go_on])
  tab.click("Start over")
  expect tab.is_visible("Start over from the first dinner?")
  tab.press("escape")
  expect dinner(tab) == "The third dinner of three"
  tab.click("Start over")
  tab.click("Yes, start over")
  expect dinner(tab) == "The first dinner of three" and tab.is_visible("Favors (0)")
}

test "the ending outlasts a reload, and can be taken back or played again" {
  tab = open_tab("/")
  ask_everyone(tab, what_they_had)
  tab.click("Pay the check")
  tab.reload()
  expect tab.is_visible("A table for one.")
  tab.click("Go back to before you paid")
  expect payments(tab).starts_with("$48.97 $82.48")
  tab.click("Pay the check")
  tab.click("Play the evening again")
  tab.click("Yes, start over")
  expect payments(tab).starts_with("$645.66 $0.00") and tab.is_visible("Favors (0)")
}

test "playing the evening again asks first" {
  tab = open_tab("/")
  ask_everyone(tab, what_they_had)
  tab.click("Pay the check")
  tab.click("Play the evening again")
  expect tab.is_visible("Start the evening over?")
  tab.press("escape")
  tab.reload()
  expect tab.is_visible("A table for one.")
}

test "playing the second dinner again keeps the first, whose ending is then one Undo away" {
  tab = open_game(games.then_noor_and_felix())
  tab.click("Play the evening again")
  expect tab.is_visible("Play the second dinner again?")
  tab.click("Yes, play it again")
  expect payments(tab) == "$170.76 $0.00 $0.00"
  tab.click("Favors (9)")
  expect tab.has_text(css(".entry", showing: "The piano"), "Open")
  tab.click("Undo")
  expect dinner(tab) == "After the first dinner of three" and tab.count(css(".ending")) == 1
}
