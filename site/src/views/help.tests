import test_tabs { css, open_tab }
import ../helpers { open_game }
import ../rules/games
import ../rules/moves { Move }

with test_tabs

test "the help opens and closes" {
  tab = open_tab("/")
  tab.click("How it works")
  expect tab.is_visible("Who comes next year")
  tab.click("Back to the table")
  expect not tab.is_visible("Who comes next year")
}

test "the help explains sharing it out" {
  tab = open_tab("/")
  tab.click("How it works")
  expect tab.is_visible("Sharing it out")
  expect tab.has_text(css("dialog"), "nobody at the table has a favor left to wake this year")
  expect tab.has_text(css("dialog"), "That amount leaves your line at exactly $65")
}

test "the help speaks of this year and this party" {
  tab = open_game(games.only_gus_and_noor() + [Move.go_on])
  tab.click("How it works")
  expect tab.texts(css("dialog p"))[0]
    .starts_with("This is the second of three dinners, a year apart. Ask Gus and Noor for a share")
  expect tab.has_text(css("dialog"), "you can go on to next year’s dinner")
}

test "the help says that the third dinner is the last" {
  tab = open_game(games.all_nine_twice() + [Move.go_on])
  tab.click("How it works")
  expect tab.has_text(css("dialog"), "This is the last dinner that you play")
}
