// How the table and the ending fit a screen. A flashback's layout has views/flashback_layout.tests.
import test_tabs { css, open_tab, wait }
import ./helpers {
  ask_everyone, choose, expect_buttons_in_view, go_on, open_game, payments, propose, what_they_had,
}
import ./rules/games
import ./rules/moves { Move }

with test_tabs

test "the table and a flashback fit a phone and a tablet" {
  set_time_limit(120s)
  tab = open_tab("/")
  width = each(340, 390, 820)
  tab.resize(width, 800)
  propose(tab, "Marcus", "141.76")
  expect not tab.overflows_horizontally(css("dialog"))
  expect tab.bounding_box(css("dialog")).width <= F64(width)
  choose(tab, "Let it lie")
  expect not tab.overflows_horizontally(css("html"))
}

test "a toast doesn't stop a seat or Undo from being pressed" {
  set_time_limit(120s)
  tab = open_tab("/")

  // The window is tall enough that the page doesn't scroll Undo out from under the toast.
  tab.resize(390, 1200)
  propose(tab, "Priya", "30")
  choose(tab, "Mention it for $50")
  expect tab.bounding_box(css(".toast")).overlaps(tab.bounding_box("Undo"))
  tab.click("Undo")
  tab.click("Theo")
  expect payments(tab).starts_with("$615.66") and tab.is_visible("Ask Theo to pay")
}

test "on a phone, the ending opens on the table" {
  set_time_limit(120s)
  tab = open_tab("/")
  tab.resize(390, 800)
  ask_everyone(tab, what_they_had)
  tab.click("Pay the check")
  wait(1s)
  expect 0.0 <= tab.bounding_box(css(".dining-table")).y < 100.0
}

test "on a phone, the next dinner opens at the top of the page" {
  set_time_limit(120s)
  tab = open_game(games.without_priya_and_theo())
  tab.resize(390, 800)
  tab.click(go_on)
  wait(1s)
  expect 0.0 <= tab.bounding_box(css(".masthead p")).y < 100.0
  expect not tab.overflows_horizontally(css("html"))
}

// A last dinner at which Marcus is driven off has the longest words.
fn soured_third_dinner() -> List<Move> {
  games.all_nine_twice() + [Move.go_on] + games.round([0; 8]) + [Move.ask(:marcus, 600_00), :pay]
}

test "on a laptop, an ending's buttons are in view, and hide none of its words" {
  set_time_limit(120s)
  (played, buttons) = each((games.all_nine(), 3), (soured_third_dinner(), 2))
  tab = open_game(played)
  tab.resize(1366, 768)
  expect tab.count(css(".letter button")) == buttons
  expect_buttons_in_view(tab, 768.0)
  expect not tab.bounding_box(css(".letter .note"))
    .overlaps(tab.bounding_box(css(".letter button:first-child")))

  // The browser's own bars may take some of the screen.
  tab.resize(1366, 640)
  expect_buttons_in_view(tab, 640.0)
}
