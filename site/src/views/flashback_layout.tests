// How a flashback fits a phone, upright or sideways. These all run in Chromium.
import test_tabs { BoundingBox, BrowserTab, css, open_tab }
import ../helpers { choose, open_game, propose }
import ../rules/favors { Favor, kept_from }
import ../rules/games
import ../rules/moves { Move }
import ./stories

with test_tabs

fn is_inside(inner: BoundingBox, outer: BoundingBox) -> Bool {
  outer.x <= inner.x
    and outer.y <= inner.y
    and inner.x + inner.width <= outer.x + outer.width
    and inner.y + inner.height <= outer.y + outer.height
}

// Turns the wheel over one part of the flashback, to bring it to the top, and returns where it is.
fn scroll_to(tab: BrowserTab, part: Str) -> BoundingBox {
  tab.hover(part)
  tab.scroll_by(part, 0.0, tab.bounding_box(part).y - tab.bounding_box(css("dialog")).y - 4.0)
  tab.bounding_box(part)
}

// No choice is made to fit by squeezing out its words.
fn expect_choices_whole(tab: BrowserTab) {
  if tab.count(css(".choice")) == 0 { return }
  choices = tab.bounding_boxes(css(".choice"))
  for at, label in tab.bounding_boxes(css(".choice > span")) {
    expect is_inside(label, choices[at])
  }
}

fn expect_choices_in_view(tab: BrowserTab) {
  dialog = tab.bounding_box(css("dialog"))
  for box in tab.bounding_boxes(css(".choices, .choices > *")) { expect is_inside(box, dialog) }

  expect_choices_whole(tab)
}

// The dialog is on the screen, with its title above the choices.
fn expect_to_fit_upright(tab: BrowserTab, height: Int) {
  dialog = tab.bounding_box(css("dialog"))
  expect 0.0 <= dialog.y and dialog.y + dialog.height <= F64(height)
  expect dialog.y <= tab.bounding_box(css("dialog h2")).y < tab.bounding_box(css(".choices")).y
  expect_choices_in_view(tab)
}

test "on an upright phone, the first dinner's flashbacks have all of their choices in view" {
  set_time_limit(120s)
  (width, height) = each((390, 800), (360, 640))
  tab = open_game(games.four_rounds())
  tab.resize(width, height)
  for favor in Favor.all.filter(favor => favor.can_wake_in(:first)) {
    tab.click(css(".token[aria-label^='{stories.heading(favor)}']"))
    expect_to_fit_upright(tab, height)
    if kept_from(favor) is some(unaware) {
      choose(tab, "Tell {unaware.label}")
      expect_to_fit_upright(tab, height)
    }

    tab.press("escape")
  }
}

test "on an upright phone, a later dinner's flashbacks have all of their choices in view" {
  set_time_limit(120s)
  (played, titles): (List<Move>, List<Str>) = each(
    (games.all_nine_twice(), ["The amplifier", "The wedding toast", "The driving lessons"]),
    (games.without_priya_and_theo(), ["The tuxedo", "The month on the couch", "The envelope"]),
  )
  tab = open_game(played + [Move.go_on] + games.four_rounds())
  tab.resize(390, 800)
  for title in titles {
    tab.click(css(".token[aria-label^='{title}']"))
    expect_to_fit_upright(tab, 800)
    tab.press("escape")
  }
}

const sideways: List<(Int, Int)> = [(667, 375), (844, 390), (932, 430)]

// The title, the drawing, the story and each valuation can be seen whole, clear of the choices.
fn expect_the_rest_to_show(tab: BrowserTab, width: Int, height: Int) {
  dialog = tab.bounding_box(css("dialog"))
  expect is_inside(dialog, BoundingBox { x: 0.0, y: 0.0, width: F64(width), height: F64(height) })
  for part in ["h2", "figure", ".story", "h3", "h3 + .opinion", ".opinion + .opinion"] {
    box = scroll_to(tab, css("dialog {part}"))
    expect is_inside(box, dialog) and not box.overlaps(tab.bounding_box(css(".choices")))
  }
}

test "on a phone that's held sideways, letting the couch lie is in view" {
  set_time_limit(120s)
  tab = open_tab("/")
  tab.resize(844, 390)
  propose(tab, "Priya", "30")
  expect tab.texts(css(".choice b")).last() == "Let it lie"
  expect_choices_in_view(tab)
}

test "held sideways, the guitar's four choices are in view, and don't hide the rest" {
  set_time_limit(120s)
  (width, height) = sideways[each(0..sideways.size)]
  tab = open_game(games.four_rounds())
  tab.resize(width, height)
  tab.click("The broken guitar: Gus owes Felix")
  expect tab.count(css(".choice")) == 4
  expect_choices_in_view(tab)
  expect_the_rest_to_show(tab, width, height)
  expect_choices_in_view(tab)
}

// Opens a favor from the list, which has the spent ones too, and tells it if it can be told.
fn expect_to_fit_sideways(tab: BrowserTab, favor: Favor, width: Int, height: Int) {
  tab.click(css(".entry b", text: stories.heading(favor)))
  expect_choices_in_view(tab)
  if tab.count(css(".choice b"), showing: "Tell ") > 0 {
    tab.click(css(".choice b", showing: "Tell "))
    expect_choices_in_view(tab)
  }

  expect_the_rest_to_show(tab, width, height)
  expect_choices_in_view(tab)
  tab.press("escape")
}

fn open_favors_list(played: List<Move>, width: Int, height: Int) -> BrowserTab {
  tab = open_game(played)
  tab.resize(width, height)
  tab.click(css("[role=tab]", showing: "Favors"))
  tab
}

test "all twenty flashbacks fit a phone that's held sideways" {
  set_time_limit(300s)
  (width, height) = sideways[each(0..sideways.size)]
  (played, shown): (List<Move>, List<Favor>) = each(
    (games.four_rounds(), Favor.all[..16]),
    (games.all_nine_twice() + [Move.go_on] + games.four_rounds(), Favor.all[16..]),
  )
  tab = open_favors_list(played, width, height)
  for favor in shown { expect_to_fit_sideways(tab, favor, width, height) }
}

test "flashbacks from random games fit a phone that's held sideways" {
  set_time_limit(300s)
  seed = each(0..24)
  (width, height) = sideways[seed % sideways.size]
  played = games.drawn(u32(seed), evening => not evening.memories.is_empty())
  awake = moves.replay(played).memories.keys()
  tab = open_favors_list(played, width, height)
  expect_to_fit_sideways(tab, awake[seed % awake.size], width, height)
}

test "the wordiest choices that a search of 40,000 games found fit a phone that's held sideways" {
  set_time_limit(120s)
  (width, height) = sideways[each(0..sideways.size)]
  played: List<Move> = [
    :ask(:priya, 0), :ask(:gus, 103_77), :ask(:gus, 0), :mention(:piano, :giver), :ask(:gus, 6_38),
    :ask(:marcus, 58_35), :ask(:gus, 110_00), :ask(:noor, 31_71), :ask(:june, 8_62),
    :ask(:felix, 1_77), :ask(:noor, 0), :ask(:june, 73_85), :ask(:marcus, 0), :ask(:marcus, 0),
  ]
  expect_to_fit_sideways(open_favors_list(played, width, height), :guitar, width, height)
}

test "on a screen smaller than 667 by 375, each part of a flashback can be scrolled to" {
  set_time_limit(120s)
  (width, height) = each((740, 300), (667, 331), (568, 320), (480, 270))
  tab = open_game(games.four_rounds())
  tab.resize(width, height)
  tab.click("The broken guitar: Gus owes Felix")
  expect_the_rest_to_show(tab, width, height)
  expect_choices_whole(tab)
  for place in 1..=4 {
    choice = scroll_to(tab, css(".choice:nth-of-type({place})"))
    expect is_inside(choice, tab.bounding_box(css("dialog")))
  }
}
