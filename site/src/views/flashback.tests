import test_tabs { BoundingBox, BrowserTab, css, open_tab }
import ../helpers { ask, choose, friend_names, open_game, payments, propose }
import ../rules/favors { Favor, kept_from }
import ../rules/friends { Friend }
import ../rules/games
import ../rules/moves { Move }

with test_tabs

test "asking for a share brings up a favor, with each person's own value" {
  tab = open_tab("/")
  propose(tab, "Marcus", "141.76")
  expect tab.texts(css("dialog :is(.eyebrow, h2, h3)"))
    == ["Marcus remembers", "The borrowed van", "Marcus owes Dee. But how much?"]
  expect tab.texts(css(".opinion :is(b, strong)")) == ["Dee says", "$400", "Marcus says", "$150"]
}

test "someone who never found out has no value to give" {
  tab = open_tab("/")
  propose(tab, "Dee", "80")
  expect tab.texts(css(".opinion :is(b, strong)"))
    == ["June doesn’t know.", "?", "Dee says", "$450"]
}

test "Theo has no words and no value for the envelope until he's told" {
  tab = open_tab("/")
  ask(tab, "Noor", "40")
  propose(tab, "Noor", "40")
  opinions = css(".opinion :is(b, q, strong)")
  expect tab.texts(opinions) == [
    "Noor says", "I’d had a good month for tips.", "$100",
    "Theo doesn’t know.", "What are you two whispering about?", "?",
  ]
  expect not tab.screen().contains("$380")
  choose(tab, "Tell Theo")
  expect tab.texts(opinions) == [
    "Noor says", "I’d had a good month for tips.", "$100",
    "Theo says", "I’d have been sleeping in my car.", "$380",
  ]
  expect tab.screen().contains("$380")
}

test "telling one secret moves no money, and leaves the other two unheard of" {
  secrets = [
    ("The ruined coat: Dee owes June", "June", "? $450", "$120 $450"),
    ("The envelope: Theo owes Noor", "Theo", "$100 ?", "$100 $380"),
    ("The goldfish: You owe June", "June", "? $45", "$20 $45"),
  ]
  tab = open_tab("/")
  for name in ["Dee", "Noor", "Noor", "Theo", "Theo", "Theo"] { ask(tab, name, "40") }

  (told, unaware, _, _) = secrets[each(0..3)]
  tab.click(told)
  choose(tab, "Tell {unaware}")
  choose(tab, "Let it lie")
  expect payments(tab) == "$525.66 $40.00 $0.00 $0.00 $40.00 $0.00 $0.00 $40.00 $0.00"
  for (token, _, if_untold, if_told) in secrets {
    tab.click(token)
    expect tab.texts(css(".opinion strong")).join(" ")
      == if token == told { if_told } else { if_untold }
    tab.press("escape")
  }
}

test "a friend with nothing left to remember says so" {
  tab = open_tab("/")
  ask(tab, "June", "60")
  propose(tab, "June", "61")
  expect tab.count(css("dialog")) == 0
  expect tab.texts(css(".agreed dd")) == ["$61.00"]
  expect tab.has_text(css(".forecast"), "They have nothing left to bring up.")
}

test "a friend's first share brings up a flashback, even if someone else has told it already" {
  tab = open_tab("/")

  // Marcus is pressed, and brings up the only favor that June knows of.
  ask(tab, "Marcus", "150")
  tab.click("June")
  hint = tab.texts(css(".forecast"))
  tab.click("Ask June to pay")
  expect tab.texts(css("dialog :is(.eyebrow, h2)")) == ["June remembers too", "The retyped thesis"]
  expect hint == ["All that June remembers has already come up, so asking wakes nothing new."]
  choose(tab, "Let it lie")
  expect tab.is_visible("Favors (1)")
  tab.click("The retyped thesis: June owes Marcus")
  expect tab.texts(css("dialog .eyebrow")) == ["Marcus remembers"]
}

test "all sixteen favors come up in the end, each with its own drawing" {
  tab = open_tab("/")
  var seen = Set<Favor>()
  for name in friend_names {
    loop {
      propose(tab, name, "10")
      if tab.count(css("dialog")) == 0 { break }
      expect tab.count(css(".scene path")) > 20
      favor = Favor.from_name(tab.attribute(css(".scene"), "data-scene") else "")
        else panic("no such favor")
      verb = if seen.has(favor) { "remembers too" } else { "remembers" }
      seen.add(favor)

      // The friend who was asked is the one who raises it, and they knew about it.
      expect tab.texts(css("dialog .eyebrow")) == ["{name} {verb}"]
      expect Friend.all.any(friend => friend.label == name and favor.is_remembered_by(friend))

      // The picture has everyone who remembers the favor, and nobody who had no part in it.
      for friend in Friend.all {
        is_drawn = tab.count(css(".scene [data-friend={friend.name}]")) > 0
        expect is_drawn == favor.is_remembered_by(friend) or kept_from(favor) == friend
      }

      tab.press("escape")
    }
  }

  expect seen.size == 16
}

fn expect_choices_in_view(tab: BrowserTab, height: Int) {
  dialog = tab.bounding_box(css("dialog"))
  choices = tab.bounding_box(css(".choices"))
  expect 0.0 <= dialog.y <= tab.bounding_box(css("dialog h2")).y < choices.y
  expect choices.y + choices.height <= dialog.y + dialog.height <= F64(height)
}

test "on a phone, all of a flashback's choices are in view" {
  set_time_limit(120s)
  (width, height) = each((390, 800), (360, 640))
  tab = open_game(games.four_rounds())
  tab.resize(width, height)
  for favor in Favor.all.filter(favor => favor.can_wake_in(:first)) {
    tab.click(css(".token[aria-label^='{stories.heading(favor)}']"))
    expect_choices_in_view(tab, height)
    if kept_from(favor) is some(unaware) {
      choose(tab, "Tell {unaware.label}")
      expect_choices_in_view(tab, height)
    }

    tab.press("escape")
  }
}

fn is_inside(inner: BoundingBox, outer: BoundingBox) -> Bool {
  outer.x <= inner.x
    and outer.y <= inner.y
    and inner.x + inner.width <= outer.x + outer.width
    and inner.y + inner.height <= outer.y + outer.height
}

// Turns the wheel over one part of the flashback, to bring it to the top, and returns where it is.
fn scroll_to(tab: BrowserTab, part: Str) -> BoundingBox {
  tab.hover(part)
  tab.scroll_by(part, 0.0, tab.bounding_box(part).y - tab.bounding_box(css("dialog")).y - 4.0)
  tab.bounding_box(part)
}

// No choice is made to fit by squeezing out its words.
fn expect_choices_whole(tab: BrowserTab) {
  if tab.count(css(".choice")) == 0 { return }
  choices = tab.bounding_boxes(css(".choice"))
  for at, label in tab.bounding_boxes(css(".choice > span")) {
    expect is_inside(label, choices[at])
  }
}

fn expect_each_choice_in_view(tab: BrowserTab) {
  dialog = tab.bounding_box(css("dialog"))
  for choice in tab.bounding_boxes(css(".choices > *")) { expect is_inside(choice, dialog) }

  expect_choices_whole(tab)
}

// The title, the drawing, the story and each valuation can be seen whole, clear of the choices.
fn expect_the_rest_to_show(tab: BrowserTab, width: Int, height: Int) {
  dialog = tab.bounding_box(css("dialog"))
  expect is_inside(dialog, BoundingBox { x: 0.0, y: 0.0, width: F64(width), height: F64(height) })
  for part in ["h2", "figure", ".story", "h3", "h3 + .opinion", ".opinion + .opinion"] {
    box = scroll_to(tab, css("dialog {part}"))
    expect is_inside(box, dialog) and not box.overlaps(tab.bounding_box(css(".choices")))
  }
}

test "on a phone that's held sideways, letting the couch lie is in view" {
  set_time_limit(120s)
  tab = open_tab("/")
  tab.resize(844, 390)
  propose(tab, "Priya", "30")
  expect tab.texts(css(".choice b")).last() == "Let it lie"
  expect_each_choice_in_view(tab)
}

const sideways: List<(Int, Int)> = [(667, 375), (844, 390), (932, 430)]

test "held sideways, the guitar's four choices are in view, and don't hide the rest" {
  set_time_limit(120s)
  (width, height) = sideways[each(0..sideways.size)]
  tab = open_game(games.four_rounds())
  tab.resize(width, height)
  tab.click("The broken guitar: Gus owes Felix")
  expect tab.count(css(".choice")) == 4
  expect_each_choice_in_view(tab)
  expect_the_rest_to_show(tab, width, height)
  expect_each_choice_in_view(tab)
}

// Opens a favor from the list, which has the spent ones too, and tells it if it can be told.
fn expect_to_fit_sideways(tab: BrowserTab, favor: Favor, width: Int, height: Int) {
  tab.click(css(".entry b", text: stories.heading(favor)))
  expect_each_choice_in_view(tab)
  if tab.count(css(".choice b"), showing: "Tell ") > 0 {
    tab.click(css(".choice b", showing: "Tell "))
    expect_each_choice_in_view(tab)
  }

  expect_the_rest_to_show(tab, width, height)
  expect_each_choice_in_view(tab)
  tab.press("escape")
}

fn open_favors_list(played: List<Move>, width: Int, height: Int) -> BrowserTab {
  tab = open_game(played)
  tab.resize(width, height)
  tab.click(css("[role=tab]", showing: "Favors"))
  tab
}

test "all twenty flashbacks fit a phone that's held sideways" {
  set_time_limit(300s)
  (width, height) = sideways[each(0..sideways.size)]
  (played, shown): (List<Move>, List<Favor>) = each(
    (games.four_rounds(), Favor.all[..16]),
    (games.all_nine_twice() + [Move.go_on] + games.four_rounds(), Favor.all[16..]),
  )
  tab = open_favors_list(played, width, height)
  for favor in shown { expect_to_fit_sideways(tab, favor, width, height) }
}

test "so do flashbacks from random games" {
  set_time_limit(300s)
  seed = each(0..24)
  (width, height) = sideways[seed % sideways.size]
  played = games.drawn(u32(seed), evening => not evening.memories.is_empty())
  awake = moves.replay(played).memories.keys()
  tab = open_favors_list(played, width, height)
  expect_to_fit_sideways(tab, awake[seed % awake.size], width, height)
}

test "and so do the wordiest choices that a search of 40,000 games found" {
  set_time_limit(120s)
  (width, height) = sideways[each(0..sideways.size)]
  played: List<Move> = [
    :ask(:priya, 0), :ask(:gus, 103_77), :ask(:gus, 0), :mention(:piano, :giver), :ask(:gus, 6_38),
    :ask(:marcus, 58_35), :ask(:gus, 110_00), :ask(:noor, 31_71), :ask(:june, 8_62),
    :ask(:felix, 1_77), :ask(:noor, 0), :ask(:june, 73_85), :ask(:marcus, 0), :ask(:marcus, 0),
  ]
  expect_to_fit_sideways(open_favors_list(played, width, height), :guitar, width, height)
}

test "on a smaller screen each choice can be scrolled to, and so can the rest" {
  set_time_limit(120s)
  (width, height) = each((740, 300), (667, 331), (568, 320), (480, 270))
  tab = open_game(games.four_rounds())
  tab.resize(width, height)
  tab.click("The broken guitar: Gus owes Felix")
  expect_the_rest_to_show(tab, width, height)
  expect_choices_whole(tab)
  for place in 1..=4 {
    choice = scroll_to(tab, css(".choice:nth-of-type({place})"))
    expect is_inside(choice, tab.bounding_box(css("dialog")))
  }
}

test "four more favors wake in the later years, each with a drawing of just its two people" {
  (played, name, favor, opinions) = each(
    (games.all_nine(), "Marcus", Favor.tuxedo, "Gus says $30 Marcus says $80"),
    (games.all_nine(), "Gus", Favor.tuxedo, "Gus says $30 Marcus says $80"),
    (games.all_nine(), "Felix", Favor.amplifier, "Gus says $40 Felix says $260"),
    (games.all_nine_twice(), "Priya", Favor.toast, "June says $20 Priya says $65"),
    (games.all_nine_twice(), "Marcus", Favor.lessons, "Marcus says $10 Noor says $40"),
  )
  tab = open_game(played + [Move.go_on])
  propose(tab, name, "0")
  expect tab.texts(css("dialog :is(.eyebrow, h2)")) == ["{name} remembers", stories.heading(favor)]
  expect tab.texts(css(".opinion :is(b, strong)")).join(" ") == opinions
  expect tab.attribute(css(".scene"), "data-scene") == favor.name
    and tab.count(css(".scene path")) > 20
  for friend in Friend.all {
    expect (tab.count(css(".scene [data-friend={friend.name}]")) > 0) == favor.involves(friend)
  }
}

test "on a phone, the later years' choices are in view too" {
  set_time_limit(120s)
  (played, titles): (List<Move>, List<Str>) = each(
    (games.all_nine_twice(), ["The amplifier", "The wedding toast", "The driving lessons"]),
    (games.without_priya_and_theo(), ["The tuxedo", "The month on the couch", "The envelope"]),
  )
  tab = open_game(played + [Move.go_on] + games.four_rounds())
  tab.resize(390, 800)
  for title in titles {
    tab.click(css(".token[aria-label^='{title}']"))
    expect_choices_in_view(tab, 800)
    tab.press("escape")
  }
}

test "a first share brings up a flashback in a later year too, and says who has told it before" {
  (name, eyebrow, title) = each(
    ("Marcus", "Marcus brings it up again", "The calculus final"),
    ("Dee", "Dee remembers too", "The haircut"),
  )
  tab = open_game(games.all_nine_twice() + [Move.go_on, :ask(:noor, 0)])
  propose(tab, name, "0")
  expect tab.texts(css("dialog :is(.eyebrow, h2)")) == [eyebrow, title]
  expect tab.count(css(".spent")) == 0
}

test "a friend retells their first unspent favor, and a spent one only if there's no other" {
  tab = open_game(games.all_nine() + [Move.go_on])
  for (name, favor) in [
    ("Dee", Favor.haircut), ("Marcus", Favor.tuxedo), ("Priya", Favor.cake),
    ("Theo", Favor.haircut), ("June", Favor.thesis), ("Gus", Favor.amplifier),
    ("Noor", Favor.cat), ("Felix", Favor.guitar),
  ] {
    propose(tab, name, "0")
    expect tab.texts(css("dialog h2")) == [stories.heading(favor)]
    expect tab.has_text(css("dialog"), "This was canceled in a circle at an earlier dinner.")
      == (name == "June")
    tab.press("escape")
  }
}
