import test_tabs { css, open_tab }
import ../helpers { ask, choose, friend_names, open_game, payments, propose }
import ../rules/favors { Favor, kept_from }
import ../rules/friends { Friend }
import ../rules/games
import ../rules/moves { Move }

with test_tabs

test "asking for a share brings up a favor, with each person's own value" {
  tab = open_tab("/")
  propose(tab, "Marcus", "141.76")
  expect tab.texts(css("dialog :is(.eyebrow, h2, h3)"))
    == ["Marcus remembers", "The borrowed van", "Marcus owes Dee. But how much?"]
  expect tab.texts(css(".opinion :is(b, strong)")) == ["Dee says", "$400", "Marcus says", "$150"]
}

test "someone who never found out has no value to give" {
  tab = open_tab("/")
  propose(tab, "Dee", "80")
  expect tab.texts(css(".opinion :is(b, strong)"))
    == ["June doesn’t know.", "?", "Dee says", "$450"]
}

test "Theo has no words and no value for the envelope until he's told" {
  tab = open_tab("/")
  ask(tab, "Noor", "40")
  propose(tab, "Noor", "40")
  opinions = css(".opinion :is(b, q, strong)")
  expect tab.texts(opinions) == [
    "Noor says", "I’d had a good month for tips.", "$100",
    "Theo doesn’t know.", "What are you two whispering about?", "?",
  ]
  expect not tab.screen().contains("$380")
  choose(tab, "Tell Theo")
  expect tab.texts(opinions) == [
    "Noor says", "I’d had a good month for tips.", "$100",
    "Theo says", "I’d have been sleeping in my car.", "$380",
  ]
  expect tab.screen().contains("$380")
}

test "telling one secret moves no money, and leaves the other two unheard of" {
  secrets = [
    ("The ruined coat: Dee owes June", "June", "? $450", "$120 $450"),
    ("The envelope: Theo owes Noor", "Theo", "$100 ?", "$100 $380"),
    ("The goldfish: You owe June", "June", "? $45", "$20 $45"),
  ]
  tab = open_tab("/")
  for name in ["Dee", "Noor", "Noor", "Theo", "Theo", "Theo"] { ask(tab, name, "40") }

  (told, unaware, _, _) = secrets[each(0..3)]
  tab.click(told)
  choose(tab, "Tell {unaware}")
  choose(tab, "Let it lie")
  expect payments(tab) == "$525.66 $40.00 $0.00 $0.00 $40.00 $0.00 $0.00 $40.00 $0.00"
  for (token, _, if_untold, if_told) in secrets {
    tab.click(token)
    expect tab.texts(css(".opinion strong")).join(" ")
      == if token == told { if_told } else { if_untold }
    tab.press("escape")
  }
}

test "a friend with nothing left to remember says so" {
  tab = open_tab("/")
  ask(tab, "June", "60")
  propose(tab, "June", "61")
  expect tab.count(css("dialog")) == 0
  expect tab.texts(css(".agreed dd")) == ["$61.00"]
  expect tab.has_text(css(".forecast"), "They have nothing left to bring up.")
}

test "a friend's first share brings up a flashback, even if someone else has told it already" {
  tab = open_tab("/")

  // Marcus is pressed, and brings up the only favor that June knows of.
  ask(tab, "Marcus", "150")
  tab.click("June")
  hint = tab.texts(css(".forecast"))
  tab.click("Ask June to pay")
  expect tab.texts(css("dialog :is(.eyebrow, h2)")) == ["June remembers too", "The retyped thesis"]
  expect hint == ["All that June remembers has already come up, so asking wakes nothing new."]
  choose(tab, "Let it lie")
  expect tab.is_visible("Favors (1)")
  tab.click("The retyped thesis: June owes Marcus")
  expect tab.texts(css("dialog .eyebrow")) == ["Marcus remembers"]
}

test "all sixteen favors come up in the end, each with its own drawing" {
  tab = open_tab("/")
  var seen = Set<Favor>()
  for name in friend_names {
    loop {
      propose(tab, name, "10")
      if tab.count(css("dialog")) == 0 { break }
      expect tab.count(css(".scene path")) > 20
      favor = Favor.from_name(tab.attribute(css(".scene"), "data-scene") else "")
        else panic("no such favor")
      verb = if seen.has(favor) { "remembers too" } else { "remembers" }
      seen.add(favor)

      // The friend who was asked is the one who raises it, and they knew about it.
      expect tab.texts(css("dialog .eyebrow")) == ["{name} {verb}"]
      expect Friend.all.any(friend => friend.label == name and favor.is_remembered_by(friend))

      // The picture has everyone who remembers the favor, and nobody who had no part in it.
      for friend in Friend.all {
        is_drawn = tab.count(css(".scene [data-friend={friend.name}]")) > 0
        expect is_drawn == favor.is_remembered_by(friend) or kept_from(favor) == friend
      }

      tab.press("escape")
    }
  }

  expect seen.size == 16
}

test "four more favors wake in the later years, each with a drawing of just its two people" {
  (played, name, favor, opinions) = each(
    (games.all_nine(), "Marcus", Favor.tuxedo, "Gus says $30 Marcus says $80"),
    (games.all_nine(), "Gus", Favor.tuxedo, "Gus says $30 Marcus says $80"),
    (games.all_nine(), "Felix", Favor.amplifier, "Gus says $40 Felix says $260"),
    (games.all_nine_twice(), "Priya", Favor.toast, "June says $20 Priya says $65"),
    (games.all_nine_twice(), "Marcus", Favor.lessons, "Marcus says $10 Noor says $40"),
  )
  tab = open_game(played + [Move.go_on])
  propose(tab, name, "0")
  expect tab.texts(css("dialog :is(.eyebrow, h2)")) == ["{name} remembers", stories.heading(favor)]
  expect tab.texts(css(".opinion :is(b, strong)")).join(" ") == opinions
  expect tab.attribute(css(".scene"), "data-scene") == favor.name
    and tab.count(css(".scene path")) > 20
  for friend in Friend.all {
    expect (tab.count(css(".scene [data-friend={friend.name}]")) > 0) == favor.involves(friend)
  }
}

test "a later year's first share brings up a flashback, which says who has told it before" {
  (name, eyebrow, title) = each(
    ("Marcus", "Marcus brings it up again", "The calculus final"),
    ("Dee", "Dee remembers too", "The haircut"),
  )
  tab = open_game(games.all_nine_twice() + [Move.go_on, :ask(:noor, 0)])
  propose(tab, name, "0")
  expect tab.texts(css("dialog :is(.eyebrow, h2)")) == [eyebrow, title]
  expect tab.count(css(".spent")) == 0
}

test "a friend retells their first unspent favor, and a spent one only if there's no other" {
  tab = open_game(games.all_nine() + [Move.go_on])
  for (name, favor) in [
    ("Dee", Favor.haircut), ("Marcus", Favor.tuxedo), ("Priya", Favor.cake),
    ("Theo", Favor.haircut), ("June", Favor.thesis), ("Gus", Favor.amplifier),
    ("Noor", Favor.cat), ("Felix", Favor.guitar),
  ] {
    propose(tab, name, "0")
    expect tab.texts(css("dialog h2")) == [stories.heading(favor)]
    expect tab.has_text(css("dialog"), "This was canceled in a circle at an earlier dinner.")
      == (name == "June")
    tab.press("escape")
  }
}
