import test_tabs { css, open_tab }
import ../helpers { ask, propose }
import ../rules/favors { Favor, kept_from }
import ../rules/friends { Friend }

with test_tabs

test "asking for a share brings up a favor, with each person's own value" {
  tab = open_tab("/")
  propose(tab, "Marcus", "141.76")
  expect tab.texts(css("dialog :is(.eyebrow, h2, h3)"))
    == ["Marcus remembers", "The borrowed van", "Marcus owes Dee. But how much?"]
  expect tab.texts(css(".opinion :is(b, strong)")) == ["Dee says", "$400", "Marcus says", "$150"]
}

test "someone who never found out has no value to give" {
  tab = open_tab("/")
  propose(tab, "Dee", "80")
  expect tab.texts(css(".opinion :is(b, strong)"))
    == ["June doesn’t know.", "?", "Dee says", "$450"]
}

test "a friend with nothing left to remember says so" {
  tab = open_tab("/")
  ask(tab, "June", "60")
  propose(tab, "June", "61")
  expect tab.count(css("dialog")) == 0
  expect tab.texts(css(".agreed dd")) == ["$61.00"]
  expect tab.has_text(css(".forecast"), "They have nothing left to bring up.")
}

test "all sixteen favors come up in the end, each with its own drawing" {
  tab = open_tab("/")
  var seen = Set<Favor>()
  for name in ["Dee", "Marcus", "Priya", "Theo", "June", "Gus", "Noor", "Felix"] {
    loop {
      propose(tab, name, "10")
      if tab.count(css("dialog")) == 0 { break }
      expect tab.count(css(".scene path")) > 20
      favor = Favor.from_name(tab.attribute(css(".scene"), "data-scene") else "")
        else panic("no such favor")
      seen.add(favor)

      // The picture has everyone who remembers the favor, and nobody who had no part in it.
      for friend in Friend.all {
        is_drawn = tab.count(css(".scene [data-friend={friend.name}]")) > 0
        expect is_drawn == favor.is_remembered_by(friend) or kept_from(favor) == friend
      }

      tab.press("escape")
    }
  }

  expect seen.size == 16
}
