import test_tabs { css, open_tab }
import ../helpers { ask, hint, open_game, payments, propose, share_field }
import ../rules/favors { Favor }
import ../rules/games
import ../rules/moves { Move }

with test_tabs

test "a first ask suggests what they had, or an even ninth" {
  tab = open_tab("/")
  tab.click("Gus")
  expect tab.texts(css(".suggestions b")) == ["$83.77", "$71.74"]
  tab.click("An even ninth")
  tab.click("Ask Gus to pay")
  expect payments(tab) == "$573.92 $0.00 $0.00 $0.00 $0.00 $0.00 $71.74 $0.00 $0.00"
}

test "the even share that the form suggests goes by the size of the party" {
  tab = open_game(games.only_gus_and_noor() + [Move.go_on])
  tab.click("Start with Gus")
  expect tab.is_visible("An even third")
    and tab.texts(css(".suggestions b")) == ["$83.77", "$56.92"]
}

test "an amount that's blank, negative, not money or more than the bill can't be asked for" {
  tab = open_tab("/")
  tab.click("Dee")
  tab.type(share_field, each("", "-1", "ten", "1.005", "645.67", "99999999999999999999"))
  expect tab.is_disabled("Ask Dee to pay")
  expect tab.is_visible("Enter an amount from $0 to $645.66, which is all that’s left to pay.")
  tab.press_in(share_field, "enter")
  expect payments(tab).starts_with("$645.66 $0.00")
}

test "all that's left can be asked for, and the form never opens on more than that" {
  tab = open_tab("/")
  ask(tab, "Marcus", "600")
  tab.click("Dee")
  expect tab.value(share_field) == "45.66"
  tab.click("Ask Dee to pay")
  expect payments(tab) == "$0.00 $45.66 $600.00 $0.00 $0.00 $0.00 $0.00 $0.00 $0.00"
}

test "a half-typed amount doesn't follow the player to another friend" {
  tab = open_tab("/")
  tab.click("Dee")
  tab.type(share_field, "7")
  tab.click("Gus")
  expect tab.value(share_field) == "83.77"
}

test "Theo's trouble comes out once he's asked, and the form then knows his limit" {
  tab = open_tab("/")
  ask(tab, "Theo", "55.42")
  expect tab.texts(css(".friend-card .mood")) == ["Can’t afford it"]
  expect tab.texts(css(".suggestions b")) == ["$15.00", "$55.42", "$15.00"]
  tab.click("Their limit")
  expect tab.texts(css(".forecast b")) == ["Theo would owe you dinner, which is a new thread."]
}

test "the form says when no share at all would do" {
  tab = open_tab("/")
  ask(tab, "Felix", "70")
  ask(tab, "Priya", "0")
  expect tab.count(css(".suggestions button")) == 0
  expect tab.texts(css(".forecast b"))
    == ["Even $0 would leave Priya fed up. Look to the favors above."]
}

test "the form says what a grumble will cost next year, unless this is the last dinner" {
  tab = open_game(games.all_nine() + [Move.go_on])
  ask(tab, "Dee", "75")
  expect tab.texts(css(".forecast b")) == ["Dee would grumble, and want $4.04 off next year."]
  last = open_game(games.all_nine_twice() + [Move.go_on])
  ask(last, "Dee", "86")
  expect last.texts(css(".reckoning dd"))[1] == "−$4.04"
  expect last.texts(css(".forecast b")) == ["Dee would grumble, but get over it."]
}

test "the form offers and forecasts a treat by the player's line as it would be after the ask" {
  (dollars, forecast, mood) = each(
    ("41.02", "Dee would owe you dinner, which is a new thread.", "Owes you dinner"),
    ("41.03", "Dee would be content.", "Content"),
  )
  tab = open_tab("/")
  ask(tab, "Dee", "70")
  ask(tab, "Marcus", "555.66")
  tab.click("Dee")
  tab.click("Treat them")
  expect tab.value(share_field) == "41.02"
  tab.type(share_field, dollars)
  expect tab.texts(css(".forecast b")) == [forecast]
  ask(tab, "Dee", dollars)
  expect tab.texts(css(".friend-card .mood")) == [mood]
}

test "a treat is offered down to $0, and then left out" {
  tab = open_tab("/")
  ask(tab, "Dee", "10")
  ask(tab, "Gus", "596.68")
  tab.click("Dee")
  expect tab.texts(css(".suggestions b")) == ["$0.00", "$82.48", "$92.48"]
  ask(tab, "Gus", "596.69")
  tab.click("Dee")
  expect tab.texts(css(".suggestions b")) == ["$82.48", "$92.48"]
}

pub const if_pressed = "Ask for more than they had, and they’ll think of what they’re owed."
pub const if_eased = "Go easy, and they’ll think of what they owe."

test "June's form promises only a favor that she owes, and Dee's both kinds" {
  tab = open_tab("/")
  expect hint(tab, "Dee") == "{if_pressed} {if_eased}"
  expect hint(tab, "June") == if_eased
  propose(tab, "June", "100")
  expect tab.texts(css("dialog h2")) == ["The retyped thesis"]
}

test "a year later the form promises only what's left to wake" {
  tab = open_game(games.all_nine() + [Move.go_on])
  expect hint(tab, "Gus") == if_pressed
  expect hint(tab, "Marcus") == if_eased
  expect hint(tab, "Dee")
    == "All that Dee remembers has already come up, so asking wakes nothing new."
}

test "the form promises neither kind of a friend who only has what they saw left" {
  // Priya brings up the couch and Dee the haircut, which leaves Theo with the goldfish.
  tab = open_game([:ask(:priya, 0), :ask(:dee, 90_00), :ask(:dee, 90_00)])
  expect hint(tab, "Theo") == "Asking wakes a favor."
  propose(tab, "Theo", "0")
  expect tab.texts(css("dialog h2")) == ["The goldfish"]
}

test "in any game, the form promises a kind of favor just when that kind then comes up" (
  seed: u32,
  pick: u8,
  is_pressed: Bool,
) {
  set_time_limit(120s)
  played = games.drawn(seed, evening => not evening.not_yet_asked().is_empty())
  before = moves.replay(played)
  friend = before.not_yet_asked()[pick % before.not_yet_asked().size]
  cents = before.bill.tab(friend) + if is_pressed { 1 } else { 0 }
  if cents > before.shares.most_to_ask(friend) { return }

  tab = open_game(played)
  is_promised = hint(tab, friend.label).contains(if is_pressed { if_pressed } else { if_eased })
  propose(tab, friend.label, money.exact(cents)[1..])
  favor =
    Favor.from_name(tab.attribute(css(".scene"), "data-scene") else "") else panic("no such favor")
  is_that_kind = friend == if is_pressed { favor.giver } else { favor.taker }
  expect is_promised == (is_that_kind and not before.memories.has(favor))
}
