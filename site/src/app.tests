import test_tabs { css, open_tab }
import ./helpers { ask, ask_everyone, choose, friend_names, payments, propose, share_field }

with test_tabs

test "nine friends sit down, and the whole check starts with the player" {
  tab = open_tab("/")
  expect tab.texts(css(".seat b")) == [Text("You")] + friend_names
  expect tab.texts(css(".seat .amount")).first() == "$645.66"
}

test "the check lists what everyone had" {
  tab = open_tab("/")
  expect tab.texts(css(".receipt .had")).join(" ")
    == "$48.97 $82.48 $141.76 $34.15 $55.42 $67.01 $83.77 $38.02 $94.08"
  expect tab.texts(css(".receipt dd")) == ["$501.00", "$144.66", "$645.66"]
}

test "an amount that's blank, negative, not money or more than the bill can't be asked for" {
  tab = open_tab("/")
  tab.click("Dee")
  tab.type(share_field, each("", "-1", "ten", "1.005", "645.67", "99999999999999999999"))
  expect tab.is_disabled("Ask Dee to pay")
  expect tab.is_visible("Enter an amount from $0 to $645.66, which is all that’s left to pay.")
  tab.press_in(share_field, "enter")
  expect payments(tab).starts_with("$645.66 $0.00")
}

test "all that's left can be asked for, and the form never opens on more than that" {
  tab = open_tab("/")
  ask(tab, "Marcus", "600")
  tab.click("Dee")
  expect tab.value(share_field) == "45.66"
  tab.click("Ask Dee to pay")
  expect payments(tab) == "$0.00 $45.66 $600.00 $0.00 $0.00 $0.00 $0.00 $0.00 $0.00"
}

test "a half-typed amount doesn't follow the player to another friend" {
  tab = open_tab("/")
  tab.click("Dee")
  tab.type(share_field, "7")
  tab.click("Gus")
  expect tab.value(share_field) == "83.77"
}

test "Theo's trouble comes out once he's asked, and the form then knows his limit" {
  tab = open_tab("/")
  ask(tab, "Theo", "55.42")
  expect tab.texts(css(".friend-card .mood")) == ["Can’t afford it"]
  expect tab.texts(css(".suggestions b")) == ["$15.00", "$55.42", "$15.00"]
  tab.click("Their limit")
  expect tab.texts(css(".forecast b")) == ["Theo would owe you dinner, which is a new thread."]
}

test "the help opens and closes" {
  tab = open_tab("/")
  tab.click("How it works")
  expect tab.is_visible("Who comes next year")
  tab.click("Back to the table")
  expect not tab.is_visible("Who comes next year")
}

test "pressing things at random breaks nothing" {
  set_time_limit(180s)
  tab = open_tab("/")
  ask_everyone(tab, "80 140 30 15 60 80 30 70")
  tab.run_random_steps(100)
}

test "the page leads from the first friend to the next, and flags anyone who's upset" {
  tab = open_tab("/")
  tab.click("Start with Marcus, who had the steak")
  tab.click("Ask Marcus to pay")
  choose(tab, "Let it lie")
  tab.click("Next, ask Dee")
  tab.click("Ask Dee to pay")
  choose(tab, "Keep it quiet")
  expect tab.texts(css(".seat .tag")) == ["Fed up", "Adrift"]
  expect tab.is_visible("Next, ask Priya")
}

test "the table and a flashback fit a phone and a tablet" {
  set_time_limit(120s)
  tab = open_tab("/")
  width = each(340, 390, 820)
  tab.resize(width, 800)
  propose(tab, "Marcus", "141.76")
  expect not tab.overflows_horizontally(css("dialog"))
  expect tab.bounding_box(css("dialog")).width <= F64(width)
  choose(tab, "Let it lie")
  expect not tab.overflows_horizontally(css("html"))
}

test "a first ask suggests what they had, or an even ninth" {
  tab = open_tab("/")
  tab.click("Gus")
  expect tab.texts(css(".suggestions b")) == ["$83.77", "$71.74"]
  tab.click("An even ninth")
  tab.click("Ask Gus to pay")
  expect payments(tab) == "$573.92 $0.00 $0.00 $0.00 $0.00 $0.00 $71.74 $0.00 $0.00"
}

test "a friend's face follows their share" {
  tab = open_tab("/")
  for (dollars, face) in [
    ("47", "beaming"), ("67", "glad"), ("77", "wary"), ("78", "angry"), ("101", "worried"),
  ] {
    ask(tab, "June", dollars)
    expect tab.attribute(css(".seat[aria-label=June] .portrait"), "data-face") == face
  }
}

test "the form says when no share at all would do" {
  tab = open_tab("/")
  ask(tab, "Felix", "70")
  ask(tab, "Priya", "0")
  expect tab.count(css(".suggestions button")) == 0
  expect tab.texts(css(".forecast b"))
    == ["Even $0 would leave Priya fed up. Look to the favors above."]
}

test "a toast doesn't stop a seat or Undo from being pressed" {
  set_time_limit(120s)
  tab = open_tab("/")

  // The window is tall enough that the page doesn't scroll Undo out from under the toast.
  tab.resize(390, 1200)
  propose(tab, "Priya", "30")
  choose(tab, "Mention it for $50")
  expect tab.bounding_box(css(".toast")).overlaps(tab.bounding_box("Undo"))
  tab.click("Undo")
  tab.click("Theo")
  expect payments(tab).starts_with("$615.66") and tab.is_visible("Ask Theo to pay")
}
