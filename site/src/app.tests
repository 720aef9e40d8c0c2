import test_tabs { css, open_tab }
import ./helpers { ask, payments }

with test_tabs

test "nine friends sit down, and the whole check starts with the player" {
  tab = open_tab("/")
  expect tab.texts(css(".seat b"))
    == ["You", "Dee", "Marcus", "Priya", "Theo", "June", "Gus", "Noor", "Felix"]
  expect tab.texts(css(".seat .amount")).first() == "$645.66"
}

test "the check lists what everyone had" {
  tab = open_tab("/")
  expect tab.texts(css(".receipt .had")).join(" ")
    == "$48.97 $82.48 $141.76 $34.15 $55.42 $67.01 $83.77 $38.02 $94.08"
  expect tab.texts(css(".receipt dd")) == ["$501.00", "$144.66", "$645.66"]
}

test "a share comes off the player's line, and is still there after a reload" {
  tab = open_tab("/")
  ask(tab, "Marcus", "150.25")
  ask(tab, "Noor", "40")
  ask(tab, "Marcus", "100")
  tab.reload()
  expect payments(tab) == "$505.66 $0.00 $100.00 $0.00 $0.00 $0.00 $0.00 $40.00 $0.00"
  expect tab.texts(css(".seat .amount")).join(" ") == payments(tab)
}

test "an amount that's blank, negative, not money or more than the bill can't be asked for" {
  tab = open_tab("/")
  tab.click("Dee")
  tab.type("Share in dollars", each("", "-1", "ten", "1.005", "645.67", "99999999999999999999"))
  expect tab.is_disabled("Ask Dee to pay")
  expect tab.is_visible("Enter an amount from $0 to $645.66, which is all that’s left to pay.")
  tab.press_in("Share in dollars", "enter")
  expect payments(tab).starts_with("$645.66 $0.00")
}

test "a half-typed amount doesn't follow the player to another friend" {
  tab = open_tab("/")
  tab.click("Dee")
  tab.type("Share in dollars", "7")
  tab.click("Gus")
  expect tab.value("Share in dollars") == "83.77"
}

test "Theo's trouble comes out once he's asked, and the form then knows his limit" {
  tab = open_tab("/")
  ask(tab, "Theo", "55.42")
  expect tab.texts(css(".friend-card .mood")) == ["Can’t afford it"]
  expect tab.texts(css(".suggestions b")) == ["$15.00", "$55.42", "$15.00"]
  tab.click("Their limit")
  expect tab.texts(css(".forecast b")) == ["Theo would owe you dinner, which is a new thread."]
}
