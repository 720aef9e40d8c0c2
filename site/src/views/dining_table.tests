import test_tabs { css, open_tab }
import ../helpers { ask }

with test_tabs

test "the keyboard keeps its place through a circle's Tell, and a mention from a token" {
  tab = open_tab("/")
  for (name, dollars) in [("Dee", "70"), ("Marcus", "100"), ("June", "60")] {
    ask(tab, name, dollars)
  }

  tab.click("Circles (1)")
  tab.press_in(css(".entry"), "enter")
  tab.press_in("Tell June", "enter")
  expect tab.count(css("dialog :focus")) == 1
  tab.press("enter")
  expect tab.texts(css("dialog h2")) == ["Everyone would accept"] and tab.count(css(".token")) == 3

  tab.press("escape")
  tab.press_in("The borrowed van: Marcus owes Dee", "enter")
  tab.press_in(css(".choice", showing: "Mention it for $82.48"), "enter")
  expect tab.count(css(".token")) == 2 and tab.is_focused(css(".dining-table"))
  tab.press("tab")
  expect tab.count(css(".dining-table :focus")) == 1
}
