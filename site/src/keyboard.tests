import test_tabs { BrowserTab, css, open_tab }
import ./helpers { ask, ask_everyone }

with test_tabs

// The van, the coat and the thesis make a circle, but June hasn't heard about the coat.
fn open_with_circle() -> BrowserTab {
  tab = open_tab("/")
  for (name, dollars) in [("Dee", "70"), ("Marcus", "100"), ("June", "60")] {
    ask(tab, name, dollars)
  }

  tab
}

test "the keyboard keeps its place through a circle's Tell, and a mention from a token" {
  tab = open_with_circle()
  tab.click("Circles (1)")
  tab.press_in(css(".entry"), "enter")
  tab.press_in("Tell June", "enter")
  expect tab.count(css("dialog :focus")) == 1
  tab.press("enter")
  expect tab.texts(css("dialog h2")) == ["Everyone would accept"] and tab.count(css(".token")) == 3

  tab.press("escape")
  tab.press_in("The borrowed van: Marcus owes Dee", "enter")
  tab.press_in(css(".choice", showing: "Mention it for $82.48"), "enter")
  expect tab.count(css(".token")) == 2 and tab.is_focused(css(".dining-table"))
  tab.press("tab")
  expect tab.count(css(".dining-table :focus")) == 1
}

const van_token = css(".token[aria-label*=van]")
const coat_token = css(".token[aria-label*=coat]")

fn choice(label: Str) -> Text { css(".choice", showing: label) }

// Each journey is the buttons that are pressed, and the part of the page that then has the focus.
fn journeys() -> List<(List<Text>, Text)> {
  to_circle: List<Text> = [choice("part of a circle")]
  canceling: List<Text> = ["Tell June", choice("Cancel the circle")]
  from_list: List<Text> = ["Circles (1)", css(".entry")]
  [
    ([coat_token, choice("Tell June")], "dialog"),
    ([van_token] + to_circle + ["Tell June"], "dialog"),
    ([van_token, choice("Mention it")], ".dining-table"),
    ([van_token, choice("Let it lie")], ".dining-table"),
    ([van_token] + to_circle + ["Leave it for now"], ".dining-table"),
    ([van_token] + to_circle + canceling, ".dining-table"),
    (from_list + canceling, ".notebook"),
    (["Favors (3)", css(".entry", showing: "van"), choice("Mention it")], ".notebook"),
    (["Dee", "the borrowed van", choice("Mention it")], ".notebook"),
    (["Dee", "the borrowed van"] + to_circle + canceling, ".notebook"),
    (["Priya", "Ask Priya to pay", choice("Mention it for $50")], ".notebook"),
    (["Dee", "Next, ask Priya"], ".notebook"),
    (["Undo", "Undo"], ".masthead"),
    (["Undo", "Undo", "Undo"], ".dining-table"),
    (["Start over", "Yes, start over"], ".dining-table"),
  ]
}

test "whichever button goes away when it's pressed, the focus has somewhere to go" {
  (presses, place) = journeys()[each(0..journeys().size)]
  tab = open_with_circle()
  for target in presses { tab.press_in(target, "enter") }

  expect tab.count(css(":is({place}, {place} *):focus:not(:disabled)")) == 1
}

test "leaving the ending puts the focus at the table" {
  tab = open_tab("/")
  ask_everyone(tab, "100 166 47 15 85 85 55 75")
  tab.press_in("Pay the check", "enter")
  expect tab.is_focused(css(".ending"))
  if each(true, false) {
    tab.press_in("Go back to before you paid", "enter")
  } else {
    tab.press_in("Play the evening again", "enter")
    tab.press_in("Yes, start over", "enter")
  }

  expect tab.is_focused(css(".dining-table"))
}
