import test_tabs { css, open_tab }
import ../helpers { ask, friend_names }

with test_tabs

test "nine friends sit down, and the whole check starts with the player" {
  tab = open_tab("/")
  expect tab.texts(css(".seat b")) == [Text("You")] + friend_names
  expect tab.texts(css(".seat .amount")).first() == "$645.66"
}

test "a friend's face follows their share" {
  tab = open_tab("/")
  for (dollars, face) in [
    ("47", "beaming"), ("67", "glad"), ("77", "wary"), ("78", "angry"), ("101", "worried"),
  ] {
    ask(tab, "June", dollars)
    expect tab.attribute(css(".seat[aria-label=June] .portrait"), "data-face") == face
  }
}
