import test_tabs { css, open_tab }

with test_tabs

test "nine friends sit down, and the whole check starts with the player" {
  tab = open_tab("/")
  expect tab.texts(css(".seat b"))
    == ["You", "Dee", "Marcus", "Priya", "Theo", "June", "Gus", "Noor", "Felix"]
  expect tab.texts(css(".seat .amount")).first() == "$645.66"
}
