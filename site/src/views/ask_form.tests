import test_tabs { css, open_tab }
import ../helpers { ask, share_field }

with test_tabs

test "the form offers and forecasts a treat by the player's line as it would be after the ask" {
  (dollars, forecast, mood) = each(
    ("41.02", "Dee would owe you dinner, which is a new thread.", "Owes you dinner"),
    ("41.03", "Dee would be content.", "Content"),
  )
  tab = open_tab("/")
  ask(tab, "Dee", "70")
  ask(tab, "Marcus", "555.66")
  tab.click("Dee")
  tab.click("Treat them")
  expect tab.value(share_field) == "41.02"
  tab.type(share_field, dollars)
  expect tab.texts(css(".forecast b")) == [forecast]
  ask(tab, "Dee", dollars)
  expect tab.texts(css(".friend-card .mood")) == [mood]
}

test "a treat is offered down to $0, and then left out" {
  tab = open_tab("/")
  ask(tab, "Dee", "10")
  ask(tab, "Gus", "596.68")
  tab.click("Dee")
  expect tab.texts(css(".suggestions b")) == ["$0.00", "$82.48", "$92.48"]
  ask(tab, "Gus", "596.69")
  tab.click("Dee")
  expect tab.texts(css(".suggestions b")) == ["$82.48", "$92.48"]
}
