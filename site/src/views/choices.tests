import test_tabs { css, open_tab }
import ../helpers { ask, choose, fair_share, payments, propose, share_field }

with test_tabs

const couch = "The month on the couch: Priya owes Theo"
const first_price = css(".choice:nth-child(1)")
const second_price = css(".choice:nth-child(2)")

test "mentioning the couch does what its button said that it would" {
  tab = open_tab("/")
  ask(tab, "Theo", "55.42")
  propose(tab, "Priya", "34.15")
  expect tab.texts(css(".choice b"))
    == ["Mention it for $50", "Mention it for $55.42", "Let it lie"]
  expect tab.texts(css(".choice small"))[0]
    == "That’s Theo’s figure. Priya pays $50 more. Theo pays $50 less. Theo would be won back."
  choose(tab, "Mention it for $50")
  expect payments(tab) == "$556.09 $0.00 $0.00 $84.15 $5.42 $0.00 $0.00 $0.00 $0.00"
  expect tab.texts(css(".reckoning dd")) == ["$34.15", "+$50.00", "$84.15", "$84.15"]
  expect tab.value(share_field) == "84.15"
}

test "mentioning the couch lowers Theo's fair share, and raises Priya's limit" {
  tab = open_tab("/")
  propose(tab, "Priya", "30")
  choose(tab, "Mention it for $50")
  expect fair_share(tab, "Theo") == "$5.42"
  expect tab.texts(css(".reckoning :is(dt, dd)"))[2..4]
    == ["Cashed in the month on the couch", "−$50.00"]
  tab.click("Priya")
  tab.type(share_field, "94.15")
  expect tab.texts(css(".forecast b")) == ["Priya would grumble, and want $10 off next year."]
  tab.type(share_field, "94.16")
  expect tab.texts(css(".forecast b")) == ["Priya would be fed up, and stay home for good."]
}

test "a favor that's been mentioned offers no way to spend it again" {
  tab = open_tab("/")
  propose(tab, "Priya", "34.15")
  choose(tab, "Mention it for $50")
  tab.click("the month on the couch")
  expect tab.count(css(".choice")) == 0
  expect tab.is_visible("You mentioned this for $50. It’s spent, and can’t be used again.")
}

test "someone who hasn't been asked yet keeps the benefit of a mention" {
  tab = open_tab("/")
  propose(tab, "Priya", "34.15")
  choose(tab, "Mention it for $50")
  tab.click("Theo")
  expect tab.value(share_field) == "5.42"
}

test "someone who hasn't been asked yet keeps the cost of a mention" {
  tab = open_tab("/")
  propose(tab, "Theo", "60")
  choose(tab, "Mention it for $50")
  tab.click("Priya")
  expect tab.value(share_field) == "84.15"
}

test "each of a mention's two prices has its own forecast" {
  tab = open_tab("/")
  ask(tab, "Priya", "30")
  propose(tab, "Priya", "30")
  expect tab.texts(css(".choice :is(b, small)"))[..4] == [
    "Mention it for $60",
    "That’s Felix’s figure. You pay $60 less. Priya pays $60 more. Priya would be fed up with that share.",
    "Mention it for $35",
    "That’s Priya’s figure. You pay $35 less. Priya pays $35 more.",
  ]
}

test "a mention that's capped at the giver's dinner is announced at that price" {
  tab = open_tab("/")
  propose(tab, "Priya", "30")
  choose(tab, "Mention it for $55.42")
  expect tab.has_text(css(".toast"), "It’s on the bill for $55.42, and that favor is spent.")
}

test "what's left to take over counts the giver's share and the player's line" {
  tab = open_tab("/")
  for (name, dollars) in [("Priya", "30"), ("Theo", "15"), ("Marcus", "590.66")] {
    ask(tab, name, dollars)
  }

  // Theo has $15 to take over, and the player has $10.
  tab.click(couch)
  expect tab.texts(css(".choice small"))[0]
    == "That’s Theo’s figure. There’s only $25 left to take over."
}

test "a secret only nags at a giver who knows of it, and the choices say so" {
  telling = "Then it can be mentioned or canceled, and until it is, it ties the two together."
  tab = open_tab("/")
  ask(tab, "Noor", "40")
  propose(tab, "Noor", "40")
  expect tab.texts(css(".choice small"))
    == [telling, "A secret ties nobody to anybody. It nags at Noor, who wants $10 off the bill."]
  choose(tab, "Keep it quiet")
  for _ in 0..2 { ask(tab, "Theo", "40") }

  // The goldfish ties June to the player, and nothing ties her to anyone else.
  propose(tab, "Theo", "40")
  expect tab.texts(css(".choice small")) == [
    "{telling} It will nag at June. A thread would lead from you to June.",
    "A secret ties nobody to anybody.",
  ]
}

test "a favor that's left to lie shows in the giver's sum" {
  tab = open_tab("/")
  propose(tab, "Marcus", "141.76")
  expect tab.texts(css(".choice b")) == ["Mention it for $82.48", "Let it lie"]
  expect tab.has_text(css(".choices"), "It nags at Dee, who wants $40 off the bill.")
  choose(tab, "Let it lie")
  tab.click("Dee")
  expect tab.texts(css(".reckoning dd")) == ["$82.48", "−$40.00", "$42.48"]
}

test "a secret has to be told before it can be mentioned" {
  tab = open_tab("/")
  propose(tab, "Dee", "80")
  expect tab.texts(css(".choice b")) == ["Tell June", "Keep it quiet"]
  choose(tab, "Tell June")
  expect tab.texts(css(".opinion strong")) == ["$120", "$450"]
  expect tab.texts(css(".choice b")) == ["Mention it for $67.01", "Let it lie"]
}

test "a double click on Tell doesn't go on to mention the favor" {
  tab = open_tab("/")
  propose(tab, "Dee", "80")
  first_choice = css(".choice:first-child")
  told_at = tab.bounding_box(first_choice)
  tab.double_click(first_choice)
  expect tab.bounding_box(first_choice).overlaps(told_at)
  expect tab.texts(css(".choice b")) == ["Mention it for $67.01", "Let it lie"]
}

test "a double click on Ask wakes one favor, and leaves it showing" {
  tab = open_tab("/")
  tab.click("Marcus")
  asked_at = tab.bounding_box("Ask Marcus to pay")
  tab.double_click("Ask Marcus to pay")
  expect tab.bounding_box(css("dialog")).overlaps(asked_at)
  expect tab.texts(css("dialog h2")) == ["The borrowed van"]
}

test "mentioning a favor at the taker's price moves that price" {
  tab = open_tab("/")
  ask(tab, "Felix", "70")
  propose(tab, "Felix", "70")
  expect tab.texts(css(".choice b")) == ["Mention it for $40", "Mention it for $25", "Let it lie"]
  choose(tab, "Mention it for $25")
  expect payments(tab) == "$550.66 $0.00 $0.00 $0.00 $0.00 $0.00 $0.00 $0.00 $95.00"
}

test "a price that the giver and the player can't cover is shown, but can't be chosen" {
  tab = open_tab("/")
  ask(tab, "Priya", "30")
  ask(tab, "Marcus", "565.67")
  tab.click(couch)
  expect tab.is_disabled(first_price) and tab.is_disabled(second_price)
  expect tab.texts(css(".choice :is(b, small)"))[..4] == [
    "Mention it for $50",
    "That’s Theo’s figure. There’s only $49.99 left to take over.",
    "Mention it for $55.42",
    "That’s Theo’s whole dinner. There’s only $49.99 left to take over.",
  ]
  choose(tab, "Let it lie")
  expect tab.is_visible(couch) and tab.count(css(".strand.open")) == 2
}

test "each of a mention's two prices is allowed or refused by itself, to the cent" {
  tab = open_tab("/")
  ask(tab, "Priya", "30")
  ask(tab, "Marcus", "565.66")
  tab.click(couch)
  expect tab.is_disabled(second_price)
  expect tab.has_text(second_price, "There’s only $50 left to take over.")
  expect not tab.has_text(first_price, "left to take over")
  choose(tab, "Mention it for $50")
  expect payments(tab) == "$0.00 $0.00 $565.66 $80.00 $0.00 $0.00 $0.00 $0.00 $0.00"
  expect not tab.is_visible(couch)
}

test "the goldfish can only be mentioned at a price that June's own share covers" {
  tab = open_tab("/")
  for _ in 0..3 { ask(tab, "Theo", "0") }

  goldfish = "The goldfish: You owe June"
  tab.click(goldfish)
  choose(tab, "Tell June")
  choose(tab, "Let it lie")
  ask(tab, "June", "19.99")
  tab.click(goldfish)
  for price in [first_price, second_price] {
    expect tab.is_disabled(price) and tab.has_text(price, "There’s only $19.99 left to take over.")
  }

  choose(tab, "Let it lie")
  ask(tab, "June", "20")
  tab.click(goldfish)
  expect tab.is_disabled(second_price) and tab.has_text(second_price, "Mention it for $45")
  choose(tab, "Mention it for $20")
  expect payments(tab) == "$645.66 $0.00 $0.00 $0.00 $0.00 $0.00 $0.00 $0.00 $0.00"
}
