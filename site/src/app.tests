import test_tabs { css, open_tab, wait }
import ./helpers {
  ask, ask_everyone, choose, friend_names, payments, propose, save_unheard, share_field, store_save,
}

with test_tabs

const unreadable = "Your saved game couldn’t be read, so this is a new evening."

test "nine friends sit down, and the whole check starts with the player" {
  tab = open_tab("/")
  expect tab.texts(css(".seat b")) == [Text("You")] + friend_names
  expect tab.texts(css(".seat .amount")).first() == "$645.66"
}

test "the check lists what everyone had" {
  tab = open_tab("/")
  expect tab.texts(css(".receipt .had")).join(" ")
    == "$48.97 $82.48 $141.76 $34.15 $55.42 $67.01 $83.77 $38.02 $94.08"
  expect tab.texts(css(".receipt dd")) == ["$501.00", "$144.66", "$645.66"]
}

test "a share comes off the player's line, and is still there after a reload" {
  tab = open_tab("/")
  ask(tab, "Marcus", "150.25")
  ask(tab, "Noor", "40")
  ask(tab, "Marcus", "100")
  tab.reload()
  expect payments(tab) == "$505.66 $0.00 $100.00 $0.00 $0.00 $0.00 $0.00 $40.00 $0.00"
  expect tab.texts(css(".seat .amount")).join(" ") == payments(tab)
}

test "an amount that's blank, negative, not money or more than the bill can't be asked for" {
  tab = open_tab("/")
  tab.click("Dee")
  tab.type(share_field, each("", "-1", "ten", "1.005", "645.67", "99999999999999999999"))
  expect tab.is_disabled("Ask Dee to pay")
  expect tab.is_visible("Enter an amount from $0 to $645.66, which is all that’s left to pay.")
  tab.press_in(share_field, "enter")
  expect payments(tab).starts_with("$645.66 $0.00")
}

test "all that's left can be asked for, and the form never opens on more than that" {
  tab = open_tab("/")
  ask(tab, "Marcus", "600")
  tab.click("Dee")
  expect tab.value(share_field) == "45.66"
  tab.click("Ask Dee to pay")
  expect payments(tab) == "$0.00 $45.66 $600.00 $0.00 $0.00 $0.00 $0.00 $0.00 $0.00"
}

test "a half-typed amount doesn't follow the player to another friend" {
  tab = open_tab("/")
  tab.click("Dee")
  tab.type(share_field, "7")
  tab.click("Gus")
  expect tab.value(share_field) == "83.77"
}

test "Theo's trouble comes out once he's asked, and the form then knows his limit" {
  tab = open_tab("/")
  ask(tab, "Theo", "55.42")
  expect tab.texts(css(".friend-card .mood")) == ["Can’t afford it"]
  expect tab.texts(css(".suggestions b")) == ["$15.00", "$55.42", "$15.00"]
  tab.click("Their limit")
  expect tab.texts(css(".forecast b")) == ["Theo would owe you dinner, which is a new thread."]
}

test "Undo takes back one move at a time, and puts its favor back to sleep" {
  tab = open_tab("/")
  expect tab.is_disabled("Undo")
  propose(tab, "Priya", "30")
  choose(tab, "Mention it for $50")
  tab.click("Undo")
  expect payments(tab).starts_with("$615.66 $0.00 $0.00 $30.00") and tab.count(css(".token")) == 1
  expect tab.value(share_field) == "30.00"
  tab.click("Undo")
  expect payments(tab).starts_with("$645.66") and tab.is_visible("Favors (0)")
  expect tab.is_disabled("Undo")
}

test "asking again for the same share, to no effect, isn't a step to undo" {
  tab = open_tab("/")
  ask(tab, "June", "60")
  ask(tab, "June", "60")
  tab.click("Undo")
  expect tab.is_disabled("Undo")
}

test "starting over asks first" {
  tab = open_tab("/")
  ask(tab, "June", "60")
  tab.click("Start over")
  tab.press("escape")
  expect payments(tab).starts_with("$585.66")
  tab.click("Start over")
  tab.click("Yes, start over")
  expect payments(tab).starts_with("$645.66") and tab.is_visible("The check arrives.")
}

test "two tabs play one game, and can't both spend a favor" {
  first = open_tab("/")
  second = open_tab("/")
  propose(first, "Priya", "30")
  second.click("The month on the couch: Priya owes Theo")
  expect second.count(css(".choice")) == 3
  choose(first, "Mention it for $50")
  expect second.count(css(".choice")) == 0
  ask(second, "Gus", "80")
  expect payments(first) == "$485.66 $0.00 $0.00 $80.00 $0.00 $0.00 $80.00 $0.00 $0.00"
  expect payments(second) == payments(first)
}

test "a favor that another tab has just spent isn't spent again" {
  tab = open_tab("/")
  propose(tab, "Priya", "30")
  save_unheard(tab, [:ask(:priya, 30_00), :mention(:couch, :taker)])
  choose(tab, "Mention it for $50")
  expect payments(tab) == "$560.24 $0.00 $0.00 $85.42 $0.00 $0.00 $0.00 $0.00 $0.00"
  expect tab.count(css(".toast")) == 0 and tab.count(css(".choice")) == 0
}

test "a circle that another tab has just broken isn't canceled" {
  tab = open_tab("/")
  ask(tab, "Gus", "80")
  propose(tab, "Noor", "10")
  choose(tab, "It’s part of a circle")
  save_unheard(tab, [:ask(:gus, 80_00), :ask(:noor, 10_00), :mention(:cat, :giver)])
  choose(tab, "Cancel the circle")
  expect tab.count(css(".toast")) == 0 and tab.count(css(".choice")) == 0
  expect tab.count(css(".token")) == 1
}

test "a share that another tab has just left no room for is refused" {
  tab = open_tab("/")
  save_unheard(tab, [:ask(:marcus, 600_00)])
  propose(tab, "Dee", "80")
  expect payments(tab) == "$45.66 $0.00 $600.00 $0.00 $0.00 $0.00 $0.00 $0.00 $0.00"
  expect tab.count(css("dialog")) == 0
}

test "a share brings up its own flashback, though another tab has just woken one" {
  tab = open_tab("/")
  save_unheard(tab, [:ask(:marcus, 100_00)])
  propose(tab, "Dee", "80")
  expect payments(tab).starts_with("$465.66 $80.00 $100.00")
  expect tab.texts(css("dialog :is(.eyebrow, h2)")) == ["Dee remembers", "The ruined coat"]
}

test "a share brings up its own flashback, though another tab has just started over" {
  tab = open_tab("/")
  ask(tab, "Marcus", "100")
  save_unheard(tab, [])
  propose(tab, "Dee", "80")
  expect payments(tab).starts_with("$565.66 $80.00 $0.00")
  expect tab.texts(css("dialog :is(.eyebrow, h2)")) == ["Dee remembers", "The ruined coat"]
}

test "a tab that still shows the ending doesn't undo a move of the next game" {
  tab = open_tab("/")
  ask_everyone(tab, "100 166 47 15 85 85 55 75")
  tab.click("Pay the check")
  save_unheard(tab, [:ask(:marcus, 100_00), :ask(:dee, 80_00)])
  tab.click("Go back to before you paid")
  expect payments(tab).starts_with("$465.66 $80.00 $100.00")
  expect tab.has_text(css(".toast"), "Another tab has played since, so nothing was taken back.")
}

test "a yes to starting over doesn't cover what another tab played while the question was up" {
  first = open_tab("/")
  second = open_tab("/")
  ask(first, "June", "60")
  first.click("Start over")
  ask(second, "Dee", "80")
  first.click("Yes, start over")
  expect payments(first).starts_with("$505.66 $80.00") and payments(second) == payments(first)
}

test "a game goes on, with Undo, while it can't be saved, and is saved once it can be" {
  tab = open_tab("/")
  ask(tab, "Marcus", "150")
  tab.set_storage_full(true)
  ask(tab, "Dee", "80")
  ask(tab, "Gus", "80")
  expect tab.screen().contains("couldn't be saved")
  tab.click("Undo")
  tab.set_storage_full(false)
  ask(tab, "Noor", "30")
  tab.reload()
  expect payments(tab) == "$385.66 $80.00 $150.00 $0.00 $0.00 $0.00 $0.00 $30.00 $0.00"
}

// Players' browsers hold this key and these words, so neither comes from a helper. Most of these
// moves are refused, but they're all read, and written back with the next one.
test "every kind of move is stored as it always has been" {
  stored = [
    `{"ask":["priya",3000]}`,
    `{"tell":"coat"}`,
    `{"mention":["couch","taker"]}`,
    `{"mention":["cat","giver"]}`,
    `{"cancel":["cat","piano"]}`,
    `"share_out"`,
    `"pay"`,
    `"go_on"`,
  ].join(",")
  tab = open_tab("/")
  tab.store(:local, "nine-friends", `{"moves":[` + stored + `]}`)
  ask(tab, "Dee", "80")
  expect payments(tab) == "$480.24 $80.00 $0.00 $85.42 $0.00 $0.00 $0.00 $0.00 $0.00"
  expect tab.stored(:local, "nine-friends") == `{"moves":[` + stored + `,{"ask":["dee",8000]}]}`
}

test "a save that breaks the rules is played only as far as they allow" {
  tab = open_tab("/")
  mention = `{"mention":["couch","giver"]}`
  moves = [`{"ask":["priya",3000]}`, mention, mention, `{"ask":["gus",99999]}`, `"pay"`]
  store_save(tab, "\{\"moves\":[{moves.join(",")}]}")
  expect payments(tab) == "$565.66 $0.00 $0.00 $80.00 $0.00 $0.00 $0.00 $0.00 $0.00"
}

// The game once allowed this mention, though there was nothing left to take over.
const old_save =
  `{"moves":[{"ask":["priya",3000]},{"ask":["marcus",61566]},{"mention":["couch","giver"]}]}`

test "an old save opens without its mention that fell short" {
  tab = open_tab("/")
  store_save(tab, old_save)
  tab.reload()
  expect payments(tab) == "$0.00 $0.00 $615.66 $30.00 $0.00 $0.00 $0.00 $0.00 $0.00"
  expect tab.is_visible("The month on the couch: Priya owes Theo")
  expect not tab.is_visible(unreadable)
}

test "Undo passes over an old save's refused mention, and takes back the move before it" {
  tab = open_tab("/")
  store_save(tab, old_save)
  tab.click("Undo")
  expect payments(tab) == "$615.66 $0.00 $0.00 $30.00 $0.00 $0.00 $0.00 $0.00 $0.00"
  tab.click("Undo")
  expect tab.is_disabled("Undo")
}

test "a save that can't be read starts a new game" {
  tab = open_tab("/")
  store_save(tab, "not a game")
  tab.reload()
  ask(tab, "June", "60")
  expect payments(tab).starts_with("$585.66")
}

test "a save that's cut off says so, until the first move" {
  tab = open_tab("/")
  expect not tab.is_visible(unreadable)
  store_save(tab, old_save.first_bytes(old_save.size / 2))
  tab.reload()
  expect tab.is_visible(unreadable) and payments(tab).starts_with("$645.66")

  // Waiting, looking about and reloading aren't moves.
  wait(10m)
  tab.click("Dee")
  tab.reload()
  expect tab.is_visible(unreadable)
  ask(tab, "June", "60")
  expect not tab.is_visible(unreadable)
  tab.click("Undo")
  tab.reload()
  expect not tab.is_visible(unreadable)
}

test "the notice comes for any save that can't be read, and goes though the move can't be saved" {
  tab = open_tab("/")
  store_save(tab, each("", "null", `{"moves":7}`, `{"moves":[{"ask":["zed",1]}]}`))
  tab.reload()
  expect tab.is_visible(unreadable)
  tab.set_storage_full(true)
  ask(tab, "June", "60")
  expect not tab.is_visible(unreadable) and payments(tab).starts_with("$585.66")
  tab.click("Undo")
  expect not tab.is_visible(unreadable)
}

test "the help opens and closes" {
  tab = open_tab("/")
  tab.click("How it works")
  expect tab.is_visible("Who comes next year")
  tab.click("Back to the table")
  expect not tab.is_visible("Who comes next year")
}

test "pressing things at random breaks nothing" {
  set_time_limit(180s)
  tab = open_tab("/")
  ask_everyone(tab, "80 140 30 15 60 80 30 70")
  tab.run_random_steps(100)
}

test "the page leads from the first friend to the next, and flags anyone who's upset" {
  tab = open_tab("/")
  tab.click("Start with Marcus, who had the steak")
  tab.click("Ask Marcus to pay")
  choose(tab, "Let it lie")
  tab.click("Next, ask Dee")
  tab.click("Ask Dee to pay")
  choose(tab, "Keep it quiet")
  expect tab.texts(css(".seat .tag")) == ["Fed up", "Adrift"]
  expect tab.is_visible("Next, ask Priya")
}

test "the table and a flashback fit a phone and a tablet" {
  set_time_limit(120s)
  tab = open_tab("/")
  width = each(340, 390, 820)
  tab.resize(width, 800)
  propose(tab, "Marcus", "141.76")
  expect not tab.overflows_horizontally(css("dialog"))
  expect tab.bounding_box(css("dialog")).width <= F64(width)
  choose(tab, "Let it lie")
  expect not tab.overflows_horizontally(css("html"))
}

test "a first ask suggests what they had, or an even ninth" {
  tab = open_tab("/")
  tab.click("Gus")
  expect tab.texts(css(".suggestions b")) == ["$83.77", "$71.74"]
  tab.click("An even ninth")
  tab.click("Ask Gus to pay")
  expect payments(tab) == "$573.92 $0.00 $0.00 $0.00 $0.00 $0.00 $71.74 $0.00 $0.00"
}

test "a friend's face follows their share" {
  tab = open_tab("/")
  for (dollars, face) in [
    ("47", "beaming"), ("67", "glad"), ("77", "wary"), ("78", "angry"), ("101", "worried"),
  ] {
    ask(tab, "June", dollars)
    expect tab.attribute(css(".seat[aria-label=June] .portrait"), "data-face") == face
  }
}

test "the form says when no share at all would do" {
  tab = open_tab("/")
  ask(tab, "Felix", "70")
  ask(tab, "Priya", "0")
  expect tab.count(css(".suggestions button")) == 0
  expect tab.texts(css(".forecast b"))
    == ["Even $0 would leave Priya fed up. Look to the favors above."]
}

test "a toast doesn't stop a seat or Undo from being pressed" {
  set_time_limit(120s)
  tab = open_tab("/")

  // The window is tall enough that the page doesn't scroll Undo out from under the toast.
  tab.resize(390, 1200)
  propose(tab, "Priya", "30")
  choose(tab, "Mention it for $50")
  expect tab.bounding_box(css(".toast")).overlaps(tab.bounding_box("Undo"))
  tab.click("Undo")
  tab.click("Theo")
  expect payments(tab).starts_with("$615.66") and tab.is_visible("Ask Theo to pay")
}
