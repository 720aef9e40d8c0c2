// What the browser keeps, and how an old or a broken save opens.
import test_tabs { css, open_tab, wait }
import ./helpers { ask, go_on, open_game, payments, store_save }
import ./rules/games
import ./rules/moves { Move }
import ./years { expect_second_dinner_for_nine }

with test_tabs

const unreadable = "Your saved game couldn’t be read, so this is a new evening."

test "a share comes off the player's line, and is still there after a reload" {
  tab = open_tab("/")
  ask(tab, "Marcus", "150.25")
  ask(tab, "Noor", "40")
  ask(tab, "Marcus", "100")
  tab.reload()
  expect payments(tab) == "$505.66 $0.00 $100.00 $0.00 $0.00 $0.00 $0.00 $40.00 $0.00"
  expect tab.texts(css(".seat .amount")).join(" ") == payments(tab)
}

// Players' browsers hold this key and these words, so neither comes from a helper. Most of these
// moves are refused, but they're all read, and written back with the next one.
test "every kind of move is stored as it always has been" {
  stored = [
    `{"ask":["priya",3000]}`,
    `{"tell":"coat"}`,
    `{"mention":["couch","taker"]}`,
    `{"mention":["cat","giver"]}`,
    `{"cancel":["cat","piano"]}`,
    `"share_out"`,
    `"pay"`,
    `"go_on"`,
  ].join(",")
  tab = open_tab("/")
  tab.store(:local, "nine-friends", `{"moves":[` + stored + `]}`)
  ask(tab, "Dee", "80")
  expect payments(tab) == "$480.24 $80.00 $0.00 $85.42 $0.00 $0.00 $0.00 $0.00 $0.00"
  expect tab.stored(:local, "nine-friends") == `{"moves":[` + stored + `,{"ask":["dee",8000]}]}`
}

test "a game goes on, with Undo, while it can't be saved, and is saved once it can be" {
  tab = open_tab("/")
  ask(tab, "Marcus", "150")
  tab.set_storage_full(true)
  ask(tab, "Dee", "80")
  ask(tab, "Gus", "80")
  expect tab.screen().contains("couldn't be saved")
  tab.click("Undo")
  tab.set_storage_full(false)
  ask(tab, "Noor", "30")
  tab.reload()
  expect payments(tab) == "$385.66 $80.00 $150.00 $0.00 $0.00 $0.00 $0.00 $30.00 $0.00"
}

test "a save that breaks the rules is played only as far as they allow" {
  tab = open_tab("/")
  mention = `{"mention":["couch","giver"]}`
  moves = [`{"ask":["priya",3000]}`, mention, mention, `{"ask":["gus",99999]}`, `"pay"`]
  store_save(tab, "\{\"moves\":[{moves.join(",")}]}")
  expect payments(tab) == "$565.66 $0.00 $0.00 $80.00 $0.00 $0.00 $0.00 $0.00 $0.00"
}

test "a refused move in a save doesn't count as the start of a year" {
  second: List<Move> = [:go_on, :ask(:noor, 38_02), :go_on, :ask(:gus, 83_77), :pay, :go_on]
  tab = open_game(games.only_gus_and_noor() + second)
  tab.click("Play the evening again")
  tab.click("Yes, play it again")
  expect payments(tab) == "$170.76 $0.00 $0.00"
}

// The game once allowed this mention, though there was nothing left to take over.
const old_save =
  `{"moves":[{"ask":["priya",3000]},{"ask":["marcus",61566]},{"mention":["couch","giver"]}]}`

test "an old save opens without its mention that fell short" {
  tab = open_tab("/")
  store_save(tab, old_save)
  tab.reload()
  expect payments(tab) == "$0.00 $0.00 $615.66 $30.00 $0.00 $0.00 $0.00 $0.00 $0.00"
  expect tab.is_visible("The month on the couch: Priya owes Theo")
  expect not tab.is_visible(unreadable)
}

test "Undo passes over an old save's refused mention, and takes back the move before it" {
  tab = open_tab("/")
  store_save(tab, old_save)
  tab.click("Undo")
  expect payments(tab) == "$615.66 $0.00 $0.00 $30.00 $0.00 $0.00 $0.00 $0.00 $0.00"
  tab.click("Undo")
  expect tab.is_disabled("Undo")
}

test "an old save that shared it out too early, and then paid, opens unpaid" {
  tab = open_game(games.envelope_asleep() + [Move.share_out, :pay])
  expect payments(tab) == "$565.66" + " $10.00".repeat(8)

  // Neither is a step of Undo, which brings back the cat and the piano.
  tab.click("Undo")
  expect tab.is_visible("The cat: Noor owes Gus")
}

test "a save from when there was one dinner opens at its ending, and goes on" {
  names = ["dee", "marcus", "priya", "theo", "june", "gus", "noor", "felix"]
  shares = [100, 155, 40, 15, 80, 72, 44, 75]
  tens = names.map(name => "\{\"ask\":[\"{name}\",1000]},").join("").repeat(4)
  told = `{"tell":"coat"},{"tell":"rent"},{"tell":"goldfish"},`
  circles = `{"cancel":["van","coat","thesis"]},{"cancel":["couch","rent","hospital","bail"]},`
  asks = List.filled_by(8, at => "\{\"ask\":[\"{names[at]}\",{shares[at]}00]},").join("")
  tab = open_tab("/")
  store_save(tab, "\{\"moves\":[{tens}{told}{circles}{asks}\"pay\"]}")
  tab.reload()
  expect tab.is_visible("The same table, please.")
  tab.click(go_on)
  expect_second_dinner_for_nine(tab)
}

test "a save that can't be read starts a new game" {
  tab = open_tab("/")
  store_save(tab, "not a game")
  tab.reload()
  ask(tab, "June", "60")
  expect payments(tab).starts_with("$585.66")
}

test "a save that's cut off says so, until the first move" {
  tab = open_tab("/")
  expect not tab.is_visible(unreadable)
  store_save(tab, old_save.first_bytes(old_save.size / 2))
  tab.reload()
  expect tab.is_visible(unreadable) and payments(tab).starts_with("$645.66")

  // Waiting, looking about and reloading aren't moves.
  wait(10m)
  tab.click("Dee")
  tab.reload()
  expect tab.is_visible(unreadable)
  ask(tab, "June", "60")
  expect not tab.is_visible(unreadable)
  tab.click("Undo")
  tab.reload()
  expect not tab.is_visible(unreadable)
}

test "any unreadable save gets a notice, which goes at the first move even if that isn't saved" {
  tab = open_tab("/")
  store_save(tab, each("", "null", `{"moves":7}`, `{"moves":[{"ask":["zed",1]}]}`))
  tab.reload()
  expect tab.is_visible(unreadable)
  tab.set_storage_full(true)
  ask(tab, "June", "60")
  expect not tab.is_visible(unreadable) and payments(tab).starts_with("$585.66")
  tab.click("Undo")
  expect not tab.is_visible(unreadable)
}
