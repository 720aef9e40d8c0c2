// The game in progress, which is kept in the browser.
import json { Json }
import storage
import widgets/dialog
import widgets/toasts
import ./rules/answers
import ./rules/drift
import ./rules/evening { Evening }
import ./rules/favors { Favor, Side }
import ./rules/friends { Friend }
import ./rules/money
import ./rules/moves { Move }
import ./rules/promises { keeps_promise }
import ./rules/years { Year }

data Saved { moves: List<Move> = [] }
Saved is Json

// If another tab plays, an open dialog may be offering something that's gone.
live saved = storage.slot("nine-friends", Saved {}, on.outside_change: close())

// This lasts until the first move, which either replaces that save or fails to.
pub live is_save_unreadable = @saved.is_unreadable and not @saved.has_failed

pub live evening = moves.replay(@saved.value.moves)
pub live bill = @evening.bill
pub live year = @bill.year

// An old save may have moves that are now refused, and those aren't steps for Undo.
live played = moves.without_refused(@saved.value.moves)

pub live has_begun = not @played.is_empty()
pub live circles = answers.ranked_circles(@evening)
pub live called_adrift = drift.called_adrift(@evening)

pub type Leaf = person | favors | circles

// Which part of the notebook is showing.
pub var leaf = Leaf.person

pub fn turn_to(leaf: Leaf) { @leaf = leaf }

// Whose card is showing.
pub var selected = Friend.you

pub fn select(friend: Friend) {
  @selected = friend
  @leaf = :person
  Window.focus("notebook")
}

pub type Overlay = flashback(Favor) | retelling(Favor, Friend) | circle(List<Favor>) | help

// The dialog that's open.
pub var overlay: Overlay? = none

pub fn show(overlay: Overlay) { @overlay = overlay }

pub fn close() { @overlay = none }

// A tab may miss another's saves, as it does while it's frozen. So `make` and `rewind`, which are
// all that change the save, both read it afresh, and hold back a press that's been overtaken.
fn say_overtaken(outcome: Str) { toasts.show("Another tab has played since, so {outcome}.") }

type Attempt = made(on: Evening) | refused | overtaken

// A move only adds to the game, so it's made on top of another tab's moves, unless they've broken
// what the page promised of it. Returns the evening that it was made on, or none if it wasn't made.
fn make(move: Move) -> Evening? {
  shown = copy @evening
  attempt = @saved.change(it => {
    before = moves.replay(it.moves)
    after = moves.after(before, move) else return Attempt.refused
    if not keeps_promise(shown, before, move) { return Attempt.overtaken }

    // A move that changed nothing would be a step of Undo that did nothing.
    if after != before { it.moves.push(copy move) }
    Attempt.made(before)
  })

  if attempt is :overtaken { say_overtaken("no share was changed") }
  if attempt is :made(before) { before } else { none }
}

// Cuts the game down to its first `kept` moves, and returns whether it did. That would throw away
// another tab's moves for good, so unlike `make`, it needs the very game that the player saw.
fn rewind(seen: [Move], kept: Size) -> Bool {
  is_same_game = @saved.change(it => {
    if moves.without_refused(it.moves) != seen { return false }
    it.moves = seen[..kept]
    true
  })

  if not is_same_game {
    say_overtaken("nothing was taken back")
  } else if kept == 0 {
    // The button that was pressed is now disabled, or gone with the ending.
    Window.focus("table")
  }

  is_same_game
}

pub fn ask(friend: Friend, cents: Size) {
  before = make(:ask(friend, cents)) else return
  favor = before.brings_up(friend, cents) else return
  show(if before.memories.has(favor) { :retelling(favor, friend) } else { :flashback(favor) })
}

// The dialog stays open, since there's now more that can be done with the favor.
pub fn tell(favor: Favor) { _ = make(:tell(favor)) }

pub fn mention(favor: Favor, side: Side) {
  before = make(:mention(favor, side)) else return
  close()
  price = favor.price(side, before.bill)
  toasts.show("It’s on the bill for {money.spoken(price)}, and that favor is spent.")
}

pub fn cancel(circle: [Favor]) {
  if make(:cancel(copy circle)) is none { return }
  close()
  toasts.show(
    "Everyone laughs. {circle.size} old debts are gone, and no money moved.",
    kind: :success,
  )
}

pub fn share_out() { _ = make(:share_out) }

pub fn pay() { _ = make(:pay) }

pub fn go_on() {
  if make(:go_on) is not none { sit_down() }
}

// An evening opens on the player's own card, at the top of the page.
fn sit_down() {
  @selected = :you
  @leaf = :person
  Window.focus("table")
  Window.scroll_to("masthead")
}

pub fn undo() {
  seen = copy @played
  if not seen.is_empty() { _ = rewind(seen, seen.size - 1) }
}

pub type Restart = this_dinner | whole_game

data Question { title: Text, detail: Text, accept: Text }

// At the first dinner, the two restarts come to the same thing.
table question(restart: Restart, year: Year) -> Question {
  _            | :first => Question {
    title: "Start the evening over?",
    detail: "The check goes back to the waiter, and every favor goes back to sleep.",
    accept: "Yes, start over",
  }
  :whole_game  | _      => Question {
    title: "Start over from the first dinner?",
    detail: "Every year’s check goes back to the waiter, and every favor goes back to sleep.",
    accept: "Yes, start over",
  }
  :this_dinner | _      => Question {
    title: "Play the {year.name} dinner again?",
    detail: "The check goes back to the waiter, and the favors go back to how they stood when you sat down. What came before stays as it was.",
    accept: "Yes, play it again",
  }
}

pub action confirm_restart(restart: Restart) {
  skip if running

  seen = copy @played
  kept = if restart == :this_dinner { moves.before_tonight(seen) } else { 0 }
  Question { title, detail, accept } = question(restart, @year)
  if await dialog.confirm(title, detail: detail, accept: accept, is_destructive: true) {
    if rewind(seen, kept) { sit_down() }
  }
}
