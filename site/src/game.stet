// The game in progress, which is kept in the browser.
import json { Json }
import storage
import ./rules/friends { Friend }
import ./rules/moves { Move }

data Saved { moves: List<Move> = [] }
Saved is Json

live saved = storage.slot("nine-friends", Saved {})

pub live evening = moves.replay(@saved.value.moves)

// Whose card is showing.
pub var selected = Friend.you

pub fn select(friend: Friend) {
  @selected = friend
  Window.focus("notebook")
}

// Returns false if the rules refuse the move, as they may if another tab has played meanwhile.
fn make(move: Move) -> Bool {
  @saved.change(it => {
    is_allowed = moves.after(moves.replay(it.moves), move) is not none
    if is_allowed { it.moves.push(copy move) }
    is_allowed
  })
}

pub fn ask(friend: Friend, cents: Size) { _ = make(:ask(friend, cents)) }
