// The game in progress, which is kept in the browser.
import json { Json }
import storage
import ./rules/moves { Move }

data Saved { moves: List<Move> = [] }
Saved is Json

live saved = storage.slot("nine-friends", Saved {})

pub live evening = moves.replay(@saved.value.moves)
