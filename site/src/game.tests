import test_tabs
import ./helpers { as_save, open_game, save_unheard, stored_save }

with test_tabs

// Nobody is asked for more than $2.55, so the rules allow every one of these moves.
fn asking(shares: [(Friend, u8)]) -> List<Move> {
  shares.filter(share => share.0 != :you).map(((friend, cents)) => Move.ask(friend, cents))
}

test "moves are only ever taken from the game that the player was looking at" (
  earlier: List<(Friend, u8)>,
  meanwhile: (u8, List<(Friend, u8)>)?,
  starts_over: Bool,
) {
  seen = [Move.ask(:dee, 80_00)] + asking(earlier)
  tab = open_game(seen)

  // Another tab takes back some moves and makes some others, or perhaps does neither.
  (undone, later) = meanwhile else (0, [])
  newest = seen[..seen.size - undone % (seen.size + 1)] + asking(later)
  save_unheard(tab, newest)
  tab.click(if starts_over { "Start over" } else { "Undo" })
  if starts_over { tab.click("Yes, start over") }

  kept = if newest != seen { newest.size } else if starts_over { 0 } else { seen.size - 1 }
  expect stored_save(tab) == as_save(newest[..kept])
}
