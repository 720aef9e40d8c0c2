// What the page promises of a move, and whether that still holds once another tab has played.
import ./evening { Evening }
import ./favors { Side }
import ./forecast { set_adrift_by_sharing }
import ./friends { Friend }
import ./moves { Move }

// Whether the form promises a favor that the friend gave, if they're asked for more than they had,
// or one that they took, if they aren't.
pub fn promises_kind(evening: Evening, friend: Friend, side: Side) -> Bool {
  // Before a first share, it promises a kind just when every such share would wake one.
  claim every cents: Int {
    if (cents > evening.bill.tab(friend)) == (side == :giver) {
      result == (not evening.asked.has(friend) and wakes_kind(evening, friend, cents, side))
    }
  }

  not evening.asked.has(friend)
    and evening.asleep_in(friend).any(favor => favor.person(side) == friend)
}

// Whether asking for `cents` wakes a favor in which the friend is on this side.
fn wakes_kind(evening: Evening, friend: Friend, cents: Int, side: Side) -> Bool {
  evening.brings_up(friend, cents) is some(favor)
    and not evening.memories.has(favor)
    and favor.person(side) == friend
}

// Whether what the page promised of a move, while it showed one evening, is true of another.
pub fn keeps_promise(shown: Evening, actual: Evening, move: Move) -> Bool {
  // A tab that's up to date is never held back.
  claim if identical(shown, actual) { result }

  match move {
    :ask(friend, cents) => {
      side = shown.side_in_mind(friend, cents)
      not promises_kind(shown, friend, side) or wakes_kind(actual, friend, cents, side)
    }
    :share_out => set_adrift_by_sharing(actual) == set_adrift_by_sharing(shown)
    else => true
  }
}
