// What a move would change, so that the player can be told before making it.
import ./drift
import ./evening { Evening }
import ./feelings
import ./friends { Friend }
import ./moves { Move }

pub type Change =
  | pays(Friend, extra_cents: Int)
  | beyond_pleasing(Friend)
  | fed_up(Friend)
  | broke(Friend)
  | won_back(Friend)
  | adrift(List<Friend>)
  | joined(List<Friend>)

// There are no changes if the move would be refused.
pub fn changes(before: Evening, move: Move) -> List<Change> {
  after = moves.after(before, move) else return []
  var found = List<Change>()
  for friend in Friend.all {
    extra = after.shares.of(friend) - before.shares.of(friend)
    if extra != 0 { found.push(:pays(friend, extra)) }
  }

  found.append(before.company().filter_map(friend => change_of_heart(before, after, friend)))
  (lost, gained) = (newly_adrift(before, after), newly_adrift(after, before))
  if not lost.is_empty() { found.push(:adrift(lost)) }
  if not gained.is_empty() { found.push(:joined(gained)) }

  found
}

fn change_of_heart(before: Evening, after: Evening, friend: Friend) -> Change? {
  if feelings.limit(after, friend) < 0 <= feelings.limit(before, friend) {
    return :beyond_pleasing(friend)
  }

  mood = feelings.mood(after, friend)
  if mood.would_return == feelings.mood(before, friend).would_return { return none }
  match mood {
    :fed_up => :fed_up(friend)
    :broke => :broke(friend)
    else => :won_back(friend)
  }
}

fn newly_adrift(before: Evening, after: Evening) -> List<Friend> {
  was_adrift = drift.adrift(before)
  drift.adrift(after).filter(friend => not was_adrift.has(friend))
}

// Whom the check warns of, in the order that they sit. It's nobody if the button can't be pressed.
pub fn set_adrift_by_sharing(evening: Evening) -> List<Friend> {
  newly_adrift(evening, moves.after(evening, :share_out) else return [])
}

test "the van can't be paid for with one dinner" {
  evening = moves.replay([:ask(:marcus, 141_76)])
  expect changes(evening, :mention(:van, :giver))
    == [:pays(:you, -82_48), :pays(:marcus, 82_48), :beyond_pleasing(:dee), :broke(:marcus)]
}

test "mentioning the only thread to the player cuts off everyone who hung on it" {
  evening = moves.replay([:ask(:marcus, 141_76), :ask(:marcus, 141_76)])
  expect changes(evening, :mention(:calculus, :giver))
    == [:pays(:you, -30_00), :pays(:marcus, 30_00), :adrift([:dee, :marcus])]
}
