// Who is adrift, and so out of reach of next year's invitation as the threads stand.
import ./evening { Evening }
import ./friends { Friend, others }
import ./reunion { Thread, reach, threads }

// Those whom an earlier bill drove off can't be won back, so they don't count, even as a link.
fn within_hope(evening: Evening) -> List<Friend> {
  others.filter(friend => not evening.past.driven_off.has(friend))
}

// The friends who could still come back, but whom no chain of threads joins to the player without
// passing someone who's gone for good. A chain may pass someone whom only tonight's share upsets.
pub fn adrift(evening: Evening) -> List<Friend> {
  joined = reach(threads(evening), within_hope(evening))
  within_hope(evening).filter(friend => not joined.has(friend))
}

// Whether a chain would lead to this friend, if everyone at the table owed the player dinner.
pub fn a_treat_could_reach(evening: Evening, friend: Friend) -> Bool {
  treats = evening.company().map(guest => Thread { giver: :you, taker: guest, cause: :treat })
  reach(threads(evening) + treats, within_hope(evening)).has(friend)
}
