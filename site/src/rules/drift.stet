// Who is out of reach of next year's invitation, and what the player could do about it.
import ./evening { Evening }
import ./friends { Friend, others }
import ./reunion { Thread, reach, threads }

// Those whom an earlier bill drove off can't be won back, so they don't count, even as a link.
fn within_hope(evening: Evening) -> List<Friend> {
  others.filter(friend => not evening.past.driven_off.has(friend))
}

// The friends who could still come back, but whom no chain of threads joins to the player without
// passing someone who's gone for good. A chain may pass someone whom only tonight's share upsets.
pub fn adrift(evening: Evening) -> List<Friend> {
  joined = reach(threads(evening), within_hope(evening))
  within_hope(evening).filter(friend => not joined.has(friend))
}

// The page doesn't call a friend at the table adrift until they've been asked for a share.
pub fn called_adrift(evening: Evening) -> List<Friend> {
  adrift(evening).filter(friend => evening.asked.has(friend) or not evening.is_present(friend))
}

// What an adrift friend's card suggests. Neither is sure to work.
pub data Advice { keep_asking: Bool, treat_someone: Bool }

pub fn advice(evening: Evening, friend: Friend) -> Advice {
  Advice {
    keep_asking: can_wake_players_favor(evening),
    treat_someone: a_treat_could_reach(evening, friend),
  }
}

// Whether asking could still turn up a favor that the player gave or took.
fn can_wake_players_favor(evening: Evening) -> Bool {
  evening.company().any(friend => evening.asleep_in(friend).any(favor => favor.involves(:you)))
}

// Whether a chain would lead to this friend, if everyone at the table owed the player dinner.
fn a_treat_could_reach(evening: Evening, friend: Friend) -> Bool {
  treats = evening.company().map(guest => Thread { giver: :you, taker: guest, cause: :treat })
  reach(threads(evening) + treats, within_hope(evening)).has(friend)
}
