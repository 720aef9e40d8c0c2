// Who comes to next year's dinner. The player sends the invitation, and it travels from guest to
// guest along the debts that are still open.
import ./evening { Evening }
import ./favors { Favor }
import ./feelings
import ./friends { Friend, others }

pub type Cause = favor(Favor) | treat

// Something that's still owed between two people.
pub data Thread { giver: Friend, taker: Friend, cause: Cause }

pub fn Thread.joins(self, a: Friend, b: Friend) -> Bool {
  (@giver == a and @taker == b) or (@giver == b and @taker == a)
}

pub fn threads(evening: Evening) -> List<Thread> {
  in_play = Favor.all.filter(favor => evening.is_in_play(favor))
  treated = others.filter(friend => feelings.mood(evening, friend) == :treated)
  in_play.map(favor => Thread { giver: favor.giver, taker: favor.taker, cause: :favor(favor) })
    + treated.map(friend => Thread { giver: :you, taker: friend, cause: :treat })
}

fn is_tied(threads: [Thread], friend: Friend, group: [Friend]) -> Bool {
  claim result == any thread in threads {
    (thread.giver == friend and group.has(thread.taker))
      or (thread.taker == friend and group.has(thread.giver))
  }

  threads.any(thread => group.any(member => thread.joins(friend, member)))
}

// The player, and then each of the `willing` in the order that the invitation reaches them.
pub fn reach(threads: [Thread], willing: [Friend]) -> List<Friend> {
  claim result.first() == Friend.you

  // Nobody comes against their will, twice, or without a thread to someone who's already coming.
  claim every at in 1..result.size {
    willing.has(result[at])
      and not result[..at].has(result[at])
      and is_tied(threads, result[at], result[..at])
  }

  // Nobody who's willing, and has a thread to a guest, is left out.
  claim every friend in willing { result.has(friend) or not is_tied(threads, friend, result) }

  var reached: List<Friend> = [:you]
  loop {
    next =
      willing.first_where(friend => not reached.has(friend) and is_tied(threads, friend, reached))
    reached.push(next else return reached)
  }
}

pub fn guests(evening: Evening) -> List<Friend> {
  reach(threads(evening), others.filter(friend => feelings.mood(evening, friend).would_return))
}

// The friends whom no chain of threads joins to the player, whatever anyone's mood.
pub fn adrift(evening: Evening) -> List<Friend> {
  joined = reach(threads(evening), others)
  others.filter(friend => not joined.has(friend))
}

// `cut_off` is for someone whose threads lead only to people who aren't coming.
pub type Outcome = comes(Thread) | fed_up | broke | drifted | cut_off(from: Friend)

// What becomes of one of the player's eight friends.
pub fn outcome(evening: Evening, friend: Friend) -> Outcome {
  match feelings.mood(evening, friend) {
    :fed_up => return :fed_up
    :broke => return :broke
    else => {}
  }

  own = threads(evening).filter(thread => friend == thread.giver or friend == thread.taker)
  for guest in guests(evening) {
    if own.first_where(thread => thread.joins(friend, guest)) is some(thread) {
      return :comes(thread)
    }
  }

  // Someone who chose to stay home explains more than someone else who was cut off.
  partners = own.map(thread => if thread.giver == friend { thread.taker } else { thread.giver })
  :cut_off(
    partners.min_by(partner => feelings.mood(evening, partner).would_return) else return :drifted
  )
}
