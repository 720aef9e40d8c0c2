// Who comes to next year's dinner. The player sends the invitation, and it travels from guest to
// guest along the debts that are still open.
import ./evening { Evening }
import ./favors { Favor }
import ./feelings
import ./friends { Friend, others }

pub type Cause = favor(Favor) | treat

// Something that's still owed between two people.
pub data Thread { giver: Friend, taker: Friend, cause: Cause }

pub fn Thread.joins(self, a: Friend, b: Friend) -> Bool {
  (@giver == a and @taker == b) or (@giver == b and @taker == a)
}

// Whether `taker` still owes `giver`, for a favor that's in play or for tonight's dinner.
spec fn owes(evening: Evening, taker: Friend, giver: Friend) -> Bool {
  (giver == :you and feelings.is_treated(evening, taker)) or any favor: Favor {
    evening.is_in_play(favor) and favor.giver == giver and favor.taker == taker
  }
}

// Whether `friend` owes, or is owed by, someone in the group.
spec fn has_debt_with(evening: Evening, friend: Friend, group: [Friend]) -> Bool {
  any member in group {
    owes(evening, friend, member) or owes(evening, member, friend)
  }
}

spec fn is_real(evening: Evening, thread: Thread) -> Bool {
  match thread.cause {
    :favor(favor) =>
      evening.is_in_play(favor) and thread.giver == favor.giver and thread.taker == favor.taker
    :treat => thread.giver == :you and feelings.is_treated(evening, thread.taker)
  }
}

pub fn threads(evening: Evening) -> List<Thread> {
  // Nobody owes the player dinner unless the player is down for more than their own.
  claim every thread in result { thread.cause != :treat or evening.shares.of(:you) > 48_97 }

  claim every thread in result { is_real(evening, thread) }
  claim every favor: Favor {
    if evening.is_in_play(favor) {
      result.has(Thread { giver: favor.giver, taker: favor.taker, cause: :favor(favor) })
    }
  }

  claim every friend: Friend {
    if feelings.is_treated(evening, friend) {
      result.has(Thread { giver: :you, taker: friend, cause: :treat })
    }
  }

  in_play = Favor.all.filter(favor => evening.is_in_play(favor))
  treated = others.filter(friend => feelings.mood(evening, friend) == :treated)
  for_favors =
    in_play.map(favor => Thread { giver: favor.giver, taker: favor.taker, cause: :favor(favor) })
  for_dinner = treated.map(friend => Thread { giver: :you, taker: friend, cause: :treat })
  prove every favor: Favor { in_play.has(favor) == evening.is_in_play(favor) }
  prove every friend: Friend { treated.has(friend) == feelings.is_treated(evening, friend) }
  prove every at, favor in in_play {
    for_favors[at] == Thread { giver: favor.giver, taker: favor.taker, cause: :favor(favor) }
  }

  prove every favor in in_play {
    for_favors.has(Thread { giver: favor.giver, taker: favor.taker, cause: :favor(favor) })
  }

  prove every friend in treated {
    for_dinner.has(Thread { giver: :you, taker: friend, cause: :treat })
  }

  for_favors + for_dinner
}

fn is_tied(threads: [Thread], friend: Friend, group: [Friend]) -> Bool {
  claim result == any thread in threads {
    (thread.giver == friend and group.has(thread.taker))
      or (thread.taker == friend and group.has(thread.giver))
  }

  threads.any(thread => group.any(member => thread.joins(friend, member)))
}

// The player, and then each of the `willing` in the order that the invitation reaches them.
pub fn reach(threads: [Thread], willing: [Friend]) -> List<Friend> {
  claim result.first() == Friend.you

  // Nobody comes against their will, twice, or without a thread to someone who's already coming.
  claim every at in 1..result.size {
    willing.has(result[at])
      and not result[..at].has(result[at])
      and is_tied(threads, result[at], result[..at])
  }

  // Nobody who's willing, and has a thread to a guest, is left out.
  claim every friend in willing { result.has(friend) or not is_tied(threads, friend, result) }

  var reached: List<Friend> = [:you]
  loop {
    decreases willing.count(friend => not reached.has(friend))

    next =
      willing.first_where(friend => not reached.has(friend) and is_tied(threads, friend, reached))
    reached.push(next else return reached)
  }
}

pub fn guests(evening: Evening) -> List<Friend> {
  claim never panics
  claim terminates
  claim result.first() == Friend.you

  // Each guest is willing, is listed once, and has an open debt with an earlier guest.
  claim every at in 1..result.size {
    feelings.is_willing(evening, result[at])
      and not result[..at].has(result[at])
      and has_debt_with(evening, result[at], result[..at])
  }

  // No willing friend who has an open debt with a guest is left out.
  claim every friend: Friend {
    if feelings.is_willing(evening, friend) and has_debt_with(evening, friend, result) {
      result.has(friend)
    }
  }

  // Nobody comes back after being asked for more than they could afford.
  claim every guest in result {
    guest == :you or not evening.asked.has(guest) or evening.shares.of(guest) <= guest.purse
  }

  ties = threads(evening)
  willing = others.filter(friend => feelings.mood(evening, friend).would_return)
  reached = reach(ties, willing)
  prove every friend: Friend {
    friend == :you or willing.has(friend) == feelings.is_willing(evening, friend)
  }

  prove every taker: Friend {
    every giver: Friend {
      if owes(evening, taker, giver) {
        any thread in ties { thread.giver == giver and thread.taker == taker }
      }
    }
  }

  prove every friend: Friend {
    if has_debt_with(evening, friend, reached) { is_tied(ties, friend, reached) }
  }

  reached
}

// The friends whom no chain of threads joins to the player, whatever anyone's mood.
pub fn adrift(evening: Evening) -> List<Friend> {
  joined = reach(threads(evening), others)
  others.filter(friend => not joined.has(friend))
}

spec fn are_joined(threads: [Thread], a: Friend, b: Friend) -> Bool {
  any thread in threads {
    (thread.giver == a and thread.taker == b) or (thread.giver == b and thread.taker == a)
  }
}

// Whether a chain of at most `length` threads leads from the player to a friend, through anyone.
spec fn has_chain(threads: [Thread], friend: Friend, length: Int) -> Bool {
  if length <= 0 { return length == 0 and friend == :you }
  any before: Friend {
    (before == friend or are_joined(threads, friend, before))
      and has_chain(threads, before, length - 1)
  }
}

// Whether `before` comes just before `friend` on a shortest chain from the player.
spec fn is_just_before(threads: [Thread], before: Friend, friend: Friend) -> Bool {
  are_joined(threads, friend, before) and any length: Int {
    has_chain(threads, before, length) and not has_chain(threads, friend, length)
  }
}

// `cut_off` is for someone whose threads lead only to people who aren't coming.
pub type Outcome = comes(Thread) | fed_up | broke | drifted | cut_off(from: Friend)

// What becomes of one of the player's eight friends.
pub fn outcome(evening: Evening, friend: Friend) -> Outcome {
  // The letter in the ending agrees with the table beside it, and gives a debt that's really open.
  claim if friend != :you { (result is :comes(_)) == guests(evening).has(friend) }
  claim if result is :comes(thread) {
    is_real(evening, thread) and (thread.giver == friend or thread.taker == friend)
  }

  // The bill is blamed just when it's why they stay away.
  claim if friend != :you {
    (result is :fed_up | :broke) == not feelings.is_willing(evening, friend)
  }

  // Whoever is named comes just before them on a shortest chain, and is the first such by seat.
  claim if friend != :you and result is :cut_off(from) {
    is_just_before(threads(evening), from, friend) and every other: Friend {
      Int(other) >= Int(from) or not is_just_before(threads(evening), other, friend)
    }
  }

  match feelings.mood(evening, friend) {
    :fed_up => return :fed_up
    :broke => return :broke
    else => {}
  }

  own = threads(evening).filter(thread => friend == thread.giver or friend == thread.taker)
  for guest in guests(evening) {
    if own.first_where(thread => thread.joins(friend, guest)) is some(thread) {
      return :comes(thread)
    }
  }

  // Someone who chose to stay home explains more than someone else who was cut off.
  partners = own.map(thread => if thread.giver == friend { thread.taker } else { thread.giver })
  :cut_off(
    partners.min_by(partner => feelings.mood(evening, partner).would_return) else return :drifted
  )
}

// Whether following "would have come with" arrives, within `steps`, at someone who wasn't willing.
spec fn leads_to_the_bill(evening: Evening, friend: Friend, steps: Int) -> Bool {
  if outcome(evening, friend) is :cut_off(from) {
    steps > 0 and leads_to_the_bill(evening, from, steps - 1)
  } else {
    friend != :you and not feelings.is_willing(evening, friend)
  }
}

// The blame never goes round in a circle, or stops at someone who had nothing against the bill.
pub proof fn blame_ends_at_the_bill(evening: Evening, friend: Friend) {
  claim if friend != :you and outcome(evening, friend) is :cut_off(_) {
    any steps: Int { leads_to_the_bill(evening, friend, steps) }
  }
}
