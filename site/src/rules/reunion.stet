// Who comes to next year's dinner. The player sends the invitation, and it travels from guest to
// guest along the debts that are still open.
import ./evening { Evening }
import ./favors { Favor }
import ./feelings
import ./friends { Friend, others }

pub type Cause = favor(Favor) | treat

// Something that's still owed between two people.
pub data Thread { giver: Friend, taker: Friend, cause: Cause }

pub fn Thread.joins(self, a: Friend, b: Friend) -> Bool {
  (@giver == a and @taker == b) or (@giver == b and @taker == a)
}

// Whether `taker` still owes `giver`, for a favor that's in play or for tonight's dinner.
pub spec fn owes(evening: Evening, taker: Friend, giver: Friend) -> Bool {
  (giver == :you and feelings.is_treated(evening, taker)) or any favor: Favor {
    evening.is_in_play(favor) and favor.giver == giver and favor.taker == taker
  }
}

// Whether `friend` owes, or is owed by, someone in the group.
spec fn has_debt_with(evening: Evening, friend: Friend, group: [Friend]) -> Bool {
  any member in group {
    owes(evening, friend, member) or owes(evening, member, friend)
  }
}

pub spec fn is_real(evening: Evening, thread: Thread) -> Bool {
  match thread.cause {
    :favor(favor) =>
      evening.is_in_play(favor) and thread.giver == favor.giver and thread.taker == favor.taker
    :treat => thread.giver == :you and feelings.is_treated(evening, thread.taker)
  }
}

pub fn threads(evening: Evening) -> List<Thread> {
  // Nobody owes the player dinner unless the player is down for more than their own.
  claim every thread in result {
    thread.cause != :treat or evening.shares.of(:you) > evening.bill.tab(:you)
  }

  claim every thread in result { is_real(evening, thread) }
  claim every favor: Favor {
    if evening.is_in_play(favor) {
      result.has(Thread { giver: favor.giver, taker: favor.taker, cause: :favor(favor) })
    }
  }

  claim every friend: Friend {
    if feelings.is_treated(evening, friend) {
      result.has(Thread { giver: :you, taker: friend, cause: :treat })
    }
  }

  in_play = Favor.all.filter(favor => evening.is_in_play(favor))
  treated = others.filter(friend => feelings.mood(evening, friend) == :treated)
  for_favors =
    in_play.map(favor => Thread { giver: favor.giver, taker: favor.taker, cause: :favor(favor) })
  for_dinner = treated.map(friend => Thread { giver: :you, taker: friend, cause: :treat })
  prove every favor: Favor { in_play.has(favor) == evening.is_in_play(favor) }
  prove every friend: Friend { treated.has(friend) == feelings.is_treated(evening, friend) }
  prove every at, favor in in_play {
    for_favors[at] == Thread { giver: favor.giver, taker: favor.taker, cause: :favor(favor) }
  }

  prove every favor in in_play {
    for_favors.has(Thread { giver: favor.giver, taker: favor.taker, cause: :favor(favor) })
  }

  prove every friend in treated {
    for_dinner.has(Thread { giver: :you, taker: friend, cause: :treat })
  }

  for_favors + for_dinner
}

pub fn is_tied(threads: [Thread], friend: Friend, group: [Friend]) -> Bool {
  claim result == any thread in threads {
    (thread.giver == friend and group.has(thread.taker))
      or (thread.taker == friend and group.has(thread.giver))
  }

  threads.any(thread => group.any(member => thread.joins(friend, member)))
}

// The player, and then each of the `willing` in the order that the invitation reaches them.
pub fn reach(threads: [Thread], willing: [Friend]) -> List<Friend> {
  claim result.first() == Friend.you

  // Nobody comes against their will, twice, or without a thread to someone who's already coming.
  claim every at in 1..result.size {
    willing.has(result[at])
      and not result[..at].has(result[at])
      and is_tied(threads, result[at], result[..at])
  }

  // Nobody who's willing, and has a thread to a guest, is left out.
  claim every friend in willing { result.has(friend) or not is_tied(threads, friend, result) }

  var reached: List<Friend> = [:you]
  loop {
    decreases willing.count(friend => not reached.has(friend))

    next =
      willing.first_where(friend => not reached.has(friend) and is_tied(threads, friend, reached))
    reached.push(next else return reached)
  }
}

pub fn guests(evening: Evening) -> List<Friend> {
  claim never panics
  claim terminates
  claim result.first() == Friend.you

  // Each guest is willing, is listed once, and has an open debt with an earlier guest.
  claim every at in 1..result.size {
    feelings.is_willing(evening, result[at])
      and not result[..at].has(result[at])
      and has_debt_with(evening, result[at], result[..at])
  }

  // No willing friend who has an open debt with a guest is left out.
  claim every friend: Friend {
    if feelings.is_willing(evening, friend) and has_debt_with(evening, friend, result) {
      result.has(friend)
    }
  }

  // Nobody comes back after being asked for more than they could afford.
  claim every guest in result {
    guest == :you
      or not evening.asked.has(guest)
      or evening.shares.of(guest) <= guest.purse(evening.bill.year)
  }

  ties = threads(evening)
  willing = others.filter(friend => feelings.mood(evening, friend).would_return)
  reached = reach(ties, willing)
  prove every friend: Friend {
    friend == :you or willing.has(friend) == feelings.is_willing(evening, friend)
  }

  prove every taker: Friend {
    every giver: Friend {
      if owes(evening, taker, giver) {
        any thread in ties { thread.giver == giver and thread.taker == taker }
      }
    }
  }

  prove every friend: Friend {
    if has_debt_with(evening, friend, reached) { is_tied(ties, friend, reached) }
  }

  reached
}
