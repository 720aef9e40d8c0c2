// The reason that the ending gives for each friend who comes or stays away.
import ./chains { are_joined, chain_fits, has_chain, is_just_before, link_to }
import ./evening { Evening }
import ./feelings
import ./friends { Friend }
import ./reunion { Thread, guests, is_real, owes, threads }

// Of the willing who stay away, one who has `drifted` has no thread at all, one who's `unreached`
// has no chain from the player, and one who's `cut_off` has only chains that someone has broken.
pub type Outcome = comes(Thread) | fed_up | broke | drifted | unreached | cut_off(from: Friend)

// What becomes of one of the player's eight friends.
pub fn outcome(evening: Evening, friend: Friend) -> Outcome {
  claim never panics
  claim terminates

  // The letter in the ending agrees with the table beside it, and gives a debt that's really open.
  claim if friend != :you { (result is :comes(_)) == guests(evening).has(friend) }
  claim if result is :comes(thread) {
    is_real(evening, thread) and (thread.giver == friend or thread.taker == friend)
  }

  // A bill is blamed just when it's why they stay away.
  claim if friend != :you {
    (result is :fed_up | :broke) == not feelings.is_willing(evening, friend)
  }

  // For anyone else who stays away, it says whether they had no thread, or no chain.
  claim if friend != :you and result is :drifted | :unreached | :cut_off(_) {
    (result == :drifted) == every other: Friend { not are_joined(threads(evening), friend, other) }
  }

  claim if friend != :you and result is :unreached | :cut_off(_) {
    (result == :unreached) == every length: Int { not has_chain(threads(evening), friend, length) }
  }

  // The letter says that whoever it names isn't coming.
  claim if friend != :you and result is :cut_off(from) { not guests(evening).has(from) }

  // Whoever is named comes just before them on a shortest chain, and is the first such by seat.
  claim if friend != :you and result is :cut_off(from) {
    is_just_before(threads(evening), from, friend) and every other: Friend {
      Int(other) >= Int(from) or not is_just_before(threads(evening), other, friend)
    }
  }

  match feelings.mood(evening, friend) {
    :fed_up | :gone_fed_up => return :fed_up
    :broke | :gone_broke => return :broke
    else => {}
  }

  own = threads(evening).filter(thread => friend == thread.giver or friend == thread.taker)

  // A guest has a debt with another, and every debt is a thread, so the loop finds one for them.
  prove every other: Friend {
    if owes(evening, friend, other) or owes(evening, other, friend) {
      any thread in own { thread.joins(friend, other) }
    }
  }

  for guest in guests(evening) {
    if own.first_where(thread => thread.joins(friend, guest)) is some(thread) {
      return :comes(thread)
    }
  }

  if own.is_empty() { return :drifted }
  :cut_off(link_to(threads(evening), friend) else return :unreached)
}

// Whether following "would have come with" arrives, within `steps`, at someone who wasn't willing.
spec fn leads_to_the_bill(evening: Evening, friend: Friend, steps: Int) -> Bool {
  if outcome(evening, friend) is :cut_off(from) {
    steps > 0 and leads_to_the_bill(evening, from, steps - 1)
  } else {
    friend != :you and not feelings.is_willing(evening, friend)
  }
}

// Neither call can panic or hang, so this only rules out running out of memory.
spec fn has_an_ending(evening: Evening) -> Bool {
  guests(evening) returns _ and every friend: Friend { outcome(evening, friend) returns _ }
}

// The blame never goes round in a circle, or stops at someone who had nothing against the bill.
pub proof fn blame_ends_at_the_bill(evening: Evening, friend: Friend) {
  require has_an_ending(evening)
  claim if friend != :you and outcome(evening, friend) is :cut_off(_) {
    any steps: Int { leads_to_the_bill(evening, friend, steps) }
  }

  prove every length: Int {
    if has_chain(threads(evening), friend, length) and not guests(evening).has(friend) {
      leads_to_the_bill(evening, friend, length)
    }
  } by {
    blame_follows_the_chain(evening, friend, length)
  }
}

// Each friend who's named is a step nearer to the player, and isn't coming either.
proof fn blame_follows_the_chain(evening: Evening, friend: Friend, length: Int) {
  require has_an_ending(evening) and length <= Int.max_value()
  claim if has_chain(threads(evening), friend, length) and not guests(evening).has(friend) {
    leads_to_the_bill(evening, friend, length)
  }

  if length > 0 and outcome(evening, friend) is :cut_off(from) {
    prove every steps: Int {
      if has_chain(threads(evening), friend, length) and has_chain(threads(evening), from, steps) {
        has_chain(threads(evening), friend, steps) or has_chain(threads(evening), from, length - 1)
      }
    } by {
      chain_fits(threads(evening), friend, length, steps)

      // A chain too short to reach the friend has fewer than `length` threads.
      chain_fits(threads(evening), from, steps, length - 1)
    }

    blame_follows_the_chain(evening, from, length - 1)
  }
}
