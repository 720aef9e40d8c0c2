// Who comes to next year's dinner. The player sends the invitation, and it travels from guest to
// guest along the debts that are still open.
import ./evening { Evening }
import ./favors { Favor }
import ./feelings
import ./friends { Friend, others }

pub type Cause = favor(Favor) | treat

// Something that's still owed between two people.
pub data Thread { giver: Friend, taker: Friend, cause: Cause }

pub fn Thread.joins(self, a: Friend, b: Friend) -> Bool {
  (@giver == a and @taker == b) or (@giver == b and @taker == a)
}

// Whether `taker` still owes `giver`, for a favor that's in play or for tonight's dinner.
spec fn owes(evening: Evening, taker: Friend, giver: Friend) -> Bool {
  (giver == :you and feelings.is_treated(evening, taker)) or any favor: Favor {
    evening.is_in_play(favor) and favor.giver == giver and favor.taker == taker
  }
}

// Whether `friend` owes, or is owed by, someone in the group.
spec fn has_debt_with(evening: Evening, friend: Friend, group: [Friend]) -> Bool {
  any member in group {
    owes(evening, friend, member) or owes(evening, member, friend)
  }
}

spec fn is_real(evening: Evening, thread: Thread) -> Bool {
  match thread.cause {
    :favor(favor) =>
      evening.is_in_play(favor) and thread.giver == favor.giver and thread.taker == favor.taker
    :treat => thread.giver == :you and feelings.is_treated(evening, thread.taker)
  }
}

pub fn threads(evening: Evening) -> List<Thread> {
  // Nobody owes the player dinner unless the player is down for more than their own.
  claim every thread in result {
    thread.cause != :treat or evening.shares.of(:you) > evening.bill.tab(:you)
  }

  claim every thread in result { is_real(evening, thread) }
  claim every favor: Favor {
    if evening.is_in_play(favor) {
      result.has(Thread { giver: favor.giver, taker: favor.taker, cause: :favor(favor) })
    }
  }

  claim every friend: Friend {
    if feelings.is_treated(evening, friend) {
      result.has(Thread { giver: :you, taker: friend, cause: :treat })
    }
  }

  in_play = Favor.all.filter(favor => evening.is_in_play(favor))
  treated = others.filter(friend => feelings.mood(evening, friend) == :treated)
  for_favors =
    in_play.map(favor => Thread { giver: favor.giver, taker: favor.taker, cause: :favor(favor) })
  for_dinner = treated.map(friend => Thread { giver: :you, taker: friend, cause: :treat })
  prove every favor: Favor { in_play.has(favor) == evening.is_in_play(favor) }
  prove every friend: Friend { treated.has(friend) == feelings.is_treated(evening, friend) }
  prove every at, favor in in_play {
    for_favors[at] == Thread { giver: favor.giver, taker: favor.taker, cause: :favor(favor) }
  }

  prove every favor in in_play {
    for_favors.has(Thread { giver: favor.giver, taker: favor.taker, cause: :favor(favor) })
  }

  prove every friend in treated {
    for_dinner.has(Thread { giver: :you, taker: friend, cause: :treat })
  }

  for_favors + for_dinner
}

fn is_tied(threads: [Thread], friend: Friend, group: [Friend]) -> Bool {
  claim result == any thread in threads {
    (thread.giver == friend and group.has(thread.taker))
      or (thread.taker == friend and group.has(thread.giver))
  }

  threads.any(thread => group.any(member => thread.joins(friend, member)))
}

// The player, and then each of the `willing` in the order that the invitation reaches them.
pub fn reach(threads: [Thread], willing: [Friend]) -> List<Friend> {
  claim result.first() == Friend.you

  // Nobody comes against their will, twice, or without a thread to someone who's already coming.
  claim every at in 1..result.size {
    willing.has(result[at])
      and not result[..at].has(result[at])
      and is_tied(threads, result[at], result[..at])
  }

  // Nobody who's willing, and has a thread to a guest, is left out.
  claim every friend in willing { result.has(friend) or not is_tied(threads, friend, result) }

  var reached: List<Friend> = [:you]
  loop {
    decreases willing.count(friend => not reached.has(friend))

    next =
      willing.first_where(friend => not reached.has(friend) and is_tied(threads, friend, reached))
    reached.push(next else return reached)
  }
}

pub fn guests(evening: Evening) -> List<Friend> {
  claim never panics
  claim terminates
  claim result.first() == Friend.you

  // Each guest is willing, is listed once, and has an open debt with an earlier guest.
  claim every at in 1..result.size {
    feelings.is_willing(evening, result[at])
      and not result[..at].has(result[at])
      and has_debt_with(evening, result[at], result[..at])
  }

  // No willing friend who has an open debt with a guest is left out.
  claim every friend: Friend {
    if feelings.is_willing(evening, friend) and has_debt_with(evening, friend, result) {
      result.has(friend)
    }
  }

  // Nobody comes back after being asked for more than they could afford.
  claim every guest in result {
    guest == :you
      or not evening.asked.has(guest)
      or evening.shares.of(guest) <= guest.purse(evening.bill.year)
  }

  ties = threads(evening)
  willing = others.filter(friend => feelings.mood(evening, friend).would_return)
  reached = reach(ties, willing)
  prove every friend: Friend {
    friend == :you or willing.has(friend) == feelings.is_willing(evening, friend)
  }

  prove every taker: Friend {
    every giver: Friend {
      if owes(evening, taker, giver) {
        any thread in ties { thread.giver == giver and thread.taker == taker }
      }
    }
  }

  prove every friend: Friend {
    if has_debt_with(evening, friend, reached) { is_tied(ties, friend, reached) }
  }

  reached
}

// Those whom an earlier bill drove off can't be won back, so they don't count, even as a link.
fn within_hope(evening: Evening) -> List<Friend> {
  others.filter(friend => not evening.past.driven_off.has(friend))
}

// The friends whom no chain of threads joins to the player, whatever anyone's mood tonight.
pub fn adrift(evening: Evening) -> List<Friend> {
  joined = reach(threads(evening), within_hope(evening))
  within_hope(evening).filter(friend => not joined.has(friend))
}

// Whether a chain would lead to this friend, if everyone at the table owed the player dinner.
pub fn a_treat_could_reach(evening: Evening, friend: Friend) -> Bool {
  treats = evening.company().map(guest => Thread { giver: :you, taker: guest, cause: :treat })
  reach(threads(evening) + treats, within_hope(evening)).has(friend)
}

spec fn are_joined(threads: [Thread], a: Friend, b: Friend) -> Bool {
  any thread in threads {
    (thread.giver == a and thread.taker == b) or (thread.giver == b and thread.taker == a)
  }
}

// Whether a chain of at most `length` threads leads from the player to a friend, through anyone.
spec fn has_chain(threads: [Thread], friend: Friend, length: Int) -> Bool {
  claim if result and friend != :you {
    any other: Friend { are_joined(threads, friend, other) }
  }

  if length <= 0 { return length == 0 and friend == :you }
  any before: Friend {
    (before == friend or are_joined(threads, friend, before))
      and has_chain(threads, before, length - 1)
  }
}

// Whether `before` comes just before `friend` on a shortest chain from the player.
spec fn is_just_before(threads: [Thread], before: Friend, friend: Friend) -> Bool {
  are_joined(threads, friend, before) and any length: Int {
    has_chain(threads, before, length) and not has_chain(threads, friend, length)
  }
}

// A chain may be longer than it needs to be.
proof fn chain_fits(threads: [Thread], friend: Friend, length: Int, longer: Int) {
  claim if length <= longer and has_chain(threads, friend, length) {
    has_chain(threads, friend, longer)
  }

  decreases max(0, longer - length)

  if length < longer { chain_fits(threads, friend, length, longer - 1) }
}

// No chain leaves a group that has the player in it, and no thread to anyone else.
proof fn chains_stay_in(threads: [Thread], group: [Friend], length: Int) {
  require group.has(:you)
  require every friend: Friend { group.has(friend) or not is_tied(threads, friend, group) }
  claim every friend: Friend { group.has(friend) or not has_chain(threads, friend, length) }

  if length > 0 { chains_stay_in(threads, group, length - 1) }
}

// The friend just before this one on a shortest chain from the player, whatever anyone's mood.
fn link_to(threads: [Thread], friend: Friend) -> Friend? {
  claim if friend != :you {
    (result is none) == every length: Int { not has_chain(threads, friend, length) }
  }

  // A tie goes to the first in seat order.
  claim if friend != :you and result is some(link) {
    is_just_before(threads, link, friend) and every other: Friend {
      Int(other) >= Int(link) or not is_just_before(threads, other, friend)
    }
  }

  // Those who are within `length` threads of the player are near, and the rest are far.
  var near: List<Friend> = [:you], far = others, length: ProofOnly<Int> = proof_only(0)
  loop {
    invariant length >= 0 and (friend == :you or not near.has(friend)) and near.has(:you)
    invariant every other: Friend { near.has(other) == has_chain(threads, other, length) }
    invariant every other: Friend { far.has(other) == not near.has(other) }
    decreases far.size

    link = Friend.all.first_where(other => near.has(other) and is_tied(threads, friend, [other]))
    if link is not none {
      prove has_chain(threads, friend, length + 1)
      prove every other: Friend {
        every steps: Int {
          friend == :you
            or near.has(other)
            or not has_chain(threads, other, steps)
            or has_chain(threads, friend, steps)
        }
      } by {
        // A chain that reaches someone who's far is long enough to reach the friend as well.
        chain_fits(threads, other, steps, length)

        // The friend's own chain is one thread longer than the link's.
        chain_fits(threads, friend, length + 1, steps)
      }

      return link
    }

    next = far.filter(other => is_tied(threads, other, near))
    if next.is_empty() {
      prove every steps: Int { friend == :you or not has_chain(threads, friend, steps) } by {
        chains_stay_in(threads, near, steps)
      }

      return none
    }

    far = far.filter(other => not is_tied(threads, other, near))
    near.append(next)
    length = proof_only(length + 1)
  }
}

// Of the willing who stay away, one who has `drifted` has no thread at all, one who's `unreached`
// has no chain from the player, and one who's `cut_off` has only chains that someone has broken.
pub type Outcome = comes(Thread) | fed_up | broke | drifted | unreached | cut_off(from: Friend)

// What becomes of one of the player's eight friends.
pub fn outcome(evening: Evening, friend: Friend) -> Outcome {
  claim never panics
  claim terminates

  // The letter in the ending agrees with the table beside it, and gives a debt that's really open.
  claim if friend != :you { (result is :comes(_)) == guests(evening).has(friend) }
  claim if result is :comes(thread) {
    is_real(evening, thread) and (thread.giver == friend or thread.taker == friend)
  }

  // A bill is blamed just when it's why they stay away.
  claim if friend != :you {
    (result is :fed_up | :broke) == not feelings.is_willing(evening, friend)
  }

  // For anyone else who stays away, it says whether they had no thread, or no chain.
  claim if friend != :you and result is :drifted | :unreached | :cut_off(_) {
    (result == :drifted) == every other: Friend { not are_joined(threads(evening), friend, other) }
  }

  claim if friend != :you and result is :unreached | :cut_off(_) {
    (result == :unreached) == every length: Int { not has_chain(threads(evening), friend, length) }
  }

  // The letter says that whoever it names isn't coming.
  claim if friend != :you and result is :cut_off(from) { not guests(evening).has(from) }

  // Whoever is named comes just before them on a shortest chain, and is the first such by seat.
  claim if friend != :you and result is :cut_off(from) {
    is_just_before(threads(evening), from, friend) and every other: Friend {
      Int(other) >= Int(from) or not is_just_before(threads(evening), other, friend)
    }
  }

  match feelings.mood(evening, friend) {
    :fed_up => return :fed_up
    :broke => return :broke
    else => {}
  }

  own = threads(evening).filter(thread => friend == thread.giver or friend == thread.taker)
  for guest in guests(evening) {
    if own.first_where(thread => thread.joins(friend, guest)) is some(thread) {
      return :comes(thread)
    }
  }

  if own.is_empty() { return :drifted }
  :cut_off(link_to(threads(evening), friend) else return :unreached)
}

// Whether following "would have come with" arrives, within `steps`, at someone who wasn't willing.
spec fn leads_to_the_bill(evening: Evening, friend: Friend, steps: Int) -> Bool {
  if outcome(evening, friend) is :cut_off(from) {
    steps > 0 and leads_to_the_bill(evening, from, steps - 1)
  } else {
    friend != :you and not feelings.is_willing(evening, friend)
  }
}

// Neither call can panic or hang, so this only rules out running out of memory.
spec fn has_an_ending(evening: Evening) -> Bool {
  guests(evening) returns _ and every friend: Friend { outcome(evening, friend) returns _ }
}

// The blame never goes round in a circle, or stops at someone who had nothing against the bill.
pub proof fn blame_ends_at_the_bill(evening: Evening, friend: Friend) {
  require has_an_ending(evening)
  claim if friend != :you and outcome(evening, friend) is :cut_off(_) {
    any steps: Int { leads_to_the_bill(evening, friend, steps) }
  }

  prove every length: Int {
    if has_chain(threads(evening), friend, length) and not guests(evening).has(friend) {
      leads_to_the_bill(evening, friend, length)
    }
  } by {
    blame_follows_the_chain(evening, friend, length)
  }
}

// Each friend who's named is a step nearer to the player, and isn't coming either.
proof fn blame_follows_the_chain(evening: Evening, friend: Friend, length: Int) {
  require has_an_ending(evening) and length <= Int.max_value()
  claim if has_chain(threads(evening), friend, length) and not guests(evening).has(friend) {
    leads_to_the_bill(evening, friend, length)
  }

  if length > 0 and outcome(evening, friend) is :cut_off(from) {
    prove every steps: Int {
      if has_chain(threads(evening), friend, length) and has_chain(threads(evening), from, steps) {
        has_chain(threads(evening), friend, steps) or has_chain(threads(evening), from, length - 1)
      }
    } by {
      chain_fits(threads(evening), friend, length, steps)

      // A chain too short to reach the friend has fewer than `length` threads.
      chain_fits(threads(evening), from, steps, length - 1)
    }

    blame_follows_the_chain(evening, from, length - 1)
  }
}
