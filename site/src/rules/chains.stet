// The shortest chain of threads from the player to a friend, through anyone, willing or not.
import ./friends { Friend, others }
import ./reunion { Thread, is_tied }

pub spec fn are_joined(threads: [Thread], a: Friend, b: Friend) -> Bool {
  any thread in threads {
    (thread.giver == a and thread.taker == b) or (thread.giver == b and thread.taker == a)
  }
}

// Whether a chain of at most `length` threads leads from the player to a friend, through anyone.
pub spec fn has_chain(threads: [Thread], friend: Friend, length: Int) -> Bool {
  claim if result and friend != :you {
    any other: Friend { are_joined(threads, friend, other) }
  }

  if length <= 0 { return length == 0 and friend == :you }
  any before: Friend {
    (before == friend or are_joined(threads, friend, before))
      and has_chain(threads, before, length - 1)
  }
}

// Whether `before` comes just before `friend` on a shortest chain from the player.
pub spec fn is_just_before(threads: [Thread], before: Friend, friend: Friend) -> Bool {
  are_joined(threads, friend, before) and any length: Int {
    has_chain(threads, before, length) and not has_chain(threads, friend, length)
  }
}

// A chain may be longer than it needs to be.
pub proof fn chain_fits(threads: [Thread], friend: Friend, length: Int, longer: Int) {
  claim if length <= longer and has_chain(threads, friend, length) {
    has_chain(threads, friend, longer)
  }

  decreases max(0, longer - length)

  if length < longer { chain_fits(threads, friend, length, longer - 1) }
}

// No chain leaves a group that has the player in it, and no thread to anyone else.
proof fn chains_stay_in(threads: [Thread], group: [Friend], length: Int) {
  require group.has(:you)
  require every friend: Friend { group.has(friend) or not is_tied(threads, friend, group) }
  claim every friend: Friend { group.has(friend) or not has_chain(threads, friend, length) }

  if length > 0 { chains_stay_in(threads, group, length - 1) }
}

// The friend just before this one on a shortest chain from the player, whatever anyone's mood.
pub fn link_to(threads: [Thread], friend: Friend) -> Friend? {
  claim if friend != :you {
    (result is none) == every length: Int { not has_chain(threads, friend, length) }
  }

  // A tie goes to the first in seat order.
  claim if friend != :you and result is some(link) {
    is_just_before(threads, link, friend) and every other: Friend {
      Int(other) >= Int(link) or not is_just_before(threads, other, friend)
    }
  }

  // Those who are within `length` threads of the player are near, and the rest are far.
  var near: List<Friend> = [:you], far = others, length: ProofOnly<Int> = proof_only(0)
  loop {
    invariant length >= 0 and (friend == :you or not near.has(friend)) and near.has(:you)
    invariant every other: Friend { near.has(other) == has_chain(threads, other, length) }
    invariant every other: Friend { far.has(other) == not near.has(other) }
    decreases far.size

    link = Friend.all.first_where(other => near.has(other) and is_tied(threads, friend, [other]))
    if link is not none {
      prove has_chain(threads, friend, length + 1)
      prove every other: Friend {
        every steps: Int {
          friend == :you
            or near.has(other)
            or not has_chain(threads, other, steps)
            or has_chain(threads, friend, steps)
        }
      } by {
        // A chain that reaches someone who's far is long enough to reach the friend as well.
        chain_fits(threads, other, steps, length)

        // The friend's own chain is one thread longer than the link's.
        chain_fits(threads, friend, length + 1, steps)
      }

      return link
    }

    next = far.filter(other => is_tied(threads, other, near))
    if next.is_empty() {
      prove every steps: Int { friend == :you or not has_chain(threads, friend, steps) } by {
        chains_stay_in(threads, near, steps)
      }

      return none
    }

    far = far.filter(other => not is_tied(threads, other, near))
    near.append(next)
    length = proof_only(length + 1)
  }
}
