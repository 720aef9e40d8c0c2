// What no method may do to an `Evening`. The type claims each of these of every method, and they
// never run.
import ./evening { Evening, Memory }
import ./favors { Favor }
import ./friends { Friend }
import ./rulebook

// What has come up stays up, a secret stays out, and a spent favor stays as it was spent.
pub spec fn forgets_nothing(before: Evening, after: Evening) -> Bool {
  every favor, was in before.memories {
    after.memories.get(favor) is some(now)
      and now.raised_by == was.raised_by
      and (now.is_told or not was.is_told)
      and (now.fate == was.fate or was.fate == :open)
  }
}

// A favor is never told or spent while one of its two people is away.
pub spec fn waits_for_both(before: Evening, after: Evening) -> Bool {
  every favor, now in after.memories {
    was = before.memories.get(favor) else Memory { raised_by: now.raised_by }
    now == was or (before.bill.party.has(favor.giver) and before.bill.party.has(favor.taker))
  }
}

// During a dinner, a friend's share only changes as they have their say, or as a favor of theirs is
// put on the bill.
pub spec fn dodges_no_favor(before: Evening, after: Evening) -> Bool {
  after.bill.year != before.bill.year or every friend: Friend {
    is_mentioned = any favor: Favor {
      favor.involves(friend)
        and after.fate(favor) is some(:mentioned(_))
        and not before.is_spent(favor)
    }

    friend == :you
      or after.shares.of(friend) == before.shares.of(friend)
      or rulebook.has_had_a_say(before, after, friend)
      or is_mentioned
  }
}

// A favor is mentioned at its whole price, or not at all, even if the player is the taker.
pub spec fn mentions_in_full(before: Evening, after: Evening) -> Bool {
  every favor: Favor {
    if after.fate(favor) is some(:mentioned(price)) and not before.is_spent(favor) {
      after.shares.of(favor.taker) == before.shares.of(favor.taker) + price
    }
  }
}

// Nobody is cheated by a circle. Whoever loses a favor loses no other, and is let off a debt that
// they value at least as much.
pub spec fn cancels_fairly(before: Evening, after: Evening) -> Bool {
  every lost: Favor {
    if is_newly_canceled(before, after, lost) {
      is_only_loss = every other: Favor {
        other == lost or other.giver != lost.giver or not is_newly_canceled(before, after, other)
      }

      is_only_loss and is_repaid(before, after, lost)
    }
  }
}

pub spec fn is_newly_canceled(before: Evening, after: Evening, favor: Favor) -> Bool {
  after.fate(favor) == :canceled and before.fate(favor) != :canceled
}

pub spec fn is_repaid(before: Evening, after: Evening, lost: Favor) -> Bool {
  any debt: Favor {
    is_newly_canceled(before, after, debt)
      and debt.taker == lost.giver
      and debt.to_taker >= lost.to_giver
  }
}

// This hands the prover the debt that `is_repaid` asks for.
pub proof fn repaid_by(before: Evening, after: Evening, lost: Favor, debt: Favor) {
  require is_newly_canceled(before, after, debt)
  require debt.taker == lost.giver and debt.to_taker >= lost.to_giver
  claim is_repaid(before, after, lost)
}
