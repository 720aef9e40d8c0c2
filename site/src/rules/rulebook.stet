// When each move is allowed, and what it does. This is only for claims, and never runs. It's
// written from README.md, and is kept apart from the code that it judges.
import ./circles
import ./evening { Evening, Fate }
import ./favors { Favor }
import ./feelings
import ./friends { Friend }
import ./moves { Move }
import ./past
import ./reunion
import ./shares { Shares }

pub spec fn allows(evening: Evening, move: Move) -> Bool {
  evening.is_paid == (move == :go_on) and match move {
    :ask(friend, cents) => friend != :you
      and evening.bill.party.has(friend)
      and cents <= evening.shares.most_to_ask(friend)
    :tell(favor) => evening.is_secret(favor) and are_both_here(evening, favor)
    :mention(favor, side) => evening.is_in_play(favor)
      and are_both_here(evening, favor)
      and covers(evening, favor, favor.price(side, evening.bill))
    :cancel(circle) => can_cancel(evening, circle)
    :share_out => can_share_out(evening)
    :pay => evening.can_pay()
    :go_on => evening.bill.year != :third and reunion.guests(evening).size > 1
  }
}

spec fn are_both_here(evening: Evening, favor: Favor) -> Bool {
  evening.bill.party.has(favor.giver) and evening.bill.party.has(favor.taker)
}

// Whether the giver's share and the player's line, which may be the same one, come to `price`.
// If the player owes the favor, the giver's own share has to.
spec fn covers(evening: Evening, favor: Favor, price: Int) -> Bool {
  if favor.taker == :you { return evening.shares.of(favor.giver) >= price }
  givers_share = if favor.giver == :you { 0 } else { evening.shares.of(favor.giver) }
  givers_share + evening.shares.of(:you) >= price
}

pub spec fn can_cancel(evening: Evening, circle: [Favor]) -> Bool {
  are_in_play = every favor in circle {
    evening.is_in_play(favor) and are_both_here(evening, favor)
  }

  everyone_accepts = every at in 0..circle.size {
    circle[(at + 1) % circle.size].to_taker >= circle[at].to_giver
  }

  circles.is_circle(circle) and are_in_play and everyone_accepts
}

// What the check has to say first: everyone there has been asked, and their limits will do.
pub spec fn limits_are_enough(evening: Evening) -> Bool {
  everyone_is_asked = every friend: Friend {
    friend == :you or not evening.bill.party.has(friend) or evening.asked.has(friend)
  }

  everyone_is_asked and feelings.can_please_everyone(evening)
}

// Nor may anyone there have a favor left to wake.
pub spec fn can_share_out(evening: Evening) -> Bool {
  limits_are_enough(evening) and every friend: Friend {
    friend == :you or not evening.bill.party.has(friend) or has_none_left(evening, friend)
  }
}

// Each friend there pays what they think is fair and `amount`, from $0 up to their limit. For those
// in the seats before `odd_until` the amount is a cent larger, which may or may not move them.
pub spec fn is_shared_by(before: Evening, after: Shares, amount: Int, odd_until: Int) -> Bool {
  every friend: Friend {
    if friend != :you and before.bill.party.has(friend) {
      odd_cent = if Int(friend) < odd_until { 1 } else { 0 }
      wanted = feelings.fair_share(before, friend) + amount + odd_cent
      after.of(friend) == max(0, min(wanted, feelings.limit(before, friend)))
    }
  }
}

pub spec fn is_shared_out(before: Evening, after: Shares) -> Bool {
  after.of(:you) == 65_00 and any amount: Int {
    any odd_until: Int { is_shared_by(before, after, amount, odd_until) }
  }
}

// What one of the eight friends pays after any other move. The player pays whatever is left of the
// bill.
pub spec fn share_after(before: Evening, move: Move, friend: Friend) -> Int {
  share = before.shares.of(friend)
  match move {
    :ask(asked, cents) if friend == asked => cents
    :mention(favor, side) if friend == favor.giver => max(0, share - favor.price(side, before.bill))
    :mention(favor, side) if friend == favor.taker => share + favor.price(side, before.bill)
    else => share
  }
}

// What becomes of a favor that had already come up.
pub spec fn fate_after(before: Evening, was: Fate, move: Move, favor: Favor) -> Fate {
  match move {
    :mention(mentioned, side) if favor == mentioned => :mentioned(favor.price(side, before.bill))
    :cancel(circle) if circle.has(favor) => :canceled
    else => was
  }
}

// The friend knows of this favor, and it could wake by this year, but it hasn't come up.
pub spec fn is_left_to_wake(evening: Evening, friend: Friend, favor: Favor) -> Bool {
  favor.is_remembered_by(friend)
    and favor.can_wake_in(evening.bill.year)
    and not evening.memories.has(favor)
}

pub spec fn has_none_left(evening: Evening, friend: Friend) -> Bool {
  every favor: Favor { not is_left_to_wake(evening, friend, favor) }
}

// Asking a friend wakes one favor, if they have any left. No other move wakes one.
pub spec fn wakes_a_favor(before: Evening, move: Move) -> Bool {
  move is :ask(friend, _) and not has_none_left(before, friend)
}

// Whether the move proposes a share for this friend, even the one that they're down for already.
pub spec fn proposes(before: Evening, move: Move, friend: Friend) -> Bool {
  match move {
    :ask(asked, _) => friend == asked
    :share_out => friend != :you and before.bill.party.has(friend)
    :tell(_) | :mention(_, _) | :cancel(_) | :pay | :go_on => false
  }
}

// Just one new favor has woken, and this friend raised it, unless they had none left.
pub spec fn has_had_a_say(before: Evening, after: Evening, friend: Friend) -> Bool {
  raised_one = any favor, memory in after.memories {
    memory.raised_by == friend and not before.memories.has(favor)
  }

  has_none_left(before, friend) or (raised_one and after.memories.size == before.memories.size + 1)
}

// A year later just the guests sit down, the favors are as they stood, and the player has the
// check.
spec fn is_a_year_later(before: Evening, after: Evening) -> Bool {
  guests_sit_down = every friend: Friend {
    after.bill.party.has(friend) == reunion.guests(before).has(friend)
  }

  Int(after.bill.year) == Int(before.bill.year) + 1
    and guests_sit_down
    and identical(after.memories, before.memories)
    and identical(after.past, past.left_by(before))
    and after.shares.of(:you) == after.bill.total
    and after.asked.is_empty()
    and not after.is_paid
}

// Whether `after` is what an allowed move makes of `before`.
pub spec fn follows(before: Evening, move: Move, after: Evening) -> Bool {
  if move == :go_on { return is_a_year_later(before, after) }
  shares_follow = if move == :share_out {
    is_shared_out(before, after.shares)
  } else {
    every friend: Friend {
      friend == :you or after.shares.of(friend) == share_after(before, move, friend)
    }
  }

  friends_follow = every friend: Friend {
    after.asked.has(friend)
      == (before.asked.has(friend) or (move is :ask(asked, _) and asked == friend))
  }

  old_favors_follow = every favor, was in before.memories {
    after.memories.get(favor) is some(now)
      and now.raised_by == was.raised_by
      and now.is_told == (was.is_told or move == :tell(favor))
      and now.fate == fate_after(before, was.fate, move, favor)
  }

  new_favors_follow = every favor, now in after.memories {
    before.memories.has(favor)
      or (move is :ask(asked, _)
        and now.raised_by == asked
        and not now.is_told
        and now.fate == :open)
  }

  woken = if wakes_a_favor(before, move) { 1 } else { 0 }
  shares_follow
    and friends_follow
    and old_favors_follow
    and new_favors_follow
    and after.memories.size == before.memories.size + woken
    and identical(after.bill, before.bill)
    and identical(after.past, before.past)
    and after.is_paid == (move == :pay)
}
