// When each move is allowed, and what it does. This is only for claims, and never runs. It's
// written from README.md, and is kept apart from the code that it judges.
import ./circles
import ./evening { Evening, Fate }
import ./favors { Favor }
import ./friends { Friend }
import ./moves { Move }

pub spec fn allows(evening: Evening, move: Move) -> Bool {
  not evening.is_paid and match move {
    :ask(friend, cents) => friend != :you and cents <= evening.shares.most_to_ask(friend)
    :tell(favor) => evening.is_secret(favor)
    :mention(favor, side) =>
      evening.is_in_play(favor) and covers(evening, favor, favor.price(side, evening.bill))
    :cancel(circle) => can_cancel(evening, circle)
    :pay => evening.can_pay()
  }
}

// Whether the giver's share and the player's line, which may be the same one, come to `price`.
// If the player owes the favor, the giver's own share has to.
spec fn covers(evening: Evening, favor: Favor, price: Int) -> Bool {
  if favor.taker == :you { return evening.shares.of(favor.giver) >= price }
  givers_share = if favor.giver == :you { 0 } else { evening.shares.of(favor.giver) }
  givers_share + evening.shares.of(:you) >= price
}

pub spec fn can_cancel(evening: Evening, circle: [Favor]) -> Bool {
  are_in_play = every favor in circle { evening.is_in_play(favor) }
  everyone_accepts = every at in 0..circle.size {
    circle[(at + 1) % circle.size].to_taker >= circle[at].to_giver
  }

  circles.is_circle(circle) and are_in_play and everyone_accepts
}

// What one of the eight friends pays after a move. The player pays whatever is left of the bill.
pub spec fn share_after(before: Evening, move: Move, friend: Friend) -> Int {
  share = before.shares.of(friend)
  match move {
    :ask(asked, cents) if friend == asked => cents
    :mention(favor, side) if friend == favor.giver => max(0, share - favor.price(side, before.bill))
    :mention(favor, side) if friend == favor.taker => share + favor.price(side, before.bill)
    else => share
  }
}

// What becomes of a favor that had already come up.
pub spec fn fate_after(before: Evening, was: Fate, move: Move, favor: Favor) -> Fate {
  match move {
    :mention(mentioned, side) if favor == mentioned => :mentioned(favor.price(side, before.bill))
    :cancel(circle) if circle.has(favor) => :canceled
    else => was
  }
}

// Asking a friend wakes one favor, if they have any left. No other move wakes one.
pub spec fn wakes_a_favor(before: Evening, move: Move) -> Bool {
  move is :ask(friend, _) and not every favor: Favor {
    before.memories.has(favor) or not favor.is_remembered_by(friend)
  }
}

// Whether `after` is what an allowed move makes of `before`.
pub spec fn follows(before: Evening, move: Move, after: Evening) -> Bool {
  friends_follow = every friend: Friend {
    (friend == :you or after.shares.of(friend) == share_after(before, move, friend))
      and after.asked.has(friend)
        == (before.asked.has(friend) or (move is :ask(asked, _) and asked == friend))
  }

  old_favors_follow = every favor, was in before.memories {
    after.memories.get(favor) is some(now)
      and now.raised_by == was.raised_by
      and now.is_told == (was.is_told or move == :tell(favor))
      and now.fate == fate_after(before, was.fate, move, favor)
  }

  new_favors_follow = every favor, now in after.memories {
    before.memories.has(favor)
      or (move is :ask(asked, _)
        and now.raised_by == asked
        and not now.is_told
        and now.fate == :open)
  }

  woken = if wakes_a_favor(before, move) { 1 } else { 0 }
  friends_follow
    and old_favors_follow
    and new_favors_follow
    and after.memories.size == before.memories.size + woken
    and identical(after.bill, before.bill)
    and after.is_paid == (move == :pay)
}
