// The seven moves, and when each is allowed: ask, tell, mention, cancel, share out, pay and go on.
part of evening

pub type Refusal =
  | not_a_friend
  | someone_is_away
  | more_than_is_left
  | not_a_secret
  | not_in_play
  | too_little_to_take_over
  | not_a_circle
  | not_accepted
  | not_ready_to_share
  | not_ready_to_pay
  | already_paid
  | no_next_dinner

// Proposes a friend's share, and returns the favor that it wakes.
pub fn Evening.ask(edit self, friend: Friend, cents: Size) -> Favor? {
  claim succeeds
    == (friend != :you and old @is_present(friend) and cents <= old @shares.most_to_ask(friend))
  claim if fails { identical(self, old self) } else { @shares.of(friend) == cents }
  claim every favor, memory in old @memories { @memories.get(favor) == memory }
  claim identical(self, Evening { ..old self, shares: @shares, memories: @memories, asked: @asked })

  // Only the player's line takes up the difference, and nobody else counts as asked.
  claim every other: Friend {
    other == friend or other == :you or @shares.of(other) == old @shares.of(other)
  }

  claim if succeeds {
    every other: Friend {
      @asked.has(other) == (other == friend or old @asked.has(other))
    }
  }

  // Every proposed share wakes a favor, until the friend has none left to remember.
  claim if succeeds { (result is none) == rulebook.has_none_left(old self, friend) }
  claim if succeeds and result is some(favor) {
    not old @memories.has(favor) and @memories.get(favor) == Memory { raised_by: friend }
  }

  // It's the one that the player is shown.
  claim if succeeds and result is not none { result == old @brings_up(friend, cents) }

  // No other favor wakes. The new one goes last, so that they stay in the order that they came up.
  claim if succeeds {
    match result {
      some(favor) => @memories.keys() == old @memories.keys() + [favor]
      none => identical(@memories, old @memories)
    }
  }

  if friend == :you { fail Refusal.not_a_friend }
  if not @is_present(friend) { fail Refusal.someone_is_away }
  if cents > @shares.most_to_ask(friend) { fail Refusal.more_than_is_left }
  woken = @comes_to_mind(friend, cents)
  @shares.set(friend, cents)
  @asked.add(friend)
  if woken is some(favor) { @memories[favor] = Memory { raised_by: friend } }

  woken
}

// Lets a favor's secret out to the person that it was kept from.
pub fn Evening.tell(edit self, favor: Favor) {
  claim succeeds == (old @is_secret(favor) and old @has_both_people(favor))
  claim if fails { identical(self, old self) } else { @is_in_play(favor) }
  claim every other: Favor { @fate(other) == old @fate(other) }

  // No money moves, and no other secret gets out.
  claim identical(self, Evening { ..old self, memories: @memories })
  claim every other: Favor {
    other == favor or @memories.get(other) == old @memories.get(other)
  }

  if not @is_secret(favor) { fail Refusal.not_a_secret }
  if not @has_both_people(favor) { fail Refusal.someone_is_away }
  @memories[favor].is_told = true
}

// The highest price that the giver's share and the player's line could cover between them. A player
// who gave the favor has only the one line, and one who owes it can't take over their own.
pub fn Evening.left_to_take_over(self, favor: Favor) -> Int {
  from_player = if favor.involves(:you) { 0 } else { @shares.of(:you) }
  @shares.of(favor.giver) + from_player
}

// Puts a favor on the bill at the value that one of its two people gives it. The taker pays that
// much of the giver's dinner. If the giver is down for less, the rest comes off the player's line.
pub fn Evening.mention(edit self, favor: Favor, side: Side) {
  claim succeeds
    == (old @can_spend(favor) and favor.price(side, @bill) <= old @left_to_take_over(favor))
  claim if fails {
    identical(self, old self)
  } else {
    @fate(favor) == :mentioned(favor.price(side, @bill))
  }

  claim every other: Favor {
    other == favor or @memories.get(other) == old @memories.get(other)
  }

  claim identical(self, Evening { ..old self, shares: @shares, memories: @memories })

  // If the giver was down for that much, the whole price moves from the one to the other.
  claim if succeeds and old @shares.of(favor.giver) >= favor.price(side, @bill) {
    @shares.of(favor.giver) == old @shares.of(favor.giver) - favor.price(side, @bill)
      and @shares.of(favor.taker) == old @shares.of(favor.taker) + favor.price(side, @bill)
  }

  // Otherwise the giver pays nothing, and the taker takes the rest from the player's line.
  spec rest = favor.price(side, old @bill) - old @shares.of(favor.giver)
  claim if succeeds and rest > 0 {
    @shares.of(favor.giver) == 0
      and @shares.of(favor.taker) == old @shares.of(favor.taker) + favor.price(side, @bill)
      and @shares.of(:you) == old @shares.of(:you) - rest
  }

  // It never touches the share of a friend who had no part in the favor.
  claim every other: Friend {
    other == :you or favor.involves(other) or @shares.of(other) == old @shares.of(other)
  }

  if not @is_in_play(favor) { fail Refusal.not_in_play }
  if not @has_both_people(favor) { fail Refusal.someone_is_away }
  price = favor.price(side, @bill)
  if price > @left_to_take_over(favor) { fail Refusal.too_little_to_take_over }
  from_giver = min(price, @shares.of(favor.giver))
  @shares.shift(favor.giver, favor.taker, from_giver)
  @shares.shift(:you, favor.taker, price - from_giver)
  @memories[favor].fate = :mentioned(price)
}

// Cancels every favor in a circle. No money moves.
pub fn Evening.cancel(edit self, circle: [Favor]) {
  // These say when it's allowed and what changes. `safeguards.cancels_fairly` says that it's fair.
  spec everyone_accepts = every at in 0..circle.size {
    circle[(at + 1) % circle.size].to_taker >= circle[at].to_giver
  }

  spec can_be_spent = every favor in circle { old @can_spend(favor) }
  claim succeeds == (circles.is_circle(circle) and can_be_spent and everyone_accepts)
  claim if fails { identical(self, old self) }
  claim identical(self, Evening { ..old self, memories: @memories })
  claim every favor: Favor {
    circle.has(favor) or @memories.get(favor) == old @memories.get(favor)
  }

  claim if succeeds {
    every favor: Favor {
      @fate(favor) == if circle.has(favor) { some(Fate.canceled) } else { old @fate(favor) }
    }
  }

  if not circles.is_circle(circle) { fail Refusal.not_a_circle }
  if not circle.all(favor => @is_in_play(favor)) { fail Refusal.not_in_play }
  if not circle.all(favor => @has_both_people(favor)) { fail Refusal.someone_is_away }
  if not circles.is_accepted(circle) { fail Refusal.not_accepted }
  for at, favor in circle {
    invariant every other: Favor {
      @memories.get(other) == (old @memories).get(other).map(memory => if circle[..at].has(other) {
        Memory { ..memory, fate: :canceled }
      } else {
        memory
      })
    }

    @memories[favor].fate = :canceled
  }

  // For `cancels_fairly`: each favor that was lost is repaid by the next one in the circle.
  prove every favor: Favor {
    safeguards.is_newly_canceled(old self, self, favor) == circle.has(favor)
  }

  prove every at in 0..circle.size { safeguards.is_repaid(old self, self, circle[at]) } by {
    safeguards.repaid_by(old self, self, circle[at], circle[(at + 1) % circle.size])
  }
}

// The check only speaks of the friends' limits once they've all been asked.
pub fn Evening.limits_are_enough(self) -> Bool {
  claim result == rulebook.limits_are_enough(self)

  @not_yet_asked().is_empty() and feelings.can_please_everyone(self)
}

// A favor that woke could lower a limit that had just been kept to, so this waits for them all.
pub fn Evening.can_share_out(self) -> Bool {
  claim result == rulebook.can_share_out(self)

  @limits_are_enough() and @still_remembering().is_empty()
}

// Sets every share at once.
pub fn Evening.share_out(edit self) {
  claim succeeds == old @can_share_out()
  claim if fails { identical(self, old self) } else { rulebook.is_shared_out(old self, @shares) }
  claim identical(self, Evening { ..old self, shares: @shares })

  // The player's line is exactly $65, and the check can be paid.
  claim if succeeds { @shares.of(:you) == 65_00 and @can_pay() }

  // Nobody who's away is charged, and nobody who's there is past their limit, or driven off.
  claim if succeeds {
    every friend: Friend {
      if not @is_present(friend) {
        @shares.of(friend) == 0
      } else if friend != :you {
        @shares.of(friend) <= feelings.limit(self, friend) and feelings.is_willing(self, friend)
      } else {
        true
      }
    }
  }

  if not @can_share_out() { fail Refusal.not_ready_to_share }
  @shares = sharing.shared_out(self)
}

// How much of the player's line their card wouldn't cover.
pub fn Evening.shortfall(self) -> Int { max(0, @shares.of(:you) - card_limit) }

pub fn Evening.can_pay(self) -> Bool {
  spec everyone_is_asked = every friend: Friend {
    friend == :you or not @is_present(friend) or @asked.has(friend)
  }

  claim result == (everyone_is_asked and @shares.of(:you) <= 65_00)

  @not_yet_asked().is_empty() and @shortfall() == 0
}

pub fn Evening.pay(edit self) {
  claim succeeds == old @can_pay()
  claim identical(self, Evening { ..old self, is_paid: succeeds or old @is_paid })

  if not @can_pay() { fail Refusal.not_ready_to_pay }
  @is_paid = true
}

// There's another dinner after any but the last, unless the player would dine alone.
pub fn Evening.can_go_on(self) -> Bool {
  @is_paid and not @bill.year.is_last() and reunion.guests(self).size > 1
}

// Sits this evening's guests down to next year's dinner, with the favors as they stand.
pub fn Evening.go_on(edit self) {
  claim succeeds == old @can_go_on()
  claim if fails { identical(self, old self) }
  claim identical(@memories, old @memories)
  claim if succeeds {
    identical(@past, past.left_by(old self))
      and Int(@bill.year) == Int(old @bill.year) + 1
      and @shares.of(:you) == @bill.total
      and @asked.is_empty()
      and not @is_paid
  }

  claim if succeeds {
    every friend: Friend { @is_present(friend) == reunion.guests(old self).has(friend) }
  }

  if not @can_go_on() { fail Refusal.no_next_dinner }
  year = years.next(@bill.year) else panic("nobody goes on from the last dinner")
  bill = Bill(year, reunion.guests(self))
  spec guest = reunion.guests(self)[1]
  prove guest != :you and bill.party.has(guest)
  self = Evening { shares: Shares(bill.total), bill, memories: @memories, past: past.left_by(self) }
}
