// Which favor a friend brings up when they're asked for a share.
part of evening

// The favors that a friend could still bring up tonight.
pub fn Evening.asleep_in(self, friend: Friend) -> List<Favor> {
  claim every favor: Favor {
    result.has(favor) == rulebook.is_left_to_wake(self, friend, favor)
  }

  claim result.is_empty() == rulebook.has_none_left(self, friend)

  Favor.all.filter(
    favor => favor.is_remembered_by(friend)
      and favor.can_wake_in(@bill.year)
      and not @memories.has(favor)
  )
}

// The friends at the table who have a favor left to wake, in the order that they sit.
pub fn Evening.still_remembering(self) -> List<Friend> {
  claim every friend: Friend {
    result.has(friend)
      == (friend != :you and @is_present(friend) and not rulebook.has_none_left(self, friend))
  }

  @company().filter(friend => not @asleep_in(friend).is_empty())
}

// Someone who's asked for more than they had thinks of what they're owed, and anyone else thinks of
// what they owe.
pub fn Evening.side_in_mind(self, friend: Friend, cents: Int) -> Side {
  if cents > @bill.tab(friend) { :giver } else { :taker }
}

// With no favor left on that side, they bring up whatever they remember.
fn Evening.comes_to_mind(self, friend: Friend, cents: Int) -> Favor? {
  asleep = @asleep_in(friend)
  side = @side_in_mind(friend, cents)
  asleep.first_where(favor => favor.person(side) == friend) else try asleep.first()
}

// The favor whose flashback the player sees, on asking a friend for `cents`.
pub fn Evening.brings_up(self, friend: Friend, cents: Int) -> Favor? {
  // Every friend gets their say, whatever has come up before their turn.
  spec has_news = not rulebook.has_none_left(self, friend)
  claim (result is not none) == (has_news or not @asked.has(friend))

  // They know of it, and they only repeat a favor if they have no other.
  claim if result is some(favor) {
    favor.is_remembered_by(friend) and @memories.has(favor) == not has_news
  }

  // They only retell a spent favor if all that they could retell are spent.
  claim if result is some(favor) and @is_spent(favor) {
    every other: Favor { not other.is_remembered_by(friend) or @fate(other) != :open }
  }

  if @comes_to_mind(friend, cents) is some(favor) { return favor }
  if @asked.has(friend) { return none }
  known = Favor.all.filter(favor => favor.is_remembered_by(friend) and @memories.has(favor))
  known.first_where(favor => not @is_spent(favor)) else try known.first()
}
