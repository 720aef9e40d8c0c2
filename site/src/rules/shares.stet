// Who pays how much of the bill.
import ./friends { Friend, friend_count }

// Money only ever moves from one line to another, and other files can't write the lines.
pub type Shares { pub readonly total: Size, pub readonly lines: List<Int> }
  claim @lines.size == friend_count
  claim @lines.sum() == @total
  claim every method { @total == old @total }
  claim every line in @lines { line >= 0 }

// The waiter hands the check to the player, so it all begins on that line.
pub fn Shares.new(total: Size) -> Shares {
  claim result.total == total
  claim every friend: Friend {
    result.of(friend) == if friend == :you { total } else { 0 }
  }

  var lines = List.filled(friend_count, 0)
  lines[Int(Friend.you)] = total
  Shares { total, lines }
}

// The lines are in seat order, beginning with the player's. No check is over $2,000.
pub fn Shares.from_lines(take lines: List<Int>) -> Shares {
  require lines.size == friend_count and lines.all(line => 0 <= line <= 2000_00)
  claim result.lines == lines

  Shares { total: lines.sum(), lines }
}

pub fn Shares.of(self, friend: Friend) -> Int { @lines[Int(friend)] }

// Has `to` take over part of what `from` is paying.
pub fn Shares.shift(edit self, from: Friend, to: Friend, cents: Size) {
  require cents <= @of(from)

  spec moved = if from == to { 0 } else { cents }
  claim @of(from) == old @of(from) - moved and @of(to) == old @of(to) + moved
  claim every other: Friend { other == from or other == to or @of(other) == old @of(other) }

  @lines[Int(from)] -= cents
  @lines[Int(to)] += cents
}

// The most that a friend can be asked for, which would leave the player paying nothing.
pub fn Shares.most_to_ask(self, friend: Friend) -> Int {
  // It's all of the bill that the other seven aren't paying.
  claim if friend != :you {
    result
      == @total
        - Friend.all.sum(other => if other == friend or other == :you { 0 } else { @of(other) })
  }

  @of(friend) + @of(:you)
}

// Sets a friend's share. The difference goes on or comes off the player's line.
pub fn Shares.set(edit self, friend: Friend, cents: Size) {
  require friend != :you and cents <= @most_to_ask(friend)
  claim @of(friend) == cents
  claim every other: Friend {
    other == friend or other == :you or @of(other) == old @of(other)
  }

  before = @of(friend)
  if cents > before {
    @shift(:you, friend, cents - before)
  } else {
    @shift(friend, :you, before - cents)
  }
}

// Nine adding up to the bill is what the person at the table would check.
pub proof fn everyone_together_pays_the_bill(shares: Shares) {
  claim Friend.all.sum(friend => shares.of(friend)) == shares.total
  claim every friend: Friend { shares.of(friend) >= 0 }
}

test "the player's line takes up the difference" {
  var shares = Shares(645_66)
  shares.set(:marcus, 141_76)
  expect (shares.of(:marcus), shares.of(:you)) == (141_76, 503_90)
  shares.set(:marcus, 100_00)
  expect (shares.of(:marcus), shares.of(:you)) == (100_00, 545_66)
}
