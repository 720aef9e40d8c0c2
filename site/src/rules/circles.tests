test "the first dinner's favors make ten circles, and four of them would be accepted" {
  found = find(Favor.all.filter(favor => favor.can_wake_in(:first)))
  expect found.size == 10 and found.all(circle => is_circle(circle))
  expect found.filter(circle => is_accepted(circle)) == [
    [:cat, :piano],
    [:van, :coat, :thesis],
    [:couch, :haircut, :cake],
    [:couch, :rent, :hospital, :bail],
  ]
}

test "the amplifier just makes up for the guitar, for Felix and for Gus" {
  expect find([:guitar, :amplifier]) == [[:guitar, :amplifier]]
    and is_accepted([:guitar, :amplifier])
}

test "Priya won't give up $500 of bail to be let off a $35 ticket" {
  refusing = stakes([:bail, :ticket]).filter(stake => not stake.is_accepted())
  expect refusing.map(stake => stake.friend()) == [:priya]
}

test "a chain, a backward circle and a circle that goes round twice aren't circles" {
  expect not is_circle([]) and not is_circle([:van]) and not is_circle([:van, :coat])
  expect not is_circle([:thesis, :coat, :van])
  expect not is_circle([:cat, :piano, :cat, :piano])
}

test "leaving favors out leaves out just the circles that they're in" (left_out: List<Favor>) {
  kept = Favor.all.filter(favor => not left_out.has(favor))
  expect find(kept) == find(Favor.all).filter(circle => circle.all(favor => kept.has(favor)))
}

// Whether the favors, in any order, make one ring. This shares no code with `find`.
fn make_one_ring(favors: [Favor]) -> Bool {
  first = favors.first() else return false
  if Set.of(favors.map(favor => favor.taker)).size < favors.size { return false }
  var creditor = first.giver, steps = 1
  while creditor != first.taker and steps <= favors.size {
    next = favors.first_where(favor => favor.taker == creditor) else return false
    creditor = next.giver
    steps += 1
  }

  steps == favors.size
}

test "the circles that are found are just those that trying every set of favors gives" {
  // A set in which someone owes twice is never a ring, and nor is any larger one.
  var sets: List<List<Favor>> = [[]]
  for favor in Favor.all {
    has_room = sets.filter(chosen => chosen.all(other => other.taker != favor.taker))
    sets.append(has_room.map(chosen => chosen + [favor]))
  }

  rings = sets.filter(chosen => make_one_ring(chosen))
  found = find(Favor.all).map(circle => circle.sorted_by(favor => Int(favor)))
  expect found.size == rings.size and rings.all(ring => found.has(ring))
}
