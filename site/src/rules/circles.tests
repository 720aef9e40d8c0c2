test "the favors make ten circles, and four of them would be accepted" {
  found = find(Favor.all)
  expect found.size == 10 and found.all(circle => is_circle(circle))
  expect found.filter(circle => is_accepted(circle)) == [
    [:cat, :piano],
    [:van, :coat, :thesis],
    [:couch, :haircut, :cake],
    [:couch, :rent, :hospital, :bail],
  ]
}

test "Priya won't give up $500 of bail to be let off a $35 ticket" {
  refusing = stakes([:bail, :ticket]).filter(stake => not stake.is_accepted())
  expect refusing.map(stake => stake.friend()) == [:priya]
}

test "a chain, a backward circle and a circle that goes round twice aren't circles" {
  expect not is_circle([]) and not is_circle([:van]) and not is_circle([:van, :coat])
  expect not is_circle([:thesis, :coat, :van])
  expect not is_circle([:cat, :piano, :cat, :piano])
}

test "leaving favors out leaves out just the circles that they're in" (left_out: List<Favor>) {
  kept = Favor.all.filter(favor => not left_out.has(favor))
  expect find(kept) == find(Favor.all).filter(circle => circle.all(favor => kept.has(favor)))
}
