fn stances(pairs: [(Int, Int)]) -> List<Stance> {
  pairs.map(((fair, limit)) => Stance { fair, limit })
}

test "everyone is the same amount over or under what's fair" {
  table_of_three = stances([(50, 90), (30, 90), (20, 90)])
  expect divide(100, table_of_three) == [50, 30, 20]
  expect divide(130, table_of_three) == [60, 40, 30]
  expect divide(70, table_of_three) == [40, 20, 10]
}

test "the others make up for someone who's at their limit, or at nothing" {
  expect divide(100, stances([(50, 10), (30, 90), (20, 90)])) == [10, 50, 40]
  expect divide(20, stances([(50, 90), (30, 90), (5, 90)])) == [20, 0, 0]
  expect divide(60, stances([(-5, 5), (50, 60)])) == [3, 57]
}

test "odd cents go in seat order, past anyone whom a cent more wouldn't move" {
  expect divide(32, stances([(10, 90), (10, 90), (10, 90)])) == [11, 11, 10]
  expect divide(31, stances([(10, 10), (-5, 90), (10, 90), (10, 90)])) == [10, 0, 11, 10]

  // The first is at nothing, but only just.
  expect divide(11, stances([(0, 90), (10, 90)])) == [1, 10]
}

test "the shares can come to nothing, or to every limit to the cent" {
  pair = stances([(50, 15), (-5, 5)])
  expect divide(0, pair) == [0, 0] and divide(20, pair) == [15, 5]
}
