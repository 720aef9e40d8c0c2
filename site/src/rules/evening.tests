test "someone who's pressed remembers what they're owed, and otherwise what they owe" {
  var pressed = Evening(), eased = Evening()
  expect pressed.ask(:dee, 82_49) == :van
  expect eased.ask(:dee, 82_48) == :coat
}

test "a friend brings up each favor that they know once, and then runs out" {
  var evening = Evening()
  expect evening.ask(:theo, 10_00) == :haircut
  expect evening.ask(:theo, 10_00) == :couch
  expect evening.ask(:theo, 10_00) == :goldfish
  expect evening.ask(:theo, 12_00) is none
  expect evening.shares.of(:theo) == 12_00
}

test "nobody can be asked for more than the player has left to hand over" {
  var evening = Evening()
  expect evening.ask(:marcus, 645_67) fails :more_than_is_left
  _ = evening.ask(:marcus, 645_66)
  expect evening.shares.of(:you) == 0
}

test "mentioning a favor moves its price from the giver to the taker, once" {
  var evening = Evening()
  _ = evening.ask(:priya, 34_15)
  _ = evening.ask(:theo, 55_42)
  evening.mention(:couch, :giver)
  expect (evening.shares.of(:theo), evening.shares.of(:priya)) == (5_42, 84_15)
  expect evening.mention(:couch, :taker) fails :not_in_play
}

test "the part of the giver's dinner that the player was holding moves too" {
  var evening = Evening()
  _ = evening.ask(:priya, 34_15)
  _ = evening.ask(:theo, 15_00)

  // Priya would say $600, but Theo's whole dinner was only $55.42.
  evening.mention(:couch, :taker)
  expect (evening.shares.of(:theo), evening.shares.of(:priya)) == (0, 89_57)
  expect evening.shares.of(:you) == 556_09
}

test "when the player's line runs out, a mention moves what there is and spares everyone else" {
  var evening = Evening()
  _ = evening.ask(:priya, 34_15)
  _ = evening.ask(:theo, 15_00)
  _ = evening.ask(:gus, 586_51)
  evening.mention(:couch, :giver)
  expect evening.shares.lines == [0, 0, 0, 59_15, 0, 0, 586_51, 0, 0]
}

test "a favor can't be mentioned until it has come up and both of its people know" {
  var evening = Evening()
  expect evening.mention(:coat, :giver) fails :not_in_play
  expect evening.tell(:coat) fails :not_a_secret
  _ = evening.ask(:dee, 50_00)
  expect evening.mention(:coat, :giver) fails :not_in_play
  evening.tell(:coat)
  evening.mention(:coat, :giver)
  expect evening.is_spent(:coat)
}

test "a circle cancels once its secret is out, and its favors can't be used again" {
  var evening = Evening()
  for friend in [Friend.marcus, Friend.dee, Friend.june] { _ = evening.ask(friend, 50_00) }

  circle: List<Favor> = [:van, :coat, :thesis]
  expect evening.circles() == [circle]
  expect evening.cancel(circle) fails :not_in_play
  evening.tell(:coat)
  evening.cancel(circle)
  expect evening.circles().is_empty()
  expect evening.cancel(circle) fails :not_in_play
  expect evening.mention(:van, :giver) fails :not_in_play
}

test "a circle stands if one person in it refuses" {
  var evening = Evening()
  _ = evening.ask(:felix, 50_00)
  _ = evening.ask(:felix, 100_00)
  _ = evening.ask(:felix, 100_00)
  _ = evening.ask(:felix, 100_00)
  expect evening.cancel([:bail, :ticket]) fails :not_accepted
}
