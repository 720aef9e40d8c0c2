test "someone who's pressed remembers what they're owed, and otherwise what they owe" {
  var pressed = Evening(), eased = Evening()
  expect pressed.ask(:dee, 82_49) == :van
  expect eased.ask(:dee, 82_48) == :coat
}

test "a friend brings up each favor that they know once, and then runs out" {
  var evening = Evening()
  expect evening.ask(:theo, 10_00) == :haircut
  expect evening.ask(:theo, 10_00) == :couch
  expect evening.ask(:theo, 10_00) == :goldfish
  expect evening.ask(:theo, 12_00) is none
  expect evening.shares.of(:theo) == 12_00
}

test "a favor that was spent tonight is only retold once the others are spent too" {
  var evening = Evening()
  for friend in [Friend.marcus, Friend.priya, Friend.theo, Friend.felix] {
    for _ in 0..6 { _ = evening.ask(friend, 0) }
  }

  evening.tell(:coat)
  for favor in [Favor.van, Favor.coat, Favor.haircut, Favor.cake] {
    expect evening.brings_up(:dee, 0) == favor
    evening.mention(favor, :giver)
  }

  expect evening.brings_up(:dee, 0) == :van
}

test "nobody can be asked for more than the player has left to hand over" {
  var evening = Evening()
  expect evening.ask(:marcus, 645_67) fails :more_than_is_left
  _ = evening.ask(:marcus, 645_66)
  expect evening.shares.of(:you) == 0
}

test "mentioning a favor moves its price from the giver to the taker, once" {
  var evening = Evening()
  _ = evening.ask(:priya, 34_15)
  _ = evening.ask(:theo, 55_42)
  evening.mention(:couch, :giver)
  expect (evening.shares.of(:theo), evening.shares.of(:priya)) == (5_42, 84_15)
  expect evening.mention(:couch, :taker) fails :not_in_play
}

test "a mention takes from the player's line what the giver isn't down for" {
  var evening = Evening()
  _ = evening.ask(:priya, 34_15)
  _ = evening.ask(:theo, 15_00)

  // Priya would say $600, but Theo's whole dinner was only $55.42.
  evening.mention(:couch, :taker)
  expect (evening.shares.of(:theo), evening.shares.of(:priya)) == (0, 89_57)
  expect evening.shares.of(:you) == 556_09
}

test "a mention may use up the giver's share and the player's line, but nobody else's" {
  var evening = Evening()
  _ = evening.ask(:priya, 34_15)
  _ = evening.ask(:theo, 15_00)
  _ = evening.ask(:gus, 561_52)
  expect evening.mention(:couch, :giver) fails :too_little_to_take_over
  _ = evening.ask(:gus, 561_51)
  evening.mention(:couch, :giver)
  expect evening.shares.lines == [0, 0, 0, 84_15, 0, 0, 561_51, 0, 0]
}

test "the line of a player who gave the favor counts once" {
  var evening = Evening()
  _ = evening.ask(:felix, 50_00)
  _ = evening.ask(:felix, 50_00)
  _ = evening.ask(:gus, 570_66)
  expect evening.mention(:airport, :giver) fails :too_little_to_take_over
  evening.mention(:airport, :taker)
  expect evening.shares.lines == [0, 0, 0, 0, 0, 0, 570_66, 0, 75_00]
}

test "a player who owes the favor can only take over the giver's own share" {
  var evening = Evening()
  for _ in 0..3 { _ = evening.ask(:theo, 0) }

  evening.tell(:goldfish)
  _ = evening.ask(:june, 15_00)
  _ = evening.ask(:gus, 625_66)
  expect evening.mention(:goldfish, :giver) fails :too_little_to_take_over
  _ = evening.ask(:june, 20_00)
  expect evening.mention(:goldfish, :taker) fails :too_little_to_take_over
  evening.mention(:goldfish, :giver)
  expect evening.shares.lines == [20_00, 0, 0, 0, 0, 0, 625_66, 0, 0]
}

test "a favor can't be mentioned until it has come up and both of its people know" {
  var evening = Evening()
  expect evening.mention(:coat, :giver) fails :not_in_play
  expect evening.tell(:coat) fails :not_a_secret
  _ = evening.ask(:dee, 50_00)
  expect evening.mention(:coat, :giver) fails :not_in_play
  evening.tell(:coat)
  evening.mention(:coat, :giver)
  expect evening.is_spent(:coat)
}

test "a circle cancels once its secret is out, and its favors can't be used again" {
  var evening = Evening()
  for friend in [Friend.marcus, Friend.dee, Friend.june] { _ = evening.ask(friend, 50_00) }

  circle: List<Favor> = [:van, :coat, :thesis]
  expect evening.circles() == [circle]
  expect evening.cancel(circle) fails :not_in_play
  evening.tell(:coat)
  evening.cancel(circle)
  expect evening.circles().is_empty()
  expect evening.cancel(circle) fails :not_in_play
  expect evening.mention(:van, :giver) fails :not_in_play
}

test "a circle stands if one person in it refuses" {
  var evening = Evening()
  _ = evening.ask(:felix, 50_00)
  _ = evening.ask(:felix, 100_00)
  _ = evening.ask(:felix, 100_00)
  _ = evening.ask(:felix, 100_00)
  expect evening.cancel([:bail, :ticket]) fails :not_accepted
}
