test "someone who's pressed remembers what they're owed, and otherwise what they owe" {
  var pressed = Evening(), eased = Evening()
  expect pressed.ask(:dee, 82_49) == :van
  expect eased.ask(:dee, 82_48) == :coat
}

test "a friend brings up each favor that they know once, and then runs out" {
  var evening = Evening()
  expect evening.ask(:theo, 10_00) == :haircut
  expect evening.ask(:theo, 10_00) == :couch
  expect evening.ask(:theo, 10_00) == :goldfish
  expect evening.ask(:theo, 12_00) is none
  expect evening.shares.of(:theo) == 12_00
}

test "nobody can be asked for more than the player has left to hand over" {
  var evening = Evening()
  expect evening.ask(:marcus, 645_67) fails :more_than_is_left
  _ = evening.ask(:marcus, 645_66)
  expect evening.shares.of(:you) == 0
}
