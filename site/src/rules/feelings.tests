test "a favor that's left to lie takes a tenth of its worth off the giver's fair share" {
  var evening = Evening()
  _ = evening.ask(:marcus, 100_00)
  expect fair_share(evening, :dee) == 82_48 - 40_00
  expect fair_share(evening, :marcus) == 141_76
}

test "a secret doesn't nag until it's told" {
  var evening = Evening()
  _ = evening.ask(:dee, 50_00)
  expect fair_share(evening, :june) == 67_01
  evening.tell(:coat)
  expect fair_share(evening, :june) == 67_01 - 12_00
}

test "a mentioned favor counts for what each of the two thinks it's worth" {
  var evening = Evening()
  _ = evening.ask(:felix, 50_00)
  _ = evening.ask(:felix, 50_00)
  _ = evening.ask(:priya, 30_00)
  evening.mention(:airport, :giver)
  evening.mention(:couch, :taker)

  // Felix paid $40 for a ride that he thinks was worth $25.
  expect fair_share(evening, :felix) == 94_08 + 25_00

  // Priya paid for all of Theo's dinner, and is still owed the bail.
  expect fair_share(evening, :priya) == 34_15 + 55_42 - 50_00
  expect fair_share(evening, :theo) == 55_42 - 50_00
}

test "a canceled circle stops its nagging and adds $10 of relief" {
  var evening = Evening()
  _ = evening.ask(:noor, 10_00)
  _ = evening.ask(:gus, 10_00)
  evening.cancel([:cat, :piano])
  expect (fair_share(evening, :noor), fair_share(evening, :gus)) == (48_02, 93_77)
}

test "each mood ends at the exact cent" {
  evening = Evening()
  amounts = [62_48, 62_49, 82_48, 82_49, 92_48, 92_49, 120_00, 120_01]
  expect amounts.map(cents => mood_at(evening, :dee, cents))
    == [:treated, :content, :content, :grumbling, :grumbling, :fed_up, :fed_up, :broke]
}
