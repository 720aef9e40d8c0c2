import ./drift
import ./friends { others }
import ./games
import ./moves { Move }
import ./outcomes
import ./reunion

fn year_after(played: List<Move>, then: List<Move> = []) -> Evening {
  moves.replay(played + [Move.go_on] + then)
}

test "the guests sit down to a new check, with the favors as they stood" {
  (first, second) = (moves.replay(games.all_nine()), year_after(games.all_nine()))
  expect second.bill.year == :second and second.bill.party == Friend.all
  expect second.shares.of(:you) == 652_75 and second.not_yet_asked() == others
  expect second.memories == first.memories and second.open_favors().size == 9
  expect reunion.threads(first).any(thread => thread.cause == :treat)
  expect reunion.threads(second).all(thread => thread.cause != :treat)
  expect moves.after(second, :mention(:van, :giver)) is none
  expect moves.after(second, :cancel([:van, :coat, :thesis])) is none
}

test "there's no next dinner before paying, or for a player who'd dine alone" {
  unpaid = games.all_nine().filter(move => move != :pay)
  expect moves.after(moves.replay(unpaid), :go_on) is none
  alone =
    moves.replay(others.map(friend => Move.ask(friend, Evening().bill.tab(friend))) + [Move.pay])
  expect alone.is_paid and moves.after(alone, :go_on) is none
}

test "a favor that was spent in an earlier year moves nobody's share" {
  first: List<Move> = [
    :ask(:priya, 0),
    :mention(:couch, :giver),
    :ask(:gus, 0),
    :ask(:noor, 0),
    :cancel([:cat, :piano]),
  ]
  second =
    year_after(first + games.round([0, 0, 0, 0, 0, 0, 0, 0]) + [Move.ask(:marcus, 596_68), :pay])
  for friend in [Friend.priya, :theo, :gus, :noor] {
    expect second.is_present(friend)
    expect feelings.opening_share(second, friend) == second.bill.tab(friend)
    expect feelings.adjustments(second, friend).all(line => line.reason == :nagging)
  }
}

test "an absent friend can't be asked, and their favors nag and tie but can't be spent or told" {
  var second = year_after(games.without_priya_and_theo(), [:ask(:noor, 40_00), :ask(:noor, 40_00)])
  expect second.company() == [:dee, :marcus, :june, :gus, :noor, :felix]
  expect second.ask(:theo, 0) fails :someone_is_away
  expect second.mention(each(Favor.haircut, Favor.couch, Favor.bail), :taker) fails :someone_is_away
  expect second.is_secret(:rent)
  expect second.tell(:rent) fails :someone_is_away
  expect second.tell(:goldfish) succeeds
  expect feelings.fair_share(second, :dee) == 40_48
  expect reunion.threads(second).any(thread => thread.cause == :favor(:haircut))
}

test "a circle isn't canceled while one of its people is away" {
  var second = year_after(games.without_priya_and_theo(), [:ask(:dee, 0)])
  expect second.cancel([:couch, :haircut, :cake]) fails :someone_is_away
}

test "whoever a bill drove off stays away for the same reason, and passes nothing on" {
  second = year_after(games.without_priya_and_theo(), [:ask(:felix, 0)])
  expect second.past.driven_off.keys() == [:priya, :theo]
  expect (outcomes.outcome(second, :priya), outcomes.outcome(second, :theo)) == (:fed_up, :broke)

  // Dee's only chain is by way of Felix, Priya and Theo.
  expect reunion.guests(second) == [:you, :felix]
  expect outcomes.outcome(second, :dee) == :cut_off(:theo)
  expect drift.adrift(second) == [:dee, :marcus, :june, :gus, :noor]
}

test "the invitation reaches any other absent friend, and travels through them" {
  dinner: List<Move> = [
    :cancel([:cat, :piano]),
    :ask(:noor, 18_00),
    :ask(:gus, 80_00),
    :ask(:gus, 88_00),
    :pay,
  ]
  second = year_after(games.only_gus_and_noor(), dinner)
  expect second.company() == [:gus, :noor]
  expect reunion.guests(second) == [:you, :noor, :felix, :gus, :marcus, :dee, :june]
  third = moves.after(second, :go_on) else panic("they should have gone on")
  expect third.bill.year == :third
    and third.company() == [:dee, :marcus, :june, :gus, :noor, :felix]
  expect (feelings.fair_share(third, :noor), feelings.fair_share(third, :dee)) == (58_02, 40_48)
}

test "what was paid above a fair share comes off it next year, and a treat adds $20" {
  second = year_after(games.all_nine())
  expect others.map(friend => feelings.fair_share(second, friend))
    == [70_96, 138_52, 31_39, 75_42, 60_02, 59_54, 26_04, 61_16]
  expect (second.past.carried_by(:dee), second.past.carried_by(:theo)) == (-9_52, 20_00)
  expect feelings.limit(second, :theo) == 40_00
}

test "nobody is grateful for a treat on a bill that drove anyone off" {
  expect year_after(games.without_priya_and_theo()).past.carried.is_empty()
}

test "only the dinner just before counts" {
  // June paid $4.99 over, and now pays just what she thinks is fair.
  expect year_after(games.all_nine()).past.carried_by(:june) == -4_99
  dinner: List<Move> = [:ask(:june, 60_02), :ask(:marcus, 530_00), :pay, :go_on]
  third = year_after(games.all_nine(), games.round([0; 8]) + dinner)
  expect third.bill.year == :third and third.is_present(:june)
  expect third.past.carried_by(:june) == 0
}
