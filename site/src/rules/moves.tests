import ./answers
import ./drift
import ./favors { kept_from }
import ./forecast { Change }
import ./friends { others }
import ./games { everything_out, round, settled }
import ./outcomes
import ./reunion

// Asks the eight friends, in the order that they sit, for whole dollars, and then pays.
fn ask_and_pay(dollars: [Size]) -> List<Move> { round(dollars) + [Move.pay] }

test "canceling the two heavy circles can bring all nine back" {
  evening = replay(settled() + ask_and_pay([100, 166, 47, 15, 85, 85, 55, 75]))
  expect evening.memories.size == 16
  expect evening.is_paid and evening.shares.of(:you) == 17_66
  expect reunion.guests(evening).size == 9
}

test "canceling one circle and mentioning the couch can bring all nine back" {
  moves: List<Move> = [:cancel([:van, :coat, :thesis]), :mention(:couch, :taker)]
  evening = replay(everything_out() + moves + ask_and_pay([100, 166, 42, 15, 85, 85, 35, 65]))
  expect evening.is_paid and reunion.guests(evening).size == 9
}

test "canceling every circle leaves Noor content, and with no reason to come" {
  moves = settled() + [Move.cancel([:cat, :piano])]
  evening = replay(moves + ask_and_pay([100, 166, 47, 15, 85, 85, 55, 75]))
  expect outcomes.outcome(evening, :noor) == :drifted
  expect reunion.guests(evening).size == 8
}

test "having everyone pay for what they had leaves the player dining alone" {
  evening = replay(others.map(friend => Move.ask(friend, Evening().bill.tab(friend))) + [Move.pay])
  expect evening.is_paid and reunion.guests(evening) == [:you]
}

test "the check can't be paid until everyone is asked and the card covers the rest" {
  expect not replay([:ask(:dee, 645_66), :pay]).is_paid
  expect not replay(ask_and_pay([100, 166, 47, 15, 85, 85, 55, 27])).is_paid
  expect replay(ask_and_pay([100, 166, 47, 15, 85, 85, 55, 28])).is_paid
}

test "once the check is paid, nothing more can be done that evening" {
  moves = everything_out() + ask_and_pay([100, 166, 47, 15, 85, 85, 55, 75])
  (unpaid, paid) = (replay(moves[..moves.size - 1]), replay(moves))
  for move in [Move.ask(:dee, 99_00), :mention(:van, :giver), :cancel([:cat, :piano]), :pay] {
    expect after(unpaid, move) is not none and after(paid, move) is none
  }
}

test "the check can't be shared out until everyone is asked, though their limits would do" {
  // In the second of these no favor is left to wake either.
  evening = replay(
    each(
      games.only_gus_and_noor() + [Move.go_on, :ask(:gus, 0)],
      games.all_nine() + [Move.go_on, :ask(:gus, 0), :ask(:gus, 0), :mention(:tuxedo, :taker)],
    )
  )
  expect feelings.can_please_everyone(evening) and after(evening, :share_out) is none
}

test "a check that's been paid can't be shared out" {
  paid = replay(games.all_nine())
  expect feelings.can_please_everyone(paid) and after(paid, :share_out) is none
}

test "sharing it out waits for the favors of the friends at the table, and for nobody else's" {
  seated = games.only_gus_and_noor() + [Move.go_on, :ask(:gus, 0), :ask(:noor, 0)]
  expect replay(seated).limits_are_enough() and after(replay(seated), :share_out) is none

  before = replay(seated + games.four_rounds())
  shared = after(before, :share_out) else panic("Gus and Noor have run out")
  expect before.asleep_in(:felix).has(:airport) and shared.memories == before.memories
  expect shared.shares.of(:you) == 65_00 and not shared.is_paid
}

// Moves that are drawn blindly would nearly all be refused, so these pick among what's on the
// table.
type Step = ask(Friend, u16) | tell(u8) | mention(u8, Side) | cancel(u8) | share_out

type Opening = new | all_out | nine_again | seven | three | last_year

fn opening(kind: Opening) -> Evening {
  replay(match kind {
    :new => []
    :all_out => everything_out(dollars: 0)
    :nine_again => games.all_nine() + [Move.go_on]
    :seven => games.without_priya_and_theo() + [Move.go_on] + everything_out(dollars: 0)
    :three => games.only_gus_and_noor() + [Move.go_on]
    :last_year => games.all_nine_twice() + [Move.go_on] + everything_out(dollars: 0)
  })
}

fn as_move(evening: Evening, step: Step) -> Move? {
  awake = evening.memories.keys()
  circles = evening.circles()
  match step {
    :ask(friend, cents) => :ask(friend, cents % 120_00)
    :tell(pick) => :tell(try awake.get(pick % max(1, awake.size)))
    :mention(pick, side) => :mention(try awake.get(pick % max(1, awake.size)), side)
    :cancel(pick) => :cancel(try circles.get(pick % max(1, circles.size)))
    :share_out => :share_out
  }
}

test "in any game, circles leave nobody worse off, and what the page predicts is what happens" (
  start: Opening,
  steps: List<Step>,
) {
  var evening = opening(start)
  for step in steps {
    move = as_move(evening, step) else continue
    evening = after(evening, move) else continue
  }

  canceled = Favor.all.filter(favor => evening.fate(favor) == :canceled)
  for friend in Friend.all {
    lost = canceled.filter(favor => favor.giver == friend).sum(favor => favor.to_giver)
    expect canceled.filter(favor => favor.taker == friend).sum(favor => favor.to_taker) >= lost
  }

  for circle in evening.circles() {
    expect (answers.prospect(evening, circle) == :agreed)
      == (after(evening, :cancel(circle)) is not none)
  }

  guests = reunion.guests(evening)
  for friend in others {
    expect guests.has(friend) == (outcomes.outcome(evening, friend) is :comes(_))
  }
}

// Who is adrift, worked out by spreading from the player nine times over, without any `Thread`.
// Nothing spreads to someone who's gone for good, and they aren't adrift.
fn plainly_adrift(evening: Evening) -> List<Friend> {
  treated = others.filter(friend => feelings.mood(evening, friend) == :treated)
  gone = evening.past.driven_off.keys()
  var joined = Set.of(treated + [Friend.you])
  for _ in 0..9 {
    for favor in Favor.all {
      if gone.has(favor.giver) or gone.has(favor.taker) { continue }
      if evening.is_in_play(favor) and (joined.has(favor.giver) or joined.has(favor.taker)) {
        joined.add(favor.giver)
        joined.add(favor.taker)
      }
    }
  }

  others.filter(friend => not joined.has(friend) and not gone.has(friend))
}

// Acts out a forecast on what the player can see, and expects to arrive where the move did.
fn expect_comes_true(changes: [Change], before: Evening, now: Evening) {
  var lines = copy before.shares.lines, adrift = plainly_adrift(before)
  var willing = others.filter(friend => feelings.mood(before, friend).would_return)
  for change in changes {
    match change {
      :pays(friend, extra) => lines[Int(friend)] += extra
      :adrift(friends) => adrift.extend(friends)
      :joined(friends) => adrift.retain(friend => not friends.has(friend))
      :won_back(friend) => willing.push(friend)
      :fed_up(friend) | :broke(friend) => {
        expect (change is :broke(_)) == (now.shares.of(friend) > friend.purse(now.bill.year))
        willing.retain(other => other != friend)
      }
      :beyond_pleasing(friend) => {
        expect feelings.mood_at(before, friend, 0).would_return
        expect not feelings.mood_at(now, friend, 0).would_return

        // Someone who hasn't been asked yet has no share to be upset by.
        if now.asked.has(friend) { willing.retain(other => other != friend) }
      }
    }
  }

  expect lines == now.shares.lines
  expect adrift.sorted_by(friend => Int(friend)) == plainly_adrift(now)
  expect willing.sorted_by(friend => Int(friend))
    == others.filter(friend => feelings.mood(now, friend).would_return)
}

test "in any game, every forecast comes true" (start: Opening, steps: List<Step>) {
  var evening = opening(start)
  for step in steps {
    move = as_move(evening, step) else continue
    now = after(evening, move) else copy evening
    expect_comes_true(forecast.changes(evening, move), evening, now)
    expect drift.adrift(now) == plainly_adrift(now)
    evening = now
  }
}
