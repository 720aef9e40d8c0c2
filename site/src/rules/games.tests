// Lists of moves that several tests begin with.
import random
import ./evening { Evening }
import ./favors { Favor, Side }
import ./feelings
import ./friends { others }
import ./moves { Move }

// Asks the eight friends, in the order that they sit, for whole dollars.
pub fn round(dollars: [Size]) -> List<Move> {
  List.filled_by(others.size, at => Move.ask(others[at], dollars[at] * 100))
}

// This wakes every favor that those at the table have left, which at the first dinner is sixteen.
pub fn four_rounds(dollars: Size = 10) -> List<Move> {
  [0, 1, 2, 3].flat_map(_ => round([dollars; 8]))
}

// Every favor has come up, and the three secrets are told.
pub fn everything_out(dollars: Size = 10) -> List<Move> {
  four_rounds(dollars: dollars) + [Move.tell(:coat), :tell(:rent), :tell(:goldfish)]
}

// Everything is out, the two heavy circles are canceled, and each friend is down for $10.
pub fn settled() -> List<Move> {
  everything_out()
    + [Move.cancel([:van, :coat, :thesis]), :cancel([:couch, :rent, :hospital, :bail])]
}

// The limits are enough, and everyone is down for $10, but the envelope hasn't come up.
pub fn envelope_asleep() -> List<Move> {
  round([10; 8]) + round([10; 8]) + [
    Move.tell(:coat), :tell(:goldfish),
    :cancel([:van, :coat, :thesis]), :cancel([:couch, :haircut, :cake]), :cancel([:cat, :piano]),
  ]
}

// Each of these is a first dinner, up to paying, that's named for who comes the year after.
pub fn all_nine() -> List<Move> {
  settled() + round([100, 155, 40, 15, 80, 72, 44, 75]) + [Move.pay]
}

// Priya is fed up, and Theo can't afford it.
pub fn without_priya_and_theo() -> List<Move> { round([0; 8]) + [Move.ask(:theo, 596_68), :pay] }

pub fn only_gus_and_noor() -> List<Move> {
  round([45, 130, 0, 0, 60, 60, 0, 75]) + [Move.ask(:theo, 210_66), :pay]
}

// At the second dinner, Gus and Noor are down for nothing, and have no favor left to wake.
pub fn gus_and_noor_run_out() -> List<Move> {
  only_gus_and_noor() + [Move.go_on] + four_rounds(dollars: 0)
}

// Gus and Noor come to the second dinner, and Noor and Felix to the third.
pub fn then_noor_and_felix() -> List<Move> {
  only_gus_and_noor()
    + [Move.go_on, :cancel([:cat, :piano]), :ask(:noor, 18_00), :ask(:gus, 88_00), :pay]
}

// All nine come to the second dinner and to the third, and the tuxedo is mentioned.
pub fn all_nine_twice() -> List<Move> {
  second =
    round([0; 8]) + [Move.mention(:tuxedo, :taker)] + round([75, 218, 38, 40, 66, 44, 36, 71])
  all_nine() + [Move.go_on] + second + [Move.pay]
}

// A game that's played at random, and has none of the moves that were refused.
type Drawn { rng: random.Rng, evening: Evening = Evening(), played: List<Move> = [] }

fn Drawn.make(edit self, move: Move) {
  @evening = moves.after(@evening, move) else return
  @played.push(move)
}

// Most moves are asks, and a share is often right at the edge of a mood.
fn Drawn.step(edit self) {
  friend = @rng.choice(@evening.company()) else panic("the player never dines alone")
  favor = Favor.all[@rng.below(Favor.all.size)]
  @make(match @rng.below(12) {
    0 => :mention(favor, Side.all[@rng.below(2)])
    1 => :tell([Favor.coat, :rent, :goldfish][@rng.below(3)])
    2 | 3 => :cancel(@rng.choice(@evening.circles()) else return)
    4 | 5 => :ask(friend, max(0, feelings.limit(@evening, friend)))
    6 | 7 => :ask(friend, 0)
    else => :ask(friend, @rng.below(100_00))
  })
}

// The check is shared out if it can be, and otherwise one friend pays what the player's card can't.
fn Drawn.go_on(edit self) {
  for friend in @evening.not_yet_asked() { @make(:ask(friend, 0)) }

  @make(:share_out)
  scapegoat = @rng.choice(@evening.company()) else panic("the player never dines alone")
  @make(:ask(scapegoat, @evening.shares.of(scapegoat) + @evening.shortfall()))
  @make(:pay)
  @make(:go_on)
}

// A random game that stops during any of the three dinners, on an evening that `is_wanted`.
pub fn drawn(seed: u32, is_wanted: fn(Evening) -> Bool) -> List<Move> {
  for attempt in 0..10_000 {
    var game = Drawn { rng: random.stream(seed, attempt) }
    for dinner in 0..=game.rng.below(3) {
      if dinner > 0 { game.go_on() }
      for _ in 0..game.rng.below([4, 20, 100][game.rng.below(3)]) { game.step() }
    }

    if not game.evening.is_paid and is_wanted(game.evening) { return game.played }
  }

  panic("no such game was found")
}
