// Lists of moves that several tests begin with.
import ./friends { others }
import ./moves { Move }

// Asks the eight friends, in the order that they sit, for whole dollars.
pub fn round(dollars: [Size]) -> List<Move> {
  List.filled_by(others.size, at => Move.ask(others[at], dollars[at] * 100))
}

// This wakes all sixteen of the first dinner's favors.
pub fn four_rounds() -> List<Move> { [0, 1, 2, 3].flat_map(_ => round([10; 8])) }

pub const two_circles: List<Move> = [
  :cancel([:van, :coat, :thesis]),
  :cancel([:couch, :rent, :hospital, :bail]),
]

// The limits are enough, and everyone is down for $10, but the envelope hasn't come up.
pub fn envelope_asleep() -> List<Move> {
  round([10; 8]) + round([10; 8]) + [
    Move.tell(:coat), :tell(:goldfish),
    :cancel([:van, :coat, :thesis]), :cancel([:couch, :haircut, :cake]), :cancel([:cat, :piano]),
  ]
}

// Each of these is a first dinner, up to paying, that's named for who comes the year after.
pub fn all_nine() -> List<Move> {
  secrets: List<Move> = [:tell(:coat), :tell(:rent), :tell(:goldfish)]
  four_rounds() + secrets + two_circles + round([100, 155, 40, 15, 80, 72, 44, 75]) + [Move.pay]
}

// Priya is fed up, and Theo can't afford it.
pub fn without_priya_and_theo() -> List<Move> { round([0; 8]) + [Move.ask(:theo, 596_68), :pay] }

pub fn only_gus_and_noor() -> List<Move> {
  round([45, 130, 0, 0, 60, 60, 0, 75]) + [Move.ask(:theo, 210_66), :pay]
}

// All nine come to the second dinner and to the third, and the tuxedo is mentioned.
pub fn all_nine_twice() -> List<Move> {
  second =
    round([0; 8]) + [Move.mention(:tuxedo, :taker)] + round([75, 218, 38, 40, 66, 44, 36, 71])
  all_nine() + [Move.go_on] + second + [Move.pay]
}
