// Lists of moves that several tests begin with.
import ./friends { others }
import ./moves { Move }

// Asks the eight friends, in the order that they sit, for whole dollars.
pub fn round(dollars: [Size]) -> List<Move> {
  List.filled_by(others.size, at => Move.ask(others[at], dollars[at] * 100))
}

// This wakes all sixteen of the first dinner's favors.
pub fn four_rounds() -> List<Move> { [0, 1, 2, 3].flat_map(_ => round([10; 8])) }
