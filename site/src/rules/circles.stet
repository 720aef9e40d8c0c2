// Circles of debt. In a circle, each favor is owed to the person who owes the next one.
import ./favors { Favor }
import ./friends { Friend }

// One person's place in a circle: canceling it costs them `gives_up` and lets them off `let_off`.
pub data Stake { gives_up: Favor, let_off: Favor }

pub fn Stake.friend(self) -> Friend { @gives_up.giver }

// Only the person's own two values count, and not what anyone else makes of those favors.
pub fn Stake.is_accepted(self) -> Bool { @let_off.to_taker >= @gives_up.to_giver }

pub fn stake(circle: [Favor], at: Size) -> Stake {
  require at < circle.size

  Stake { gives_up: circle[at], let_off: circle[if at + 1 == circle.size { 0 } else { at + 1 }] }
}

pub fn stakes(circle: [Favor]) -> List<Stake> {
  List.filled_by(circle.size, at => stake(circle, at))
}

// Whether the favors close up, passing through each person once.
pub fn is_circle(favors: [Favor]) -> Bool {
  spec closes_up = every at in 0..favors.size {
    favors[(at + 1) % favors.size].taker == favors[at].giver
  }

  spec repeats_nobody = every later in 0..favors.size {
    every earlier in 0..later { favors[earlier].giver != favors[later].giver }
  }

  claim result == (favors.size > 0 and closes_up and repeats_nobody)

  for at, favor in favors {
    if stake(favors, at).let_off.taker != favor.giver { return false }
    if favors[..at].any(earlier => earlier.giver == favor.giver) { return false }
  }

  not favors.is_empty()
}

pub fn is_accepted(circle: [Favor]) -> Bool { stakes(circle).all(stake => stake.is_accepted()) }

// Every circle that `favors` make, with the shortest first. Each begins at its earliest favor.
pub fn find(favors: [Favor]) -> List<List<Favor>> {
  var found = List<List<Favor>>()
  for favor in favors { follow([favor], favors, edit found) }

  found.sorted_by(circle => (circle.size, Int(circle[0])))
}

fn follow(path: [Favor], favors: [Favor], edit found: List<List<Favor>>) {
  creditor = path[path.size - 1].giver
  if creditor == path[0].taker { return found.push(copy path) }
  for next in favors {
    is_new = not path.any(favor => favor.giver == next.giver)
    if next.taker == creditor and is_new and Int(next) > Int(path[0]) {
      follow(path + [next], favors, edit found)
    }
  }
}
