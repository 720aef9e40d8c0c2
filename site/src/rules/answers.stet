// What each person in a circle would say if the player proposed canceling it.
import ./circles { Stake }
import ./evening { Evening }
import ./favors { Favor }
import ./friends { Friend }
import ./rulebook

pub type Answer = yes | no | unaware(of: Favor) | away

spec fn knows(evening: Evening, friend: Friend, favor: Favor) -> Bool {
  not (evening.is_secret(favor) and favor.involves(friend)) or favor.is_remembered_by(friend)
}

pub fn answer(evening: Evening, stake: Stake) -> Answer {
  // Nobody votes from afar, or on a favor that they haven't heard of. Anyone else goes by their own
  // values.
  spec is_here = evening.bill.party.has(stake.friend())
  spec knows_both =
    knows(evening, stake.friend(), stake.gives_up) and knows(evening, stake.friend(), stake.let_off)
  claim (result == :away) == not is_here
  claim (result is :unaware(_)) == (is_here and not knows_both)
  claim (result == :yes)
    == (is_here and knows_both and stake.let_off.to_taker >= stake.gives_up.to_giver)

  if not evening.is_present(stake.friend()) { return :away }
  for favor in [stake.gives_up, stake.let_off] {
    if evening.is_unaware(stake.friend(), favor) { return :unaware(favor) }
  }

  if stake.is_accepted() { :yes } else { :no }
}

pub type Prospect = agreed | needs_telling | refused | incomplete

pub fn prospect(evening: Evening, circle: [Favor]) -> Prospect {
  // The page offers to cancel a circle of open favors just when the rules would cancel it.
  spec are_open = every favor in circle { evening.fate(favor) == :open }
  claim if circles.is_circle(circle) and are_open {
    (result == :agreed) == rulebook.can_cancel(evening, circle)
  }

  answers = circles.stakes(circle).map(stake => answer(evening, stake))

  // Each favor has both of its people's votes: its giver's, and its taker's just before that.
  prove if circles.is_circle(circle) and answers.all(answer => answer == :yes) {
    every at in 0..circle.size {
      evening.has_both_people(circle[at]) and not evening.is_secret(circle[at])
    }
  } by {
    prove every at in 0..circle.size {
      evening.has_both_people(circle[at]) and not evening.is_secret(circle[at])
    } by {
      spec previous = if at == 0 { circle.size - 1 } else { at - 1 }
      prove answers[at] == :yes and answers[previous] == :yes
      prove circle[previous].giver == circle[at].taker
    }
  }

  if answers.has(:away) { return :incomplete }
  if answers.has(:no) { return :refused }
  if answers.all(answer => answer == :yes) { :agreed } else { :needs_telling }
}

// The circles on the table, with the most promising first.
pub fn ranked_circles(evening: Evening) -> List<List<Favor>> {
  evening.circles().sorted_by(circle => Int(prospect(evening, circle)))
}
