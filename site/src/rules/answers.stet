// What each person in a circle would say if the player proposed canceling it.
import ./circles { Stake }
import ./evening { Evening }
import ./favors { Favor, kept_from }

pub type Answer = yes | no | unaware(of: Favor)

pub fn answer(evening: Evening, stake: Stake) -> Answer {
  for favor in [stake.gives_up, stake.let_off] {
    if evening.is_secret(favor) and kept_from(favor) == stake.friend() { return :unaware(favor) }
  }

  if stake.is_accepted() { :yes } else { :no }
}

pub type Prospect = agreed | needs_telling | refused

pub fn prospect(evening: Evening, circle: [Favor]) -> Prospect {
  answers = circles.stakes(circle).map(stake => answer(evening, stake))
  if answers.has(:no) { return :refused }
  if answers.all(answer => answer == :yes) { :agreed } else { :needs_telling }
}

// The circles on the table, with the most promising first.
pub fn ranked_circles(evening: Evening) -> List<List<Favor>> {
  evening.circles().sorted_by(circle => Int(prospect(evening, circle)))
}
