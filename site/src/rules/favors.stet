// The old favors: who did what for whom, what each of the two thinks it was worth, and who knows.
import json { Json }
import ./bill { Bill }
import ./friends { Friend }
import ./years { Year }

// The taker owes the giver. `to_giver` and `to_taker` are what it's worth to each, in cents.
pub table Favor | giver: Friend | taker: Friend | to_giver: Size | to_taker: Size {
  van           | :dee          | :marcus       | 400_00         | 150_00
  couch         | :theo         | :priya        | 50_00          | 600_00
  bail          | :priya        | :felix        | 500_00         | 120_00
  coat          | :june         | :dee          | 120_00         | 450_00
  thesis        | :marcus       | :june         | 140_00         | 200_00
  cat           | :gus          | :noor         | 180_00         | 90_00
  piano         | :noor         | :gus          | 80_00          | 200_00
  guitar        | :felix        | :gus          | 250_00         | 40_00
  haircut       | :dee          | :theo         | 20_00          | 60_00
  hospital      | :felix        | :noor         | 80_00          | 250_00
  rent          | :noor         | :theo         | 100_00         | 380_00
  cake          | :priya        | :dee          | 70_00          | 90_00
  calculus      | :you          | :marcus       | 30_00          | 60_00
  airport       | :you          | :felix        | 40_00          | 25_00
  ticket        | :felix        | :priya        | 60_00          | 35_00
  goldfish      | :june         | :you          | 20_00          | 45_00
  tuxedo        | :gus          | :marcus       | 30_00          | 80_00
  amplifier     | :gus          | :felix        | 40_00          | 260_00
  toast         | :june         | :priya        | 20_00          | 65_00
  lessons       | :marcus       | :noor         | 10_00          | 40_00
}

pub Favor is Json

table first_dinner(favor: Favor) -> Year {
  :tuxedo or :amplifier => :second
  :toast or :lessons    => :third
  else                  => :first
}

pub fn Favor.can_wake_in(self, year: Year) -> Bool { Int(first_dinner(self)) <= Int(year) }

// One of the two people in a favor may never have found out about it.
pub table kept_from(favor: Favor) -> Friend? {
  :coat or :goldfish => :june
  :rent              => :theo
  else               => none
}

// Someone else may have seen it happen.
pub table witness(favor: Favor) -> Friend? {
  :coat     => :felix
  :rent     => :gus
  :goldfish => :theo
  :thesis   => :noor
  else      => none
}

pub fn Favor.involves(self, friend: Friend) -> Bool { friend == @giver or friend == @taker }

pub type Side = giver | taker
pub Side is Json

pub fn Favor.person(self, side: Side) -> Friend {
  if side == :giver { @giver } else { @taker }
}

pub fn Favor.worth(self, side: Side) -> Size {
  if side == :giver { @to_giver } else { @to_taker }
}

// What the favor can take off tonight's bill, which is never more than the giver's whole dinner.
pub fn Favor.price(self, side: Side, bill: Bill) -> Size {
  spec own_value = if side == :giver { @to_giver } else { @to_taker }
  claim result <= own_value and result <= bill.tab(@giver)
  claim result == own_value or result == bill.tab(@giver)

  min(@worth(side), bill.tab(@giver))
}

// Whether `friend` knew about the favor before tonight.
pub fn Favor.is_remembered_by(self, friend: Friend) -> Bool {
  claim if kept_from(self) == friend { not result }
  claim if kept_from(self) != friend
      and (friend == @giver or friend == @taker or witness(self) == friend) {
    result
  }

  claim if result {
    friend == @giver or friend == @taker or witness(self) == friend
  }

  (@involves(friend) and kept_from(self) != friend) or witness(self) == friend
}

claim every favor: Favor {
  favor.giver != favor.taker and favor.to_giver != favor.to_taker
}

// A secret is kept from one of its own two people, and never from the player, who sees them all.
claim every favor: Favor {
  if kept_from(favor) is some(unaware) {
    unaware != :you and (unaware == favor.giver or unaware == favor.taker)
  }
}

test "every favor is remembered by someone who can be asked" {
  for favor in Favor.all {
    expect Friend.all.any(friend => friend != :you and favor.is_remembered_by(friend))
  }
}

test "June never found out about her coat, but Dee knows and Felix saw" {
  expect Friend.all.filter(friend => Favor.coat.is_remembered_by(friend)) == [:dee, :felix]
}

test "the envelope is kept from Theo, the goldfish from June, and there's no fourth secret" {
  expect Friend.all.filter(friend => Favor.rent.is_remembered_by(friend)) == [:gus, :noor]
  expect Friend.all.filter(friend => Favor.goldfish.is_remembered_by(friend)) == [:you, :theo]
  expect Favor.all.filter(favor => kept_from(favor) is not none) == [:coat, :rent, :goldfish]
}

test "two more favors can wake each year, and only their own two people know of them" {
  expect Year.all.map(year => Favor.all.count(favor => favor.can_wake_in(year))) == [16, 18, 20]
  for favor in Favor.all[16..] {
    expect Friend.all.all(friend => favor.is_remembered_by(friend) == favor.involves(friend))
  }
}
