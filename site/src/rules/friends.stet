// The nine people at the table, in the order that they sit. The player is `you`.
import json { Json }
import ./years { Year }

// Both amounts are in cents. `first_purse` is the most that someone can afford at the first dinner,
// and `patience` is how far past a fair share they can be pushed before they're fed up.
pub table Friend | label: Str | first_purse: Size | patience: Size {
  you            | "You"      | 65_00             | 0
  dee            | "Dee"      | 120_00            | 10_00
  marcus         | "Marcus"   | 220_00            | 15_00
  priya          | "Priya"    | 180_00            | 10_00
  theo           | "Theo"     | 15_00             | 10_00
  june           | "June"     | 100_00            | 10_00
  gus            | "Gus"      | 110_00            | 20_00
  noor           | "Noor"     | 80_00             | 15_00
  felix          | "Felix"    | 75_00             | 10_00
}

pub Friend is Json

// Theo finds work after the first dinner.
pub fn Friend.purse(self, year: Year) -> Size {
  if self == :theo and year != :first { 40_00 } else { @first_purse }
}

// The most that the player's card takes, in any year.
pub const card_limit: Size = Friend.you.first_purse

pub const friend_count = 9

// Everyone but the player.
pub const others: List<Friend> = Friend.all.filter(friend => friend != :you)

expect Friend.all.size == friend_count
