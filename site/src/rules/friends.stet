// The nine people at the table, in the order that they sit. The player is `you`.
import json { Json }

// Both amounts are in cents. `purse` is the most that someone can afford tonight, and `patience` is
// how far past a fair share they can be pushed before they're fed up.
pub table Friend | label: Str | purse: Size | patience: Size {
  you            | "You"      | 65_00       | 0
  dee            | "Dee"      | 120_00      | 10_00
  marcus         | "Marcus"   | 220_00      | 15_00
  priya          | "Priya"    | 180_00      | 10_00
  theo           | "Theo"     | 15_00       | 10_00
  june           | "June"     | 100_00      | 10_00
  gus            | "Gus"      | 110_00      | 20_00
  noor           | "Noor"     | 80_00       | 15_00
  felix          | "Felix"    | 75_00       | 10_00
}

pub Friend is Json

pub const friend_count = 9

// Everyone but the player.
pub const others: List<Friend> = Friend.all.filter(friend => friend != :you)

expect Friend.all.size == friend_count
