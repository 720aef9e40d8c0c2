// The shares that "Share it out" arrives at.
import ./evening { Evening }
import ./feelings
import ./friends { Friend, card_limit, others }
import ./shares { Shares }

// What a friend thinks is fair, and the most that they can be put down for.
data Stance { fair: Int, limit: Int }

fn Stance.share(self, amount: Int) -> Int { max(0, min(@limit, @fair + amount)) }

fn raised(stances: [Stance], amount: Int) -> Int { stances.sum(stance => stance.share(amount)) }

// An amount that raises no more than `needed`, where one cent more would raise no less.
fn common_amount(stances: [Stance], needed: Int) -> Int {
  // At the one end everyone pays nothing, and at the other their limit.
  var low = 0, high = 1
  for stance in stances {
    low = min(low, -stance.fair)
    high = max(high, stance.limit - stance.fair)
  }

  while high - low > 1 {
    middle = low + (high - low) / 2
    if raised(stances, middle) <= needed { low = middle } else { high = middle }
  }

  low
}

// Divides `needed` by one amount over or under what's fair. The odd cents go to the earliest whom
// a cent more would move.
fn divide(needed: Int, stances: [Stance]) -> List<Int> {
  require 0 <= needed <= stances.sum(stance => stance.limit)

  amount = common_amount(stances, needed)
  var parts = List<Int>(), odd_cents = needed - raised(stances, amount)
  for stance in stances {
    part = stance.share(if odd_cents > 0 { amount + 1 } else { amount })
    odd_cents -= part - stance.share(amount)
    parts.push(part)
  }

  parts
}

fn stance_of(evening: Evening, friend: Friend) -> Stance {
  if not evening.is_present(friend) { return Stance { fair: 0, limit: 0 } }
  Stance { fair: feelings.fair_share(evening, friend), limit: feelings.limit(evening, friend) }
}

// The player's card takes all that it can, and the friends at the table divide the rest.
pub fn shared_out(evening: Evening) -> Shares {
  require feelings.can_please_everyone(evening)

  stances = others.map(friend => stance_of(evening, friend))
  Shares.from_lines([card_limit] + divide(evening.bill.total - card_limit, stances))
}
