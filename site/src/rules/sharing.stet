// The shares that "Share it out" arrives at.
import ./evening { Evening }
import ./feelings
import ./friends { Friend, card_limit, others }
import ./rulebook
import ./shares { Shares }

// These bounds follow from the tables of favors and purses, and show that nothing here overflows.
type Fair = Int where -25_000_00 <= it <= 25_000_00
type Limit = Int where 0 <= it <= 220_00
type Amount = Int where -30_000_00 <= it <= 30_000_00

// What a friend thinks is fair, and the most that they can be put down for.
data Stance { fair: Fair, limit: Limit }

fn Stance.share(self, amount: Amount) -> Int { max(0, min(@limit, @fair + amount)) }

fn raised(stances: [Stance], amount: Amount) -> Int {
  require stances.size <= others.size
  claim never panics

  stances.sum(stance => stance.share(amount))
}

// An amount that raises no more than `needed`, where one cent more would raise no less.
fn common_amount(stances: [Stance], needed: Int) -> Amount {
  require stances.size <= others.size and 0 <= needed <= stances.sum(stance => stance.limit)
  claim never panics
  claim terminates
  claim result < 30_000_00 and raised(stances, result) <= needed <= raised(stances, result + 1)

  // At the one end everyone pays nothing, and at the other their limit.
  var low: Amount = -30_000_00, high: Amount = 30_000_00
  while high - low > 1 {
    // What's needed always lies between what the two ends raise.
    invariant low < high and raised(stances, low) <= needed <= raised(stances, high)

    middle = low + (high - low) / 2
    if raised(stances, middle) <= needed { low = middle } else { high = middle }
  }

  low
}

spec fn is_divided_by(stances: [Stance], parts: [Int], amount: Int, odd_until: Int) -> Bool {
  parts.size == stances.size and every at, stance in stances {
    odd_cent = if at < odd_until { 1 } else { 0 }
    parts[at] == max(0, min(stance.limit, stance.fair + amount + odd_cent))
  }
}

// Divides `needed` by one amount over or under what's fair. The odd cents go to the earliest whom
// a cent more would move.
fn divide(needed: Int, stances: [Stance]) -> List<Int> {
  require stances.size <= others.size and 0 <= needed <= stances.sum(stance => stance.limit)
  claim never panics
  claim terminates
  claim result.size == stances.size and result.sum() == needed
  claim every at, part in result { 0 <= part <= stances[at].limit }
  claim any amount: Int {
    any odd_until in 0..=stances.size { is_divided_by(stances, result, amount, odd_until) }
  }

  amount = common_amount(stances, needed)
  var parts = stances.map(stance => stance.share(amount))
  var seat = 0, odd_cents = needed - raised(stances, amount)
  while odd_cents > 0 {
    invariant 0 <= seat <= stances.size and is_divided_by(stances, parts, amount, seat)
    invariant odd_cents >= 0 and parts.sum() + odd_cents == needed
    decreases stances.size - seat

    // With a cent more for everyone there'd be none left over, so there's still a seat to go.
    prove seat < stances.size or parts == stances.map(stance => stance.share(amount + 1))
    larger = stances[seat].share(amount + 1)
    odd_cents -= larger - parts[seat]
    parts[seat] = larger
    seat += 1
  }

  parts
}

// Someone who's away can't be put down for anything.
fn stance_of(evening: Evening, friend: Friend) -> Stance {
  require not evening.is_present(friend) or feelings.limit(evening, friend) >= 0
  claim never panics

  if not evening.is_present(friend) { return Stance { fair: 0, limit: 0 } }
  Stance { fair: feelings.fair_share(evening, friend), limit: feelings.limit(evening, friend) }
}

// The player's card takes all that it can, and the friends at the table divide the rest.
pub fn shared_out(evening: Evening) -> Shares {
  require feelings.can_please_everyone(evening)
  claim never panics
  claim result.total == evening.bill.total and rulebook.is_shared_out(evening, result)
  claim every friend: Friend { evening.is_present(friend) or result.of(friend) == 0 }

  prove others == [:dee, :marcus, :priya, :theo, :june, :gus, :noor, :felix]
  prove every friend in others {
    not evening.is_present(friend) or feelings.limit(evening, friend) >= 0
  } by {
    prove evening.is_present(friend) == evening.company().has(friend)
  }

  stances = others.map(friend => stance_of(evening, friend))
  proof limits_add_up(evening, others, stances)
  prove stances.sum(stance => stance.limit) == feelings.combined_limit(evening)
  prove feelings.combined_limit(evening) >= evening.bill.total - card_limit
  parts = divide(evening.bill.total - card_limit, stances)
  spec divided = parts
  shared = Shares.from_lines([card_limit] + parts)
  prove every amount: Int {
    every odd_until in 0..=stances.size {
      if is_divided_by(stances, divided, amount, odd_until) {
        rulebook.is_shared_out(evening, shared)
      }
    }
  } by {
    // The player has the first seat.
    prove rulebook.is_shared_by(evening, shared, amount, odd_until + 1)
  }

  shared
}

proof fn limits_add_up(evening: Evening, group: [Friend], stances: [Stance]) {
  require stances.size == group.size
  require every at, friend in group {
    stances[at].limit
      == if evening.is_present(friend) { feelings.limit(evening, friend) } else { 0 }
  }

  claim stances.sum(stance => stance.limit)
    == group
      .filter(friend => evening.is_present(friend))
      .sum(friend => max(0, feelings.limit(evening, friend)))

  if group.size > 0 {
    limits_add_up(evening, group[..group.size - 1], stances[..group.size - 1])
  }
}
