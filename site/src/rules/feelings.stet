// How each friend takes their share. Everyone does this sum with their own values.
import ./evening { Evening }
import ./favors { Favor, kept_from }
import ./friends { Friend, card_limit, others }
import ./shares

// Being let off a debt in a circle makes someone this much more generous.
pub const relief = 10_00

// A treat is at least this much less than someone should pay.
pub const treat = 20_00

pub type Reason = nagging | called_in | paid_back | let_off

// What one favor adds to, or takes off, the share that someone thinks is fair.
pub data Adjustment { key favor: Favor, reason: Reason, cents: Int }

// A favor that's left to lie nags at its giver for a tenth of what they think it's worth.
pub fn nag(favor: Favor) -> Int { favor.to_giver / 10 }

// What a favor that has come up adds to a friend's fair share. Only their own value of it counts,
// and one that was spent in an earlier year adds nothing.
spec fn weight(evening: Evening, friend: Friend, favor: Favor) -> Int {
  if evening.is_secret(favor) and not favor.is_remembered_by(friend) { return 0 }
  if evening.past.memories.get(favor) is some(then) and then.fate != :open { return 0 }
  fate = evening.fate(favor) else return 0
  if friend == favor.giver {
    match fate {
      :open => -(favor.to_giver / 10)
      :mentioned(_) => -favor.to_giver
      :canceled => 0
    }
  } else if friend == favor.taker {
    match fate {
      :open => 0
      :mentioned(price) => min(price, favor.to_taker)
      :canceled => 10_00
    }
  } else {
    0
  }
}

fn adjustment(evening: Evening, friend: Friend, favor: Favor) -> Adjustment? {
  claim (result?.cents else 0) == weight(evening, friend, favor)

  // Nobody is moved by a favor that they haven't heard of.
  claim if evening.is_secret(favor) and kept_from(favor) == friend { result is none }

  if evening.is_unaware(friend, favor) or evening.past.has_spent(favor) { return none }
  (reason, cents): (Reason, Int) = match try evening.fate(favor) {
    :open if friend == favor.giver => (:nagging, -nag(favor))
    :mentioned(_) if friend == favor.giver => (:called_in, -Int(favor.to_giver))
    :mentioned(price) if friend == favor.taker => (:paid_back, min(price, favor.to_taker))
    :canceled if friend == favor.taker => (:let_off, relief)
    else => return none
  }

  Adjustment { favor, reason, cents }
}

pub fn adjustments(evening: Evening, friend: Friend) -> List<Adjustment> {
  // A friend's card lists these, so it names no favor that isn't theirs or that they don't know of.
  claim every line in result {
    evening.memories.has(line.favor)
      and line.favor.involves(friend)
      and (line.favor.is_remembered_by(friend) or not evening.is_secret(line.favor))
  }

  // No favor is worth more than $1,000, so adding these up can't overflow.
  claim result.size <= evening.memories.size
  claim every line in result { -1000_00 <= line.cents <= 1000_00 }

  evening.memories.keys().filter_map(favor => adjustment(evening, friend, favor))
}

// This is below zero for someone who thinks that they should be going home with money.
pub fn fair_share(evening: Evening, friend: Friend) -> Int {
  claim never panics
  claim result
    == evening.bill.tab(friend)
      + evening.past.carried_by(friend)
      + evening.memories.keys().sum(favor => weight(evening, friend, favor))

  // There are only twenty favors, so sums of these can't overflow.
  claim -25_000_00 <= result <= 25_000_00

  proof adjustments_add_up(evening, friend, evening.memories.keys())
  lines = adjustments(evening, friend)
  proof sum_is_small(lines)
  proof pigeonhole_in_range(evening.memories.keys(), favor => Int(favor), 0, Favor.all.size)
  for_favors = lines.sum(adjustment => adjustment.cents)
  evening.bill.tab(friend) + evening.past.carried_by(friend) + for_favors
}

proof fn sum_is_small(lines: [Adjustment]) {
  require every line in lines { -1000_00 <= line.cents <= 1000_00 }
  claim -1000_00 * lines.size <= lines.sum(line => line.cents) <= 1000_00 * lines.size

  if lines.size > 0 { sum_is_small(lines[..lines.size - 1]) }
}

proof fn adjustments_add_up(evening: Evening, friend: Friend, awake: [Favor]) {
  claim awake.filter_map(favor => adjustment(evening, friend, favor)).sum(line => line.cents)
    == awake.sum(favor => weight(evening, friend, favor))

  if awake.size > 0 { adjustments_add_up(evening, friend, awake[..awake.size - 1]) }
}

// The most that a friend can be asked for, and still be willing to come next year.
pub fn limit(evening: Evening, friend: Friend) -> Int {
  claim never panics

  min(friend.purse(evening.bill.year), fair_share(evening, friend) + friend.patience)
}

// What the friends at the table would pay between them, if each were asked for their limit.
pub fn combined_limit(evening: Evening) -> Int {
  evening.company().sum(friend => max(0, limit(evening, friend)))
}

// The friends who would be fed up even paying nothing.
pub fn beyond_pleasing(evening: Evening) -> List<Friend> {
  evening.company().filter(friend => limit(evening, friend) < 0)
}

// Whether, as the favors stand, the bill can be shared out so that everyone there is willing.
pub fn can_please_everyone(evening: Evening) -> Bool {
  // If so, there's a share that each would accept, and together those leave the player $65 at most.
  claim if result {
    every friend in evening.company() {
      mood_at(evening, friend, max(0, limit(evening, friend))).would_return
    }
  }

  claim if result {
    evening.bill.total - evening.company().sum(friend => max(0, limit(evening, friend))) <= 65_00
  }

  claim if result {
    every friend in evening.company() { limit(evening, friend) >= 0 }
  }

  // A player who has found such a split is never told that there isn't one.
  spec all_are_willing = every friend in evening.company() { is_willing(evening, friend) }
  claim if evening.can_pay() and all_are_willing { result }

  if not beyond_pleasing(evening).is_empty() { return false }
  prove others == [:dee, :marcus, :priya, :theo, :june, :gus, :noor, :felix]
  proof shares.everyone_together_pays_the_bill(evening.shares)
  prove others.sum(friend => evening.shares.of(friend))
    == evening.bill.total - evening.shares.of(:you)
  proof limits_cover_shares(evening, evening.company())
  combined_limit(evening) >= evening.bill.total - card_limit
}

proof fn limits_cover_shares(evening: Evening, group: [Friend]) {
  require every friend in group { limit(evening, friend) returns _ }

  spec are_within = every friend in group { evening.shares.of(friend) <= limit(evening, friend) }
  claim if are_within {
    group.sum(friend => evening.shares.of(friend))
      <= group.sum(friend => max(0, limit(evening, friend)))
  }

  if group.size > 0 { limits_cover_shares(evening, group[..group.size - 1]) }
}

// The most that a friend can be asked for, and still owe the player dinner. It's below zero if no
// share would be a treat.
pub fn treat_share(evening: Evening, friend: Friend) -> Int {
  low_enough = min(
    friend.purse(evening.bill.year),
    min(fair_share(evening, friend), evening.bill.tab(friend)) - treat,
  )

  // The player has to be left with at least a cent more than their own dinner.
  min(low_enough, evening.shares.most_to_ask(friend) - evening.bill.tab(:you) - 1)
}

// What a friend had, with the prices of any favors that are already on tonight's bill.
pub fn opening_share(evening: Evening, friend: Friend) -> Int {
  var cents = evening.bill.tab(friend)
  for favor, memory in evening.memories {
    :mentioned(price) = memory.fate else continue
    if evening.past.has_spent(favor) { continue }
    if favor.taker == friend { cents += price }
    if favor.giver == friend { cents -= price }
  }

  max(0, cents)
}

// The last two are for a friend whom an earlier bill drove off.
pub table Mood | label: Str        | would_return: Bool {
  waiting      | "Not asked yet"   | true
  away         | "Not here"        | true
  treated      | "Owes you dinner" | true
  content      | "Content"         | true
  grumbling    | "Grumbling"       | true
  fed_up       | "Fed up"          | false
  broke        | "Can’t afford it" | false
  gone_fed_up  | "Gone for good"   | false
  gone_broke   | "Gone for good"   | false
}

// How a friend would feel about paying `cents`, as the favors stand, once the player's line has
// taken up the difference.
pub fn mood_at(evening: Evening, friend: Friend, cents: Int) -> Mood {
  claim never panics
  claim result.would_return == (cents <= limit(evening, friend))
  claim (result == :treated) == (cents <= treat_share(evening, friend))
  claim (result == :treated) == would_be_treat(evening, friend, cents)

  fair = fair_share(evening, friend)
  if cents > friend.purse(evening.bill.year) { return :broke }
  if cents > fair + friend.patience { return :fed_up }
  if cents > fair { return :grumbling }
  if cents <= treat_share(evening, friend) { :treated } else { :content }
}

// A friend would come back unless they've been asked for more than they have, or will put up with,
// at this dinner or an earlier one.
pub spec fn is_willing(evening: Evening, friend: Friend) -> Bool {
  if evening.past.driven_off.has(friend) { return false }
  share = evening.shares.of(friend)
  not evening.asked.has(friend)
    or (share <= friend.purse(evening.bill.year)
      and share <= fair_share(evening, friend) + friend.patience)
}

// A treat is a share that they can afford, that's $20 under both their dinner and what's fair, and
// that leaves the player down for more than they had themselves.
spec fn would_be_treat(evening: Evening, friend: Friend, share: Int) -> Bool {
  players_line = evening.shares.of(:you) + evening.shares.of(friend) - share
  share <= friend.purse(evening.bill.year)
    and share + 20_00 <= evening.bill.tab(friend)
    and share + 20_00 <= fair_share(evening, friend)
    and players_line > evening.bill.tab(:you)
}

pub spec fn is_treated(evening: Evening, friend: Friend) -> Bool {
  evening.asked.has(friend) and would_be_treat(evening, friend, evening.shares.of(friend))
}

// The player holds no grudges, and only has a card with a limit.
pub fn mood(evening: Evening, friend: Friend) -> Mood {
  claim if friend != :you { result.would_return == is_willing(evening, friend) }
  claim (result == :treated) == is_treated(evening, friend)

  share = evening.shares.of(friend)
  if friend == :you {
    return if share > friend.purse(evening.bill.year) { :broke } else { :content }
  }

  if evening.past.driven_off.get(friend) is some(parting) {
    return if parting.is_broke { :gone_broke } else { :gone_fed_up }
  }

  if not evening.is_present(friend) { return :away }
  if evening.asked.has(friend) { mood_at(evening, friend, share) } else { :waiting }
}
