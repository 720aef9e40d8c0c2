// The state of the evening, and what's always true of it. Other modules can read an `Evening`, but
// can only change it by the methods in evening/moves.stet.
import ./bill { Bill }
import ./circles
import ./favors { Favor, Side, kept_from }
import ./feelings
import ./friends { Friend, card_limit, others }
import ./past { Past }
import ./reunion
import ./rulebook
import ./safeguards
import ./shares { Shares }
import ./sharing
import ./years

part evening/moves, evening/questions, evening/waking

// A favor is spent once it has been mentioned or canceled.
pub type Fate = open | mentioned(price: Size) | canceled

// A favor that has come up, tonight or at an earlier dinner. `is_told` means that the player has
// let its secret out.
pub data Memory { raised_by: Friend, is_told: Bool = false, fate: Fate = :open }

pub type Evening {
  pub readonly bill: Bill,
  pub readonly shares: Shares,
  // These are in the order that they came up.
  pub readonly memories: Map<Favor, Memory> = Map(),
  pub readonly asked: Set<Friend> = Set(),
  pub readonly is_paid: Bool = false,
  pub readonly past: Past,
}
  // The payments add up to this year's check, and nobody who's away pays any of it.
  claim @shares.total == @bill.total
  claim every friend: Friend { @bill.party.has(friend) or @shares.of(friend) == 0 }

  // The player never dines alone, so there's always something for the friends to pay.
  claim @bill.total > 65_00

  // Nobody whom a bill drove off is at the table.
  claim every friend, _ in @past.driven_off { not @bill.party.has(friend) }

  // People raise only events that they know about.
  claim every favor, memory in @memories { favor.is_remembered_by(memory.raised_by) }

  // No favor comes up before its year.
  claim every favor, _ in @memories { favor.can_wake_in(@bill.year) }

  // A favor is never spent behind the back of one of its two people.
  claim every favor, memory in @memories {
    memory.fate == :open or memory.is_told or kept_from(favor) is none
  }

  // Only a friend who has been asked raises anything tonight. The player is never asked, and nor is
  // anyone who's away.
  claim every favor, memory in @memories {
    @past.memories.has(favor) or @asked.has(memory.raised_by)
  }
  claim every friend in @asked { @bill.party.has(friend) }
  claim not @asked.has(:you)

  // These cover any method that's added later, too.
  claim every method { safeguards.forgets_nothing(old self, self) }
  claim every method { safeguards.cancels_fairly(old self, self) }
  claim every method { safeguards.mentions_in_full(old self, self) }
  claim every method { safeguards.waits_for_both(old self, self) }
  claim every method { safeguards.dodges_no_favor(old self, self) }
  claim every method {
    every friend, parting in old @past.driven_off { @past.driven_off.get(friend) == parting }
  }

pub fn Evening.new() -> Evening {
  claim result.memories.is_empty() and result.asked.is_empty() and not result.is_paid
  claim result.shares.of(:you) == result.bill.total
  claim result.bill.year == :first and every friend: Friend { result.bill.party.has(friend) }

  bill = Bill(:first, Friend.all)
  Evening { shares: Shares(bill.total), bill, past: Past() }
}

pub fn Evening.is_present(self, friend: Friend) -> Bool { @bill.party.has(friend) }

// The friends who are at the table with the player.
pub fn Evening.company(self) -> List<Friend> {
  claim every friend: Friend {
    result.has(friend) == (friend != :you and @bill.party.has(friend))
  }

  others.filter(friend => @is_present(friend))
}

pub fn Evening.not_yet_asked(self) -> List<Friend> {
  claim every friend: Friend {
    result.has(friend) == (friend != :you and @is_present(friend) and not @asked.has(friend))
  }

  @company().filter(friend => not @asked.has(friend))
}

pub fn Evening.has_both_people(self, favor: Favor) -> Bool {
  @is_present(favor.giver) and @is_present(favor.taker)
}

pub fn Evening.fate(self, favor: Favor) -> Fate? { @memories.get(favor)?.fate }

pub fn Evening.is_spent(self, favor: Favor) -> Bool {
  claim result == (@memories.get(favor) is some(memory) and memory.fate != :open)

  @fate(favor) is some(:mentioned(_) | :canceled)
}

// Whether the favor has come up, but one of its two people still hasn't heard of it.
pub fn Evening.is_secret(self, favor: Favor) -> Bool {
  spec both_knew = favor.is_remembered_by(favor.giver) and favor.is_remembered_by(favor.taker)
  claim result == (@memories.get(favor) is some(memory) and not memory.is_told and not both_knew)

  kept_from(favor) is not none and @memories.get(favor)?.is_told == false
}

// Whether the favor has come up behind this friend's back, so that they can have no view of it.
pub fn Evening.is_unaware(self, friend: Friend, favor: Favor) -> Bool {
  claim result
    == (@is_secret(favor) and favor.involves(friend) and not favor.is_remembered_by(friend))

  @is_secret(favor) and kept_from(favor) == friend
}

// A favor is in play if it has come up, both of its people know of it, and it hasn't been spent.
pub fn Evening.is_in_play(self, favor: Favor) -> Bool {
  claim result == (@memories.has(favor) and not @is_secret(favor) and not @is_spent(favor))

  @fate(favor) == :open and not @is_secret(favor)
}

// A favor that's in play is a thread, whoever is away, but it takes both of its people to spend it.
pub fn Evening.can_spend(self, favor: Favor) -> Bool {
  claim result
    == (@is_in_play(favor) and @bill.party.has(favor.giver) and @bill.party.has(favor.taker))

  @is_in_play(favor) and @has_both_people(favor)
}
