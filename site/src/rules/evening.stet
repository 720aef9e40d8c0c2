// The state of the evening, and the things that the player can do to it. Other files can read an
// `Evening`, but can only change it by the methods here.
import ./bill { Bill }
import ./circles
import ./favors { Favor, Side, kept_from }
import ./feelings
import ./friends { Friend, card_limit, others }
import ./past { Past }
import ./reunion
import ./rulebook
import ./shares { Shares }
import ./sharing
import ./years

// A favor is spent once it has been mentioned or canceled.
pub type Fate = open | mentioned(price: Size) | canceled

// A favor that has come up, tonight or at an earlier dinner. `is_told` means that the player has
// let its secret out.
pub data Memory { raised_by: Friend, is_told: Bool = false, fate: Fate = :open }

pub type Evening {
  pub readonly bill: Bill,
  pub readonly shares: Shares,
  // These are in the order that they came up.
  pub readonly memories: Map<Favor, Memory> = Map(),
  pub readonly asked: Set<Friend> = Set(),
  pub readonly is_paid: Bool = false,
  pub readonly past: Past,
}
  // The payments add up to this year's check, and nobody who's away pays any of it.
  claim @shares.total == @bill.total
  claim every friend: Friend { @bill.party.has(friend) or @shares.of(friend) == 0 }

  // The player never dines alone, so there's always something for the friends to pay.
  claim @bill.total > 65_00

  // Nobody whom a bill drove off is at the table.
  claim every friend, _ in @past.driven_off { not @bill.party.has(friend) }

  // People raise only events that they know about.
  claim every favor, memory in @memories { favor.is_remembered_by(memory.raised_by) }

  // No favor comes up before its year.
  claim every favor, _ in @memories { favor.can_wake_in(@bill.year) }

  // A favor is never spent behind the back of one of its two people.
  claim every favor, memory in @memories {
    memory.fate == :open or memory.is_told or kept_from(favor) is none
  }

  // Only a friend who has been asked raises anything tonight. The player is never asked, and nor is
  // anyone who's away.
  claim every favor, memory in @memories {
    @past.memories.has(favor) or @asked.has(memory.raised_by)
  }
  claim every friend in @asked { @bill.party.has(friend) }
  claim not @asked.has(:you)

  // These cover any method that's added later, too.
  claim every method { forgets_nothing(old self, self) }
  claim every method { cancels_fairly(old self, self) }
  claim every method { mentions_in_full(old self, self) }
  claim every method { waits_for_both(old self, self) }
  claim every method { dodges_no_favor(old self, self) }
  claim every method {
    every friend, parting in old @past.driven_off { @past.driven_off.get(friend) == parting }
  }

// What has come up stays up, a secret stays out, and a spent favor stays as it was spent.
spec fn forgets_nothing(before: Evening, after: Evening) -> Bool {
  every favor, was in before.memories {
    after.memories.get(favor) is some(now)
      and now.raised_by == was.raised_by
      and (now.is_told or not was.is_told)
      and (now.fate == was.fate or was.fate == :open)
  }
}

// A favor is never told or spent while one of its two people is away.
spec fn waits_for_both(before: Evening, after: Evening) -> Bool {
  every favor, now in after.memories {
    was = before.memories.get(favor) else Memory { raised_by: now.raised_by }
    now == was or (before.bill.party.has(favor.giver) and before.bill.party.has(favor.taker))
  }
}

// During a dinner, a friend's share only changes as they have their say, or as a favor of theirs is
// put on the bill.
spec fn dodges_no_favor(before: Evening, after: Evening) -> Bool {
  after.bill.year != before.bill.year or every friend: Friend {
    is_mentioned = any favor: Favor {
      favor.involves(friend)
        and after.fate(favor) is some(:mentioned(_))
        and not before.is_spent(favor)
    }

    friend == :you
      or after.shares.of(friend) == before.shares.of(friend)
      or rulebook.has_had_a_say(before, after, friend)
      or is_mentioned
  }
}

spec fn is_newly_canceled(before: Evening, after: Evening, favor: Favor) -> Bool {
  after.fate(favor) == :canceled and before.fate(favor) != :canceled
}

spec fn is_repaid(before: Evening, after: Evening, lost: Favor) -> Bool {
  any debt: Favor {
    is_newly_canceled(before, after, debt)
      and debt.taker == lost.giver
      and debt.to_taker >= lost.to_giver
  }
}

// This hands the prover the debt that `is_repaid` asks for.
proof fn repaid_by(before: Evening, after: Evening, lost: Favor, debt: Favor) {
  require is_newly_canceled(before, after, debt)
  require debt.taker == lost.giver and debt.to_taker >= lost.to_giver
  claim is_repaid(before, after, lost)
}

// Whoever loses a favor loses no other, and is let off a debt that they value at least as much.
spec fn cancels_fairly(before: Evening, after: Evening) -> Bool {
  every lost: Favor {
    if is_newly_canceled(before, after, lost) {
      is_only_loss = every other: Favor {
        other == lost or other.giver != lost.giver or not is_newly_canceled(before, after, other)
      }

      is_only_loss and is_repaid(before, after, lost)
    }
  }
}

// A favor is mentioned at its whole price, or not at all, even if the player is the taker.
spec fn mentions_in_full(before: Evening, after: Evening) -> Bool {
  every favor: Favor {
    if after.fate(favor) is some(:mentioned(price)) and not before.is_spent(favor) {
      after.shares.of(favor.taker) == before.shares.of(favor.taker) + price
    }
  }
}

pub type Refusal =
  | not_a_friend
  | someone_is_away
  | more_than_is_left
  | not_a_secret
  | not_in_play
  | too_little_to_take_over
  | not_a_circle
  | not_accepted
  | not_ready_to_share
  | not_ready_to_pay
  | already_paid
  | no_next_dinner

pub fn Evening.new() -> Evening {
  claim result.memories.is_empty() and result.asked.is_empty() and not result.is_paid
  claim result.shares.of(:you) == result.bill.total
  claim result.bill.year == :first and every friend: Friend { result.bill.party.has(friend) }

  bill = Bill(:first, Friend.all)
  Evening { shares: Shares(bill.total), bill, past: Past() }
}

pub fn Evening.is_present(self, friend: Friend) -> Bool { @bill.party.has(friend) }

// The friends who are at the table with the player.
pub fn Evening.company(self) -> List<Friend> {
  claim every friend: Friend {
    result.has(friend) == (friend != :you and @bill.party.has(friend))
  }

  others.filter(friend => @is_present(friend))
}

pub fn Evening.has_both_people(self, favor: Favor) -> Bool {
  @is_present(favor.giver) and @is_present(favor.taker)
}

// The people in these favors who are away, in the order that they'd sit.
pub fn Evening.missing_from(self, favors: [Favor]) -> List<Friend> {
  others.filter(friend => not @is_present(friend) and favors.any(favor => favor.involves(friend)))
}

pub fn Evening.fate(self, favor: Favor) -> Fate? { @memories.get(favor)?.fate }

pub fn Evening.is_spent(self, favor: Favor) -> Bool {
  claim result == (@memories.get(favor) is some(memory) and memory.fate != :open)

  @fate(favor) is some(:mentioned(_) | :canceled)
}

// Whether the favor has come up, but one of its two people still hasn't heard of it.
pub fn Evening.is_secret(self, favor: Favor) -> Bool {
  spec both_knew = favor.is_remembered_by(favor.giver) and favor.is_remembered_by(favor.taker)
  claim result == (@memories.get(favor) is some(memory) and not memory.is_told and not both_knew)

  kept_from(favor) is not none and @memories.get(favor)?.is_told == false
}

// Whether the favor has come up behind this friend's back, so that they can have no view of it.
pub fn Evening.is_unaware(self, friend: Friend, favor: Favor) -> Bool {
  claim result
    == (@is_secret(favor) and favor.involves(friend) and not favor.is_remembered_by(friend))

  @is_secret(favor) and kept_from(favor) == friend
}

// A favor is in play if it has come up, both of its people know of it, and it hasn't been spent.
pub fn Evening.is_in_play(self, favor: Favor) -> Bool {
  claim result == (@memories.has(favor) and not @is_secret(favor) and not @is_spent(favor))

  @fate(favor) == :open and not @is_secret(favor)
}

// A favor that's in play is a thread, whoever is away, but it takes both of its people to spend it.
pub fn Evening.can_spend(self, favor: Favor) -> Bool {
  claim result
    == (@is_in_play(favor) and @bill.party.has(favor.giver) and @bill.party.has(favor.taker))

  @is_in_play(favor) and @has_both_people(favor)
}

// The favors that have come up and are unspent, including any that are still secret.
pub fn Evening.open_favors(self) -> List<Favor> { Favor.all.filter(favor => @fate(favor) == :open) }

// The favors that a friend could still bring up tonight.
pub fn Evening.asleep_in(self, friend: Friend) -> List<Favor> {
  claim every favor: Favor {
    result.has(favor)
      == (favor.is_remembered_by(friend)
        and favor.can_wake_in(@bill.year)
        and not @memories.has(favor))
  }

  claim result.is_empty() == rulebook.has_none_left(self, friend)

  Favor.all.filter(
    favor => favor.is_remembered_by(friend)
      and favor.can_wake_in(@bill.year)
      and not @memories.has(favor)
  )
}

// Someone who's asked for more than they had thinks of what they're owed, and anyone else thinks of
// what they owe. Failing that, they bring up whatever they remember.
fn Evening.comes_to_mind(self, friend: Friend, cents: Int) -> Favor? {
  asleep = @asleep_in(friend)
  is_pressed = cents > @bill.tab(friend)
  fitting =
    asleep.first_where(favor => friend == if is_pressed { favor.giver } else { favor.taker })
  fitting else try asleep.first()
}

// The favor whose flashback the player sees, on asking a friend for `cents`.
pub fn Evening.brings_up(self, friend: Friend, cents: Int) -> Favor? {
  // Every friend gets their say, whatever has come up before their turn.
  spec has_news = any favor: Favor {
    favor.is_remembered_by(friend) and favor.can_wake_in(@bill.year) and not @memories.has(favor)
  }

  claim (result is not none) == (has_news or not @asked.has(friend))

  // They know of it, and they only repeat a favor if they have no other.
  claim if result is some(favor) {
    favor.is_remembered_by(friend) and @memories.has(favor) == not has_news
  }

  // They only retell a spent favor if all that they could retell are spent.
  claim if result is some(favor) and @is_spent(favor) {
    every other: Favor { not other.is_remembered_by(friend) or @fate(other) != :open }
  }

  if @comes_to_mind(friend, cents) is some(favor) { return favor }
  if @asked.has(friend) { return none }
  known = Favor.all.filter(favor => favor.is_remembered_by(friend) and @memories.has(favor))
  known.first_where(favor => not @is_spent(favor)) else try known.first()
}

// Proposes a friend's share, and returns the favor that it wakes.
pub fn Evening.ask(edit self, friend: Friend, cents: Size) -> Favor? {
  claim succeeds
    == (friend != :you and old @is_present(friend) and cents <= old @shares.most_to_ask(friend))
  claim if fails { identical(self, old self) } else { @shares.of(friend) == cents }
  claim every favor, memory in old @memories { @memories.get(favor) == memory }
  claim identical(self, Evening { ..old self, shares: @shares, memories: @memories, asked: @asked })

  // Only the player's line takes up the difference, and nobody else counts as asked.
  claim every other: Friend {
    other == friend or other == :you or @shares.of(other) == old @shares.of(other)
  }

  claim if succeeds {
    every other: Friend {
      @asked.has(other) == (other == friend or old @asked.has(other))
    }
  }

  // Every proposed share wakes a favor, until the friend has none left to remember.
  spec has_run_out = every favor: Favor {
    not favor.is_remembered_by(friend)
      or not favor.can_wake_in(old @bill.year)
      or (old @memories).has(favor)
  }

  claim if succeeds { (result is none) == has_run_out }
  claim if succeeds and result is some(favor) {
    not old @memories.has(favor) and @memories.get(favor) == Memory { raised_by: friend }
  }

  // It's the one that the player is shown.
  claim if succeeds and result is not none { result == old @brings_up(friend, cents) }

  // No other favor wakes. The new one goes last, so that they stay in the order that they came up.
  claim if succeeds {
    match result {
      some(favor) => @memories.keys() == old @memories.keys() + [favor]
      none => identical(@memories, old @memories)
    }
  }

  if friend == :you { fail Refusal.not_a_friend }
  if not @is_present(friend) { fail Refusal.someone_is_away }
  if cents > @shares.most_to_ask(friend) { fail Refusal.more_than_is_left }
  woken = @comes_to_mind(friend, cents)
  @shares.set(friend, cents)
  @asked.add(friend)
  if woken is some(favor) { @memories[favor] = Memory { raised_by: friend } }

  woken
}

// Lets a favor's secret out to the person that it was kept from.
pub fn Evening.tell(edit self, favor: Favor) {
  claim succeeds == (old @is_secret(favor) and old @has_both_people(favor))
  claim if fails { identical(self, old self) } else { @is_in_play(favor) }
  claim every other: Favor { @fate(other) == old @fate(other) }

  // No money moves, and no other secret gets out.
  claim identical(self, Evening { ..old self, memories: @memories })
  claim every other: Favor {
    other == favor or @memories.get(other) == old @memories.get(other)
  }

  if not @is_secret(favor) { fail Refusal.not_a_secret }
  if not @has_both_people(favor) { fail Refusal.someone_is_away }
  @memories[favor].is_told = true
}

// The highest price that the giver's share and the player's line could cover between them. A player
// who gave the favor has only the one line, and one who owes it can't take over their own.
pub fn Evening.left_to_take_over(self, favor: Favor) -> Int {
  from_player = if favor.involves(:you) { 0 } else { @shares.of(:you) }
  @shares.of(favor.giver) + from_player
}

// Puts a favor on the bill at the value that one of its two people gives it. The taker pays that
// much of the giver's dinner. If the giver is down for less, the rest comes off the player's line.
pub fn Evening.mention(edit self, favor: Favor, side: Side) {
  claim succeeds
    == (old @can_spend(favor) and favor.price(side, @bill) <= old @left_to_take_over(favor))
  claim if fails {
    identical(self, old self)
  } else {
    @fate(favor) == :mentioned(favor.price(side, @bill))
  }

  claim every other: Favor {
    other == favor or @memories.get(other) == old @memories.get(other)
  }

  claim identical(self, Evening { ..old self, shares: @shares, memories: @memories })

  // The giver never pays more for it, and the taker is never charged more than the price.
  claim @shares.of(favor.giver) <= old @shares.of(favor.giver)
  claim @shares.of(favor.taker) <= old @shares.of(favor.taker) + favor.price(side, @bill)

  // If the giver was down for that much, the whole price moves from the one to the other.
  claim if succeeds and old @shares.of(favor.giver) >= favor.price(side, @bill) {
    @shares.of(favor.giver) == old @shares.of(favor.giver) - favor.price(side, @bill)
      and @shares.of(favor.taker) == old @shares.of(favor.taker) + favor.price(side, @bill)
  }

  // Otherwise the giver pays nothing, and the taker takes the rest from the player's line.
  spec rest = favor.price(side, old @bill) - old @shares.of(favor.giver)
  claim if succeeds and rest > 0 {
    @shares.of(favor.giver) == 0
      and @shares.of(favor.taker) == old @shares.of(favor.taker) + favor.price(side, @bill)
      and @shares.of(:you) == old @shares.of(:you) - rest
  }

  // It never touches the share of a friend who had no part in the favor.
  claim every other: Friend {
    other == :you or favor.involves(other) or @shares.of(other) == old @shares.of(other)
  }

  if not @is_in_play(favor) { fail Refusal.not_in_play }
  if not @has_both_people(favor) { fail Refusal.someone_is_away }
  price = favor.price(side, @bill)
  if price > @left_to_take_over(favor) { fail Refusal.too_little_to_take_over }
  from_giver = min(price, @shares.of(favor.giver))
  @shares.shift(favor.giver, favor.taker, from_giver)
  @shares.shift(:you, favor.taker, price - from_giver)
  @memories[favor].fate = :mentioned(price)
}

// A circle is listed even if there's still a secret in it.
pub fn Evening.circles(self) -> List<List<Favor>> { circles.find(@open_favors()) }

// Cancels every favor in a circle. No money moves.
pub fn Evening.cancel(edit self, circle: [Favor]) {
  spec everyone_accepts = every at in 0..circle.size {
    circle[(at + 1) % circle.size].to_taker >= circle[at].to_giver
  }

  spec can_be_spent = every favor in circle { old @can_spend(favor) }
  claim succeeds == (circles.is_circle(circle) and can_be_spent and everyone_accepts)
  claim if fails { identical(self, old self) }
  claim identical(self, Evening { ..old self, memories: @memories })
  claim every favor: Favor {
    circle.has(favor) or @memories.get(favor) == old @memories.get(favor)
  }

  claim if succeeds {
    every favor: Favor {
      @fate(favor) == if circle.has(favor) { some(Fate.canceled) } else { old @fate(favor) }
    }
  }

  // Nobody is cheated. Whoever loses a favor is let off one that they value at least as much, and
  // nobody loses two.
  claim if succeeds {
    every lost in circle {
      any debt in circle { debt.taker == lost.giver and debt.to_taker >= lost.to_giver }
    }
  }

  claim if succeeds {
    every a in circle {
      every b in circle { a == b or a.giver != b.giver }
    }
  }

  if not circles.is_circle(circle) { fail Refusal.not_a_circle }
  if not circle.all(favor => @is_in_play(favor)) { fail Refusal.not_in_play }
  if not circle.all(favor => @has_both_people(favor)) { fail Refusal.someone_is_away }
  if not circles.is_accepted(circle) { fail Refusal.not_accepted }
  for at, favor in circle {
    invariant every other: Favor {
      @memories.get(other) == (old @memories).get(other).map(memory => if circle[..at].has(other) {
        Memory { ..memory, fate: :canceled }
      } else {
        memory
      })
    }

    @memories[favor].fate = :canceled
  }

  prove every favor: Favor {
    is_newly_canceled(old self, self, favor) == circle.has(favor)
  }

  prove every at in 0..circle.size { is_repaid(old self, self, circle[at]) } by {
    repaid_by(old self, self, circle[at], circle[(at + 1) % circle.size])
  }
}

pub fn Evening.not_yet_asked(self) -> List<Friend> {
  claim every friend: Friend {
    result.has(friend) == (friend != :you and @is_present(friend) and not @asked.has(friend))
  }

  @company().filter(friend => not @asked.has(friend))
}

// The friends at the table who have a favor left to wake, in the order that they sit.
pub fn Evening.still_remembering(self) -> List<Friend> {
  claim every friend: Friend {
    result.has(friend)
      == (friend != :you and @is_present(friend) and not rulebook.has_none_left(self, friend))
  }

  @company().filter(friend => not @asleep_in(friend).is_empty())
}

// Whether asking could still turn up a favor that the player gave or took.
pub fn Evening.can_wake_players_favor(self) -> Bool {
  @company().any(friend => @asleep_in(friend).any(favor => favor.involves(:you)))
}

// The check only speaks of the friends' limits once they've all been asked.
pub fn Evening.limits_are_enough(self) -> Bool {
  claim result == rulebook.limits_are_enough(self)

  @not_yet_asked().is_empty() and feelings.can_please_everyone(self)
}

// A favor that woke could lower a limit that had just been kept to, so this waits for them all.
pub fn Evening.can_share_out(self) -> Bool {
  claim result == rulebook.can_share_out(self)

  @limits_are_enough() and @still_remembering().is_empty()
}

// Sets every share at once.
pub fn Evening.share_out(edit self) {
  claim succeeds == old @can_share_out()
  claim if fails { identical(self, old self) } else { rulebook.is_shared_out(old self, @shares) }
  claim identical(self, Evening { ..old self, shares: @shares })

  // The player's line is exactly $65, and the check can be paid.
  claim if succeeds { @shares.of(:you) == 65_00 and @can_pay() }

  // Nobody who's away is charged, and nobody who's there is past their limit, or driven off.
  claim if succeeds {
    every friend: Friend {
      if not @is_present(friend) {
        @shares.of(friend) == 0
      } else if friend != :you {
        @shares.of(friend) <= feelings.limit(self, friend) and feelings.is_willing(self, friend)
      } else {
        true
      }
    }
  }

  if not @can_share_out() { fail Refusal.not_ready_to_share }
  @shares = sharing.shared_out(self)
}

// How much of the player's line their card wouldn't cover.
pub fn Evening.shortfall(self) -> Int { max(0, @shares.of(:you) - card_limit) }

pub fn Evening.can_pay(self) -> Bool {
  spec everyone_is_asked = every friend: Friend {
    friend == :you or not @is_present(friend) or @asked.has(friend)
  }

  claim result == (everyone_is_asked and @shares.of(:you) <= 65_00)

  @not_yet_asked().is_empty() and @shortfall() == 0
}

pub fn Evening.pay(edit self) {
  claim succeeds == old @can_pay()
  claim identical(self, Evening { ..old self, is_paid: succeeds or old @is_paid })

  if not @can_pay() { fail Refusal.not_ready_to_pay }
  @is_paid = true
}

// There's another dinner after the first two, unless the player would dine alone.
pub fn Evening.can_go_on(self) -> Bool {
  @is_paid and @bill.year != :third and reunion.guests(self).size > 1
}

// Sits this evening's guests down to next year's dinner, with the favors as they stand.
pub fn Evening.go_on(edit self) {
  claim succeeds == old @can_go_on()
  claim if fails { identical(self, old self) }
  claim identical(@memories, old @memories)
  claim if succeeds {
    identical(@past, past.left_by(old self))
      and Int(@bill.year) == Int(old @bill.year) + 1
      and @shares.of(:you) == @bill.total
      and @asked.is_empty()
      and not @is_paid
  }

  claim if succeeds {
    every friend: Friend { @is_present(friend) == reunion.guests(old self).has(friend) }
  }

  if not @can_go_on() { fail Refusal.no_next_dinner }
  year = years.next(@bill.year) else panic("the third dinner is the last")
  bill = Bill(year, reunion.guests(self))
  spec guest = reunion.guests(self)[1]
  prove guest != :you and bill.party.has(guest)
  self = Evening { shares: Shares(bill.total), bill, memories: @memories, past: past.left_by(self) }
}
