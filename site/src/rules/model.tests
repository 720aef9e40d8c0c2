// A plain version of all three dinners, written from the rules' words. It shares only the tables of
// friends and favors with the game.
import ./evening { Evening }
import ./favors { Favor, Side, kept_from }
import ./feelings
import ./friends { Friend, others }
import ./games
import ./moves { Move }
import ./reunion

data Model {
  year: Int = 1,
  here: List<Friend> = Friend.all,
  gone: List<Friend> = [],
  pays: Map<Friend, Int> = Map(),
  asked: List<Friend> = [],
  last_year: Map<Friend, Int> = Map(),
  awake: List<Favor> = [],
  told: List<Favor> = [],
  spent: List<Favor> = [],
  // What tonight's mentions and circles have added to each fair share.
  tonight: Map<Friend, Int> = Map(),
}

fn Model.food(self, friend: Friend) -> Int {
  if not @here.has(friend) { return 0 }
  [
    38_00,
    64_00,
    110_00,
    if @year == 1 { 26_50 } else { 32_00 },
    43_00,
    52_00,
    65_00,
    29_50,
    73_00,
  ][Int(friend)]
}

fn Model.food_before(self, seat: Int) -> Int { Friend.all[..seat].sum(friend => @food(friend)) }

fn Model.total(self) -> Int { (@food_before(9) * 128_875 + 50_000) / 100_000 }

fn Model.had(self, friend: Friend) -> Int {
  @total() * @food_before(Int(friend) + 1) / @food_before(9)
    - @total() * @food_before(Int(friend)) / @food_before(9)
}

fn Model.share(self, friend: Friend) -> Int {
  if friend == :you { @total() - @pays.values().sum() } else { @pays.get(friend) else 0 }
}

fn Model.is_secret(self, favor: Favor) -> Bool {
  @awake.has(favor) and kept_from(favor) is not none and not @told.has(favor)
}

fn Model.is_thread(self, favor: Favor) -> Bool {
  @awake.has(favor) and not @spent.has(favor) and not @is_secret(favor)
}

fn Model.fair(self, friend: Friend) -> Int {
  nagging = @awake.filter(
    favor => favor.giver == friend
      and not @spent.has(favor)
      and not (@is_secret(favor) and kept_from(favor) == friend)
  )
  @had(friend)
    + (@last_year.get(friend) else 0)
    + (@tonight.get(friend) else 0)
    - nagging.sum(favor => favor.to_giver / 10)
}

fn Model.purse(self, friend: Friend) -> Int {
  if friend == :theo and @year > 1 { 40_00 } else { friend.first_purse }
}

fn Model.limit(self, friend: Friend) -> Int { min(@purse(friend), @fair(friend) + friend.patience) }

fn Model.leaving(self) -> List<Friend> { @asked.filter(friend => @share(friend) > @limit(friend)) }

fn Model.asleep(self, friend: Friend) -> List<Favor> {
  Favor.all[..14 + 2 * @year].filter(
    favor => favor.is_remembered_by(friend) and not @awake.has(favor)
  )
}

// Begins with everyone at their limit, and takes back a cent at a time from whoever is furthest
// over what they think is fair, or from the last of them in seat order.
fn Model.share_out(edit self) -> Bool {
  company = @here[1..]
  if company.any(friend => not @asleep(friend).is_empty()) { return false }
  fair = company.map(friend => @fair(friend))
  var pays = company.map(friend => @limit(friend))
  spare = pays.sum() - (@total() - 65_00)
  if @asked.size < company.size or pays.any(cents => cents < 0) or spare < 0 { return false }
  for _ in 0..spare {
    var furthest: Int? = none
    for at, cents in pays {
      is_further = furthest.map(other => cents - fair[at] >= pays[other] - fair[other]) else true
      if cents > 0 and is_further { furthest = at }
    }

    pays[furthest else panic("nobody is paying")] -= 1
  }

  for at, friend in company { @pays[friend] = pays[at] }

  true
}

fn Model.is_treated(self, friend: Friend) -> Bool {
  @asked.has(friend)
    and @share(:you) > @had(:you)
    and @share(friend) <= min(@purse(friend), min(@had(friend), @fair(friend)) - 20_00)
}

fn Model.guests(self) -> List<Friend> {
  lost = @gone + @leaving()
  var coming = Set.of(Friend.all.filter(friend => friend == :you or @is_treated(friend)))
  ties = @awake.filter(
    favor => @is_thread(favor) and not lost.has(favor.giver) and not lost.has(favor.taker)
  )
  for _ in 0..9 {
    for favor in ties {
      if coming.has(favor.giver) { coming.add(favor.taker) }
      if coming.has(favor.taker) { coming.add(favor.giver) }
    }
  }

  Friend.all.filter(friend => coming.has(friend))
}

// Returns false if the move is refused. A circle is always one that closes up.
fn Model.play(edit self, move: Move) -> Bool {
  match move {
    :ask(friend, cents) => {
      if friend == :you or not @here.has(friend) or cents > @share(friend) + @share(:you) {
        return false
      }

      asleep = @asleep(friend)
      fitting = asleep.filter(
        favor => friend == if cents > @had(friend) { favor.giver } else { favor.taker }
      )
      if (fitting + asleep).first() is some(favor) { @awake.push(favor) }
      @pays[friend] = cents
      if not @asked.has(friend) { @asked.push(friend) }
    }
    :tell(favor) => {
      if not (@is_secret(favor) and @here.has(favor.giver) and @here.has(favor.taker)) {
        return false
      }

      @told.push(favor)
    }
    :mention(favor, side) => {
      (giver, taker) = (favor.giver, favor.taker)
      price = min(favor.worth(side), @had(giver))
      room = @share(giver) + if giver == :you or taker == :you { 0 } else { @share(:you) }
      if not (@is_thread(favor) and @here.has(giver) and @here.has(taker) and price <= room) {
        return false
      }

      if giver != :you { @pays[giver] = max(0, @share(giver) - price) }
      if taker != :you { @pays[taker] = @share(taker) + price }
      @tonight.get_or_insert(giver, 0) -= favor.to_giver
      @tonight.get_or_insert(taker, 0) += min(price, favor.to_taker)
      @spent.push(favor)
    }
    :cancel(circle) => {
      for favor in circle {
        is_repaid =
          circle.any(debt => debt.taker == favor.giver and debt.to_taker >= favor.to_giver)
        if not (@is_thread(favor) and @here.has(favor.giver) and is_repaid) { return false }
      }

      for favor in circle { @tonight.get_or_insert(favor.taker, 0) += 10_00 }

      @spent.extend(circle)
    }
    :share_out => return @share_out()
    :pay => return @asked.size == @here.size - 1 and @share(:you) <= 65_00
    :go_on => {
      if @year == 3 or @guests().size == 1 { return false }
      last_year = Map.of(
        @asked,
        friend => (
          friend,
          if @is_treated(friend) and @leaving().is_empty() {
            20_00
          } else {
            min(0, @fair(friend) - @share(friend))
          },
        ),
      )
      self = Model {
        year: @year + 1,
        here: @guests(),
        gone: @gone + @leaving(),
        last_year,
        awake: @awake,
        told: @told,
        spent: @spent,
      }
    }
  }

  true
}

// Makes the move in both, and expects them to agree.
fn make(edit evening: Evening, edit model: Model, move: Move) {
  next = moves.after(evening, move)
  expect (next is not none) == model.play(move)
  evening = next else return
  expect evening.bill.party == model.here and evening.memories.keys() == model.awake
  expect evening.shares.lines == Friend.all.map(friend => model.share(friend))
  expect Friend.all.all(friend => evening.bill.tab(friend) == model.had(friend))
  expect evening.company().all(friend => feelings.fair_share(evening, friend) == model.fair(friend))
  expect reunion.guests(evening).sorted_by(friend => Int(friend)) == model.guests()
}

type Step = ask(Friend, u8) | tell(Favor) | mention(Favor, Side) | cancel(u8) | share_out
type Steps = List<Step> where it.size <= 12

// After the steps everyone is asked for their limit, or for nothing if they're in `let_off`. The
// player may try to share it out, and the scapegoat then pays whatever the player's card can't.
data Dinner { steps: Steps, let_off: Set<Friend>, shares_out: Bool, scapegoat: u8 }

fn dine(edit evening: Evening, edit model: Model, dinner: Dinner) {
  for step in dinner.steps {
    circles = evening.circles()
    move: Move = match step {
      :ask(friend, dollars) => :ask(friend, Int(dollars) * 100)
      :tell(favor) => :tell(favor)
      :mention(favor, side) => :mention(favor, side)
      :cancel(pick) => :cancel(circles.get(pick % max(1, circles.size)) else continue)
      :share_out => :share_out
    }

    make(edit evening, edit model, move)
  }

  // Each ask may wake a favor that lowers a limit, so this goes round three times.
  for friend in others + others + others {
    most = min(feelings.limit(evening, friend), evening.shares.most_to_ask(friend) - 65_00)
    make(
      edit evening,
      edit model,
      :ask(friend, if dinner.let_off.has(friend) { 0 } else { max(0, most) }),
    )
  }

  if dinner.shares_out { make(edit evening, edit model, :share_out) }
  company = evening.company()
  scapegoat = company[dinner.scapegoat % company.size]
  make(
    edit evening,
    edit model,
    :ask(scapegoat, evening.shares.of(scapegoat) + evening.shortfall()),
  )
  make(edit evening, edit model, :pay)
  expect evening.is_paid
  make(edit evening, edit model, :go_on)
}

test "three dinners go just as they do in a plain version" (
  clears_the_air: Bool,
  first: Dinner,
  second: Dinner,
  third: Dinner,
) {
  set_time_limit(120s)
  var evening = Evening(), model = Model {}
  if clears_the_air {
    for move in games.all_nine().filter(move => move != :pay) {
      make(edit evening, edit model, move)
    }
  }

  for dinner in [first, second, third] {
    if not evening.is_paid { dine(edit evening, edit model, dinner) }
  }

  expect evening.is_paid
}
