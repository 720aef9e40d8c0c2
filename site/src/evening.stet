// The state of the evening, and the things that the player can do to it. The rules that must always
// hold are claims on `Evening`, so no function can break them.
import ./bill
import ./favors { Favor }
import ./friends { Friend }
import ./shares { Shares }

// A favor that's mentioned has moved `price` cents of the bill. A spent favor is any that isn't
// open.
pub type Fate = open | mentioned(price: Size) | canceled

// A favor that has come up tonight. `is_told` means that the player has let its secret out.
pub data Memory { raised_by: Friend, is_told: Bool = false, fate: Fate = :open }

pub type Evening {
  pub readonly shares: Shares,
  // These are in the order that they came up.
  pub readonly memories: Map<Favor, Memory> = Map(),
  pub readonly asked: Set<Friend> = Set(),
}
  // People raise only events that they know about.
  claim every favor, memory in @memories { favor.is_remembered_by(memory.raised_by) }

pub type Refusal = not_a_friend | more_than_is_left

pub fn Evening.new() -> Evening { Evening { shares: Shares() } }

// The favors that a friend could still bring up.
pub fn Evening.asleep_in(self, friend: Friend) -> List<Favor> {
  Favor.all.filter(favor => favor.is_remembered_by(friend) and not @memories.has(favor))
}

// Someone who's asked for more than they had thinks of what they're owed, and anyone else thinks of
// what they owe. Failing that, they bring up whatever they remember.
fn Evening.comes_to_mind(self, friend: Friend, cents: Int) -> Favor? {
  asleep = @asleep_in(friend)
  is_pressed = cents > bill.tab(friend)
  fitting =
    asleep.first_where(favor => friend == if is_pressed { favor.giver } else { favor.taker })
  fitting else try asleep.first()
}

// Proposes a friend's share, and returns the favor that it wakes.
pub fn Evening.ask(edit self, friend: Friend, cents: Size) -> Favor? {
  claim succeeds == (friend != :you and cents <= old @shares.most_to_ask(friend))
  claim if fails { identical(self, old self) } else { @shares.of(friend) == cents }
  claim every favor, memory in old @memories { @memories.get(favor) == memory }

  // Every proposed share wakes a favor, until the friend has none left to remember.
  claim if succeeds { (result is none) == old @asleep_in(friend).is_empty() }
  claim if succeeds and result is some(favor) {
    not old @memories.has(favor) and @memories.get(favor) == Memory { raised_by: friend }
  }

  if friend == :you { fail Refusal.not_a_friend }
  if cents > @shares.most_to_ask(friend) { fail Refusal.more_than_is_left }
  woken = @comes_to_mind(friend, cents)
  @shares.set(friend, cents)
  @asked.add(friend)
  if woken is some(favor) { @memories[favor] = Memory { raised_by: friend } }

  woken
}
