// What the earlier dinners have left behind.
import ./bill { Bill }
import ./evening { Evening, Memory }
import ./favors { Favor }
import ./feelings
import ./friends { Friend }
import ./years { Year }

// Which bill drove a friend off, and whether they couldn't afford it or were fed up.
pub data Parting { year: Year, is_broke: Bool }

pub type Past {
  // These begin with the first year's.
  pub readonly bills: List<Bill>,
  // The favors as they stood when tonight began.
  pub readonly memories: Map<Favor, Memory>,
  pub readonly driven_off: Map<Friend, Parting>,
  // What last year's bill adds to each guest's fair share, in cents.
  pub readonly carried: Map<Friend, Int>,
}
  // Nobody who came back was pushed further than their patience.
  claim every friend, cents in @carried { -friend.patience <= cents <= 20_00 }
  claim not @driven_off.has(:you)

pub fn Past.new() -> Past {
  claim result.bills.is_empty() and result.memories.is_empty() and result.driven_off.is_empty()
  claim result.carried.is_empty()

  Past { bills: [], memories: Map(), driven_off: Map(), carried: Map() }
}

pub fn Past.carried_by(self, friend: Friend) -> Int {
  claim result == (@carried.get(friend) else 0) and -20_00 <= result <= 20_00

  @carried.get(friend) else 0
}

pub fn Past.has_spent(self, favor: Favor) -> Bool {
  @memories.get(favor) is some(memory) and memory.fate != :open
}

// Whether tonight's bill, as it stands, is more than someone at the table will take.
fn drives_anyone_off(evening: Evening) -> Bool {
  claim result == any friend: Friend {
    evening.asked.has(friend) and not feelings.is_willing(evening, friend)
  }

  evening.company().any(friend => not feelings.mood(evening, friend).would_return)
}

// What a friend remembers of tonight's bill. Someone who wasn't there remembers nothing.
pub spec fn remembered(evening: Evening, friend: Friend) -> Int {
  if not evening.asked.has(friend) or not feelings.is_willing(evening, friend) { return 0 }
  nobody_left = every other: Friend {
    not evening.asked.has(other) or feelings.is_willing(evening, other)
  }

  if feelings.is_treated(evening, friend) and nobody_left { return 20_00 }
  -max(0, evening.shares.of(friend) - feelings.fair_share(evening, friend))
}

// The past as it will be a year after this evening.
pub fn left_by(evening: Evening) -> Past {
  claim identical(result.bills, evening.past.bills + [evening.bill])
  claim identical(result.memories, evening.memories)

  // Those who are driven off are just those who aren't willing, and an old reason stands.
  claim every friend: Friend {
    result.driven_off.has(friend) == (friend != :you and not feelings.is_willing(evening, friend))
  }

  claim every friend, parting in result.driven_off {
    parting == (evening.past.driven_off.get(friend) else Parting {
      year: evening.bill.year,
      is_broke: evening.shares.of(friend) > friend.purse(evening.bill.year),
    })
  }

  claim every friend: Friend { result.carried_by(friend) == remembered(evening, friend) }

  is_soured = drives_anyone_off(evening)
  var driven_off = evening.past.driven_off, carried = Map<Friend, Int>()
  company = evening.company()
  for at, friend in company {
    invariant every other: Friend {
      driven_off.get(other)
        == if company[..at].has(other) and not feelings.is_willing(evening, other) {
          some(Parting {
            year: evening.bill.year,
            is_broke: evening.shares.of(other) > other.purse(evening.bill.year),
          })
        } else {
          evening.past.driven_off.get(other)
        }
    }

    invariant every other: Friend {
      (carried.get(other) else 0)
        == if company[..at].has(other) { remembered(evening, other) } else { 0 }
    }

    mood = feelings.mood(evening, friend)
    match mood {
      :fed_up | :broke => driven_off[friend] = Parting {
        year: evening.bill.year,
        is_broke: mood == :broke,
      }
      :grumbling =>
        carried[friend] = feelings.fair_share(evening, friend) - evening.shares.of(friend)
      :treated if not is_soured => carried[friend] = feelings.treat
      else => {}
    }
  }

  Past {
    bills: evening.past.bills + [evening.bill],
    memories: evening.memories,
    driven_off,
    carried,
  }
}
