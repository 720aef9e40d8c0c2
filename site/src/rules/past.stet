// What the earlier dinners have left behind.
import ./bill { Bill }
import ./evening { Evening, Memory }
import ./favors { Favor }
import ./feelings
import ./friends { Friend }
import ./years { Year }

// Which bill drove a friend off, and whether they couldn't afford it or were fed up.
pub data Parting { year: Year, is_broke: Bool }

pub type Past {
  // These begin with the first year's.
  pub readonly bills: List<Bill>,
  // The favors as they stood when tonight began.
  pub readonly memories: Map<Favor, Memory>,
  pub readonly driven_off: Map<Friend, Parting>,
}
  claim not @driven_off.has(:you)

pub fn Past.new() -> Past {
  claim result.bills.is_empty() and result.memories.is_empty() and result.driven_off.is_empty()

  Past { bills: [], memories: Map(), driven_off: Map() }
}

pub fn Past.has_spent(self, favor: Favor) -> Bool {
  @memories.get(favor) is some(memory) and memory.fate != :open
}

// The past as it will be a year after this evening.
pub fn left_by(evening: Evening) -> Past {
  claim identical(result.bills, evening.past.bills + [evening.bill])
  claim identical(result.memories, evening.memories)

  // Those who are driven off are just those who aren't willing, and an old reason stands.
  claim every friend: Friend {
    result.driven_off.has(friend) == (friend != :you and not feelings.is_willing(evening, friend))
  }

  claim every friend, parting in result.driven_off {
    parting == (evening.past.driven_off.get(friend) else Parting {
      year: evening.bill.year,
      is_broke: evening.shares.of(friend) > friend.purse(evening.bill.year),
    })
  }

  var driven_off = evening.past.driven_off
  for friend in evening.company() {
    mood = feelings.mood(evening, friend)
    if not mood.would_return {
      driven_off[friend] = Parting { year: evening.bill.year, is_broke: mood == :broke }
    }
  }

  Past { bills: evening.past.bills + [evening.bill], memories: evening.memories, driven_off }
}
