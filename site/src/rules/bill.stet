// Who is at a dinner, what they ordered, and what it comes to.
import ./friends { Friend, friend_count }
import ./money
import ./years { Year }

pub data Order { dishes: Text, cents: Size }

pub table order(friend: Friend, year: Year) -> Order {
  :you    | _      => Order { dishes: "risotto, house red", cents: 38_00 }
  :dee    | _      => Order { dishes: "branzino, 2 negronis", cents: 64_00 }
  :marcus | _      => Order { dishes: "ribeye, the Barolo", cents: 110_00 }
  :priya  | :first => Order { dishes: "a salad, seltzer", cents: 26_50 }
  :priya  | _      => Order { dishes: "the lasagna", cents: 32_00 }
  :theo   | _      => Order { dishes: "lasagna, 2 beers", cents: 43_00 }
  :june   | _      => Order { dishes: "scallops, spritz", cents: 52_00 }
  :gus    | _      => Order { dishes: "osso buco, 2 tiramisu", cents: 65_00 }
  :noor   | _      => Order { dishes: "gnocchi, mint tea", cents: 29_50 }
  :felix  | _      => Order { dishes: "lobster, oysters", cents: 73_00 }
}

pub type Bill {
  pub readonly year: Year,
  // These are in the order that they sit.
  pub readonly party: List<Friend>,
  pub readonly subtotal: Size,
  pub readonly total: Size,
  prices: List<Size>,
  tabs: List<Int>,
}
  claim @party.has(:you)

  // The check covers those who are there, and nobody else.
  claim @prices.size == friend_count and @prices.sum() == @subtotal
  claim every friend: Friend {
    @prices[Int(friend)] == if @party.has(friend) { order(friend, @year).cents } else { 0 }
  }

  claim @subtotal <= @total <= 2000_00

  // A dinner with any friend costs more than the player's card takes.
  claim every friend in @party { friend == :you or @total > 65_00 }
  claim @tabs.size == friend_count and @tabs.sum() == @total
  claim every tab in @tabs { 0 <= tab <= @total }

fn prices_for(party: [Friend], year: Year) -> List<Size> {
  require party.has(:you)
  claim result.size == friend_count and 0 < result.sum() <= 110_00 * friend_count
  claim every friend: Friend {
    result[Int(friend)] == if party.has(friend) { order(friend, year).cents } else { 0 }
  }

  Friend.all.map(friend => if party.has(friend) { order(friend, year).cents } else { 0 })
}

// The check for the player and these guests.
pub fn Bill.new(year: Year, guests: [Friend]) -> Bill {
  claim result.year == year
  claim every friend: Friend {
    result.party.has(friend) == (friend == :you or guests.has(friend))
  }

  party = Friend.all.filter(friend => friend == :you or guests.has(friend))
  prices = prices_for(party, year)
  subtotal: Size = prices.sum()

  // Tax is 8.875%, to the nearest cent, and the tip is 20%.
  total: Size = subtotal + (subtotal * 8_875 + 50_000) / 100_000 + subtotal / 5
  Bill { year, party, subtotal, total, tabs: money.split(total, prices), prices }
}

// What someone had, with their part of the tax and the tip.
pub fn Bill.tab(self, friend: Friend) -> Int {
  claim 0 <= result <= 2000_00

  @tabs[Int(friend)]
}

test "the first check is for all nine" {
  bill = Bill(:first, Friend.all)
  expect (bill.subtotal, bill.total) == (501_00, 501_00 + 44_46 + 100_20)
  expect Friend.all.map(friend => bill.tab(friend))
    == [48_97, 82_48, 141_76, 34_15, 55_42, 67_01, 83_77, 38_02, 94_08]
}

test "from the second year Priya has the lasagna" {
  bill = Bill(each(Year.second, Year.third), Friend.all)
  expect (bill.subtotal, bill.total, bill.tab(:priya)) == (506_50, 652_75, 41_24)
}

test "a smaller party has a smaller check, and those who are away had nothing" {
  bill = Bill(:second, [:noor, :gus])
  expect bill.party == [:you, :gus, :noor] and bill.total == 170_76
  expect Friend.all.map(friend => bill.tab(friend)) == [48_97, 0, 0, 0, 0, 0, 83_77, 38_02, 0]
}
