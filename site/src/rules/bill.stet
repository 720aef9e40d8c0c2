// What was ordered, and what it comes to.
import ./friends { Friend }
import ./money

pub data Order { dishes: Text, cents: Size }

pub table order(friend: Friend) -> Order {
  :you    => Order { dishes: "risotto, house red", cents: 38_00 }
  :dee    => Order { dishes: "branzino, 2 negronis", cents: 64_00 }
  :marcus => Order { dishes: "ribeye, the Barolo", cents: 110_00 }
  :priya  => Order { dishes: "a salad, seltzer", cents: 26_50 }
  :theo   => Order { dishes: "lasagna, 2 beers", cents: 43_00 }
  :june   => Order { dishes: "scallops, spritz", cents: 52_00 }
  :gus    => Order { dishes: "osso buco, 2 tiramisu", cents: 65_00 }
  :noor   => Order { dishes: "gnocchi, mint tea", cents: 29_50 }
  :felix  => Order { dishes: "lobster, oysters", cents: 73_00 }
}

const prices: List<Size> = Friend.all.map(friend => order(friend).cents)

pub const subtotal: Size = prices.sum()

// Tax is 8.875%, to the nearest cent, and the tip is 20%.
pub const tax: Size = (subtotal * 8_875 + 50_000) / 100_000
pub const tip: Size = subtotal / 5
pub const total: Size = subtotal + tax + tip

const tabs: List<Int> = money.split(total, prices)

// What someone had, with their part of the tax and the tip.
pub fn tab(friend: Friend) -> Int { tabs[Int(friend)] }

expect (subtotal, tax, tip, total) == (501_00, 44_46, 100_20, 645_66)
expect Friend.all.map(tab) == [48_97, 82_48, 141_76, 34_15, 55_42, 67_01, 83_77, 38_02, 94_08]
