// Money is always a whole number of cents, so nothing is ever rounded away.

// Divides `amount` in proportion to `weights`. The odd cents are carried along to the later parts.
pub fn split(amount: Size, weights: [Size]) -> List<Int> {
  require weights.sum() > 0
  claim result.size == weights.size and result.sum() == amount
  claim every part in result { part >= 0 }

  whole: Int = weights.sum()
  var parts = List<Int>(), carry = 0
  for at, weight in weights {
    invariant 0 <= carry < whole and parts.sum() * whole + carry == amount * weights[..at].sum()

    due = amount * weight + carry
    parts.push(due / whole)
    carry = due % whole
  }

  parts
}

// Writes an amount with its cents, as in "$12.00".
pub fn exact(cents: Int) -> Text {
  sign = if cents < 0 { "−" } else { "" }
  "{sign}${cents.abs() / 100}.{(cents.abs() % 100).zero_pad(2)}"
}

// Writes an amount as someone would say it, as in "$12" or "$12.50".
pub fn spoken(cents: Int) -> Text { exact(cents).replace(".00", "") }

expect exact(5) == "$0.05" and exact(100_00) == "$100.00" and exact(-12_50) == "−$12.50"
expect spoken(100_00) == "$100" and spoken(12_50) == "$12.50"
expect split(100, [1, 1, 1]) == [33, 33, 34]

test "each part is within a cent of its exact proportion" (amount: u16, extra: List<u8>) {
  weights: List<Size> = [1] + extra.map(weight => Size(weight))
  whole: Int = weights.sum()
  for at, part in split(amount, weights) {
    expect (part * whole - Int(amount) * weights[at]).abs() < whole
  }
}

test "an amount reads back as the same number of cents" (cents: u32) {
  expect exact(cents).replace("$", "").replace(".", "").to_int() == Int(cents)
  expect exact(cents).find('.') == exact(cents).size - 3
}
