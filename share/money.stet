// Amounts are Australian dollars and cents, with GST included.

pub type Dollars = Decimal(2)

pub type Price = Dollars where 0 <= it <= 1_000_000, "Enter a price from $0 to $1,000,000."

// Writes an amount as a quote does, with cents only if there are some. The page and the mail both
// use this, so that they agree whatever language a browser is set to.
pub fn dollars(amount: Dollars) -> Text {
  (whole, cents) = (amount.units / 100, amount.units % 100)
  if cents == 0 { "${whole.with_commas()}" } else { "${whole.with_commas()}.{cents.zero_pad(2)}" }
}

// Writes the lowest and the highest of these, or one figure if they're equal.
pub fn price_range(totals: [Dollars]) -> Text {
  (lowest, highest) = (totals.min() else 0, totals.max() else 0)
  if lowest == highest { dollars(lowest) } else { "{dollars(lowest)} to {dollars(highest)}" }
}

// One owner's part of a total, to the nearest dollar.
pub fn even_share(total: Dollars, owners: Int) -> Dollars {
  require owners > 0, total >= 0

  // It's whole dollars, and within 50 cents of the exact share. A half rounds up.
  claim result.units % 100 == 0
  claim -50 * owners < result.units * owners - total.units <= 50 * owners

  Dollars.units((total.units + 50 * owners) / (100 * owners) * 100)
}

expect even_share(100, 3) == 33 and even_share(200, 3) == 67
expect dollars(0) == "$0"
expect dollars(12_400) == "$12,400"
expect dollars(1_250.05) == "$1,250.05"
expect dollars(0.5) == "$0.50"

test "an amount reads back from how it's written" (cents: u32) {
  written = dollars(Dollars.units(cents))
  expect Dollars.read(written.replace("$", "").replace(",", "")) == Dollars.units(cents)
}
