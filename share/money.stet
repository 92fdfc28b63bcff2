pub type Usd = Decimal(2)

// A sum that someone types. The upper limit keeps every total far from overflowing.
pub type Amount = Usd where 0 <= it <= 10_000_000, "Enter an amount from $0 to $10,000,000."

pub fn dollars(amount: Usd) -> Text {
  (sign, cents) = (if amount < 0 { "−" } else { "" }, amount.units.abs())
  "{sign}${(cents / 100).with_commas()}.{(cents % 100).zero_pad(2)}"
}

expect dollars(1_020.05) == "$1,020.05" and dollars(0) == "$0.00" and dollars(-0.5) == "−$0.50"
