pub type Usd = Decimal(2)

// A sum that someone types. The upper limit keeps every total far from overflowing.
pub type Amount = Usd where 0 <= it <= 10_000_000, "Enter an amount from $0 to $10,000,000."
