// Something that was ruined, and what it's worth after wear. The page uses this too, to show a
// value as it's typed.
import ./money { Usd }
import ./terms { Category, Terms, WearRate }

pub type Description = Text
  where not it.is_blank() and it.char_count() <= 120, "Say what it is, in up to 120 characters."

pub type Quantity = Int where 1 <= it <= 9_999, "Enter a number from 1 to 9,999."
pub type Price = Usd where 0 < it <= 1_000_000, "Enter a price from $0.01 to $1,000,000."
pub type Years = Int where 0 <= it <= 999, "Enter whole years, from 0 to 999."
pub type Months = Int where 0 <= it <= 11, "Enter from 0 to 11 months."

// `price` is what one new one costs. The age is that on the day of the loss.
pub data Belonging {
  description: Description,
  category: Category,
  quantity: Quantity = 1,
  price: Price,
  years: Years,
  months: Months = 0,
}

pub fn Belonging.replacement(self) -> Usd {
  claim result.units == @price.units * @quantity

  @price * @quantity
}

// A rate in tenths of a percent, times an age in months, comes to this when nothing is left.
const worn_out = 1_000 * 12

pub fn Belonging.wear(self, rate: WearRate) -> Usd {
  // Wear never adds to what something is worth, or leaves the policyholder owing for it.
  claim 0 <= result <= @price * @quantity

  // Up to the whole price, it's the yearly rate times the age, rounded down to a cent.
  spec exact = @price.units * @quantity * min(rate.units * (12 * @years + @months), 12_000)
  claim result.units * 12_000 <= exact < (result.units + 1) * 12_000

  worn = min(rate.units * (12 * @years + @months), worn_out)
  Usd.units(@replacement().units * worn / worn_out)
}

pub fn Belonging.value(self, under: Terms) -> Usd {
  claim 0 <= result <= @replacement()
  claim result + @wear(under.cover(@category).wear_rate) == @replacement()

  @replacement() - @wear(under.cover(@category).wear_rate)
}
