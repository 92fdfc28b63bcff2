// Something that was ruined, and what it's worth after wear. The page uses this too, to show a
// value as it's typed.
import ./money { Usd }
import ./terms { Category, Cover, Terms }

pub type Description = Text
  where not it.is_blank() and it.char_count() <= 120, "Say what it is, in up to 120 characters."

pub type Quantity = Int where 1 <= it <= 9_999, "Enter a number from 1 to 9,999."
pub type Price = Usd where 0 < it <= 1_000_000, "Enter a price from $0.01 to $1,000,000."
pub type Years = Int where 0 <= it <= 999, "Enter whole years, from 0 to 999."
pub type Months = Int where 0 <= it <= 11, "Enter from 0 to 11 months."

// `price` is what one new one costs. The age is that on the day of the loss.
pub data Belonging {
  description: Description,
  category: Category,
  quantity: Quantity = 1,
  price: Price,
  years: Years,
  months: Months = 0,
}

pub fn Belonging.replacement(self) -> Usd {
  claim result.units == @price.units * @quantity

  @price * @quantity
}

// A rate in tenths of a percent, times an age in months, comes to this when nothing is left.
const worn_out = 1_000 * 12

pub fn Belonging.wear(self, cover: Cover) -> Usd {
  // Wear never adds to what something is worth, or takes more of its price than the ceiling.
  claim 0 <= result <= @price * @quantity
  claim result.units * 1_000 <= @price.units * @quantity * cover.wear_ceiling.units

  // Up to the ceiling, it's the yearly rate times the age, rounded down to a cent.
  spec share = min(cover.wear_rate.units * (12 * @years + @months), cover.wear_ceiling.units * 12)
  claim result.units * 12_000 <= @price.units * @quantity * share < (result.units + 1) * 12_000

  @wear_on(@quantity, cover)
}

// The wear on just this many of them.
pub fn Belonging.wear_on(self, count: Int, cover: Cover) -> Usd {
  claim result.units == @wear_in_cents(count, cover)

  worn = min(cover.wear_rate.units * (12 * @years + @months), cover.wear_ceiling.units * 12)
  Usd.units(@price.units * count * worn / worn_out)
}

pub spec fn Belonging.wear_in_cents(self, count: Int, cover: Cover) -> Int {
  share = min(cover.wear_rate.units * (12 * @years + @months), cover.wear_ceiling.units * 12)
  @price.units * count * share / 12_000
}

// Whether it would have lost more with no ceiling.
pub fn Belonging.is_held_at_ceiling(self, cover: Cover) -> Bool {
  @wear(cover) < @wear(Cover { ..cover, wear_ceiling: 100 })
}

pub fn Belonging.value(self, under: Terms) -> Usd {
  claim 0 <= result <= @replacement()
  claim result + @wear(under.cover(@category)) == @replacement()

  @replacement() - @wear(under.cover(@category))
}
