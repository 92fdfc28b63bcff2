// The working behind one settlement: wear, then the category limits, then the deductible.
import fields
import ./belongings { Belonging }
import ./money { Usd }
import ./terms { Category }

// `value` is what it's worth after wear.
pub data ItemLine { belonging: Belonging, value: Usd }

// `limit_left` is what earlier settlements had left of the limit, and `covered` is the part of
// `value` that fits in that.
pub data CategoryLine { category: Category, value: Usd, limit_left: Usd, covered: Usd }

pub CategoryLine is fields.Fields

// `deductible` is the part of `deductible_left` that this settlement takes.
pub data Worksheet {
  items: List<ItemLine>,
  categories: List<CategoryLine>,
  covered: Usd,
  deductible_left: Usd,
  deductible: Usd,
  payment: Usd,
}

pub fn Worksheet.replacement(self) -> Usd { @items.sum(it => it.belonging.replacement()) }
pub fn Worksheet.value(self) -> Usd { @items.sum(it => it.value) }
pub fn Worksheet.wear(self) -> Usd { @replacement() - @value() }
pub fn Worksheet.over_limits(self) -> Usd { @value() - @covered }

pub fn covered_in(categories: [CategoryLine], category: Category) -> Usd {
  categories.first_where(it => it.category == category)?.covered else 0
}
