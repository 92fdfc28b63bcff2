// The working behind one settlement: wear that's taken off or paid back, then the category limits,
// then the deductible.
import fields
import ./belongings { Belonging }
import ./money { Usd }
import ./receipts { ReceiptLine }
import ./terms { Category }

// `value` is what it's worth after wear.
pub data ItemLine { belonging: Belonging, value: Usd }

// `limit_left` is what earlier settlements had left of the limit, and `covered` is the part of
// `value` that fits in that.
pub data CategoryLine { category: Category, value: Usd, limit_left: Usd, covered: Usd }

pub CategoryLine is fields.Fields

// `deductible` is the part of `deductible_left` that this settlement takes.
pub data Worksheet {
  items: List<ItemLine>,
  receipts: List<ReceiptLine> = [],
  categories: List<CategoryLine>,
  covered: Usd,
  deductible_left: Usd,
  deductible: Usd,
  payment: Usd,
}

pub fn Worksheet.has_only_receipts(self) -> Bool { @items.is_empty() and not @receipts.is_empty() }

pub fn Worksheet.replacement(self) -> Usd {
  claim result.units == @items.sum(it => it.belonging.price.units * it.belonging.quantity)

  @items.sum(it => it.belonging.replacement())
}

pub fn Worksheet.value(self) -> Usd {
  claim result.units == @items.sum(it => it.value.units)

  @items.sum(it => it.value)
}

pub fn Worksheet.wear(self) -> Usd {
  claim @value() + result == @replacement()

  @replacement() - @value()
}

pub fn Worksheet.paid_back(self) -> Usd {
  claim result.units == @receipts.sum(it => it.value.units)

  @receipts.sum(it => it.value)
}

pub fn Worksheet.over_limits(self) -> Usd {
  claim @covered + result == @value() + @paid_back()

  @value() + @paid_back() - @covered
}

pub fn covered_in(categories: [CategoryLine], category: Category) -> Usd {
  // The code and balance.stet both call this, so only this claim would notice a slip in it.
  claim if categories.any(it => it.category == category) {
    any line in categories { line.category == category and line.covered == result }
  } else {
    result == 0
  }

  categories.first_where(it => it.category == category)?.covered else 0
}
