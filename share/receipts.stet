// A replacement for a settled item, and how much of that item's wear it wins back. The page uses
// this too, to show a worth as it's typed.
import time
import ./belongings { Belonging, Quantity }
import ./money { Usd }
import ./terms { Terms }

pub type Spent = Usd where it > 0, "Enter a sum over $0."

// `spent` is the sum for all of them.
pub data Purchase { quantity: Quantity = 1, spent: Spent, day: time.Date }

// `settled` has the figures that the item was settled on, which never change.
pub data Receipt { item_id: Text, settled: Belonging, purchase: Purchase }

// `wear` is what was taken off the ones that this receipt replaces, and `value` is its worth.
pub data ReceiptLine {
  receipt: Receipt,
  replaced_before: Int,
  wear: Usd,
  shortfall: Usd,
  value: Usd,
}

pub fn Receipt.full_price(self) -> Usd { @settled.price * @purchase.quantity }

// The wear is the difference of two rounded totals, so an item's receipts lose no cent between
// them.
pub fn Receipt.line(self, replaced_before: Int, under: Terms) -> ReceiptLine {
  claim @is_explained_by(result, replaced_before, under)
  claim result.receipt == self and result.value >= 0

  // Nobody gains by it. With what was paid after wear, it comes to no more than they spent.
  claim result.value == 0 or @full_price() - result.wear + result.value <= @purchase.spent

  cover = under.cover(@settled.category)
  wear = @settled.wear_on(replaced_before + @purchase.quantity, cover)
    - @settled.wear_on(replaced_before, cover)
  shortfall = max(@full_price() - @purchase.spent, 0)
  ReceiptLine { receipt: self, replaced_before, wear, shortfall, value: max(wear - shortfall, 0) }
}

pub spec fn Receipt.is_explained_by(self, line: ReceiptLine, before: Int, under: Terms) -> Bool {
  opaque

  (cover, count) = (under.cover(@settled.category), @purchase.quantity)
  line.receipt == self
    and line.replaced_before == before
    and line.wear.units
      == @settled.wear_in_cents(before + count, cover) - @settled.wear_in_cents(before, cover)
    and line.shortfall.units == max(0, @settled.price.units * count - @purchase.spent.units)
    and line.value.units == max(0, line.wear.units - line.shortfall.units)
}
