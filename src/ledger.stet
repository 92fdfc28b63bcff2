// A claim's terms and its settlements so far, from which the next one is worked out.
import ../share/belongings { Belonging }
import ../share/items { Item, Listing }
import ../share/money { Amount, Usd }
import ../share/receipts { ReceiptLine }
import ../share/terms { Category, Terms }
import ../share/worksheets { CategoryLine, ItemLine, Worksheet, covered_in }
import ./balance
import ./payback
import ./rules

// `limit` is the signer's limit at the time.
pub data Signature { signer_id: Text, limit: Amount, at: Moment }

// `items` has the declined ones too, by id.
pub data Settlement { items: Map<Text, Item>, worksheet: Worksheet, signature: Signature }

pub data Ledger { terms: Terms, settlements: List<Settlement> = [] }

pub fn Ledger.new(under: Terms) -> Ledger {
  claim balance.is_balanced(result)

  Ledger { terms: under }
}

// This is the claim's running total.
pub fn Ledger.paid(self) -> Usd {
  claim result.units == balance.paid(self)

  @settlements.sum(it => it.worksheet.payment)
}

pub fn Ledger.deductible_taken(self) -> Usd {
  claim result.units == balance.borne(self)

  @settlements.sum(it => it.worksheet.deductible)
}

pub fn Ledger.limit_used(self, category: Category) -> Usd {
  claim result.units == balance.covered(self, category)

  @settlements.sum(it => covered_in(it.worksheet.categories, category))
}

// The figures that a belonging was settled on, or none if it wasn't settled or was declined.
pub fn Ledger.settled(self, item_id: Str) -> Belonging? {
  // The code and the rules both call this, so only this claim would notice a slip in it.
  claim if @settlements.any(it => it.items.has(item_id)) {
    any earlier in @settlements {
      earlier.items.get(item_id) is some(item) and result == item.counted()?.as_belonging()
    }
  } else {
    result is none
  }

  signed = try @settlements.first_where(it => it.items.has(item_id))
  signed.items.get(item_id)?.counted()?.as_belonging()
}

// How many of each item have been replaced, by id.
pub fn Ledger.replaced(self) -> Map<Text, Int> {
  claim every id: Text {
    (result.get(id) else 0) == payback.replaced(@settlements, id)
  }

  var counts = Map<Text, Int>()
  for signed in @settlements {
    for line in signed.worksheet.receipts {
      counts.get_or_insert(line.receipt.item_id, 0) += line.receipt.purchase.quantity
    }
  }

  counts
}

// Returns what the next settlement would be, if it were for these belongings and receipts.
pub fn Ledger.work_out(self, accepted: [Listing]) -> Worksheet {
  spec belongings = accepted.filter_map(it => it.as_belonging())
  claim result.items == belongings.map(it => ItemLine { belonging: it, value: it.value(@terms) })
  claim result.items.map(it => it.belonging) == belongings
  claim result.receipts.map(it => it.receipt) == accepted.filter_map(it => it.as_receipt())
  claim every line in result.receipts {
    line.receipt.is_explained_by(line, payback.replaced(@settlements, line.receipt.item_id), @terms)
  }

  claim balance.is_next(self, result)

  // These are the figures by which a statement explains its payment.
  claim result.categories.map(it => it.category) == Category.all
  claim every line in result.categories {
    balance.is_explained(self, result.items, result.receipts, line)
  }

  claim result.deductible_left.units == @terms.deductible.units - balance.borne(self)

  // No settlement asks for money back, or shows less than nothing left.
  claim if balance.is_balanced(self) { balance.is_never_negative(result) }

  items = accepted
    .filter_map(it => it.as_belonging())
    .map(belonging => ItemLine { belonging, value: belonging.value(@terms) })
  replaced = @replaced()
  receipts = accepted
    .filter_map(it => it.as_receipt())
    .map(receipt => receipt.line(replaced.get(receipt.item_id) else 0, @terms))
  categories = Category.all.map(category => @apply_limit(items, receipts, category))
  covered = Category.all.sum(category => covered_in(categories, category))
  deductible_left = @terms.deductible - @deductible_taken()
  deductible = min(covered, deductible_left)
  Worksheet {
    items,
    receipts,
    categories,
    covered,
    deductible_left,
    deductible,
    payment: covered - deductible,
  }
}

fn Ledger.apply_limit(
  self,
  items: [ItemLine],
  receipts: [ReceiptLine],
  category: Category,
) -> CategoryLine {
  claim result.category == category
  claim result.covered.units == balance.within_limit(self, items, receipts, category)
  claim balance.is_explained(self, items, receipts, result)

  value = items.sum(it => if it.belonging.category == category { it.value } else { 0 })
    + receipts.sum(it => if it.receipt.settled.category == category { it.value } else { 0 })
  limit_left = @terms.cover(category).limit - @limit_used(category)
  CategoryLine { category, value, limit_left, covered: min(value, limit_left) }
}

// An item with no ruling counts as it's listed, which is for an estimate.
pub fn accepted_in(items: Map<Text, Item>) -> List<Listing> {
  claim result == items.values()
    .filter_map(it => if it.ruling is none { some(it.listed) } else { rules.awarded(it) })
  claim if every _, item in items { item.ruling is not none } {
    result == items.values().filter_map(rules.awarded)
  }

  items.values().filter_map(item => item.counted())
}

pub fn Ledger.settle(edit self, items: Map<Text, Item>, signature: Signature) {
  spec due = (old self).work_out(accepted_in(items))
  claim identical(@terms, old @terms)
  claim identical(
    @settlements,
    old @settlements + [Settlement { items, worksheet: due, signature }],
  )
  claim if balance.is_balanced(old self) { balance.is_balanced(self) }
  claim every it: Category { balance.covered(self, it) <= @terms.cover(it).limit.units }

  settlement = Settlement { items, worksheet: @work_out(accepted_in(items)), signature }
  spec earlier = self
  spec added = settlement
  @settlements.push(settlement)
  proof balance.stays_balanced(earlier, added, self)
}
