// The proof that a claim's money comes out right, however many settlements it has. None of this
// runs. Amounts here are in cents, which can't overflow in a proof.
import ../share/receipts { ReceiptLine }
import ../share/terms { Category }
import ../share/worksheets { CategoryLine, ItemLine, Worksheet, covered_in }
import ./ledger { Ledger, Settlement }

pub spec fn paid(book: Ledger) -> Int { book.settlements.sum(it => it.worksheet.payment.units) }

pub spec fn borne(book: Ledger) -> Int { book.settlements.sum(it => it.worksheet.deductible.units) }

spec fn limit(book: Ledger, category: Category) -> Int { book.terms.cover(category).limit.units }

spec fn worth_of(items: [ItemLine], receipts: [ReceiptLine], category: Category) -> Int {
  claim if (every it in items { it.value >= 0 }) and (every it in receipts { it.value >= 0 }) {
    result >= 0
  }

  items.sum(it => if it.belonging.category == category { it.value.units } else { 0 })
    + receipts.sum(it => if it.receipt.settled.category == category { it.value.units } else { 0 })
}

spec fn covered_on(sheet: Worksheet, category: Category) -> Int {
  covered_in(sheet.categories, category).units
}

spec fn worth(book: Ledger, category: Category) -> Int {
  book.settlements.sum(it => worth_of(it.worksheet.items, it.worksheet.receipts, category))
}

pub spec fn covered(book: Ledger, category: Category) -> Int {
  book.settlements.sum(it => covered_on(it.worksheet, category))
}

spec fn covered_in_all(book: Ledger, categories: [Category]) -> Int {
  categories.sum(it => covered(book, it))
}

pub spec fn within_limit(
  book: Ledger,
  items: [ItemLine],
  receipts: [ReceiptLine],
  category: Category,
) -> Int {
  min(worth_of(items, receipts, category), limit(book, category) - covered(book, category))
}

// Whether a worksheet applies what's left of the limits, and then what's left of the deductible.
pub spec fn is_next(book: Ledger, sheet: Worksheet) -> Bool {
  opaque

  applies_limits = every it: Category {
    worth_of(sheet.items, sheet.receipts, it) >= 0
      and covered_on(sheet, it) == within_limit(book, sheet.items, sheet.receipts, it)
  }

  applies_limits
    and sheet.covered.units == Category.all.sum(it => covered_on(sheet, it))
    and sheet.deductible.units
      == min(sheet.covered.units, book.terms.deductible.units - borne(book))
    and sheet.payment.units == sheet.covered.units - sheet.deductible.units
}

// Whether a category's line has the right figures: what these lines in it are worth, what the
// earlier settlements left of its limit, and the smaller of the two.
pub spec fn is_explained(
  book: Ledger,
  items: [ItemLine],
  receipts: [ReceiptLine],
  line: CategoryLine,
) -> Bool {
  opaque

  line.value.units == worth_of(items, receipts, line.category)
    and line.limit_left.units == limit(book, line.category) - covered(book, line.category)
    and line.covered == min(line.value, line.limit_left)
}

// Whether the settlements add up to what a single one for all of their lines would have been.
pub spec fn is_balanced(book: Ledger) -> Bool {
  opaque

  total = covered_in_all(book, Category.all)
  (every it: Category { covered(book, it) == min(worth(book, it), limit(book, it)) })
    and borne(book) == min(total, book.terms.deductible.units)
    and paid(book) == total - borne(book)
}

pub spec fn is_never_negative(sheet: Worksheet) -> Bool {
  sheet.payment >= 0
    and 0 <= sheet.deductible <= sheet.deductible_left
    and every line in sheet.categories { 0 <= line.covered <= line.limit_left }
}

pub proof fn stays_balanced(earlier: Ledger, added: Settlement, later: Ledger) {
  require is_next(earlier, added.worksheet)
  require identical(later.terms, earlier.terms)
  require identical(later.settlements, earlier.settlements + [added])
  claim if is_balanced(earlier) { is_balanced(later) }

  cover_grows(earlier, added.worksheet, later, Category.all)
}

proof fn cover_grows(earlier: Ledger, added: Worksheet, later: Ledger, categories: [Category]) {
  require every it: Category {
    covered(later, it) == covered(earlier, it) + covered_on(added, it)
  }

  spec growth = categories.sum(it => covered_on(added, it))
  claim covered_in_all(later, categories) == covered_in_all(earlier, categories) + growth
  claim if every it: Category { covered_on(added, it) >= 0 } { growth >= 0 }

  if categories.size > 0 {
    cover_grows(earlier, added, later, categories[..categories.size - 1])
  }
}

pub proof fn nobody_is_shortchanged(book: Ledger) {
  require is_balanced(book)

  spec deductible = book.terms.deductible.units

  // The insurer never pays past a limit, or before the policyholder has borne the deductible.
  claim every it: Category { covered(book, it) <= limit(book, it) }
  claim if paid(book) > 0 { borne(book) == deductible }

  // The policyholder never bears more than one deductible, and never owes anything.
  claim borne(book) <= deductible and paid(book) >= 0

  // The total depends on what was accepted, and not on how that was split among settlements.
  claim paid(book)
    == max(0, Category.all.sum(it => min(worth(book, it), limit(book, it))) - deductible)
}
