// The proof that no item gets back more wear than was taken off it, or has more replaced than were
// settled. It follows from the rules that every change keeps. None of this runs, and amounts are in
// cents.
import ../share/belongings { Belonging }
import ../share/items { Item }
import ../share/receipts { Receipt, ReceiptLine }
import ../share/terms { Terms }
import ./claim_file { ClaimFile }
import ./ledger { Ledger, Settlement, accepted_in }
import ./rules { Actor }

spec fn count_in(lines: [ReceiptLine], item_id: Str) -> Int {
  lines.sum(it => if it.receipt.item_id == item_id { it.receipt.purchase.quantity } else { 0 })
}

spec fn value_in(lines: [ReceiptLine], item_id: Str) -> Int {
  lines.sum(it => if it.receipt.item_id == item_id { it.value.units } else { 0 })
}

pub spec fn replaced(signed: [Settlement], item_id: Str) -> Int {
  signed.sum(it => count_in(it.worksheet.receipts, item_id))
}

spec fn paid_back(signed: [Settlement], item_id: Str) -> Int {
  signed.sum(it => value_in(it.worksheet.receipts, item_id))
}

spec fn wear_of(settled: Belonging, count: Int, under: Terms) -> Int {
  settled.wear_in_cents(count, under.cover(settled.category))
}

// What an item's receipts come to is never more than the wear on those that they replaced.
spec fn is_within_bounds(book: Ledger, item_id: Str) -> Bool {
  (count, paid) = (replaced(book.settlements, item_id), paid_back(book.settlements, item_id))
  settled = book.settled(item_id) else return count == 0 and paid == 0
  0 <= count <= settled.quantity and paid <= wear_of(settled, count, book.terms)
}

spec fn has_room(book: Ledger, receipt: Receipt) -> Bool {
  book.settled(receipt.item_id) == receipt.settled
    and replaced(book.settlements, receipt.item_id) + receipt.purchase.quantity
      <= receipt.settled.quantity
}

spec fn has_room_for(book: Ledger, item: Item) -> Bool {
  (item.listed is not :receipt(listed) or has_room(book, listed))
    and (rules.awarded(item) is not some(:receipt(agreed)) or has_room(book, agreed))
}

spec fn target(item: Item) -> Text? { item.listed.as_receipt()?.item_id }

spec fn has_one_receipt_each(items: Map<Text, Item>) -> Bool {
  every id, item in items {
    every other_id, other in items {
      id == other_id or target(item) is none or target(item) != target(other)
    }
  }
}

spec fn is_sound(file: ClaimFile) -> Bool {
  (every item_id: Text { is_within_bounds(file.ledger, item_id) })
    and (every _, item in file.open_items { has_room_for(file.ledger, item) })
    and has_one_receipt_each(file.open_items)
}

pub proof fn nothing_is_paid_back_twice(file: ClaimFile, item_id: Text) {
  require is_sound(file)

  spec book = file.ledger
  claim match book.settled(item_id) {
    some(settled) => replaced(book.settlements, item_id) <= settled.quantity
      and paid_back(book.settlements, item_id)
        <= settled.wear(book.terms.cover(settled.category)).units
    none => replaced(book.settlements, item_id) == 0 and paid_back(book.settlements, item_id) == 0
  }
}

// A new claim is sound, and so is any that was saved before there were receipts.
pub proof fn starts_sound(file: ClaimFile) {
  require every signed in file.ledger.settlements { signed.worksheet.receipts.is_empty() }
  require every _, item in file.open_items { item.listed is :belonging(_) }
  claim is_sound(file)
}

// `State.rules` holds every change to these six.
pub proof fn stays_sound(was: ClaimFile, now: ClaimFile, actor: Actor, current: Terms) {
  require is_sound(was)
  require rules.keeps_settlements(was, now), rules.keeps_terms(was, now, actor, current)
  require rules.settles_items_once(was, now), rules.pays_what_is_due(was, now)
  require rules.lists_fitting_receipts(was, now), rules.corrects_within_bounds(was, now)
  claim is_sound(now)

  spec lines = new_lines(was.ledger, now.ledger)
  prove every item_id: Text { grows_by(was.ledger, now.ledger, lines, item_id) } by {
    ledger_grows(was.ledger, now.ledger, item_id)
  }

  prove every item_id: Text { comes_from_one_item(was, now, lines, item_id) } by {
    lines_follow_items(was, now, item_id)
  }

  prove every item_id: Text { is_within_bounds(now.ledger, item_id) } by {
    item_stays_within_bounds(was, now, lines, item_id)
  }

  prove every id, item in now.open_items { has_room_for(now.ledger, item) } by {
    open_item_keeps_room(was, now, lines, id, item)
  }

  stays_one_each(was, now)
}

// ## The steps of that proof

spec fn new_lines(was: Ledger, now: Ledger) -> [ReceiptLine] {
  added = now.settlements.get(was.settlements.size) else return []
  added.worksheet.receipts
}

spec fn grows_by(was: Ledger, now: Ledger, lines: [ReceiptLine], item_id: Str) -> Bool {
  opaque

  replaced(now.settlements, item_id)
      == replaced(was.settlements, item_id) + count_in(lines, item_id)
    and paid_back(now.settlements, item_id)
      == paid_back(was.settlements, item_id) + value_in(lines, item_id)
    and (was.settled(item_id) is none
      or (now.settled(item_id) == was.settled(item_id) and now.terms == was.terms))
}

proof fn ledger_grows(was: Ledger, now: Ledger, item_id: Str) {
  spec size = was.settlements.size

  require size <= now.settlements.size <= size + 1, now.settlements[..size] == was.settlements
  require size == 0 or now.terms == was.terms

  claim grows_by(was, now, new_lines(was, now), item_id)

  sums_agree(now.settlements[..size], was.settlements, item_id)
}

proof fn sums_agree(one: [Settlement], other: [Settlement], item_id: Str) {
  require one == other
  claim replaced(one, item_id) == replaced(other, item_id)
  claim paid_back(one, item_id) == paid_back(other, item_id)

  if one.size > 0 {
    sums_agree(one[..one.size - 1], other[..one.size - 1], item_id)
  }
}

// The new lines add nothing to this item, or else just the receipt that was open for it.
spec fn comes_from_one_item(
  was: ClaimFile,
  now: ClaimFile,
  lines: [ReceiptLine],
  item_id: Str,
) -> Bool {
  opaque

  (count_in(lines, item_id) == 0 and value_in(lines, item_id) == 0)
    or any id, item in was.open_items {
      rules.awarded(item) is some(:receipt(receipt))
        and receipt.item_id == item_id
        and not now.open_items.has(id)
        and count_in(lines, item_id) == receipt.purchase.quantity
        and value_in(lines, item_id) <= wear_between(was.ledger, receipt)
    }
}

spec fn wear_between(book: Ledger, receipt: Receipt) -> Int {
  before = replaced(book.settlements, receipt.item_id)
  max(
    0,
    wear_of(receipt.settled, before + receipt.purchase.quantity, book.terms)
      - wear_of(receipt.settled, before, book.terms),
  )
}

proof fn lines_follow_items(was: ClaimFile, now: ClaimFile, item_id: Str) {
  require has_one_receipt_each(was.open_items)
  require rules.settles_items_once(was, now), rules.pays_what_is_due(was, now)

  spec lines = new_lines(was.ledger, now.ledger)
  claim comes_from_one_item(was, now, lines, item_id)

  added = now.ledger.settlements.get(was.ledger.settlements.size) else return
  prove has_one_receipt_each(added.items)
  prove lines.map(it => it.receipt) == awarded_receipts(added.items.values())
  at_most_one_receipt(added.items.values(), item_id)
  sums_of_one_line(lines, item_id)
  prove every line in lines { line.value.units <= wear_between(was.ledger, line.receipt) }
  prove every line in lines {
    any _, item in added.items { rules.awarded(item) == some(:receipt(line.receipt)) }
  }
}

spec fn awarded_receipts(items: [Item]) -> [Receipt] {
  items.filter_map(rules.awarded).filter_map(it => it.as_receipt())
}

proof fn at_most_one_receipt(items: [Item], item_id: Str) {
  require every i in 0..items.size {
    every j in 0..i { target(items[i]) != item_id or target(items[j]) != item_id }
  }

  claim awarded_receipts(items).count(it => it.item_id == item_id)
    <= if items.any(it => target(it) == item_id) { 1 } else { 0 }

  if items.size > 0 { at_most_one_receipt(items[..items.size - 1], item_id) }
}

proof fn sums_of_one_line(lines: [ReceiptLine], item_id: Str) {
  spec count = lines.map(it => it.receipt).count(it => it.item_id == item_id)
  claim if count == 0 {
    count_in(lines, item_id) == 0 and value_in(lines, item_id) == 0
  }

  claim if count == 1 {
    any line in lines {
      line.receipt.item_id == item_id
        and count_in(lines, item_id) == line.receipt.purchase.quantity
        and value_in(lines, item_id) == line.value.units
    }
  }

  if lines.size > 0 { sums_of_one_line(lines[..lines.size - 1], item_id) }
}

proof fn item_stays_within_bounds(
  was: ClaimFile,
  now: ClaimFile,
  lines: [ReceiptLine],
  item_id: Str,
) {
  require is_within_bounds(was.ledger, item_id)
  require every _, item in was.open_items { has_room_for(was.ledger, item) }
  require grows_by(was.ledger, now.ledger, lines, item_id),
    comes_from_one_item(was, now, lines, item_id)
  claim is_within_bounds(now.ledger, item_id)
}

proof fn open_item_keeps_room(
  was: ClaimFile,
  now: ClaimFile,
  lines: [ReceiptLine],
  id: Str,
  item: Item,
) {
  require now.open_items.get(id) == item
  require has_one_receipt_each(was.open_items)
  require every _, earlier in was.open_items { has_room_for(was.ledger, earlier) }
  require every item_id: Text { grows_by(was.ledger, now.ledger, lines, item_id) }
  require every item_id: Text { comes_from_one_item(was, now, lines, item_id) }
  require rules.lists_fitting_receipts(was, now), rules.corrects_within_bounds(was, now)
  claim has_room_for(now.ledger, item)
}

proof fn stays_one_each(was: ClaimFile, now: ClaimFile) {
  require has_one_receipt_each(was.open_items), rules.lists_fitting_receipts(was, now)
  claim has_one_receipt_each(now.open_items)
}
