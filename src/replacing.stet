// How a policyholder adds and changes a receipt for a replacement. It's an item of its own, so
// listing.stet sends and removes it.
import calls { Edit }
import time
import server/backend { Tx, User }
import ../share/items { Item }
import ../share/receipts { Purchase, Receipt }
import ./access
import ./calendar
import ./claim_file { ClaimFile }
import ./ledger { Ledger }
import ./listing
import ./rules
import ./rulings { saved_item }
import ./state { State }

// `State.rules` would hold if every receipt were refused, so this says which ones are saved.
spec fn is_fair(file: ClaimFile, item_id: Str, purchase: Purchase, now: Moment) -> Bool {
  file.ledger.settled(item_id) is some(settled)
    and rules.fits(file, Receipt { item_id, settled, purchase })
    and purchase.day <= time.date(now + 14h)
    and file.open_items.size < 1_000
    and every _, item in file.open_items { item.listed.as_receipt()?.item_id != item_id }
}

// `item_id` is the settled item's. Returns the receipt's own id.
export mutation add(
  user: User,
  edit db: State,
  edit tx: Tx,
  id: Text,
  item_id: Text,
  purchase: Purchase,
) -> Text {
  claim succeeds
    == (access.is_entitled(old db, user, id, :list)
      and (old db).saved_file(id) is some(file)
      and is_fair(file, item_id, purchase, old tx.now))
  claim if succeeds {
    saved_item(db, id, result)?.listed is some(:receipt(saved))
      and saved.item_id == item_id
      and saved.purchase == purchase
  }

  var opened = access.claim_for(db, user, id, :list)
  settled = opened.file.ledger.settled(item_id)
    else fail calls.invalid("A receipt has to be for a settled item that wasn't declined.")
  receipt = Receipt { item_id, settled, purchase }
  check(opened.file, receipt, tx.now)
  if opened.file.open_items.any((_, item) => item.listed.is_receipt_for(item_id)) {
    fail calls.invalid("That item already has a receipt that hasn't been settled.")
  }

  receipt_id = listing.add_draft(edit opened.file, edit tx, :receipt(receipt))
  opened.save(edit db)
  receipt_id
}

export mutation change(
  user: User,
  edit db: State,
  edit tx: Tx,
  id: Text,
  receipt_id: Text,
  edited: Edit<Purchase>,
) -> Purchase {
  claim if succeeds { result.day <= time.date(old tx.now + 14h) }
  claim if succeeds {
    saved_item(db, id, receipt_id)?.listed.as_receipt()?.purchase == result
  }

  var opened = access.claim_for(db, user, id, :list)
  item = listing.changeable(opened.file, receipt_id)
  was = item.listed.as_receipt() else fail calls.invalid("That isn't a receipt.")
  receipt = Receipt { ..was, purchase: edited.over(was.purchase) }
  check(opened.file, receipt, tx.now)
  opened.file.open_items[receipt_id] = Item { ..item, listed: :receipt(receipt) }
  opened.save(edit db)
  if receipt != was {
    listing.record_if_sent(edit db, edit tx, opened, "changed", item)
  }

  receipt.purchase
}

fn check(file: ClaimFile, receipt: Receipt, now: Moment) {
  last_day =
    file.last_day_to_buy() else fail calls.invalid("Wear isn't paid back under this claim's terms.")
  day = receipt.purchase.day
  if day < file.loss.date { fail calls.invalid("That's before the loss.", field: "day") }
  if day > last_day {
    fail calls.invalid("The last day to buy is {last_day}.", field: "day")
  }

  if calendar.is_in_future(day, now) {
    fail calls.invalid("That day hasn't come yet.", field: "day")
  }

  check_number(file.ledger, receipt)
}

pub fn check_number(book: Ledger, receipt: Receipt) {
  left = receipt.settled.quantity - (book.replaced().get(receipt.item_id) else 0)
  if left == 0 { fail calls.invalid("That item has been replaced in full.") }
  if receipt.purchase.quantity > left {
    fail calls.invalid("That's more than the {left} left to replace.", field: "quantity")
  }
}
