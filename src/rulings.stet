// How an adjuster rules on items. Each call brings the item as they saw it, so that nobody accepts
// a price that the policyholder has raised since, or overrules a colleague without knowing.
import calls { Seen }
import server/backend { Tx, User }
import ../share/belongings { Belonging }
import ../share/items { Correction, Item, Listing, Reason, Ruling, Tally }
import ../share/receipts { Purchase, Receipt }
import ./access
import ./claim_file
import ./history
import ./ledger { Ledger }
import ./payback
import ./replacing
import ./state { State }

pub spec fn saved_item(db: State, id: Str, item_id: Str) -> Item? {
  (try db.saved_file(id)).open_items.get(item_id)
}

// `State.rules` would hold if every ruling were refused, so each mutation claims to save a fair
// one. That's an adjuster's, on an item that has been sent and is still as they saw it.
spec fn is_fair(db: State, user: User, id: Str, item_id: Str, shown: Item) -> Bool {
  access.is_entitled(db, user, id, :decide)
    and saved_item(db, id, item_id) == shown
    and shown.sent_at is not none
}

export mutation accept(
  user: User,
  edit db: State,
  edit tx: Tx,
  id: Text,
  item_id: Text,
  seen: Seen<Item>,
) {
  claim succeeds == is_fair(old db, user, id, item_id, seen.value)
  claim if succeeds {
    saved_item(db, id, item_id) == Item { ..seen.value, ruling: some(:accepted) }
  }

  rule(user, edit db, edit tx, id, item_id, seen, some(:accepted))
}

export mutation correct(
  user: User,
  edit db: State,
  edit tx: Tx,
  id: Text,
  item_id: Text,
  seen: Seen<Item>,
  belonging: Belonging,
  reason: Reason,
) {
  spec corrected = Ruling.corrected(Correction { figures: :belonging(belonging), reason })
  claim succeeds
    == (is_fair(old db, user, id, item_id, seen.value)
      and seen.value.listed is :belonging(listed)
      and belonging != listed)
  claim if succeeds {
    saved_item(db, id, item_id) == Item { ..seen.value, ruling: some(corrected) }
  }

  correction = Correction { figures: :belonging(belonging), reason }
  rule(user, edit db, edit tx, id, item_id, seen, some(:corrected(correction)))
}

export mutation correct_receipt(
  user: User,
  edit db: State,
  edit tx: Tx,
  id: Text,
  item_id: Text,
  seen: Seen<Item>,
  purchase: Purchase,
  reason: Reason,
) {
  claim succeeds
    == (is_fair(old db, user, id, item_id, seen.value)
      and seen.value.listed is :receipt(sent)
      and purchase != sent.purchase
      and purchase.day == sent.purchase.day
      and (old db).saved_file(id) is some(file)
      and payback.replaced(file.ledger.settlements, sent.item_id) + purchase.quantity
        <= sent.settled.quantity)
  claim if succeeds and seen.value.listed is :receipt(sent) {
    corrected = Correction { figures: :receipt(Receipt { ..sent, purchase }), reason }
    saved_item(db, id, item_id) == Item { ..seen.value, ruling: some(:corrected(corrected)) }
  }

  listed = seen.value.listed.as_receipt() else fail calls.invalid("That isn't a receipt.")
  correction = Correction { figures: :receipt(Receipt { ..listed, purchase }), reason }
  rule(user, edit db, edit tx, id, item_id, seen, some(:corrected(correction)))
}

export mutation decline(
  user: User,
  edit db: State,
  edit tx: Tx,
  id: Text,
  item_id: Text,
  seen: Seen<Item>,
  reason: Reason,
) {
  claim succeeds == is_fair(old db, user, id, item_id, seen.value)
  claim if succeeds {
    saved_item(db, id, item_id) == Item { ..seen.value, ruling: some(:declined(reason)) }
  }

  rule(user, edit db, edit tx, id, item_id, seen, some(:declined(reason)))
}

export mutation take_back(
  user: User,
  edit db: State,
  edit tx: Tx,
  id: Text,
  item_id: Text,
  seen: Seen<Item>,
) {
  claim succeeds == is_fair(old db, user, id, item_id, seen.value)
  claim if succeeds {
    saved_item(db, id, item_id) == Item { ..seen.value, ruling: none }
  }

  rule(user, edit db, edit tx, id, item_id, seen, none)
}

// Accepts every item that's waiting. `seen` has those that were shown, in order.
export mutation accept_rest(
  user: User,
  edit db: State,
  edit tx: Tx,
  id: Text,
  seen: Seen<List<Item>>,
) {
  claim succeeds
    == (access.is_entitled(old db, user, id, :decide)
      and (old db).saved_file(id) is some(file)
      and file.open_items.values().filter(it => it.is_waiting()) == seen.value)
  claim if succeeds {
    every item_id: Text {
      saved_item(db, id, item_id) == claim_file.accepted_if_waiting(saved_item(old db, id, item_id))
    }
  }

  var opened = access.claim_for(db, user, id, :decide)
  waiting = opened.file.open_items.values().filter(it => it.is_waiting())
  seen.check_unchanged(waiting)
  if waiting.is_empty() { return }
  opened.file.accept_waiting()
  opened.save(edit db)
  deed = "accepted {Tally(waiting).words()} as listed."
  history.record(edit db, edit tx, opened, deed)
}

fn rule(
  user: User,
  edit db: State,
  edit tx: Tx,
  id: Str,
  item_id: Str,
  seen: Seen<Item>,
  ruling: Ruling?,
) {
  var opened = access.claim_for(db, user, id, :decide)
  item = opened.file.open_item(item_id)
  if not item.is_sent() {
    fail calls.invalid("The policyholder hasn't sent that item yet.")
  }

  seen.check_unchanged(item)
  if ruling is some(:corrected(correction)) {
    check_correction(opened.file.ledger, item.listed, correction.figures)
  }

  opened.file.open_items[item_id] = Item { ..item, ruling }
  opened.save(edit db)
  history.record(edit db, edit tx, opened, describe(item.listed.phrase(), ruling))
}

fn check_correction(book: Ledger, listed: Listing, corrected: Listing) {
  if corrected == listed {
    fail calls.invalid("Nothing has been corrected. Change a figure, or accept it as listed.")
  }

  if not listed.may_become(corrected) {
    fail calls.invalid("Only a receipt's number and sum can be corrected.")
  }

  if corrected is :receipt(receipt) { replacing.check_number(book, receipt) }
}

fn describe(phrase: Str, ruling: Ruling?) -> Text {
  match ruling {
    some(:accepted) => "accepted {phrase}."
    some(:corrected(correction)) => "corrected {phrase}: {correction.reason}"
    some(:declined(reason)) => "declined {phrase}: {reason}"
    none => "took back the ruling on {phrase}."
  }
}
