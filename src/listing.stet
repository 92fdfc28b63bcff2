// What a policyholder does with their list of belongings. Receipts are sent and removed here too.
import calls { Edit, Seen }
import server/backend { Tx, User }
import ../share/belongings { Belonging }
import ../share/items { Item, Listing, Tally }
import ../share/money { dollars }
import ../share/receipts { Receipt }
import ./access
import ./claim_file { ClaimFile }
import ./history
import ./ledger { Ledger }
import ./state { State }

// A claim is saved as one row, so this keeps one person from making that enormous.
const max_open_items = 1_000

// Returns the new item's id.
export mutation add(user: User, edit db: State, edit tx: Tx, id: Text, listed: Belonging) -> Text {
  var opened = access.claim_for(db, user, id, :list)
  item_id = add_draft(edit opened.file, edit tx, :belonging(listed))
  opened.save(edit db)
  item_id
}

pub fn add_draft(edit file: ClaimFile, edit tx: Tx, listed: Listing) -> Text {
  if file.open_items.size >= max_open_items {
    fail calls.invalid("This list is full. You can add more once these items are settled.")
  }

  item_id = tx.new_id()
  if file.has_item(item_id) { panic("a new id hasn't been used") }
  file.open_items[item_id] = Item { listed }
  item_id
}

export mutation change(
  user: User,
  edit db: State,
  edit tx: Tx,
  id: Text,
  item_id: Text,
  edited: Edit<Belonging>,
) -> Belonging {
  var opened = access.claim_for(db, user, id, :list)
  item = changeable(opened.file, item_id)
  was = item.listed.as_belonging() else fail calls.invalid("That's a receipt, and not a belonging.")
  listed = edited.over(was)
  opened.file.open_items[item_id] = Item { ..item, listed: :belonging(listed) }
  opened.save(edit db)
  if listed != was { record_if_sent(edit db, edit tx, opened, "changed", item) }
  listed
}

export mutation remove(
  user: User,
  edit db: State,
  edit tx: Tx,
  id: Text,
  item_id: Text,
  seen: Seen<Item>,
) {
  var opened = access.claim_for(db, user, id, :list)
  item = changeable(opened.file, item_id)
  seen.check_unchanged(item)
  opened.file.open_items.retain((other_id, _) => other_id != item_id)
  opened.save(edit db)
  _ = db.photos.remove_range(:under((id, item_id)))
  record_if_sent(edit db, edit tx, opened, "removed", item)
}

// Sends the drafts that the policyholder was shown, and not any that they've added elsewhere since.
export mutation send(user: User, edit db: State, edit tx: Tx, id: Text, item_ids: List<Text>) {
  var opened = access.claim_for(db, user, id, :list)
  chosen = Set.of(item_ids)
  drafts =
    opened.file.open_items.filter((item_id, item) => chosen.has(item_id) and not item.is_sent())
  count = opened.file.send(item_ids, tx.now)
  if count == 0 { fail calls.invalid("There's nothing left to send.") }
  opened.save(edit db)
  history.record(edit db, edit tx, opened, "sent {Tally(drafts.values()).words()} to be ruled on.")
}

pub fn changeable(file: ClaimFile, item_id: Str) -> Item {
  item = file.open_item(item_id)
  if item.ruling is not none {
    fail calls.invalid("An adjuster has ruled on that item, so it can't be changed.")
  }

  item
}

pub fn record_if_sent(edit db: State, edit tx: Tx, opened: access.OpenClaim, verb: Str, was: Item) {
  // These spare the proofs of `State.rules` from following the wording.
  claim tx.user_id == old tx.user_id and tx.role == old tx.role and tx.now == old tx.now
  claim every key: (Text, Text) {
    identical(db.history.row(key), (old db).history.row(key))
      or (db.saved_event(key) is some(event)
        and event.author_id == tx.user_id
        and event.at == tx.now)
  }

  if not was.is_sent() { return }
  history.record(edit db, edit tx, opened, "{verb} {describe(was.listed, opened.file.ledger)}.")
}

fn describe(was: Listing, book: Ledger) -> Text {
  worth = dollars(was.value(book.terms, book.replaced()))
  detail = match was {
    :belonging(_) => "worth {worth} after wear"
    :receipt(Receipt { purchase, .. }) => "for {purchase.quantity} bought on {purchase.day} for {dollars(purchase.spent)}, and worth {worth}"
  }

  "{was.phrase()}, which was {detail}"
}
