// How an adjuster rules on items. Each call brings the item as they saw it, so that nobody accepts
// a price that the policyholder has raised since, or overrules a colleague without knowing.
import calls { Seen }
import server/backend { User }
import ../share/belongings { Belonging }
import ../share/items { Correction, Item, Reason, Ruling }
import ./access
import ./state { State }

export mutation accept(user: User, edit db: State, id: Text, item_id: Text, seen: Seen<Item>) {
  rule(user, edit db, id, item_id, seen, some(:accepted))
}

export mutation correct(
  user: User,
  edit db: State,
  id: Text,
  item_id: Text,
  seen: Seen<Item>,
  belonging: Belonging,
  reason: Reason,
) {
  rule(user, edit db, id, item_id, seen, some(:corrected(Correction { belonging, reason })))
}

export mutation decline(
  user: User,
  edit db: State,
  id: Text,
  item_id: Text,
  seen: Seen<Item>,
  reason: Reason,
) {
  rule(user, edit db, id, item_id, seen, some(:declined(reason)))
}

export mutation take_back(user: User, edit db: State, id: Text, item_id: Text, seen: Seen<Item>) {
  rule(user, edit db, id, item_id, seen, none)
}

// Accepts every item that's waiting. `seen` has those that were shown, in order.
export mutation accept_rest(user: User, edit db: State, id: Text, seen: Seen<List<Item>>) {
  var opened = access.claim_for(db, user, id, :decide)
  seen.check_unchanged(opened.file.open_items.values().filter(it => it.is_waiting()))
  opened.file.accept_waiting()
  opened.save(edit db)
}

fn rule(user: User, edit db: State, id: Str, item_id: Str, seen: Seen<Item>, ruling: Ruling?) {
  var opened = access.claim_for(db, user, id, :decide)
  item = opened.file.open_item(item_id)
  if not item.is_sent() {
    fail calls.invalid("The policyholder hasn't sent that item yet.")
  }

  seen.check_unchanged(item)
  if ruling is some(:corrected(correction)) and correction.belonging == item.listed {
    fail calls.invalid("Nothing has been corrected. Change a figure, or accept it as listed.")
  }

  opened.file.open_items[item_id] = Item { ..item, ruling }
  opened.save(edit db)
}
