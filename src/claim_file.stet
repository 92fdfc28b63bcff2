// All that's saved about one loss.
import calls
import time
import server/backend { Tx }
import ../share/belongings { Quantity }
import ../share/items { Item, Listing, Tally }
import ../share/losses { Loss, Status }
import ../share/money { Usd }
import ../share/receipts { Purchase, Receipt }
import ../share/worksheets { Worksheet }
import ./balance
import ./ledger { Ledger, Signature, accepted_in }
import ./rules

// `open_items` are the belongings and receipts that haven't been settled, by id. `was_sent` stays
// true once any item has been sent, even if that's then removed. `loss_revision` counts the changes
// to the day, cause or address.
pub data ClaimFile {
  loss: Loss,
  reported_at: Moment,
  ledger: Ledger,
  open_items: Map<Text, Item> = Map(),
  was_sent: Bool = false,
  unanswered: Unanswered? = none,
  loss_revision: Int = 0,
}

// The messages from the policyholder that staff haven't replied to.
pub data Unanswered { since: Moment, latest_id: Text }

pub fn ClaimFile.status(self) -> Status {
  spec has_sent = any _, item in @open_items { item.sent_at is not none }
  spec all_ruled = every _, item in @open_items { item.sent_at is none or item.ruling is not none }
  claim (result is :ready) == (has_sent and all_ruled)

  if @open_items.any((_, item) => item.is_waiting()) { return :in_review }
  if @open_items.any((_, item) => item.is_sent()) { return :ready }
  if @ledger.settlements.is_empty() { :not_sent } else { :settled }
}

pub fn ClaimFile.sent_items(self) -> Map<Text, Item> {
  claim every id, item in result { item.is_sent() and @open_items.get(id) == item }
  claim every id, item in @open_items { result.has(id) == item.is_sent() }

  @open_items.filter((_, item) => item.is_sent())
}

pub fn ClaimFile.drafts(self) -> Tally {
  Tally(@open_items.values().filter(it => not it.is_sent()))
}

// What the next settlement would be if each item with no ruling were accepted. It leaves out the
// drafts, unless they're all that's open.
pub fn ClaimFile.estimate(self) -> Worksheet? {
  if @open_items.size == 0 { return none }
  sent = @sent_items()
  @ledger.work_out(accepted_in(if sent.size > 0 { sent } else { @open_items }))
}

// Returns none if this claim's terms don't pay wear back.
pub fn ClaimFile.last_day_to_buy(self) -> time.Date? {
  period = @ledger.terms.replacement_days
  if period == 0 { return none }
  @loss.date.plus_days(period) else panic("a loss isn't in the future")
}

// What a settlement would be if all that was accepted, and isn't yet replaced, had receipts at full
// price. Only signed settlements count.
pub fn ClaimFile.still_to_claim(self) -> Worksheet {
  replaced = @ledger.replaced()
  var rest = List<Listing>()
  for signed in @ledger.settlements {
    for item_id, item in signed.items {
      settled = item.counted()?.as_belonging() else continue
      quantity = Quantity.of(settled.quantity - (replaced.get(item_id) else 0)) else continue
      purchase = Purchase { quantity, spent: settled.price * quantity, day: @loss.date }
      rest.push(:receipt(Receipt { item_id, settled, purchase }))
    }
  }

  @ledger.work_out(rest)
}

pub fn ClaimFile.has_item(self, item_id: Str) -> Bool {
  @open_items.has(item_id) or @ledger.settlements.any(it => it.items.has(item_id))
}

pub fn ClaimFile.open_item(self, item_id: Str) -> Item {
  @open_items.get(item_id) else fail calls.invalid("That item has been settled or removed.")
}

// A ruling goes by the day, the cause and the address, so only the story can change under one.
pub fn ClaimFile.correct_loss(edit self, loss: Loss) {
  if (loss.date, loss.cause, loss.address) != (@loss.date, @loss.cause, @loss.address) {
    if @open_items.any((_, item) => item.ruling is not none) {
      fail calls.invalid(
        "An adjuster has to take back the rulings before the day, cause or address can change."
      )
    }

    @loss_revision += 1
    for _, edit item in @open_items {
      if item.is_sent() { item.loss_revisions += 1 }
    }
  }

  @loss = loss
}

// Sends those of these items that are drafts, and returns how many that was.
pub fn ClaimFile.send(edit self, item_ids: [Text], now: Moment) -> Int {
  claim if result > 0 { @was_sent } else { identical(self, old self) }

  spec was = @open_items
  var count = 0
  for item_id in item_ids {
    invariant count > 0 or (count == 0 and identical(@open_items, was))
    invariant every id: Text { @open_items.get(id)?.listed == was.get(id)?.listed }
    invariant every id: Text {
      @open_items.get(id) == was.get(id)
        or (@open_items.get(id)?.ruling is none and was.get(id)?.ruling is none)
    }

    item = @open_items.get(item_id) else continue
    if item.is_sent() { continue }
    @open_items[item_id] = Item { ..item, sent_at: some(now) }
    count += 1
  }

  if count > 0 { @was_sent = true }
  count
}

pub spec fn accepted_if_waiting(found: Item?) -> Item? {
  item = try found
  if item.sent_at is none or item.ruling is not none {
    item
  } else {
    Item { ..item, ruling: some(:accepted) }
  }
}

pub fn ClaimFile.accept_waiting(edit self) {
  claim every id: Text {
    @open_items.get(id) == accepted_if_waiting((old @open_items).get(id))
  }

  spec was = @open_items
  item_ids = @open_items.keys()
  for done, item_id in item_ids {
    invariant every id: Text {
      @open_items.get(id)
        == if item_ids[..done].has(id) { accepted_if_waiting(was.get(id)) } else { was.get(id) }
    }

    invariant every id: Text {
      @open_items.get(id)?.listed == was.get(id)?.listed
        and @open_items.get(id)?.sent_at == was.get(id)?.sent_at
    }

    item = @open_items.get(item_id) else continue
    if item.is_waiting() {
      @open_items[item_id] = Item { ..item, ruling: some(:accepted) }
    }
  }
}

// The running total in cents, once everything that has been sent is settled.
pub spec fn ClaimFile.next_total(self) -> Int {
  balance.paid(@ledger) + @ledger.work_out(accepted_in(@sent_items())).payment.units
}

// What the running total would be if every item that has been sent were accepted as listed.
pub fn ClaimFile.total_as_listed(self) -> Usd {
  @ledger.paid() + @ledger.work_out(@sent_items().values().map(it => it.listed)).payment
}

pub fn ClaimFile.settle(edit self, signature: Signature) {
  claim every id, item in @open_items { (old @open_items).get(id) == item }
  claim every id, item in old @open_items { @open_items.has(id) != item.is_sent() }

  // What's signed is the estimate that was on the screen.
  claim if (old self).status() is :ready {
    @ledger.settlements.last()?.worksheet == (old self).estimate()
  }

  // `State.rules` asks for these. Proving them here keeps each of its proofs for `sign` short.
  claim identical(self, ClaimFile { ..old self, ledger: @ledger, open_items: @open_items })
  claim identical(@ledger.terms, old @ledger.terms)
  claim @ledger.settlements.get(old @ledger.settlements.size)?.signature == signature
  claim balance.paid(@ledger) == (old self).next_total()
  claim rules.keeps_what_was_reported(old self, self)
  claim rules.remembers_sending(old self, self)
  claim rules.keeps_settlements(old self, self)
  claim rules.reopens_nothing(old self, self)
  claim rules.signer_could_pay_as_listed(old self, self)
    == ((old self).total_as_listed() <= signature.limit)
  claim rules.pays_what_is_due(old self, self)
  claim if rules.takes_deductible_once(old self, self) returns holds { holds }
  claim rules.stays_within_limits(old self, self)
  claim rules.lists_fitting_receipts(old self, self)
  claim rules.corrects_within_bounds(old self, self)
  claim if (old self).status() is :ready { rules.settles_items_once(old self, self) }
  claim if (old self).status() is :ready { rules.has_only_awarded_lines(old self, self) }
  claim if balance.is_balanced(old @ledger) { balance.is_balanced(@ledger) }

  @ledger.settle(@sent_items(), signature)
  @open_items.retain((_, item) => not item.is_sent())
}

// What people call a claim. It's the random end of the id, since a serial number would tell a
// policyholder how many claims others have made. Older claims have 32-digit ids, and keep the
// shorter references that they were given.
pub fn reference(id: Str) -> Text {
  digits = if id.size > 32 { 12 } else { 6 }
  "MG-{id.last_bytes(digits).upper_ascii()}"
}

test reference {
  "06649169484378a3a7e11f75843b78b0"       => "MG-3B78B0"
  "06649169484378a3a7e11f75843b78b0c595a7" => "MG-3B78B0C595A7"
}

// The six more random digits tell this id from an older claim's.
pub fn new_id(edit tx: Tx) -> Text { tx.new_id() + tx.new_id().last_bytes(6) }
