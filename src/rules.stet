// The rules about how one claim may change, which state_rules.stet holds every mutation to. They're
// written apart from the mutations and from access.stet, so that a slip there isn't here too.
import time
import ../share/items { Item, Listing }
import ../share/losses { Loss }
import ../share/money { Amount }
import ../share/receipts { Receipt }
import ../share/terms { Category, Terms }
import ./balance
import ./claim_file { ClaimFile }
import ./ledger { Settlement, accepted_in }
import ./payback
import ./roles { Role }
import ./state { Event }

// Who is making a change, and what they are to the claim.
pub data Actor { id: Text, rank: Int, is_holder: Bool, signing_limit: Amount? }

fn Actor.is_manager(self) -> Bool { @rank == Role.manager.rank() and not @is_holder }
fn Actor.is_adjuster(self) -> Bool { @rank == Role.adjuster.rank() and not @is_holder }
pub fn Actor.is_involved(self) -> Bool { @is_holder or @is_adjuster() or @is_manager() }

pub fn opens_blank(file: ClaimFile, actor: Actor, current: Terms) -> Bool {
  actor.is_holder
    and file.open_items.size == 0
    and file.ledger.settlements.is_empty()
    and file.ledger.terms == current
}

// The day of the report goes by the time zone that's furthest ahead.
fn has_day_in_range(file: ClaimFile) -> Bool {
  reported_on = time.date(file.reported_at + 14h)
  0 <= Int(reported_on.day_number()) - Int(file.loss.date.day_number()) <= 1_825
}

pub fn opens_in_range(file: ClaimFile, now: Moment) -> Bool {
  file.reported_at == now and has_day_in_range(file)
}

// A claim that was saved with a day outside its range may keep that day.
pub fn keeps_day_in_range(was: ClaimFile, now: ClaimFile) -> Bool {
  now.reported_at == was.reported_at and (now.loss.date == was.loss.date or has_day_in_range(now))
}

pub fn may_be_discarded(file: ClaimFile, actor: Actor) -> Bool {
  actor.is_holder and not file.was_sent and file.ledger.settlements.is_empty()
}

// `may_be_discarded` goes by `was_sent`, so sending has to set that, and nothing may clear it.
pub fn remembers_sending(was: ClaimFile, now: ClaimFile) -> Bool {
  if now.was_sent { return true }
  not was.was_sent
    and now.open_items.all((id, item) => item.sent_at == was.open_items.get(id)?.sent_at)
}

pub fn only_holder_lists(was: ClaimFile, now: ClaimFile, actor: Actor) -> Bool {
  actor.is_holder or keeps_what_was_reported(was, now)
}

pub fn keeps_what_was_reported(was: ClaimFile, now: ClaimFile) -> Bool {
  now.loss == was.loss
    and now.open_items.all((id, item) => {
      was.open_items.get(id) is some(earlier)
        and earlier.listed == item.listed
        and earlier.sent_at == item.sent_at
    })
    and was.open_items.all(
      (id, _) => now.open_items.has(id) or new_settlement(was, now)?.items.has(id) == true
    )
}

fn new_settlement(was: ClaimFile, now: ClaimFile) -> read Settlement? {
  from now

  now.ledger.settlements.get(was.ledger.settlements.size)
}

pub fn signs_a_payment(was: ClaimFile, now: ClaimFile) -> Bool {
  new_settlement(was, now) is some(added) and added.worksheet.payment > 0
}

// Nobody else can give a ruling, or change or remove an item that has one.
pub fn only_adjuster_rules(was: ClaimFile, now: ClaimFile, actor: Actor) -> Bool {
  if actor.is_adjuster() { return true }
  now.open_items.all((id, item) => item.ruling is none or was.open_items.get(id) == item)
    and was.open_items.all((id, item) => item.ruling is none or now.open_items.get(id) == item)
}

// A ruling is about what happened, when and where, so only the story can change under one.
pub fn keeps_ruled_loss(was: ClaimFile, now: ClaimFile) -> Bool {
  has_only_new_story(was, now) or was.open_items.all((_, item) => item.ruling is none)
}

// A mark is for one revision of each loss, so this makes it lapse, and never come back.
pub fn counts_revisions(was: ClaimFile, now: ClaimFile) -> Bool {
  now.loss_revision == was.loss_revision + if has_only_new_story(was, now) { 0 } else { 1 }
}

fn has_only_new_story(was: ClaimFile, now: ClaimFile) -> Bool {
  now.loss == Loss { ..was.loss, story: now.loss.story }
}

pub fn keeps_terms(was: ClaimFile, now: ClaimFile, actor: Actor, current: Terms) -> Bool {
  now.ledger.terms == was.ledger.terms
    or (actor.is_manager() and now.ledger.settlements.is_empty() and now.ledger.terms == current)
}

// If this is false, staff may have relied on what has gone, so the history has to say so.
pub fn keeps_what_was_sent(was: ClaimFile, now: ClaimFile) -> Bool {
  (not was.was_sent or now.loss == was.loss)
    and was.open_items.all(
      (id, item) => item.sent_at is none or now.open_items.get(id)?.listed == item.listed
    )
}

// `revision` is the one that the mark names for this claim.
pub fn may_mark(file: ClaimFile, revision: Int, actor: Actor) -> Bool {
  actor.is_manager() and revision == file.loss_revision
}

// Nobody writes in someone else's name, or on a claim that they can't see.
pub fn may_record(event: Event, actor: Actor, now: Moment) -> Bool {
  event.author_id == actor.id and event.at == now and actor.is_involved()
}

// ## Settlements

// A change may add one settlement, which the rules below then judge. The loss is part of what was
// signed.
pub fn keeps_settlements(was: ClaimFile, now: ClaimFile) -> Bool {
  (earlier, later) = (was.ledger.settlements[..], now.ledger.settlements[..])
  earlier.size <= later.size <= earlier.size + 1
    and later[..earlier.size] == earlier
    and (later.is_empty() or now.loss == was.loss)
}

pub fn signer_has_authority(was: ClaimFile, now: ClaimFile, actor: Actor) -> Bool {
  added = new_settlement(was, now) else return true
  actor.is_adjuster()
    and added.signature.signer_id == actor.id
    and actor.signing_limit == added.signature.limit
    and now.ledger.paid() <= added.signature.limit
}

// Nobody refuses money that they couldn't have paid.
pub fn signer_could_pay_as_listed(was: ClaimFile, now: ClaimFile) -> Bool {
  added = new_settlement(was, now) else return true
  asked = was.ledger.work_out(added.items.values().map(it => it.listed)).payment
  was.ledger.paid() + asked <= added.signature.limit
}

// What the rules come to for the policyholder, who loses the difference between the two payments.
pub proof fn no_cut_is_beyond_the_limit(was: ClaimFile, now: ClaimFile) {
  require balance.is_balanced(was.ledger)
  require signer_could_pay_as_listed(was, now), pays_what_is_due(was, now)
  claim if new_settlement(was, now) is some(added) {
    was.ledger.work_out(added.items.values().map(it => it.listed)).payment.units
        - added.worksheet.payment.units
      <= added.signature.limit.units
  }

  balance.nobody_is_shortchanged(was.ledger)
}

// It settles all that was sent and nothing else, and those items then leave the open list.
pub fn settles_items_once(was: ClaimFile, now: ClaimFile) -> Bool {
  added = new_settlement(was, now) else return true
  added.items.all((id, item) => {
    item.ruling is not none and was.open_items.get(id) == item and not now.open_items.has(id)
  }) and was.open_items.all((id, item) => item.sent_at is none or added.items.has(id))
}

// Otherwise a settled item could come back, and be ruled on and settled again.
pub fn reopens_nothing(was: ClaimFile, now: ClaimFile) -> Bool {
  now.open_items.all((id, _) => {
    was.open_items.has(id) or was.ledger.settlements.all(it => not it.items.has(id))
  })
}

// Each item is either open or in just one settlement.
spec fn has_each_item_once(file: ClaimFile) -> Bool {
  signed = file.ledger.settlements
  every i in 0..signed.size {
    every id: Text {
      if signed[i].items.has(id) {
        not file.open_items.has(id) and every j in 0..i { not signed[j].items.has(id) }
      }
    }
  }
}

// A claim starts with no settlement, and then each change keeps these three rules.
pub proof fn no_item_is_settled_twice(was: ClaimFile, now: ClaimFile) {
  require keeps_settlements(was, now), settles_items_once(was, now), reopens_nothing(was, now)
  claim if has_each_item_once(was) { has_each_item_once(now) }
}

pub fn pays_what_is_due(was: ClaimFile, now: ClaimFile) -> Bool {
  added = new_settlement(was, now) else return true
  added.worksheet == was.ledger.work_out(accepted_in(added.items))
}

// The figures that an adjuster has agreed to, if any.
pub fn awarded(item: Item) -> Listing? {
  match try item.ruling {
    :accepted => item.listed
    :corrected(correction) => correction.figures
    :declined(_) => none
  }
}

// This rule and the next two don't use `accepted_in` or `work_out`, so they would catch a mistake
// in those.
pub fn has_only_awarded_lines(was: ClaimFile, now: ClaimFile) -> Bool {
  added = new_settlement(was, now) else return true
  agreed = added.items.values().filter_map(awarded)
  added.worksheet.items.map(it => it.belonging) == agreed.filter_map(it => it.as_belonging())
    and added.worksheet.receipts.map(it => it.receipt) == agreed.filter_map(it => it.as_receipt())
}

pub fn takes_deductible_once(was: ClaimFile, now: ClaimFile) -> Bool {
  added = new_settlement(was, now) else return true
  (taken, deductible) = (now.ledger.deductible_taken(), now.ledger.terms.deductible)
  taken == deductible or (taken < deductible and added.worksheet.payment == 0)
}

pub fn stays_within_limits(was: ClaimFile, now: ClaimFile) -> Bool {
  new_settlement(was, now) is none
    or Category.all.all(it => now.ledger.limit_used(it) <= now.ledger.terms.cover(it).limit)
}

// ## Receipts

// Whether it's for no more than are left to replace.
fn has_room(file: ClaimFile, receipt: Receipt) -> Bool {
  claim result
    == (payback.replaced(file.ledger.settlements, receipt.item_id) + receipt.purchase.quantity
      <= receipt.settled.quantity)

  replaced = file.ledger.settlements.sum(signed => signed.worksheet.receipts.sum(line => {
    if line.receipt.item_id == receipt.item_id { i128(line.receipt.purchase.quantity) } else { 0 }
  }))

  replaced + receipt.purchase.quantity <= receipt.settled.quantity
}

pub fn fits(file: ClaimFile, receipt: Receipt) -> Bool {
  period = file.ledger.terms.replacement_days
  days_after = Int(receipt.purchase.day.day_number()) - Int(file.loss.date.day_number())
  has_room(file, receipt) and period > 0 and 0 <= days_after <= period
}

// A receipt that's new or changed has to fit. A new one also has to have the figures that its item
// was settled on, and be that item's only unsettled one.
pub fn lists_fitting_receipts(was: ClaimFile, now: ClaimFile) -> Bool {
  now.open_items.all((id, item) => {
    :receipt(receipt) = item.listed else return true
    earlier = was.open_items.get(id)?.listed.as_receipt()
    if earlier == receipt { return true }
    if not fits(now, receipt) { return false }
    if earlier?.item_id == receipt.item_id and earlier?.settled == receipt.settled { return true }
    now.ledger.settled(receipt.item_id) == receipt.settled
      and now.open_items.all((other_id, other) => {
        other_id == id or other.listed.as_receipt()?.item_id != receipt.item_id
      })
  })
}

// An Item's own type keeps a correction from changing more than the number and the sum.
pub fn corrects_within_bounds(was: ClaimFile, now: ClaimFile) -> Bool {
  now.open_items.all((id, item) => {
    some(:corrected(correction)) = item.ruling else return true
    :receipt(receipt) = correction.figures else return true
    was.open_items.get(id)?.ruling == item.ruling or has_room(now, receipt)
  })
}
