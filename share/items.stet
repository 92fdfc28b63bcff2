// A belonging or a receipt on a claim, and how far it has got.
import bytes { Bytes }
import ./belongings { Belonging }
import ./money { Usd }
import ./receipts { Receipt }
import ./terms { Terms }

pub type Listing = belonging(Belonging) | receipt(Receipt)

pub fn Listing.as_belonging(self) -> Belonging? {
  if self is :belonging(belonging) { belonging } else { none }
}

pub fn Listing.as_receipt(self) -> Receipt? {
  if self is :receipt(receipt) { receipt } else { none }
}

pub fn Listing.is_receipt_for(self, item_id: Str) -> Bool {
  self is :receipt(receipt) and receipt.item_id == item_id
}

// The belonging that's listed, or else the one that the receipt replaces.
pub fn Listing.subject(self) -> Belonging {
  match self {
    :belonging(belonging) => belonging
    :receipt(receipt) => receipt.settled
  }
}

// A name is some words of the app's own, which may be none, and then some that were typed.
pub data Name { prefix: Str, typed: Str }

// What a row or a heading calls it.
pub fn Listing.name(self) -> Name {
  match self {
    :belonging(belonging) => Name { prefix: "", typed: belonging.description }
    :receipt(receipt) => Name { prefix: "Receipt for ", typed: receipt.settled.description }
  }
}

// What a sentence calls it.
pub fn Listing.phrase(self) -> Text {
  match self {
    :belonging(belonging) => "“{belonging.description}”"
    :receipt(receipt) => "the receipt for “{receipt.settled.description}”"
  }
}

// `replaced` has how many of each item were replaced before, by id.
pub fn Listing.value(self, under: Terms, replaced: Map<Text, Int>) -> Usd {
  match self {
    :belonging(belonging) => belonging.value(under)
    :receipt(receipt) => receipt.line(replaced.get(receipt.item_id) else 0, under).value
  }
}

// Any of a belonging's figures can be corrected, but only a receipt's number and sum.
pub fn Listing.may_become(self, corrected: Listing) -> Bool {
  match (self, corrected) {
    (:belonging(_), :belonging(_)) => true
    (:receipt(was), :receipt(now)) => now.item_id == was.item_id
      and now.settled == was.settled
      and now.purchase.day == was.purchase.day
    else => false
  }
}

pub type Reason = Text
  where not it.is_blank() and it.char_count() <= 500, "Give a reason, in up to 500 characters."

pub data Correction { figures: Listing, reason: Reason }

pub type Ruling = accepted | corrected(Correction) | declined(Reason)

// An item is a draft until it's sent. `listed` is always what the policyholder wrote.
// The two counts run from when it was sent, so that a ruling is refused if it comes from a screen
// that showed a removed photo, or the loss's earlier day, cause or address.
pub data Item {
  listed: Listing,
  sent_at: Moment? = none,
  ruling: Ruling? = none,
  photos_removed: Int = 0,
  loss_revisions: Int = 0,
}
  where (ruling is none or sent_at is not none)
    and (ruling is not some(:corrected(correction)) or listed.may_become(correction.figures))

pub fn Item.is_sent(self) -> Bool { @sent_at is not none }

pub fn Item.is_waiting(self) -> Bool { @is_sent() and @ruling is none }

// Returns the figures that a settlement would use, or none if the item was declined.
pub fn Item.counted(self) -> Listing? {
  claim (result is none) == (@ruling is some(:declined(_)))
  claim if @ruling is none | some(:accepted) { result == @listed }
  claim if @ruling is some(:corrected(correction)) { result == correction.figures }

  match @ruling {
    some(:declined(_)) => none
    some(:corrected(correction)) => correction.figures
    else => @listed
  }
}

// The figures that a screen shows. They're the counted ones, or else those that were listed.
pub fn Item.shown(self) -> read Listing {
  claim result == (@counted() else @listed)

  if @ruling is some(:corrected(correction)) { correction.figures } else { @listed }
}

// How many belongings and receipts there are in a batch.
pub data Tally { belongings: Int, receipts: Int }

pub fn Tally.new(items: [Item]) -> Tally {
  receipts = items.count(it => it.listed is :receipt(_))
  Tally { belongings: items.size - receipts, receipts }
}

pub fn Tally.size(self) -> Int { @belongings + @receipts }

// As in "2 items and 1 receipt".
pub fn Tally.words(self) -> Text {
  (items, receipts) =
    (@belongings.with_noun("item", "items"), @receipts.with_noun("receipt", "receipts"))
  if @receipts == 0 { return items }
  if @belongings == 0 { receipts } else { "{items} and {receipts}" }
}

pub fn Ruling.reason(self) -> Text? {
  match self {
    :accepted => none
    :corrected(correction) => correction.reason
    :declined(reason) => reason
  }
}

// ## Items that were saved before there were receipts

pub Item is Bytes {
  version = 2

  fn upgrade(take old: ItemV1) -> Item {
    ruling: Ruling? = match old.ruling {
      none => none
      some(:accepted) => some(:accepted)
      some(:corrected(was)) =>
        some(:corrected(Correction { figures: :belonging(was.belonging), reason: was.reason }))
      some(:declined(reason)) => some(:declined(reason))
    }

    Item {
      listed: :belonging(old.listed),
      sent_at: old.sent_at,
      ruling,
      photos_removed: old.photos_removed,
      loss_revisions: old.loss_revisions,
    }
  }
}

data CorrectionV1 { belonging: Belonging, reason: Reason }

type RulingV1 = accepted | corrected(CorrectionV1) | declined(Reason)

data ItemV1 {
  listed: Belonging,
  sent_at: Moment? = none,
  ruling: RulingV1? = none,
  photos_removed: Int = 0,
  loss_revisions: Int = 0,
} where ruling is none or sent_at is not none

pub ItemV1 is Bytes
