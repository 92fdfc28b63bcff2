// One settlement, with each step of its working. It may be signed, or be the one that's next.
import calls
import server/backend { User }
import ../share/items { Item }
import ../share/losses { Loss }
import ../share/money { Amount, Usd }
import ../share/terms { Terms }
import ../share/worksheets { Worksheet }
import ./access
import ./account
import ./claim_file { ClaimFile }
import ./ledger { Ledger }
import ./signing { Authority }
import ./state { State }

// Only staff are given the signer's `limit`.
pub data Signed { signer: Text, at: Moment, limit: Amount? }

pub type Standing = estimate(Authority?) | signed(Signed)

// `disputed` has the items that were corrected or declined.
pub data Statement {
  reference: Text,
  holder: Text,
  loss: Loss,
  terms: Terms,
  worksheet: Worksheet,
  disputed: List<Item>,
  paid_before: Usd,
  standing: Standing,
}

// Whether a statement has the worksheet that was signed, or else the claim's estimate.
spec fn is_faithful(shown: Statement, file: ClaimFile, number: Int) -> Bool {
  Ledger { terms: under, settlements } = file.ledger
  has_worksheet = match shown.standing {
    :signed(_) => settlements.get(number - 1)?.worksheet == shown.worksheet
    :estimate(_) => number == settlements.size + 1 and file.estimate() == shown.worksheet
  }

  has_worksheet
    and shown.terms == under
    and shown.paid_before.units == settlements[..number - 1].sum(it => it.worksheet.payment.units)
}

export query numbered(user: User, db: State, id: Text, number: Int) -> Statement {
  claim if succeeds {
    db.saved_file(id) is some(saved) and is_faithful(result, saved, number)
  }

  // No signing limit is given to the claim's own policyholder, even if they're on the staff.
  claim if succeeds and db.claims.row(id)?.owner == user.id {
    result.standing is :estimate(none) | :signed(Signed { limit: none, .. })
  }

  opened = access.claim_for(db, user, id, :read)
  (file, settlements) = (opened.file, opened.file.ledger.settlements)
  if number == settlements.size + 1 and file.estimate() is some(worksheet) {
    sent = file.sent_items()
    authority = if sent.size > 0 { signing.authority(user, db, id) } else { none }
    return describe(db, opened, number, sent, worksheet, :estimate(authority))
  }

  if not (1 <= number <= settlements.size) { fail calls.not_found("There's no such settlement.") }
  settlement = settlements[number - 1]
  signed = Signed {
    signer: account.name_of(db, settlement.signature.signer_id),
    at: settlement.signature.at,
    limit: if access.may(user, opened.holder_id, :review) {
      settlement.signature.limit
    } else {
      none
    },
  }

  describe(db, opened, number, settlement.items, settlement.worksheet, :signed(signed))
}

fn describe(
  db: State,
  opened: access.OpenClaim,
  number: Int,
  items: Map<Text, Item>,
  worksheet: Worksheet,
  standing: Standing,
) -> Statement {
  book = opened.file.ledger
  Statement {
    reference: claim_file.reference(opened.id),
    holder: account.name_of(db, opened.holder_id),
    loss: opened.file.loss,
    terms: book.terms,
    worksheet,
    disputed: items.values().filter(it => it.ruling?.reason() is not none),
    paid_before: book.settlements[..number - 1].sum(it => it.worksheet.payment),
    standing,
  }
}
