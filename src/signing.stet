// Signing a claim's next settlement, which covers every item that has been sent.
import calls { Seen }
import codec
import json { Json }
import sha256
import server/backend { Tx, User }
import ../share/items { Item }
import ../share/losses { Loss }
import ../share/money { Amount, Usd, dollars }
import ../share/signing_limits { limit_needed }
import ../share/terms { Terms }
import ./access
import ./account
import ./balance
import ./claim_file { ClaimFile }
import ./history
import ./ledger { Ledger, Signature, accepted_in }
import ./marks
import ./news
import ./rules
import ./state { State }

// What an adjuster puts their name to. `digest` changes with the loss, the terms, or any item or
// ruling, even if the payment stays the same.
pub data Proposal {
  number: Int,
  payment: Usd,
  running_total: Usd,
  total_as_listed: Usd,
  digest: Text,
}

data Basis { items: Map<Text, Item>, terms: Terms, loss: Loss }

Basis is Json

pub fn Proposal.new(file: ClaimFile) -> Proposal {
  claim result.number == file.ledger.settlements.size + 1
  claim result.running_total.units == file.next_total()
  claim result.total_as_listed == file.total_as_listed()
  claim if file.status() is :ready { file.estimate()?.payment == result.payment }

  basis = Basis { items: file.sent_items(), terms: file.ledger.terms, loss: file.loss }
  payment = file.ledger.work_out(accepted_in(basis.items)).payment
  Proposal {
    number: file.ledger.settlements.size + 1,
    payment,
    running_total: file.ledger.paid() + payment,
    total_as_listed: file.total_as_listed(),
    digest: codec.hex(sha256.sha256(json.encode(basis))),
  }
}

// Returns why an adjuster who has this limit can't sign, or none if they can. `unmarked` has the
// ids of the near claims that have paid and have no mark.
fn obstacle(file: ClaimFile, proposal: Proposal, limit: Amount?, unmarked: [Text]) -> Text? {
  // The rules would hold if nobody could ever sign, so this says exactly when someone can.
  claim (result is none)
    == (file.status() is :ready
      and limit is some(most)
      and proposal.running_total <= most
      and proposal.total_as_listed <= most
      and (proposal.payment <= 0 or unmarked.is_empty()))

  match file.status() {
    :not_sent => return "There's nothing to sign until the policyholder sends their list."
    :settled => return "There's nothing to sign. Everything that was sent has been settled."
    :in_review => return "Every item needs a ruling before this can be signed."
    :ready => {}
  }

  own = limit else return "You have no signing limit yet. A claims manager can give you one."
  needed = limit_needed(proposal.running_total, proposal.total_as_listed)
  if needed > own { return over_limit(proposal, own) }
  if proposal.payment <= 0 or unmarked.is_empty() { return none }
  "This claim is near {claim_file.reference(unmarked[0])}, which has paid. A claims manager has to "
    + "mark them as separate losses before a payment can be signed."
}

fn over_limit(proposal: Proposal, own: Amount) -> Text {
  over = "over your signing limit of {dollars(own)}."
  if proposal.total_as_listed > proposal.running_total {
    "With every item accepted as listed, the running total would be "
      + "{dollars(proposal.total_as_listed)}, which is {over}"
  } else {
    "The running total of {dollars(proposal.running_total)} is {over}"
  }
}

// `signers` are the names of the adjusters whose limits cover both totals, lowest limit first.
pub data Authority {
  proposal: Proposal,
  limit: Amount?,
  obstacle: Text?,
  signers: List<Text>,
  has_other_terms: Bool,
}

// The policyholder gets none, since signing limits are only for staff to know.
export query authority(user: User, db: State, id: Text) -> Authority? {
  claim if succeeds {
    (result is not none) == access.is_entitled(db, user, id, :review)
  }

  opened = access.claim_for(db, user, id, :read)
  if not access.may(user, opened.holder_id, :review) { return none }

  (proposal, limit) = (Proposal(opened.file), db.signing_limits.get(user.id))
  needed = limit_needed(proposal.running_total, proposal.total_as_listed)
  signers = access.signers_for(db, opened.holder_id, needed)
    .map(signer_id => account.name_of(db, signer_id))
  why_not: Text? = if access.may(user, opened.holder_id, :decide) {
    obstacle(opened.file, proposal, limit, marks.holding_up(db, user, opened))
  } else {
    "Only an adjuster can sign."
  }

  has_other_terms = opened.file.ledger.terms != db.terms
  Authority { obstacle: why_not, proposal, limit, signers, has_other_terms }
}

// An adjuster is signing what they were shown, on a claim that's ready and within their limit.
// If it pays anything, no near claim holds it up.
spec fn is_fair(db: State, user: User, id: Str, shown: Proposal) -> Bool {
  (some(file), some(limit)) = (db.saved_file(id), db.signing_limits.row(user.id)) else return false
  access.is_entitled(db, user, id, :decide)
    and file.status() is :ready
    and file.next_total() <= limit.units
    and file.total_as_listed() <= limit
    and shown == Proposal(file)
    and (shown.payment <= 0 or marks.is_clear(db, id))
}

spec fn ends_with(book: Ledger, shown: Proposal) -> Bool {
  book.settlements.size == shown.number
    and book.settlements.last()?.worksheet.payment == shown.payment
    and balance.paid(book) == shown.running_total.units
}

export mutation sign(user: User, edit db: State, edit tx: Tx, id: Text, seen: Seen<Proposal>) {
  // `State.rules` would hold if every signature were refused, so this says which ones are saved.
  claim succeeds == is_fair(old db, user, id, seen.value)
  claim if succeeds {
    db.saved_file(id) is some(file) and ends_with(file.ledger, seen.value)
  }

  // `State.rules` asks this of the rows as they end up.
  claim if succeeds
      and (old db).saved_file(id) is some(was)
      and db.saved_file(id) is some(now)
      and rules.signs_a_payment(was, now) {
    marks.is_clear(db, id)
  }

  var opened = access.claim_for(db, user, id, :decide)
  unmarked = marks.holding_up(db, user, opened)
  limit = check_signable(opened.file, db.signing_limits.get(user.id), unmarked, seen)
  announce(edit db, edit tx, opened, seen.value)
  opened.file.settle(Signature { signer_id: user.id, limit, at: tx.now })
  prove ends_with(opened.file.ledger, seen.value)
  opened.save(edit db)
}

// Returns the limit, which is then known to be there.
fn check_signable(
  file: ClaimFile,
  limit: Amount?,
  unmarked: [Text],
  seen: Seen<Proposal>,
) -> Amount {
  claim succeeds
    == (file.status() is :ready
      and limit is some(most)
      and file.next_total() <= most.units
      and file.total_as_listed() <= most
      and seen.value == Proposal(file)
      and (seen.value.payment <= 0 or unmarked.is_empty()))
  claim if succeeds { limit == result }

  proposal = Proposal(file)
  if obstacle(file, proposal, limit, unmarked) is some(reason) { fail calls.forbidden(reason) }
  seen.check_unchanged(proposal)
  limit else panic("having no limit is an obstacle")
}

fn announce(edit db: State, edit tx: Tx, opened: access.OpenClaim, proposal: Proposal) {
  // These spare the proofs of `State.rules` from following the history and the mail.
  claim identical(db, State { ..old db, history: db.history })
  claim tx.user_id == old tx.user_id and tx.role == old tx.role and tx.now == old tx.now
  claim every key: (Text, Text) {
    identical(db.history.row(key), (old db).history.row(key))
      or (db.saved_event(key) is some(event)
        and event.author_id == tx.user_id
        and event.at == tx.now)
  }

  deed = "signed settlement {proposal.number}, for {dollars(proposal.payment)}."
  history.record(edit db, edit tx, opened, deed)
  news.tell_holder(edit tx, opened, :settlement)
}
