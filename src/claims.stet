// Reporting a loss, which opens a claim, and putting a claim right before it has been settled.
import calls { Edit, Seen }
import time
import server/backend { Tx, User }
import ../share/losses { Loss, near_claim_code }
import ../share/terms { Terms }
import ./access
import ./calendar
import ./claim_file { ClaimFile }
import ./history
import ./ledger { Ledger }
import ./lists { Heading, Summary }
import ./near
import ./quotas
import ./state { State }

// Returns the new claim's id. `shown_ids` are the claims that the user was warned of, and has said
// that this loss is separate from. A warning is a refusal, so that it can't save anything.
export mutation report(
  user: User,
  edit db: State,
  edit tx: Tx,
  loss: Loss,
  shown_ids: List<Text> = [],
) -> Text {
  claim succeeds == is_fair_report(old db, user.id, loss, shown_ids, old tx.now)
  claim if fails { identical(db, old db) }

  // Going on frees no payment. Whatever was shown, all that's added is a blank claim and its
  // history.
  spec blank = ClaimFile { loss, reported_at: old tx.now, ledger: Ledger((old db).terms) }
  claim if succeeds {
    (old db).claims.row(result) is none
      and identical(db.saved_file(result), some(blank))
      and db.claims.differs_only_at((old db).claims, result)
      and identical(db, State { ..old db, claims: db.claims, history: db.history })
  }

  claim if succeeds {
    every key: (Text, Text) {
      key.0 == result or identical(db.history.row(key), (old db).history.row(key))
    }
  }

  id = claim_file.new_id(edit tx)
  if db.claims.has(id) { panic("a new id hasn't been used") }
  calendar.check_in_range(loss.date, reported_at: tx.now, now: tx.now)
  check_day_is_free(db, user.id, id, loss.date)
  deed = check_warned(db, user, loss.date, shown_ids)
  file = ClaimFile { loss, reported_at: tx.now, ledger: Ledger(db.terms) }
  opened = access.OpenClaim { id, holder_id: user.id, file }
  opened.save(edit db)
  history.record(edit db, edit tx, opened, deed)
  id
}

// Its day is in range, and each of the holder's claims that's near it is for another day and was
// shown.
spec fn is_fair_report(
  db: State,
  holder_id: Str,
  loss: Loss,
  shown_ids: [Text],
  now: Moment,
) -> Bool {
  calendar.is_in_range(loss.date, now) and every id: Text {
    if db.claims.row(id)?.owner == holder_id and near.is_near(db, holder_id, loss, id) {
      db.saved_file(id)?.loss.date != loss.date and shown_ids.has(id)
    }
  }
}

// Refuses a report that has a near claim still to show. Otherwise it returns its line of history.
pub fn check_warned(db: State, user: User, date: time.Date, shown_ids: [Text]) -> Text {
  claim succeeds == every id: Text {
    if near.is_own_and_near(db, user.id, date, id) { shown_ids.has(id) }
  }

  deed = reporting_deed(lists.ids_held_by(db, user.id), shown_ids)
  if near.own_ids_near(db, user.id, date).all(id => shown_ids.has(id)) { return deed }

  // Without this, someone whose account is full would be asked to go on, and then refused.
  quotas.check_room_for_claim(db, user, deed)
  fail calls.invalid("You already have a claim within a week of that day.")
    .with_code(near_claim_code)
}

// `shown_ids` come from the browser, so this names only those that are the user's claims.
fn reporting_deed(held_ids: [Text], shown_ids: [Text]) -> Text {
  separate_from = held_ids.filter(it => shown_ids.has(it)).sorted()
  if separate_from.is_empty() { return "reported the loss." }
  references = separate_from.map(id => claim_file.reference(id)).join(", ")
  "reported this as a separate loss, after a warning about {references}."
}

pub data NearClaim { key id: Text, reference: Text, loss: Heading }

// What a report for that day is warned of. Another account's claim at the same address is near
// too, but a policyholder mustn't learn that it exists.
export query near_day(user: User, db: State, date: time.Date) -> List<NearClaim> {
  claim succeeds and result.map(it => copy it.id) == near.own_ids_near(db, user.id, date)

  // Even someone on the staff is shown only their own.
  claim if succeeds {
    every shown in result {
      db.claims.row(shown.id)?.owner == user.id
        and db.saved_file(shown.id) is some(file)
        and (shown.loss.cause, shown.loss.date) == (file.loss.cause, file.loss.date)
        and shown.loss.address == file.loss.address
    }
  }

  near.own_ids_near(db, user.id, date).map(id => {
    loss = access.claim_for(db, user, id, :read).file.loss
    NearClaim { id, reference: claim_file.reference(id), loss: Heading(loss) }
  })
}

// `newer_terms` is for a manager who could apply them, and `other_claims` is for staff.
pub data Details {
  reported_at: Moment,
  may_correct: Bool,
  may_discard: Bool,
  newer_terms: Terms?,
  other_claims: List<Summary>,
}

export query details(user: User, db: State, id: Text) -> Details {
  access.OpenClaim { holder_id, file, .. } = access.claim_for(db, user, id, :read)
  is_unsettled = file.ledger.settlements.is_empty()
  may_move = is_unsettled and access.may(user, holder_id, :change_terms)
  may_review = access.may(user, holder_id, :review)
  Details {
    reported_at: file.reported_at,
    may_correct: is_unsettled and access.may(user, holder_id, :list),
    may_discard: access.may(user, holder_id, :list)
      and not file.was_sent
      and not history.has_staff_message(db, id),
    newer_terms: if may_move and db.terms != file.ledger.terms { db.terms } else { none },
    other_claims: lists.held_by(db, user, holder_id).filter(it => may_review and it.id != id),
  }
}

export mutation correct(
  user: User,
  edit db: State,
  edit tx: Tx,
  id: Text,
  edited: Edit<Loss>,
) -> Loss {
  var opened = access.claim_for(db, user, id, :list)
  check_unsettled(opened.file)
  loss = edited.over(opened.file.loss)
  if loss.date != opened.file.loss.date {
    calendar.check_in_range(loss.date, opened.file.reported_at, tx.now)
    check_day_is_free(db, user.id, id, loss.date)
  }

  if loss != opened.file.loss {
    earlier = if opened.file.was_sent { replaced_details(opened.file.loss, loss) } else { "" }
    history.record(edit db, edit tx, opened, "corrected the details of the loss.{earlier}")
  }

  opened.file.correct_loss(loss)
  opened.save(edit db)
  loss
}

// Staff may have relied on these, and need them to notice one loss that has become two claims.
fn replaced_details(was: Loss, now: Loss) -> Text {
  var words = ""
  if was.cause != now.cause { words += " The cause was “{was.cause.label}”." }
  if was.date != now.date { words += " The day was {was.date}." }
  if was.address != now.address { words += " The address was “{was.address}”." }
  if was.story != now.story { words += " The report said: “{was.story}”" }
  words
}

// allow(mass-assignment): The terms that were seen are only compared, and never saved.
export mutation apply_current_terms(
  user: User,
  edit db: State,
  edit tx: Tx,
  id: Text,
  seen: Seen<Terms>,
) {
  var opened = access.claim_for(db, user, id, :change_terms)
  check_unsettled(opened.file)
  seen.check_unchanged(db.terms)
  opened.file.ledger = Ledger(db.terms)
  opened.save(edit db)
  history.record(edit db, edit tx, opened, "moved the claim to the current terms.")
}

export mutation discard(user: User, edit db: State, id: Text, seen_item_ids: Seen<List<Text>>) {
  file = access.claim_for(db, user, id, :list).file
  check_unsettled(file)
  if file.was_sent {
    fail calls.invalid("This claim has been sent to an adjuster, so it stays on file.")
  }

  if history.has_staff_message(db, id) {
    fail calls.invalid("Our staff have written on this claim, so it stays on file.")
  }

  seen_item_ids.check_unchanged(file.open_items.keys())
  db.claims.remove(id)
  _ = db.photos.remove_range(:under(id))
  _ = db.history.remove_range(:under(id))
}

fn check_unsettled(file: ClaimFile) {
  if not file.ledger.settlements.is_empty() {
    fail calls.invalid("A settlement has been signed, so that can't be changed now.")
  }
}

fn check_day_is_free(db: State, holder_id: Str, id: Str, date: time.Date) {
  claim if db.claims.row(id) is none {
    succeeds == every other_id: Text {
      db.claims.row(other_id)?.owner != holder_id or db.saved_file(other_id)?.loss.date != date
    }
  }

  if db.claims.find(it => it.loss, (Text(holder_id), date)) is some((other_id, _))
      and other_id != id {
    fail calls.invalid(
      "You already have a claim for that day. Add anything else that you've found to it.",
      field: "date",
    )
  }
}
