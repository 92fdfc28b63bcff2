// Putting a claim right before it has been settled: correcting its loss, moving it to the current
// terms or discarding it.
part reporting

import calls { Edit, Seen }
import server/backend { Tx, User }
import ../share/losses { Loss }
import ../share/terms { Terms }
import ./access
import ./calendar
import ./claim_file { ClaimFile }
import ./history
import ./ledger { Ledger }
import ./lists { Summary }
import ./state { State }

// `newer_terms` is for a manager who could apply them, and `other_claims` is for staff.
pub data Details {
  reported_at: Moment,
  may_correct: Bool,
  may_discard: Bool,
  newer_terms: Terms?,
  other_claims: List<Summary>,
}

export query details(user: User, db: State, id: Text) -> Details {
  access.OpenClaim { holder_id, file, .. } = access.claim_for(db, user, id, :read)
  is_unsettled = file.ledger.settlements.is_empty()
  may_move = is_unsettled and access.may(user, holder_id, :change_terms)
  may_review = access.may(user, holder_id, :review)
  Details {
    reported_at: file.reported_at,
    may_correct: is_unsettled and access.may(user, holder_id, :list),
    may_discard: access.may(user, holder_id, :list)
      and not file.was_sent
      and not history.has_staff_message(db, id),
    newer_terms: if may_move and db.terms != file.ledger.terms { db.terms } else { none },
    other_claims: lists.held_by(db, user, holder_id).filter(it => may_review and it.id != id),
  }
}

export mutation correct(
  user: User,
  edit db: State,
  edit tx: Tx,
  id: Text,
  edited: Edit<Loss>,
) -> Loss {
  var opened = access.claim_for(db, user, id, :list)
  check_unsettled(opened.file)
  loss = edited.over(opened.file.loss)
  if loss.date != opened.file.loss.date {
    calendar.check_in_range(loss.date, opened.file.reported_at, tx.now)
    calendar.check_day_is_free(db, user.id, id, loss.date)
  }

  if loss != opened.file.loss {
    earlier = if opened.file.was_sent { replaced_details(opened.file.loss, loss) } else { "" }
    history.record(edit db, edit tx, opened, "corrected the details of the loss.{earlier}")
  }

  opened.file.correct_loss(loss)
  opened.save(edit db)
  loss
}

// Staff may have relied on these, and need them to notice one loss that has become two claims.
fn replaced_details(was: Loss, now: Loss) -> Text {
  var words = ""
  if was.cause != now.cause { words += " The cause was “{was.cause.label}”." }
  if was.date != now.date { words += " The day was {was.date}." }
  if was.address != now.address { words += " The address was “{was.address}”." }
  if was.story != now.story { words += " The report said: “{was.story}”" }
  words
}

// allow(mass-assignment): The terms that were seen are only compared, and never saved.
export mutation apply_current_terms(
  user: User,
  edit db: State,
  edit tx: Tx,
  id: Text,
  seen: Seen<Terms>,
) {
  var opened = access.claim_for(db, user, id, :change_terms)
  check_unsettled(opened.file)
  seen.check_unchanged(db.terms)
  opened.file.ledger = Ledger(db.terms)
  opened.save(edit db)
  history.record(edit db, edit tx, opened, "moved the claim to the current terms.")
}

export mutation discard(user: User, edit db: State, id: Text, seen_item_ids: Seen<List<Text>>) {
  file = access.claim_for(db, user, id, :list).file
  check_unsettled(file)
  if file.was_sent {
    fail calls.invalid("This claim has been sent to an adjuster, so it stays on file.")
  }

  if history.has_staff_message(db, id) {
    fail calls.invalid("Our staff have written on this claim, so it stays on file.")
  }

  seen_item_ids.check_unchanged(file.open_items.keys())
  db.claims.remove(id)
  _ = db.photos.remove_range(:under(id))
  _ = db.history.remove_range(:under(id))
}

fn check_unsettled(file: ClaimFile) {
  if not file.ledger.settlements.is_empty() {
    fail calls.invalid("A settlement has been signed, so that can't be changed now.")
  }
}
