// Reporting a loss, which opens a claim, and the warning that may come first. As a part of
// `claims`, its calls have that module's addresses, such as claims/report.
part of claims

import time
import ../share/losses { near_claim_code }
import ./lists { Heading }
import ./near
import ./quotas

// Returns the new claim's id. `shown_ids` are the claims that the user was warned of, and has said
// that this loss is separate from. A warning is a refusal, so that it can't save anything.
export mutation report(
  user: User,
  edit db: State,
  edit tx: Tx,
  loss: Loss,
  shown_ids: List<Text> = [],
) -> Text {
  claim succeeds == is_fair_report(old db, user.id, loss, shown_ids, old tx.now)
  claim if fails { identical(db, old db) }

  // Going on frees no payment. Whatever was shown, all that's added is a blank claim and its
  // history.
  spec blank = ClaimFile { loss, reported_at: old tx.now, ledger: Ledger((old db).terms) }
  claim if succeeds {
    (old db).claims.row(result) is none
      and identical(db.saved_file(result), some(blank))
      and db.claims.differs_only_at((old db).claims, result)
      and identical(db, State { ..old db, claims: db.claims, history: db.history })
  }

  claim if succeeds {
    every key: (Text, Text) {
      key.0 == result or identical(db.history.row(key), (old db).history.row(key))
    }
  }

  id = claim_file.new_id(edit tx)
  if db.claims.has(id) { panic("a new id hasn't been used") }
  calendar.check_in_range(loss.date, reported_at: tx.now, now: tx.now)
  calendar.check_day_is_free(db, user.id, id, loss.date)
  deed = reporting_deed(lists.ids_held_by(db, user.id), shown_ids)
  check_warned(db, user, loss.date, shown_ids, deed)
  file = ClaimFile { loss, reported_at: tx.now, ledger: Ledger(db.terms) }
  opened = access.OpenClaim { id, holder_id: user.id, file }
  opened.save(edit db)
  history.record(edit db, edit tx, opened, deed)
  id
}

// Its day is in range, and each of the holder's claims that's near it is for another day and was
// shown.
spec fn is_fair_report(
  db: State,
  holder_id: Str,
  loss: Loss,
  shown_ids: [Text],
  now: Moment,
) -> Bool {
  calendar.is_in_range(loss.date, now) and every id: Text {
    if db.claims.row(id)?.owner == holder_id and near.is_near(db, holder_id, loss, id) {
      db.saved_file(id)?.loss.date != loss.date and shown_ids.has(id)
    }
  }
}

// A report's line of history. `shown_ids` come from the browser, so this names only those that are
// the user's claims.
pub fn reporting_deed(held_ids: [Text], shown_ids: [Text]) -> Text {
  separate_from = held_ids.filter(it => shown_ids.has(it)).sorted()
  if separate_from.is_empty() { return "reported the loss." }
  references = separate_from.map(id => claim_file.reference(id)).join(", ")
  "reported this as a separate loss, after a warning about {references}."
}

// ## The warning

// Refuses a report that has a near claim still to show. `deed` is the line that it needs room for.
pub fn check_warned(db: State, user: User, date: time.Date, shown_ids: [Text], deed: Str) {
  claim succeeds == every id: Text {
    if near.is_own_and_near(db, user.id, date, id) { shown_ids.has(id) }
  }

  if near.own_ids_near(db, user.id, date).all(id => shown_ids.has(id)) { return }

  // Without this, someone whose account is full would be asked to go on, and then refused.
  quotas.check_room_for_claim(db, user, deed)
  fail calls.invalid("You already have a claim within a week of that day.")
    .with_code(near_claim_code)
}

pub data NearClaim { key id: Text, reference: Text, loss: Heading }

// What a report for that day is warned of. Another account's claim at the same address is near
// too, but a policyholder mustn't learn that it exists.
export query near_day(user: User, db: State, date: time.Date) -> List<NearClaim> {
  claim succeeds and result.map(it => copy it.id) == near.own_ids_near(db, user.id, date)

  // Even someone on the staff is shown only their own.
  claim if succeeds {
    every shown in result {
      db.claims.row(shown.id)?.owner == user.id
        and db.saved_file(shown.id) is some(file)
        and (shown.loss.cause, shown.loss.date) == (file.loss.cause, file.loss.date)
        and shown.loss.address == file.loss.address
    }
  }

  near.own_ids_near(db, user.id, date).map(id => {
    loss = access.claim_for(db, user, id, :read).file.loss
    NearClaim { id, reference: claim_file.reference(id), loss: Heading(loss) }
  })
}
