// Reporting a loss, which opens a claim.
import calls
import time
import server/backend { Tx, User }
import server/private_rows { Private }
import ../share/losses { Loss }
import ./claim_file { ClaimFile }
import ./ledger { Ledger }
import ./state { State }

// Returns the new claim's id.
export mutation report(user: User, edit db: State, edit tx: Tx, loss: Loss) -> Text {
  id = tx.new_id()
  check_date(db, user.id, id, loss.date, tx.now)
  file = ClaimFile { loss, reported_at: tx.now, ledger: Ledger(db.terms) }
  db.claims.insert(id, Private(user.id, file))
  id
}

// The server doesn't know the policyholder's time zone, so it goes by the one that's furthest
// ahead.
const furthest_ahead_of_utc = 14h

fn check_date(db: State, holder_id: Str, id: Str, date: time.Date, now: Moment) {
  if date > time.date(now + furthest_ahead_of_utc) {
    fail calls.invalid("That day hasn't come yet.", field: "date")
  }

  if db.claims.find(it => it.loss, (Text(holder_id), date)) is some((other_id, _))
      and other_id != id {
    fail calls.invalid(
      "You already have a claim for that day. Add anything else that you've found to it.",
      field: "date",
    )
  }
}
