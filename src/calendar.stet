// Which days a loss or a purchase may have.
import calls
import time
import ./state { State }

// The server doesn't know the policyholder's time zone, so it goes by the one that's furthest
// ahead.
const furthest_ahead_of_utc = 14h

pub fn is_in_future(date: time.Date, now: Moment) -> Bool {
  date > time.date(now + furthest_ahead_of_utc)
}

const most_days_before_report = 1_825

pub spec fn is_in_range(date: time.Date, reported_at: Moment) -> Bool {
  0 <= Int(time.date(reported_at + 14h).day_number()) - Int(date.day_number()) <= 1_825
}

pub fn check_in_range(date: time.Date, reported_at: Moment, now: Moment) {
  claim succeeds == (is_in_range(date, reported_at) and not is_in_future(date, now))

  if is_in_future(date, now) {
    fail calls.invalid("That day hasn't come yet.", field: "date")
  }

  // Otherwise a blank claim could hold on to old terms for a later loss.
  if is_in_future(date, reported_at) {
    fail calls.invalid(
      "That's after this claim was reported. Please report a new loss instead.",
      field: "date",
    )
  }

  earliest = time.date(reported_at + furthest_ahead_of_utc).plus_days(-most_days_before_report)
    else panic("no claim was reported in the calendar's first years")
  if date < earliest {
    fail calls.invalid(
      "That's too long ago. The earliest day allowed is {earliest}.",
      field: "date",
    )
  }
}

// A policyholder has one claim for each day. `id` is the claim that wants this one.
pub fn check_day_is_free(db: State, holder_id: Str, id: Str, date: time.Date) {
  claim if db.claims.row(id) is none {
    succeeds == every other_id: Text {
      db.claims.row(other_id)?.owner != holder_id or db.saved_file(other_id)?.loss.date != date
    }
  }

  if db.claims.find(it => it.loss, (Text(holder_id), date)) is some((other_id, _))
      and other_id != id {
    fail calls.invalid(
      "You already have a claim for that day. Add anything else that you've found to it.",
      field: "date",
    )
  }
}
