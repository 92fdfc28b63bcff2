// Which claims are so near each other that they may be for one loss.
import time
import unicode
import ../share/losses { Loss }
import ./balance
import ./state { State }

const most_days_apart = 7

// Two addresses count as the same if this is.
pub fn address_key(address: Str) -> Text {
  var key = ""
  for character in unicode.name_key(address).chars {
    if unicode.is_letter(character) or unicode.is_digit(character) { key.push_char(character) }
  }

  key
}

// Whether the claim that's saved under `other_id` is near this policyholder's loss.
pub spec fn is_near(db: State, holder_id: Str, loss: Loss, other_id: Str) -> Bool {
  other = db.saved_file(other_id) else return false
  -7 <= Int(other.loss.date.day_number()) - Int(loss.date.day_number()) <= 7
    and (db.claims.row(other_id)?.owner == holder_id
      or address_key(other.loss.address) == address_key(loss.address))
}

pub spec fn has_paid(db: State, id: Str) -> Bool {
  db.saved_file(id) is some(file) and balance.paid(file.ledger) > 0
}

// The ids of the other claims near this one that have paid anything, or else of those that haven't.
// Only the first kind can hold up a payment, and anyone can add to the second.
pub fn ids(db: State, id: Str, holder_id: Str, loss: Loss, have_paid: Bool) -> List<Text> {
  claim every other_id: Text {
    result.has(other_id)
      == (other_id != id
        and is_near(db, holder_id, loss, other_id)
        and has_paid(db, other_id) == have_paid)
  }

  (address, day) = (address_key(loss.address), Int(loss.date.day_number()))
  var found = List<Text>()
  for other_day in day - most_days_apart..=day + most_days_apart {
    invariant every other_id: Text {
      found.has(other_id)
        == (is_near(db, holder_id, loss, other_id)
          and has_paid(db, other_id) == have_paid
          and day_of(db, other_id) is some(its_day)
          and its_day < other_day)
    }

    own = own_ids(db, holder_id, have_paid, other_day)
    found.append(own + ids_at(db, address, have_paid, other_day).filter(it => not own.has(it)))
  }

  found.filter(it => it != id)
}

// Whether this is one of the policyholder's own claims, and is near a loss of theirs on that day.
pub spec fn is_own_and_near(db: State, holder_id: Str, date: time.Date, id: Str) -> Bool {
  db.claims.row(id)?.owner == holder_id
    and day_of(db, id) is some(its_day)
    and -7 <= its_day - Int(date.day_number()) <= 7
}

// The near claims that a policyholder may be told of, in the order that they were reported.
pub fn own_ids_near(db: State, holder_id: Str, date: time.Date) -> List<Text> {
  claim every id: Text { result.has(id) == is_own_and_near(db, holder_id, date, id) }
  claim result.strictly_sorted((a, b) => a < b)

  day = Int(date.day_number())
  var found = List<Text>()
  for other_day in day - most_days_apart..=day + most_days_apart {
    invariant every id: Text {
      found.has(id)
        == (is_own_and_near(db, holder_id, date, id)
          and day_of(db, id) is some(its_day)
          and its_day < other_day)
    }

    found.append(own_ids(db, holder_id, true, other_day) + own_ids(db, holder_id, false, other_day))
  }

  db.claims.all_with_key(it => it.holder, holder_id).keys().filter(id => found.has(id))
}

spec fn day_of(db: State, id: Str) -> Int? { Int((try db.saved_file(id)).loss.date.day_number()) }

fn own_ids(db: State, holder_id: Str, have_paid: Bool, day: Int) -> List<Text> {
  claim every id: Text {
    result.has(id)
      == (db.claims.row(id)?.owner == holder_id
        and has_paid(db, id) == have_paid
        and day_of(db, id) == day)
  }

  db.claims.all_with_key(it => it.holder_and_day, (Text(holder_id), have_paid, day)).keys()
}

fn ids_at(db: State, address: Str, have_paid: Bool, day: Int) -> List<Text> {
  claim every id: Text {
    result.has(id)
      == (db.saved_file(id) is some(file)
        and address_key(file.loss.address) == address
        and has_paid(db, id) == have_paid
        and day_of(db, id) == day)
  }

  db.claims.all_with_key(it => it.address_and_day, (Text(address), have_paid, day)).keys()
}
