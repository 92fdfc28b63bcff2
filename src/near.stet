// Which claims are so near each other that they may be for one loss.
import unicode
import ../share/losses { Loss }
import ./balance
import ./state { State }

const most_days_apart = 7

// Two addresses count as the same if this is.
pub fn address_key(address: Str) -> Text {
  var key = ""
  for character in unicode.name_key(address).chars {
    if unicode.is_letter(character) or unicode.is_digit(character) { key.push_char(character) }
  }

  key
}

// Whether the claim that's saved under `other_id` is near this policyholder's loss.
pub spec fn is_near(db: State, holder_id: Str, loss: Loss, other_id: Str) -> Bool {
  other = db.saved_file(other_id) else return false
  -7 <= Int(other.loss.date.day_number()) - Int(loss.date.day_number()) <= 7
    and (db.claims.row(other_id)?.owner == holder_id
      or address_key(other.loss.address) == address_key(loss.address))
}

pub spec fn has_paid(db: State, id: Str) -> Bool {
  db.saved_file(id) is some(file) and balance.paid(file.ledger) > 0
}

// The ids of the other claims near this one that have paid anything, or else of those that haven't.
// Only the first kind can hold up a payment, and anyone can add to the second.
pub fn ids(db: State, id: Str, holder_id: Str, loss: Loss, have_paid: Bool) -> List<Text> {
  claim every other_id: Text {
    result.has(other_id)
      == (other_id != id
        and is_near(db, holder_id, loss, other_id)
        and has_paid(db, other_id) == have_paid)
  }

  (holder, address, day) = (Text(holder_id), address_key(loss.address), Int(loss.date.day_number()))
  (first, last) = (day - most_days_apart, day + most_days_apart)
  own = db.claims
    .all_by(it => it.holder_and_day)
    .from((holder, have_paid, first))
    .through((holder, have_paid, last))
    .keys()
  at_address = db.claims
    .all_by(it => it.address_and_day)
    .from((address, have_paid, first))
    .through((address, have_paid, last))
    .keys()
  (own + at_address.filter(it => not own.has(it))).filter(it => it != id)
}
