// The record of changes to the terms, the signing limits and the roles, which only managers read.
import fields
import server/backend { Staff, Tx }
import ../share/money { Amount }
import ../share/terms { Terms }
import ./account
import ./roles { Role }
import ./state { State }

// Someone as they were known at the time, since names aren't unique and an invitee can be removed.
pub data Party { id: Text, name: Text, email: Text }

// The server's settings add the first manager, and any who is needed to get back in.
pub type Way = by_hand | invitation | withdrawal | server_settings

// Someone who has no account has no role.
pub type Change =
  | terms(was: Terms, now: Terms)
  | limit(whose: Party, was: Amount?, now: Amount?)
  | role(whose: Party, was: Role?, now: Role?, way: Way)

pub data Entry { author: Party, at: Moment, change: Change }

pub fn party(db: State, tx: Tx, id: Str) -> Party {
  Party { id, name: account.name_of(db, id), email: tx.members.get(id)?.name else "" }
}

pub fn add(edit db: State, edit tx: Tx, change: Change) {
  entry = Entry { author: party(db, tx, tx.user_id), at: tx.now, change }
  db.record.insert(tx.new_id(), entry)
}

// The ids of those whose latest invitation this manager sent, even if it's no longer open.
pub fn last_invited_by(db: State, sender_id: Str) -> List<Text> {
  var senders = Map<Text, Text>()
  for row in db.record.all() {
    entry = row.value()
    if entry.change is :role(whose, _, _, :invitation) { senders[whose.id] = entry.author.id }
  }

  senders.filter((_, id) => id == sender_id).keys()
}

pub data Line { key id: Text, author: Party, at: Moment, change: Change }

pub Line is fields.Fields

// `older` is the cursor for the next page.
pub data Page { lines: List<Line>, older: Text? }

const page_size = 25

// The newest comes first.
export query list(_: Staff, db: State, cursor: Text) -> Page {
  page = db.record.all().reversed().page(cursor, page_size, (id, entry) => {
    some(Line { id, author: entry.author, at: entry.at, change: entry.change })
  })

  Page { lines: page.items, older: page.next }
}
