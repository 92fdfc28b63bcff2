// How much one account may save. Anyone can join, and rows are held in memory, so one person could
// otherwise fill the server.
import calls
import server/attachments
import server/backend { User }
import server/saved_state
import ./access
import ./lists
import ./state { State }

const max_claims = 50
const claims_are_full: Literal = "You have as many claims as one account can hold."

const max_history_bytes = 20_000_000

const history_is_full: Literal =
  "Your claims have as many messages and changes as one account can hold."

// The store enforces these by itself.
pub const photos = attachments.Options {
  max_bytes_per_owner: 1_000_000_000,
  max_files_per_owner: 5_000,
}

// Even a short line takes about this much, with its key and the record of its request.
const least_line_bytes = 1_000

// What a line of history counts for.
pub fn line_bytes(text: Str) -> Size { max(text.size, least_line_bytes) }

// `State.rules` calls this after every change, so that a new mutation can't forget. Someone who is
// over a quota can still do whatever doesn't add to it, and staff can still work on their claims.
pub fn guard(before: State, after: State, edit tx: saved_state.Tx) {
  has_few_claims = after.claims.all_new_values(
    before.claims,
    row => row.owner,
    holder_id => after.claims.count_by(it => it.holder, holder_id) <= max_claims,
  )
  tx.guard_rule(
    "a policyholder's claims are within their quota",
    has_few_claims,
    message: claims_are_full,
  )

  written = after.history.sum_by(it => it.own_bytes, tx.user_id)
  tx.guard_rule(
    "a policyholder's history is within their quota",
    written <= max(max_history_bytes, before.history.sum_by(it => it.own_bytes, tx.user_id)),
    message: history_is_full,
  )
}

// Refuses a report that `guard` would, for one that's stopped by a warning before it gets there.
// `first_line` is what it would add to the history.
pub fn check_room_for_claim(db: State, user: User, first_line: Str) {
  if lists.ids_held_by(db, user.id).size >= max_claims { fail calls.invalid(claims_are_full) }
  if bytes_written_by(db, user) + line_bytes(first_line) > max_history_bytes {
    fail calls.invalid(history_is_full)
  }
}

// How much of their quota the user has taken. The index has this total too, but the proof of
// privacy can't tell that it depends only on their own rows.
pub fn bytes_written_by(db: State, user: User) -> Int {
  keys_written_by(db, user.id).sum(key => saved_line_bytes(db, user, key))
}

pub fn keys_written_by(db: State, holder_id: Str) -> List<(Text, Text)> {
  claim every key: (Text, Text) {
    result.has(key)
      == (db.history.row(key)?.owner == holder_id and db.saved_event(key)?.author_id == holder_id)
  }

  claim result.strictly_sorted((a, b) => a < b)

  db.history.all_with_key(it => it.own_bytes, holder_id).keys()
}

pub fn saved_line_bytes(db: State, user: User, key: (Text, Text)) -> Int {
  stored = db.history.get(key) else panic("an index has only saved rows")
  event = access.open(user, stored) else panic("it's their own line")
  line_bytes(event.text)
}
