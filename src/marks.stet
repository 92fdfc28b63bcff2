// A manager's word that two near claims are for separate losses. Policyholders see nothing of it.
import calls { Seen }
import server/backend { Tx, User }
import ../share/items { Reason }
import ./access { OpenClaim }
import ./account
import ./lists { Summary }
import ./near
import ./state { State }

pub data Mark { author_id: Text, at: Moment, reason: Reason }

// The id of each claim and the revision of its loss, with the lower id first. A mark is saved under
// this, so it lapses as soon as either loss is revised.
pub type Pair = (Text, Int, Text, Int)

pub fn pair(id: Str, revision: Int, other_id: Str, other_revision: Int) -> Pair {
  claim result == (id, revision, other_id, other_revision)
    or result == (other_id, other_revision, id, revision)
  claim result.0 <= result.2

  if id < other_id {
    (id, revision, other_id, other_revision)
  } else {
    (other_id, other_revision, id, revision)
  }
}

fn pair_of(one: OpenClaim, other: OpenClaim) -> Pair {
  pair(one.id, one.file.loss_revision, other.id, other.file.loss_revision)
}

fn ids_near(db: State, opened: OpenClaim, have_paid: Bool) -> List<Text> {
  near.ids(db, opened.id, opened.holder_id, opened.file.loss, have_paid)
}

spec fn saved_pair(db: State, id: Str, other_id: Str) -> Pair? {
  (one, other) = (try db.saved_file(id), try db.saved_file(other_id))
  pair(id, one.loss_revision, other_id, other.loss_revision)
}

spec fn are_near(db: State, id: Str, other_id: Str) -> Bool {
  (some(row), some(file)) = (db.claims.row(id), db.saved_file(id)) else return false
  id != other_id and near.is_near(db, row.owner, file.loss, other_id)
}

spec fn is_unmarked(db: State, id: Str, other_id: Str) -> Bool {
  are_near(db, id, other_id)
    and saved_pair(db, id, other_id) is some(key)
    and db.marks.row(key) is none
}

// Whether the other claim stops any payment on this one.
spec fn holds_up(db: State, id: Str, other_id: Str) -> Bool {
  is_unmarked(db, id, other_id) and near.has_paid(db, other_id)
}

pub spec fn is_clear(db: State, id: Str) -> Bool {
  opaque

  every other_id: Text { not holds_up(db, id, other_id) }
}

// The ids of the near claims that have paid, and aren't marked as separate from this one.
pub fn holding_up(db: State, user: User, opened: OpenClaim) -> List<Text> {
  claim if access.is_entitled(db, user, opened.id, :review)
      and db.claims.row(opened.id)?.owner == opened.holder_id
      and identical(db.saved_file(opened.id), some(opened.file)) {
    every other_id: Text { result.has(other_id) == holds_up(db, opened.id, other_id) }
  }

  ids_near(db, opened, have_paid: true).filter(other_id => {
    stored = db.claims.get(other_id) else panic("an index has only saved rows")
    other = access.open(user, stored) else panic("only staff ask, and they can open any claim")
    not db.marks.has(pair(opened.id, opened.file.loss_revision, other_id, other.loss_revision))
  })
}

pub data Note { author: Text, at: Moment, reason: Text }

// `mark` is none if the pair was never marked, or its mark has lapsed.
pub data Neighbor { key id: Text, summary: Summary, pair: Pair, mark: Note?, may_mark: Bool }

// The claims near this one, beginning with those that have paid. Its policyholder gets none, even
// if they're on the staff.
export query neighbors(user: User, db: State, id: Text) -> List<Neighbor> {
  claim if succeeds and not access.is_entitled(db, user, id, :review) { result.is_empty() }

  opened = access.claim_for(db, user, id, :read)
  if not access.may(user, opened.holder_id, :review) { return [] }
  (ids_near(db, opened, have_paid: true) + ids_near(db, opened, have_paid: false)).map(other_id => {
    other = access.claim_for(db, user, other_id, :read)
    key = pair_of(opened, other)
    mark = db.marks.get(key)
      .map(it => Note { author: account.name_of(db, it.author_id), at: it.at, reason: it.reason })
    Neighbor {
      id: other_id,
      summary: lists.summarize(db, other_id, other.holder_id, other.file),
      pair: key,
      may_mark: mark is none
        and access.may(user, opened.holder_id, :mark)
        and access.may(user, other.holder_id, :mark),
      mark,
    }
  })
}

// This adds nothing to either claim's history, which its policyholder can read.
export mutation add(
  user: User,
  edit db: State,
  edit tx: Tx,
  id: Text,
  other_id: Text,
  seen: Seen<Pair>,
  reason: Reason,
) {
  // `State.rules` would hold if every mark were refused, so this says which ones are saved.
  claim succeeds
    == (access.is_entitled(old db, user, id, :mark)
      and access.is_entitled(old db, user, other_id, :mark)
      and is_unmarked(old db, id, other_id)
      and saved_pair(old db, id, other_id) == seen.value)
  claim if succeeds {
    db.marks.row(seen.value)?.reason == reason
      and db.marks.differs_only_at(old db.marks, seen.value)
  }

  (one, other) =
    (access.claim_for(db, user, id, :mark), access.claim_for(db, user, other_id, :mark))
  key = pair_of(one, other)
  seen.check_unchanged(key)
  if not ids_near(db, one, have_paid: other.file.ledger.paid() > 0).has(other_id) {
    fail calls.invalid("Those claims aren't near each other, so they need no mark.")
  }

  if db.marks.has(key) {
    fail calls.invalid("Those are already marked as separate losses.")
  }

  db.marks.insert(key, Mark { author_id: tx.user_id, at: tx.now, reason })
}
