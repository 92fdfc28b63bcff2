// Proves that what a policyholder is sent doesn't depend on anyone else's claims, or on a signing
// limit, a mark or the record. Nothing calls this code. Each function asks one query of two
// servers' data, and claims that the replies or the refusals are the same. Add one for each new
// query.
part privacy_of_changes

import time
import extra/data_table { Query }
import server/backend { User }
import server/private_rows { Private }
import ./account
import ./claims
import ./history
import ./lists { Tray }
import ./marks
import ./near
import ./overview
import ./photos { PhotoKey }
import ./policy
import ./roles { Role }
import ./signing
import ./state { State }
import ./statements

pub type Worlds { one: State, other: State }

// The user is a policyholder, and the worlds agree on the names, the terms and what's that user's.
// Everything else may differ, in any number of rows.
spec fn Worlds.look_alike_to(self, user: User) -> Bool {
  user.role == Role.policyholder.rank()
    and identical(@one.names, @other.names)
    and identical(@one.terms, @other.terms)
    and (every id: Text { agree_for(user, @one.claims.row(id), @other.claims.row(id)) })
    and (every key: (Text, Text) {
      agree_for(user, @one.history.row(key), @other.history.row(key))
    })
    and every key: PhotoKey {
      agree_for(user, @one.photos.row(key), @other.photos.row(key))
    }
}

spec fn agree_for<T>(user: User, one: Private<T>?, other: Private<T>?) -> Bool {
  identical(one, other) or (one?.owner != user.id and other?.owner != user.id)
}

type Outcome<T, E> = replied(T) | refused(E)

fn outcome<T, E>(db: State, ask: fn(State) -> T fails E) -> Outcome<T, E> {
  :replied(ask(db) catch refusal { return :refused(refusal) })
}

fn Worlds.answer_alike<T, E>(self, ask: fn(State) -> T fails E) -> ProofOnly<Bool> fails nothing {
  (first, second) = (outcome(@one, ask), outcome(@other, ask))
  proof_only(identical(first, second))
}

pub fn my_name_tells_nothing(worlds: Worlds, user: User) -> ProofOnly<Bool> {
  proved require worlds.look_alike_to(user)
  claim result

  worlds.answer_alike(db => account.my_name(user, db))
}

pub fn terms_tell_nothing(worlds: Worlds, user: User) -> ProofOnly<Bool> {
  proved require worlds.look_alike_to(user)
  claim result

  worlds.answer_alike(db => policy.current(user, db))
}

pub fn desk_tells_nothing(worlds: Worlds, user: User, tray: Tray, query: Query) -> ProofOnly<Bool> {
  proved require worlds.look_alike_to(user)
  claim result

  worlds.answer_alike(db => lists.desk(user, db, tray, query))
}

// A step for the proofs that list the user's claims. Both walks give the same ids, since each has
// just the user's own, in order.
fn Worlds.compare_held(self, user: User) {
  proved require @look_alike_to(user)
  claim identical(lists.ids_held_by(@one, user.id), lists.ids_held_by(@other, user.id))

  (ids, other_ids) = (lists.ids_held_by(@one, user.id), lists.ids_held_by(@other, user.id))
  proof same_members_sorted(ids, other_ids, (a, b) => a > b)
}

pub fn mine_tells_nothing(worlds: Worlds, user: User) -> ProofOnly<Bool> {
  proved require worlds.look_alike_to(user)
  claim result

  worlds.compare_held(user)
  prove every id in lists.ids_held_by(worlds.one, user.id) {
    identical(lists.summary_for(worlds.one, user, id), lists.summary_for(worlds.other, user, id))
  }

  worlds.answer_alike(db => lists.mine(user, db))
}

// A step for the proofs that list the user's near claims.
fn Worlds.compare_near(self, user: User, date: time.Date) {
  proved require @look_alike_to(user)
  claim identical(near.own_ids_near(@one, user.id, date), near.own_ids_near(@other, user.id, date))

  (ids, other_ids) =
    (near.own_ids_near(@one, user.id, date), near.own_ids_near(@other, user.id, date))
  proof same_members_sorted(ids, other_ids, (a, b) => a < b)
}

pub fn warning_tells_nothing(worlds: Worlds, user: User, date: time.Date) -> ProofOnly<Bool> {
  proved require worlds.look_alike_to(user)
  claim result

  worlds.compare_near(user, date)
  worlds.answer_alike(db => claims.near_day(user, db, date))
}

pub fn details_tell_nothing(worlds: Worlds, user: User, id: Text) -> ProofOnly<Bool> {
  proved require worlds.look_alike_to(user)
  proved require worlds.one.has_right_owners() and worlds.other.has_right_owners()
  claim result

  worlds.answer_alike(db => claims.details(user, db, id))
}

pub fn neighbors_tell_nothing(worlds: Worlds, user: User, id: Text) -> ProofOnly<Bool> {
  proved require worlds.look_alike_to(user)
  claim result

  worlds.answer_alike(db => marks.neighbors(user, db, id))
}

pub fn authority_tells_nothing(worlds: Worlds, user: User, id: Text) -> ProofOnly<Bool> {
  proved require worlds.look_alike_to(user)
  claim result

  worlds.answer_alike(db => signing.authority(user, db, id))
}

pub fn statement_tells_nothing(
  worlds: Worlds,
  user: User,
  id: Text,
  number: Int,
) -> ProofOnly<Bool> {
  proved require worlds.look_alike_to(user)
  claim result

  worlds.answer_alike(db => statements.numbered(user, db, id, number))
}

// A step for the proofs that list a claim's photos.
fn Worlds.compare_photos(self, user: User, id: Str) {
  proved require @look_alike_to(user) and @one.has_right_owners() and @other.has_right_owners()
  claim if @one.claims.row(id)?.owner == user.id {
    identical(photos.keys_for(@one, id), photos.keys_for(@other, id))
  }

  if @one.claims.get(id)?.owner != user.id { return }
  (keys, other_keys) = (photos.keys_for(@one, id), photos.keys_for(@other, id))
  proof same_members_sorted(keys, other_keys, (a, b) => a < b)
}

pub fn overview_tells_nothing(worlds: Worlds, user: User, id: Text) -> ProofOnly<Bool> {
  proved require worlds.look_alike_to(user)
  proved require worlds.one.has_right_owners() and worlds.other.has_right_owners()
  claim result

  worlds.compare_photos(user, id)
  worlds.answer_alike(db => overview.of_claim(user, db, id))
}

pub fn photo_tells_nothing(worlds: Worlds, user: User, key: PhotoKey) -> ProofOnly<Bool> {
  proved require worlds.look_alike_to(user)
  claim result

  worlds.answer_alike(db => photos.find(db, user, key))
}

// A proof can't compare the pages of two tables, so these worlds share their history. The claim on
// `timeline` says that it shows no line from another claim.
pub fn timeline_tells_nothing(
  worlds: Worlds,
  user: User,
  id: Text,
  cursor: Text,
) -> ProofOnly<Bool> {
  proved require worlds.look_alike_to(user) and identical(worlds.one.history, worlds.other.history)
  claim result

  worlds.answer_alike(db => history.timeline(user, db, id, cursor))
}
