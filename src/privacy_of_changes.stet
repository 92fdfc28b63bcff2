// The same proof for mutations, whose refusals could give as much away. Add one for each new
// mutation.
part of privacy

import calls { Edit, Seen }
import server/backend { Tx }
import server/backend_uploads { SavedFile }
import ../share/belongings { Belonging }
import ../share/items { Item, Reason }
import ../share/losses { Loss }
import ../share/receipts { Purchase }
import ../share/terms { Terms }
import ./history { Message }
import ./listing
import ./quotas
import ./replacing
import ./rulings

// Whether a change gets the same reply in both worlds, and then leaves them looking alike, so that
// it hasn't copied anything hidden to where the user could read it. A refused one isn't saved.
fn Worlds.change_alike<T, E>(
  self,
  user: User,
  tx: Tx,
  change: fn(edit State, edit Tx) -> T fails E,
) -> ProofOnly<Bool> fails nothing {
  var after = copy self

  // allow(lost-edit): These changes are only tried, and never saved.
  first = outcome_of_change(edit after.one, copy tx, change)
  second = outcome_of_change(edit after.other, copy tx, change)
  proof_only(identical(first, second) and (first is :refused(_) or after.look_alike_to(user)))
}

fn outcome_of_change<T, E>(
  edit db: State,
  take tx: Tx,
  change: fn(edit State, edit Tx) -> T fails E,
) -> Outcome<T, E> {
  // allow(lost-edit): Each world has its own copy of the transaction.
  :replied(change(edit db, edit tx) catch refusal { return :refused(refusal) })
}

// A step for the proof about reports, which are refused if the user's history is full.
fn Worlds.compare_bytes_written(self, user: User) {
  proved require @look_alike_to(user)
  claim quotas.bytes_written_by(@one, user) == quotas.bytes_written_by(@other, user)

  (keys, other_keys) =
    (quotas.keys_written_by(@one, user.id), quotas.keys_written_by(@other, user.id))
  proof same_members_sorted(keys, other_keys, (a, b) => a < b)
  prove every key in keys {
    quotas.saved_line_bytes(@one, user, key) == quotas.saved_line_bytes(@other, user, key)
  }
}

fn checking_a_report_tells_nothing(
  worlds: Worlds,
  user: User,
  date: time.Date,
  shown_ids: [Text],
  deed: Str,
) -> ProofOnly<Bool> {
  proved require worlds.look_alike_to(user)
  claim result

  worlds.compare_near(user, date)
  worlds.compare_bytes_written(user)
  worlds.compare_held(user)
  worlds.answer_alike(db => claims.check_warned(db, user, date, shown_ids, deed))
}

pub fn reporting_tells_nothing(
  worlds: Worlds,
  user: User,
  start: Tx,
  loss: Loss,
  shown_ids: List<Text>,
) -> ProofOnly<Bool> {
  proved require worlds.look_alike_to(user)
  claim result

  worlds.compare_held(user)
  deed = claims.reporting_deed(lists.ids_held_by(worlds.one, user.id), shown_ids)
  _ = checking_a_report_tells_nothing(worlds, user, loss.date, shown_ids, deed)
  worlds.change_alike(
    user,
    start,
    (db, tx) => claims.report(user, edit db, edit tx, loss, shown_ids),
  )
}

pub fn correcting_tells_nothing(
  worlds: Worlds,
  user: User,
  start: Tx,
  id: Text,
  edited: Edit<Loss>,
) -> ProofOnly<Bool> {
  proved require worlds.look_alike_to(user)
  claim result

  worlds.change_alike(user, start, (db, tx) => claims.correct(user, edit db, edit tx, id, edited))
}

pub fn discarding_tells_nothing(
  worlds: Worlds,
  user: User,
  start: Tx,
  id: Text,
  seen: Seen<List<Text>>,
) -> ProofOnly<Bool> {
  proved require worlds.look_alike_to(user)
  proved require worlds.one.has_right_owners() and worlds.other.has_right_owners()
  claim result

  worlds.change_alike(user, start, (db, _) => claims.discard(user, edit db, id, seen))
}

pub fn adding_tells_nothing(
  worlds: Worlds,
  user: User,
  start: Tx,
  id: Text,
  listed: Belonging,
) -> ProofOnly<Bool> {
  proved require worlds.look_alike_to(user)
  claim result

  worlds.change_alike(user, start, (db, tx) => listing.add(user, edit db, edit tx, id, listed))
}

pub fn changing_tells_nothing(
  worlds: Worlds,
  user: User,
  start: Tx,
  id: Text,
  item_id: Text,
  edited: Edit<Belonging>,
) -> ProofOnly<Bool> {
  proved require worlds.look_alike_to(user)
  claim result

  worlds.change_alike(
    user,
    start,
    (db, tx) => listing.change(user, edit db, edit tx, id, item_id, edited),
  )
}

pub fn adding_a_receipt_tells_nothing(
  worlds: Worlds,
  user: User,
  start: Tx,
  id: Text,
  item_id: Text,
  purchase: Purchase,
) -> ProofOnly<Bool> {
  proved require worlds.look_alike_to(user)
  claim result

  worlds.change_alike(
    user,
    start,
    (db, tx) => replacing.add(user, edit db, edit tx, id, item_id, purchase),
  )
}

pub fn changing_a_receipt_tells_nothing(
  worlds: Worlds,
  user: User,
  start: Tx,
  id: Text,
  receipt_id: Text,
  edited: Edit<Purchase>,
) -> ProofOnly<Bool> {
  proved require worlds.look_alike_to(user)
  claim result

  worlds.change_alike(
    user,
    start,
    (db, tx) => replacing.change(user, edit db, edit tx, id, receipt_id, edited),
  )
}

pub fn removing_tells_nothing(
  worlds: Worlds,
  user: User,
  start: Tx,
  id: Text,
  item_id: Text,
  seen: Seen<Item>,
) -> ProofOnly<Bool> {
  proved require worlds.look_alike_to(user)
  claim result

  worlds.change_alike(
    user,
    start,
    (db, tx) => listing.remove(user, edit db, edit tx, id, item_id, seen),
  )
}

pub fn sending_tells_nothing(
  worlds: Worlds,
  user: User,
  start: Tx,
  id: Text,
  item_ids: List<Text>,
) -> ProofOnly<Bool> {
  proved require worlds.look_alike_to(user)
  claim result

  worlds.change_alike(user, start, (db, tx) => listing.send(user, edit db, edit tx, id, item_ids))
}

pub fn writing_tells_nothing(
  worlds: Worlds,
  user: User,
  start: Tx,
  id: Text,
  message: Message,
) -> ProofOnly<Bool> {
  proved require worlds.look_alike_to(user)
  claim result

  worlds.change_alike(user, start, (db, tx) => history.write(user, edit db, edit tx, id, message))
}

pub fn adding_a_photo_tells_nothing(
  worlds: Worlds,
  user: User,
  start: Tx,
  id: Text,
  item_id: Text,
  file: SavedFile,
) -> ProofOnly<Bool> {
  proved require worlds.look_alike_to(user)
  proved require worlds.one.has_right_owners() and worlds.other.has_right_owners()
  claim result

  worlds.compare_photos(user, id)
  worlds.change_alike(
    user,
    start,
    (db, tx) => photos.attach(user, edit db, edit tx, id, item_id, file),
  )
}

pub fn removing_a_photo_tells_nothing(
  worlds: Worlds,
  user: User,
  start: Tx,
  key: PhotoKey,
) -> ProofOnly<Bool> {
  proved require worlds.look_alike_to(user)
  proved require worlds.one.has_right_owners() and worlds.other.has_right_owners()
  claim result

  worlds.change_alike(
    user,
    start,
    (db, tx) => photos.remove(user, edit db, edit tx, key.0, key.1, key.2),
  )
}

// What only staff may do, though anyone can ask.
pub type StaffChange =
  | accept(item_id: Text, seen: Seen<Item>)
  | correct(item_id: Text, seen: Seen<Item>, belonging: Belonging, reason: Reason)
  | correct_receipt(item_id: Text, seen: Seen<Item>, purchase: Purchase, reason: Reason)
  | decline(item_id: Text, seen: Seen<Item>, reason: Reason)
  | take_back(item_id: Text, seen: Seen<Item>)
  | accept_rest(Seen<List<Item>>)
  | sign(Seen<signing.Proposal>)
  | mark(other_id: Text, seen: Seen<marks.Pair>, reason: Reason)
  | skip_reply(Seen<Text>)
  | apply_terms(Seen<Terms>)
  | change_terms(Edit<Terms>)

fn StaffChange.make(self, user: User, edit db: State, edit tx: Tx, id: Str) {
  match self {
    :accept(item_id, seen) => rulings.accept(user, edit db, edit tx, id, item_id, seen)
    :correct(item_id, seen, belonging, reason) =>
      rulings.correct(user, edit db, edit tx, id, item_id, seen, belonging, reason)
    :correct_receipt(item_id, seen, purchase, reason) =>
      rulings.correct_receipt(user, edit db, edit tx, id, item_id, seen, purchase, reason)
    :decline(item_id, seen, reason) =>
      rulings.decline(user, edit db, edit tx, id, item_id, seen, reason)
    :take_back(item_id, seen) => rulings.take_back(user, edit db, edit tx, id, item_id, seen)
    :accept_rest(seen) => rulings.accept_rest(user, edit db, edit tx, id, seen)
    :sign(seen) => signing.sign(user, edit db, edit tx, id, seen)
    :mark(other_id, seen, reason) => marks.add(user, edit db, edit tx, id, other_id, seen, reason)
    :skip_reply(seen) => history.skip_reply(user, edit db, id, seen)
    :apply_terms(seen) => claims.apply_current_terms(user, edit db, edit tx, id, seen)
    :change_terms(edited) => _ = policy.change(user, edit db, edit tx, edited)
  }
}

pub fn posing_as_staff_tells_nothing(
  worlds: Worlds,
  user: User,
  start: Tx,
  id: Text,
  change: StaffChange,
) -> ProofOnly<Bool> {
  proved require worlds.look_alike_to(user)
  claim result

  worlds.change_alike(user, start, (db, tx) => change.make(user, edit db, edit tx, id))
}
