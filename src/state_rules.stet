// What `State.rules` asks of every change, by subject. A new rule goes under its subject here, with
// a test in state.tests that breaks it.
//
// `keeps_rule` checks a rule as the server runs, and the `proved require` after it shows that no
// mutation can break it. `guard_rule` only checks. Call them directly, since `stet review` doesn't
// stop for an edit to a rule that's passed through a helper.
//
// A rule about rows and their owners is written out here, where any private row can be opened. One
// about how a claim's contents change is a plain function in rules.stet, so that other proofs can
// name it too, as `ClaimFile.settle` does.
part of state

import ./marks { is_clear, pair }
import ./record { Change }
import ./rules { Actor }

// ## What only a manager does

fn guard_managers_work(before: State, after: State, edit tx: saved_state.Tx) {
  var kept = tx.keeps_rule(
    "only a manager can set someone else's name",
    after.names.all_changes(before.names, (member_id, _, _) => member_id == tx.user_id)
      or tx.role >= Role.manager.rank(),
  )
  proved require kept

  kept = tx.keeps_rule(
    "only a manager sets the terms",
    after.terms == before.terms or tx.role == Role.manager.rank(),
  )
  proved require kept

  kept = tx.keeps_rule(
    "only a manager sets a signing limit",
    after.signing_limits.all_changes(before.signing_limits, (_, _, _) => {
      tx.role >= Role.manager.rank()
    }),
  )
  proved require kept

  // Every rule here goes by the user's role, so none would mean much if anyone could take one.
  tx.guard_rule(
    "only a manager gives out a role",
    tx.members.new_roles().is_empty() or tx.role >= Role.manager.rank(),
  )
}

// ## The record

fn guard_record(before: State, after: State, edit tx: saved_state.Tx) {
  var kept = tx.keeps_rule(
    "a change to the terms is recorded",
    after.terms == before.terms
      or adds_to_record(before, after, change => change == :terms(before.terms, after.terms)),
  )
  proved require kept

  // This goes by an index, since one change ends the limits of all that a manager has invited.
  kept = tx.keeps_rule(
    "a change to a signing limit is recorded",
    after.signing_limits.all_changes(before.signing_limits, (id, old_limit, new_limit) => {
      after.record.all_with_key(it => it.limit_holder, id).keys().any(key => {
        not before.record.has(key)
          and after.record.get(key)?.change is some(:limit(whose, was, now))
          and whose.id == id
          and was == old_limit
          and now == new_limit
      })
    }),
  )
  proved require kept

  tx.guard_rule("a role that's given is recorded", tx.members.new_roles().all(given => {
    adds_to_record(before, after, change => {
      change is :role(whose, _, now, _) and whose.id == given.id and now?.rank() == given.role
    })
  }))

  kept = tx.keeps_rule(
    "the record is only added to, in a manager's own name",
    after.record.all_changes(before.record, (_, old_entry, new_entry) => {
      (none, some(entry)) = (old_entry, new_entry) else return false
      entry.author.id == tx.user_id and entry.at == tx.now and tx.role >= Role.manager.rank()
    }),
  )
  proved require kept
}

fn adds_to_record(before: State, after: State, is_wanted: fn(Change) -> Bool) -> Bool {
  not after.record.all_changes(before.record, (_, _, added) => {
    not (added is some(entry) and is_wanted(entry.change))
  })
}

// ## Opening, changing and discarding a claim

fn guard_claims(before: State, after: State, edit tx: saved_state.Tx) {
  var kept = tx.keeps_rule(
    "a claim starts blank, and stays in its reporter's name",
    after.claims.all_changes(before.claims, (_, old_row, new_row) => match (old_row, new_row) {
      (none, some(row)) => rules.opens_blank(inside(row), actor(before, tx, row), before.terms)
      (some(was), some(now)) => now.owner == was.owner
      (some(row), none) => rules.may_be_discarded(inside(row), actor(before, tx, row))
      (none, none) => true
    }),
  )
  proved require kept

  // A reference is random, so a report could break this by chance, and would then draw another.
  tx.guard_rule(
    "a new claim has its own reference",
    after.claims.all_changes(before.claims, (id, old_row, _) => {
      old_row is not none
        or after.claims.count_by(it => it.reference, claim_file.reference(id)) == 1
    }),
    message: "That wasn't saved. Please try again.",
  )

  kept = tx.keeps_rule(
    "a day of loss is in the 1,825 days up to its report",
    after.claims.all_changes(before.claims, (_, old_row, new_row) => match (old_row, new_row) {
      (none, some(row)) => rules.opens_in_range(inside(row), tx.now)
      (some(was), some(now)) => rules.keeps_day_in_range(inside(was), inside(now))
      (_, none) => true
    }),
  )
  proved require kept

  kept = tx.keeps_rule(
    "no policyholder changes another's claim",
    all_edits(before, after, tx, (_, _, who) => who.is_involved()),
  )
  proved require kept

  kept = tx.keeps_rule(
    "a claim that was ever sent is marked as sent",
    all_edits(before, after, tx, (was, now, _) => rules.remembers_sending(was, now)),
  )
  proved require kept

  kept = tx.keeps_rule(
    "only the policyholder says what was lost",
    all_edits(before, after, tx, rules.only_holder_lists),
  )
  proved require kept

  kept = tx.keeps_rule(
    "a claim keeps its terms",
    all_edits(before, after, tx, (was, now, who) => rules.keeps_terms(was, now, who, before.terms)),
  )
  proved require kept
}

// ## Rulings

fn guard_rulings(before: State, after: State, edit tx: saved_state.Tx) {
  var kept = tx.keeps_rule(
    "only an adjuster rules, and not on their own claim",
    all_edits(before, after, tx, rules.only_adjuster_rules),
  )
  proved require kept

  kept = tx.keeps_rule(
    "only a loss's story changes under a ruling",
    all_edits(before, after, tx, (was, now, _) => rules.keeps_ruled_loss(was, now)),
  )
  proved require kept
}

// ## Settlements

fn guard_settlements(before: State, after: State, edit tx: saved_state.Tx) {
  var kept = tx.keeps_rule(
    "a signed settlement never changes",
    all_edits(before, after, tx, (was, now, _) => rules.keeps_settlements(was, now)),
  )
  proved require kept

  kept = tx.keeps_rule(
    "the signer's limit covers the running total",
    all_edits(before, after, tx, rules.signer_has_authority),
  )
  proved require kept

  kept = tx.keeps_rule(
    "the signer's limit covers the total as listed",
    all_edits(before, after, tx, (was, now, _) => rules.signer_could_pay_as_listed(was, now)),
  )
  proved require kept

  kept = tx.keeps_rule(
    "each item is ruled on, and then settled once",
    all_edits(before, after, tx, (was, now, _) => rules.settles_items_once(was, now)),
  )
  proved require kept

  kept = tx.keeps_rule(
    "a settled item is never opened again",
    all_edits(before, after, tx, (was, now, _) => rules.reopens_nothing(was, now)),
  )
  proved require kept

  kept = tx.keeps_rule(
    "a settlement pays for what was accepted",
    all_edits(before, after, tx, (was, now, _) => rules.pays_what_is_due(was, now)),
  )
  proved require kept

  kept = tx.keeps_rule(
    "a settlement's lines follow the rulings",
    all_edits(before, after, tx, (was, now, _) => rules.has_only_awarded_lines(was, now)),
  )
  proved require kept

  kept = tx.keeps_rule(
    "the deductible is taken once",
    all_edits(before, after, tx, (was, now, _) => rules.takes_deductible_once(was, now)),
  )
  proved require kept

  kept = tx.keeps_rule(
    "no category is paid beyond its limit",
    all_edits(before, after, tx, (was, now, _) => rules.stays_within_limits(was, now)),
  )
  proved require kept

  kept = tx.keeps_rule(
    "no payment is signed beside a paid near claim without a mark",
    after.claims.all_changes(before.claims, (id, old_row, new_row) => {
      (some(was), some(now)) = (old_row, new_row) else return true
      not rules.signs_a_payment(inside(was), inside(now)) or is_marked_apart(after, id)
    }),
  )
  proved require kept
}

// Whether each near claim that has paid is marked as separate from this one.
fn is_marked_apart(db: State, id: Str) -> Bool {
  claim result == is_clear(db, id)

  row = db.claims.get(id) else return true
  file = inside(row)
  near.ids(db, id, row.owner, file.loss, have_paid: true).all(other_id => {
    other = db.claims.get(other_id) else return false
    db.marks.has(pair(id, file.loss_revision, other_id, inside(other).loss_revision))
  })
}

// ## Receipts

fn guard_receipts(before: State, after: State, edit tx: saved_state.Tx) {
  var kept = tx.keeps_rule(
    "a receipt is for what's left to replace of a settled item",
    all_edits(before, after, tx, (was, now, _) => rules.lists_fitting_receipts(was, now)),
  )
  proved require kept

  kept = tx.keeps_rule(
    "a receipt is corrected within the same bounds",
    all_edits(before, after, tx, (was, now, _) => rules.corrects_within_bounds(was, now)),
  )
  proved require kept
}

// ## Marks

// `guard_settlements` says when a payment needs one.
fn guard_marks(before: State, after: State, edit tx: saved_state.Tx) {
  var kept = tx.keeps_rule(
    "only a manager who holds neither claim marks a pair, for good",
    after.marks.all_changes(before.marks, (key, old_mark, new_mark) => {
      (none, some(mark)) = (old_mark, new_mark) else return false
      (some(one), some(other)) =
        (after.claims.get(key.0), after.claims.get(key.2)) else return false
      mark.author_id == tx.user_id
        and mark.at == tx.now
        and rules.may_mark(inside(one), key.1, actor(before, tx, one))
        and rules.may_mark(inside(other), key.3, actor(before, tx, other))
    }),
  )
  proved require kept

  kept = tx.keeps_rule(
    "a new day, cause or address ends a claim's marks",
    all_edits(before, after, tx, (was, now, _) => rules.counts_revisions(was, now)),
  )
  proved require kept
}

// ## A claim's history

// `State.invariants` says whom a line or a photo belongs to.
fn guard_history(before: State, after: State, edit tx: saved_state.Tx) {
  var kept = tx.keeps_rule(
    "a claim's history is never rewritten",
    after.history.all_changes(before.history, ((claim_id, _), old_row, new_row) => {
      old_row is none or (new_row is none and not after.claims.has(claim_id))
    }),
  )
  proved require kept

  kept = tx.keeps_rule(
    "a message from staff is never removed",
    after.history.all_old_rows(before.history, row => {
      not (inside(row).is_message and inside(row).author_id != row.owner)
    }),
  )
  proved require kept

  kept = tx.keeps_rule(
    "a line of history says who wrote it, and when",
    after.history.all_changes(before.history, (_, _, new_row) => {
      row = new_row else return true
      rules.may_record(inside(row), actor(before, tx, row), tx.now)
    }),
  )
  proved require kept

  kept = tx.keeps_rule(
    "a policyholder's change to what was sent is recorded",
    after.claims.all_changes(before.claims, (id, old_row, new_row) => {
      (some(was), some(now)) = (old_row, new_row) else return true
      was.owner != tx.user_id
        or rules.keeps_what_was_sent(inside(was), inside(now))
        or adds_to_history(before, after, id)
    }),
  )
  proved require kept

  kept = tx.keeps_rule(
    "a change to a sent item's photos is recorded",
    after.photos.all_changes(before.photos, ((claim_id, item_id, _), _, _) => {
      stored = after.claims.get(claim_id) else return true
      inside(stored).open_items.get(item_id)?.sent_at is none
        or adds_to_history(before, after, claim_id)
    }),
  )
  proved require kept
}

fn adds_to_history(before: State, after: State, claim_id: Str) -> Bool {
  after.history.count_under(claim_id) > before.history.count_under(claim_id)
}

// ## Photos

fn guard_photos(before: State, after: State, edit tx: saved_state.Tx) {
  kept = tx.keeps_rule(
    "only the policyholder changes photos, and a ruling keeps them",
    after.photos.all_changes(before.photos, ((claim_id, item_id, _), old_row, new_row) => {
      stored = before.claims.get(claim_id) else return false
      open_item = inside(stored).open_items.get(item_id)
      stored.owner == tx.user_id and match (old_row, new_row) {
        (none, _) => open_item is not none
        (_, none) =>
          not after.claims.has(claim_id) or (open_item is some(item) and item.ruling is none)
        else => false
      }
    }),
  )
  proved require kept
}

// ## Helpers for any subject

// Whether a rule holds for each claim that a change has edited.
fn all_edits(
  before: State,
  after: State,
  tx: saved_state.Tx,
  rule: fn(ClaimFile, ClaimFile, Actor) -> Bool,
) -> Bool {
  after.claims.all_changes(before.claims, (_, old_row, new_row) => {
    (some(was), some(now)) = (old_row, new_row) else return true
    rule(inside(was), inside(now), actor(before, tx, was))
  })
}

fn actor<T>(db: State, tx: saved_state.Tx, row: Private<T>) -> Actor {
  Actor {
    id: tx.user_id,
    rank: tx.role,
    is_holder: row.owner == tx.user_id,
    signing_limit: db.signing_limits.get(tx.user_id),
  }
}
