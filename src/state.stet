// What the server saves, and the rules that it follows. Rows are held in memory, and each change is
// synced to a log on disk before the reply is sent.
import time
import server/backend_uploads { SavedFile }
import server/members
import server/private_rows { Private }
import server/saved_state
import server/store
import ../share/money { Amount }
import ../share/terms { Terms, starting_terms }
import ./balance
import ./claim_file { ClaimFile }
import ./marks { Mark, Pair, is_clear, pair }
import ./near
import ./quotas
import ./record { Change, Entry }
import ./roles { Role }
import ./rules {
  Actor, counts_revisions, may_mark, signs_a_payment, has_only_awarded_lines, keeps_ruled_loss,
  keeps_settlements, keeps_terms, keeps_what_was_sent, may_be_discarded, may_record,
  only_adjuster_rules, only_holder_lists, opens_blank, pays_what_is_due, remembers_sending,
  reopens_nothing, settles_items_once, signer_could_pay_as_listed, signer_has_authority,
  corrects_within_bounds, lists_fitting_receipts, stays_within_limits, takes_deductible_once,
  keeps_day_in_range, opens_in_range,
}

// A form shows the message that follows each `where`.
pub type UserName = Text
  where not it.is_blank() and it.char_count() <= 100, "Enter a name of up to 100 characters."

// A message, or something that was done on a claim.
pub data Event { author_id: Text, at: Moment, text: Text, is_message: Bool }

// The last two find near claims, by whether they've paid and the number of their day.
pub data ClaimIndexes {
  holder: store.Index<Text>,
  reference: store.Index<Text>,
  loss: store.Index<(Text, time.Date)>,
  holder_and_day: store.Index<(Text, Bool, Int)>,
  address_and_day: store.Index<(Text, Bool, Int)>,
}

pub ClaimIndexes is store.Indexes<Text, Private<ClaimFile>> {
  fn add_keys(edit self, id: Text, stored: Private<ClaimFile>) {
    @holder.add(stored.owner)
    @reference.add(claim_file.reference(id))  // Older claims may share one.

    // A second claim for the same loss would get a second set of limits.
    file = stored.read_for_index(@loss)
    @loss.add_unique((stored.owner, file.loss.date))

    (has_paid, day) = (file.ledger.paid() > 0, Int(file.loss.date.day_number()))
    @holder_and_day.add((stored.owner, has_paid, day))
    @address_and_day.add((near.address_key(file.loss.address), has_paid, day))
  }
}

// `own_bytes` is what each policyholder has added to their own claims' history, and `from_staff`
// has the messages that anyone else has written, by claim.
pub data HistoryIndexes { own_bytes: store.Index<Text>, from_staff: store.Index<Text> }

pub HistoryIndexes is store.Indexes<(Text, Text), Private<Event>> {
  fn add_keys(edit self, key: (Text, Text), stored: Private<Event>) {
    event = stored.read_for_index(@own_bytes)
    if event.author_id == stored.owner {
      @own_bytes.add_amount(stored.owner, quotas.line_bytes(event.text))
    } else if event.is_message {
      @from_staff.add(key.0)
    }
  }
}

pub data RecordIndexes { limit_holder: store.Index<Text> }

pub RecordIndexes is store.Indexes<Text, Entry> {
  fn add_keys(edit self, _id: Text, entry: Entry) {
    if entry.change is :limit(whose, _, _) { @limit_holder.add(whose.id) }
  }
}

// A private row's owner is the policyholder.
pub type State {
  pub names: store.Table<Text, UserName> = store.Table(),  // by user id
  pub terms: Terms = starting_terms,
  pub signing_limits: store.Table<Text, Amount> = store.Table(),  // by adjuster
  pub claims: store.Table<Text, Private<ClaimFile>, store.InMemory, ClaimIndexes> = store.Table(),

  // By claim and id.
  pub history: store.Table<(Text, Text), Private<Event>, store.InMemory, HistoryIndexes> =
    store.Table(),

  // By claim, item and id.
  pub photos: store.Table<(Text, Text, Text), Private<SavedFile>> = store.Table(),

  // By id, which is oldest first.
  pub record: store.Table<Text, Entry, store.InMemory, RecordIndexes> = store.Table(),
  pub marks: store.Table<Pair, Mark> = store.Table(),
}

pub State is store.Tables

pub const database = saved_state.Database<State>.new()

// Users sign in with an email address that they've shown is theirs. Their session is in a cookie.
pub const store_options: saved_state.Options = saved_state.Options {
  members: members.Options {
    token_transport: :cookie,
    names: :confirmed_emails,
    top_role: Role.manager.rank(),  // so that a manager who leaves can be removed by another
  },
  files: quotas.photos,
}

pub State is saved_state.Stored {
  keeps_members = true
  keeps_jobs = true
  keeps_files = true
  staff_role = Role.manager.rank()  // The lowest rank for an export that takes `Staff`.

  // This runs after every change, whichever mutation, job or sign-up made it. If a rule is broken,
  // nothing is saved. Each `proved require` shows that no mutation can break its rule.
  fn rules(before: State, after: State, edit tx: saved_state.Tx) {
    // A new table won't compile until it's listed here. Give it a rule, or write `name: _`.
    State { names, terms: _, signing_limits, claims, history, photos, record: _, marks } = after

    only_own_name = names.all_changes(before.names, (member_id, _, _) => member_id == tx.user_id)
    kept_names = tx.keeps_rule(
      "only a manager can set someone else's name",
      only_own_name or tx.role >= Role.manager.rank(),
    )
    proved require kept_names

    kept_terms = tx.keeps_rule(
      "only a manager sets the terms",
      after.terms == before.terms or tx.role == Role.manager.rank(),
    )
    proved require kept_terms

    by_manager =
      signing_limits.all_changes(before.signing_limits, (_, _, _) => tx.role >= Role.manager.rank())
    kept_signing_limits = tx.keeps_rule("only a manager sets a signing limit", by_manager)
    proved require kept_signing_limits

    // Every rule here goes by the user's role, so none would mean much if anyone could take one.
    tx.guard_rule(
      "only a manager gives out a role",
      tx.members.new_roles().is_empty() or tx.role >= Role.manager.rank(),
    )

    terms_show = after.terms == before.terms
      or adds_to_record(before, after, change => change == :terms(before.terms, after.terms))
    kept_terms_record = tx.keeps_rule("a change to the terms is recorded", terms_show)
    proved require kept_terms_record

    // This goes by an index, since one change ends the limits of all that a manager has invited.
    limits_show = signing_limits.all_changes(before.signing_limits, (id, old_limit, new_limit) => {
      after.record.all_with_key(it => it.limit_holder, id).keys().any(key => {
        not before.record.has(key)
          and after.record.get(key)?.change is some(:limit(whose, was, now))
          and whose.id == id
          and was == old_limit
          and now == new_limit
      })
    })

    kept_limits_record = tx.keeps_rule("a change to a signing limit is recorded", limits_show)
    proved require kept_limits_record

    roles_show = tx.members.new_roles().all(given => {
      adds_to_record(before, after, change => {
        change is :role(whose, _, now, _) and whose.id == given.id and now?.rank() == given.role
      })
    })

    tx.guard_rule("a role that's given is recorded", roles_show)

    record_only_grows = after.record.all_changes(before.record, (_, old_entry, new_entry) => {
      (none, some(entry)) = (old_entry, new_entry) else return false
      entry.author.id == tx.user_id and entry.at == tx.now and tx.role >= Role.manager.rank()
    })

    kept_record =
      tx.keeps_rule("the record is only added to, in a manager's own name", record_only_grows)
    proved require kept_record

    opened_fairly = claims.all_changes(
      before.claims,
      (_, old_row, new_row) => match (old_row, new_row) {
        (none, some(row)) => opens_blank(inside(row), actor(before, tx, row), before.terms)
        (some(was), some(now)) => now.owner == was.owner
        (some(row), none) => may_be_discarded(inside(row), actor(before, tx, row))
        (none, none) => true
      },
    )
    kept_opening =
      tx.keeps_rule("a claim starts blank, and stays in its reporter's name", opened_fairly)
    proved require kept_opening

    // A reference is random, so a report could break this by chance, and would then draw another.
    has_own_reference = claims.all_changes(before.claims, (id, old_row, _) => {
      old_row is not none or claims.count_by(it => it.reference, claim_file.reference(id)) == 1
    })

    tx.guard_rule(
      "a new claim has its own reference",
      has_own_reference,
      message: "That wasn't saved. Please try again.",
    )

    days_fit = claims.all_changes(before.claims, (_, old_row, new_row) => match (old_row, new_row) {
      (none, some(row)) => opens_in_range(inside(row), tx.now)
      (some(was), some(now)) => keeps_day_in_range(inside(was), inside(now))
      (_, none) => true
    })

    kept_days = tx.keeps_rule("a day of loss is in the 1,825 days up to its report", days_fit)
    proved require kept_days

    no_stranger = all_edits(before, after, tx, (_, _, who) => who.is_involved())
    kept_no_stranger = tx.keeps_rule("no policyholder changes another's claim", no_stranger)
    proved require kept_no_stranger

    is_remembered = all_edits(before, after, tx, (was, now, _) => remembers_sending(was, now))
    kept_sending = tx.keeps_rule("a claim that was ever sent is marked as sent", is_remembered)
    proved require kept_sending

    listed_fairly = all_edits(before, after, tx, only_holder_lists)
    kept_listing = tx.keeps_rule("only the policyholder says what was lost", listed_fairly)
    proved require kept_listing

    ruled_fairly = all_edits(before, after, tx, only_adjuster_rules)
    kept_rulings = tx.keeps_rule("only an adjuster rules, and not on their own claim", ruled_fairly)
    proved require kept_rulings

    same_loss = all_edits(before, after, tx, (was, now, _) => keeps_ruled_loss(was, now))
    kept_ruled_loss = tx.keeps_rule("only a loss's story changes under a ruling", same_loss)
    proved require kept_ruled_loss

    same_terms =
      all_edits(before, after, tx, (was, now, who) => keeps_terms(was, now, who, before.terms))
    kept_claim_terms = tx.keeps_rule("a claim keeps its terms", same_terms)
    proved require kept_claim_terms

    is_final = all_edits(before, after, tx, (was, now, _) => keeps_settlements(was, now))
    kept_is_final = tx.keeps_rule("a signed settlement never changes", is_final)
    proved require kept_is_final

    has_authority = all_edits(before, after, tx, signer_has_authority)
    kept_has_authority = tx.keeps_rule("the signer's limit covers the running total", has_authority)
    proved require kept_has_authority

    could_pay = all_edits(before, after, tx, (was, now, _) => signer_could_pay_as_listed(was, now))
    kept_could_pay = tx.keeps_rule("the signer's limit covers the total as listed", could_pay)
    proved require kept_could_pay

    settled_once = all_edits(before, after, tx, (was, now, _) => settles_items_once(was, now))
    kept_settled_once = tx.keeps_rule("each item is ruled on, and then settled once", settled_once)
    proved require kept_settled_once

    stays_settled = all_edits(before, after, tx, (was, now, _) => reopens_nothing(was, now))
    kept_stays_settled = tx.keeps_rule("a settled item is never opened again", stays_settled)
    proved require kept_stays_settled

    is_due = all_edits(before, after, tx, (was, now, _) => pays_what_is_due(was, now))
    kept_is_due = tx.keeps_rule("a settlement pays for what was accepted", is_due)
    proved require kept_is_due

    as_ruled = all_edits(before, after, tx, (was, now, _) => has_only_awarded_lines(was, now))
    kept_as_ruled = tx.keeps_rule("a settlement's lines follow the rulings", as_ruled)
    proved require kept_as_ruled

    one_deductible = all_edits(before, after, tx, (was, now, _) => takes_deductible_once(was, now))
    kept_one_deductible = tx.keeps_rule("the deductible is taken once", one_deductible)
    proved require kept_one_deductible

    within_limits = all_edits(before, after, tx, (was, now, _) => stays_within_limits(was, now))
    kept_within_limits = tx.keeps_rule("no category is paid beyond its limit", within_limits)
    proved require kept_within_limits

    receipts_fit = all_edits(before, after, tx, (was, now, _) => lists_fitting_receipts(was, now))
    kept_receipts =
      tx.keeps_rule("a receipt is for what's left to replace of a settled item", receipts_fit)
    proved require kept_receipts

    corrections_fit =
      all_edits(before, after, tx, (was, now, _) => corrects_within_bounds(was, now))
    kept_corrections =
      tx.keeps_rule("a receipt is corrected within the same bounds", corrections_fit)
    proved require kept_corrections

    is_counted = all_edits(before, after, tx, (was, now, _) => counts_revisions(was, now))
    kept_revisions = tx.keeps_rule("a new day, cause or address ends a claim's marks", is_counted)
    proved require kept_revisions

    marked_fairly = marks.all_changes(before.marks, (key, old_mark, new_mark) => {
      (none, some(mark)) = (old_mark, new_mark) else return false
      (some(one), some(other)) = (claims.get(key.0), claims.get(key.2)) else return false
      mark.author_id == tx.user_id
        and mark.at == tx.now
        and may_mark(inside(one), key.1, actor(before, tx, one))
        and may_mark(inside(other), key.3, actor(before, tx, other))
    })

    kept_marks =
      tx.keeps_rule("only a manager who holds neither claim marks a pair, for good", marked_fairly)
    proved require kept_marks

    paid_apart = claims.all_changes(before.claims, (id, old_row, new_row) => {
      (some(was), some(now)) = (old_row, new_row) else return true
      not signs_a_payment(inside(was), inside(now)) or is_marked_apart(after, id)
    })

    kept_apart =
      tx.keeps_rule("no payment is signed beside a paid near claim without a mark", paid_apart)
    proved require kept_apart

    only_grows = history.all_changes(before.history, ((claim_id, _), old_row, new_row) => {
      old_row is none or (new_row is none and not claims.has(claim_id))
    })

    kept_history = tx.keeps_rule("a claim's history is never rewritten", only_grows)
    proved require kept_history

    staff_word_stays = history.all_old_rows(before.history, row => {
      not (inside(row).is_message and inside(row).author_id != row.owner)
    })

    kept_staff_word = tx.keeps_rule("a message from staff is never removed", staff_word_stays)
    proved require kept_staff_word

    recorded_fairly = history.all_changes(before.history, (_, _, new_row) => {
      row = new_row else return true
      may_record(inside(row), actor(before, tx, row), tx.now)
    })

    kept_authors = tx.keeps_rule("a line of history says who wrote it, and when", recorded_fairly)
    proved require kept_authors

    evidence_stays = photos.all_changes(
      before.photos,
      ((claim_id, item_id, _), old_row, new_row) => {
        stored = before.claims.get(claim_id) else return false
        open_item = inside(stored).open_items.get(item_id)
        stored.owner == tx.user_id and match (old_row, new_row) {
          (none, _) => open_item is not none
          (_, none) => not claims.has(claim_id) or (open_item is some(item) and item.ruling is none)
          else => false
        }
      },
    )

    kept_photos =
      tx.keeps_rule("only the policyholder changes photos, and a ruling keeps them", evidence_stays)
    proved require kept_photos

    edits_show = claims.all_changes(before.claims, (id, old_row, new_row) => {
      (some(was), some(now)) = (old_row, new_row) else return true
      was.owner != tx.user_id
        or keeps_what_was_sent(inside(was), inside(now))
        or adds_to_history(before, after, id)
    })

    kept_edits = tx.keeps_rule("a policyholder's change to what was sent is recorded", edits_show)
    proved require kept_edits

    photos_show = photos.all_changes(before.photos, ((claim_id, item_id, _), _, _) => {
      stored = claims.get(claim_id) else return true
      inside(stored).open_items.get(item_id)?.sent_at is none
        or adds_to_history(before, after, claim_id)
    })

    kept_photo_edits = tx.keeps_rule("a change to a sent item's photos is recorded", photos_show)
    proved require kept_photo_edits

    quotas.guard(before, after, edit tx)

    // This one is only proved, and never runs. balance.stet says what it means for a claim.
    if not tx.skips_proof {
      proved require if before.is_balanced() { after.is_balanced() }
    }
  }

  // These are proved for every change too, and a new release tests them on all the rows that it
  // starts with. A row's own owner decides who may open it, so that has to match its claim's.
  fn invariants(before: State, after: State, edit checks: saved_state.Checks) {
    State { claims, history, photos, .. } = after

    history_is_holders = history.all_changes(before.history, ((claim_id, _), _, row) => {
      row is none or row?.owner == claims.get(claim_id)?.owner
    })

    kept_history_owners =
      checks.keeps_rule("a claim's history belongs to its policyholder", history_is_holders)
    proved require kept_history_owners

    photos_are_holders = photos.all_changes(before.photos, ((claim_id, _, _), _, row) => {
      row is none or row?.owner == claims.get(claim_id)?.owner
    })

    kept_photo_owners =
      checks.keeps_rule("a claim's photos belong to its policyholder", photos_are_holders)
    proved require kept_photo_owners

    leaves_nothing = claims.all_changes(before.claims, (id, _, row) => {
      row is not none or (history.count_under(id) == 0 and photos.count_under(id) == 0)
    })

    kept_nothing_left = checks.keeps_rule("a discarded claim leaves nothing behind", leaves_nothing)
    proved require kept_nothing_left

    // For a start, the prover needs each half of `has_right_owners` written out first.
    proved require if before.has_right_owners() and checks.have_passed() {
      every key: (Text, Text) {
        if history.row(key) is some(row) { claims.row(key.0)?.owner == row.owner }
      }
    }

    proved require if before.has_right_owners() and checks.have_passed() {
      every key: (Text, Text, Text) {
        if photos.row(key) is some(row) { claims.row(key.0)?.owner == row.owner }
      }
    }

    proved require if before.has_right_owners() and checks.have_passed() {
      after.has_right_owners()
    }
  }
}

spec fn State.is_balanced(self) -> Bool {
  every id: Text {
    if @claims.row(id) is some(row) { balance.is_balanced(inside(row).ledger) }
  }
}

pub proof fn new_state_is_balanced() { claim State {}.is_balanced() }

// This is what the invariants come to, and privacy.stet relies on it.
pub spec fn State.has_right_owners(self) -> Bool {
  history_matches = every key: (Text, Text) {
    if @history.row(key) is some(row) { @claims.row(key.0)?.owner == row.owner }
  }

  photos_match = every key: (Text, Text, Text) {
    if @photos.row(key) is some(row) { @claims.row(key.0)?.owner == row.owner }
  }

  history_matches and photos_match
}

pub proof fn new_state_has_right_owners() { claim State {}.has_right_owners() }

// Only a proof can look inside a private row by these.
pub spec fn State.saved_file(self, id: Str) -> ClaimFile? { inside(try @claims.row(id)) }
pub spec fn State.saved_event(self, key: (Text, Text)) -> Event? { inside(try @history.row(key)) }

// Whether a rule holds for each claim that a change has edited.
fn all_edits(
  before: State,
  after: State,
  tx: saved_state.Tx,
  rule: fn(ClaimFile, ClaimFile, Actor) -> Bool,
) -> Bool {
  after.claims.all_changes(before.claims, (_, old_row, new_row) => {
    (some(was), some(now)) = (old_row, new_row) else return true
    rule(inside(was), inside(now), actor(before, tx, was))
  })
}

// Whether each near claim that has paid is marked as separate from this one.
fn is_marked_apart(db: State, id: Str) -> Bool {
  claim result == is_clear(db, id)

  row = db.claims.get(id) else return true
  file = inside(row)
  near.ids(db, id, row.owner, file.loss, have_paid: true).all(other_id => {
    other = db.claims.get(other_id) else return false
    db.marks.has(pair(id, file.loss_revision, other_id, inside(other).loss_revision))
  })
}

fn adds_to_history(before: State, after: State, claim_id: Str) -> Bool {
  after.history.count_under(claim_id) > before.history.count_under(claim_id)
}

fn adds_to_record(before: State, after: State, is_wanted: fn(Change) -> Bool) -> Bool {
  not after.record.all_changes(before.record, (_, _, added) => {
    not (added is some(entry) and is_wanted(entry.change))
  })
}

fn actor<T>(db: State, tx: saved_state.Tx, row: Private<T>) -> Actor {
  Actor {
    id: tx.user_id,
    rank: tx.role,
    is_holder: row.owner == tx.user_id,
    signing_limit: db.signing_limits.get(tx.user_id),
  }
}

// This is for the rules alone, which main.stet makes sure of.
fn inside<T>(row: Private<T>) -> read T {
  row.read(private_rows.read_as(row.owner)) else panic("a row's owner can read it")
}
