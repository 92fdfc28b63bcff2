// What the server saves, and the rules that it follows. Rows are held in memory, and each change is
// synced to a log on disk before the reply is sent.
part state_rules

import time
import server/backend_uploads { SavedFile }
import server/members
import server/private_rows { Private }
import server/saved_state
import server/store
import ../share/money { Amount }
import ../share/terms { Terms, starting_terms }
import ./balance
import ./claim_file { ClaimFile }
import ./marks { Mark, Pair }
import ./near
import ./quotas
import ./record { Entry }
import ./roles { Role }

// A form shows the message that follows each `where`.
pub type UserName = Text
  where not it.is_blank() and it.char_count() <= 100, "Enter a name of up to 100 characters."

// A message, or something that was done on a claim.
pub data Event { author_id: Text, at: Moment, text: Text, is_message: Bool }

// The last two find near claims, by whether they've paid and the number of their day.
pub data ClaimIndexes {
  holder: store.Index<Text>,
  reference: store.Index<Text>,
  loss: store.Index<(Text, time.Date)>,
  holder_and_day: store.Index<(Text, Bool, Int)>,
  address_and_day: store.Index<(Text, Bool, Int)>,
}

pub ClaimIndexes is store.Indexes<Text, Private<ClaimFile>> {
  fn add_keys(edit self, id: Text, stored: Private<ClaimFile>) {
    @holder.add(stored.owner)
    @reference.add(claim_file.reference(id))  // Older claims may share one.

    // A second claim for the same loss would get a second set of limits.
    file = stored.read_for_index(@loss)
    @loss.add_unique((stored.owner, file.loss.date))

    (has_paid, day) = (file.ledger.paid() > 0, Int(file.loss.date.day_number()))
    @holder_and_day.add((stored.owner, has_paid, day))
    @address_and_day.add((near.address_key(file.loss.address), has_paid, day))
  }
}

// `own_bytes` is what each policyholder has added to their own claims' history, and `from_staff`
// has the messages that anyone else has written, by claim.
pub data HistoryIndexes { own_bytes: store.Index<Text>, from_staff: store.Index<Text> }

pub HistoryIndexes is store.Indexes<(Text, Text), Private<Event>> {
  fn add_keys(edit self, key: (Text, Text), stored: Private<Event>) {
    event = stored.read_for_index(@own_bytes)
    if event.author_id == stored.owner {
      @own_bytes.add_amount(stored.owner, quotas.line_bytes(event.text))
    } else if event.is_message {
      @from_staff.add(key.0)
    }
  }
}

pub data RecordIndexes { limit_holder: store.Index<Text> }

pub RecordIndexes is store.Indexes<Text, Entry> {
  fn add_keys(edit self, _id: Text, entry: Entry) {
    if entry.change is :limit(whose, _, _) { @limit_holder.add(whose.id) }
  }
}

// A private row's owner is the policyholder.
pub type State {
  pub names: store.Table<Text, UserName> = store.Table(),  // by user id
  pub terms: Terms = starting_terms,
  pub signing_limits: store.Table<Text, Amount> = store.Table(),  // by adjuster
  pub claims: store.Table<Text, Private<ClaimFile>, store.InMemory, ClaimIndexes> = store.Table(),

  // By claim and id.
  pub history: store.Table<(Text, Text), Private<Event>, store.InMemory, HistoryIndexes> =
    store.Table(),

  // By claim, item and id.
  pub photos: store.Table<(Text, Text, Text), Private<SavedFile>> = store.Table(),

  // By id, which is oldest first.
  pub record: store.Table<Text, Entry, store.InMemory, RecordIndexes> = store.Table(),
  pub marks: store.Table<Pair, Mark> = store.Table(),
}

pub State is store.Tables

pub const database = saved_state.Database<State>.new()

// Users sign in with an email address that they've shown is theirs. Their session is in a cookie.
pub const store_options: saved_state.Options = saved_state.Options {
  members: members.Options {
    token_transport: :cookie,
    names: :confirmed_emails,
    top_role: Role.manager.rank(),  // so that a manager who leaves can be removed by another
  },
  files: quotas.photos,
}

pub State is saved_state.Stored {
  keeps_members = true
  keeps_jobs = true
  keeps_files = true
  staff_role = Role.manager.rank()  // The lowest rank for an export that takes `Staff`.

  // This runs after every change, whichever mutation, job or sign-up made it. If a rule is broken,
  // nothing is saved. The rules are in state_rules.stet, which says how to add one.
  fn rules(before: State, after: State, edit tx: saved_state.Tx) {
    // A new table won't compile until it's listed here. Give it its rules when you add it.
    State {
      names: _,
      terms: _,
      signing_limits: _,
      claims: _,
      history: _,
      photos: _,
      record: _,
      marks: _,
    } = after

    guard_managers_work(before, after, edit tx)
    guard_record(before, after, edit tx)
    guard_claims(before, after, edit tx)
    guard_rulings(before, after, edit tx)
    guard_settlements(before, after, edit tx)
    guard_receipts(before, after, edit tx)
    guard_marks(before, after, edit tx)
    guard_history(before, after, edit tx)
    guard_photos(before, after, edit tx)
    quotas.guard(before, after, edit tx)

    // This one is only proved, and never runs. balance.stet says what it means for a claim.
    if not tx.skips_proof {
      proved require if before.is_balanced() { after.is_balanced() }
    }
  }

  // These are proved for every change too, and a new release tests them on all the rows that it
  // starts with. A row's own owner decides who may open it, so that has to match its claim's.
  fn invariants(before: State, after: State, edit checks: saved_state.Checks) {
    State { claims, history, photos, .. } = after

    history_is_holders = history.all_changes(before.history, ((claim_id, _), _, row) => {
      row is none or row?.owner == claims.get(claim_id)?.owner
    })

    kept_history_owners =
      checks.keeps_rule("a claim's history belongs to its policyholder", history_is_holders)
    proved require kept_history_owners

    photos_are_holders = photos.all_changes(before.photos, ((claim_id, _, _), _, row) => {
      row is none or row?.owner == claims.get(claim_id)?.owner
    })

    kept_photo_owners =
      checks.keeps_rule("a claim's photos belong to its policyholder", photos_are_holders)
    proved require kept_photo_owners

    leaves_nothing = claims.all_changes(before.claims, (id, _, row) => {
      row is not none or (history.count_under(id) == 0 and photos.count_under(id) == 0)
    })

    kept_nothing_left = checks.keeps_rule("a discarded claim leaves nothing behind", leaves_nothing)
    proved require kept_nothing_left

    // For a start, the prover needs each half of `has_right_owners` written out first.
    proved require if before.has_right_owners() and checks.have_passed() {
      every key: (Text, Text) {
        if history.row(key) is some(row) { claims.row(key.0)?.owner == row.owner }
      }
    }

    proved require if before.has_right_owners() and checks.have_passed() {
      every key: (Text, Text, Text) {
        if photos.row(key) is some(row) { claims.row(key.0)?.owner == row.owner }
      }
    }

    proved require if before.has_right_owners() and checks.have_passed() {
      after.has_right_owners()
    }
  }
}

spec fn State.is_balanced(self) -> Bool {
  every id: Text {
    if @claims.row(id) is some(row) { balance.is_balanced(inside(row).ledger) }
  }
}

pub proof fn new_state_is_balanced() { claim State {}.is_balanced() }

// This is what the invariants come to, and privacy.stet relies on it.
pub spec fn State.has_right_owners(self) -> Bool {
  history_matches = every key: (Text, Text) {
    if @history.row(key) is some(row) { @claims.row(key.0)?.owner == row.owner }
  }

  photos_match = every key: (Text, Text, Text) {
    if @photos.row(key) is some(row) { @claims.row(key.0)?.owner == row.owner }
  }

  history_matches and photos_match
}

pub proof fn new_state_has_right_owners() { claim State {}.has_right_owners() }

// Only a proof can look inside a private row by these.
pub spec fn State.saved_file(self, id: Str) -> ClaimFile? { inside(try @claims.row(id)) }
pub spec fn State.saved_event(self, key: (Text, Text)) -> Event? { inside(try @history.row(key)) }

// This is for the rules alone, which main.stet makes sure of.
fn inside<T>(row: Private<T>) -> read T {
  row.read(private_rows.read_as(row.owner)) else panic("a row's owner can read it")
}
