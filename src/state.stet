// What the server saves, and the rules that it follows. Rows are held in memory, and each change is
// synced to a log on disk before the reply is sent.
import time
import server/members
import server/private_rows { Private }
import server/saved_state
import server/store
import ../share/money { Amount }
import ../share/terms { Terms, starting_terms }
import ./claim_file { ClaimFile }
import ./roles { Role }
import ./rules { Actor, keeps_terms, only_adjuster_rules, only_holder_lists, opens_blank }

// A form shows the message that follows each `where`.
pub type UserName = Text
  where not it.is_blank() and it.char_count() <= 100, "Enter a name of up to 100 characters."

pub data ClaimIndexes { holder: store.Index<Text>, loss: store.Index<(Text, time.Date)> }

pub ClaimIndexes is store.Indexes<Text, Private<ClaimFile>> {
  fn add_keys(edit self, _id: Text, stored: Private<ClaimFile>) {
    @holder.add(stored.owner)

    // A second claim for the same loss would get a second set of limits.
    date = stored.read_for_index(@loss).loss.date
    @loss.add_unique((stored.owner, date))
  }
}

// A private row's owner is the policyholder.
pub type State {
  pub names: store.Table<Text, UserName> = store.Table(),  // by user id
  pub terms: Terms = starting_terms,
  pub signing_limits: store.Table<Text, Amount> = store.Table(),  // by adjuster
  pub claims: store.Table<Text, Private<ClaimFile>, store.InMemory, ClaimIndexes> = store.Table(),
}

pub State is store.Tables

pub const database = saved_state.Database<State>.new()

// Users sign in with an email address that they've shown is theirs. Their session is in a cookie.
pub const store_options: saved_state.Options = saved_state.Options {
  members: members.Options {
    token_transport: :cookie,
    names: :confirmed_emails,
    top_role: Role.manager.rank(),  // so that a manager who leaves can be removed by another
  },
}

pub State is saved_state.Stored {
  keeps_members = true
  keeps_jobs = true
  staff_role = Role.manager.rank()  // The lowest rank for an export that takes `Staff`.

  // This runs after every change, whichever mutation, job or sign-up made it. If a rule is broken,
  // nothing is saved. To add a rule, copy one of these, and test it in state.tests.
  fn rules(before: State, after: State, edit tx: saved_state.Tx) {
    // A new table won't compile until it's listed here. Give it a rule, or write `name: _`.
    State { names, terms: _, signing_limits, claims } = after

    only_own_name = names.all_changes(before.names, (member_id, _, _) => member_id == tx.user_id)
    kept_names = tx.keeps_rule(
      "only a manager can set someone else's name",
      only_own_name or tx.role >= Role.manager.rank(),
    )
    proved require kept_names

    kept_terms = tx.keeps_rule(
      "only a manager sets the terms",
      after.terms == before.terms or tx.role == Role.manager.rank(),
    )
    proved require kept_terms

    by_manager =
      signing_limits.all_changes(before.signing_limits, (_, _, _) => tx.role >= Role.manager.rank())
    kept_signing_limits = tx.keeps_rule("only a manager sets a signing limit", by_manager)
    proved require kept_signing_limits

    opened_fairly = claims.all_changes(
      before.claims,
      (_, old_row, new_row) => match (old_row, new_row) {
        (none, some(row)) => opens_blank(inside(row), actor(tx, row), before.terms)
        (some(was), some(now)) => now.owner == was.owner
        else => true
      },
    )
    kept_opening =
      tx.keeps_rule("a claim starts blank, and stays in its reporter's name", opened_fairly)
    proved require kept_opening

    listed_fairly = all_edits(before, after, tx, only_holder_lists)
    kept_listing = tx.keeps_rule("only the policyholder says what was lost", listed_fairly)
    proved require kept_listing

    ruled_fairly = all_edits(before, after, tx, only_adjuster_rules)
    kept_rulings = tx.keeps_rule("only an adjuster rules, and not on their own claim", ruled_fairly)
    proved require kept_rulings

    same_terms =
      all_edits(before, after, tx, (was, now, who) => keeps_terms(was, now, who, before.terms))
    kept_claim_terms = tx.keeps_rule("a claim keeps its terms", same_terms)
    proved require kept_claim_terms
  }
}

// Whether a rule holds for each claim that a change has edited.
fn all_edits(
  before: State,
  after: State,
  tx: saved_state.Tx,
  rule: fn(ClaimFile, ClaimFile, Actor) -> Bool,
) -> Bool {
  after.claims.all_changes(before.claims, (_, old_row, new_row) => {
    (some(was), some(now)) = (old_row, new_row) else return true
    rule(inside(was), inside(now), actor(tx, was))
  })
}

fn actor(tx: saved_state.Tx, row: Private<ClaimFile>) -> Actor {
  Actor { id: tx.user_id, rank: tx.role, is_holder: row.owner == tx.user_id }
}

// This is for the rules alone, which main.stet makes sure of.
fn inside(row: Private<ClaimFile>) -> read ClaimFile {
  row.read(private_rows.read_as(row.owner)) else panic("a row's owner can read it")
}
