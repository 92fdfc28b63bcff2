// Lists of claims: a policyholder's own, and the desk from which staff work on everyone's.
import fields
import text_search
import time
import extra/data_table { Query, ServerPage }
import server/backend { User }
import ../share/items { Tally }
import ../share/losses { Cause, Loss, Status }
import ../share/money { Amount, Usd }
import ../share/signing_limits { limit_needed }
import ./access
import ./account
import ./claim_file { ClaimFile }
import ./marks
import ./state { State }

// A loss without its story, which is too long for the desk to hold for every claim.
pub data Heading { cause: Cause, date: time.Date, address: Text }

pub fn Heading.new(loss: Loss) -> Heading {
  Heading { cause: loss.cause, date: loss.date, address: loss.address }
}

// `expected` is what the running total will be if everything that's waiting is accepted, and
// `as_listed` is what it would be if nothing that's unsettled had been corrected or declined.
pub data Summary {
  key id: Text,
  reference: Text,
  holder_id: Text,
  holder: Text,
  loss: Heading,
  status: Status,
  drafts: Tally,
  needs_reply: Bool,
  waiting_since: Moment?,
  paid: Usd,
  expected: Usd,
  as_listed: Usd,
}

pub Summary is fields.Fields

pub fn summarize(db: State, id: Str, holder_id: Str, file: ClaimFile) -> Summary {
  sent = file.sent_items()
  pending = if sent.size > 0 { file.estimate()?.payment else 0 } else { 0 }
  expected = file.ledger.paid() + pending

  // Only a correction or a decline can make the two totals differ. The desk summarizes every claim,
  // so this spares it from working out a second settlement for most of them.
  is_disputed = sent.any((_, item) => item.ruling is some(:corrected(_) | :declined(_)))
  as_listed = if is_disputed { file.total_as_listed() } else { expected }

  var sent_times = sent.values().filter_map(it => it.sent_at)
  if file.unanswered is some(unanswered) { sent_times.push(unanswered.since) }
  Summary {
    id,
    reference: claim_file.reference(id),
    holder_id,
    holder: account.name_of(db, holder_id),
    loss: Heading(file.loss),
    status: file.status(),
    drafts: file.drafts(),
    needs_reply: file.unanswered is not none,
    waiting_since: sent_times.min(),
    paid: file.ledger.paid(),
    expected,
    as_listed,
  }
}

export query mine(user: User, db: State) -> List<Summary> { held_by(db, user, user.id) }

// The newest comes first.
pub fn held_by(db: State, user: User, holder_id: Str) -> List<Summary> {
  ids_held_by(db, holder_id).filter_map(id => summary_for(db, user, id))
}

pub fn ids_held_by(db: State, holder_id: Str) -> List<Text> {
  claim every id: Text { result.has(id) == (db.claims.row(id)?.owner == holder_id) }
  claim result.strictly_sorted((a, b) => a > b)

  db.claims.all_with_key(it => it.holder, holder_id).reversed().keys()
}

pub fn summary_for(db: State, user: User, id: Str) -> Summary? {
  stored = try db.claims.get(id)
  summarize(db, id, stored.owner, try access.open(user, stored))
}

pub type Tray = open | needs_mark | not_sent | settled | everything

table Tray.holds(self, status: Status, needs_reply: Bool) -> Bool {
  :open       | :in_review or :ready | _    => true
  :open       | _                    | true => true
  :needs_mark | :ready               | _    => true
  :not_sent   | :not_sent            | _    => true
  :settled    | :settled             | _    => true
  :everything | _                    | _    => true
  _           | _                    | _    => false
}

// `reach` is an adjuster's own signing limit, or for a manager the highest that anyone has.
// `out_of_reach` has the ids of this page's claims that need a higher limit, and `needs_mark` tells
// a manager which wait for a mark.
pub data Desk {
  in_review: Int,
  ready: Int,
  paid: Usd,
  reach: Amount?,
  out_of_reach: List<Text>,
  needs_mark: List<Text>,
  page: ServerPage<Summary>,
}

// A policyholder has no desk.
export query desk(user: User, db: State, tray: Tray, query: Query) -> Desk? {
  if not access.is_staff(user) { return none }
  var all = List<Summary>()
  for row in db.claims.all() {
    stored = row.value()
    file = access.open(user, stored) else continue
    all.push(summarize(db, row.key(), stored.owner, file))
  }

  words = query.search_words()
  var found = all.filter(it => tray.holds(it.status, it.needs_reply) and it.has_words(words))
  if tray is :needs_mark { found.retain(it => it.waits_for_mark(db, user)) }
  sort(edit found, query.order("waiting_since"))
  page = query.page_of(found)
  Desk {
    in_review: all.count(it => it.status is :in_review),
    ready: all.count(it => it.status is :ready),
    paid: all.sum(it => it.paid),
    reach: access.signing_reach(db, user),
    out_of_reach: page.rows
      .filter(it => it.status is :in_review | :ready)
      .filter(
        it => access.is_out_of_reach(
          db,
          user,
          it.holder_id,
          limit_needed(it.expected, it.as_listed),
        )
      )
      .map(it => copy it.id),
    needs_mark: page.rows.filter(it => it.waits_for_mark(db, user)).map(it => copy it.id),
    page,
  }
}

fn Summary.waits_for_mark(self, db: State, user: User) -> Bool {
  access.is_manager(user)
    and @status is :ready
    and @expected > @paid
    and not marks.holding_up(db, user, access.claim_for(db, user, @id, :read)).is_empty()
}

fn Summary.has_words(self, words: [Text]) -> Bool {
  words.all(
    word => text_search.contains("{@reference} {@holder} {@loss.cause.label} {@loss.address}", word)
  )
}

fn sort(edit found: List<Summary>, order: data_table.Sort) {
  match order.field {
    "holder" => found.sort_by(it => text_search.fold(it.holder))
    "loss.date" => found.sort_by(it => it.loss.date)
    "status" => found.sort_by(it => Int(it.status))
    "paid" => found.sort_by(it => it.paid)
    "expected" => found.sort_by(it => it.expected)

    // Those that aren't waiting go last, with the newest first.
    else => {
      found.reverse()
      found.sort_by(it => it.waiting_since?.ms() else Int.max_value())
    }
  }

  if order.is_descending { found.reverse() }
}
