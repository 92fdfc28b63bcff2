// These tests break each rule in `State.rules` on purpose. The mutations never do, so nothing else
// would notice if a rule were weakened or removed.
import server/attachments
import ../share/belongings { Belonging }
import ../share/items { Correction, Item, Listing, Reason, Ruling }
import ../share/losses { Loss }
import ../share/receipts { Purchase, Receipt }
import ./claim_file { Unanswered }
import ./ledger { Ledger, Signature }
import ./record { Party }
import ./samples { bought, burst_pipe, six_chairs, sofa, television }

fn moment(text: Str) -> Moment { time.parse(text) else panic("that's a moment") }

fn blank_file() -> ClaimFile {
  ClaimFile {
    loss: burst_pipe(),
    reported_at: moment("2027-03-01T09:00:00Z"),
    ledger: Ledger { terms: starting_terms },
  }
}

fn sent_file() -> ClaimFile {
  var file = ClaimFile { ..blank_file(), was_sent: true }
  file.open_items["sofa"] = Item { listed: :belonging(sofa), sent_at: Moment.epoch() }
  file
}

fn ruled_file(ruling: Ruling = :accepted) -> ClaimFile {
  var file = sent_file()
  file.open_items["sofa"] = Item {
    listed: :belonging(sofa),
    sent_at: Moment.epoch(),
    ruling: some(ruling),
  }

  file
}

// Each kind of ruling that a belonging can have.
fn rulings_with(figures: Belonging, reason: Reason) -> List<Ruling> {
  [:accepted, :corrected(Correction { figures: :belonging(figures), reason }), :declined(reason)]
}

fn fire() -> Loss { Loss { ..burst_pipe(), cause: :fire } }

fn revise(edit file: ClaimFile, loss: Loss) {
  file.loss = loss
  file.loss_revision += 1
}

// The claim is Ann's. The signing limits are just enough for the sofa.
fn state_with(file: ClaimFile) -> State {
  var sample = State {}
  sample.signing_limits.put("jo", 1_020)
  sample.signing_limits.put("ann", 1_020)
  sample.claims.insert("1", Private("ann", file))
  sample
}

fn tx_of(user_id: Str, role: Role, at: Moment = Moment.epoch()) -> saved_state.Tx {
  saved_state.fake_tx(user_id, at, role.rank())
}

// Runs the rules on a change, and returns the name of the first that it breaks.
fn rule_broken_by(before: State, take tx: saved_state.Tx, make_edit: fn(edit State)) -> Text? {
  var after = copy before
  make_edit(edit after)
  saved_state.run_rules(before, after, edit tx)
  "{(try tx.broken_rule).reason}"
}

fn is_allowed(before: State, user_id: Str, role: Role, make_edit: fn(edit State)) -> Bool {
  rule_broken_by(before, tx_of(user_id, role), make_edit) is none
}

fn is_allowed_if_recorded(
  before: State,
  user_id: Str,
  role: Role,
  make_edit: fn(edit State),
) -> Bool {
  is_allowed(before, user_id, role, db => {
    make_edit(edit db)
    db.history.put(("1", "z"), Private("ann", hello_from(user_id)))
  })
}

fn may_edit(file: ClaimFile, user_id: Str, role: Role, make_edit: fn(edit ClaimFile)) -> Bool {
  var edited = copy file
  make_edit(edit edited)
  is_allowed_if_recorded(
    state_with(file),
    user_id,
    role,
    db => db.claims.put("1", Private("ann", edited)),
  )
}

test "only a manager can set someone else's name" (role: Role) {
  expect is_allowed(State {}, "ann", role, db => db.names.put("ann", "Ann"))
  expect is_allowed(State {}, "bo", role, db => db.names.put("ann", "Ann")) == (role is :manager)
}

// The next two changes aren't recorded, which breaks a later rule even if a manager makes them.
test "only a manager sets the terms" (role: Role) {
  broken = rule_broken_by(State {}, tx_of("bo", role), db => { db.terms.deductible = 0 })
  expect broken
    == if role is :manager {
      "a change to the terms is recorded"
    } else {
      "only a manager sets the terms"
    }
}

test "only a manager sets a signing limit" (role: Role) {
  broken =
    rule_broken_by(State {}, tx_of(each("jo", "bo"), role), db => db.signing_limits.put("jo", 100))
  expect broken
    == if role is :manager {
      "a change to a signing limit is recorded"
    } else {
      "only a manager sets a signing limit"
    }
}

fn party(id: Str) -> Party { Party { id, name: id, email: "{id}@example.com" } }

fn entry_by(author_id: Str, change: Change) -> Entry {
  Entry { author: party(author_id), at: Moment.epoch(), change }
}

test "only a manager gives out a role, and it's recorded as it was given" {
  (role, recorded): (Role, Role?) = (each(Role.all), each(none, some(:adjuster), some(:manager)))
  var tx = tx_of("bo", role)
  member = members.add_account(edit tx, "ann", members.no_password(), database)
  members.set_role(edit tx, member.id, Role.adjuster.rank(), members.allowed_by_app(), database)
  entry = entry_by("bo", :role(party(member.id), none, recorded, :invitation))
  broken = rule_broken_by(State {}, tx, db => {
    if recorded is not none { db.record.put("a", entry) }
  })

  expect (broken is none) == (role is :manager and recorded is some(:adjuster))
  expect (broken == "only a manager gives out a role") == (role is not :manager)
}

test "a change to the terms is recorded with its real values" {
  free = Terms { ..starting_terms, deductible: 0 }
  (was, now) = (each(starting_terms, free), each(starting_terms, free))
  is_saved = is_allowed(State {}, "bo", :manager, db => {
    db.terms = free
    db.record.put("a", entry_by("bo", :terms(was, now)))
  })

  expect is_saved == (was == starting_terms and now == free)
}

test "a change to a signing limit is recorded with its real values, and whose it is" {
  limits: List<Amount?> = [none, 100, 1_020]
  (whose, was, now, real) = (each("jo", "ann"), each(limits), each(limits), each(limits[..2]))
  is_saved = is_allowed(state_with(blank_file()), "bo", :manager, db => {
    if real is some(limit) {
      db.signing_limits.put("jo", limit)
    } else {
      db.signing_limits.remove("jo")
    }

    db.record.put("a", entry_by("bo", :limit(party(whose), was, now)))
  })

  expect is_saved == (whose == "jo" and was == 1_020 and now == real)
}

test "an earlier entry doesn't count as the record of a new change to a limit" {
  var before = state_with(blank_file())
  before.record.put("a", entry_by("bo", :limit(party("jo"), some(1_020), none)))
  expect not is_allowed(before, "bo", :manager, db => db.signing_limits.remove("jo"))
}

test "the record is only added to, in a manager's own name" (role: Role) {
  entry = entry_by("bo", :role(party("jo"), some(:adjuster), none, :withdrawal))
  var before = State {}
  before.record.put("a", entry_by("bo", :limit(party("jo"), none, some(100))))
  backdated = Entry { ..entry, at: Moment.epoch() - 1h }
  expect is_allowed(before, "bo", role, db => db.record.put("b", entry)) == (role is :manager)
  expect not is_allowed(before, "mo", role, db => db.record.put("b", entry))
  expect not is_allowed(before, "bo", role, db => db.record.put("b", backdated))
  expect not is_allowed(before, "bo", role, db => db.record.put("a", entry))
  expect not is_allowed(before, "bo", role, db => db.record.remove("a"))
}

fn may_open(user_id: Str, file: ClaimFile, at: Moment? = none) -> Bool {
  tx = tx_of(user_id, :policyholder, at: at else file.reported_at)
  rule_broken_by(State {}, tx, db => db.claims.put("1", Private("ann", file))) is none
}

test "a claim starts blank, and stays in its reporter's name" {
  var generous = blank_file()
  generous.ledger.terms.deductible = 0
  expect may_open("ann", blank_file()) and not may_open("bo", blank_file())
  expect not may_open("ann", sent_file()) and not may_open("ann", generous)

  given_away = Private("bo", blank_file())
  expect not is_allowed(
    state_with(blank_file()),
    "ann",
    :manager,
    db => db.claims.put("1", given_away),
  )
}

test "a new claim has its own reference, though older ones may share theirs" {
  (first, second) = ("{"1".repeat(26)}c0fdd5", "{"2".repeat(26)}{each("c0fdd5", "c0fdd6")}")
  (file, row) = (blank_file(), Private("ann", blank_file()))
  var sample = State {}
  sample.claims.put(first, Private("bo", file))
  tx = tx_of("ann", :policyholder, at: file.reported_at)
  broken = rule_broken_by(sample, tx, db => db.claims.put(second, row))
  expect (broken is none) == (claim_file.reference(first) != claim_file.reference(second))

  sample.claims.put(second, row)
  retold = Private("ann", ClaimFile { ..file, loss: Loss { ..file.loss, story: "It burned." } })
  expect is_allowed(sample, "ann", :policyholder, db => db.claims.put(second, retold))
}

test "a day of loss is in the 1,825 days up to its report, unless it was saved before" {
  // The next day begins at 10:00 UTC in the zone that's furthest ahead.
  (at, first, last) =
    each(("09:59:59", "2022-03-02", "2027-03-01"), ("10:00:00", "2022-03-03", "2027-03-02"))
  day = each(
    "0024-04-04",
    "2022-03-01",
    "2022-03-02",
    "2022-03-03",
    "2027-03-01",
    "2027-03-02",
    "2027-03-03",
  )
  reported_at = moment("2027-03-01T{at}Z")
  is_in_range = first <= day <= last
  expect may_open("ann", ClaimFile { ..blank_file(), reported_at, loss: burst_pipe(day) })
    == is_in_range

  slip = ClaimFile { ..blank_file(), reported_at, loss: burst_pipe("0024-04-03") }
  expect may_edit(slip, "ann", :policyholder, it => revise(edit it, burst_pipe(day))) == is_in_range
  expect may_edit(slip, "ann", :policyholder, it => { it.loss.story = "It burned." })
  expect not may_edit(slip, "ann", :policyholder, it => { it.reported_at = reported_at + 24h })
  expect not may_open("ann", blank_file(), at: reported_at)
}

test "only its policyholder discards a claim, and only if nothing was sent" (role: Role) {
  who = each("ann", "bo")
  expect is_allowed(state_with(blank_file()), who, role, db => db.claims.remove("1"))
    == (who == "ann")
  expect not is_allowed(state_with(sent_file()), who, role, db => db.claims.remove("1"))
}

test "no policyholder changes another's claim" (role: Role) {
  waiting = Unanswered { since: Moment.epoch(), latest_id: "a" }
  file = ClaimFile { ..sent_file(), unanswered: waiting }
  answered = Private("ann", sent_file())
  expect is_allowed(state_with(file), "bo", role, db => db.claims.put("1", answered))
    == (role is not :policyholder)
}

test "a claim that was ever sent is marked as sent" {
  emptied = ClaimFile { ..blank_file(), was_sent: true }
  is_marked = each(true, false)
  for (was, now) in [
    (blank_file(), sent_file()),
    (sent_file(), blank_file()),
    (emptied, blank_file()),
  ] {
    edited = ClaimFile { ..now, was_sent: is_marked }
    expect may_edit(was, "ann", :policyholder, it => { it = edited }) == is_marked
  }
}

test "only the policyholder says what was lost" (role: Role) {
  (file, who) = (sent_file(), each("ann", "bo"))
  swapped = Item { listed: :belonging(television), sent_at: Moment.epoch() }
  expect may_edit(file, who, role, it => revise(edit it, fire())) == (who == "ann")
  expect may_edit(file, who, role, it => { it.open_items["sofa"] = swapped }) == (who == "ann")
  expect may_edit(file, who, role, it => { it.open_items["tv"] = swapped }) == (who == "ann")
  expect may_edit(file, who, role, it => { it.open_items = Map() }) == (who == "ann")
}

test "only a manager moves a claim to other terms, and only to the current ones" (role: Role) {
  var file = sent_file()
  file.ledger.terms.deductible = 900
  expect may_edit(file, "bo", role, it => { it.ledger.terms = starting_terms })
    == (role is :manager)
  expect not may_edit(file, "ann", role, it => { it.ledger.terms = starting_terms })
  expect not may_edit(file, "bo", role, it => { it.ledger.terms.deductible = 0 })
}

test "only an adjuster rules, and not on their own claim" (role: Role) {
  who = each("ann", "bo")
  may_rule = who == "bo" and role is :adjuster
  expect may_edit(sent_file(), who, role, it => { it = ruled_file() }) == may_rule
  expect may_edit(ruled_file(), who, role, it => { it = sent_file() }) == may_rule

  swapped = Item {
    listed: :belonging(television),
    sent_at: Moment.epoch(),
    ruling: some(:accepted),
  }

  expect not may_edit(ruled_file(), who, role, it => { it.open_items["sofa"] = swapped })
  expect not may_edit(ruled_file(), who, role, it => { it.open_items = Map() })
}

test "only a loss's story changes under a ruling" (figures: Belonging, reason: Reason) {
  ruling = each(rulings_with(figures, reason))
  (was, has_ruling) = (burst_pipe(), each(true, false))
  var file = if has_ruling { ruled_file(ruling) } else { sent_file() }
  file.open_items["tv"] = Item { listed: :belonging(television), sent_at: Moment.epoch() }
  expect may_edit(file, "ann", :policyholder, it => { it.loss.story = "It burned." })
  for now in [fire(), burst_pipe("2026-01-01"), Loss { ..was, address: "2" }] {
    expect may_edit(file, "ann", :policyholder, it => revise(edit it, now)) != has_ruling
  }
}

test "a claim's history is never rewritten" (role: Role) {
  var before = state_with(sent_file())
  said = Event { author_id: "ann", at: Moment.epoch(), text: "Hello", is_message: true }
  before.history.put(("1", "a"), Private("ann", said))
  reworded = Private("ann", Event { ..said, text: "Goodbye" })
  expect is_allowed(before, "ann", role, db => db.history.put(("1", "b"), reworded))
  expect not is_allowed(before, "ann", role, db => db.history.put(("1", "a"), reworded))
  expect not is_allowed(before, "ann", role, db => db.history.remove(("1", "a")))
}

fn hello_from(author_id: Str) -> Event {
  Event { author_id, at: Moment.epoch(), text: "Hello", is_message: true }
}

fn may_write(user_id: Str, role: Role, event: Event, owner: Str = "ann", id: Str = "1") -> Bool {
  line = Private(owner, event)
  is_allowed(state_with(sent_file()), user_id, role, db => db.history.put((id, "a"), line))
}

test "only a claim's people add to its history, each in their own name" (role: Role) {
  who = each("ann", "bo")
  expect may_write(who, role, hello_from(who)) == (who == "ann" or role is not :policyholder)
  expect not may_write(who, role, hello_from("jo"))
  expect not may_write(who, role, Event { ..hello_from(who), at: Moment.epoch() - 1h })
}

test "a claim's history belongs to its policyholder" (role: Role) {
  who = each("ann", "bo")
  expect not may_write(who, role, hello_from(who), owner: "bo")
  expect not may_write(who, role, hello_from(who), id: "2")
}

test "a discarded claim leaves nothing behind" {
  var before = state_with(blank_file())
  before.history.put(("1", "a"), Private("ann", hello_from("ann")))
  before.photos.put(("1", "sofa", "a"), photo_of("ann"))
  (clears_history, clears_photos) = (each(true, false), each(true, false))
  is_discarded = is_allowed(before, "ann", :policyholder, db => {
    db.claims.remove("1")
    if clears_history { db.history.clear() }
    if clears_photos { db.photos.clear() }
  })

  expect is_discarded == (clears_history and clears_photos)
}

test "a message from staff is never removed, even with its claim" (role: Role, is_message: Bool) {
  author_id = each("ann", "jo")
  var before = state_with(blank_file())
  before.history.put(("1", "a"), Private("ann", Event { ..hello_from(author_id), is_message }))
  is_discarded = is_allowed(before, "ann", role, db => {
    db.claims.remove("1")
    db.history.clear()
  })

  expect is_discarded == (author_id == "ann" or not is_message)
}

// ## Quotas

fn state_with_lines(count: Int, line: Event) -> State {
  var sample = state_with(sent_file())
  for number in 0..count { sample.history.put(("1", "{number}"), Private("ann", line)) }
  sample
}

fn may_add_line(before: State, role: Role, line: Event) -> Bool {
  is_allowed(before, line.author_id, role, db => db.history.put(("1", "z"), Private("ann", line)))
}

test "a policyholder's history fills up at 20 MB or 20,000 lines, and staff can still add to it" {
  (size, most) = each((8_000, 2_500), (1, 20_000))
  line = Event { ..hello_from("ann"), text: "a".repeat(size) }
  expect may_add_line(state_with_lines(most - 1, line), :policyholder, line)

  full = state_with_lines(most, line)
  expect not may_add_line(full, :policyholder, hello_from("ann"))
  expect may_add_line(full, :adjuster, hello_from("jo"))
}

test "what staff write counts toward nobody's quota" {
  busy = state_with_lines(2_501, Event { ..hello_from("jo"), text: "a".repeat(8_000) })
  expect may_add_line(busy, :policyholder, hello_from("ann"))
  expect may_add_line(busy, :adjuster, hello_from("jo"))
}

// ## Photos

fn photo_of(owner: Str, name: Str = "sofa.png") -> Private<SavedFile> {
  Private(owner, SavedFile { file: attachments.fake_file(), name, media_type: "image/png" })
}

fn may_add_photo(file: ClaimFile, user_id: Str, role: Role, owner: Str = "ann") -> Bool {
  is_allowed_if_recorded(
    state_with(file),
    user_id,
    role,
    db => db.photos.put(("1", "sofa", "a"), photo_of(owner)),
  )
}

test "only the policyholder adds a photo, as their own and to an unsettled item" (role: Role) {
  who = each("ann", "bo")
  for file in [sent_file(), ruled_file()] {
    expect may_add_photo(file, who, role) == (who == "ann")
  }

  for file in [blank_file(), signed(ruled_file())] { expect not may_add_photo(file, who, role) }
  expect not may_add_photo(sent_file(), who, role, owner: "bo")
}

fn state_with_photo(file: ClaimFile) -> State {
  var sample = state_with(file)
  sample.photos.put(("1", "sofa", "a"), photo_of("ann"))
  sample
}

test "only the policyholder removes a photo, before a ruling, and nobody swaps one" (role: Role) {
  (waiting, who) = (state_with_photo(sent_file()), each("ann", "bo"))
  expect is_allowed_if_recorded(waiting, who, role, db => db.photos.clear()) == (who == "ann")
  for file in [ruled_file(), signed(ruled_file())] {
    expect not is_allowed_if_recorded(state_with_photo(file), who, role, db => db.photos.clear())
  }

  other = photo_of("ann", name: "other.png")
  expect not is_allowed_if_recorded(
    waiting,
    who,
    role,
    db => db.photos.put(("1", "sofa", "a"), other),
  )
}

test "a draft can change with no line of history, but nothing that was sent can" {
  is_sent = each(true, false)
  var file = sent_file()
  if not is_sent {
    file.was_sent = false
    file.open_items["sofa"] = Item { listed: :belonging(sofa) }
  }

  var moved = copy file, swapped = copy file
  revise(edit moved, fire())
  swapped.open_items["sofa"] = Item {
    listed: :belonging(television),
    sent_at: file.open_items.get("sofa")?.sent_at,
  }

  for edited in [moved, swapped, ClaimFile { ..file, open_items: Map() }] {
    row = Private("ann", edited)
    expect is_allowed(state_with(file), "ann", :policyholder, db => db.claims.put("1", row))
      != is_sent
  }

  (before, second) = (state_with_photo(file), photo_of("ann"))
  expect is_allowed(before, "ann", :policyholder, db => db.photos.clear()) != is_sent
  expect is_allowed(before, "ann", :policyholder, db => db.photos.put(("1", "sofa", "b"), second))
    != is_sent
}

// ## Settlements

fn signed(take file: ClaimFile, signer_id: Str = "jo", limit: Amount = 1_020) -> ClaimFile {
  file.settle(Signature { signer_id, limit, at: Moment.epoch() })
  file
}

fn may_sign(was: ClaimFile, now: ClaimFile, user_id: Str = "jo", role: Role = :adjuster) -> Bool {
  may_edit(was, user_id, role, it => { it = now })
}

// The sofa has been settled, and a television that was found later has been accepted.
fn reopened_file() -> ClaimFile {
  var file = signed(ruled_file())
  file.open_items["tv"] = Item {
    listed: :belonging(television),
    sent_at: Moment.epoch(),
    ruling: some(:accepted),
  }

  file
}

test "only an adjuster signs, in their own name and within their own limit" (role: Role) {
  file = ruled_file()
  expect may_sign(file, signed(file), role: role) == (role is :adjuster)
  expect not may_sign(file, signed(file, signer_id: "sam"))
  for who in ["ann", "sam"] {
    expect not may_sign(file, signed(file, signer_id: who), user_id: who)
  }

  expect not may_sign(reopened_file(), signed(reopened_file(), limit: each(1_020, 9_000)))
}

test "the signer's limit covers the total as listed, whatever the ruling" (
  figures: Belonging,
  reason: Reason,
) {
  ruling = each(rulings_with(figures, reason))
  (was, limit): (ClaimFile, Amount) = (ruled_file(ruling), each(0, 1_019.99, 1_020))
  now = signed(was, limit: limit)
  var before = state_with(was)
  before.signing_limits.put("jo", limit)
  is_signed = is_allowed(before, "jo", :adjuster, db => db.claims.put("1", Private("ann", now)))
  expect is_signed == (limit == 1_020 and now.ledger.paid() <= limit)
}

test "a signed settlement never changes, and nor do its terms" (role: Role) {
  var file = signed(ruled_file())
  file.ledger.terms.deductible = 900
  who = each("ann", "jo")
  expect not may_edit(file, who, role, it => revise(edit it, fire()))
  expect not may_edit(file, who, role, it => it.ledger.settlements.clear())
  expect not may_edit(file, who, role, it => { it.ledger.settlements[0].worksheet.payment = 5 })
  expect not may_edit(file, who, role, it => { it.ledger.terms = starting_terms })
}

test "each item is ruled on, and then settled once" {
  expect not may_sign(sent_file(), signed(sent_file()))
  expect not may_sign(ruled_file(), ClaimFile {
    ..signed(ruled_file()),
    open_items: ruled_file().open_items,
  })

  var was = ruled_file(), now = signed(ruled_file())
  waiting = Item { listed: :belonging(television), sent_at: Moment.epoch() }
  was.open_items["tv"] = waiting
  now.open_items["tv"] = waiting
  expect not may_sign(was, now)
}

test "a settled item is never opened again, though one like it can be listed" {
  (file, item_id) = (signed(ruled_file()), each("sofa", "second sofa"))
  expect may_edit(file, "ann", :policyholder, it => {
    it.open_items[item_id] = Item { listed: :belonging(sofa) }
  }) == (item_id != "sofa")
}

test "a settlement pays for what was accepted" {
  var short = signed(ruled_file())
  short.ledger.settlements[0].worksheet.payment -= 0.01
  expect not may_sign(ruled_file(), short)
}

// The rule above would refuse what the next two tests try, so they ask the other rules themselves.
test "a settlement's lines follow its own rulings, and no others" {
  corrected = Ruling.corrected(Correction { figures: :belonging(television), reason: "It's a TV." })
  rulings: List<Ruling> = [:accepted, corrected, :declined("It's dry.")]
  (given, paid_as) = (rulings[each(0..3)], rulings[each(0..3)])
  was = ruled_file(given)
  var now = signed(ruled_file(paid_as))
  now.ledger.settlements[0].items = was.open_items
  expect rules.has_only_awarded_lines(was, now) == (given == paid_as)
  expect not rules.has_only_awarded_lines(sent_file(), signed(sent_file()))
}

test "a second deductible is refused, and so is a cent over a limit" {
  was = reopened_file()
  var now = signed(was)
  expect rules.takes_deductible_once(was, now) and rules.stays_within_limits(was, now)

  now.ledger.settlements[1].worksheet.deductible = each(500, -0.01)
  now.ledger.settlements[0].worksheet.categories[Int(television.category)].covered = 0.01
  expect not rules.takes_deductible_once(was, now) and not rules.stays_within_limits(was, now)
}

// ## Receipts

fn for_chairs(purchase: Purchase) -> Receipt {
  Receipt { item_id: "chairs", settled: six_chairs, purchase }
}

fn accepted(listed: Listing) -> Item {
  Item { listed, sent_at: Moment.epoch(), ruling: some(:accepted) }
}

// The sofa was declined, and two of the six chairs have been replaced.
fn partly_replaced_file() -> ClaimFile {
  var file = ClaimFile { ..ruled_file(:declined("It's dry.")), loss: burst_pipe("2025-03-01") }
  file.open_items["chairs"] = accepted(:belonging(six_chairs))
  file = signed(file)
  file.open_items["first"] = accepted(:receipt(for_chairs(bought(2, 440))))
  signed(file)
}

fn may_list_receipt(file: ClaimFile, receipt: Receipt, id: Str = "next") -> Bool {
  may_edit(file, "ann", :policyholder, it => {
    it.open_items[id] = Item { listed: :receipt(receipt) }
  })
}

test "a receipt is for what's left to replace of a settled item, within the period" {
  var file = partly_replaced_file()
  if each(true, false) {
    file.open_items["next"] = Item { listed: :receipt(for_chairs(bought(1, 9))) }
  }

  fair = for_chairs(bought(4, 880, each("2025-03-01", "2026-03-01")))
  expect may_list_receipt(file, fair)
  for unfair in [
    for_chairs(bought(5, 880)),
    for_chairs(bought(4, 880, "2025-02-28")),
    for_chairs(bought(4, 880, "2026-03-02")),
    Receipt { ..fair, settled: Belonging { ..six_chairs, price: 221 } },
    Receipt { ..fair, item_id: "first" },
    Receipt { ..fair, item_id: "lamp" },
    Receipt { item_id: "sofa", settled: sofa, purchase: bought(1, 2_000) },
  ] {
    expect not may_list_receipt(file, unfair)
  }

  file.ledger.terms.replacement_days = 0
  expect not may_list_receipt(file, fair)
}

test "an item has one unsettled receipt at a time" {
  var file = partly_replaced_file()
  file.open_items["next"] = Item { listed: :receipt(for_chairs(bought(1, 220))) }
  expect not may_list_receipt(file, for_chairs(bought(1, 220)), id: "another")
}

test "a receipt is corrected within the same bounds" {
  var file = partly_replaced_file()
  waiting = Item { listed: :receipt(for_chairs(bought(1, 880))), sent_at: Moment.epoch() }
  file.open_items["next"] = waiting
  purchase = each(bought(4, 880), bought(5, 880))
  correction = Correction { figures: :receipt(for_chairs(purchase)), reason: "There are more." }
  corrected = Item { ..waiting, ruling: some(:corrected(correction)) }
  expect may_edit(file, "jo", :adjuster, it => { it.open_items["next"] = corrected })
    == (purchase.quantity == 4)
}

test "a settlement has a line for each receipt that was accepted, and pays just its worth" {
  var was = partly_replaced_file()
  was.open_items["next"] = accepted(:receipt(for_chairs(bought(4, 880))))
  var now = signed(was)
  expect may_sign(was, now)
  now.ledger.settlements[2].worksheet.receipts[0].value += 0.01
  expect not may_sign(was, now) and rules.has_only_awarded_lines(was, now)
  now.ledger.settlements[2].worksheet.receipts.clear()
  expect not rules.has_only_awarded_lines(was, now)
}

// ## Near claims

fn mark_by(author_id: Str) -> Mark { Mark { author_id, at: Moment.epoch(), reason: "Two homes" } }

// Bob's claim is for the same day and address as Ann's.
fn state_with_neighbor(hers: ClaimFile, his: ClaimFile) -> State {
  var sample = state_with(hers)
  sample.claims.insert("2", Private("bob", his))
  sample
}

test "a new day, cause or address ends a claim's marks, and nothing else does" {
  (was, step) = (burst_pipe(), each(-1, 0, 1))
  for (loss, right_step) in [
    (fire(), 1),
    (burst_pipe("2026-01-01"), 1),
    (Loss { ..was, address: "14 ALDER ROW" }, 1),
    (Loss { ..was, story: "It burned." }, 0),
  ] {
    edited = ClaimFile { ..sent_file(), loss, loss_revision: step }
    expect may_edit(sent_file(), "ann", :policyholder, it => { it = edited })
      == (step == right_step)
  }
}

test "only a manager who holds neither claim marks a pair, for good" (role: Role) {
  var before = state_with_neighbor(sent_file(), sent_file())
  (who, mark) = (each("ann", "bob", "mo"), mark_by("mo"))
  expect is_allowed(before, who, role, db => db.marks.put(("1", 0, "2", 0), mark_by(who)))
    == (who == "mo" and role is :manager)
  for key in [pair("1", 1, "2", 0), pair("1", 0, "2", 1), pair("1", 0, "3", 0)] {
    expect not is_allowed(before, "mo", role, db => db.marks.put(key, mark))
  }

  for forged in [mark_by("al"), Mark { ..mark, at: Moment.epoch() - 1h }] {
    expect not is_allowed(before, "mo", role, db => db.marks.put(("1", 0, "2", 0), forged))
  }

  before.marks.put(("1", 0, "2", 0), mark_by("al"))
  expect not is_allowed(before, "mo", role, db => db.marks.put(("1", 0, "2", 0), mark))
  expect not is_allowed(before, "mo", role, db => db.marks.clear())
}

test "no payment is signed beside a paid near claim without a mark" {
  rulings: List<Ruling> = [:accepted, :declined("It's dry.")]
  (hers, his) = (each(rulings), each(rulings))
  was = ruled_file(hers)
  var before = state_with_neighbor(was, ClaimFile { ..signed(ruled_file(his)), loss_revision: 1 })
  marked_revision: Int? = each(none, some(0), some(1))
  if marked_revision is some(revision) { before.marks.put(("1", 0, "2", revision), mark_by("mo")) }
  expect is_allowed(before, "jo", :adjuster, db => db.claims.put("1", Private("ann", signed(was))))
    == (hers != :accepted or his != :accepted or marked_revision == 1)
}

test "one change can't pay two near claims either" {
  expect not is_allowed(state_with_neighbor(ruled_file(), ruled_file()), "jo", :adjuster, db => {
    db.claims.put("1", Private("ann", signed(ruled_file())))
    db.claims.put("2", Private("bob", signed(ruled_file())))
  })
}
