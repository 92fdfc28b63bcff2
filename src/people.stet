// What managers do to other people's accounts. They can demote or disable each other, but nobody
// can change their own account, so a manager is always left. An export that takes `Staff` is for
// managers.
//
// Nothing here sets a password or an address, since whoever can do that can sign in as anyone, and
// read what's private to them. People choose their own passwords, by a link that's mailed to them.
import calls { Edit }
import fields
import server/backend { After, Staff, Tx }
import server/members
import server/password_reset
import server/saved_state { Draft }
import ../share/money { Amount }
import ./account
import ./account { UserName }
import ./account_mail
import ./record { Party }
import ./roles
import ./roles { Role }
import ./state { database, State }

// If the role went to whoever joined first, a stranger could take over a new server. If no manager
// can sign in, a new ADMIN_EMAIL adds another, who can then disable the old ones.
pub fn add_first_manager() {
  members.add_admin_from_env_with(
    "ADMIN_EMAIL",
    "ADMIN_PASSWORD",
    database,
    Role.manager.rank(),
    (Draft { state: db, tx }, manager) => {
      if tx.role != Role.manager.rank() { panic("this change is the new manager's own") }
      db.names.insert(manager.id, "Claims manager")
      whose = record.party(db, tx, manager.id)
      record.add(edit db, edit tx, :role(whose, none, some(:manager), :server_settings))
    },
  )
}

pub data Person {
  key id: Text,
  name: Text,
  email: Text,
  role: Role,
  signing_limit: Amount?,
  is_invited: Bool,
  is_disabled: Bool,
  may_change: Bool,
}

pub Person is fields.Fields

export query list(staff: Staff) -> List<Person> {
  database.members().list().items.map(member => Person {
    id: member.id,
    name: account.name_of(database.state(), member.id),
    email: member.name,
    role: roles.with_rank(member.role),
    signing_limit: database.state().signing_limits.get(member.id),
    is_invited: member.invited,
    is_disabled: member.disabled,
    may_change: member.id != staff.id,
  })
}

// Adds a member, and mails them a link. Until they've used it, inviting them again sends a new one.
// Checking the mail settings needs a port, which a transaction can't use. So this returns `After`,
// and Invitation's `save` is the transaction.
export mutation invite(_: Staff, name: UserName, email: Text, role: Role) -> After<Invitation, ()> {
  account_mail.check_can_send()
  After(Invitation { name, email, role })
}

data Invitation { name: UserName, email: Text, role: Role }

Invitation is backend.Change {
  fn save(self, staff: Staff, edit db: State, edit tx: Tx) {
    was = tx.members.by_name(@email).map(earlier => roles.with_rank(earlier.role))
    member = password_reset.invite(edit tx, @email, members.as_staff(staff), database)
    members.set_role(edit tx, member.id, @role.rank(), members.as_staff(staff), database)
    db.names.put(member.id, @name)
    whose = record.party(db, tx, member.id)
    record.add(edit db, edit tx, :role(whose, was, some(@role), :invitation))
    if @role is not :adjuster { change_limit(edit db, edit tx, whose, none) }
  }
}

// Removes someone who hasn't accepted, which ends their link and frees their address.
export mutation withdraw(staff: Staff, edit db: State, edit tx: Tx, id: Text) {
  (whose, was) = (record.party(db, tx, id), role_of(tx, id))
  members.withdraw_invitation(edit tx, id, members.as_staff(staff), database)
  db.names.remove(id)
  record.add(edit db, edit tx, :role(whose, was, none, :withdrawal))
  change_limit(edit db, edit tx, whose, none)
}

// Otherwise a manager who leaves could keep a way in.
fn withdraw_all_from(staff: Staff, edit db: State, edit tx: Tx, sender_id: Str) {
  spec before = db
  for id in record.last_invited_by(db, sender_id) {
    invariant records_ended_limits(before, db)

    if tx.members.get(id)?.invited == true { withdraw(staff, edit db, edit tx, id) }
  }
}

// `State.rules` asks this of the whole change, however many invitations it withdraws.
spec fn records_ended_limits(before: State, after: State) -> Bool {
  only_adds = every key: Text {
    before.record.row(key) is none or identical(after.record.row(key), before.record.row(key))
  }

  only_adds and after.signing_limits.has_same_origin(before.signing_limits) and every id: Text {
    after.signing_limits.row(id) == before.signing_limits.row(id)
      or (after.signing_limits.row(id) is none and any key: Text {
        before.record.row(key) is none
          and after.record.row(key)?.change is some(:limit(whose, was, none))
          and whose.id == id
          and was == before.signing_limits.row(id)
      })
  }
}

export mutation set_role(staff: Staff, edit db: State, edit tx: Tx, id: Text, role: Role) {
  (whose, was) = (record.party(db, tx, id), role_of(tx, id))
  if was == role and id != staff.id { return }  // Their own account is refused below.
  members.set_role(edit tx, id, role.rank(), members.as_staff(staff), database)
  record.add(edit db, edit tx, :role(whose, was, some(role), :by_hand))
  if role is not :adjuster { change_limit(edit db, edit tx, whose, none) }
  if was is some(:manager) { withdraw_all_from(staff, edit db, edit tx, id) }

  // A repeated request mustn't bring back a reply that was meant for their old role.
  tx.withhold_stored_responses(id)
}

// An adjuster who has no limit can rule on items, but can't sign.
export mutation set_signing_limit(
  _: Staff,
  edit db: State,
  edit tx: Tx,
  id: Text,
  edited: Edit<Amount?>,
) -> Amount? {
  // `State.rules` would hold if a manager's change gave anyone any limit at all.
  claim if succeeds {
    db.signing_limits.row(id) == result
      and db.signing_limits.differs_only_at(old db.signing_limits, id)
  }

  claim if succeeds { result == edited.over((old db).signing_limits.row(id)) }

  member = tx.members.get(id)
  if member?.role != Role.adjuster.rank() {
    fail calls.invalid("Only an adjuster can have a signing limit.")
  }

  limit = edited.over(db.signing_limits.get(id))
  if limit is not none and member?.disabled == true {
    fail calls.invalid("Enable their account before you give them a signing limit.")
  }

  change_limit(edit db, edit tx, record.party(db, tx, id), limit)
  limit
}

// For someone who has left. They're signed out and can't sign in, and their rows stay.
export mutation set_disabled(
  staff: Staff,
  edit db: State,
  edit tx: Tx,
  id: Text,
  is_disabled: Bool,
) {
  if is_disabled {
    members.disable(edit tx, id, members.as_staff(staff), database)
    change_limit(edit db, edit tx, record.party(db, tx, id), none)
    if role_of(tx, id) is some(:manager) { withdraw_all_from(staff, edit db, edit tx, id) }
  } else {
    members.enable(edit tx, id, members.as_staff(staff), database)
  }
}

fn role_of(tx: Tx, id: Str) -> Role? { roles.with_rank((try tx.members.get(id)).role) }

fn change_limit(edit db: State, edit tx: Tx, whose: Party, limit: Amount?) {
  was = db.signing_limits.get(whose.id)
  if limit == was { return }
  record.add(edit db, edit tx, :limit(whose, was, limit))
  if limit is some(amount) {
    db.signing_limits.put(whose.id, amount)
  } else {
    db.signing_limits.remove(whose.id)
  }
}
