import tasks
import test_tabs { css }
import server/scenarios { TestClient, anonymous, checkpoint, wait }
import ./account { mailed_code, signed_in }
import ./lists
import ./main { play }
import ./people
import ./record
import ./reset
import ./roles { Role }

// Returns the code in the link that's mailed. `typed_name` is for a name that isn't their
// address's.
fn send_invitation(manager: TestClient, name: Str, role: Role, typed_name: Str? = none) -> Text {
  since = checkpoint()
  manager.send(Server.people.invite(typed_name else name, "{name}@example.com", role))
  mailed_code(name, since)
}

// Returns someone who has accepted the first manager's invitation, and their account's id.
pub fn invited(
  name: Str,
  role: Role = :policyholder,
  typed_name: Str? = none,
) -> (TestClient, Text) {
  admin = signed_in("admin")
  code = send_invitation(admin, name, role, typed_name: typed_name)
  anonymous().send(Server.reset.set_password(code, "a-password"))
  (signed_in(name), id_of(admin, name))
}

pub fn adjuster_with(name: Str, limit: Amount?) -> TestClient {
  (adjuster, _) = invited(name, :adjuster)
  set_limit(name, limit)
  adjuster
}

pub fn set_limit(name: Str, limit: Amount?) {
  manager = signed_in("admin")
  person = listed(manager, name)
  _ = manager.send(Server.people.set_signing_limit(person.id, Edit.of(person.signing_limit, limit)))
}

pub fn id_of(manager: TestClient, name: Str) -> Text { copy listed(manager, name).id }

fn listed(manager: TestClient, name: Str) -> Person {
  everyone = manager.send(Server.people.list())
  everyone.first_where(it => it.email == "{name}@example.com") else panic("not listed")
}

test "a manager invites another, demotes them, and disables them" with scenarios, test_tabs {
  play(() => {
    (office, since) = (signed_in("admin").open_tab("/account"), checkpoint())
    office.click("People")
    office.click("Invite someone")
    office.type("Their name", "ann")
    office.type("Their email", "ann@example.com")
    office.type("Their role", "manager")
    office.click("Invite")
    anonymous().send(Server.reset.set_password(mailed_code("ann", since), "a-password"))

    ann = signed_in("ann")
    expect ann.send(Server.people.list()).size == 2
    office.click("Change ann@example.com")
    office.click("Make policyholder")
    office.click("Change it")
    expect ann.send(Server.people.list()) fails e and e.kind is :forbidden
    office.click("Change ann@example.com")
    office.click("Disable")
    expect ann.send(Server.people.list()) fails e and e.kind is :signed_out
  })
}

test "an adjuster can't invite, promote or disable anyone" with scenarios {
  play(() => {
    ((ann, ann_id), (_, bo_id)) = (invited("ann", :adjuster), invited("bo"))
    inviting = Server.people.invite("cy", "cy@example.com", :policyholder)
    expect ann.send(inviting) fails e and e.kind is :forbidden
    for id in [ann_id, bo_id, id_of(signed_in("admin"), "admin")] {
      expect ann.send(Server.people.set_role(id, :manager)) fails e and e.kind is :forbidden
      expect ann.send(Server.people.set_disabled(id, true)) fails e and e.kind is :forbidden
    }
  })
}

test "a manager can disable another, even the first, but not themselves" with scenarios {
  play(() => {
    ((ann, ann_id), first) = (invited("ann", :manager), signed_in("admin"))
    ann.send(Server.people.set_disabled(id_of(ann, "admin"), true))
    expect first.send(Server.people.list()) fails e and e.kind is :signed_out
    expect ann.send(Server.people.set_disabled(ann_id, true)) fails e and e.kind is :forbidden
  })
}

test "a manager gives an adjuster a signing limit, and takes it away" with scenarios, test_tabs {
  play(() => {
    _ = invited("jo", :adjuster)
    office = signed_in("admin").open_tab("/people")
    for (typed, shown) in [("2500", "$2,500.00"), ("", "Can't sign")] {
      office.click("Set the limit for jo@example.com")
      office.type("Limit in dollars", typed)
      office.click("Save")
      expect office.texts(css("td button.small")) == [shown]
    }
  })
}

test "only an adjuster has a signing limit" with scenarios {
  play(() => {
    (manager, _) = (signed_in("admin"), adjuster_with("jo", 2_500))
    manager.send(Server.people.set_role(id_of(manager, "jo"), each(:policyholder, :manager)))
    expect listed(manager, "jo").signing_limit is none
    expect set_limit("jo", 100) fails e
      and e.message == "Only an adjuster can have a signing limit."
  })
}

test "an adjuster who is disabled loses their signing limit" with scenarios {
  play(() => {
    (manager, _) = (signed_in("admin"), adjuster_with("jo", 2_500))
    manager.send(Server.people.set_disabled(id_of(manager, "jo"), true))
    expect listed(manager, "jo").signing_limit is none
  })
}

test "an adjuster who is disabled can't be given a signing limit" with scenarios {
  play(() => {
    (manager, (_, jo_id)) = (signed_in("admin"), invited("jo", :adjuster))
    manager.send(Server.people.set_disabled(jo_id, true))
    expect set_limit("jo", 9_000) fails e
      and e.message == "Enable their account before you give them a signing limit."
  })
}

type AccountChange =
  | give_limit
  | remove_limit
  | give_role(Role)
  | invite_as(Role)
  | disable
  | enable

// A manager may ask for any of these at any time, so some are refused.
fn AccountChange.attempt(self, manager: TestClient, person: Person) {
  (id, limit) = (person.id, person.signing_limit)
  reply = match self {
    :give_limit => manager.post_call(Server.people.set_signing_limit(id, Edit.of(limit, some(100))))
    :remove_limit => manager.post_call(Server.people.set_signing_limit(id, Edit.of(limit, none)))
    :give_role(role) => manager.post_call(Server.people.set_role(id, role))
    :invite_as(role) => manager.post_call(Server.people.invite("jo", person.email, role))
    :disable => manager.post_call(Server.people.set_disabled(id, true))
    :enable => manager.post_call(Server.people.set_disabled(id, false))
  }

  expect reply.status() < 500
}

const account_changes: List<AccountChange> = [
  :give_limit, :remove_limit, :give_role(:policyholder), :give_role(:adjuster),
  :give_role(:manager), :invite_as(:policyholder), :invite_as(:adjuster), :invite_as(:manager),
  :disable, :enable,
]

test "after any two changes to an account, only an enabled adjuster has a limit" with scenarios {
  play(() => {
    manager = signed_in("admin")
    manager.send(Server.people.invite("jo", "jo@example.com", :adjuster))
    changes: List<AccountChange> = [
      :give_limit,
      each(account_changes),
      each(account_changes),
      :give_limit,
    ]
    for change in changes {
      change.attempt(manager, listed(manager, "jo"))
      jo = listed(manager, "jo")
      may_sign = jo.role is :adjuster and not jo.is_disabled
      expect may_sign or jo.signing_limit is none
      if may_sign and change is :give_limit { expect jo.signing_limit == 100 }
    }
  })
}

test "after any two changes to an account, the record leads to its role and its limit"
    with scenarios {
  play(() => {
    manager = signed_in("admin")
    manager.send(Server.people.invite("jo", "jo@example.com", :adjuster))
    changes: List<AccountChange> = [:give_limit, each(account_changes), each(account_changes)]
    for change in changes { change.attempt(manager, listed(manager, "jo")) }

    jo = listed(manager, "jo")
    var role: Role? = none, limit: Amount? = none
    for line in manager.send(Server.record.list("")).lines.reversed()[1..] {
      match line.change {
        :role(whose, was, now, way) => {
          expect whose.id == jo.id and was == role and (now != was or way is :invitation)
          role = now
        }
        :limit(whose, was, now) => {
          expect whose.id == jo.id and was == limit and now != was
          limit = now
        }
        :terms(_, _) => panic("the terms weren't changed")
      }
    }

    expect role == jo.role and limit == jo.signing_limit
  })
}

// ## The invitations of a manager who leaves

fn can_accept(code: Str) -> Bool {
  status = anonymous().post_call(Server.reset.set_password(code, "a-password")).status()
  expect status < 500
  status == 200
}

test "disabling a manager withdraws their invitations for good, and nobody else's"
    with scenarios, test_tabs {
  play(() => {
    ((al, _), (mo, mo_id)) = (invited("al", :manager), invited("mo", :manager))
    (pat, quinn) = (send_invitation(mo, "pat", :manager), send_invitation(mo, "quinn", :adjuster))
    _ = mo.send(Server.people.set_signing_limit(id_of(mo, "quinn"), Edit.of(none, some(5_000))))
    expect can_accept(send_invitation(mo, "rae", :policyholder))
    sam = send_invitation(al, "sam", :policyholder)

    office = al.open_tab("/people")
    office.click("Change mo@example.com")
    office.click("Disable")
    expect not can_accept(pat) and not can_accept(quinn)
    expect office.texts(css("td strong")).sorted() == ["Claims manager", "al", "mo", "rae", "sam"]

    wait(11m)  // Any sooner, and nobody would be sent a second link.
    since = checkpoint()
    for name in ["pat", "quinn"] {
      anonymous().send(Server.reset.send_link("{name}@example.com"))
    }

    wait(1m)
    expect since.outgoing_calls("MAIL").is_empty()

    office.click("Record")
    expect office.texts(css(".change"))[..4] == [
      "Signing limit: from $5,000.00 to none",
      "Invitation withdrawn: from Adjuster to no account",
      "Invitation withdrawn: from Manager to no account",
      "Invitation: from no account to Policyholder",
    ]
    expect office.texts(css("td:nth-child(2) small"))[..3] == List.filled(3, Text("al@example.com"))
    expect office.texts(css("td:nth-child(3) small"))[..3]
      == ["quinn@example.com", "quinn@example.com", "pat@example.com"]
    expect signed_in("rae").send(Server.lists.mine()).is_empty() and can_accept(sam)

    al.send(Server.people.set_disabled(mo_id, false))
    expect not can_accept(pat) and can_accept(send_invitation(al, "pat", :manager))
  })
}

test "demoting a manager withdraws the invitations that they sent last" with scenarios {
  play(() => {
    (al, (mo, mo_id)) = (signed_in("admin"), invited("mo", :manager))
    (pat, _) = (send_invitation(mo, "pat", :manager), send_invitation(mo, "quinn", :manager))
    quinn = send_invitation(al, "quinn", :manager)
    al.send(Server.people.set_role(mo_id, each(:adjuster, :policyholder)))
    expect not can_accept(pat) and can_accept(quinn)

    al.send(Server.people.set_role(mo_id, :manager))
    expect not can_accept(pat)
  })
}

test "an invitation that has expired, or whose account is disabled, is withdrawn too"
    with scenarios {
  play(() => {
    (al, (mo, mo_id)) = (signed_in("admin"), invited("mo", :manager))
    _ = send_invitation(mo, "pat", each(Role.all))
    if each(true, false) {
      al.send(Server.people.set_disabled(id_of(al, "pat"), true))
    } else {
      wait(169h)
    }

    signed_in("admin").send(Server.people.set_disabled(mo_id, true))
    expect signed_in("admin").send(Server.people.list()).all(it => it.name != "pat")
  })
}

type Sender = al | mo
type Invitee = pat | quinn

type StaffStep =
  | invite(Sender, Invitee, Role)
  | accept(Invitee)
  | give_role(Sender, Role)
  | set_disabled(Sender, Bool)
  | promote_invitee(Sender, Invitee)
  | restart

type StaffSteps = List<StaffStep> where it.size <= 12

// Someone who has been invited and hasn't accepted, with their newest link.
data Waiting { sender: Sender, code: Text }

fn is_serving(admin: TestClient, sender: Sender) -> Bool {
  person = listed(admin, sender.name)
  person.role is :manager and not person.is_disabled
}

test "an invitation lasts just as long as its last sender stays a manager" (steps: StaffSteps)
    with scenarios {
  play(() => {
    admin = signed_in("admin")
    ids = Sender.all.map(it => invited(it.name, :manager).1)
    var waiting = Map<Invitee, Waiting>(), accepted = Set<Invitee>()
    opening: List<StaffStep> = [:invite(:mo, :pat, :manager), :invite(:al, :quinn, :adjuster)]
    ending: List<StaffStep> = [:set_disabled(:mo, true), :give_role(:al, :adjuster)]
    for step in opening + steps + ending {
      match step {
        :invite(sender, who, role) => if is_serving(admin, sender) and not accepted.has(who) {
          code = send_invitation(signed_in(sender.name), who.name, role)
          waiting[who] = Waiting { sender, code }
        }
        :accept(who) => if waiting.swap_remove(who) is some(invitation) {
          expect can_accept(invitation.code)
          accepted.add(who)
        }
        :give_role(sender, role) => admin.send(Server.people.set_role(ids[Int(sender)], role))
        :set_disabled(sender, is_disabled) =>
          admin.send(Server.people.set_disabled(ids[Int(sender)], is_disabled))
        :promote_invitee(sender, who) => if is_serving(admin, sender) and waiting.has(who) {
          signed_in(sender.name).send(Server.people.set_role(id_of(admin, who.name), :manager))
        }
        :restart => {
          scenarios.kill()
          scenarios.start([])
        }
      }

      for _, invitation in waiting {
        if not is_serving(admin, invitation.sender) { expect not can_accept(invitation.code) }
      }

      waiting.retain((_, invitation) => is_serving(admin, invitation.sender))
      everyone = admin.send(Server.people.list())
      for who in Invitee.all {
        is_invited = everyone.first_where(it => it.name == who.name)?.is_invited
        expect (is_invited == true) == waiting.has(who)
        expect (is_invited == false) == accepted.has(who)
      }
    }
  })
}

test "a manager who invites someone just as they leave, or as it's accepted, leaves no invitation"
    with scenarios {
  play(() => {
    (admin, (mo, mo_id)) = (signed_in("admin"), invited("mo", :manager))
    code = send_invitation(mo, "pat", :manager)
    rivals = [
      (mo, Server.people.invite("quinn", "quinn@example.com", :manager)),
      (
        admin,
        each(Server.people.set_disabled(mo_id, true), Server.people.set_role(mo_id, :adjuster)),
      ),
      (anonymous(), Server.reset.set_password(code, "a-password")),
    ]
    statuses = simulate(only: [], () => {
      tasks.map_index(3, i => rivals[i].0.post_call(rivals[i].1).status())
    })

    everyone = admin.send(Server.people.list())
    expect statuses[1] == 200 and everyone.all(it => not it.is_invited)
    expect everyone.any(it => it.name == "pat") == (statuses[2] == 200)
  })
}
