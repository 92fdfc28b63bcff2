import calls { Edit, Seen }
import extra/data_table { Query }
import server/access_test { Customer }
import server/scenarios { Reply, TestClient, anonymous }
import server/two_worlds
import ../share/belongings { Belonging, thing }
import ../share/items { Item }
import ../share/losses { Cause, Loss }
import ../share/money { Amount }
import ../share/receipts { Purchase, Receipt, Spent }
import ../share/terms { Category }
import ./account { joined, signed_in }
import ./claims { report_anyway }
import ./history
import ./listing { entries_of, first_item, send_more }
import ./lists
import ./main { play }
import ./marks { mark_apart }
import ./overview
import ./people { adjuster_with, invited }
import ./photos { add_photo, upload }
import ./replacing
import ./rulings { accept_all, correct_first, decline_first, take_back_first }
import ./samples { bought, burst_pipe, claim_with, sofa, television }
import ./signing { accept_and_sign }
import ./statements

// This fails if a user can see or change what's another's, or use what's only for staff. It finds
// each export by itself.
//
// It says that four aren't tested. For listing/send it repeats a report, and a second claim for one
// day is refused. lists/desk, marks/neighbors and signing/authority give a policyholder nothing for
// it to look for. privacy.stet proves all four, and the two-worlds tests below try them.
test "each route keeps users apart" with scenarios {
  set_time_limit(10m)
  access_test.run(play, set_up_users, [
    :shared("/_calls/account/join"),
    :shared("/_calls/reset/*"),
    :shared("/_calls/policy/current"),
  ])
}

// Each of the next tests plays a scene twice, changing only a secret, and fails if any route then
// sends an outsider something different.
test "only a manager can tell what someone's email address is" with scenarios {
  set_time_limit(5m)
  two_worlds.run(play, worlds => {
    (admin, (bo, bo_id)) = (signed_in("admin"), invited("bo", :adjuster))
    settled_id = claim_with_settlement(bo, adjuster_with("jo", 0))
    _ = worlds.secretly_either(
      owner: admin,
      outsiders: [bo, anonymous()],
      () => admin.post_call(Server.people.invite("Ann", "ann@example.com", :policyholder)),
      () => admin.post_call(Server.people.invite("Ann", "amy@example.com", :policyholder)),
    )

    id = claim_with_photo(bo)
    shown = overview_of(bo, id)
    for outsider in [anonymous(), copy bo] { pry(outsider, id, shown) }
    pry_with_receipt(bo, settled_id)
    discard_a_claim(bo)
    _ = bo.post_call(Server.people.set_signing_limit(bo_id, first_limit(100)))
  })
}

// Signing in is left out, because every test account has the same password, and Bo would try it
// with Ann's address.
test "a policyholder can't tell that another has a claim" with scenarios {
  set_time_limit(10m)
  two_worlds.run(
    play,
    worlds => {
      (ann, bo) = (joined("ann"), joined("bo"))
      jo = adjuster_with("jo", 50_000)

      // A server's first upload takes longer, which would show in the time that Bo's ids start
      // with.
      _ = claim_with_photo(jo)
      hidden = worlds.secretly(owner: ann, outsiders: [bo, anonymous()], () => {
        id = set_up_claim("ann", ann, jo) catch e { panic("{e}") }
        overview_of(ann, id)
      })

      // Bo's loss is on the same day as Ann's, and he tries her ids on his own claim too.
      own = overview_of(bo, claim_with_photo(bo))
      for (claim_from, item_from) in [(hidden, hidden), (hidden, own), (own, hidden), (own, own)] {
        for outsider in [anonymous(), copy bo] {
          pry(outsider, claim_from.text_at("id"), item_from)
        }
      }
    },
    except: ["POST /_calls/account/sign_in"],
  )
}

test "a policyholder can't tell what an adjuster's signing limit is" with scenarios {
  set_time_limit(5m)
  two_worlds.run(play, worlds => {
    (admin, ann, (jo, jo_id)) = (signed_in("admin"), joined("ann"), invited("jo", :adjuster))
    id = claim_with(ann, [sofa])
    _ = worlds.secretly_either(
      owner: admin,
      outsiders: [ann],
      () => admin.post_call(Server.people.set_signing_limit(jo_id, first_limit(2_000))),
      () => admin.post_call(Server.people.set_signing_limit(jo_id, first_limit(9_000))),
    )
    accept_and_sign(jo, id)
    send_more(ann, id, [sofa])
    accept_all(jo, id)
    _ = add_photo(ann, id, ann.send(Server.listing.add(id, sofa)))
    pry(ann, id, overview_of(ann, id))
    pry_with_receipt(ann, id)
  })
}

test "a policyholder can't tell that a claim is near theirs, or that the pair is marked"
    with scenarios {
  set_time_limit(5m)
  two_worlds.run(
    play,
    worlds => {
      (admin, ann, bo) = (signed_in("admin"), joined("ann"), joined("bo"))
      jo = adjuster_with("jo", 50_000)
      (settled_id, own) = (claim_with_settlement(bo, jo), claim_with_photo(bo))
      accept_all(jo, own)
      _ = worlds.secretly(owner: ann, outsiders: [bo], () => {
        set_up_neighbor(ann, jo, admin, own) catch e { panic("{e}") }
        ann.post_call(Server.lists.mine())
      })

      _ = bo.post_call(Server.marks.neighbors(own))
      _ = bo.post_call(Server.signing.authority(own))
      pry(bo, own, overview_of(bo, own))
      pry_with_receipt(bo, settled_id)
      discard_a_claim(bo)
    },
    except: ["POST /_calls/account/sign_in"],
  )
}

fn set_up_neighbor(holder: TestClient, adjuster: TestClient, manager: TestClient, near_id: Str) {
  id = claim_with(holder, [sofa])
  accept_and_sign(adjuster, id)
  mark_apart(manager, id, near_id)
}

test "staff who are demoted can no longer see other people's claims" with scenarios {
  play(() => {
    (ann, (jo, jo_id)) = (joined("ann"), invited("jo", each(:adjuster, :manager)))
    id = claim_with(ann, [sofa])
    address = add_photo(ann, id, entries_of(jo, id)[0].id)
    expect jo.get(address).status() == 200

    signed_in("admin").send(Server.people.set_role(jo_id, :policyholder))
    expect jo.get(address).status() == 404 and overview_of(jo, id).status() == 404
    expect jo.send(Server.lists.desk(:everything, Query {})) is none
  })
}

fn claim_with_photo(holder: TestClient) -> Text {
  id = claim_with(holder, [sofa])
  _ = add_photo(holder, id, holder.send(Server.listing.add(id, sofa)))
  id
}

// It pays nothing, so it holds up no claim near it.
fn claim_with_settlement(holder: TestClient, adjuster: TestClient) -> Text {
  id = claim_with(holder, [thing("Stool", :furniture, 90, years: 1)], date: "2027-02-25")
  accept_and_sign(adjuster, id)
  id
}

fn overview_of(viewer: TestClient, id: Str) -> Reply {
  viewer.post_call(Server.overview.of_claim(id))
}

// Makes the calls that two_worlds can't make up, since their arguments have to agree. They're about
// the second item in `shown`, which has a photo.
fn pry(outsider: TestClient, id: Str, shown: Reply) {
  (item_id, photo_id) = (shown.text_at("entries.1.id"), shown.text_at("entries.1.photo_ids.0"))
  seen = Seen.of(Item { listed: :belonging(sofa) })
  receipt = Receipt { item_id, settled: sofa, purchase: purchase(9) }
  seen_receipt = Seen.of(Item { listed: :receipt(receipt) })
  _ = outsider.get("/photos/{id}/{item_id}/{photo_id}")
  _ = outsider.post_call(Server.history.timeline(id, ""))
  for number in 1..=3 {
    _ = outsider.post_call(Server.statements.numbered(id, number))
  }

  _ = outsider.post_call(Server.photos.add(id, item_id, upload()))
  _ = outsider.post_call(Server.photos.remove(id, item_id, photo_id))
  _ = outsider.post_call(Server.rulings.correct(id, item_id, seen, television, "It's a TV."))
  _ = outsider.post_call(
    Server.rulings.correct_receipt(id, item_id, seen_receipt, purchase(5), "Less.")
  )
  _ = outsider.post_call(Server.replacing.change(id, item_id, Edit.of(purchase(9), purchase(5))))
  _ = outsider.post_call(Server.replacing.add(id, item_id, purchase(9)))
  _ = outsider.post_call(Server.listing.add(id, sofa))
  _ = outsider.post_call(Server.listing.change(id, item_id, Edit.of(sofa, television)))
  _ = outsider.post_call(Server.listing.send(id, [copy item_id]))
  _ = outsider.post_call(Server.listing.remove(id, item_id, seen))
  _ = outsider.post_call(Server.claims.discard(id, Seen.of([])))
}

// The claim is the outsider's own, and its last item has been settled.
fn pry_with_receipt(outsider: TestClient, id: Str) {
  item_id = entries_of(outsider, id).last()?.id else panic("it has a settled item")
  receipt_id = outsider.send(Server.replacing.add(id, item_id, purchase(9)))
  _ = outsider.send(Server.replacing.change(id, receipt_id, Edit.of(purchase(9), purchase(5))))
}

fn discard_a_claim(holder: TestClient) {
  holder.send(Server.claims.discard(claim_with(holder, [], date: "2027-02-24"), Seen.of([])))
}

fn purchase(spent: Spent) -> Purchase { bought(1, spent, "2027-02-27") }

fn first_limit(limit: Amount?) -> Edit<Amount?> { Edit.of(none, limit) }

// What an adjuster may use goes after `except`, so that a route that's added later is refused too.
const not_for_adjusters = "/_calls/people/* /_calls/record/* /_calls/marks/add /_calls/policy/* except /_calls/policy/current"

const only_for_staff: List<Text> = [
  "/_calls/people/*",
  "/_calls/policy/change",
  "/_calls/marks/add",
  "/_calls/record/*",
  "/_calls/rulings/*",
  "/_calls/signing/sign",
  "/_calls/claims/apply_current_terms",
  "/_calls/history/skip_reply",
]

// This is called for each of two users, on one server. If the test can't make an export work, it
// prints a line to add here, and a release waits for that.
fn set_up_users(name: Str) -> Customer {
  (user, signed_out, admin) = (joined(name), joined("old-{name}"), signed_in("admin"))
  joined("new-{name}").send(Server.account.change_password("a-password", "another-password"))
  expect signed_out.post("/_calls/sign_out", "").status() == 204

  // Policyholders see the signer's name, so it mustn't look like a leak of one of theirs.
  (signer, signer_id) = invited("signer-{name[..1]}", :adjuster)

  // This one sends nothing, which leaves the test free to try them on requests that only work once.
  (adjuster, _) = invited("adjuster-{name[..1]}", :adjuster)
  (leaver, leaver_id) = invited("left-{name}", :adjuster)
  set_up_mark(name, user, admin)
  _ = admin.send(Server.people.set_signing_limit(signer_id, first_limit(50_000)))
  id = set_up_claim(name, user, signer)
  correct_to_each_category(name, signer, id)
  set_up_mistakes(name, user)
  Customer {
    people: [user],
    staff: [copy admin, signer, copy adjuster],  // They may see every user's data.
    staff_only: only_for_staff,
    refused: [(signed_out, "/_calls/account/my_name"), (adjuster, not_for_adjusters)],
    leavers: [(leaver, admin.new_call(Server.people.set_disabled(leaver_id, true)))],
  }
}

// The claim ends up with a settlement, a message, an item that's waiting, a draft, a photo and a
// corrected receipt.
fn set_up_claim(name: Str, user: TestClient, adjuster: TestClient) -> Text {
  id = user.send(Server.claims.report(Loss { ..burst_pipe(), address: "{name} house" }))
  listed = thing("{name} sofa", :furniture, 900)
  send_more(user, id, [listed])
  accept_and_sign(adjuster, id)
  user.send(Server.history.write(id, "This is {name}."))
  send_more(user, id, [listed])
  rule_every_way(adjuster, id)
  draft_id = user.send(Server.listing.add(id, listed))
  _ = user.send(Server.listing.change(id, draft_id, Edit.of(listed, Belonging {
    ..listed,
    years: 1,
  })))

  _ = add_photo(user, id, draft_id)
  set_up_receipt(user, adjuster, id)
  id
}

fn set_up_receipt(user: TestClient, adjuster: TestClient, id: Str) {
  receipt_id = user.send(Server.replacing.add(id, entries_of(user, id)[2].id, purchase(800)))
  _ = user.send(Server.replacing.change(id, receipt_id, Edit.of(purchase(800), purchase(900))))
  user.send(Server.listing.send(id, [copy receipt_id]))
  seen = Seen.of(entries_of(adjuster, id)[2].item)
  adjuster.send(Server.rulings.correct_receipt(id, receipt_id, seen, purchase(850), "Less."))
}

fn rule_every_way(adjuster: TestClient, id: Str) {
  (item_id, seen) = first_item(adjuster, id)
  adjuster.send(Server.rulings.accept(id, item_id, seen))
  correct_first(adjuster, id, it => { it.years = 2 })
  decline_first(adjuster, id)
  take_back_first(adjuster, id)
}

fn correct_to_each_category(name: Str, adjuster: TestClient, id: Str) {
  for category in Category.all {
    correct_first(adjuster, id, it => { it = thing("{name} chair", category, 90) })
  }

  take_back_first(adjuster, id)
}

// Each of these reports goes on past a warning about those before it.
fn set_up_mark(name: Str, user: TestClient, manager: TestClient) {
  ids = Cause.all.map(cause => report_anyway(user, Loss {
    ..burst_pipe("2026-06-0{Int(cause) + 1}"),
    cause,
    address: "{name} barn",
  }))

  mark_apart(manager, ids[0], ids[1])
}

fn set_up_mistakes(name: Str, user: TestClient) {
  loss = Loss { ..burst_pipe("2027-01-05"), address: "{name} shed" }
  id = user.send(Server.claims.report(loss))
  _ = user.send(Server.claims.correct(id, Edit.of(loss, Loss { ..loss, cause: :fire })))
  _ = user.send(Server.listing.add(id, thing("{name} rake", :hobbies, 20)))
  (item_id, seen) = first_item(user, id)
  user.send(Server.listing.remove(id, item_id, seen))
  user.send(Server.claims.discard(id, Seen.of([])))
}
