import calls { Edit, Seen }
import server/access_test { Customer }
import server/scenarios { TestClient, anonymous }
import server/two_worlds
import ../share/belongings { Belonging, thing }
import ../share/items { Item }
import ../share/losses { Loss }
import ../share/money { Amount }
import ./account { joined, signed_in }
import ./claims { burst_pipe }
import ./history
import ./listing { claim_with, entries_of, send_more, sofa }
import ./main { play }
import ./people { adjuster_with, invited }
import ./photos { add_photo }
import ./rulings { accept_all }
import ./signing { accept_and_sign }

// This fails if a user can see or change what's another's, or use what's only for staff. It finds
// each export by itself.
test "each route keeps users apart" with scenarios {
  set_time_limit(10m)
  access_test.run(play, set_up_users, [
    :shared("/_calls/account/join"),
    :shared("/_calls/reset/*"),
    :shared("/_calls/policy/current"),
  ])
}

// Each of the next tests plays a scene twice, changing only a secret, and fails if any route then
// sends an outsider something different.
test "only a manager can tell what someone's email address is" with scenarios {
  set_time_limit(5m)
  two_worlds.run(play, worlds => {
    (admin, (bo, _)) = (signed_in("admin"), invited("bo", :adjuster))
    _ = worlds.secretly_either(
      owner: admin,
      outsiders: [bo, anonymous()],
      () => admin.post_call(Server.people.invite("Ann", "ann@example.com", :policyholder)),
      () => admin.post_call(Server.people.invite("Ann", "amy@example.com", :policyholder)),
    )
  })
}

// Signing in is left out, because every test account has the same password, and Bo would try it
// with Ann's address.
test "a policyholder can't tell that another has a claim" with scenarios {
  set_time_limit(5m)
  two_worlds.run(
    play,
    worlds => {
      (ann, bo) = (joined("ann"), joined("bo"))
      _ = worlds.secretly(
        owner: ann,
        outsiders: [bo, anonymous()],
        () => ann.post_call(Server.claims.report(burst_pipe())),
      )
    },
    except: ["POST /_calls/account/sign_in"],
  )
}

test "a policyholder can't tell what an adjuster's signing limit is" with scenarios {
  set_time_limit(5m)
  two_worlds.run(play, worlds => {
    (admin, ann, (jo, jo_id)) = (signed_in("admin"), joined("ann"), invited("jo", :adjuster))
    id = claim_with(ann, [sofa])
    _ = worlds.secretly_either(
      owner: admin,
      outsiders: [ann],
      () => admin.post_call(Server.people.set_signing_limit(jo_id, first_limit(2_000))),
      () => admin.post_call(Server.people.set_signing_limit(jo_id, first_limit(9_000))),
    )
    accept_and_sign(jo, id)
    send_more(ann, id, [sofa])
    accept_all(jo, id)
  })
}

fn first_limit(limit: Amount?) -> Edit<Amount?> { Edit.of(none, limit) }

// What an adjuster may use goes after `except`, so that a route that's added later is refused too.
const not_for_adjusters = "/_calls/people/* /_calls/policy/* except /_calls/policy/current"

const only_for_staff: List<Text> = [
  "/_calls/people/*",
  "/_calls/policy/change",
  "/_calls/rulings/*",
  "/_calls/signing/sign",
  "/_calls/claims/apply_current_terms",
  "/_calls/history/skip_reply",
]

// This is called for each of two users, on one server. If the test can't make an export work, it
// prints a line to add here, and a release waits for that.
fn set_up_users(name: Str) -> Customer {
  (user, signed_out, admin) = (joined(name), joined("old-{name}"), signed_in("admin"))
  expect signed_out.post("/_calls/sign_out", "").status() == 204

  // Policyholders see this adjuster's name, so it mustn't look like a leak of one of theirs.
  adjuster = adjuster_with("adjuster-{name[..1]}", 50_000)
  (leaver, leaver_id) = invited("left-{name}", :adjuster)
  set_up_claim(name, user, adjuster)
  set_up_mistakes(name, user)
  Customer {
    people: [user],
    staff: [copy admin, copy adjuster],  // They may see every user's data.
    staff_only: only_for_staff,
    refused: [(signed_out, "/_calls/account/my_name"), (adjuster, not_for_adjusters)],
    leavers: [(leaver, admin.new_call(Server.people.set_disabled(leaver_id, true)))],
  }
}

// The claim ends up with a settlement, a message, an item that's waiting, a draft and a photo.
fn set_up_claim(name: Str, user: TestClient, adjuster: TestClient) {
  id = user.send(Server.claims.report(Loss { ..burst_pipe(), address: "{name} house" }))
  listed = thing("{name} sofa", :furniture, 900)
  send_more(user, id, [listed])
  accept_and_sign(adjuster, id)
  user.send(Server.history.write(id, "This is {name}."))
  send_more(user, id, [listed])
  rule_every_way(adjuster, id, Belonging { ..listed, years: 2 })
  draft_id = user.send(Server.listing.add(id, listed))
  _ = user.send(Server.listing.change(id, draft_id, Edit.of(listed, Belonging {
    ..listed,
    years: 1,
  })))

  _ = add_photo(user, id, draft_id)
}

fn rule_every_way(adjuster: TestClient, id: Str, corrected: Belonging) {
  item_id = copy entries_of(adjuster, id)[0].id
  adjuster.send(Server.rulings.accept(id, item_id, first_item(adjuster, id)))
  adjuster.send(Server.rulings.correct(id, item_id, first_item(adjuster, id), corrected, "Older."))
  adjuster.send(Server.rulings.decline(id, item_id, first_item(adjuster, id), "Dry."))
  adjuster.send(Server.rulings.take_back(id, item_id, first_item(adjuster, id)))
}

fn set_up_mistakes(name: Str, user: TestClient) {
  loss = Loss { ..burst_pipe("2027-01-05"), address: "{name} shed" }
  id = user.send(Server.claims.report(loss))
  _ = user.send(Server.claims.correct(id, Edit.of(loss, Loss { ..loss, cause: :fire })))
  item_id = user.send(Server.listing.add(id, thing("{name} rake", :hobbies, 20)))
  user.send(Server.listing.remove(id, item_id, first_item(user, id)))
  user.send(Server.claims.discard(id, Seen.of([])))
}

fn first_item(viewer: TestClient, id: Str) -> Seen<Item> { Seen.of(entries_of(viewer, id)[0].item) }
