import tasks
import test_tabs { css }
import server/scenarios { TestClient, becomes_true, kill, start, wait }
import ../share/belongings { thing }
import ../share/losses { Loss }
import ./account { joined, signed_in }
import ./claim_file { reference }
import ./claims { correct_loss }
import ./listing { send_more }
import ./main { play }
import ./people { adjuster_with, invited }
import ./rulings { accept_all, decline_first, take_back_first }
import ./samples { burst_pipe, claim_with }
import ./signing { accept_and_sign, paid_on, proposal_for, sign_next }
import ./overview

const new_sofa = thing("Sofa", :furniture, 3_000)
const new_chair = thing("Chair", :furniture, 400)

// Returns the id of a claim whose next settlement would pay $2,500.
fn ready_claim(holder: TestClient, adjuster: TestClient, date: Str, address: Str) -> Text {
  id = claim_with(holder, [new_sofa], date: date, address: address)
  accept_all(adjuster, id)
  id
}

fn paid_claim(holder: TestClient, adjuster: TestClient) -> Text {
  id = ready_claim(holder, adjuster, "2026-03-01", "1 Elm St")
  sign_next(adjuster, id)
  id
}

fn is_held_up(adjuster: TestClient, id: Str) -> Bool {
  sign_next(adjuster, id) catch e { return e.message.contains("as separate losses") }
  false
}

fn neighbor_of(viewer: TestClient, id: Str, other_id: Str) -> Neighbor {
  viewer.send(Server.marks.neighbors(id)).first_where(it => it.id == other_id)
    else panic("not near")
}

pub fn mark_apart(who: TestClient, id: Str, other_id: Str) {
  seen = Seen.of(neighbor_of(who, id, other_id).pair)
  who.send(Server.marks.add(id, other_id, seen, "Two apartments"))
}

test "a second report within a week isn't paid, but it can be declined" with scenarios {
  play(() => {
    (ann, jo) = (joined("ann"), adjuster_with("jo", 10_000))
    first = paid_claim(ann, jo)
    second = ready_claim(ann, jo, "2026-03-08", "2 Oak Rd")
    expect is_held_up(jo, second) and paid_on(ann, second) == 0

    send_more(ann, first, [new_chair])
    accept_and_sign(jo, first)
    expect paid_on(ann, first) == 2_900

    decline_first(jo, second)
    sign_next(jo, second)
    expect ann.send(Server.overview.of_claim(second)).payments.map(it => it.amount) == [0]
  })
}

test "a second account at the same address isn't paid until a manager marks the pair"
    with scenarios {
  play(() => {
    (ann, bob, jo) = (joined("ann"), joined("bob"), adjuster_with("jo", 10_000))
    first = paid_claim(ann, jo)
    second = ready_claim(bob, jo, "2026-02-22", "1 ELM ST.")
    expect is_held_up(jo, second) and paid_on(bob, second) == 0
    expect mark_apart(jo, second, first) fails e and e.kind is :forbidden

    (from, to) = each((first, second), (second, first))
    mark_apart(signed_in("admin"), from, to)
    kill()
    start([])
    sign_next(jo, second)
    expect paid_on(bob, second) == 2_500
    for (holder, id) in [(ann, first), (bob, second)] {
      send_more(holder, id, [new_chair])
      accept_and_sign(jo, id)
      expect paid_on(holder, id) == 2_900
    }
  })
}

test "a claim that's eight days away, or next door, needs no mark" with scenarios {
  play(() => {
    (ann, jo) = (joined("ann"), adjuster_with("jo", 10_000))
    _ = paid_claim(ann, jo)
    for id in [
      ready_claim(ann, jo, "2026-03-09", "2 Oak Rd"),
      ready_claim(joined("bob"), jo, "2026-02-22", "11 Elm St"),
    ] {
      sign_next(jo, id)
      expect paid_on(jo, id) == 2_500
    }
  })
}

test "a mark lapses when the day, cause or address changes, even if it's changed back"
    with scenarios {
  play(() => {
    (bob, jo, manager) = (joined("bob"), adjuster_with("jo", 10_000), signed_in("admin"))
    first = paid_claim(joined("ann"), jo)
    second = ready_claim(bob, jo, "2026-02-22", "1 ELM ST.")
    stale = Seen.of(neighbor_of(manager, second, first).pair)
    mark_apart(manager, second, first)

    was = bob.send(Server.overview.of_claim(second)).loss
    take_back_first(jo, second)
    correct_loss(
      bob,
      second,
      each(
        Loss { ..was, date: burst_pipe("2026-02-28").date },
        Loss { ..was, cause: :fire },
        Loss { ..was, address: "1 Elm St" },
      ),
    )
    if each(false, true) { correct_loss(bob, second, was) }
    accept_all(jo, second)
    expect is_held_up(jo, second) and neighbor_of(jo, first, second).mark is none
    expect manager.send(Server.marks.add(second, first, stale, "Two apartments")) fails e
      and e.code == "changed_elsewhere"

    mark_apart(manager, second, first)
    correct_loss(bob, second, Loss {
      ..bob.send(Server.overview.of_claim(second)).loss,
      story: "Upstairs.",
    })

    sign_next(jo, second)
    expect paid_on(bob, second) == 2_500
  })
}

test "a manager can't mark a pair if either claim is their own" with scenarios {
  play(() => {
    ((bob, _), jo) = (invited("bob", :manager), adjuster_with("jo", 10_000))
    first = paid_claim(joined("ann"), jo)
    second = ready_claim(bob, jo, "2026-02-28", "1 ELM ST.")
    seen = Seen.of(neighbor_of(jo, first, second).pair)
    for (from, to) in [(first, second), (second, first)] {
      expect bob.send(Server.marks.add(from, to, seen, "Two apartments")) fails e
        and e.message == "Only a claims manager who holds neither claim can mark them."
    }

    expect is_held_up(jo, second) and not neighbor_of(bob, first, second).may_mark
    expect bob.send(Server.marks.neighbors(second)).is_empty()
  })
}

test "a mark is for just its own pair, which has to be near, and is marked once" with scenarios {
  play(() => {
    (jo, manager) = (adjuster_with("jo", 10_000), signed_in("admin"))
    first = paid_claim(joined("ann"), jo)
    second = ready_claim(joined("bob"), jo, "2026-03-05", "1 Elm St")
    third = ready_claim(joined("cy"), jo, "2026-03-05", "1 Elm St")
    mark_apart(manager, first, second)
    expect mark_apart(manager, second, first) fails e and e.message.contains("already marked")
    sign_next(jo, second)
    mark_apart(manager, third, first)
    expect is_held_up(jo, third)
    mark_apart(manager, third, second)
    sign_next(jo, third)

    for other_id in [ready_claim(joined("di"), jo, "2026-03-09", "1 Elm St"), copy first] {
      marking = Server.marks.add(first, other_id, Seen.of(pair(first, 0, other_id, 0)), "In case")
      expect manager.send(marking) fails e and e.message.contains("aren't near")
    }
  })
}

test "a claim that has paid nothing holds up no other, until it does pay" with scenarios {
  play(() => {
    (ann, bob, jo) = (joined("ann"), joined("bob"), adjuster_with("jo", 10_000))
    first = ready_claim(ann, jo, "2026-03-01", "1 Elm St")
    decline_first(jo, first)
    sign_next(jo, first)
    _ = paid_claim(bob, jo)

    // This chair goes wholly toward the deductible, and the next doesn't.
    send_more(ann, first, [new_chair])
    accept_and_sign(jo, first)
    send_more(ann, first, [new_chair])
    accept_all(jo, first)
    expect is_held_up(jo, first) and paid_on(ann, first) == 0
  })
}

test "of two near claims that are signed at the same moment, exactly one is paid" with scenarios {
  play(() => {
    adjusters = ["jo", "sam"].map(name => adjuster_with(name, 10_000))
    ids = ["ann", "bob"].map(
      name => ready_claim(joined(name), adjusters[0], "2026-03-01", "1 Elm St")
    )
    rivals = ids.map(id => Server.signing.sign(id, Seen.of(proposal_for(adjusters[0], id))))
    simulate(only: [], () => {
      replies = tasks.map_index(2, i => adjusters[i].post_call(rivals[i]))
      expect replies.map(it => it.status()).sorted() == [200, 403]
    })

    expect ids.map(id => paid_on(adjusters[0], id)).sorted() == [0, 2_500]
  })
}

// ## Through the page

test "the adjuster is told why, a manager marks the pair, and neither policyholder sees it"
    with scenarios, test_tabs {
  play(() => {
    (ann, bob, jo) = (joined("ann"), joined("bob"), adjuster_with("jo", 10_000))
    first = paid_claim(ann, jo)
    second = ready_claim(bob, jo, "2026-02-22", "1 ELM ST.")
    marking = "Mark {reference(first)} as a separate loss"
    desk = jo.open_tab("/claims/{second}")
    expect desk.texts(css(".neighbor :is(a, small, .badge)")) == [
      "ann · {reference(first)}",
      "Burst pipe at 1 Elm St",
      "Mar 1, 2026 · $2,500.00 paid",
      "Not marked",
    ]
    expect not desk.is_visible(marking)
    desk.click("Review for signing")
    expect desk.texts(css(".signing .alert")) == [
      "This claim is near {reference(first)}, which has paid. A claims manager has to mark them as separate losses before a payment can be signed.",
    ]
    expect not desk.is_visible("Sign this settlement")

    office = signed_in("admin").open_tab("/claims/{second}")
    office.click(marking)
    office.type("Reason, for staff", " ")
    office.click("Mark them")
    expect office.is_visible("Give a reason, in up to 500 characters.")
    office.type("Reason, for staff", "Two apartments")
    office.click("Mark them")
    expect office.count(css("dialog")) == 0 and not office.is_visible(marking)
    expect becomes_true(30s, () => desk.is_visible("Sign this settlement"))

    for id in [copy first, copy second] {
      tab = jo.open_tab("/claims/{id}")
      expect tab.texts(css(".mark .reason")) == ["Two apartments"]
      expect tab.texts(css(".mark small"))[0].starts_with("Claims manager, Mar 1, 2027")
    }

    for (holder, id, other_id) in [(ann, first, second), (bob, second, first)] {
      for path in ["/", "/claims/{id}?show=messages", "/claims/{id}/settlements/1"] {
        shown = holder.open_tab(path).screen()
        for secret in [reference(other_id), "Two apartments", "Near claims", "eparate"] {
          expect not shown.contains(secret)
        }
      }
    }
  })
}

test "a pair isn't marked if a loss changes while the manager is writing"
    with scenarios, test_tabs {
  play(() => {
    (bob, jo) = (joined("bob"), adjuster_with("jo", 10_000))
    first = paid_claim(joined("ann"), jo)
    loss = Loss { ..burst_pipe("2026-03-02"), address: "1 Elm St", cause: :fire }
    second = bob.send(Server.claims.report(loss))
    office = signed_in("admin").open_tab("/claims/{first}")
    office.click("Mark {reference(second)} as a separate loss")
    office.type("Reason, for staff", "A fire isn't a flood")
    correct_loss(bob, second, Loss { ..loss, cause: :burst_pipe })
    wait(each(0s, 15s))
    office.click("Mark them")
    expect neighbor_of(jo, first, second).mark is none
  })
}

test "a manager's desk has just the ready claims that wait for a mark" with scenarios, test_tabs {
  play(() => {
    (ann, jo, manager) = (joined("ann"), adjuster_with("jo", 10_000), signed_in("admin"))
    first = paid_claim(ann, jo)
    second = ready_claim(ann, jo, "2026-03-08", "2 Oak Rd")
    decline_first(jo, ready_claim(joined("bo"), jo, "2026-03-01", "1 Elm St"))
    take_back_first(jo, ready_claim(joined("cy"), jo, "2026-03-01", "1 Elm St"))
    _ = ready_claim(joined("di"), jo, "2026-03-08", "2 Oak Rd")

    office = manager.open_tab("/")
    expect office.texts(css(".row-link")) == ["ann", "bo", "cy", "di"]
    expect office.texts(css("td .badge"))
      == ["Ready to sign", "Waits for a mark", "Ready to sign", "In review", "Ready to sign"]
    office.click("Needs a mark")
    expect office.texts(css(".with-icon small")) == ["Burst pipe · {reference(second)}"]
    expect not jo.open_tab("/").screen().contains("a mark")

    mark_apart(manager, first, second)
    office.reload()
    expect office.is_visible("There are no claims in this tray.")
  })
}
