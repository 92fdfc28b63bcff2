import tasks
import test_tabs { css }
import server/scenarios { TestClient }
import ./account { joined, signed_in }
import ./listing { claim_with, entries_of, send_more, sofa }
import ./lists
import ./main { play }
import ./people { adjuster_with, invited }
import ./policy { set_deductible }
import ./rulings { accept_all, take_back_first }
import ./signing { accept_and_sign }
import ./overview

// A scene starts on 2027-03-01.
pub fn burst_pipe(date: Str = "2027-02-26") -> Loss {
  Loss {
    date: time.Date.parse(date) else panic("that's a date"),
    address: "14 Alder Row",
    story: "A pipe burst above the living room.",
  }
}

pub fn correct_loss(holder: TestClient, id: Str, now: Loss) {
  was = holder.send(Server.overview.of_claim(id)).loss
  _ = holder.send(Server.claims.correct(id, Edit.of(was, now)))
}

test "a policyholder reports a loss, and nobody else's list has it" with scenarios, test_tabs {
  play(() => {
    tab = joined("ann").open_tab("/")
    tab.click("Report a loss")
    tab.type("Cause", "storm")
    tab.type("Day it happened", "2027-02-26")
    tab.type("Address of the home", "14 Alder Row")
    tab.type("What happened", "A tree came through the roof.")
    tab.click("Open the claim")
    tab.visit("/")
    expect tab.texts(css(".claim-card h2")) == ["Storm"]
    expect joined("bo").send(Server.lists.mine()).is_empty()
  })
}

test "a loss can't be in the future" with scenarios {
  play(() => {
    ann = joined("ann")
    expect ann.send(Server.claims.report(burst_pipe(each("2027-03-02", "9999-12-31")))) fails e
      and e.message == "That day hasn't come yet."
    _ = ann.send(Server.claims.report(burst_pipe("2027-03-01")))
  })
}

test "one loss can't be reported twice, though a neighbor may have one that day" with scenarios {
  play(() => {
    ann = joined("ann")
    _ = ann.send(Server.claims.report(burst_pipe()))
    expect ann.send(Server.claims.report(Loss { ..burst_pipe(), cause: :leak })) fails e
      and e.message.starts_with("You already have a claim for that day.")
    _ = joined("bo").send(Server.claims.report(burst_pipe()))
  })
}

test "a loss that's reported from three devices at once gets one claim" with scenarios {
  play(() => {
    ann = joined("ann")
    simulate(only: [], () => {
      replies = tasks.map_index(3, _ => ann.post_call(Server.claims.report(burst_pipe())))
      expect replies.map(it => it.status()).sorted() == [200, 400, 400]
    })

    expect ann.send(Server.lists.mine()).size == 1
  })
}

test "the claims near a day are the user's own, as they were reported, whether or not they've paid"
    with scenarios {
  play(() => {
    (ann, jo) = (invited("ann", each(:policyholder, :manager)).0, adjuster_with("jo", 10_000))
    ids = ["2027-02-17", "2027-02-03", "2027-02-12", "2027-02-02", "2027-02-18"].map(date => {
      claim_with(ann, [sofa], date: date)
    })

    accept_and_sign(jo, ids[1])
    _ = claim_with(joined("bo"), [], date: "2027-02-11")
    found = ann.send(Server.claims.near_day(burst_pipe("2027-02-10").date))
    expect found.map(it => copy it.id) == ids[..3]
    expect found[0].reference == claim_file.reference(ids[0])
    expect found[0].loss == Heading(burst_pipe("2027-02-17"))
  })
}

test "a policyholder gets 50 claims, even if they race, and a neighbor isn't affected"
    with scenarios {
  play(() => {
    ann = joined("ann")
    ids = List.filled_by(49, i => claim_with(ann, [], date: "{1970 + i}-01-01"))
    replies =
      tasks.map_index(3, i => ann.post_call(Server.claims.report(burst_pipe("{2020 + i}-01-01"))))
    expect replies.map(it => it.status()).sorted() == [200, 409, 409]
    expect claim_with(ann, []) fails e
      and e.message == "You have as many claims as one account can hold."
    _ = claim_with(joined("bo"), [sofa])

    send_more(ann, ids[0], [sofa])
    accept_and_sign(adjuster_with("jo", 5_000), ids[0])
    ann.send(Server.claims.discard(ids[1], Seen.of([])))
    _ = claim_with(ann, [])
  })
}

test "a policyholder corrects a claim, and discards one made by mistake" with scenarios, test_tabs {
  play(() => {
    ann = joined("ann")
    (kept, mistake) = (claim_with(ann, [sofa]), claim_with(ann, [], date: "2027-02-20"))
    office = signed_in("admin").open_tab("/claims/{kept}")
    expect office.texts(css(".other-claims small")) == ["Feb 20, 2027 · $0.00 paid"]

    tab = ann.open_tab("/claims/{mistake}")
    tab.click("The loss")
    tab.click("Correct the details")
    tab.type("Cause", "fire")
    tab.type("Day it happened", "2027-02-26")
    tab.click("Save")
    expect tab.has_text(css("dialog"), "You already have a claim for that day.")
    tab.type("Day it happened", "2027-02-20")
    tab.click("Save")
    expect tab.is_visible("Fire or smoke at 14 Alder Row")

    tab.click("Discard the claim")
    tab.click("Discard")
    expect tab.texts(css(".claim-card h2")) == ["Burst pipe"]
    expect ann.send(Server.claims.discard(kept, Seen.of([]))) fails e
      and e.message == "This claim has been sent to an adjuster, so it stays on file."
  })
}

test "only the story of a loss can change under a ruling" with scenarios, test_tabs {
  play(() => {
    (ann, jo, was) = (joined("ann"), adjuster_with("jo", 10_000), burst_pipe())
    id = claim_with(ann, [sofa])
    accept_all(jo, id)
    refusal =
      "An adjuster has to take back the rulings before the day, cause or address can change."
    for now in [
      burst_pipe("2027-02-25"),
      Loss { ..was, cause: :fire },
      Loss { ..was, address: "2 Oak Rd" },
      Loss { ..was, address: "14 ALDER ROW" },
      Loss { ..was, cause: :fire, story: "It burned." },
    ] {
      expect ann.send(Server.claims.correct(id, Edit.of(was, now))) fails e and e.message == refusal
    }

    retold = Loss { ..was, story: "It was above the hall." }
    _ = ann.send(Server.claims.correct(id, Edit.of(was, retold)))
    expect jo.send(Server.overview.of_claim(id)).loss == retold
    expect entries_of(jo, id)[0].item.ruling is some(:accepted)

    tab = ann.open_tab("/claims/{id}?show=loss")
    tab.click("Correct the details")
    tab.type("Cause", "fire")
    tab.click("Save")
    expect tab.has_text(css("dialog"), refusal)
    take_back_first(jo, id)
    tab.click("Save")
    expect tab.is_visible("Fire or smoke at 14 Alder Row")
    expect jo.send(Server.history.timeline(id, "")).lines[0].text
      == "corrected the details of the loss. The cause was “Burst pipe”."
  })
}

test "removing all that was sent doesn't let a claim be discarded" with scenarios {
  play(() => {
    ann = joined("ann")
    id = claim_with(ann, [sofa])
    entry = copy entries_of(ann, id)[0]
    ann.send(Server.listing.remove(id, entry.id, Seen.of(entry.item)))
    expect not ann.send(Server.claims.details(id)).may_discard
    expect ann.send(Server.claims.discard(id, Seen.of([]))) fails e
      and e.message == "This claim has been sent to an adjuster, so it stays on file."
  })
}

test "a claim that's sent and discarded at once is one or the other" with scenarios {
  play(() => {
    ann = joined("ann")
    id = claim_with(ann, [])
    item_ids: List<Text> = [ann.send(Server.listing.add(id, sofa))]
    rivals = [Server.listing.send(id, item_ids), Server.claims.discard(id, Seen.of(item_ids))]
    [is_sent, is_discarded] = simulate(only: [], () => {
      tasks.map_index(2, i => ann.post_call(rivals[i]).status() == 200)
    }) else panic("there were two calls")

    expect is_sent != is_discarded
    expect ann.send(Server.lists.mine()).is_empty() == is_discarded
  })
}

test "a claim that staff have written on can't be discarded, even from an older screen"
    with scenarios, test_tabs {
  play(() => {
    (ann, jo) = (joined("ann"), adjuster_with("jo", 10_000))
    (own, answered) = (claim_with(ann, []), claim_with(ann, [], date: "2027-01-05"))
    ann.send(Server.history.write(own, "I opened this by mistake."))
    older = ann.open_tab("/claims/{answered}?show=loss")
    older.click("Discard the claim")
    jo.send(Server.history.write(answered, "This isn't covered"))

    refusal = "Our staff have written on this claim, so it stays on file."
    older.click("Discard")
    expect ann.send(Server.lists.mine()).size == 2 and older.screen().contains(refusal)
    expect ann.send(Server.claims.discard(answered, Seen.of([]))) fails e and e.message == refusal
    expect not ann.open_tab("/claims/{answered}?show=loss").is_visible("Discard the claim")

    tab = ann.open_tab("/claims/{own}?show=loss")
    tab.click("Discard the claim")
    tab.click("Discard")
    expect ann.send(Server.lists.mine()).map(it => copy it.id) == [answered]
  })
}

test "a message keeps a claim if its author was staff then, and it isn't their own claim"
    with scenarios {
  play(() => {
    (ann, (jo, jo_id)) = (joined("ann"), invited("jo", each(:adjuster, :manager)))
    (hers, own) = (claim_with(ann, []), claim_with(jo, []))
    for id in [copy hers, copy own] { jo.send(Server.history.write(id, "This isn't covered")) }
    jo.send(Server.claims.discard(own, Seen.of([])))

    signed_in("admin").send(Server.people.set_role(jo_id, :policyholder))
    scenarios.kill()
    scenarios.start([])
    expect ann.send(Server.claims.discard(hers, Seen.of([]))) fails e
      and e.message.starts_with("Our staff have written")
  })
}

test "a claim that's written on and discarded at once is one or the other" with scenarios {
  play(() => {
    people = [adjuster_with("jo", none), joined("ann")]
    id = claim_with(people[1], [])
    rivals = [
      Server.history.write(id, "This isn't covered"),
      Server.claims.discard(id, Seen.of([])),
    ]
    [is_written, is_discarded] = simulate(only: [], () => {
      tasks.map_index(2, i => people[i].post_call(rivals[i]).status() == 200)
    }) else panic("there were two calls")

    expect is_written != is_discarded
    expect people[1].send(Server.lists.mine()).is_empty() == is_discarded
  })
}

test "staff can't correct or discard a claim" with scenarios {
  play(() => {
    id = claim_with(joined("ann"), [])
    edited = Edit.of(burst_pipe(), burst_pipe("2027-01-01"))
    for who in [signed_in("admin"), adjuster_with("jo", none)] {
      expect who.send(Server.claims.correct(id, edited)) fails e and e.kind is :forbidden
      expect who.send(Server.claims.discard(id, Seen.of([]))) fails e and e.kind is :forbidden
    }
  })
}

test "a manager can move a claim to the current terms, until it's signed"
    with scenarios, test_tabs {
  play(() => {
    (ann, jo, manager) = (joined("ann"), adjuster_with("jo", 5_000), signed_in("admin"))
    id = claim_with(ann, [sofa])
    set_deductible(manager, 200)
    moving = Server.claims.apply_current_terms(id, Seen.of(manager.send(Server.policy.current())))
    for who in [copy ann, copy jo] { expect who.send(moving) fails e and e.kind is :forbidden }

    office = manager.open_tab("/claims/{id}?show=terms")
    expect office.texts(css(".next-settlement .total dd")) == ["$1,020.00"]
    office.click("Apply the current terms")
    office.click("Move it")
    expect office.texts(css(".next-settlement .total dd")) == ["$1,320.00"]

    accept_and_sign(jo, id)
    too_late = "A settlement has been signed, so that can't be changed now."
    expect manager.send(moving) fails e and e.message == too_late
    edited = Edit.of(burst_pipe(), burst_pipe("2027-01-01"))
    expect ann.send(Server.claims.correct(id, edited)) fails e and e.message == too_late
  })
}
