import tasks
import test_tabs { BrowserTab, css }
import server/scenarios { TestClient, checkpoint, wait }
import ../share/belongings { thing }
import ./account { joined, signed_in }
import ./claim_file { reference }
import ./listing { entries_of, first_item, send_more }
import ./lists
import ./main { play }
import ./marks { mark_apart }
import ./people { adjuster_with, invited }
import ./policy { set_deductible }
import ./rulings { accept_all, take_back_first }
import ./samples { burst_pipe, claim_with, sofa }
import ./signing { accept_and_sign, paid_on, proposal_for, sign_next }
import ./overview

const account_is_full = "You have as many claims as one account can hold."

const day_is_taken =
  "You already have a claim for that day. Add anything else that you've found to it."

// These days are too far apart to be near each other. By default, they end before August 2024.
fn distant_day(number: Int, from: Str = "2023-01-01") -> Text {
  "{burst_pipe(from).date.plus_days(10 * number) else panic("that's a date")}"
}

// Goes on past any warning.
pub fn report_anyway(holder: TestClient, loss: Loss) -> Text {
  shown_ids = holder.send(Server.claims.near_day(loss.date)).map(it => copy it.id)
  holder.send(Server.claims.report(loss, shown_ids))
}

pub fn correct_loss(holder: TestClient, id: Str, now: Loss) {
  was = holder.send(Server.overview.of_claim(id)).loss
  _ = holder.send(Server.claims.correct(id, Edit.of(was, now)))
}

test "a policyholder reports a loss, and nobody else's list has it" with scenarios, test_tabs {
  play(() => {
    tab = joined("ann").open_tab("/")
    tab.click("Report a loss")
    tab.type("Cause", "storm")
    tab.type("Day it happened", "2027-02-26")
    tab.type("Address of the home", "14 Alder Row")
    tab.type("What happened", "A tree came through the roof.")
    tab.click("Open the claim")
    tab.visit("/")
    expect tab.texts(css(".claim-card h2")) == ["Storm"]
    expect joined("bo").send(Server.lists.mine()).is_empty()
  })
}

test "a loss can't be in the future" with scenarios {
  play(() => {
    ann = joined("ann")
    expect ann.send(Server.claims.report(burst_pipe(each("2027-03-02", "9999-12-31")))) fails e
      and e.message == "That day hasn't come yet."
    _ = ann.send(Server.claims.report(burst_pipe("2027-03-01")))
  })
}

test "one loss can't be reported twice, though a neighbor may have one that day" with scenarios {
  play(() => {
    ann = joined("ann")
    _ = ann.send(Server.claims.report(burst_pipe()))
    expect ann.send(Server.claims.report(Loss { ..burst_pipe(), cause: :leak })) fails e
      and e.message.starts_with("You already have a claim for that day.")
    _ = joined("bo").send(Server.claims.report(burst_pipe()))
  })
}

test "a loss that's reported from three devices at once gets one claim" with scenarios {
  play(() => {
    ann = joined("ann")
    simulate(only: [], () => {
      replies = tasks.map_index(3, _ => ann.post_call(Server.claims.report(burst_pipe())))
      expect replies.map(it => it.status()).sorted() == [200, 400, 400]
    })

    expect ann.send(Server.lists.mine()).size == 1
  })
}

test "the claims near a day are the user's own, as they were reported, whether or not they've paid"
    with scenarios {
  play(() => {
    (ann, jo) = (invited("ann", each(:policyholder, :manager)).0, adjuster_with("jo", 10_000))
    ids = ["2027-02-17", "2027-02-03", "2027-02-12", "2027-02-02", "2027-02-18"].map(date => {
      claim_with(ann, [sofa], date: date)
    })

    accept_and_sign(jo, ids[1])
    _ = claim_with(joined("bo"), [], date: "2027-02-11")
    found = ann.send(Server.claims.near_day(burst_pipe("2027-02-10").date))
    expect found.map(it => copy it.id) == ids[..3]
    expect found[0].reference == reference(ids[0])
    expect found[0].loss == Heading(burst_pipe("2027-02-17"))
  })
}

test "a policyholder gets 50 claims, even if they race, and a neighbor isn't affected"
    with scenarios {
  play(() => {
    ann = joined("ann")
    ids = List.filled_by(49, i => claim_with(ann, [], date: distant_day(i)))
    replies =
      tasks.map_index(3, i => ann.post_call(Server.claims.report(burst_pipe(distant_day(49 + i)))))
    expect replies.map(it => it.status()).sorted() == [200, 409, 409]
    expect claim_with(ann, []) fails e and e.message == account_is_full
    _ = claim_with(joined("bo"), [sofa])

    send_more(ann, ids[0], [sofa])
    accept_and_sign(adjuster_with("jo", 5_000), ids[0])
    ann.send(Server.claims.discard(ids[1], Seen.of([])))
    _ = claim_with(ann, [])
  })
}

test "a full account's report is refused for its day first, and its claims can be corrected"
    with scenarios {
  play(() => {
    ann = joined("ann")
    ids = List.filled_by(50, i => claim_with(ann, [], date: distant_day(i, from: "2024-01-01")))
    for (date, refusal) in [
      ("2022-01-01", too_early),
      ("2024-01-01", day_is_taken),
      ("2024-01-02", account_is_full),
      ("2026-03-01", account_is_full),
    ] {
      expect ann.send(Server.claims.report(burst_pipe(date))) fails e and e.message == refusal
    }

    correct_loss(ann, ids[0], burst_pipe("2024-01-10"))
    expect ann.send(Server.overview.of_claim(ids[0])).loss == burst_pipe("2024-01-10")
  })
}

test "a policyholder corrects a claim, and discards one made by mistake" with scenarios, test_tabs {
  play(() => {
    ann = joined("ann")
    (kept, mistake) = (claim_with(ann, [sofa]), claim_with(ann, [], date: "2027-02-20"))
    office = signed_in("admin").open_tab("/claims/{kept}")
    expect office.texts(css(".other-claims small")) == ["Feb 20, 2027 · $0.00 paid"]

    tab = ann.open_tab("/claims/{mistake}")
    tab.click("The loss")
    tab.click("Correct the details")
    tab.type("Cause", "fire")
    tab.type("Day it happened", "2027-02-26")
    tab.click("Save")
    expect tab.has_text(css("dialog"), "You already have a claim for that day.")
    tab.type("Day it happened", "2027-02-20")
    tab.click("Save")
    expect tab.is_visible("Fire or smoke at 14 Alder Row")

    tab.click("Discard the claim")
    tab.click("Discard")
    expect tab.texts(css(".claim-card h2")) == ["Burst pipe"]
    expect ann.send(Server.claims.discard(kept, Seen.of([]))) fails e
      and e.message == "This claim has been sent to an adjuster, so it stays on file."
  })
}

test "only the story of a loss can change under a ruling" with scenarios, test_tabs {
  play(() => {
    (ann, jo, was) = (joined("ann"), adjuster_with("jo", 10_000), burst_pipe())
    id = claim_with(ann, [sofa])
    accept_all(jo, id)
    refusal =
      "An adjuster has to take back the rulings before the day, cause or address can change."
    for now in [
      burst_pipe("2027-02-25"),
      Loss { ..was, cause: :fire },
      Loss { ..was, address: "2 Oak Rd" },
      Loss { ..was, address: "14 ALDER ROW" },
      Loss { ..was, cause: :fire, story: "It burned." },
    ] {
      expect ann.send(Server.claims.correct(id, Edit.of(was, now))) fails e and e.message == refusal
    }

    retold = Loss { ..was, story: "It was above the hall." }
    _ = ann.send(Server.claims.correct(id, Edit.of(was, retold)))
    expect jo.send(Server.overview.of_claim(id)).loss == retold
    expect entries_of(jo, id)[0].item.ruling is some(:accepted)

    tab = ann.open_tab("/claims/{id}?show=loss")
    tab.click("Correct the details")
    tab.type("Cause", "fire")
    tab.click("Save")
    expect tab.has_text(css("dialog"), refusal)
    take_back_first(jo, id)
    tab.click("Save")
    expect tab.is_visible("Fire or smoke at 14 Alder Row")
    expect jo.send(Server.history.timeline(id, "")).lines[0].text
      == "corrected the details of the loss. The cause was “Burst pipe”."
  })
}

test "removing all that was sent doesn't let a claim be discarded" with scenarios {
  play(() => {
    ann = joined("ann")
    id = claim_with(ann, [sofa])
    (item_id, seen) = first_item(ann, id)
    ann.send(Server.listing.remove(id, item_id, seen))
    expect not ann.send(Server.claims.details(id)).may_discard
    expect ann.send(Server.claims.discard(id, Seen.of([]))) fails e
      and e.message == "This claim has been sent to an adjuster, so it stays on file."
  })
}

test "a claim that's sent and discarded at once is one or the other" with scenarios {
  play(() => {
    ann = joined("ann")
    id = claim_with(ann, [])
    item_ids: List<Text> = [ann.send(Server.listing.add(id, sofa))]
    rivals = [Server.listing.send(id, item_ids), Server.claims.discard(id, Seen.of(item_ids))]
    [is_sent, is_discarded] = simulate(only: [], () => {
      tasks.map_index(2, i => ann.post_call(rivals[i]).status() == 200)
    }) else panic("there were two calls")

    expect is_sent != is_discarded
    expect ann.send(Server.lists.mine()).is_empty() == is_discarded
  })
}

test "a claim that staff have written on can't be discarded, even from an older screen"
    with scenarios, test_tabs {
  play(() => {
    (ann, jo) = (joined("ann"), adjuster_with("jo", 10_000))
    (own, answered) = (claim_with(ann, []), claim_with(ann, [], date: "2027-01-05"))
    ann.send(Server.history.write(own, "I opened this by mistake."))
    older = ann.open_tab("/claims/{answered}?show=loss")
    older.click("Discard the claim")
    jo.send(Server.history.write(answered, "This isn't covered"))

    refusal = "Our staff have written on this claim, so it stays on file."
    older.click("Discard")
    expect ann.send(Server.lists.mine()).size == 2 and older.screen().contains(refusal)
    expect ann.send(Server.claims.discard(answered, Seen.of([]))) fails e and e.message == refusal
    expect not ann.open_tab("/claims/{answered}?show=loss").is_visible("Discard the claim")

    tab = ann.open_tab("/claims/{own}?show=loss")
    tab.click("Discard the claim")
    tab.click("Discard")
    expect ann.send(Server.lists.mine()).map(it => copy it.id) == [answered]
  })
}

test "a message keeps a claim if its author was staff then, and it isn't their own claim"
    with scenarios {
  play(() => {
    (ann, (jo, jo_id)) = (joined("ann"), invited("jo", each(:adjuster, :manager)))
    (hers, own) = (claim_with(ann, []), claim_with(jo, []))
    for id in [copy hers, copy own] { jo.send(Server.history.write(id, "This isn't covered")) }
    jo.send(Server.claims.discard(own, Seen.of([])))

    signed_in("admin").send(Server.people.set_role(jo_id, :policyholder))
    scenarios.kill()
    scenarios.start([])
    expect ann.send(Server.claims.discard(hers, Seen.of([]))) fails e
      and e.message.starts_with("Our staff have written")
  })
}

test "a claim that's written on and discarded at once is one or the other" with scenarios {
  play(() => {
    people = [adjuster_with("jo", none), joined("ann")]
    id = claim_with(people[1], [])
    rivals = [
      Server.history.write(id, "This isn't covered"),
      Server.claims.discard(id, Seen.of([])),
    ]
    [is_written, is_discarded] = simulate(only: [], () => {
      tasks.map_index(2, i => people[i].post_call(rivals[i]).status() == 200)
    }) else panic("there were two calls")

    expect is_written != is_discarded
    expect people[1].send(Server.lists.mine()).is_empty() == is_discarded
  })
}

test "staff can't correct or discard a claim" with scenarios {
  play(() => {
    id = claim_with(joined("ann"), [])
    edited = Edit.of(burst_pipe(), burst_pipe("2027-01-01"))
    for who in [signed_in("admin"), adjuster_with("jo", none)] {
      expect who.send(Server.claims.correct(id, edited)) fails e and e.kind is :forbidden
      expect who.send(Server.claims.discard(id, Seen.of([]))) fails e and e.kind is :forbidden
    }
  })
}

test "a manager can move a claim to the current terms, until it's signed"
    with scenarios, test_tabs {
  play(() => {
    (ann, jo, manager) = (joined("ann"), adjuster_with("jo", 5_000), signed_in("admin"))
    id = claim_with(ann, [sofa])
    set_deductible(manager, 200)
    moving = Server.claims.apply_current_terms(id, Seen.of(manager.send(Server.policy.current())))
    for who in [copy ann, copy jo] { expect who.send(moving) fails e and e.kind is :forbidden }

    office = manager.open_tab("/claims/{id}?show=terms")
    expect office.texts(css(".next-settlement .total dd")) == ["$1,020.00"]
    office.click("Apply the current terms")
    office.click("Move it")
    expect office.texts(css(".next-settlement .total dd")) == ["$1,320.00"]

    accept_and_sign(jo, id)
    too_late = "A settlement has been signed, so that can't be changed now."
    expect manager.send(moving) fails e and e.message == too_late
    edited = Edit.of(burst_pipe(), burst_pipe("2027-01-01"))
    expect ann.send(Server.claims.correct(id, edited)) fails e and e.message == too_late
  })
}

test "moving a ready claim to the current terms can cut it, with no mail" with scenarios {
  play(() => {
    (ann, jo, manager) = (joined("ann"), adjuster_with("jo", 10_000), signed_in("admin"))
    id = claim_with(ann, [thing("Sofa", :furniture, 3_000)], date: "2026-03-01")
    accept_all(jo, id)
    (shown, since) = (proposal_for(jo, id), checkpoint())
    expect shown.payment == 2_500

    set_deductible(manager, 2_000)
    current = Seen.of(manager.send(Server.policy.current()))
    manager.send(Server.claims.apply_current_terms(id, current))
    wait(1m)
    expect ann.send(Server.overview.of_claim(id)).status is :ready
    expect history_of(ann, id)[0] == "Claims manager moved the claim to the current terms."
    expect since.outgoing_calls("MAIL ann@example.com").is_empty()

    expect jo.send(Server.signing.sign(id, Seen.of(shown))) fails e
      and e.code == "changed_elsewhere"
    sign_next(jo, id)
    expect paid_on(ann, id) == 1_000
  })
}

// ## The warning before one loss is reported twice

const go_on = "This is a separate loss"

fn at_elm(date: Str) -> Loss { Loss { ..burst_pipe(date), address: "1 Elm St" } }

fn ann_and_her_claim() -> (TestClient, Text) {
  ann = joined("ann")
  id = ann.send(Server.claims.report(at_elm("2025-03-10")))
  (ann, id)
}

// Fills in the form in a new tab, and sends it.
fn reporting(holder: TestClient, loss: Loss) -> BrowserTab {
  tab = holder.open_tab("/report")
  tab.type("Cause", loss.cause.name)
  tab.type("Day it happened", "{loss.date}")
  tab.type("Address of the home", loss.address)
  tab.type("What happened", loss.story)
  tab.click("Open the claim")
  tab
}

fn warned_of(tab: BrowserTab) -> List<Text> { tab.texts(css(".same-loss a")) }

fn saved_id(tab: BrowserTab) -> Text {
  tab.address().strip_prefix("/claims/") else panic("the report wasn't saved")
}

fn history_of(viewer: TestClient, id: Str) -> List<Text> {
  viewer.send(Server.history.timeline(id, "")).lines.map(it => "{it.author} {it.text}")
}

fn as_separate_from(references: Str) -> Text {
  "ann reported this as a separate loss, after a warning about {references}."
}

fn claim_count(holder: TestClient) -> Int { holder.send(Server.lists.mine()).size }

test "a report near a claim brings a warning that links to it, and saves nothing"
    with scenarios, test_tabs {
  play(() => {
    (ann, a) = ann_and_her_claim()
    tab = reporting(ann, at_elm("2025-03-12"))
    expect tab.texts(css(".same-loss li div"))
      == ["{reference(a)} · Burst pipe Mar 10, 2025 · 1 Elm St"]
    expect tab.texts(css(".same-loss p")) == [
      "You already have a claim within a week of that day.",
      "Belongings from the same loss should be added to that claim. A separate claim has its own "
        + "deductible, and may have to wait for a manager.",
    ]

    link = tab.attribute(reference(a), "href") else panic("it's a link")
    expect ann.open_tab(link).is_visible("ann · Mar 10, 2025 · {reference(a)}")
    expect claim_count(ann) == 1
    expect signed_in("admin").open_tab("/?tray=everything").texts(css(".row-link")) == ["ann"]
  })
}

test "the warning reaches seven days each way, whatever the cause and the address"
    with scenarios, test_tabs {
  play(() => {
    (ann, a) = ann_and_her_claim()
    elsewhere = Loss { ..burst_pipe("2025-03-12"), cause: :fire, address: "2 Oak Rd" }
    for loss in [at_elm("2025-03-03"), at_elm("2025-03-17"), elsewhere] {
      expect warned_of(reporting(ann, loss)) == [reference(a)]
    }

    id = saved_id(reporting(ann, at_elm(each("2025-03-02", "2025-03-18"))))
    expect history_of(ann, id) == ["ann reported the loss."]
  })
}

test "nobody is warned of another account's claim, even at their address"
    with scenarios, test_tabs {
  play(() => {
    (_, a) = ann_and_her_claim()
    (bob, _) = invited("bob", each(:policyholder, :adjuster))
    loss = Loss { ..burst_pipe("2025-03-12"), address: each("2 Oak Rd", "1 Elm St") }
    his = saved_id(reporting(bob, loss))
    expect history_of(bob, his) == ["bob reported the loss."]

    tab = reporting(bob, at_elm("2025-03-11"))
    expect warned_of(tab) == [reference(his)] and not tab.received_text().contains(a)
  })
}

test "going back from a warning keeps what was typed" with scenarios, test_tabs {
  play(() => {
    (ann, a) = ann_and_her_claim()
    tab = reporting(ann, Loss { ..at_elm("2025-03-12"), cause: :storm, story: "A tree fell." })
    expect tab.attribute(reference(a), "target") == "_blank"
    if each(true, false) { tab.click("Go back") } else { tab.press("escape") }
    expect ["Cause", "Day it happened", "Address of the home", "What happened"].map(
      it => tab.value(it)
    ) == ["storm", "2025-03-12", "1 Elm St", "A tree fell."]

    // Having seen the warning isn't choosing to go on.
    tab.click("Open the claim")
    expect warned_of(tab) == [reference(a)] and claim_count(ann) == 1
    tab.click("Go back")

    tab.type("Day it happened", "2025-03-20")
    tab.click("Open the claim")
    expect history_of(ann, saved_id(tab)) == ["ann reported the loss."]
  })
}

test "going on is noted in the new claim's history alone, and frees no payment"
    with scenarios, test_tabs {
  play(() => {
    ((ann, a), jo) = (ann_and_her_claim(), adjuster_with("jo", 10_000))
    send_more(ann, a, [thing("Sofa", :furniture, 3_000)])
    accept_and_sign(jo, a)
    earlier_history = history_of(ann, a)

    tab = reporting(ann, at_elm("2025-03-12"))
    tab.click(go_on)
    id = saved_id(tab)
    expect history_of(jo, id) == [as_separate_from(reference(a))]
    expect history_of(ann, a) == earlier_history and paid_on(ann, a) == 2_500

    send_more(ann, id, [thing("Chair", :furniture, 1_000)])
    accept_all(jo, id)
    expect sign_next(jo, id) fails e and e.message.contains("as separate losses")
    mark_apart(signed_in("admin"), id, a)
    sign_next(jo, id)
    expect paid_on(ann, id) == 500
  })
}

test "a warning lists claims in the order that they were reported" with scenarios, test_tabs {
  play(() => {
    (ann, a) = ann_and_her_claim()
    b = saved_id(reporting(ann, at_elm("2025-02-28")))
    expect warned_of(reporting(ann, at_elm("2025-03-04"))) == [reference(a), reference(b)]
    expect warned_of(reporting(ann, at_elm("2025-03-08"))) == [reference(a)]
  })
}

test "going on shows the warning afresh if another near claim has been reported"
    with scenarios, test_tabs {
  play(() => {
    (ann, a) = ann_and_her_claim()
    (first, second) = (reporting(ann, at_elm("2025-03-12")), reporting(ann, at_elm("2025-03-14")))
    second.click(go_on)
    c = saved_id(second)
    wait(each(0s, 15s))

    news = "There's now another claim. Please look again."
    expect not first.is_visible(news)
    first.click(go_on)
    expect warned_of(first) == [reference(a), reference(c)] and first.is_visible(news)
    expect claim_count(ann) == 2 and not first.is_focused(go_on)

    first.click(go_on)
    expect history_of(ann, saved_id(first)) == [as_separate_from("{reference(a)}, {reference(c)}")]
    expect claim_count(ann) == 3
  })
}

test "a report for the same day has no way to go on, and a discarded claim brings no warning"
    with scenarios, test_tabs {
  play(() => {
    (ann, a) = ann_and_her_claim()
    tab = reporting(ann, at_elm("2025-03-10"))
    expect tab.texts(css(".field-error")) == [day_is_taken] and not tab.is_visible(go_on)
    expect ann.send(Server.claims.report(at_elm("2025-03-10"), [copy a])) fails e
      and e.message == day_is_taken

    ann.send(Server.claims.discard(a, Seen.of([])))
    id = saved_id(reporting(ann, at_elm("2025-03-12")))
    expect history_of(ann, id) == ["ann reported the loss."]
  })
}

test "a day that's taken while the warning is up is refused on the form" with scenarios, test_tabs {
  play(() => {
    (ann, _) = ann_and_her_claim()
    tab = reporting(ann, at_elm("2025-03-12"))
    _ = report_anyway(ann, at_elm("2025-03-12"))
    tab.click(go_on)
    expect tab.has_text(css(".field-error"), "You already have a claim for that day.")
    expect not tab.is_visible(go_on) and claim_count(ann) == 2
  })
}

test "a report is saved once if the answer is lost, and isn't left on the form"
    with scenarios, test_tabs {
  play(() => {
    (ann, a) = ann_and_her_claim()
    tab = reporting(ann, at_elm("2025-03-12"))
    tab.set_network(:lost_reply(1))
    tab.click(go_on)
    wait(10s)
    expect history_of(ann, saved_id(tab)) == [as_separate_from(reference(a))]
    expect claim_count(ann) == 2

    tab.visit("/report")
    expect tab.value("What happened") == "" and not tab.screen().contains("A pipe burst")
  })
}

test "of three devices that report or go on at once, two are warned of the first" with scenarios {
  play(() => {
    (ann, a) = ann_and_her_claim()
    (month, shown_ids) = each(("06", List<Text>()), ("03", List.filled(1, a)))
    simulate(only: [], () => {
      replies = tasks.map_index(3, i => {
        ann.post_call(Server.claims.report(at_elm("2025-{month}-1{i + 1}"), shown_ids))
      })

      expect replies.filter(it => it.status() != 200).map(it => it.text_at("code"))
        == [near_claim_code, near_claim_code]
    })

    expect claim_count(ann) == 2
  })
}

test "going on names a claim that has been moved since, but not one that's discarded"
    with scenarios, test_tabs {
  play(() => {
    (ann, a) = ann_and_her_claim()
    b = report_anyway(ann, at_elm("2025-03-11"))
    tab = reporting(ann, at_elm("2025-03-12"))
    correct_loss(ann, a, at_elm("2025-01-01"))
    ann.send(Server.claims.discard(b, Seen.of([])))
    tab.click(go_on)
    expect history_of(ann, saved_id(tab)) == [as_separate_from(reference(a))]
  })
}

test "made-up ids don't get past a warning, or into the history" with scenarios {
  play(() => {
    (ann, a) = ann_and_her_claim()
    his = joined("bob").send(Server.claims.report(at_elm("2025-03-11")))
    made_up: List<Text> = [his, "", "éééx", reference(a)]
    expect ann.send(Server.claims.report(at_elm("2025-03-12"), made_up)) fails e
      and e.code == near_claim_code

    id = ann.send(Server.claims.report(at_elm("2025-03-12"), made_up + [copy a, copy a]))
    expect history_of(ann, id) == [as_separate_from(reference(a))]
  })
}

test "someone with 50 claims is refused, and isn't asked to go on" with scenarios, test_tabs {
  play(() => {
    (ann, a) = ann_and_her_claim()
    for number in 0..48 { _ = claim_with(ann, [], date: distant_day(number)) }
    tab = reporting(ann, at_elm("2025-03-12"))
    expect warned_of(tab) == [reference(a)]

    _ = claim_with(ann, [])
    tab.click(go_on)
    for refused in [tab, reporting(ann, at_elm("2025-03-12"))] {
      expect refused.is_visible(account_is_full)
      expect not refused.is_visible(go_on)
    }
  })
}

// ## The range of a day of loss

const too_early = "That's too long ago. The earliest day allowed is 2022-03-02."
const after_report = "That's after this claim was reported. Please report a new loss instead."

test "a report for a day that's too early is refused at its field, with no warning"
    with scenarios, test_tabs {
  play(() => {
    ann = joined("ann")
    for date in ["0024-04-03", "1900-01-01", "2022-03-01"] {
      expect reporting(ann, at_elm(date)).texts(css(".field-error")) == [too_early]
    }

    id = saved_id(reporting(ann, at_elm("2022-03-02")))
    tab = reporting(ann, at_elm("2022-03-01"))
    expect tab.texts(css(".field-error")) == [too_early] and not tab.is_visible(go_on)
    expect ann.send(Server.claims.report(at_elm("2022-03-01"), [id])) fails e
      and e.message == too_early
    expect claim_count(ann) == 1
  })
}

test "a blank claim can't keep old terms for a later loss" with scenarios, test_tabs {
  play(() => {
    (ann, jo) = (joined("ann"), adjuster_with("jo", 10_000))
    id = claim_with(ann, [])
    set_deductible(signed_in("admin"), 2_000)
    wait(120h)

    tab = ann.open_tab("/claims/{id}?show=loss")
    tab.click("Correct the details")
    for (date, refusal) in [
      ("2027-03-02", after_report),
      ("2027-03-05", after_report),
      ("2027-03-07", "That day hasn't come yet."),
      ("2022-03-01", too_early),
    ] {
      tab.type("Day it happened", date)
      tab.click("Save")
      expect tab.texts(css(".field-error")) == [refusal]
    }

    for date in ["2022-03-02", "2027-03-01"] { correct_loss(ann, id, burst_pipe(date)) }
    warned = reporting(ann, Loss { ..burst_pipe("2027-03-05"), cause: :fire })
    warned.click(go_on)
    fire = saved_id(warned)
    send_more(ann, fire, [thing("Sofa", :furniture, 3_000)])
    accept_and_sign(jo, fire)
    expect paid_on(ann, fire) == 1_000
  })
}
