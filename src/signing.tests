import tasks
import test_tabs { css }
import server/scenarios { TestClient, becomes_true, kill, start, wait }
import ../share/belongings { Belonging, thing }
import ./account { joined, signed_in }
import ./claims { correct_loss }
import ./listing { entries_of, send_more }
import ./main { play }
import ./people { adjuster_with, set_limit }
import ./rulings { accept_all, decline_first, reprice_first, take_back_first }
import ./samples { burst_pipe, claim_with, sofa, television }
import ./statements { width_of }
import ./overview

pub fn proposal_for(adjuster: TestClient, id: Str) -> Proposal {
  adjuster.send(Server.signing.authority(id))?.proposal else panic("staff are shown it")
}

pub fn sign_next(adjuster: TestClient, id: Str) {
  adjuster.send(Server.signing.sign(id, Seen.of(proposal_for(adjuster, id))))
}

pub fn accept_and_sign(adjuster: TestClient, id: Str) {
  accept_all(adjuster, id)
  sign_next(adjuster, id)
}

pub fn paid_on(viewer: TestClient, id: Str) -> Usd {
  viewer.send(Server.overview.of_claim(id)).paid
}

test "a limit has to cover the running total, to the cent, and not just the new payment"
    with scenarios {
  play(() => {
    (ann, jo) = (joined("ann"), adjuster_with("jo", 1_020))
    id = claim_with(ann, [sofa])
    accept_and_sign(jo, id)
    send_more(ann, id, [thing("Pin", :other, 0.01)])
    expect accept_and_sign(jo, id) fails e
      and e.message == "The running total of $1,020.01 is over your signing limit of $1,020.00."
    sign_next(adjuster_with("sam", 1_020.01), id)
    expect paid_on(ann, id) == 1_020.01
  })
}

test "declining takes the authority to have paid, and a signed cut isn't counted again"
    with scenarios {
  play(() => {
    (ann, jo) = (joined("ann"), adjuster_with("jo", 0))
    id = claim_with(ann, [thing("Table", :furniture, 10_000)])
    accept_all(adjuster_with("sam", 10_000), id)
    decline_first(jo, id)
    expect sign_next(jo, id) fails e and e.kind is :forbidden
    set_limit("jo", 9_499.99)
    expect sign_next(jo, id) fails e
      and e.message
        == "With every item accepted as listed, the running total would be $9,500.00, which is over your signing limit of $9,499.99."
    set_limit("jo", 9_500)
    sign_next(jo, id)
    expect paid_on(ann, id) == 0

    send_more(ann, id, [thing("Chair", :furniture, 700)])
    set_limit("jo", 200)
    accept_and_sign(jo, id)
    expect paid_on(ann, id) == 200
  })
}

test "a correction takes authority for the greater figure, whichever way it goes" with scenarios {
  play(() => {
    (ann, jo) = (joined("ann"), adjuster_with("jo", 2_499.99))
    is_cut = each(true, false)
    id = claim_with(ann, [thing("Sofa", :furniture, if is_cut { 3_000 } else { 1_000 })])
    reprice_first(jo, id, if is_cut { 1_000 } else { 3_000 })
    expect sign_next(jo, id) fails e and e.message.ends_with("your signing limit of $2,499.99.")
    set_limit("jo", 2_500)
    sign_next(jo, id)
    expect paid_on(ann, id) == if is_cut { 500 } else { 2_500 }
  })
}

test "a limit that's lowered or removed counts at once" with scenarios {
  play(() => {
    jo = adjuster_with("jo", 5_000)
    id = claim_with(joined("ann"), [sofa])
    accept_all(jo, id)
    signing = Server.signing.sign(id, Seen.of(proposal_for(jo, id)))
    set_limit("jo", each(none, some(1_000)))
    expect jo.send(signing) fails e and e.message.contains("signing limit")
  })
}

test "a manager can't sign, and nor can an adjuster on their own claim" with scenarios {
  play(() => {
    (jo, sam) = (adjuster_with("jo", 5_000), adjuster_with("sam", 5_000))
    id = claim_with(jo, [sofa])
    accept_all(sam, id)
    signing = Server.signing.sign(id, Seen.of(proposal_for(sam, id)))
    expect jo.send(signing) fails e and e.message == "You can't decide your own claim."
    expect signed_in("admin").send(signing) fails e and e.kind is :forbidden
    expect joined("bo").send(signing) fails e and e.kind is :not_found
    expect jo.send(Server.signing.authority(id)) is none
    expect sam.send(Server.signing.authority(id)) is some(shown) and shown.signers == ["sam"]
  })
}

test "part of a loss can't be signed while the rest waits, but a draft can stay behind"
    with scenarios {
  play(() => {
    (ann, jo) = (joined("ann"), adjuster_with("jo", 5_000))
    id = claim_with(ann, [sofa, television])
    _ = ann.send(Server.listing.add(id, sofa))
    first = copy entries_of(jo, id)[0]
    jo.send(Server.rulings.accept(id, first.id, Seen.of(first.item)))
    expect sign_next(jo, id) fails e and e.message.starts_with("Every item needs a ruling")
    accept_and_sign(jo, id)
    expect paid_on(ann, id) == 4_020
    expect entries_of(ann, id).map(it => it.settlement else 0) == [0, 1, 1]
  })
}

test "a changed ruling stops a signature, even if the payment is the same" with scenarios {
  play(() => {
    (jo, sam) = (adjuster_with("jo", 5_000), adjuster_with("sam", none))
    id = claim_with(joined("ann"), [television])
    accept_all(jo, id)
    (seen, entry) = (proposal_for(jo, id), copy entries_of(sam, id)[0])
    dearer = Belonging { ..television, price: 9_000 }
    sam.send(Server.rulings.correct(id, entry.id, Seen.of(entry.item), dearer, "It's larger."))
    expect proposal_for(jo, id).payment == seen.payment
    expect jo.send(Server.signing.sign(id, Seen.of(seen))) fails e and e.code == "changed_elsewhere"
  })
}

test "a loss that has been given another date or story stops a signature" with scenarios {
  play(() => {
    (ann, jo) = (joined("ann"), adjuster_with("jo", 5_000))
    id = claim_with(ann, [sofa])
    accept_all(jo, id)
    signing = Server.signing.sign(id, Seen.of(proposal_for(jo, id)))
    if each(true, false) {
      correct_loss(ann, id, Loss { ..burst_pipe(), story: "It was above the hall." })
    } else {
      take_back_first(jo, id)
      correct_loss(ann, id, burst_pipe("2027-01-01"))
      accept_all(jo, id)
    }

    expect jo.send(signing) fails e and e.code == "changed_elsewhere"
  })
}

test "a settled item can't be ruled on again, even after a restart" with scenarios {
  play(() => {
    (ann, jo) = (joined("ann"), adjuster_with("jo", 5_000))
    id = claim_with(ann, [sofa])
    accept_and_sign(jo, id)
    kill()
    start([])
    entry = copy entries_of(jo, id)[0]
    expect jo.send(Server.rulings.take_back(id, entry.id, Seen.of(entry.item))) fails e
      and e.message == "That item has been settled or removed."
    expect ann.send(Server.listing.send(id, [entry.id])) fails _
    expect sign_next(jo, id) fails e and e.message.starts_with("There's nothing to sign.")
    expect paid_on(ann, id) == 1_020
  })
}

test "of three adjusters who sign at once, exactly one succeeds" with scenarios {
  play(() => {
    adjusters = ["jo", "sam", "kit"].map(name => adjuster_with(name, 5_000))
    id = claim_with(joined("ann"), [sofa])
    accept_all(adjusters[0], id)
    signing = Server.signing.sign(id, Seen.of(proposal_for(adjusters[0], id)))
    simulate(only: [], () => {
      replies = tasks.map_index(adjusters.size, i => adjusters[i].post_call(signing))
      expect replies.count(reply => reply.status() == 200) == 1
    })

    expect paid_on(adjusters[0], id) == 1_020
  })
}

test "an item that's declined while it's being signed for is either declined or paid"
    with scenarios {
  play(() => {
    adjusters = ["jo", "sam"].map(name => adjuster_with(name, 5_000))
    id = claim_with(joined("ann"), [sofa])
    accept_all(adjusters[0], id)
    entry = copy entries_of(adjusters[1], id)[0]
    rivals = [
      Server.signing.sign(id, Seen.of(proposal_for(adjusters[0], id))),
      Server.rulings.decline(id, entry.id, Seen.of(entry.item), "It dried out."),
    ]
    [is_signed, is_declined] = simulate(only: [], () => {
      tasks.map_index(2, i => adjusters[i].post_call(rivals[i]).status() == 200)
    }) else panic("there were two calls")

    expect is_signed != is_declined
    expect paid_on(adjusters[0], id) == if is_signed { 1_020 } else { 0 }
  })
}

test "a settlement is paid once, even if the server crashes or its disk fails" with scenarios {
  play(() => {
    jo = adjuster_with("jo", 5_000)
    id = claim_with(joined("ann"), [sofa])
    accept_all(jo, id)
    signing = Server.signing.sign(id, Seen.of(proposal_for(jo, id)))
    same_call = jo.with_header("idempotency-key", "first-signature")
    _ = simulate(() => same_call.post_call(signing))
    same_call.send(signing)
    expect paid_on(jo, id) == 1_020 and proposal_for(jo, id).number == 2
  })
}

// ## Through the page

test "a junior adjuster is told who can sign, and that adjuster does" with scenarios, test_tabs {
  play(() => {
    (ann, jo, sam) = (joined("ann"), adjuster_with("jo", 3_500), adjuster_with("sam", 4_020))
    id = claim_with(ann, [sofa])
    accept_and_sign(jo, id)
    send_more(ann, id, [television])
    accept_all(jo, id)

    junior = jo.open_tab("/claims/{id}/settlements/2")
    expect junior.texts(css(".meter strong")) == ["$4,020.00", "$3,500.00"]
    expect width_of(junior, ".meter .payment") == 87.0
      and width_of(junior, ".meter .over-limits") == 12.9
    expect junior.is_visible("This total is within the authority of sam.")
    for tab in [
      junior,
      ann.open_tab(junior.address()),
      signed_in("admin").open_tab(junior.address()),
    ] {
      expect not tab.is_visible("Sign this settlement")
    }

    senior = sam.open_tab(junior.address())
    senior.click("Sign this settlement")
    expect senior.is_visible("Sign for $3,000.00?")
    senior.set_network(each(:ok, :lost_reply(1)))
    senior.click("Sign")
    expect becomes_true(30s, () => senior.is_visible("The settlement is signed."))
    expect becomes_true(30s, () => junior.is_visible("Signed"))
    expect paid_on(ann, id) == 4_020
  })
}

test "staff are shown the total as listed just when it's the greater" with scenarios, test_tabs {
  play(() => {
    (ann, jo, _) = (joined("ann"), adjuster_with("jo", 1_000), adjuster_with("sam", 2_500))
    id = claim_with(ann, [thing("Sofa", :furniture, 3_000)])
    address = "/claims/{id}/settlements/1"
    reprice_first(jo, id, 1_000)
    for who in [copy jo, signed_in("admin")] {
      tab = who.open_tab(address)
      expect tab.texts(css(".as-listed strong")) == ["$500.00", "$2,500.00"]
      expect tab.is_visible("This total is within the authority of sam.")
    }

    expect jo.open_tab(address).texts(css(".meter .spread > span"))
      == ["Total as listed $2,500.00", "Your limit $1,000.00"]
    expect jo.open_tab("/").texts(css(".captioned > *"))
      == ["$500.00", "$2,500.00 as listed", "Over your limit"]
    expect ann.open_tab(address).count(css(".as-listed")) == 0

    reprice_first(jo, id, 3_500)
    tab = jo.open_tab(address)
    expect tab.count(css(".as-listed")) == 0
    expect tab.texts(css(".meter .spread > span"))
      == ["Running total $3,000.00", "Your limit $1,000.00"]
    expect jo.open_tab("/").texts(css(".captioned > *")) == ["$3,000.00", "Over your limit"]
  })
}

test "a settlement that grows while the question is open isn't signed" with scenarios, test_tabs {
  play(() => {
    (ann, jo, sam) = (joined("ann"), adjuster_with("jo", 9_000), adjuster_with("sam", none))
    id = claim_with(ann, [sofa])
    accept_all(jo, id)
    desk = jo.open_tab("/claims/{id}/settlements/1")
    desk.click("Sign this settlement")
    send_more(ann, id, [television])
    wait(each(0s, 15s))
    accept_all(sam, id)
    wait(each(0s, 15s))

    // The question closes by itself if the page hears that an item is waiting.
    if desk.count(css("dialog")) > 0 { desk.click("Sign") }
    wait(15s)
    expect paid_on(ann, id) == 0 and desk.is_visible("Sign this settlement")
  })
}
