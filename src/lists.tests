import calls { Seen }
import test_tabs { css }
import server/scenarios { wait }
import ../share/belongings { Price, thing }
import ./account { joined, signed_in }
import ./listing { send_more }
import ./main { play }
import ./people { adjuster_with, set_limit }
import ./rulings { accept_all, decline_first, reprice_first }
import ./samples { burst_pipe, claim_with, sofa, television }
import ./signing { accept_and_sign, proposal_for, sign_next }

test "the desk puts the longest wait first, and marks what's over a limit"
    with scenarios, test_tabs {
  play(() => {
    (jo, _) = (adjuster_with("jo", 2_500), adjuster_with("sam", 4_020))
    ann = joined("ann")
    reopened = claim_with(ann, [sofa])
    accept_and_sign(jo, reopened)
    accept_all(jo, claim_with(joined("bo"), [television]))
    wait(1m)
    send_more(ann, reopened, [television])
    wait(1m)
    _ = claim_with(joined("cy"), [sofa])

    // Sending more doesn't lose Ann her place, and this one is all over the limit.
    send_more(ann, reopened, [television])
    accept_and_sign(jo, claim_with(joined("di"), [television], date: "2027-01-05"))
    ed = joined("ed")
    _ = ed.send(Server.listing.add(claim_with(ed, []), sofa))

    tab = jo.open_tab("/")
    expect tab.texts(css(".stats dd")) == ["2", "1", "$3,520.00", "$2,500.00"]
    expect tab.texts(css(".row-link")) == ["bo", "ann", "cy"]
    expect tab.texts(css("td .badge")) == ["Ready to sign", "In review", "In review"]
    expect tab.texts(css("td:nth-child(5)")) == ["$0.00", "$1,020.00", "$0.00"]
    expect tab.texts(css(".captioned > *"))
      == ["$2,500.00", "$4,020.00", "Over your limit", "$1,020.00"]
    tab.click("Settled")
    expect tab.texts(css(".row-link")) == ["di"]
    tab.click("All")
    tab.click("Expected total")
    expect tab.texts(css(".row-link")) == ["ed", "cy", "bo", "di", "ann"]
    tab.type("Search", "ANN alder")
    wait(1s)
    expect tab.texts(css(".row-link")) == ["ann"]

    office = signed_in("admin").open_tab("/")
    expect office.texts(css(".stats dd"))[3] == "$4,020.00"
    expect office.count(css(".captioned small")) == 0
  })
}

test "the desk sorts by the day of loss or the status, and has a tray for what isn't sent"
    with scenarios, test_tabs {
  play(() => {
    jo = adjuster_with("jo", 10_000)
    accept_and_sign(jo, claim_with(joined("ann"), [sofa], date: "2026-01-10"))
    accept_all(jo, claim_with(joined("bob"), [sofa], date: "2026-03-10"))
    _ = claim_with(joined("cy"), [sofa], date: "2026-02-10")
    _ = claim_with(joined("di"), [], date: "2026-04-10")

    tab = jo.open_tab("/")
    tab.click("All")
    tab.click("Day of loss")
    expect tab.texts(css(".row-link")) == ["ann", "cy", "bob", "di"]
    tab.click("Status")
    expect tab.texts(css(".row-link")) == ["di", "cy", "bob", "ann"]
    tab.click("Status")
    expect tab.texts(css(".row-link")) == ["ann", "bob", "cy", "di"]
    tab.click(css("[role=tab]", text: "Not sent"))
    expect tab.texts(css(".row-link")) == ["di"]
  })
}

test "a policyholder's list has their own claims, and what's paid on each"
    with scenarios, test_tabs {
  play(() => {
    ann = joined("ann")
    tab = ann.open_tab("/")
    expect tab.is_visible("You have no claims")
    accept_and_sign(adjuster_with("jo", 2_500), claim_with(ann, [sofa]))
    _ = ann.send(Server.listing.add(claim_with(ann, [television], date: "2027-02-28"), sofa))
    _ = claim_with(joined("bo"), [sofa])

    tab.reload()
    expect tab.texts(css(".claim-card p")) == [
      "You have 1 item to send.",
      "$0.00 paid",
      "If you find more, you can still add it.",
      "$1,020.00 paid",
    ]
    expect ann.send(Server.lists.desk(:everything, Query {})) is none
  })
}

test "a manager is warned if only the claim's own policyholder has a high enough limit"
    with scenarios, test_tabs {
  play(() => {
    (jo, sam) = (adjuster_with("jo", 9_000), adjuster_with("sam", 100))
    accept_all(sam, claim_with(jo, [sofa]))
    expect signed_in("admin").open_tab("/").count(css(".captioned .warning")) == 1
  })
}

test "a manager is warned exactly when every adjuster's signature would be refused"
    with scenarios, test_tabs {
  play(() => {
    limits: List<Amount?> = [none, 1_019.99, 1_020]
    (jo, sam) = (adjuster_with("jo", each(limits)), adjuster_with("sam", each(limits)))
    id = claim_with(if each(true, false) { jo } else { joined("ann") }, [sofa])
    accept_all(sam, id)
    is_warned = signed_in("admin").open_tab("/").count(css(".captioned .warning")) == 1
    signing = Server.signing.sign(id, Seen.of(proposal_for(sam, id)))
    expect is_warned == [jo, sam].all(it => it.post_call(signing).status() != 200)
  })
}

type Verdict = accept | cut | raise | decline

test "the desk, the named signers and signing all ask for the greater total, to the cent"
    with scenarios {
  play(() => {
    (ann, jo, manager) = (joined("ann"), adjuster_with("jo", 700), signed_in("admin"))
    id = claim_with(ann, [thing("Chair", :furniture, 1_200)])
    reprice_first(jo, id, 600)
    sign_next(jo, id)

    // $100 has been paid, and $9,400 is left of the limit for furniture.
    (price, verdict): (Price, Verdict) = (each(3_000, 20_000), each(Verdict.all))
    send_more(ann, id, [thing("Sofa", :furniture, price)])
    match verdict {
      :accept => accept_all(jo, id)
      :cut => reprice_first(jo, id, price - 1_000)
      :raise => reprice_first(jo, id, price + 1_000)
      :decline => decline_first(jo, id)
    }

    needed: Amount = if price == 20_000 { 9_500 } else if verdict is :raise { 4_100 } else { 3_100 }
    for limit in [needed - 0.01, needed] {
      set_limit("jo", limit)
      is_enough = limit == needed
      for viewer in [copy jo, copy manager] {
        expect viewer.send(Server.lists.desk(:open, Query {}))?.out_of_reach.is_empty() == is_enough
        expect viewer.send(Server.signing.authority(id))?.signers.has("jo") == is_enough
      }

      signing = Server.signing.sign(id, Seen.of(proposal_for(jo, id)))
      expect jo.post_call(signing).status() == if is_enough { 200 } else { 403 }
    }
  })
}

test "a list of claims doesn't carry their stories" with scenarios {
  play(() => {
    ann = joined("ann")
    _ = claim_with(ann, [sofa])
    for reply in [
      ann.post_call(Server.lists.mine()),
      signed_in("admin").post_call(Server.lists.desk(:open, Query {})),
    ] {
      expect reply.contains(burst_pipe().address) and not reply.contains(burst_pipe().story)
    }
  })
}
