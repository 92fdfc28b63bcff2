import calls { Seen }
import tasks
import test_tabs { css }
import extra/data_table { Query }
import server/scenarios { anonymous, wait }
import ../share/belongings { Belonging, thing }
import ../share/items { Tally }
import ../share/money { Usd }
import ../share/terms { Terms, starting_terms }
import ./account { joined, signed_in }
import ./claims
import ./listing { entries_of, send_more }
import ./main { play }
import ./marks { mark_apart }
import ./overview { Entry }
import ./people { set_limit }
import ./photos { add_photo }
import ./rulings { accept_all, decline_first }
import ./samples {
  bought, burst_pipe, claim_with, old_sofa, old_table, sent_case, settled_case, six_chairs,
}
import ./signing { accept_and_sign, paid_on, proposal_for, sign_next }
import ./history
import ./lists
import ./policy
import ./statements

test "wear is paid back on what's replaced, less any shortfall, and only once" with scenarios {
  play(() => {
    case = sent_case([old_sofa, old_table])
    expect entries_of(case.ann, case.id).map(it => it.value) == [1_040, 480]
    expect case.settle() == 1_020
    first = case.ann.send(Server.statements.numbered(case.id, 1))

    case.send_receipt(bought(1, 2_300))
    case.send_receipt(bought(1, 1_500), item: 1)
    expect case.settle() == 1_980 and case.receipt_values(2) == [960, 1_020]
    for item in 0..2 {
      expect case.refusal(bought(1, 900), item: item) == "That item has been replaced in full."
    }

    expect case.ann.send(Server.statements.numbered(case.id, 1)) == first
  })
}

test "a set is replaced a few at a time, and its receipts finish the deductible" with scenarios {
  play(() => {
    case = sent_case([six_chairs])
    expect case.newest().value == 264 and case.settle() == 0
    case.send_receipt(bought(2, 500))
    expect case.settle() == 116 and case.receipt_values(2) == [352]
    expect case.refusal(bought(5, 1_100)) == "That's more than the 4 left to replace."
    case.send_receipt(bought(1, 30))
    expect case.settle() == 0 and case.receipt_values(3) == [0]
    expect case.refusal(bought(4, 880)) == "That's more than the 3 left to replace."
    case.send_receipt(bought(3, 600))
    expect case.settle() == 468 and paid_on(case.ann, case.id) == 584
  })
}

test "each receipt is held to what was spent on it, so two can pay more than one" with scenarios {
  play(() => {
    chairs = Belonging { ..thing("Chair", :furniture, 1_000, years: 10), quantity: 2 }
    case = sent_case([chairs, thing("Desk", :furniture, 500)], date: "2026-03-01")
    expect case.settle() == 400
    if each(true, false) {
      case.send_receipt(bought(1, 1_000, "2026-04-01"))
      expect case.settle() == 800
      case.send_receipt(bought(1, 50, "2026-04-01"))
      expect case.settle() == 0
    } else {
      case.send_receipt(bought(2, 1_050, "2026-04-01"))
      expect case.settle() == 650
    }
  })
}

test "a receipt for a down payment uses up the item" with scenarios {
  play(() => {
    case = sent_case([thing("Sofa", :furniture, 3_000, years: 10)], date: "2026-03-01")
    expect case.settle() == 100 and case.still_to_claim() == 2_400
    case.send_receipt(bought(1, 300, "2026-04-01"))
    expect case.settle() == 0 and case.still_to_claim() == 0
    expect case.refusal(bought(1, 2_700, "2026-04-01")) == "That item has been replaced in full."
  })
}

test "a receipt gets only what's left of its category's limit, and uses that up" with scenarios {
  play(() => {
    case = sent_case([thing("Television", :electronics, 4_000, years: 2)])
    expect case.settle() == 2_300
    case.send_receipt(bought(1, 4_000))
    expect case.settle() == 200 and case.receipt_values(2) == [1_200]
    send_more(case.ann, case.id, [thing("Radio", :electronics, 300)])
    expect case.settle() == 0
  })
}

test "a receipt goes by the figures and category that were settled, to the cent" with scenarios {
  play(() => {
    case = sent_case([Belonging { ..thing("Bowl", :other, 50), quantity: 4 }, old_sofa])
    bowls = Belonging { ..thing("Bowl", :kitchenware, 33.35, years: 1), quantity: 3, months: 1 }
    seen = Seen.of(case.newest().item)
    case.jo.send(
      Server.rulings.correct(case.id, case.item_ids[0], seen, bowls, "There were three.")
    )
    expect case.settle() == 631.93
    expect case.refusal(bought(4, 200)) == "That's more than the 3 left to replace."
    payments = List.filled_by(3, _ => {
      case.send_receipt(bought(1, 50))
      case.settle()
    })

    expect payments == [2.70, 2.71, 2.71]
    limits = case.ann.send(Server.overview.of_claim(case.id)).limits
    expect limits.map(it => (it.category, it.settled))
      == [(:furniture, 1_040), (:kitchenware, 100.05)]
  })
}

test "a purchase is taken from the day of loss to the last day, though its receipt comes later"
    with scenarios {
  play(() => {
    case = settled_case([old_sofa])
    expect case.refusal(bought(1, 2_000, "2025-02-28")) == "That's before the loss."
    expect case.refusal(bought(1, 2_000, "2026-03-02")) == "The last day to buy is 2026-03-01."
    purchase = bought(1, 2_000, each("2025-03-01", "2026-03-01"))
    receipt_id = case.add_receipt(purchase)

    for changed in [bought(1, 9, "2025-02-28"), bought(1, 9, "2026-03-02"), bought(2, 9)] {
      changing = Server.replacing.change(case.id, receipt_id, Edit.of(purchase, changed))
      expect case.ann.send(changing) fails e and e.kind is :invalid
    }

    _ = case.ann.send(Server.replacing.change(case.id, receipt_id, Edit.of(purchase, bought(1, 9))))
    expect case.newest().item.listed.as_receipt()?.purchase == bought(1, 9)
  })
}

test "a purchase can't be in the future" with scenarios {
  play(() => {
    case = settled_case([old_sofa], date: "2027-02-26")
    expect case.refusal(bought(1, 2_000, "2027-03-02")) == "That day hasn't come yet."
    _ = case.add_receipt(bought(1, 2_000, "2027-03-01"))
  })
}

test "a new day begins at 10:00 UTC, for a purchase and for both ends of a loss's range"
    with scenarios {
  play(() => {
    (case, not_yet) = (settled_case([old_sofa], date: "2027-02-01"), "That day hasn't come yet.")
    expect case.refusal(bought(1, 2_000, "2027-03-02")) == not_yet
    expect case.ann.send(Server.claims.report(burst_pipe("2027-03-02"))) fails e
      and e.message == not_yet

    wait(61m)
    expect case.refusal(bought(1, 2_000, "2027-03-03")) == not_yet
    expect case.ann.send(Server.claims.report(burst_pipe("2027-03-03"))) fails e
      and e.message == not_yet
    _ = case.add_receipt(bought(1, 2_000, "2027-03-02"))
    _ = case.ann.send(Server.claims.report(burst_pipe("2027-03-02")))

    expect case.ann.send(Server.claims.report(burst_pipe("2022-03-02"))) fails e
      and e.message == "That's too long ago. The earliest day allowed is 2022-03-03."
    _ = case.ann.send(Server.claims.report(burst_pipe("2022-03-03")))
  })
}

test "a receipt for none, or for no money, is refused" with scenarios {
  play(() => {
    case = settled_case([old_sofa])
    statuses = [(0, "2000"), (1, "0"), (1, "-1"), (1, "0.01")].map(((quantity, spent)) => {
      purchase = `{"quantity":` + "{quantity},\"spent\":{spent}" + `,"day":"2025-04-01"}`
      body = "\{\"id\":\"{case.id}\",\"item_id\":\"{case.item_ids[0]}\",\"purchase\":{purchase}}"
      case.ann.post("/_calls/replacing/add", body).status()
    })

    expect statuses == [400, 400, 400, 200]
  })
}

test "a receipt has to be for a settled belonging on that claim, which wasn't declined"
    with scenarios {
  play(() => {
    case = sent_case([old_table, old_sofa])
    decline_first(case.jo, case.id)
    _ = case.settle()
    case.send_receipt(bought(1, 2_000), item: 1)
    _ = case.settle()
    send_more(case.ann, case.id, [six_chairs])
    accept_all(case.jo, case.id)
    other = case.ann.send(Server.claims.report(burst_pipe()))

    [unsettled, receipt, declined, settled] =
      entries_of(case.ann, case.id).map(it => copy it.id) else panic("there are four")
    for (id, item_id) in [
      (case.id, unsettled),
      (case.id, receipt),
      (case.id, declined),
      (other, settled),
    ] {
      expect case.ann.send(Server.replacing.add(id, item_id, bought(1, 200))) fails e
        and e.message == "A receipt has to be for a settled item that wasn't declined."
    }
  })
}

test "a claim whose period is 0 takes no receipt, even once the current terms do" with scenarios {
  play(() => {
    (manager, strict) = (signed_in("admin"), Terms { ..starting_terms, replacement_days: 0 })
    _ = manager.send(Server.policy.change(Edit.of(starting_terms, strict)))
    case = settled_case([old_sofa])
    _ = manager.send(Server.policy.change(Edit.of(strict, starting_terms)))
    expect case.refusal(bought(1, 2_000, "2025-03-01"))
      == "Wear isn't paid back under this claim's terms."
  })
}

test "only the policyholder adds or changes a receipt" with scenarios {
  play(() => {
    (case, purchase) = (settled_case([old_sofa, old_table]), bought(1, 2_000))
    changing =
      Server.replacing.change(case.id, case.add_receipt(purchase), Edit.of(purchase, bought(1, 9)))
    adding = Server.replacing.add(case.id, case.item_ids[1], purchase)
    others = [copy case.jo, signed_in("admin"), joined("bob"), anonymous()]
    expect others.map(it => it.post_call(adding).status()) == [403, 403, 404, 401]
    expect others.map(it => it.post_call(changing).status()) == [403, 403, 404, 401]
  })
}

test "of two receipts for one item at the same moment, exactly one is saved" with scenarios {
  play(() => {
    case = settled_case([each(old_sofa, six_chairs)])
    adding = Server.replacing.add(case.id, case.item_ids[0], bought(1, 2_000))
    simulate(only: [], () => {
      replies = tasks.map_index(2, _ => case.ann.post_call(adding))
      expect replies.map(it => it.status()).sorted() == [200, 400]
    })

    expect entries_of(case.ann, case.id).size == 2
  })
}

test "a receipt and a belonging can't be changed into each other" with scenarios {
  play(() => {
    (case, purchase) = (settled_case([old_sofa]), bought(1, 2_000))
    (receipt_id, table_id) =
      (case.add_receipt(purchase), case.ann.send(Server.listing.add(case.id, old_table)))
    expect case.ann.send(
      Server.listing.change(case.id, receipt_id, Edit.of(old_sofa, old_table))
    ) fails e and e.message == "That's a receipt, and not a belonging."
    expect case.ann.send(
      Server.replacing.change(case.id, table_id, Edit.of(purchase, purchase))
    ) fails e and e.message == "That isn't a receipt."
  })
}

test "a ruling keeps a receipt and its photo as they are, and a stranger sees neither"
    with scenarios {
  play(() => {
    (case, purchase) = (settled_case([old_sofa]), bought(1, 2_000))
    case.send_receipt(purchase)
    address = add_photo(case.ann, case.id, case.newest().id)
    accept_all(case.jo, case.id)
    Entry { id: receipt_id, item, photo_ids, .. } = case.newest()
    changing = Server.replacing.change(case.id, receipt_id, Edit.of(purchase, bought(1, 9)))
    expect case.ann.send(changing) fails e and e.message.starts_with("An adjuster has ruled")
    for call in [
      Server.listing.remove(case.id, receipt_id, Seen.of(item)),
      Server.photos.remove(case.id, receipt_id, photo_ids[0]),
    ] {
      expect case.ann.send(call) fails e and e.message.starts_with("An adjuster has ruled")
    }

    bob = joined("bob")
    expect [copy case.ann, copy case.jo, copy bob].map(it => it.get(address).status())
      == [200, 200, 404]
    expect entries_of(bob, case.id) fails e and e.kind is :not_found
  })
}

test "a receipt isn't paid beside a near claim that has paid, until the pair is marked"
    with scenarios {
  play(() => {
    (case, bob) = (settled_case([six_chairs]), joined("bob"))
    his = claim_with(
      bob,
      [thing("Sofa", :furniture, 3_000)],
      date: "2025-03-01",
      address: "1 Elm St",
    )
    accept_and_sign(case.jo, his)
    expect paid_on(bob, his) == 2_500

    case.send_receipt(bought(2, 500))
    expect case.settle() fails calls.CallError(e) and e.message.contains("as separate losses")
    mark_apart(signed_in("admin"), case.id, his)
    expect case.settle() == 116
  })
}

// ## Rulings

type Verdict = accept | correct | decline

test "any ruling on a receipt takes the authority to have paid it as it was sent" with scenarios {
  play(() => {
    case = sent_case([old_sofa])
    expect case.settle() == 540
    case.send_receipt(bought(1, 2_000))
    (verdict, payment): (Verdict, Usd) = each((:accept, 960), (:correct, 160), (:decline, 0))
    match verdict {
      :accept => accept_all(case.jo, case.id)
      :correct => case.correct_receipt(bought(1, 1_200))
      :decline => decline_first(case.jo, case.id)
    }

    set_limit("jo", 1_499.99)
    expect sign_next(case.jo, case.id) fails e
      and e.message.ends_with("over your signing limit of $1,499.99.")
    desk = case.jo.send(Server.lists.desk(:open, Query {})) else panic("staff have one")
    expect desk.page.rows.map(it => (it.status, it.expected, it.as_listed))
      == [(:ready, 540 + payment, 1_500)]
    expect desk.out_of_reach == [case.id]
    set_limit("jo", 1_500)
    expect case.settle() == payment
  })
}

test "a declined receipt replaces none, and the next is settled along with an item" with scenarios {
  play(() => {
    case = settled_case([old_sofa])
    case.send_receipt(bought(1, 2_000))
    decline_first(case.jo, case.id)
    expect case.refusal(bought(1, 2_000))
      == "That item already has a receipt that hasn't been settled."
    expect case.settle() == 0

    case.send_receipt(bought(1, 2_000))
    send_more(case.ann, case.id, [thing("Chair", :furniture, 400)])
    set_limit("jo", 1_900)
    for entry in entries_of(case.jo, case.id)[..2].reversed() {
      expect sign_next(case.jo, case.id) fails e
        and e.message.starts_with("Every item needs a ruling")
      case.jo.send(Server.rulings.accept(case.id, entry.id, Seen.of(entry.item)))
    }

    expect case.settle() == 1_360
  })
}

test "an adjuster corrects a receipt's number or sum, within the same bounds, and nothing else"
    with scenarios {
  play(() => {
    case = settled_case([six_chairs])
    case.send_receipt(bought(2, 440))
    _ = case.settle()
    case.send_receipt(bought(1, 880))
    expect case.correct_receipt(bought(5, 880)) fails e
      and e.message == "That's more than the 4 left to replace."
    expect case.correct_receipt(bought(1, 880)) fails e
      and e.message.starts_with("Nothing has been corrected.")
    only_figures = "Only a receipt's number and sum can be corrected."
    expect case.correct_receipt(bought(1, 880, "2025-04-02")) fails e and e.message == only_figures
    Entry { id: receipt_id, item, .. } = case.newest()
    expect case.jo.send(
      Server.rulings.correct(case.id, receipt_id, Seen.of(item), old_sofa, "No.")
    ) fails e and e.message == only_figures

    case.correct_receipt(bought(4, 880))
    expect case.settle() == 704
    expect case.refusal(bought(1, 220)) == "That item has been replaced in full."
  })
}

test "a receipt that has changed stops a ruling or a signature from an older screen"
    with scenarios {
  play(() => {
    case = settled_case([old_sofa])
    case.send_receipt(bought(1, 1_200))
    Entry { id: receipt_id, item, .. } = case.newest()
    edited = Edit.of(bought(1, 1_200), bought(1, 2_000))
    _ = case.ann.send(Server.replacing.change(case.id, receipt_id, edited))
    for call in [
      Server.rulings.accept(case.id, receipt_id, Seen.of(item)),
      Server.rulings.correct_receipt(case.id, receipt_id, Seen.of(item), bought(1, 9), "Less."),
    ] {
      expect case.jo.send(call) fails e and e.code == "changed_elsewhere"
    }

    accept_all(case.jo, case.id)
    signing = Server.signing.sign(case.id, Seen.of(proposal_for(case.jo, case.id)))
    case.correct_receipt(bought(1, 2_100))
    expect case.jo.send(signing) fails e and e.code == "changed_elsewhere"
  })
}

test "the history follows a receipt once it's sent, and a draft stays behind" with scenarios {
  play(() => {
    case = settled_case([old_sofa, old_table])
    receipt_id = case.add_receipt(bought(1, 900))
    table_id = case.ann.send(Server.listing.add(case.id, old_table))
    _ = case.add_receipt(bought(1, 2_400), item: 1)
    expect case.ann.send(Server.lists.mine())[0].drafts == Tally { belongings: 1, receipts: 2 }
    changing =
      Server.replacing.change(case.id, receipt_id, Edit.of(bought(1, 900), bought(1, 1_200)))
    _ = case.ann.send(changing)
    case.ann.send(Server.listing.send(case.id, [copy receipt_id, table_id]))
    changing_again =
      Server.replacing.change(case.id, receipt_id, Edit.of(bought(1, 1_200), bought(1, 2_000)))
    _ = case.ann.send(changing_again)
    _ = add_photo(case.ann, case.id, receipt_id)
    case.ann.send(Server.listing.remove(case.id, receipt_id, Seen.of(case.newest().item)))
    case.send_receipt(bought(1, 2_000))
    expect case.settle() == 480 + 960

    was = "the receipt for “Sofa”, which was for 1 bought on 2025-04-01"
    expect case.ann.send(Server.history.timeline(case.id, "")).lines[1..8].map(it => copy it.text)
      == [
        "accepted 1 item and 1 receipt as listed.",
        "sent 1 receipt to be ruled on.",
        "removed {was} for $2,000.00, and worth $960.00.",
        "added a photo of the receipt for “Sofa”.",
        "changed {was} for $1,200.00, and worth $160.00.",
        "sent 1 item and 1 receipt to be ruled on.",
        "signed settlement 1, for $1,020.00.",
      ]
  })
}

// ## Through the page

test "a policyholder adds, changes, removes and sends receipts" with scenarios, test_tabs {
  play(() => {
    case = settled_case([six_chairs, old_sofa])
    _ = case.add_receipt(bought(1, 2_000), item: 1)
    tab = case.ann.open_tab("/claims/{case.id}")
    expect not tab.is_visible("Add a receipt for Sofa")
    tab.click("Remove Receipt for Sofa")
    tab.click("Remove")
    expect tab.is_visible("Add a receipt for Sofa")

    tab.click("Add a receipt for Chair")
    tab.type("Number replaced", "7")
    tab.type("Spent in all, in dollars", "0")
    tab.type("Day of purchase", "2026-03-02")
    tab.click("Add the receipt")
    expect tab.is_visible("Enter a sum over $0.")
    tab.type("Spent in all, in dollars", "400")
    expect tab.texts(css(".working")) == ["That's more than the 6 left to replace."]
    tab.type("Number replaced", "2")
    tab.click("Add the receipt")
    expect tab.has_text(css("dialog"), "The last day to buy is 2026-03-01.")
    tab.type("Day of purchase", "2025-04-01")
    expect tab.texts(css(".working")) == [
      "2 bought on Apr 1, 2025 for $400.00. The wear of $352.00, less the $40.00 by which that falls short of $440.00, makes it worth $312.00 before the limits and the deductible.",
    ]
    tab.click("Add the receipt")
    expect tab.count(css("dialog")) == 0

    tab.click("Change Receipt for Chair")
    tab.type("Spent in all, in dollars", "500")
    tab.click("Save")
    expect case.ann.open_tab("/").is_visible("You have 1 receipt to send.")
    tab.click("Send 1 receipt to an adjuster")
    expect tab.texts(css(".items td"))[1..4] == ["$500.00", "$352.00", "Waiting"]
    expect tab.is_visible(
      "Furniture · 2 bought on Apr 1, 2025 for $500.00 · Settled at $220.00 each"
    )
    expect tab.texts(css(".next-settlement dd")) == ["$352.00", "$0.00", "$0.00", "$352.00"]
  })
}

test "an adjuster rules on a receipt with the settled item beside it" with scenarios, test_tabs {
  play(() => {
    case = sent_case([six_chairs, old_sofa])
    photo = add_photo(case.ann, case.id, case.item_ids[0])
    _ = case.settle()
    case.send_receipt(bought(2, 440))
    _ = case.settle()
    case.send_receipt(bought(4, 880))
    case.send_receipt(bought(1, 2_000), item: 1)

    desk = case.jo.open_tab("/claims/{case.id}")
    expect not desk.is_visible("Add a receipt for Chair")
    desk.click("Accept all that are waiting")
    expect desk.is_visible("Accept 2 receipts as they're listed?")
    expect desk.is_visible("In all, they're worth $1,664.00.")
    desk.click("Accept them")

    desk.click("Rule on Receipt for Chair")
    expect desk.texts(css(".settled-item > *")) == [
      "The settled item: Chair × 6",
      "$1,320.00 to replace, less $1,056.00 for wear (14 years old, at 8% a year, held at the ceiling of 80%), leaves $264.00.",
      "2 of 6 replaced, with $704.00 of wear on the rest.",
    ]
    expect desk.attribute(css(".thumbnail img"), "src") == photo
    desk.click("Correct")
    desk.type("Number replaced", "3")
    desk.type("Spent in all, in dollars", "600")
    desk.type("Reason, for the policyholder", "One is a stool.")
    desk.click("Accept as corrected")

    desk.click("Rule on Receipt for Sofa")
    desk.click("Decline")
    desk.type("Reason, for the policyholder", "It's a quote.")
    desk.click("Decline this receipt")

    home = case.ann.open_tab("/claims/{case.id}")
    expect home.texts(css(".items .badge"))[..3] == ["Corrected", "Declined", "Settled"]
    expect home.texts(css(".items td > strong"))[..3] == ["$468.00", "$0.00", "$352.00"]
    home.click(css(".items tr:first-child .item-title"))
    expect home.texts(css(".working strong")) == ["$704.00", "$468.00", "$264.00"]
  })
}

test "the largest sum that can be sent doesn't stop an adjuster's ruling"
    with scenarios, test_tabs {
  play(() => {
    case = settled_case([old_sofa])
    case.send_receipt(bought(1, Usd.units(Int.max_value())))
    desk = case.jo.open_tab("/claims/{case.id}")
    desk.click("Accept Receipt for Sofa")
    desk.click("Review for signing")
    desk.click("Sign this settlement")
    desk.click("Sign")
    expect paid_on(case.ann, case.id) == 1_500
  })
}
