import test_tabs { css }
import server/scenarios { TestClient, kill, start }
import ../share/belongings { thing }
import ../share/money { Amount }
import ../share/terms { starting_terms }
import ./account { joined, signed_in }
import ./main { play }
import ./overview
import ./people { adjuster_with, id_of, invited }
import ./rulings { accept_all }
import ./samples { claim_with }

pub fn set_deductible(manager: TestClient, deductible: Amount) {
  seen = manager.send(Server.policy.current())
  _ = manager.send(Server.policy.change(Edit.of(seen, Terms { ..seen, deductible })))
}

test "a manager changes the terms, and a policyholder reads them" with scenarios, test_tabs {
  play(() => {
    office = signed_in("admin").open_tab("/terms")
    office.type("Deductible", "750")
    office.type("Yearly wear for Electronics", "120")
    office.type("Limit for Electronics", "4200.50")
    office.click("Save the terms")
    expect office.is_visible("Enter a rate from 0 to 100.")
    office.type("Yearly wear for Electronics", "12.5")
    office.click("Save the terms")

    tab = joined("ann").open_tab("/terms")
    expect tab.is_visible("$750.00") and not tab.is_visible("Save the terms")
    expect tab.texts(css("tbody td"))[..8]
      == ["Furniture", "8%", "80%", "$10,000.00", "Electronics", "12.5%", "80%", "$4,200.50"]
    expect tab.is_visible("365 days")
  })
}

test "a manager sets a ceiling and the period, within bounds, and the record shows both"
    with scenarios, test_tabs {
  play(() => {
    ann = joined("ann")
    earlier = claim_with(ann, [])
    office = signed_in("admin").open_tab("/terms")
    office.type("Wear ceiling for Furniture", "100.1")
    office.type("Replacement period", "731")
    office.click("Save the terms")
    expect office.is_visible("Enter a ceiling from 0 to 100.")
    expect office.is_visible("Enter from 0 to 730 days.")
    office.type("Wear ceiling for Furniture", "50")
    office.type("Replacement period", "180")
    office.click("Save the terms")

    office.click("Record")
    expect office.texts(css("tbody tr:first-child .change")) == [
      "Replacement period: from 365 days to 180 days",
      "Wear ceiling for Furniture: from 80% to 50%",
    ]
    tab = ann.open_tab("/terms")
    expect tab.is_visible("180 days") and tab.texts(css("tbody td"))[2] == "50%"
    expect ann.send(Server.overview.of_claim(earlier)).terms == starting_terms
  })
}

test "a manager who favors their own claim leaves a record that another can read"
    with scenarios, test_tabs {
  play(() => {
    (jo, (mo, _)) = (adjuster_with("jo", 2_500), invited("mo", :manager))
    set_deductible(mo, 0)
    _ = claim_with(mo, [thing("Sofa", :furniture, 3_000)])
    set_deductible(mo, 500)
    jo_id = id_of(mo, "jo")
    _ = mo.send(Server.people.set_signing_limit(jo_id, Edit.of(some(2_500), some(5_000))))
    expect mo.send(Server.people.set_signing_limit(jo_id, Edit.of(none, some(9_000)))) fails _
    expect set_deductible(jo, 1) fails _
    mo.send(Server.people.set_role(jo_id, :policyholder))
    kill()
    start([])

    office = signed_in("admin").open_tab("/record")
    expect office.texts(css(".change"))[..5] == [
      "Signing limit: from $5,000.00 to none",
      "Role: from Adjuster to Policyholder",
      "Signing limit: from $2,500.00 to $5,000.00",
      "Deductible: from $0.00 to $500.00",
      "Deductible: from $500.00 to $0.00",
    ]
    expect office.texts(css("td:nth-child(2) small"))[..5].all(it => it == "mo@example.com")
    expect office.texts(css("td:nth-child(3) small"))[..3].all(it => it == "jo@example.com")
    expect not office.screen().contains("$9,000.00") and not office.screen().contains("$1.00")
  })
}

test "whoever is about to sign is told if the claim's terms aren't the current ones"
    with scenarios, test_tabs {
  play(() => {
    (jo, manager) = (adjuster_with("jo", 5_000), signed_in("admin"))
    set_deductible(manager, 0)
    id = claim_with(manager, [thing("Sofa", :furniture, 3_000)])
    accept_all(jo, id)
    is_set_back = each(true, false)
    if is_set_back { set_deductible(manager, 500) }

    warning = "This claim's terms differ from the current ones."
    desk = jo.open_tab("/claims/{id}/settlements/1")
    expect desk.has_text(css(".signing"), warning) == is_set_back
    desk.click("Sign this settlement")
    expect desk.has_text(css("dialog"), warning) == is_set_back
    desk.click("Sign")
    expect jo.send(Server.overview.of_claim(id)).paid == 3_000
  })
}

test "nobody but a manager can change the terms" with scenarios {
  play(() => {
    (ann, _) = invited("ann", each(:policyholder, :adjuster))
    expect set_deductible(ann, 0) fails e and e.message == "Only a claims manager can do that."
  })
}

test "terms aren't saved with a category missing, or over a newer change" with scenarios {
  play(() => {
    manager = signed_in("admin")
    short = Terms { ..starting_terms, covers: starting_terms.covers[1..] }
    expect manager.send(Server.policy.change(Edit.of(starting_terms, short))) fails e
      and e.message == "The terms have to list each category once."

    set_deductible(manager, 250)
    stale = Edit.of(starting_terms, Terms { ..starting_terms, deductible: 900 })
    expect manager.send(Server.policy.change(stale)) fails e and e.code == "changed_elsewhere"
    expect manager.send(Server.policy.current()).deductible == 250
  })
}
