import test_tabs { css }
import server/scenarios { TestClient }
import ../share/money { Amount }
import ../share/terms { starting_terms }
import ./account { joined, signed_in }
import ./main { play }
import ./people { invited }

pub fn set_deductible(manager: TestClient, deductible: Amount) {
  seen = manager.send(Server.policy.current())
  _ = manager.send(Server.policy.change(Edit.of(seen, Terms { ..seen, deductible })))
}

test "a manager changes the terms, and a policyholder reads them" with scenarios, test_tabs {
  play(() => {
    office = signed_in("admin").open_tab("/terms")
    office.type("Deductible", "750")
    office.type("Yearly wear for Electronics", "120")
    office.type("Limit for Electronics", "4200.50")
    office.click("Save the terms")
    expect office.is_visible("Enter a rate from 0 to 100.")
    office.type("Yearly wear for Electronics", "12.5")
    office.click("Save the terms")

    tab = joined("ann").open_tab("/terms")
    expect tab.is_visible("$750.00") and not tab.is_visible("Save the terms")
    expect tab.texts(css("tbody td"))[..6]
      == ["Furniture", "8%", "$10,000.00", "Electronics", "12.5%", "$4,200.50"]
  })
}

test "nobody but a manager can change the terms" with scenarios {
  play(() => {
    (ann, _) = invited("ann", each(:policyholder, :adjuster))
    expect set_deductible(ann, 0) fails e and e.message == "Only a claims manager can do that."
  })
}

test "terms aren't saved with a category missing, or over a newer change" with scenarios {
  play(() => {
    manager = signed_in("admin")
    short = Terms { ..starting_terms, covers: starting_terms.covers[1..] }
    expect manager.send(Server.policy.change(Edit.of(starting_terms, short))) fails e
      and e.message == "The terms have to list each category once."

    set_deductible(manager, 250)
    stale = Edit.of(starting_terms, Terms { ..starting_terms, deductible: 900 })
    expect manager.send(Server.policy.change(stale)) fails e and e.code == "changed_elsewhere"
    expect manager.send(Server.policy.current()).deductible == 250
  })
}
