import calls { Edit }
import tasks
import test_tabs { css }
import server/scenarios { anonymous, wait }
import ../share/money { Usd }
import ../share/terms { starting_terms }
import ./account { signed_in }
import ./main { play }
import ./people { id_of, invited, set_limit }
import ./policy { set_deductible }

test "only a manager reads the record" with scenarios, test_tabs {
  play(() => {
    role = each(Role.all)
    (ann, _) = invited("ann", role)
    expect (ann.send(Server.record.list("")) fails e and e.kind is :forbidden)
      == (role is not :manager)
    expect ann.open_tab("/").is_visible("Record") == (role is :manager)
    expect anonymous().send(Server.record.list("")) fails e and e.kind is :signed_out
  })
}

test "the record follows an invitation from start to end, and still says whose it was"
    with scenarios, test_tabs {
  play(() => {
    manager = signed_in("admin")
    manager.send(Server.people.invite("Jo", "jo@example.com", :manager))
    manager.send(Server.people.invite("jo", "JO@example.com", :adjuster))
    set_limit("jo", 100)
    wait(24h)
    manager.send(Server.people.withdraw(id_of(manager, "jo")))

    office = manager.open_tab("/")
    office.click("Record")
    expect office.texts(css(".change")) == [
      "Signing limit: from $100.00 to none",
      "Invitation withdrawn: from Adjuster to no account",
      "Signing limit: from none to $100.00",
      "Invitation: from Manager to Adjuster",
      "Invitation: from no account to Manager",
      "Role: from no account to Manager",
    ]
    expect office.texts(css("td:nth-child(3) small"))
      == List.filled(5, Text("jo@example.com")) + ["admin@example.com"]
    expect office.texts(css("td:nth-child(2)"))[5] == "The server's settings"
    expect office.texts(css("td:nth-child(1)")).map(it => it.first_bytes(11))[1..3]
      == ["Mar 2, 2027", "Mar 1, 2027"]
  })
}

test "the record has each figure of the terms that changed, and no other"
    with scenarios, test_tabs {
  play(() => {
    manager = signed_in("admin")
    var changed = starting_terms
    changed.covers[1].wear_rate = 12.5
    changed.covers[9].limit = 2_000.01
    _ = manager.send(Server.policy.change(Edit.of(starting_terms, changed)))
    _ = manager.send(Server.policy.change(Edit.of(changed, changed)))
    expect manager.send(Server.record.list("")).lines.size == 2
    expect manager.open_tab("/record").texts(css("tbody tr:first-child .change")) == [
      "Yearly wear for Electronics: from 15% to 12.5%",
      "Limit for Everything else: from $2,000.00 to $2,000.01",
    ]
  })
}

test "a long record comes in pages" with scenarios, test_tabs {
  play(() => {
    manager = signed_in("admin")
    for deductible in 1..=26 {
      set_deductible(manager, Amount.of(Usd.units(deductible * 100)) else panic("it's small"))
    }

    office = manager.open_tab("/record")
    expect office.count(css(".change")) == 25
    office.click("Older")
    expect office.texts(css(".change"))
      == ["Deductible: from $500.00 to $1.00", "Role: from no account to Manager"]
  })
}

test "when managers change a role at the same moment, each entry starts where the last one ended"
    with scenarios {
  play(() => {
    managers = [signed_in("admin"), invited("mo", :manager).0]
    (_, jo_id) = invited("jo", :adjuster)
    rivals = [Server.people.set_role(jo_id, :manager), Server.people.set_role(jo_id, :policyholder)]
    simulate(only: [], () => {
      _ = tasks.map_index(2, i => managers[i].post_call(rivals[i]))
    })

    lines = managers[0].send(Server.record.list("")).lines
    expect lines[1].change is :role(_, some(:adjuster), between, :by_hand)
      and lines[0].change is :role(_, was, _, :by_hand)
      and was == between
    expect lines[0].author != lines[1].author
  })
}
