import test_tabs { css }
import server/scenarios
import ../share/belongings { thing }
import ./account { joined }
import ./listing { claim_with, send_more, sofa, television }
import ./main { play }
import ./people { adjuster_with }
import ./signing { accept_and_sign }
import ./statements { width_of }

test "a claim's screen keeps what's paid, what's pending and a draft apart"
    with scenarios, test_tabs {
  play(() => {
    ann = joined("ann")
    id = claim_with(ann, [sofa, thing("Laptop", :electronics, 1_200)])
    accept_and_sign(adjuster_with("jo", 5_000), id)
    send_more(ann, id, [television])
    _ = ann.send(Server.listing.add(id, thing("Atlas", :books, 80)))

    tab = ann.open_tab("/claims/{id}")
    expect tab.texts(css("main > header .badge")) == ["In review"]
    expect tab.texts(css(".stats dd")) == [
      "$7,280.00", "to replace 4 items", "$500.00", "of $500.00", "$2,220.00", "in 1 settlement",
    ]
    expect tab.texts(css(".items .badge")) == ["Waiting", "Not sent", "Settled", "Settled"]
    expect tab.texts(css(".sum dd"))
      == ["$4,000.00", "−$600.00", "−$1,600.00", "$0.00", "$1,800.00"]
    expect tab.texts(css(".payments strong")) == ["$2,220.00"]
    expect tab.texts(css(".limits strong")) == ["$8,480.00 left", "Limit reached"]
    expect tab.texts(css(".limits small")) == [
      "$1,520.00 settled, of $10,000.00",
      "$1,200.00 settled and $1,800.00 pending, of $3,000.00",
    ]
    expect width_of(tab, ".limits .meter:last-child .payment") == 40.0
    expect width_of(tab, ".limits .pending") == 60.0
    tab.click("The loss")
    expect not tab.is_visible("Discard the claim") and not tab.is_visible("Correct the details")
    tab.click("See each step")
    expect tab.address() == "/claims/{id}/settlements/2"

    accept_and_sign(adjuster_with("sam", 5_000), id)
    later = ann.open_tab("/claims/{id}")
    expect later.texts(css(".payments strong")) == ["$2,220.00", "$1,800.00"]
    expect later.texts(css(".payments small")) == ["jo, Mar 1, 2027", "sam, Mar 1, 2027"]
    expect later.texts(css(".stats dd"))[2..]
      == ["$500.00", "of $500.00", "$4,020.00", "in 2 settlements"]
  })
}

test "drafts are estimated while nothing else is open" with scenarios, test_tabs {
  play(() => {
    ann = joined("ann")
    id = claim_with(ann, [])
    _ = ann.send(Server.listing.add(id, sofa))
    tab = ann.open_tab("/claims/{id}")
    expect tab.texts(css(".sum .total dd")) == ["$1,020.00"]
    expect tab.texts(css(".stats dd"))[2..] == ["$0.00", "of $500.00", "$0.00", "in 0 settlements"]
  })
}
