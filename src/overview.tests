import calls { Edit }
import test_tabs { BrowserTab, css }
import server/scenarios { wait }
import ../share/belongings { thing }
import ../share/terms { starting_terms }
import ./account { joined, signed_in }
import ./history
import ./policy
import ./listing { entries_of, send_more }
import ./main { play }
import ./people { adjuster_with }
import ./rulings { accept_all, decline_first, rename_first, take_back_first }
import ./samples {
  Case, bought, claim_with, old_sofa, old_table, sent_case, settled_case, six_chairs, sofa,
  television,
}
import ./signing { accept_and_sign }
import ./statements { width_of }

test "a claim's screen keeps what's paid, what's pending and a draft apart"
    with scenarios, test_tabs {
  play(() => {
    ann = joined("ann")
    id = claim_with(ann, [sofa, thing("Laptop", :electronics, 1_200)])
    accept_and_sign(adjuster_with("jo", 5_000), id)
    send_more(ann, id, [television])
    _ = ann.send(Server.listing.add(id, thing("Atlas", :books, 80)))

    tab = ann.open_tab("/claims/{id}")
    expect tab.texts(css("main > header .badge")) == ["In review"]
    expect tab.texts(css(".stats dd")) == [
      "$7,280.00", "to replace 4 items", "$500.00", "of $500.00", "$2,220.00", "in 1 settlement",
    ]
    expect tab.texts(css(".items .badge")) == ["Waiting", "Not sent", "Settled", "Settled"]
    expect tab.texts(css(".next-settlement .sum dd"))
      == ["$4,000.00", "−$600.00", "−$1,600.00", "$0.00", "$1,800.00"]
    expect tab.texts(css(".payments strong")) == ["$2,220.00"]
    expect tab.texts(css(".limits strong")) == ["$8,480.00 left", "Limit reached"]
    expect tab.texts(css(".limits small")) == [
      "$1,520.00 settled, of $10,000.00",
      "$1,200.00 settled and $1,800.00 pending, of $3,000.00",
    ]
    expect width_of(tab, ".limits .meter:last-child .payment") == 40.0
    expect width_of(tab, ".limits .pending") == 60.0
    tab.click("The loss")
    expect not tab.is_visible("Discard the claim") and not tab.is_visible("Correct the details")
    tab.click("See each step")
    expect tab.address() == "/claims/{id}/settlements/2"

    accept_and_sign(adjuster_with("sam", 5_000), id)
    later = ann.open_tab("/claims/{id}")
    expect later.texts(css(".payments strong")) == ["$2,220.00", "$1,800.00"]
    expect later.texts(css(".payments small")) == ["jo, Mar 1, 2027", "sam, Mar 1, 2027"]
    expect later.texts(css(".stats dd"))[2..]
      == ["$500.00", "of $500.00", "$4,020.00", "in 2 settlements"]
  })
}

test "drafts are estimated while nothing else is open" with scenarios, test_tabs {
  play(() => {
    ann = joined("ann")
    id = claim_with(ann, [])
    _ = ann.send(Server.listing.add(id, sofa))
    tab = ann.open_tab("/claims/{id}")
    expect tab.texts(css(".next-settlement .total dd")) == ["$1,020.00"]
    expect tab.texts(css(".stats dd"))[2..] == ["$0.00", "of $500.00", "$0.00", "in 0 settlements"]
  })
}

test "a claim shows its last day to buy, and what signed settlements leave to claim"
    with scenarios, test_tabs {
  play(() => {
    case = sent_case([thing("Bed", :furniture, 900, years: 5), old_sofa, old_table])
    decline_first(case.jo, case.id)
    accept_all(case.jo, case.id)
    tab = case.ann.open_tab("/claims/{case.id}")
    expect tab.texts(css(".payback dd")) == ["Mar 1, 2026", "$0.00"]
    expect tab.count(css(".replaced")) == 0

    _ = case.settle()
    case.send_receipt(bought(1, 2_300), item: 1)
    case.send_receipt(bought(1, 1_500), item: 2)
    accept_all(case.jo, case.id)
    tab.reload()
    expect tab.texts(css(".payback dd")) == ["Mar 1, 2026", "$2,880.00"]
    expect tab.count(css(".payback .warning")) == 0
    expect tab.texts(css(".replaced")) == [
      "0 of 1 replaced, with $960.00 of wear on the rest",
      "0 of 1 replaced, with $1,920.00 of wear on the rest",
    ]

    _ = case.settle()
    tab.reload()
    expect tab.texts(css(".payback .total dd")) == ["$0.00"]
    expect tab.texts(css(".replaced")) == ["1 of 1 replaced", "1 of 1 replaced"]
    expect tab.texts(css(".stats dd"))[..2] == ["$5,300.00", "to replace 3 items"]
  })
}

test "what's still to claim comes after the deductible, and follows each receipt"
    with scenarios, test_tabs {
  play(() => {
    case = settled_case([six_chairs])
    tab = case.ann.open_tab("/claims/{case.id}")
    expect tab.texts(css(".payback .total dd")) == ["$820.00"]
    expect tab.texts(css(".payback .warning"))
      == ["The deductible takes $236.00 of the wear that's left."]
    for purchase in [bought(2, 500), bought(1, 30)] {
      case.send_receipt(purchase)
      _ = case.settle()
    }

    tab.reload()
    expect tab.texts(css(".payback .total dd")) == ["$528.00"]
    expect tab.texts(css(".replaced")) == ["3 of 6 replaced, with $528.00 of wear on the rest"]
    expect entries_of(case.ann, case.id).map(it => (it.value, it.replaced_before))
      == [(0, 2), (352, 0), (264, 0)]
  })
}

test "nobody is led to expect money that a limit won't allow" with scenarios, test_tabs {
  play(() => {
    case = settled_case([thing("Television", :electronics, 4_000, years: 2)])
    tab = case.ann.open_tab("/claims/{case.id}")
    expect tab.texts(css(".replaced")) == ["0 of 1 replaced, with $1,200.00 of wear on the rest"]
    expect tab.texts(css(".payback .total dd")) == ["$200.00"]
    expect tab.texts(css(".payback .warning"))
      == ["The limit for Electronics allows only $200.00 of the $1,200.00 of wear that's left."]
  })
}

test "a claim whose period is 0 says that wear isn't paid back" with scenarios, test_tabs {
  play(() => {
    strict = Terms { ..starting_terms, replacement_days: 0 }
    _ = signed_in("admin").send(Server.policy.change(Edit.of(starting_terms, strict)))
    case = settled_case([old_sofa])
    expect case.ann.open_tab("/claims/{case.id}").texts(css(".payback :is(p, dd)"))
      == ["Wear isn't paid back under this claim's terms."]
    expect not case.newest().may_add_receipt
  })
}

// ## Finding an item

fn mirrors(count: Int) -> List<Belonging> {
  List.filled_by(count, i => thing("Mirror {i + 1}", :furniture, 20))
}

fn found_by(tab: BrowserTab, search: Str) -> List<Text> {
  tab.type("Search", search)
  wait(1s)
  tab.texts(css(".item-title"))
}

test "a corrected item is found by either name, and sorted by the one that's shown"
    with scenarios, test_tabs {
  play(() => {
    (ann, jo) = (joined("ann"), adjuster_with("jo", 10_000))
    id = claim_with(ann, [thing("Sofa", :furniture, 900)] + mirrors(11))
    rename_first(jo, id, "Loveseat")
    expect jo.open_tab("/claims/{id}").is_visible("Rule on Loveseat")

    tab = each(ann, jo).open_tab("/claims/{id}")
    tab.click("Item")
    for search in ["loveseat", "sofa"] { expect found_by(tab, search) == ["Loveseat"] }
    expect found_by(tab, "")[..2] == ["Loveseat", "Mirror 1"]

    take_back_first(jo, id)
    wait(20s)
    expect found_by(tab, "Loveseat").is_empty() and found_by(tab, "").last() == "Sofa"
  })
}

test "a receipt goes by its item's corrected name, in a search, a button and the history"
    with scenarios, test_tabs {
  play(() => {
    case = sent_case([old_sofa] + mirrors(10), date: "2026-03-01")
    rename_first(case.jo, case.id, "Loveseat")
    expect case.settle() == 740
    case.send_receipt(bought(1, 2_000, "2026-04-01"))

    tab = case.jo.open_tab("/claims/{case.id}")
    expect found_by(tab, "loveseat") == ["Receipt for Loveseat", "Loveseat"]
    expect found_by(tab, "sofa") == ["Loveseat"]
    expect found_by(tab, "receipt") == ["Receipt for Loveseat"]
    tab.click("Accept Receipt for Loveseat")
    expect case.jo.send(Server.history.timeline(case.id, "")).lines[0].text
      == "accepted the receipt for “Loveseat”."
    expect case.settle() == 960
  })
}

type Turn = rename | decline | take_back | settle_and_replace

// Some turns don't apply to the first row, and are refused.
fn Turn.attempt(self, case: Case, new_name: Str) {
  match self {
    :rename => _ = rename_first(case.jo, case.id, new_name) catch _ {}
    :decline => _ = decline_first(case.jo, case.id) catch _ {}
    :take_back => _ = take_back_first(case.jo, case.id) catch _ {}
    :settle_and_replace => _ = {
      accept_and_sign(case.jo, case.id)
      _ = case.add_receipt(bought(1, 900))
    } catch _ {}
  }
}

test "after any two turns, a row's search, order and buttons go by the name that's shown"
    with scenarios, test_tabs {
  set_time_limit(2m)
  play(() => {
    case = sent_case([thing("So\u{200f}fa", :furniture, 900)] + mirrors(10))
    each(Turn.all).attempt(case, "Loveseat")
    each(Turn.all).attempt(case, "Armchair")
    for viewer in [copy case.ann, copy case.jo] {
      tab = viewer.open_tab("/claims/{case.id}")
      tab.click("Item")
      names = tab.texts(css(".item-title"))
      expect names.map(it => it[0]) == names.map(it => it[0]).sorted()
      for row, name in names {
        buttons = "tr:nth-child({row + 1}) .row-buttons button"
        expect tab.count(css(buttons)) == tab.count(css("{buttons}[aria-label$=' {name}']"))
      }

      for name in names.filter(it => not it.starts_with("Mirror")) {
        expect found_by(tab, name).has(name)
      }
    }
  })
}
