import calls { Seen }
import test_tabs { BrowserTab, css }
import server/scenarios
import ../share/belongings { thing }
import ./account { joined }
import ./listing { entries_of, send_more }
import ./main { play }
import ./people { adjuster_with }
import ./samples {
  bought, claim_with, old_sofa, old_table, settled_case, six_chairs, sofa, television,
}
import ./signing { accept_and_sign }
import ./rulings { decline_first }

// Returns the percentage of its bar that a segment takes.
pub fn width_of(tab: BrowserTab, selector: Str) -> F64 {
  style = tab.attribute(css(selector), "style") else panic("it has a width")
  (style.cut('%').0.cut(':').1 else "").trim().to_float() else panic("that's a percentage")
}

test "a statement shows each step, in figures and in its bar" with scenarios, test_tabs {
  play(() => {
    ann = joined("ann")
    tab = ann.open_tab("/claims/{claim_with(ann, [sofa, television])}/settlements/1")
    expect tab.is_visible("Not signed yet")
    expect tab.texts(css(".sum dd"))
      == ["$6,000.00", "−$1,080.00", "−$400.00", "−$500.00", "$4,020.00"]
    expect tab.texts(css(".wear-step td:not(:first-child)"))
      == ["$2,000.00", "−$480.00", "$1,520.00", "$4,000.00", "−$600.00", "$3,400.00"]
    expect tab.is_visible("Electronics, 1 year old, at 15% a year")
    expect tab.texts(css(".limit-step td:not(:first-child)"))
      == ["$1,520.00", "$0.00", "$1,520.00", "$3,400.00", "−$400.00", "$3,000.00"]
    expect tab.texts(css(".working"))
      == ["$4,520.00 covered, less $500.00, leaves $4,020.00 to pay."]
    expect ["payment", "deductible", "over-limits", "wear"].map(it => width_of(tab, ".bar .{it}"))
      == [67.0, 8.3, 6.6, 18.0]
  })
}

test "a statement says when the ceiling held an item's wear down" with scenarios, test_tabs {
  play(() => {
    ann = joined("ann")
    tables = [10, 14].map(years => thing("Table", :furniture, 2_400, years: years))
    tab = ann.open_tab("/claims/{claim_with(ann, tables)}/settlements/1")
    expect tab.texts(css(".wear-step small")) == [
      "Furniture, 10 years old, at 8% a year",
      "Furniture, 14 years old, at 8% a year, held at the ceiling of 80%",
    ]
    expect tab.texts(css(".wear-step td > strong")) == ["$480.00", "$480.00"]
  })
}

test "a further statement shows what the first one used up" with scenarios, test_tabs {
  play(() => {
    (ann, jo) = (joined("ann"), adjuster_with("jo", 7_777))
    id = claim_with(ann, [thing("Laptop", :electronics, 1_200)])
    accept_and_sign(jo, id)
    send_more(ann, id, [sofa, television])
    first = copy entries_of(jo, id)[0]
    jo.send(Server.rulings.decline(id, first.id, Seen.of(first.item), "It dried out."))
    accept_and_sign(jo, id)

    tab = ann.open_tab("/claims/{id}/settlements/2")
    expect tab.texts(css(".sum dd"))
      == ["$4,000.00", "−$600.00", "−$1,600.00", "$0.00", "$1,800.00"]
    expect tab.is_visible("Limit of $3,000.00, with $1,800.00 left")
    expect tab.has_text(
      css(".working"),
      "$700.00 paid before, the claim's running total is $2,500.00.",
    )
    expect tab.texts(css(".disputed small")) == ["Declined: It dried out."]
    expect tab.texts(css(".signer")) == ["jo"] and not tab.screen().contains("7,777")
    expect jo.open_tab(tab.address()).screen().contains("with a signing limit of $7,777.00")

    tab.visit("/claims/{id}/settlements/1")
    expect tab.texts(css(".working strong")) == ["$700.00"]
    expect ann.send(Server.statements.numbered(id, each(-1, 0, 3))) fails e and e.kind is :not_found
  })
}

test "a statement explains each receipt, and the earlier one reads as it did"
    with scenarios, test_tabs {
  play(() => {
    case = settled_case([old_sofa, old_table])
    tab = case.ann.open_tab("/claims/{case.id}/settlements/1")
    first = tab.screen()
    case.send_receipt(bought(1, 2_300))
    case.send_receipt(bought(1, 1_500), item: 1)
    _ = case.settle()
    tab.reload()
    expect tab.screen() == first

    tab.visit("/claims/{case.id}/settlements/2")
    expect tab.texts(css(".step h2"))
      == ["1 Pay wear back", "2 Apply the limits", "3 Subtract the deductible"]
    expect tab.texts(css(".sum dd")) == ["$1,980.00", "$0.00", "$0.00", "$1,980.00"]
    expect tab.texts(css(".receipt-step td:not(:first-child)"))
      == ["$960.00", "$0.00", "$960.00", "$1,920.00", "−$900.00", "$1,020.00"]
    expect tab.texts(css(".receipt-step small")) == [
      "Furniture, 6 years old, at 8% a year",
      "1 bought on Apr 1, 2025 for $2,300.00, against a settled price of $2,000.00",
      "Furniture, 14 years old, at 8% a year, held at the ceiling of 80%",
      "1 bought on Apr 1, 2025 for $1,500.00, against a settled price of $2,400.00",
    ]
    expect tab.is_visible("Limit of $10,000.00, with $8,480.00 left")
  })
}

test "a statement can have items, receipts and the rulings on them" with scenarios, test_tabs {
  play(() => {
    case = settled_case([six_chairs, old_sofa])
    case.send_receipt(bought(2, 440))
    _ = case.settle()
    case.send_receipt(bought(4, 880))
    case.correct_receipt(bought(3, 600))
    send_more(case.ann, case.id, [television])
    _ = case.settle()

    tab = case.ann.open_tab("/claims/{case.id}/settlements/3")
    expect tab.texts(css(".step h2 span")) == ["1", "2", "3", "4"]
    expect tab.texts(css(".sum dd"))
      == ["$4,000.00", "−$600.00", "$468.00", "−$400.00", "$0.00", "$3,468.00"]
    expect ["payment", "over-limits", "wear"].map(it => width_of(tab, ".bar .{it}"))
      == [77.6, 8.9, 13.4]
    expect tab.texts(css(".receipt-step small"))[1]
      == "3 bought on Apr 1, 2025 for $600.00, against a settled price of $660.00, with 2 replaced before"
    expect tab.has_text(
      css(".disputed"),
      "Receipt for Chair, sent as 4 bought on Apr 1, 2025 for $880.00",
    )

    case.send_receipt(bought(1, 2_000), item: 1)
    decline_first(case.jo, case.id)
    tab.visit("/claims/{case.id}/settlements/4")
    expect tab.texts(css(".sum .total dd")) == ["$0.00"]
    expect tab.has_text(css(".disputed"), "Receipt for Sofa")
  })
}

test "a long list is paged and can be searched, but its statement has every line"
    with scenarios, test_tabs {
  play(() => {
    ann = joined("ann")
    id = claim_with(ann, List.filled_by(30, i => thing("Book {i + 1}", :books, 20)))
    tab = ann.open_tab("/claims/{id}")
    expect tab.count(css(".item-title")) == 25
    tab.type("Search", "Book 29")
    scenarios.wait(1s)
    expect tab.texts(css(".item-title")) == ["Book 29"]
    tab.click("See each step")
    expect tab.count(css(".wear-step tbody tr")) == 30
    expect tab.texts(css(".sum .total dd")) == ["$100.00"]
  })
}
