import test_tabs { BrowserTab, css }
import server/scenarios { TestClient, anonymous }
import ../share/belongings { thing }
import ./account { joined, signed_in }
import ./main { play }
import ./overview { Entry }
import ./people { invited }
import ./policy { set_deductible }
import ./roles { Role }
import ./samples { claim_with, sofa, television }

pub fn send_more(holder: TestClient, id: Str, ruined: [Belonging]) {
  item_ids = ruined.map(it => holder.send(Server.listing.add(id, it)))
  holder.send(Server.listing.send(id, item_ids))
}

pub fn entries_of(viewer: TestClient, id: Str) -> List<Entry> {
  viewer.send(Server.overview.of_claim(id)).entries
}

// The first item's id, and that item as the viewer now sees it.
pub fn first_item(viewer: TestClient, id: Str) -> (Text, Seen<Item>) {
  entry = copy entries_of(viewer, id)[0]
  (entry.id, Seen.of(entry.item))
}

test "sending leaves out a draft that was added on another device" with scenarios {
  play(() => {
    ann = joined("ann")
    id = claim_with(ann, [])
    shown = ann.send(Server.listing.add(id, sofa))
    _ = ann.send(Server.listing.add(id, television))
    ann.send(Server.listing.send(id, [shown]))
    expect entries_of(ann, id).map(it => it.item.is_sent()) == [true, false]
    expect ann.send(Server.listing.send(id, [shown])) fails e
      and e.message == "There's nothing left to send."
  })
}

test "an item isn't changed or removed from a screen that's out of date" with scenarios {
  play(() => {
    ann = joined("ann")
    id = claim_with(ann, [sofa])
    Entry { id: item_id, item: seen, .. } = copy entries_of(ann, id)[0]
    _ = ann.send(Server.listing.change(id, item_id, Edit.of(sofa, television)))
    stale = Edit.of(sofa, Belonging { ..sofa, years: 1 })
    expect ann.send(Server.listing.change(id, item_id, stale)) fails e
      and e.code == "changed_elsewhere"
    expect ann.send(Server.listing.remove(id, item_id, Seen.of(seen))) fails e
      and e.code == "changed_elsewhere"
  })
}

test "staff can't change the list, and a stranger can't even find it" with scenarios {
  play(() => {
    role = each(Role.all)
    (ann, (bo, _)) = (joined("ann"), invited("bo", role))
    id = claim_with(ann, [sofa])
    Entry { id: item_id, item, .. } = copy entries_of(ann, id)[0]
    kind: calls.CallErrorKind = if role is :policyholder { :not_found } else { :forbidden }
    expect bo.send(Server.listing.add(id, sofa)) fails e and e.kind == kind
    expect bo.send(Server.listing.change(id, item_id, Edit.of(sofa, television))) fails e
      and e.kind == kind
    expect bo.send(Server.listing.remove(id, item_id, Seen.of(item))) fails e and e.kind == kind
    expect bo.send(Server.listing.send(id, [item_id])) fails e and e.kind == kind
    expect (entries_of(bo, id) fails _) == (role is :policyholder)
    expect entries_of(anonymous(), id) fails e and e.kind is :signed_out
  })
}

test "a claim keeps the terms that it was opened with" with scenarios {
  play(() => {
    ann = joined("ann")
    earlier = claim_with(ann, [])
    set_deductible(signed_in("admin"), 900)
    later = claim_with(ann, [], date: "2027-02-28")
    expect ann.send(Server.overview.of_claim(earlier)).terms.deductible == 500
    expect ann.send(Server.overview.of_claim(later)).terms.deductible == 900
  })
}

// ## Through the page

pub fn type_belonging(tab: BrowserTab, listed: Belonging) {
  tab.type("What it is", listed.description)
  tab.type("Category", listed.category.name)
  tab.type("Price of one new, in dollars", "{listed.price}")
  tab.type("How many", "{listed.quantity}")
  tab.type("Age in years", "{listed.years}")
  tab.type("and months", "{listed.months}")
}

test "a policyholder lists, changes, removes and sends belongings" with scenarios, test_tabs {
  play(() => {
    ann = joined("ann")
    tab = ann.open_tab("/claims/{claim_with(ann, [])}")
    expect tab.is_visible("Nothing has been listed yet.")
    tab.click("Add belongings")
    type_belonging(tab, Belonging {
      ..thing("Chair", :furniture, 150, years: 2),
      quantity: 4,
      months: 6,
    })

    expect tab.texts(css(".working")) == [
      "$600.00 to replace, less $120.00 for wear (2 years 6 months old, at 8% a year), leaves $480.00.",
    ]
    tab.click("Add to the list")
    expect tab.value("What it is") == "" and tab.is_focused("What it is")
    type_belonging(tab, television)
    tab.click("Add to the list")
    tab.click("Close")

    tab.click("Change Chair")
    tab.type("How many", "6")
    tab.click("Save")
    tab.click("Remove Television")
    tab.click("Remove")
    tab.click("Send 1 item to an adjuster")
    expect tab.texts(css(".items td"))[1..4] == ["$900.00", "$720.00", "Waiting"]
    expect tab.is_visible("Chair × 6") and tab.is_visible("Furniture · 2 years 6 months old")
  })
}

test "a figure that makes no sense is explained, and what was typed stays"
    with scenarios, test_tabs {
  play(() => {
    ann = joined("ann")
    id = claim_with(ann, [])
    tab = ann.open_tab("/claims/{id}")
    tab.click("Add belongings")
    type_belonging(tab, sofa)
    tab.type("Price of one new, in dollars", "-5")
    tab.type("and months", "12")
    tab.click("Add to the list")
    expect tab.is_visible("Enter a price from $0.01 to $1,000,000.")
    expect tab.is_visible("Enter from 0 to 11 months.")
    expect tab.value("What it is") == "Sofa" and entries_of(ann, id).is_empty()

    tab.type("Price of one new, in dollars", "1,200")
    tab.type("and months", "0")
    tab.click("Add to the list")
    expect entries_of(ann, id)[0].replacement == 1_200
  })
}

test "a belonging is listed once, whatever the network does" with scenarios, test_tabs {
  play(() => {
    ann = joined("ann")
    id = claim_with(ann, [])
    tab = ann.open_tab("/claims/{id}")
    tab.click("Add belongings")
    type_belonging(tab, sofa)
    tab.set_network(each(:lost_request(1), :lost_reply(1), :repeat(5s)))
    tab.click("Add to the list")
    scenarios.wait(45s)
    expect entries_of(ann, id).size == 1
  })
}
