import calls { Edit }
import tasks
import test_tabs { css }
import server/scenarios { TestClient, wait }
import ../share/belongings { Price, thing }
import ../share/losses { Loss }
import ./account { joined, signed_in }
import ./claims { correct_loss }
import ./listing { entries_of, first_item, send_more }
import ./main { play }
import ./overview { Entry }
import ./people { invited }
import ./photos { add_photo }
import ./samples { burst_pipe, claim_with, sofa, television }

fn waiting_in(viewer: TestClient, id: Str) -> Seen<List<Item>> {
  Seen.of(entries_of(viewer, id).map(it => copy it.item).filter(it => it.is_waiting()))
}

pub fn accept_all(adjuster: TestClient, id: Str) {
  adjuster.send(Server.rulings.accept_rest(id, waiting_in(adjuster, id)))
}

pub fn decline_first(adjuster: TestClient, id: Str) {
  (item_id, seen) = first_item(adjuster, id)
  adjuster.send(Server.rulings.decline(id, item_id, seen, "It dried out."))
}

pub fn take_back_first(adjuster: TestClient, id: Str) {
  (item_id, seen) = first_item(adjuster, id)
  adjuster.send(Server.rulings.take_back(id, item_id, seen))
}

pub fn correct_first(adjuster: TestClient, id: Str, change: fn(edit Belonging)) {
  (item_id, seen) = first_item(adjuster, id)
  var corrected = seen.value.listed.subject()
  change(edit corrected)
  adjuster.send(Server.rulings.correct(id, item_id, seen, corrected, "The receipt."))
}

pub fn reprice_first(adjuster: TestClient, id: Str, price: Price) {
  correct_first(adjuster, id, it => { it.price = price })
}

pub fn rename_first(adjuster: TestClient, id: Str, description: Str) {
  correct_first(adjuster, id, it => { it.description = description })
}

test "a manager can't rule, and nor can the policyholder, even if they're an adjuster"
    with scenarios {
  play(() => {
    (ann, _) = invited("ann", each(:policyholder, :adjuster))
    id = claim_with(ann, [sofa])
    for who in [copy ann, signed_in("admin")] {
      Entry { id: item_id, item, may_rule, .. } = copy entries_of(who, id)[0]
      seen = Seen.of(item)
      expect not may_rule
      for call in [
        Server.rulings.accept(id, item_id, seen),
        Server.rulings.correct(id, item_id, seen, television, "It's a TV."),
        Server.rulings.decline(id, item_id, seen, "No."),
        Server.rulings.take_back(id, item_id, seen),
        Server.rulings.accept_rest(id, waiting_in(who, id)),
      ] {
        expect who.send(call) fails e and e.kind is :forbidden
      }
    }
  })
}

test "a price can't be raised while an adjuster looks at it, or after their ruling" with scenarios {
  play(() => {
    (ann, (jo, _)) = (joined("ann"), invited("jo", :adjuster))
    id = claim_with(ann, [sofa])
    Entry { id: item_id, item, .. } = copy entries_of(jo, id)[0]
    _ = ann.send(Server.listing.change(id, item_id, Edit.of(sofa, television)))
    expect jo.send(Server.rulings.accept(id, item_id, Seen.of(item))) fails e
      and e.code == "changed_elsewhere"

    accept_all(jo, id)
    ruled = copy entries_of(ann, id)[0]
    expect not ruled.may_change
    expect ann.send(Server.listing.change(id, item_id, Edit.of(television, sofa))) fails e
      and e.message.starts_with("An adjuster has ruled on that item")
    expect ann.send(Server.listing.remove(id, item_id, Seen.of(ruled.item))) fails e
      and e.message.starts_with("An adjuster has ruled on that item")
  })
}

type Meddling =
  | nothing
  | change_item
  | remove_item
  | remove_photo
  | swap_photo
  | change_day
  | change_cause
  | change_address

test "any ruling is saved just if the policyholder has taken back nothing that was shown"
    with scenarios {
  play(() => {
    (ann, (jo, _)) = (joined("ann"), invited("jo", :adjuster))
    id = claim_with(ann, [sofa])
    _ = add_photo(ann, id, entries_of(ann, id)[0].id)
    Entry { id: item_id, item, photo_ids, .. } = copy entries_of(jo, id)[0]
    (seen, meddling) = (Seen.of(item), each(Meddling.all))
    ruling = each(
      Server.rulings.accept(id, item_id, seen),
      Server.rulings.correct(id, item_id, seen, thing("Stool", :furniture, 40), "It's a stool."),
      Server.rulings.decline(id, item_id, seen, "No."),
      Server.rulings.accept_rest(id, waiting_in(jo, id)),
    )

    match meddling {
      :nothing => {}
      :change_item => _ = ann.send(Server.listing.change(id, item_id, Edit.of(sofa, television)))
      :remove_item => ann.send(Server.listing.remove(id, item_id, seen))
      :remove_photo | :swap_photo => ann.send(Server.photos.remove(id, item_id, photo_ids[0]))
      :change_day => correct_loss(ann, id, burst_pipe("2027-01-05"))
      :change_cause => correct_loss(ann, id, Loss { ..burst_pipe(), cause: :fire })
      :change_address => correct_loss(ann, id, Loss { ..burst_pipe(), address: "2 Oak Rd" })
    }

    if meddling is :swap_photo { _ = add_photo(ann, id, item_id) }
    expect (jo.post_call(ruling).status() == 200) == (meddling is :nothing)
  })
}

test "of a ruling and a change of cause at the same moment, just one is saved" with scenarios {
  play(() => {
    people = [invited("jo", :adjuster).0, joined("ann")]
    id = claim_with(people[1], [sofa])
    (accepting, fire) = (
      Server.rulings.accept_rest(id, waiting_in(people[0], id)),
      Server.claims.correct(id, Edit.of(burst_pipe(), Loss { ..burst_pipe(), cause: :fire })),
    )
    [is_accepted, is_changed] = simulate(only: [], () => {
      tasks.map_index(2, i => {
        reply = if i == 0 { people[0].post_call(accepting) } else { people[1].post_call(fire) }
        reply.status() == 200
      })
    }) else panic("there were two calls")

    expect is_accepted != is_changed
  })
}

test "nobody accepts a draft, or an item that they weren't shown" with scenarios {
  play(() => {
    (ann, (jo, _)) = (joined("ann"), invited("jo", :adjuster))
    id = claim_with(ann, [sofa])
    shown = waiting_in(jo, id)
    send_more(ann, id, [television])
    expect jo.send(Server.rulings.accept_rest(id, shown)) fails e and e.code == "changed_elsewhere"

    draft_id = ann.send(Server.listing.add(id, sofa))
    expect jo.send(Server.rulings.accept(id, draft_id, Seen.of(Item {
      listed: :belonging(sofa),
    }))) fails e and e.message == "The policyholder hasn't sent that item yet."

    accept_all(jo, id)
    expect entries_of(jo, id).map(it => it.item.ruling is none) == [false, false, true]
  })
}

test "an adjuster rules on each item, and the policyholder sees why" with scenarios, test_tabs {
  play(() => {
    (ann, (jo, _)) = (joined("ann"), invited("jo", :adjuster))
    id = claim_with(ann, [sofa, television, thing("Bike", :hobbies, 700)])
    desk = jo.open_tab("/claims/{id}")
    desk.click("Accept Sofa")
    desk.click("Accept all that are waiting")
    expect desk.is_visible("After wear, they're worth $4,100.00.")
    desk.click("Accept them")

    desk.click("Rule on Television")
    desk.click("Correct")
    desk.type("Reason, for the policyholder", "It's the 2025 model.")
    desk.click("Accept as corrected")
    expect desk.has_text(css("dialog"), "Nothing has been corrected.")
    desk.type("Age in years", "2")
    desk.type("Price of one new, in dollars", "3000")
    desk.click("Accept as corrected")

    desk.click("Rule on Bike")
    desk.click("Decline")
    desk.type("Reason, for the policyholder", "It was in the dry shed.")
    desk.click("Decline this item")

    home = ann.open_tab("/claims/{id}")
    expect home.texts(css(".items .badge")) == ["Accepted", "Corrected", "Declined"]
    expect home.texts(css(".items td > strong")) == ["$1,520.00", "$2,100.00", "$0.00"]
    expect home.texts(css(".items td:nth-child(2)")) == ["$2,000.00", "$3,000.00", "$700.00"]
    expect home.texts(css(".items .reason")) == ["It's the 2025 model.", "It was in the dry shed."]
    home.click("Television")
    expect home.texts(css(".working strong")) == ["$3,400.00", "$2,100.00"]

    desk.click("Rule on Bike")
    desk.click("Take back the ruling")
    expect entries_of(ann, id)[2].may_change
  })
}

test "an item isn't accepted on a receipt that has just been removed" with scenarios, test_tabs {
  play(() => {
    (ann, (jo, _)) = (joined("ann"), invited("jo", :adjuster))
    id = claim_with(ann, [television])
    item_id = copy entries_of(ann, id)[0].id
    _ = add_photo(ann, id, item_id)
    desk = jo.open_tab("/claims/{id}")
    desk.click("Rule on Television")
    ann.send(Server.photos.remove(id, item_id, entries_of(ann, id)[0].photo_ids[0]))
    wait(each(0s, 15s))

    desk.click("Accept as listed")
    expect entries_of(ann, id)[0].item.is_waiting() and desk.count(css(".thumbnail")) == 0
    wait(5s)
    desk.click("Accept as listed")
    expect entries_of(ann, id)[0].item.ruling is some(:accepted)
  })
}

test "a half-written ruling is still there after a look at any other tab"
    with scenarios, test_tabs {
  play(() => {
    (ann, (jo, _)) = (joined("ann"), invited("jo", :adjuster))
    desk = jo.open_tab("/claims/{claim_with(ann, [sofa])}")
    (begun, reason) = (each("Correct", "Decline"), "Reason, for the policyholder")
    desk.click("Rule on Sofa")
    desk.click(begun)
    desk.type(reason, "The receipt says")
    desk.click(each("Accept", "Correct", "Decline"))
    desk.click(begun)
    expect desk.value(reason) == "The receipt says"
  })
}
