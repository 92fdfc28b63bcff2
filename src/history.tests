import calls { Edit }
import test_tabs { css }
import server/scenarios { becomes_true }
import ../share/belongings { Belonging }
import ../share/losses { Loss }
import ./account { joined }
import ./claims
import ./listing { entries_of }
import ./main { play }
import ./people { adjuster_with }
import ./photos { add_photo }
import ./rulings { accept_all }
import ./samples { burst_pipe, claim_with, sofa, television }
import ./signing { accept_and_sign }

test "the history says who did what, with the newest first" with scenarios, test_tabs {
  play(() => {
    (ann, jo) = (joined("ann"), adjuster_with("jo", 5_000))
    id = claim_with(ann, [sofa, television])
    [first, second] = entries_of(jo, id) else panic("two were listed")
    _ = ann.send(Server.listing.change(id, first.id, Edit.of(sofa, Belonging { ..sofa, years: 0 })))
    jo.send(Server.rulings.decline(id, second.id, Seen.of(second.item), "It still works."))
    accept_and_sign(jo, id)

    tab = ann.open_tab("/claims/{id}")
    tab.click("Messages")
    expect tab.texts(css(".timeline p")) == [
      "jo signed settlement 1, for $1,500.00.",
      "jo accepted 1 item as listed.",
      "jo declined “Television”: It still works.",
      "ann changed “Sofa”, which was worth $1,520.00 after wear.",
      "ann sent 2 items to be ruled on.",
      "ann reported the loss.",
    ]
  })
}

test "a message stays on the desk until it's answered or needs no reply" with scenarios, test_tabs {
  play(() => {
    (ann, jo) = (joined("ann"), adjuster_with("jo", none))
    id = claim_with(ann, [])
    home = ann.open_tab("/claims/{id}?show=messages")
    home.type("Message", "May I throw the sofa out?")
    home.click("Send the message")

    desk = jo.open_tab("/")
    expect desk.texts(css("td .badge")) == ["Not sent", "Needs a reply"]
    desk.visit(home.address())
    desk.type("Message", "Yes, but take a photo first.")
    desk.click("Send the message")
    expect becomes_true(15s, () => home.is_visible("Yes, but take a photo first."))
    expect jo.open_tab("/").count(css(".row-link")) == 0

    ann.send(Server.history.write(id, "Thank you!"))
    thanks = Seen.of(jo.send(Server.history.timeline(id, "")).unanswered_id else panic("it's new"))
    ann.send(Server.history.write(id, "That's all."))
    expect jo.send(Server.history.skip_reply(id, thanks)) fails e and e.code == "changed_elsewhere"
    expect ann.send(Server.history.skip_reply(id, thanks)) fails e and e.kind is :forbidden
    desk.reload()
    desk.click("No reply is needed")
    expect jo.open_tab("/").count(css(".row-link")) == 0
  })
}

test "a long history comes in pages, and has nothing from another claim" with scenarios, test_tabs {
  play(() => {
    ann = joined("ann")
    (id, _) = (claim_with(ann, []), claim_with(ann, [sofa], date: "2027-01-05"))
    for number in 1..=51 { ann.send(Server.history.write(id, "Note {number}")) }
    tab = ann.open_tab("/claims/{id}?show=messages")
    tab.click("Older")
    expect tab.texts(css(".timeline p")) == ["Note 1", "ann reported the loss."]
  })
}

test "the history keeps the day that a loss was moved from, and notes a removed photo"
    with scenarios {
  play(() => {
    (ann, jo) = (joined("ann"), adjuster_with("jo", none))
    id = claim_with(ann, [sofa])
    item_id = copy entries_of(ann, id)[0].id
    _ = add_photo(ann, id, item_id)
    ann.send(Server.photos.remove(id, item_id, entries_of(ann, id)[0].photo_ids[0]))
    moved = Loss { ..burst_pipe("2026-01-01"), cause: :fire }
    _ = ann.send(Server.claims.correct(id, Edit.of(burst_pipe(), moved)))
    accept_all(jo, id)
    expect jo.send(Server.history.timeline(id, "")).lines[..4].map(it => copy it.text) == [
      "accepted 1 item as listed.",
      "corrected the details of the loss. The cause was “Burst pipe”. The day was 2027-02-26.",
      "removed a photo of “Sofa”.",
      "added a photo of “Sofa”.",
    ]
  })
}

test "whichever detail of a sent loss is corrected, staff can still read what it was"
    with scenarios {
  play(() => {
    (ann, jo, was) = (joined("ann"), adjuster_with("jo", none), burst_pipe())
    id = claim_with(ann, [sofa])
    Loss { cause, date, address, story } = was  // A new detail won't compile until it's listed.
    corrections: List<(Loss, Text)> = [
      (Loss { ..was, cause: :fire }, cause.label),
      (burst_pipe("2026-01-01"), "{date}"),
      (Loss { ..was, address: "2 Elm Way" }, address),
      (Loss { ..was, story: "It burned." }, story),
    ]
    (now, earlier) = each(corrections)
    _ = ann.send(Server.claims.correct(id, Edit.of(was, now)))
    expect jo.send(Server.history.timeline(id, "")).lines[0].text.contains(earlier)
  })
}

test "a half-written message is still there after a look at any other tab"
    with scenarios, test_tabs {
  play(() => {
    ann = joined("ann")
    tab = ann.open_tab("/claims/{claim_with(ann, [sofa])}?show=messages")
    tab.type("Message", "The sofa cost")
    tab.click(each("Belongings", "The loss", "Its terms"))
    expect not tab.is_visible("Send the message")
    tab.click("Messages")
    expect tab.value("Message") == "The sofa cost"
  })
}
