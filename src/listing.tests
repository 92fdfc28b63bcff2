import server/scenarios { TestClient, anonymous }
import ../share/belongings { thing }
import ./account { joined, signed_in }
import ./claims { burst_pipe }
import ./main { play }
import ./overview { Entry }
import ./people { invited }
import ./policy { set_deductible }
import ./roles { Role }

// Under the starting terms, these are worth $1,520 and $3,400 after wear.
pub const sofa = thing("Sofa", :furniture, 2_000, years: 3)
pub const television = thing("Television", :electronics, 4_000, years: 1)

// Opens a claim, sends these belongings, and returns the claim's id.
pub fn claim_with(holder: TestClient, ruined: [Belonging], date: Str = "2027-02-26") -> Text {
  id = holder.send(Server.claims.report(burst_pipe(date)))
  if not ruined.is_empty() { send_more(holder, id, ruined) }
  id
}

pub fn send_more(holder: TestClient, id: Str, ruined: [Belonging]) {
  item_ids = ruined.map(it => holder.send(Server.listing.add(id, it)))
  holder.send(Server.listing.send(id, item_ids))
}

pub fn entries_of(viewer: TestClient, id: Str) -> List<Entry> {
  viewer.send(Server.overview.of_claim(id)).entries
}

test "sending leaves out a draft that was added on another device" with scenarios {
  play(() => {
    ann = joined("ann")
    id = claim_with(ann, [])
    shown = ann.send(Server.listing.add(id, sofa))
    _ = ann.send(Server.listing.add(id, television))
    ann.send(Server.listing.send(id, [shown]))
    expect entries_of(ann, id).map(it => it.item.is_sent()) == [true, false]
    expect ann.send(Server.listing.send(id, [shown])) fails e
      and e.message == "There's nothing left to send."
  })
}

test "an item isn't changed or removed from a screen that's out of date" with scenarios {
  play(() => {
    ann = joined("ann")
    id = claim_with(ann, [sofa])
    Entry { id: item_id, item: seen, .. } = copy entries_of(ann, id)[0]
    _ = ann.send(Server.listing.change(id, item_id, Edit.of(sofa, television)))
    stale = Edit.of(sofa, Belonging { ..sofa, years: 1 })
    expect ann.send(Server.listing.change(id, item_id, stale)) fails e
      and e.code == "changed_elsewhere"
    expect ann.send(Server.listing.remove(id, item_id, Seen.of(seen))) fails e
      and e.code == "changed_elsewhere"
  })
}

test "staff can't change the list, and a stranger can't even find it" with scenarios {
  play(() => {
    role = each(Role.all)
    (ann, (bo, _)) = (joined("ann"), invited("bo", role))
    id = claim_with(ann, [sofa])
    Entry { id: item_id, item, .. } = copy entries_of(ann, id)[0]
    kind: calls.CallErrorKind = if role is :policyholder { :not_found } else { :forbidden }
    expect bo.send(Server.listing.add(id, sofa)) fails e and e.kind == kind
    expect bo.send(Server.listing.change(id, item_id, Edit.of(sofa, television))) fails e
      and e.kind == kind
    expect bo.send(Server.listing.remove(id, item_id, Seen.of(item))) fails e and e.kind == kind
    expect bo.send(Server.listing.send(id, [item_id])) fails e and e.kind == kind
    expect (entries_of(bo, id) fails _) == (role is :policyholder)
    expect entries_of(anonymous(), id) fails e and e.kind is :signed_out
  })
}

test "a claim keeps the terms that it was opened with" with scenarios {
  play(() => {
    ann = joined("ann")
    earlier = claim_with(ann, [])
    set_deductible(signed_in("admin"), 900)
    later = claim_with(ann, [], date: "2027-02-28")
    expect ann.send(Server.overview.of_claim(earlier)).terms.deductible == 500
    expect ann.send(Server.overview.of_claim(later)).terms.deductible == 900
  })
}
