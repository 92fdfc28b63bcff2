import server/scenarios { TestClient }
import ../share/belongings { thing }
import ../share/losses { Loss }
import ./account { joined }
import ./claims { burst_pipe }
import ./listing { send_more }
import ./main { play }
import ./people { adjuster_with }
import ./rulings { accept_all, decline_first }
import ./signing { accept_and_sign, paid_on, sign_next }
import ./overview

const new_sofa = thing("Sofa", :furniture, 3_000)
const new_chair = thing("Chair", :furniture, 400)

// Returns the id of a claim whose next settlement would pay $2,500.
fn ready_claim(holder: TestClient, adjuster: TestClient, date: Str, address: Str) -> Text {
  id = holder.send(Server.claims.report(Loss { ..burst_pipe(date), address }))
  send_more(holder, id, [new_sofa])
  accept_all(adjuster, id)
  id
}

fn paid_claim(holder: TestClient, adjuster: TestClient) -> Text {
  id = ready_claim(holder, adjuster, "2026-03-01", "1 Elm St")
  sign_next(adjuster, id)
  id
}

fn is_held_up(adjuster: TestClient, id: Str) -> Bool {
  sign_next(adjuster, id) catch e { return e.message.contains("as separate losses") }
  false
}

test "a second report within a week isn't paid, but it can be declined" with scenarios {
  play(() => {
    (ann, jo) = (joined("ann"), adjuster_with("jo", 10_000))
    first = paid_claim(ann, jo)
    second = ready_claim(ann, jo, "2026-03-08", "2 Oak Rd")
    expect is_held_up(jo, second) and paid_on(ann, second) == 0

    send_more(ann, first, [new_chair])
    accept_and_sign(jo, first)
    expect paid_on(ann, first) == 2_900

    decline_first(jo, second)
    sign_next(jo, second)
    expect ann.send(Server.overview.of_claim(second)).payments.map(it => it.amount) == [0]
  })
}

test "a second account at the same address isn't paid" with scenarios {
  play(() => {
    (bob, jo) = (joined("bob"), adjuster_with("jo", 10_000))
    _ = paid_claim(joined("ann"), jo)
    second = ready_claim(bob, jo, "2026-02-22", "1 ELM ST.")
    expect is_held_up(jo, second) and paid_on(bob, second) == 0
  })
}

test "a claim that's eight days away, or next door, needs no mark" with scenarios {
  play(() => {
    (ann, jo) = (joined("ann"), adjuster_with("jo", 10_000))
    _ = paid_claim(ann, jo)
    for id in [
      ready_claim(ann, jo, "2026-03-09", "2 Oak Rd"),
      ready_claim(joined("bob"), jo, "2026-02-22", "11 Elm St"),
    ] {
      sign_next(jo, id)
      expect paid_on(jo, id) == 2_500
    }
  })
}
