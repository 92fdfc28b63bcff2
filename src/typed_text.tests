// What people type mustn't change how the app's own words and figures read.
import calls { Edit }
import test_tabs { css }
import server/scenarios
import ../share/belongings { Belonging, thing }
import ../share/losses { Loss }
import ./account { joined }
import ./claim_file
import ./claims { burst_pipe }
import ./listing { claim_with, entries_of, send_more }
import ./main { play }
import ./people { adjuster_with }
import ./signing { accept_and_sign, paid_on }

test "an override at the end of a description or an address reverses nothing after it"
    with scenarios, test_tabs {
  play(() => {
    (ann, jo) = (joined("ann"), adjuster_with("jo", 10_000))
    id = ann.send(Server.claims.report(Loss { ..burst_pipe(), address: "14 Alder Row\u{202e}" }))
    lamps = Belonging { ..thing("Lamp\u{202e}", :furniture, 100), quantity: 19 }
    send_more(ann, id, [lamps])
    dearer = Edit.of(lamps, Belonging { ..lamps, price: 110 })
    _ = ann.send(Server.listing.change(id, entries_of(ann, id)[0].id, dearer))
    accept_and_sign(jo, id)
    expect paid_on(ann, id) == 1_590

    tab = each(ann, jo).open_tab("/claims/{id}")
    expect tab.texts(css(".item-title")) == ["Lamp × 19"]
    tab.click("Messages")
    expect tab.texts(css(".timeline p"))[2]
      == "ann changed “Lamp”, which was worth $1,900.00 after wear."
    tab.click("Settlement 1")
    expect tab.texts(css(".wear-step .captioned"))[0].starts_with("Lamp × 19 ")
    expect tab.texts(css("hgroup p"))
      == ["ann · Burst pipe at 14 Alder Row · Feb 26, 2027 · {claim_file.reference(id)}"]
  })
}

// A browser gives what's in a `bdi` the direction of its own first letter.
test "Hebrew and Arabic are accepted, and are set apart from the figures beside them"
    with scenarios, test_tabs {
  play(() => {
    (ann, name) = (joined("ann"), each("מנורה", "مصباح"))
    id = claim_with(ann, [Belonging { ..thing(name, :furniture, 100), quantity: 19 }])
    tab = ann.open_tab("/claims/{id}")
    expect tab.texts(css(".item-title")) == ["{name} × 19"]
    expect tab.texts(css(".item-title bdi")) == [name]
  })
}
