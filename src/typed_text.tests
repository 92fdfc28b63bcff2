// What people type mustn't change how the app's own words and figures read.
import calls { Edit, Seen }
import test_tabs { BrowserTab, css }
import server/scenarios { TestClient, wait }
import ../share/belongings { Belonging, thing }
import ../share/losses { Loss }
import ./account { joined, signed_in }
import ./claim_file
import ./claims { correct_loss, report_anyway }
import ./history
import ./listing { entries_of, send_more, type_belonging }
import ./main { play }
import ./marks
import ./people { adjuster_with, invited, set_limit }
import ./photos { add_photo }
import ./replacing
import ./roles { Role }
import ./rulings { take_back_first }
import ./samples { bought, burst_pipe, claim_with }
import ./signing { accept_and_sign, paid_on }

test "an override at the end of a description or an address reverses nothing after it"
    with scenarios, test_tabs {
  play(() => {
    (ann, jo) = (joined("ann"), adjuster_with("jo", 10_000))
    id = ann.send(Server.claims.report(Loss { ..burst_pipe(), address: "14 Alder Row\u{202e}" }))
    lamps = Belonging { ..thing("Lamp\u{202e}", :furniture, 100), quantity: 19 }
    send_more(ann, id, [lamps])
    dearer = Edit.of(lamps, Belonging { ..lamps, price: 110 })
    _ = ann.send(Server.listing.change(id, entries_of(ann, id)[0].id, dearer))
    accept_and_sign(jo, id)
    expect paid_on(ann, id) == 1_590

    tab = each(ann, jo).open_tab("/claims/{id}")
    expect tab.texts(css(".item-title")) == ["Lamp × 19"]
    tab.click("Messages")
    expect tab.texts(css(".timeline p"))[2]
      == "ann changed “Lamp”, which was worth $1,900.00 after wear."
    tab.click("Settlement 1")
    expect tab.texts(css(".wear-step .captioned"))[0].starts_with("Lamp × 19 ")
    expect tab.texts(css("hgroup p"))
      == ["ann · Burst pipe at 14 Alder Row · Feb 26, 2027 · {claim_file.reference(id)}"]
  })
}

// A browser gives what's in a `bdi` the direction of its own first letter.
test "Hebrew and Arabic are accepted, and are set apart from the figures beside them"
    with scenarios, test_tabs {
  play(() => {
    (ann, name) = (joined("ann"), each("מנורה", "مصباح"))
    id = claim_with(ann, [Belonging { ..thing(name, :furniture, 100), quantity: 19 }])
    tab = ann.open_tab("/claims/{id}")
    expect tab.texts(css(".item-title")) == ["{name} × 19"]
    expect tab.texts(css(".item-title bdi")) == [name]
  })
}

// ## Every field, on every screen

// These are all that Unicode lists as Bidi_Control.
const controls =
  "\u{61c}\u{200e}\u{200f}\u{202a}\u{202b}\u{202c}\u{202d}\u{202e}\u{2066}\u{2067}\u{2068}\u{2069}"

fn laced(words: Str) -> Text { "{controls}{words}{controls}" }

// Opens each of these in turn. Only a field may show a control, since it holds nothing of the
// app's.
fn expect_no_controls(tab: BrowserTab, clicks: [Str] = []) {
  expect tab.texts(css("body"))[0].split(' ').list().filter(word => has_control(word)) == []
  expect tab.count(css("[aria-label*='\u{202e}'], [alt*='\u{202e}'], [title*='\u{202e}']")) == 0
  if clicks.is_empty() { return }
  tab.click(clicks[0])
  expect_no_controls(tab, clicks[1..])
}

fn has_control(text: Str) -> Bool {
  for control in controls.chars {
    if text.contains("{control}") { return true }
  }

  false
}

fn laced_person(name: Str, role: Role) -> TestClient {
  invited(name, role, typed_name: laced(name)).0
}

fn laced_loss(date: Str, words: Str = "Elm") -> Loss {
  Loss { ..burst_pipe(date), address: laced("1 {words} St"), story: laced("{words} fell.") }
}

fn laced_pair(name: Str) -> Belonging {
  Belonging { ..thing(laced(name), :furniture, 900, years: 2), quantity: 2 }
}

// The claim ends up with a settlement, a corrected receipt, a draft and each kind of history.
fn fill_claim(ann: TestClient, jo: TestClient, id: Str) {
  send_more(ann, id, ["Sofa", "Bed", "Desk"].map(name => laced_pair(name)))
  correct_loss(ann, id, laced_loss("2027-02-26", "Oak"))
  ids = entries_of(ann, id).map(it => copy it.id)
  _ = add_photo(ann, id, ids[2])
  seen = entries_of(jo, id).map(it => Seen.of(it.item))
  jo.send(Server.rulings.correct(id, ids[0], seen[0], laced_pair("Couch"), laced("Smaller.")))
  jo.send(Server.rulings.decline(id, ids[1], seen[1], laced("Dry.")))
  accept_and_sign(jo, id)

  receipt_id = ann.send(Server.replacing.add(id, ids[2], bought(1, 900, "2027-02-27")))
  ann.send(Server.listing.send(id, [copy receipt_id]))
  receipt = Seen.of(entries_of(jo, id)[0].item)
  less = bought(1, 890, "2027-02-27")
  jo.send(Server.rulings.correct_receipt(id, receipt_id, receipt, less, laced("Less.")))
  _ = ann.send(Server.listing.add(id, laced_pair("Stool")))
  ann.send(Server.history.write(id, laced("Any news?")))
}

test "no screen draws a direction control, whichever field it was typed in"
    with scenarios, test_tabs {
  set_time_limit(3m)
  play(() => {
    (ann, jo, mo) = (
      laced_person("ann", :policyholder),
      laced_person("jo", :adjuster),
      laced_person("mo", :manager),
    )
    set_limit("jo", 10_000)
    [id, marked, _] = ["26", "25", "24"].map(day => report_anyway(ann, laced_loss("2027-02-{day}")))
      else panic("three were reported")
    fill_claim(ann, jo, id)
    neighbor = copy mo.send(Server.marks.neighbors(marked))[0]
    mo.send(Server.marks.add(marked, id, Seen.of(neighbor.pair), laced("Two floods.")))

    for viewer in [copy ann, copy jo, copy mo] {
      for address in [
        "/?tray=everything",
        "/claims/{id}/settlements/1",
        "/claims/{id}/settlements/2",
      ] {
        expect_no_controls(viewer.open_tab(address))
      }

      expect_no_controls(viewer.open_tab("/claims/{id}?show=messages"), ["The loss"])
      for row in 1..=5 {
        expect_no_controls(viewer.open_tab("/claims/{id}"), [
          css("tr:nth-child({row}) .item-title"),
        ])
      }
    }

    expect_no_controls(mo.open_tab("/people"), [
      "Set the limit for jo@example.com",
      "Cancel",
      "Record",
    ])
    expect_no_controls(mo.open_tab("/claims/{id}"), [css(".neighbor button")])

    take_back_first(jo, id)
    home = ann.open_tab("/claims/{id}")
    expect_no_controls(home, [
      "Change Receipt for Desk", "Cancel", css("[data-tip='Add a receipt']"), "Cancel",
      "Remove Stool", "Cancel", "Add belongings",
    ])
    type_belonging(home, laced_pair("Rug"))
    expect_no_controls(home, ["Add to the list"])

    report = ann.open_tab("/report")
    for (label, text) in [
      ("Day it happened", "2027-02-27"),
      ("Address of the home", "a"),
      ("What happened", "b"),
    ] {
      report.type(label, text)
    }

    expect_no_controls(report, ["Open the claim"])
    expect report.count(css(".same-loss li")) == 3
  })
}

test "the desk and People find and sort someone by the name that's shown"
    with scenarios, test_tabs {
  play(() => {
    for name in ["bo", "ann"] {
      (holder, _) =
        invited(name, typed_name: if name == "bo" { "\u{202e}B\u{202e}ob" } else { "Cy" })
      _ = holder.send(Server.claims.report(Loss { ..burst_pipe(), address: "{name} E\u{202e}lm" }))
    }

    office = signed_in("admin").open_tab("/?tray=everything&sort=holder")
    expect office.texts(css(".row-link")) == ["Bob", "Cy"]
    office.type("Search", "bob elm")
    wait(1s)
    expect office.texts(css(".row-link")) == ["Bob"]
    office.visit("/people")
    office.type("Search", "bob")
    wait(1s)
    expect office.texts(css("td strong")) == ["Bob"]
  })
}

test "a form draws no direction control when it quotes another device's change"
    with scenarios, test_tabs {
  play(() => {
    ann = joined("ann")
    (id, chairs) = (claim_with(ann, []), thing("Chair", :furniture, 90))
    item_id = ann.send(Server.listing.add(id, chairs))
    (loss_tab, item_tab) = (ann.open_tab("/claims/{id}?show=loss"), ann.open_tab("/claims/{id}"))
    loss_tab.click("Correct the details")
    loss_tab.type("Address of the home", "2 Oak Rd")
    item_tab.click("Change Chair")
    item_tab.type("What it is", "Bench")

    correct_loss(ann, id, Loss { ..burst_pipe(), address: laced("1 Elm St") })
    renamed = Edit.of(chairs, Belonging { ..chairs, description: laced("Stool") })
    _ = ann.send(Server.listing.change(id, item_id, renamed))
    wait(20s)
    for (tab, theirs) in [(loss_tab, "1 Elm St"), (item_tab, "Stool")] {
      expect_no_controls(tab, ["Save"])
      expect tab.has_text(css("dialog"), "This changed to “{theirs}” while you were editing.")
      expect_no_controls(tab, ["Keep mine", "Save"])
      expect tab.count(css("dialog[open]")) == 0
    }
  })
}
