import test_tabs { css }
import server/scenarios
import ./account { joined }
import ./lists
import ./main { play }

// A scene starts on 2027-03-01.
pub fn burst_pipe(date: Str = "2027-02-26") -> Loss {
  Loss {
    date: time.Date.parse(date) else panic("that's a date"),
    address: "14 Alder Row",
    story: "A pipe burst above the living room.",
  }
}

test "a policyholder reports a loss, and nobody else's list has it" with scenarios, test_tabs {
  play(() => {
    tab = joined("ann").open_tab("/")
    tab.click("Report a loss")
    tab.type("Cause", "storm")
    tab.type("Day it happened", "2027-02-26")
    tab.type("Address of the home", "14 Alder Row")
    tab.type("What happened", "A tree came through the roof.")
    tab.click("Open the claim")
    tab.visit("/")
    expect tab.texts(css(".claim-card h2")) == ["Storm"]
    expect joined("bo").send(Server.lists.mine()).is_empty()
  })
}

test "a loss can't be in the future" with scenarios {
  play(() => {
    ann = joined("ann")
    expect ann.send(Server.claims.report(burst_pipe(each("2027-03-02", "9999-12-31")))) fails e
      and e.message == "That day hasn't come yet."
    _ = ann.send(Server.claims.report(burst_pipe("2027-03-01")))
  })
}

test "one loss can't be reported twice, though a neighbor may have one that day" with scenarios {
  play(() => {
    ann = joined("ann")
    _ = ann.send(Server.claims.report(burst_pipe()))
    expect ann.send(Server.claims.report(Loss { ..burst_pipe(), cause: :leak })) fails e
      and e.message.starts_with("You already have a claim for that day.")
    _ = joined("bo").send(Server.claims.report(burst_pipe()))
  })
}
