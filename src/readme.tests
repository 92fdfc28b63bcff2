// The example in README.md, step by step.
import test_tabs { BrowserTab, css, open_tab }
import server/scenarios { checkpoint }
import ./account { join_by_form, mailed_code, sign_in_by_form }
import ./listing { type_belonging }
import ./main { play }
import ./samples { sofa, television }

fn click_each(tab: BrowserTab, labels: [Str]) {
  for label in labels { tab.click(label) }
}

// Returns the code in her invitation.
fn invite_jo(tab: BrowserTab) -> Text {
  since = checkpoint()
  click_each(tab, ["People", "Invite someone"])
  tab.type("Their name", "Jo")
  tab.type("Their email", "jo@example.com")
  tab.type("Their role", "adjuster")
  tab.click("Invite")
  tab.click(css("button", text: "Can't sign"))
  tab.type("Limit in dollars", "5000")
  tab.click("Save")
  mailed_code("jo", since)
}

fn send_claim(tab: BrowserTab) {
  tab.click("Report a loss")
  tab.type("Day it happened", "2027-02-28")
  tab.type("Address of the home", "1 Elm St")
  tab.type("What happened", "A pipe burst.")
  click_each(tab, ["Open the claim", "Add belongings"])
  for ruined in [sofa, television] {
    type_belonging(tab, ruined)
    tab.click("Add to the list")
  }

  click_each(tab, ["Close", "Send 2 items to an adjuster"])
}

test "a newcomer gets from a new server to a signed settlement" with scenarios, test_tabs {
  play(() => {
    tab = open_tab("/")
    sign_in_by_form(tab, "admin", "a-password")
    code = invite_jo(tab)
    click_each(tab, ["Account menu", "Sign out"])
    join_by_form(tab, "ann")
    send_claim(tab)

    tab.visit("/reset#{code}")
    tab.type("Password", "a-password")
    click_each(tab, ["Set password", "Sign in with it"])
    sign_in_by_form(tab, "jo", "a-password")
    click_each(tab, [
      "ann", "Accept all that are waiting", "Accept them", "Review for signing",
      "Sign this settlement", "Sign",
    ])

    expect tab.is_visible("Signed")
    expect tab.texts(css(".card .sum dt"))
      == ["To replace", "Wear", "Over the limits", "Deductible", "Payment"]
    expect tab.texts(css(".card .sum dd"))
      == ["$6,000.00", "−$1,080.00", "−$400.00", "−$500.00", "$4,020.00"]
  })
}
