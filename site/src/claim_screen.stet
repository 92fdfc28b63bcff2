// One claim. The policyholder and the staff see the same screen, each with their own buttons.
import locale
import widgets/tabs
import ../../src/claims
import ../../src/history
import ../../src/marks
import ../../src/overview
import ./claim_money { Limits, NextSettlement, SignedSettlements, Totals, WearPayback }
import ./items_table { ItemsTable }
import ./layout { Shell }
import ./loss_details { ClaimTerms, LossDetails, OtherClaims }
import ./near_claims { NearClaims }
import ./pictures { StatusBadge }
import ./timeline { TimelineView }
import ./typed { Typed }

table Part   | label: Str {
  belongings | "Belongings"
  messages   | "Messages"
  loss       | "The loss"
  terms      | "Its terms"
}

view ClaimScreen(
  id: Text,
  edit show: Part = :belongings,
  older: Text = "",
) at "/claims/{id}" in Shell {
  live file = await Server.overview.of_claim(id)
  live details = await Server.claims.details(id)
  live events = await Server.history.timeline(id, older)
  live neighbors = await Server.marks.neighbors(id)

  <title>"Claim {@file.reference}"</title>
  <main class="flow claim">
    <header>
      <hgroup>
        <h1>"{@file.loss.cause.label} at " <Typed text={@file.loss.address}/></h1>
        <p><Typed text={@file.holder}/>" · {locale.date(@file.loss.date)} · {@file.reference}"</p>
      </hgroup>
      <StatusBadge status={@file.status}/>
    </header>
    <div class="claim-body">
      <div class="stack">
        <Totals file={@file}/>
        <tabs.Tabs
          id="parts"
          aria-label="Parts of the claim"
          items={Part.all}
          selected={@show}
          on.select={@show = value}
        >
          view label(tab) {
            {tab.label}
            if tab is :messages and @events.unanswered_id is not none {
              <span class="badge danger">"New"</span>
            }
          }
        </tabs.Tabs>
        <tabs.Panel id="parts" class="stack">
          match @show {
            :belongings => <ItemsTable file={@file}/>
            :messages => {}
            :loss => <LossDetails file={@file} details={@details}/>
            :terms => <ClaimTerms file={@file} newer={@details.newer_terms}/>
          }

          // This is only hidden, so that a half-written message isn't lost.
          <div class="stack" hidden={@show is not :messages}>
            <TimelineView id={id} timeline={@events} is_newest={older.is_empty()}/>
          </div>
        </tabs.Panel>
      </div>
      <aside class="stack">
        if @file.entries.is_empty() and @file.may_list { <WhatHappensNext/> }
        <NextSettlement file={@file}/>
        <NearClaims file={@file} neighbors={@neighbors}/>
        <WearPayback payback={@file.payback}/>
        <SignedSettlements file={@file}/>
        <Limits limits={@file.limits}/>
        <OtherClaims others={@details.other_claims}/>
      </aside>
    </div>
  </main>
}

view WhatHappensNext() {
  <div class="card stack">
    <h2>"What happens next"</h2>
    <ol class="steps">
      <li>"List each thing that was ruined, with its age and what a new one costs today."</li>
      <li>"Send the list. An adjuster rules on each item, and may write to you."</li>
      <li>"We take off wear, apply the category limits and subtract the deductible."</li>
      <li>"If you find more later, add it here. The deductible is only taken once."</li>
    </ol>
  </div>
}
