// One claim. The policyholder and the staff see the same screen, each with their own buttons.
import locale
import ../../src/overview
import ./claim_money { Limits, NextSettlement, SignedSettlements, Totals }
import ./items_table { ItemsTable }
import ./layout { Shell }
import ./pictures { StatusBadge }

view ClaimScreen(id: Text) at "/claims/{id}" in Shell {
  live file = await Server.overview.of_claim(id)

  <title>"Claim {@file.reference}"</title>
  <main class="flow claim">
    <header>
      <hgroup>
        <h1>"{@file.loss.cause.label} at {@file.loss.address}"</h1>
        <p>"{@file.holder} · {locale.date(@file.loss.date)} · {@file.reference}"</p>
      </hgroup>
      <StatusBadge status={@file.status}/>
    </header>
    <div class="claim-body">
      <div class="stack">
        <Totals file={@file}/>
        <ItemsTable file={@file}/>
      </div>
      <aside class="stack">
        <NextSettlement file={@file}/>
        <SignedSettlements file={@file}/>
        <Limits limits={@file.limits}/>
      </aside>
    </div>
  </main>
}
