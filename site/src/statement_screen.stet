// A settlement as a document that can be read from top to bottom, or printed.
import icons { Icon }
import locale
import ../../share/items { Item, Listing }
import ../../share/money { dollars }
import ../../src/statements { Signed, Statement }
import ./breakdown { Breakdown }
import ./layout { Shell }
import ./signing_panel { SigningPanel }
import ./statement_steps { DeductibleStep, LimitStep, ReceiptStep, WearStep }
import ./typed { ListingTitle, Typed }
import ./wording { purchase_words }

view StatementScreen(id: Text, number: Int) at "/claims/{id}/settlements/{number}" in Shell {
  live statement = await Server.statements.numbered(id, number)
  live sheet = @statement.worksheet
  live is_signed = @statement.standing is :signed(_)
  live wear_steps = if @sheet.items.is_empty() or @sheet.receipts.is_empty() { 1 } else { 2 }

  <title>"Settlement {number} of {@statement.reference}"</title>
  <main class="flow statement">
    <nav class="spread">
      <a class="back" href="/claims/{id}"><Icon name={icons.arrow_left}/>"Back to the claim"</a>
      <button class="ghost" on.click={Window.print()}><Icon name={icons.printer}/>"Print"</button>
    </nav>
    <Heading statement={@statement} number={number}/>
    <div class="card stack">
      <Breakdown sheet={@sheet} total_label={if @is_signed { "Payment" } else { "Estimate" }}/>
    </div>
    if not @sheet.has_only_receipts() { <WearStep sheet={@sheet} under={@statement.terms}/> }
    if not @sheet.receipts.is_empty() {
      <ReceiptStep step={@wear_steps} sheet={@sheet} under={@statement.terms}/>
    }
    <LimitStep step={@wear_steps + 1} sheet={@sheet} under={@statement.terms}/>
    <DeductibleStep
      step={@wear_steps + 2}
      sheet={@sheet}
      under={@statement.terms}
      paid_before={@statement.paid_before}
    />
    if not @statement.disputed.is_empty() { <Disputed items={@statement.disputed}/> }
    match @statement.standing {
      :signed(signed) => <SignatureBlock signed={signed}/>
      :estimate(some(authority)) => <SigningPanel id={id} authority={authority}/>
      :estimate(none) => <p class="alert">
        "This is an estimate until an adjuster signs it. Items with no ruling count as they're listed."
      </p>
    }
  </main>
}

view Heading(statement: Statement, number: Int) {
  live loss = statement.loss

  <header>
    <hgroup>
      <h1>"Settlement {number}"</h1>
      <p>
        <Typed text={statement.holder}/>
        " · {@loss.cause.label} at " <Typed text={@loss.address}/>
        " · {locale.date(@loss.date)} · {statement.reference}"
      </p>
    </hgroup>
    match statement.standing {
      :signed(_) => <span class="badge success">"Signed"</span>
      :estimate(_) => <span class="badge warning">"Not signed yet"</span>
    }
  </header>
}

view Disputed(items: List<Item>) {
  <section>
    <h2>"What the adjuster corrected or declined"</h2>
    <ul class="list disputed">
      for i, item in items key i {
        verdict = if item.counted() is none { "Declined" } else { "Corrected" }
        <li>
          <div>
            <ListingTitle listed={item.listed}/> ", {as_listed(item.listed)}"
            <small>"{verdict}: " <Typed text={item.ruling?.reason() else ""}/></small>
          </div>
        </li>
      }
    </ul>
  </section>
}

fn as_listed(listed: Listing) -> Text {
  match listed {
    :belonging(belonging) => "listed at {dollars(belonging.replacement())}"
    :receipt(receipt) => "sent as {purchase_words(receipt.purchase)}"
  }
}

view SignatureBlock(signed: Signed) {
  <section class="signature">
    <p class="signer"><Typed text={signed.signer}/></p>
    <p class="muted">
      "Signed on {locale.date_time(signed.at)}"
      if signed.limit is some(limit) { ", with a signing limit of {dollars(limit)}" }
    </p>
  </section>
}
