// What happened, and the terms that the claim is settled under.
import calls
import editing { Draft }
import locale
import router
import widgets/dialog
import ../../share/losses { Loss }
import ../../share/money { dollars }
import ../../share/terms { Terms }
import ../../src/claims { Details }
import ../../src/lists { Summary }
import ../../src/overview { Overview }
import ./pictures { StatusBadge }
import ./report_screen { LossFields }
import ./terms_screen { TermsSheet }
import ./typed { Typed }

pub view LossDetails(file: Overview, details: Details) {
  var is_editing = false

  <h2>"What happened"</h2>
  <p class="prose"><Typed text={file.loss.story}/></p>
  <p class="muted">
    <Typed text={file.holder}/>" reported this on {locale.moment_date(details.reported_at)}."
  </p>
  <div class="row">
    if details.may_correct {
      <button on.click={@is_editing = true}>"Correct the details"</button>
    }
    if details.may_discard { <DiscardButton file={file}/> }
  </div>
  if @is_editing {
    <LossEditor id={file.id} loss={file.loss} on.close={@is_editing = false}/>
  }
}

view DiscardButton(file: Overview) {
  live decision = calls.deciding_on(file.entries.map(it => copy it.id))

  <button
    class="ghost"
    on.click={
      detail = "Everything that you've listed on it goes too."
      if await dialog.confirm(
        "Discard this claim?",
        detail: detail,
        accept: "Discard",
        is_destructive: true,
      ) {
        await Server.claims.discard(file.id, @decision.seen)
        router.replace("/")
      }
    }
  >
    "Discard the claim"
  </button>
}

view LossEditor(id: Text, loss: Loss, on.close) {
  var draft = Draft.of(loss)

  <dialog.Dialog aria-label="Details of the loss" class="roomy" on.close={on.close()}>
    <form
      edits={edit @draft}
      key={id}
      on.submit={
        await Server.claims.correct(id, form)
        on.close()
      }
    >
      <h2>"Details of the loss"</h2>
      <LossFields loss={edit @draft}/>
      <footer>
        <button type="button" on.click={on.close()}>"Cancel"</button>
        <button class="primary">"Save"</button>
      </footer>
    </form>
  </dialog.Dialog>
}

pub view ClaimTerms(file: Overview, newer: Terms?) {
  if newer is some(current) { <NewerTerms id={file.id} current={current}/> }
  <TermsSheet shown={file.terms}/>
}

view NewerTerms(id: Text, current: Terms) {
  live decision = calls.deciding_on(current)

  <div class="alert spread">
    <span>
      "The " <a href="/terms">"current terms"</a> " differ from this claim's, which are below."
    </span>
    <button
      on.click={
        detail = "Its items will be valued afresh, and it can't go back to these terms."
        if await dialog.confirm(
          "Move this claim to the current terms?",
          detail: detail,
          accept: "Move it",
        ) {
          await Server.claims.apply_current_terms(id, @decision.seen)
        }
      }
    >
      "Apply the current terms"
    </button>
  </div>
}

// Staff see these so that they can notice one loss that has been reported as two.
pub view OtherClaims(others: List<Summary>) {
  if others.is_empty() { return }
  <div class="card stack other-claims">
    <h2>"Their other claims"</h2>
    for other in others {
      <div class="spread">
        <div class="captioned">
          <a href="/claims/{other.id}">{other.loss.cause.label}</a>
          <small>"{locale.date(other.loss.date)} · {dollars(other.paid)} paid"</small>
        </div>
        <StatusBadge status={other.status}/>
      </div>
    }
  </div>
}
