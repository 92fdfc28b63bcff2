// The form that opens a claim.
import calls
import editing { Draft }
import locale
import router
import widgets/dialog
import ../../share/losses { Cause, Loss, near_claim_code }
import ../../src/claims { NearClaim }
import ./layout { Field, Shell }
import ./typed { QuotingNotices, Typed }

view ReportScreen() at "/report" in Shell {
  var draft = Draft<Loss>.blank()
  var warned_of: List<NearClaim> = []
  var is_warned_again = false

  fn report(loss: Loss, shown_ids: List<Text>) {
    id = await Server.claims.report(loss, shown_ids) catch refusal {
      // An open warning would hide an error, and a fresh one should be read from the top.
      @warned_of = []
      if refusal.code != near_claim_code { fail refusal }
      @warned_of = await Server.claims.near_day(loss.date)
      @is_warned_again = not shown_ids.is_empty()
      if @warned_of.is_empty() {
        fail calls.invalid("Your claims have just changed. Please try again.")
      }

      return
    }

    router.replace("/claims/{id}")
  }

  <title>"Report a loss"</title>
  <main class="flow narrow">
    <hgroup>
      <h1>"Report a loss"</h1>
      <p>"We're sorry that this has happened. Tell us about it, and then list what was ruined."</p>
    </hgroup>
    <form class="card" edits={edit @draft} key={1} on.submit={await report(form)}>
      <LossFields loss={edit @draft}/>
      <footer>
        <button type="button" on.click={router.push("/")}>"Cancel"</button>
        <button class="primary">"Open the claim"</button>
      </footer>
      if not @warned_of.is_empty() {
        <Warning near={@warned_of} is_again={@is_warned_again} on.close={@warned_of = []}/>
      }
    </form>
  </main>
}

// This goes inside the report's form, so going on sends that again, with the ids that are shown.
view Warning(near: List<NearClaim>, is_again: Bool, on.close) {
  live count = if near.size == 1 { "a claim" } else { "{near.size} claims" }

  <dialog.AlertDialog aria-label="Is this the same loss?" class="same-loss" on.close={on.close()}>
    <h2>"Is this the same loss?"</h2>
    if is_again {
      <p class="alert warning" role="alert">"There's now another claim. Please look again."</p>
    }
    <p>"You already have {@count} within a week of that day."</p>
    <ul class="list">
      for other in near {
        <li>
          <div>
            // A new tab leaves what they've typed in this one.
            <a href="/claims/{other.id}" target="_blank">{other.reference}</a>
            " · {other.loss.cause.label}"
            <small>"{locale.date(other.loss.date)} · " <Typed text={other.loss.address}/></small>
          </div>
          <input type="hidden" name="shown_ids" value={other.id}/>
        </li>
      }
    </ul>
    <p>
      "Belongings from the same loss "
      if near.size > 1 { "as one of these " }
      "should be added to that claim. A separate claim has its own deductible, and may have to "
      "wait for a manager."
    </p>
    <footer>
      <button type="button" class="primary" on.click={on.close()}>"Go back"</button>
      <button>"This is a separate loss"</button>
    </footer>
  </dialog.AlertDialog>
}

pub view LossFields(edit loss: Draft<Loss>) {
  <div class="field-row">
    <div>
      <label>
        "Cause"
        <select value={edit @loss.cause}>
          for cause in Cause.all { <option value={cause.name}>{cause.label}</option> }
        </select>
      </label>
    </div>
    // With no `min`, a year such as 0024 wouldn't reach the server, which gives the earliest day.
    <Field label="Day it happened" type="date" min="0001-01-01" value={edit @loss.date} required/>
  </div>
  <Field
    label="Address of the home"
    value={edit @loss.address}
    autocomplete="street-address"
    required
  />
  <div>
    <label>"What happened" <textarea rows="4" value={edit @loss.story} required></textarea></label>
  </div>
  <QuotingNotices/>
}
