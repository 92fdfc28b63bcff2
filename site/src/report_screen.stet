// The form that opens a claim.
import editing { Draft }
import router
import ../../share/losses { Cause, Loss }
import ../../src/claims
import ./layout { Field, Shell }

view ReportScreen() at "/report" in Shell {
  var draft = Draft<Loss>.blank()

  <title>"Report a loss"</title>
  <main class="flow narrow">
    <hgroup>
      <h1>"Report a loss"</h1>
      <p>"We're sorry that this has happened. Tell us about it, and then list what was ruined."</p>
    </hgroup>
    <form
      class="card"
      edits={edit @draft}
      key={1}
      on.submit={
        id = await Server.claims.report(form)
        router.replace("/claims/{id}")
      }
    >
      <LossFields loss={edit @draft}/>
      <footer>
        <button type="button" on.click={router.push("/")}>"Cancel"</button>
        <button class="primary">"Open the claim"</button>
      </footer>
    </form>
  </main>
}

pub view LossFields(edit loss: Draft<Loss>) {
  <div class="field-row">
    <div>
      <label>
        "Cause"
        <select value={edit @loss.cause}>
          for cause in Cause.all { <option value={cause.name}>{cause.label}</option> }
        </select>
      </label>
    </div>
    <Field label="Day it happened" type="date" value={edit @loss.date} required/>
  </div>
  <Field
    label="Address of the home"
    value={edit @loss.address}
    autocomplete="street-address"
    required
  />
  <div>
    <label>"What happened" <textarea rows="4" value={edit @loss.story} required></textarea></label>
  </div>
}
