// The forms that the People screen opens.
import editing { Draft }
import widgets/dialog
import widgets/toasts
import ../../src/people { Person }
import ../../src/roles { Role }
import ./layout { Field }
import ./typed { Typed }
import ./wording { role_label }

pub view InviteDialog(on.close) {
  <dialog.Dialog aria-label="Invitation" on.close={on.close()}>
    <form
      on.submit={
        await Server.people.invite(form)
        toasts.show("The invitation is on its way.", kind: :success)
        on.close()
      }
    >
      <h2>"Invite someone"</h2>
      <Field label="Their name" name="name" required autocomplete="off"/>
      <Field label="Their email" name="email" type="email" required autocomplete="off"/>
      <label>
        "Their role"
        <select name="role">
          for role in Role.all { <option value={role}>{role_label(role)}</option> }
        </select>
      </label>
      <p class="muted">"A manager can demote or disable any other manager, including you."</p>
      <footer>
        <button type="button" on.click={on.close()}>"Cancel"</button>
        <button class="primary">"Invite"</button>
      </footer>
    </form>
  </dialog.Dialog>
}

pub view LimitDialog(person: Person, on.close) {
  var draft = Draft.of(person.signing_limit)

  <dialog.Dialog aria-label="Signing authority" on.close={on.close()}>
    <form
      edits={edit @draft}
      key={person.id}
      on.submit={
        await Server.people.set_signing_limit(person.id, form)
        on.close()
      }
    >
      <h2><Typed text={person.name}/>"'s signing limit"</h2>
      <p class="muted">
        "They can sign a settlement only if all that's paid on the claim stays within this, "
        "and still would if that settlement's items were all accepted as listed. "
        "Leave it blank, and they can't sign at all."
      </p>
      <Field label="Limit in dollars" inputmode="decimal" value={edit @draft}/>
      <footer>
        <button type="button" on.click={on.close()}>"Cancel"</button>
        <button class="primary">"Save"</button>
      </footer>
    </form>
  </dialog.Dialog>
}
