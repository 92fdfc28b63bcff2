// How a policyholder adds, changes, removes and sends their belongings.
import calls
import editing { Draft }
import icons { Icon }
import widgets/dialog
import widgets/toasts
import ../../share/belongings { Belonging }
import ../../share/items { Tally }
import ../../src/listing
import ../../src/overview { Entry, Overview }
import ./belonging_fields { BelongingFields }
import ./typed { Typed }

pub view ListingBar(file: Overview) {
  live drafts = file.entries.filter(it => not it.item.is_sent())
  live draft_ids = @drafts.map(it => copy it.id)
  var is_adding = false

  <button class.primary={file.entries.is_empty()} on.click={@is_adding = true}>
    <Icon name={icons.plus}/>"Add belongings"
  </button>
  if not @draft_ids.is_empty() {
    <button
      class="primary"
      on.click={
        await Server.listing.send(file.id, @draft_ids)
        toasts.show("Sent. An adjuster will rule on each item.", kind: :success)
      }
    >
      "Send {Tally(@drafts.map(it => copy it.item)).words()} to an adjuster"
    </button>
  }
  if @is_adding {
    <NewItemDialog file={file} on.close={@is_adding = false}/>
  }
}

// This stays open after each item, since people list a whole room at a time.
view NewItemDialog(file: Overview, on.close) {
  var draft = Draft<Belonging>.blank()
  var last_added: Text? = none

  <dialog.Dialog aria-label="New belonging" class="roomy" on.close={on.close()}>
    <form
      edits={edit @draft}
      key={file.id}
      on.submit={
        _ = await Server.listing.add(file.id, form)
        @last_added = @draft.description.text()
        form.reset()
        Window.focus("description")
      }
    >
      <h2>"What was ruined?"</h2>
      <BelongingFields belonging={edit @draft} under={file.terms}/>
      <p role="status" class="success">
        if @last_added is some(description) {
          "Added “" <Typed text={description}/> "”. Is there anything else?"
        }
      </p>
      <footer>
        <button type="button" on.click={on.close()}>"Close"</button>
        <button class="primary">"Add to the list"</button>
      </footer>
    </form>
  </dialog.Dialog>
}

pub view ItemEditor(file: Overview, entry: Entry, listed: Belonging, on.close) {
  var draft = Draft.of(listed)

  <dialog.Dialog aria-label="Change a belonging" class="roomy" on.close={on.close()}>
    <form
      edits={edit @draft}
      key={entry.id}
      on.submit={
        await Server.listing.change(file.id, entry.id, form)
        on.close()
      }
    >
      <h2>"Change a belonging"</h2>
      <BelongingFields belonging={edit @draft} under={file.terms}/>
      <footer>
        <button type="button" on.click={on.close()}>"Cancel"</button>
        <button class="primary">"Save"</button>
      </footer>
    </form>
  </dialog.Dialog>
}

pub view ListingButtons(id: Text, entry: Entry, on.change, on.open) {
  live description = entry.description
  live decision = calls.deciding_on(entry.item)

  <div class="row-buttons">
    <button
      class="ghost icon"
      aria-label="Photos of {@description}"
      data-tip="Photos"
      on.click={on.open()}
    >
      <Icon name={icons.camera}/>
    </button>
    <button
      class="ghost icon"
      aria-label="Change {@description}"
      data-tip="Change"
      on.click={on.change()}
    >
      <Icon name={icons.pencil}/>
    </button>
    <button
      class="ghost icon"
      aria-label="Remove {@description}"
      data-tip="Remove"
      on.click={
        if await dialog.confirm(
          "Remove “{@description}”?",
          accept: "Remove",
          is_destructive: true,
        ) {
          await Server.listing.remove(id, entry.id, @decision.seen)
        }
      }
    >
      <Icon name={icons.trash_2}/>
    </button>
  </div>
}
