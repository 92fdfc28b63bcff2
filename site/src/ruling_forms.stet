// How an adjuster accepts, corrects or declines items.
import calls { Seen }
import editing { Draft }
import icons { Icon }
import widgets/dialog
import widgets/tabs
import ../../share/items { Item, Tally }
import ../../share/money { dollars }
import ../../share/receipts { Purchase, Receipt }
import ../../src/overview { Entry, Overview }
import ../../src/rulings
import ./belonging_fields { BelongingFields }
import ./receipt_forms { PurchaseFields }
import ../../share/belongings { Belonging }

pub view AcceptRestButton(file: Overview) {
  live waiting = file.entries.filter(it => it.item.is_waiting())
  live decision = calls.deciding_on(@waiting.map(it => copy it.item))

  if @waiting.size > 1 {
    <button
      on.click={
        tally = Tally(@waiting.map(it => copy it.item))
        question = "Accept {tally.words()} as they're listed?"
        opening = if tally.receipts == 0 { "After wear" } else { "In all" }
        detail = "{opening}, they're worth {dollars(@waiting.sum(it => it.value))}."
        if await dialog.confirm(question, detail: detail, accept: "Accept them") {
          await Server.rulings.accept_rest(file.id, @decision.seen)
        }
      }
    >
      <Icon name={icons.check_check}/>"Accept all that are waiting"
    </button>
  }
}

pub view RulingButtons(id: Text, entry: Entry, on.open) {
  live description = entry.description
  live decision = calls.deciding_on(entry.item)

  <div class="row-buttons">
    if entry.item.is_waiting() {
      <button
        class="ghost icon"
        aria-label="Accept {@description}"
        data-tip="Accept as listed"
        on.click={await Server.rulings.accept(id, entry.id, @decision.seen)}
      >
        <Icon name={icons.check}/>
      </button>
    }
    <button
      class="ghost icon"
      aria-label="Rule on {@description}"
      data-tip="Correct or decline"
      on.click={on.open()}
    >
      <Icon name={icons.gavel}/>
    </button>
  </div>
}

table Choice | label: Str {
  accept     | "Accept"
  correct    | "Correct"
  decline    | "Decline"
}

pub view RulingPanel(file: Overview, entry: Entry, on.done) {
  live decision = calls.deciding_on(entry.item)
  var choice = Choice.accept
  var opened = Set<Choice>()

  <tabs.Tabs
    id="ruling"
    aria-label="Ruling"
    items={Choice.all}
    selected={@choice}
    on.select={
      @choice = value
      @opened.add(value)
    }
  >
    view label(tab) { {tab.label} }
  </tabs.Tabs>
  <tabs.Panel id="ruling">
    if @choice is :accept {
      <div class="row">
        <button
          class="primary"
          on.click={
            await Server.rulings.accept(file.id, entry.id, @decision.seen)
            on.done()
          }
        >
          "Accept as listed"
        </button>
        if entry.item.ruling is not none {
          <button
            on.click={
              await Server.rulings.take_back(file.id, entry.id, @decision.seen)
              on.done()
            }
          >
            "Take back the ruling"
          </button>
        }
      </div>
    }

    // Once a form has been opened it's only hidden, so that what was typed isn't lost.
    if @opened.has(:correct) {
      <div hidden={@choice is not :correct}>
        match entry.item.shown() {
          :belonging(figures) => <CorrectionForm
            file={file}
            entry={entry}
            figures={figures}
            seen={@decision.seen}
            on.done={on.done()}
          />
          :receipt(figures) => <ReceiptCorrectionForm
            file={file}
            entry={entry}
            figures={figures}
            seen={@decision.seen}
            on.done={on.done()}
          />
        }
      </div>
    }
    if @opened.has(:decline) {
      <form
        hidden={@choice is not :decline}
        on.submit={
          await Server.rulings.decline(file.id, entry.id, @decision.seen, form)
          on.done()
        }
      >
        <ReasonField/>
        <footer>
          <button class="danger">
            "Decline this {if entry.item.listed is :receipt(_) { "receipt" } else { "item" }}"
          </button>
        </footer>
      </form>
    }
  </tabs.Panel>
}

view CorrectionForm(file: Overview, entry: Entry, figures: Belonging, seen: Seen<Item>, on.done) {
  var draft = Draft<Belonging>.blank().preset((edit blank) => blank.set(figures))

  <form
    edits={edit @draft}
    key={entry.id}
    on.submit={
      await Server.rulings.correct(file.id, entry.id, seen, form)
      on.done()
    }
  >
    <BelongingFields belonging={edit @draft} under={file.terms}/>
    <ReasonField/>
    <footer><button class="primary">"Accept as corrected"</button></footer>
  </form>
}

view ReceiptCorrectionForm(
  file: Overview,
  entry: Entry,
  figures: Receipt,
  seen: Seen<Item>,
  on.done,
) {
  var draft = Draft<Purchase>.blank().preset((edit blank) => blank.set(figures.purchase))

  <form
    edits={edit @draft}
    key={entry.id}
    on.submit={
      await Server.rulings.correct_receipt(file.id, entry.id, seen, form)
      on.done()
    }
  >
    <PurchaseFields
      purchase={edit @draft}
      settled={figures.settled}
      replaced_before={entry.replaced_before}
      under={file.terms}
      has_day={false}
    />
    <ReasonField/>
    <footer><button class="primary">"Accept as corrected"</button></footer>
  </form>
}

view ReasonField() {
  <div>
    <label>
      "Reason, for the policyholder" <textarea name="reason" rows="2" required></textarea>
    </label>
  </div>
}
