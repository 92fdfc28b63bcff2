// How a policyholder adds or changes a receipt, with what it's worth as it's filled in.
import editing { Draft }
import widgets/dialog
import widgets/toasts
import ../../share/money { dollars }
import ../../share/receipts { Purchase, Receipt }
import ../../share/belongings { Belonging }
import ../../share/terms { Terms }
import ../../src/overview { Entry, Overview, Progress }
import ../../src/replacing
import ./layout { Field }
import ./typed { BelongingTitle }
import ./wording { progress_words, purchase_words }

// `entry` is the settled item.
pub view NewReceiptDialog(
  file: Overview,
  entry: Entry,
  settled: Belonging,
  progress: Progress,
  on.close,
) {
  var draft = Draft<Purchase>.blank()

  <dialog.Dialog aria-label="New receipt" class="roomy" on.close={on.close()}>
    <form
      edits={edit @draft}
      key={entry.id}
      on.submit={
        _ = await Server.replacing.add(file.id, entry.id, form)
        toasts.show("The receipt is saved. Add a photo of it, and then send it.", kind: :success)
        await on.close()
      }
    >
      <hgroup>
        <h2>"A receipt for " <BelongingTitle belonging={settled}/></h2>
        <p>"{progress_words(progress)}."</p>
      </hgroup>
      <PurchaseFields
        purchase={edit @draft}
        settled={settled}
        replaced_before={progress.replaced}
        under={file.terms}
      />
      <footer>
        <button type="button" on.click={on.close()}>"Cancel"</button>
        <button class="primary">"Add the receipt"</button>
      </footer>
    </form>
  </dialog.Dialog>
}

pub view ReceiptEditor(file: Overview, entry: Entry, receipt: Receipt, on.close) {
  var draft = Draft.of(receipt.purchase)

  <dialog.Dialog aria-label="Change a receipt" class="roomy" on.close={on.close()}>
    <form
      edits={edit @draft}
      key={entry.id}
      on.submit={
        await Server.replacing.change(file.id, entry.id, form)
        on.close()
      }
    >
      <h2>"Change the receipt for " <BelongingTitle belonging={receipt.settled}/></h2>
      <PurchaseFields
        purchase={edit @draft}
        settled={receipt.settled}
        replaced_before={entry.replaced_before}
        under={file.terms}
      />
      <footer>
        <button type="button" on.click={on.close()}>"Cancel"</button>
        <button class="primary">"Save"</button>
      </footer>
    </form>
  </dialog.Dialog>
}

// An adjuster can't correct the day, so their form leaves it out.
pub view PurchaseFields(
  edit purchase: Draft<Purchase>,
  settled: Belonging,
  replaced_before: Int,
  under: Terms,
  has_day: Bool = true,
) {
  live left = settled.quantity - replaced_before

  <div class="field-row">
    <Field label="Number replaced" inputmode="numeric" value={edit @purchase.quantity} required/>
    <Field
      label="Spent in all, in dollars"
      inputmode="decimal"
      value={edit @purchase.spent}
      required
    />
  </div>
  if has_day {
    <Field label="Day of purchase" type="date" value={edit @purchase.day} required/>
  }
  <p class="working">
    match @purchase.value() {
      some(typed) if typed.quantity <= @left => <ReceiptSentence
        receipt={Receipt { item_id: "", settled, purchase: typed }}
        replaced_before={replaced_before}
        under={under}
      />
      some(_) => "That's more than the {@left} left to replace."
      none => "Fill these in to see what it's worth."
    }
  </p>
}

pub view ReceiptSentence(receipt: Receipt, replaced_before: Int, under: Terms) {
  live line = receipt.line(replaced_before, under)

  "{purchase_words(receipt.purchase)}. The wear of {dollars(@line.wear)}"
  if @line.shortfall > 0 {
    ", less the {dollars(@line.shortfall)} by which that falls short of {dollars(receipt.full_price())},"
  }
  " makes it worth "
  <strong>{dollars(@line.value)}</strong>
  " before the limits and the deductible."
}
