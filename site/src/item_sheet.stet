// One item in full: what was listed, the ruling, and how its value was worked out.
import icons { Icon }
import widgets/dialog
import ../../share/items { Listing }
import ../../share/receipts { Receipt }
import ../../share/terms { Terms }
import ../../src/overview { Entry, Overview }
import ./belonging_fields { WearSentence }
import ./item_photos { ItemPhotos, PhotoDrop }
import ./pictures { StageBadge }
import ./receipt_forms { ReceiptSentence }
import ./ruling_forms { RulingPanel }
import ./typed { BelongingTitle, ListingTitle, Typed }
import ./wording { progress_words }

pub view ItemSheet(file: Overview, entry: Entry, on.close) {
  live item = entry.item

  <dialog.Sheet side={:right} aria-label="Item" class="roomy" on.close={on.close()}>
    <div class="stack">
      <div class="sheet-title">
        <h2><ListingTitle listed={@item.listed}/></h2>
        <StageBadge entry={entry}/>
        <button class="ghost icon" aria-label="Close" on.click={on.close()}>
          <Icon name={icons.x}/>
        </button>
      </div>
      <ItemPhotos id={file.id} entry={entry}/>
      if file.may_list and entry.settlement is none { <PhotoDrop id={file.id} item_id={entry.id}/> }
      <Valuation heading="As listed" figures={@item.listed} entry={entry} under={file.terms}/>
      if @item.ruling is some(:corrected(correction)) {
        <Valuation
          heading="As corrected"
          figures={correction.figures}
          entry={entry}
          under={file.terms}
        />
      }
      if @item.ruling?.reason() is some(reason) {
        <p class="reason">"The adjuster says: " <Typed text={reason}/></p>
      }
      if entry.progress is some(progress) { <p>"{progress_words(progress)}."</p> }
      if entry.settlement is some(number) {
        <a href="/claims/{file.id}/settlements/{number}">"See it in settlement {number}"</a>
      }
      if @item.listed is :receipt(receipt) { <SettledItem file={file} receipt={receipt}/> }
      if entry.may_rule {
        <RulingPanel file={file} entry={entry} on.done={on.close()}/>
      }
    </div>
  </dialog.Sheet>
}

view Valuation(heading: Str, figures: Listing, entry: Entry, under: Terms) {
  <div class="working">
    <h3>"{heading}, under {figures.subject().category.label}"</h3>
    <p>
      match figures {
        :belonging(belonging) => <WearSentence belonging={belonging} under={under}/>
        :receipt(receipt) => <ReceiptSentence
          receipt={receipt}
          replaced_before={entry.replaced_before}
          under={under}
        />
      }
    </p>
  </div>
}

// The item that a receipt replaces.
view SettledItem(file: Overview, receipt: Receipt) {
  entry = file.entries.first_where(it => it.id == receipt.item_id) else return

  <div class="working settled-item">
    <h3>"The settled item: " <BelongingTitle belonging={receipt.settled}/></h3>
    <p><WearSentence belonging={receipt.settled} under={file.terms}/></p>
    if entry.progress is some(progress) { <p>"{progress_words(progress)}."</p> }
  </div>
  <ItemPhotos id={file.id} entry={entry}/>
}
