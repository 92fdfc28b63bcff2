// One item in full: what was listed, the ruling, and how its value was worked out.
import icons { Icon }
import widgets/dialog
import ../../share/belongings { Belonging }
import ../../share/terms { Terms }
import ../../src/overview { Entry, Overview }
import ./belonging_fields { WearSentence }
import ./item_photos { ItemPhotos, PhotoDrop }
import ./items_table { StageBadge }
import ./ruling_forms { RulingPanel }
import ./wording { title_of }

pub view ItemSheet(file: Overview, entry: Entry, on.close) {
  live item = entry.item

  <dialog.Sheet side={:right} aria-label="Item" class="roomy" on.close={on.close()}>
    <div class="stack">
      <div class="sheet-title">
        <h2>{title_of(@item.listed.subject())}</h2>
        <StageBadge entry={entry}/>
        <button class="ghost icon" aria-label="Close" on.click={on.close()}>
          <Icon name={icons.x}/>
        </button>
      </div>
      <ItemPhotos id={file.id} entry={entry}/>
      if file.may_list and entry.settlement is none { <PhotoDrop id={file.id} item_id={entry.id}/> }
      <Valuation heading="As listed" belonging={@item.listed.subject()} under={file.terms}/>
      if @item.ruling is some(:corrected(correction)) {
        <Valuation
          heading="As corrected"
          belonging={correction.figures.subject()}
          under={file.terms}
        />
      }
      if @item.ruling?.reason() is some(reason) {
        <p class="reason">"The adjuster says: {reason}"</p>
      }
      if entry.settlement is some(number) {
        <a href="/claims/{file.id}/settlements/{number}">"See it in settlement {number}"</a>
      }
      if entry.may_rule {
        <RulingPanel file={file} entry={entry} on.done={on.close()}/>
      }
    </div>
  </dialog.Sheet>
}

view Valuation(heading: Str, belonging: Belonging, under: Terms) {
  <div class="working">
    <h3>"{heading}, under {belonging.category.label}"</h3>
    <p><WearSentence belonging={belonging} under={under}/></p>
  </div>
}
