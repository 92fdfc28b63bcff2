// A claim's belongings and receipts, each with what it's worth.
import icons { Icon }
import extra/data_table
import ../../share/items { Listing }
import ../../share/money { dollars }
import ../../src/overview { Entry, Overview }
import ./item_sheet { ItemSheet }
import ./listing_forms { ItemEditor, ListingBar, ListingButtons }
import ./pictures { CategoryIcon, StageBadge }
import ./receipt_forms { NewReceiptDialog, ReceiptEditor }
import ./ruling_forms { AcceptRestButton, RulingButtons }
import ./typed { ListingTitle, Typed }
import ./wording { age, progress_words, purchase_words }

pub view ItemsTable(file: Overview) {
  live has_receipts = file.entries.any(it => it.item.listed is :receipt(_))
  live columns = [
    data_table.column("description", "Item", cell_class: "wrap", also_shows: ["listed_as"]),
    data_table.column("replacement", "To replace"),
    data_table.column("value", if @has_receipts { "Worth" } else { "After wear" }),
    data_table.column("stage", "Status", has_data: false),
    data_table.actions_column("Actions", 120),
  ]
  live table = data_table.table(file.entries, entry => entry.id, @columns)
  var editing_id = ""
  var open_id = ""
  var replacing_id = ""

  <div class="row">
    if file.may_list { <ListingBar file={file}/> }
    if file.may_decide { <AcceptRestButton file={file}/> }
    if file.entries.size > 10 or @table.shown_query.is_filtered() {
      <div class="end"><data_table.Search table={@table}/></div>
    }
  </div>
  <data_table.Table
    table={@table}
    label="Belongings"
    empty="Nothing has been listed yet."
    class="items"
  >
    view cell(entry, field) {
      match field {
        "replacement" => "{dollars(entry.replacement)}"
        "value" => <strong>{dollars(entry.value)}</strong>
        "stage" => <StageBadge entry={entry}/>
        "actions" => if entry.may_change {
          <ListingButtons
            id={file.id}
            entry={entry}
            on.change={@editing_id = entry.id}
            on.open={@open_id = entry.id}
          />
        } else if entry.may_rule {
          <RulingButtons id={file.id} entry={entry} on.open={@open_id = entry.id}/>
        } else if entry.may_add_receipt {
          <div class="row-buttons">
            <button
              class="ghost icon"
              aria-label="Add a receipt for {entry.description}"
              data-tip="Add a receipt"
              on.click={@replacing_id = entry.id}
            >
              <Icon name={icons.receipt}/>
            </button>
          </div>
        }
        else => <ItemName entry={entry} on.open={@open_id = entry.id}/>
      }
    }
  </data_table.Table>
  if file.entries.size > 25 or @table.page_count > 1 { <data_table.Footer table={@table}/> }

  if file.entries.first_where(it => it.id == @editing_id) is some(entry) {
    match entry.item.listed {
      :belonging(listed) => <ItemEditor
        file={file}
        entry={entry}
        listed={listed}
        on.close={@editing_id = ""}
      />
      :receipt(receipt) => <ReceiptEditor
        file={file}
        entry={entry}
        receipt={receipt}
        on.close={@editing_id = ""}
      />
    }
  }
  if file.entries.first_where(it => it.id == @replacing_id) is some(entry)
      and entry.item.counted() is some(:belonging(settled))
      and entry.progress is some(progress) {
    <NewReceiptDialog
      file={file}
      entry={entry}
      settled={settled}
      progress={progress}
      on.close={@replacing_id = ""}
    />
  }
  if file.entries.first_where(it => it.id == @open_id) is some(entry) {
    <ItemSheet file={file} entry={entry} on.close={@open_id = ""}/>
  }
}

view ItemName(entry: Entry, on.open) {
  live shown = entry.item.shown()
  live category = @shown.subject().category

  <div class="with-icon">
    if @shown is :receipt(_) {
      <span class="tile"><Icon name={icons.receipt}/></span>
    } else {
      <CategoryIcon category={@category}/>
    }
    <div>
      <button class="plain item-title" on.click={on.open()}><ListingTitle listed={@shown}/></button>
      <small>
        "{@category.label} · {details_of(@shown)}"
        if not entry.photo_ids.is_empty() {
          " · {entry.photo_ids.size.with_noun("photo", "photos")}"
        }
      </small>
      if entry.progress is some(progress) {
        <small class="replaced">{progress_words(progress)}</small>
      }
      if entry.item.ruling?.reason() is some(reason) {
        <small class="reason"><Typed text={reason}/></small>
      }
    </div>
  </div>
}

fn details_of(listed: Listing) -> Text {
  :receipt(receipt) = listed else return age(listed.subject())
  "{purchase_words(receipt.purchase)} · Settled at {dollars(receipt.settled.price)} each"
}
