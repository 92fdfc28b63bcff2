// A claim's belongings, each with its value after wear.
import extra/data_table
import ../../src/overview { Entry, Overview }
import ./listing_forms { ItemEditor, ListingBar, ListingButtons }
import ./pictures { CategoryIcon }
import ./wording { age, dollars, title_of }

pub view ItemsTable(file: Overview) {
  live columns = [
    data_table.column("item.listed.description", "Item", cell_class: "wrap"),
    data_table.column("replacement", "To replace"),
    data_table.column("value", "After wear"),
    data_table.column("stage", "Status", has_data: false),
    data_table.actions_column("Actions", 88),
  ]
  live table = data_table.table(file.entries, entry => entry.id, @columns)
  var editing_id = ""

  if file.may_list { <ListingBar file={file}/> }
  <data_table.Table
    table={@table}
    label="Belongings"
    empty="Nothing has been listed yet."
    class="items"
  >
    view cell(entry, field) {
      match field {
        "replacement" => "{dollars(entry.replacement)}"
        "value" => <strong>{dollars(entry.value)}</strong>
        "stage" => <StageBadge entry={entry}/>
        "actions" => if file.may_list {
          <ListingButtons id={file.id} entry={entry} on.change={@editing_id = entry.id}/>
        }
        else => <ItemName entry={entry}/>
      }
    }
  </data_table.Table>
  if file.entries.size > 25 { <data_table.Footer table={@table}/> }

  if file.entries.first_where(it => it.id == @editing_id) is some(entry) {
    <ItemEditor file={file} entry={entry} on.close={@editing_id = ""}/>
  }
}

view ItemName(entry: Entry) {
  live listed = entry.item.listed

  <div class="with-icon">
    <CategoryIcon category={@listed.category}/>
    <div>
      <strong>{title_of(@listed)}</strong>
      <small>"{@listed.category.label} · {age(@listed)}"</small>
    </div>
  </div>
}

view StageBadge(entry: Entry) {
  if entry.item.is_sent() {
    <span class="badge warning">"Waiting"</span>
  } else {
    <span class="badge">"Not sent"</span>
  }
}
