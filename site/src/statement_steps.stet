// The steps of a settlement, each explained in words and figures.
import fields
import extra/data_table
import ../../share/money { Usd, dollars }
import ../../share/receipts { ReceiptLine }
import ../../share/terms { Terms }
import ../../share/worksheets { ItemLine, Worksheet }
import ./typed { BelongingTitle }
import ./wording { purchase_words, wear_basis }

fn figure_column(field: Str, label: Str) -> data_table.Column {
  data_table.column(field, label, numeric: true, has_data: false)
}

data NumberedLine { position: Int, line: ItemLine }

NumberedLine is fields.Fields

pub view WearStep(sheet: Worksheet, under: Terms) {
  live columns = [
    data_table.column("item", "Item", cell_class: "wrap", has_data: false),
    figure_column("replacement", "To replace"),
    figure_column("wear", "Wear"),
    figure_column("value", "After wear"),
  ]
  live rows =
    List.filled_by(sheet.items.size, i => NumberedLine { position: i, line: sheet.items[i] })

  // Every line is on one page, so that a printout is complete.
  live one_page = data_table.Query { page_size: max(1, sheet.items.size) }
  live table = data_table.table(@rows, row => "{row.position}", @columns, @one_page)

  <section class="step wear-step">
    <h2><span>"1"</span>"Take off wear"</h2>
    <p>
      "Each item loses its category's rate for every year of its age, "
      if under.covers.any(it => it.wear_ceiling < 100) {
        "up to that category's ceiling."
      } else {
        "until nothing is left of its price."
      }
    </p>
    <data_table.Table table={@table} label="Wear" empty="No item was accepted.">
      view cell(row, field) {
        belonging = row.line.belonging
        match field {
          "replacement" => "{dollars(belonging.replacement())}"
          "wear" => "{dollars(row.line.value - belonging.replacement())}"
          "value" => <strong>{dollars(row.line.value)}</strong>
          else => <div class="captioned">
            <BelongingTitle belonging={belonging}/>
            <small>
              "{belonging.category.label}, {wear_basis(belonging, under.cover(belonging.category))}"
            </small>
          </div>
        }
      }
    </data_table.Table>
  </section>
}

data ReceiptRow { line: ReceiptLine }

ReceiptRow is fields.Fields

pub view ReceiptStep(step: Int, sheet: Worksheet, under: Terms) {
  live columns = [
    data_table.column("item", "Item", cell_class: "wrap", has_data: false),
    figure_column("wear", "Wear"),
    figure_column("shortfall", "Shortfall"),
    figure_column("value", "Worth"),
  ]
  live rows = sheet.receipts.map(line => ReceiptRow { line })
  live one_page = data_table.Query { page_size: max(1, sheet.receipts.size) }
  live table = data_table.table(@rows, row => row.line.receipt.item_id, @columns, @one_page)

  <section class="step receipt-step">
    <h2><span>"{step}"</span>"Pay wear back"</h2>
    <p>
      "A receipt is worth the wear that was taken off what it replaces, less any shortfall between "
      "the sum spent and the settled price. That's never below $0, and spending more adds nothing."
    </p>
    <data_table.Table table={@table} label="Receipts">
      view cell(row, field) {
        ReceiptLine { receipt, replaced_before, wear, shortfall, value } = row.line
        settled = receipt.settled
        match field {
          "wear" => "{dollars(wear)}"
          "shortfall" => "{dollars(-shortfall)}"
          "value" => <strong>{dollars(value)}</strong>
          else => <div class="captioned">
            <BelongingTitle belonging={settled}/>
            <small>
              "{settled.category.label}, {wear_basis(settled, under.cover(settled.category))}"
            </small>
            <small>
              "{purchase_words(receipt.purchase)}, against a settled price of {dollars(receipt.full_price())}"
              if replaced_before > 0 { ", with {replaced_before} replaced before" }
            </small>
          </div>
        }
      }
    </data_table.Table>
  </section>
}

pub view LimitStep(step: Int, sheet: Worksheet, under: Terms) {
  live columns = [
    data_table.column("category", "Category", sortable: false, cell_class: "wrap"),
    figure_column("worth", if sheet.receipts.is_empty() { "After wear" } else { "Worth" }),
    figure_column("over", "Over the limit"),
    figure_column("within", "Covered"),
  ]
  live rows = sheet.categories.filter(it => it.value > 0)
  live table = data_table.table(@rows, line => line.category.name, @columns)

  <section class="step limit-step">
    <h2><span>"{step}"</span>"Apply the limits"</h2>
    <p>"Each category has one limit for the whole loss, which all of its settlements share."</p>
    <data_table.Table table={@table} label="Limits" empty="Nothing counts toward a limit.">
      view cell(line, field) {
        limit = under.cover(line.category).limit
        match field {
          "worth" => "{dollars(line.value)}"
          "over" => <span class.warning={line.covered < line.value}>
            {dollars(line.covered - line.value)}
          </span>
          "within" => <strong>{dollars(line.covered)}</strong>
          else => <div class="captioned">
            {line.category.label}
            <small>
              "Limit of {dollars(limit)}"
              if line.limit_left < limit { ", with {dollars(line.limit_left)} left" }
            </small>
          </div>
        }
      }
    </data_table.Table>
  </section>
}

pub view DeductibleStep(step: Int, sheet: Worksheet, under: Terms, paid_before: Usd) {
  <section class="step deductible-step">
    <h2><span>"{step}"</span>"Subtract the deductible"</h2>
    <p>{explain_deductible(under.deductible, sheet.deductible_left, sheet.deductible)}</p>
    <p class="working">
      "{dollars(sheet.covered)} covered, less {dollars(sheet.deductible)}, leaves "
      <strong>{dollars(sheet.payment)}</strong>
      " to pay."
      if paid_before > 0 {
        " With the {dollars(paid_before)} paid before, the claim's running total is "
        <strong>{dollars(paid_before + sheet.payment)}</strong>
        "."
      }
    </p>
  </section>
}

fn explain_deductible(whole: Usd, left: Usd, taken: Usd) -> Text {
  if whole == 0 { return "This claim has no deductible." }
  var words = "The policyholder bears the first {dollars(whole)} of a loss, once."
  if left == 0 {
    words += " That has been taken already."
  } else if left < whole {
    words += " Of that, {dollars(whole - left)} has been taken already."
  }

  if taken < left {
    words += " The last {dollars(left - taken)} will come off any later settlement."
  }

  words
}

test "the deductible is explained, whether none, some or all of it was left" {
  opening = "The policyholder bears the first $500.00 of a loss, once."
  expect explain_deductible(0, 0, 0) == "This claim has no deductible."
  expect explain_deductible(500, 500, 500) == opening
  expect explain_deductible(500, 0, 0) == "{opening} That has been taken already."
  expect explain_deductible(500, 200, 150)
    == "{opening} Of that, $300.00 has been taken already. The last $50.00 will come off any later settlement."
}
