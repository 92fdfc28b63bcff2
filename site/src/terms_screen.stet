// The deductible, the replacement period, and each category's wear and limit. Everyone can read
// them, and a manager edits them.
import editing { Draft }
import extra/data_table
import widgets/toasts
import ../../share/money { dollars }
import ../../share/terms { Category, Terms }
import ../../src/account
import ../../src/policy
import ./layout { Shell }
import ./pictures { CategoryIcon }
import ./wording { days, percent }

view TermsScreen() at "/terms" in Shell {
  live current = await Server.policy.current()
  live role = await Server.account.my_role()

  <title>"Policy terms"</title>
  <main class="flow medium">
    <hgroup>
      <h1>"Policy terms"</h1>
      <p>"These apply to losses reported from now on. An earlier claim keeps its own."</p>
    </hgroup>
    if @role is :manager { <TermsForm current={@current}/> } else { <TermsSheet shown={@current}/> }
  </main>
}

fn columns() -> List<data_table.Column> {
  [
    data_table.column("category", "Category", sortable: false),
    data_table.column("wear_rate", "Wear each year", sortable: false),
    data_table.column("wear_ceiling", "Wear ceiling", sortable: false),
    data_table.column("limit", "Limit for each loss", sortable: false),
  ]
}

pub view TermsSheet(shown: Terms) {
  live table = data_table.table(shown.covers, cover => cover.category.name, columns())

  <Deductible><strong class="figure">{dollars(shown.deductible)}</strong></Deductible>
  <ReplacementPeriod>
    <strong class="figure">{days(shown.replacement_days)}</strong>
  </ReplacementPeriod>
  <data_table.Table table={@table} label="Categories">
    view cell(cover, field) {
      match field {
        "wear_rate" => "{percent(cover.wear_rate)}"
        "wear_ceiling" => "{percent(cover.wear_ceiling)}"
        "limit" => "{dollars(cover.limit)}"
        else => <CategoryName category={cover.category}/>
      }
    }
  </data_table.Table>
}

view TermsForm(current: Terms) {
  var draft = Draft.of(current)
  live table = data_table.table(current.covers, cover => cover.category.name, columns())

  <form
    edits={edit @draft}
    key={1}
    on.submit={
      await Server.policy.change(form)
      toasts.show("The terms are saved.", kind: :success)
    }
  >
    <Deductible>
      <div><DollarField aria-label="Deductible" value={edit @draft.deductible}/></div>
    </Deductible>
    <ReplacementPeriod>
      <div><DaysField aria-label="Replacement period" value={edit @draft.replacement_days}/></div>
    </ReplacementPeriod>
    <data_table.Table table={@table} label="Categories">
      view cell(cover, field) {
        // The current terms list every category in order, so a category's number is its position.
        (i, name) = (Int(cover.category), cover.category.label)
        match field {
          "wear_rate" => <PercentField
            aria-label="Yearly wear for {name}"
            value={edit @draft.covers[i].wear_rate}
          />
          "wear_ceiling" => <PercentField
            aria-label="Wear ceiling for {name}"
            value={edit @draft.covers[i].wear_ceiling}
          />
          "limit" => <DollarField
            aria-label="Limit for {name}"
            value={edit @draft.covers[i].limit}
          />
          else => <CategoryName category={cover.category}/>
        }
      }
    </data_table.Table>
    <footer><button class="primary">"Save the terms"</button></footer>
  </form>
}

view DollarField(...input) {
  <label class="input amount"><span>"$"</span><input inputmode="decimal" .../></label>
}

view PercentField(...input) {
  <label class="input amount"><input inputmode="decimal" .../><span>"%"</span></label>
}

view DaysField(...input) {
  <label class="input amount"><input inputmode="numeric" .../><span>"days"</span></label>
}

view Deductible(children: view()) {
  <div class="card spread">
    <div>
      <h2>"The deductible"</h2>
      <p class="muted">"The part that the policyholder bears. It's taken once for each loss."</p>
    </div>
    children()
  </div>
}

view ReplacementPeriod(children: view()) {
  <div class="card spread">
    <div>
      <h2>"The replacement period"</h2>
      <p class="muted">
        "Wear is paid back on what's replaced this soon after the loss. With 0, it isn't."
      </p>
    </div>
    children()
  </div>
}

view CategoryName(category: Category) {
  <div class="with-icon"><CategoryIcon category={category}/>{category.label}</div>
}
