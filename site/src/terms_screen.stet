// The deductible, wear rates and category limits. Everyone can read them, and a manager edits them.
import editing { Draft }
import extra/data_table
import widgets/toasts
import ../../share/money { dollars }
import ../../share/terms { Cover, Terms }
import ../../src/account
import ../../src/policy
import ./layout { Shell }
import ./pictures { CategoryIcon }
import ./wording { percent }

view TermsScreen() at "/terms" in Shell {
  live current = await Server.policy.current()
  live role = await Server.account.my_role()

  <title>"Policy terms"</title>
  <main class="flow medium">
    <hgroup>
      <h1>"Policy terms"</h1>
      <p>"These apply to losses reported from now on. An earlier claim keeps its own."</p>
    </hgroup>
    if @role is :manager { <TermsForm current={@current}/> } else { <TermsSheet shown={@current}/> }
  </main>
}

pub view TermsSheet(shown: Terms) {
  <Deductible><strong class="figure">{dollars(shown.deductible)}</strong></Deductible>
  <CoverTable covers={shown.covers}>
    view rate(cover) { {percent(cover.wear_rate)} }
    view limit(cover) { {dollars(cover.limit)} }
  </CoverTable>
}

view TermsForm(current: Terms) {
  var draft = Draft.of(current)

  <form
    edits={edit @draft}
    key={1}
    on.submit={
      await Server.policy.change(form)
      toasts.show("The terms are saved.", kind: :success)
    }
  >
    <Deductible>
      <div>
        <label class="input amount">
          <span>"$"</span>
          <input aria-label="Deductible" inputmode="decimal" value={edit @draft.deductible}/>
        </label>
      </div>
    </Deductible>
    // The current terms list every category in order, so a category's number is its position.
    <CoverTable covers={current.covers}>
      view rate(cover) {
        <label class="input amount">
          <input
            aria-label="Yearly wear for {cover.category.label}"
            inputmode="decimal"
            value={edit @draft.covers[Int(cover.category)].wear_rate}
          />
          <span>"%"</span>
        </label>
      }
      view limit(cover) {
        <label class="input amount">
          <span>"$"</span>
          <input
            aria-label="Limit for {cover.category.label}"
            inputmode="decimal"
            value={edit @draft.covers[Int(cover.category)].limit}
          />
        </label>
      }
    </CoverTable>
    <footer><button class="primary">"Save the terms"</button></footer>
  </form>
}

view Deductible(children: view()) {
  <div class="card spread">
    <div>
      <h2>"The deductible"</h2>
      <p class="muted">"The part that the policyholder bears. It's taken once for each loss."</p>
    </div>
    children()
  </div>
}

view CoverTable(covers: List<Cover>, rate: view(Cover), limit: view(Cover)) {
  live columns = [
    data_table.column("category", "Category", sortable: false),
    data_table.column("wear_rate", "Wear each year", sortable: false),
    data_table.column("limit", "Limit for each loss", sortable: false),
  ]
  live table = data_table.table(covers, cover => cover.category.name, @columns)

  <data_table.Table table={@table} label="Categories">
    view cell(cover, field) {
      match field {
        "wear_rate" => rate(cover)
        "limit" => limit(cover)
        else => <div class="with-icon">
          <CategoryIcon category={cover.category}/>{cover.category.label}
        </div>
      }
    }
  </data_table.Table>
}
