// Each change to the terms, a signing limit or a role, with the newest first. For anyone but a
// manager the query is refused, and they get the error page.
import locale
import extra/data_table
import ../../share/money { Amount, dollars }
import ../../share/terms { Category, Terms }
import ../../src/record { Change, Party, Way }
import ../../src/roles { Role }
import ./layout { Shell }
import ./typed { Typed }
import ./wording { days, percent, role_label }

view RecordScreen(older: Text = "") at "/record" in Shell {
  live page = await Server.record.list(older)
  live columns = [
    data_table.column("at", "When", sortable: false),
    data_table.column("author.name", "Who", sortable: false, cell_class: "wrap"),
    data_table.column("whose", "Whose", sortable: false, cell_class: "wrap", has_data: false),
    data_table.column("change", "Change", sortable: false, cell_class: "wrap", has_data: false),
  ]
  live table = data_table.table(@page.lines, line => line.id, @columns)

  <title>"Record of changes"</title>
  <main class="flow">
    <hgroup>
      <h1>"Record of changes"</h1>
      <p>
        "Every change to the terms, a signing limit or a role. Only managers can read this, and nobody can edit it."
      </p>
    </hgroup>
    if not older.is_empty() { <a href="/record">"Back to the newest"</a> }
    <data_table.Table table={@table} label="Changes" empty="Nothing has been changed yet.">
      view cell(line, field) {
        match field {
          "at" => "{locale.date_time(line.at)}"
          "author.name" => if line.change is :role(_, _, _, :server_settings) {
            "The server's settings"
          } else {
            <PartyName party={line.author}/>
          }
          "whose" => match line.change {
            :terms(_, _) => "The policy's terms"
            :limit(whose, _, _) | :role(whose, _, _, _) => <PartyName party={whose}/>
          }
          else => <div>
            for words in describe(line.change) { <div class="change">{words}</div> }
          </div>
        }
      }
    </data_table.Table>
    if @page.older is some(cursor) { <a href="/record?older={cursor}">"Older"</a> }
  </main>
}

view PartyName(party: Party) {
  <div class="captioned party"><Typed text={party.name}/><small>{party.email}</small></div>
}

table way_label(way: Way) -> Str {
  :by_hand or :server_settings => "Role"
  :invitation                  => "Invitation"
  :withdrawal                  => "Invitation withdrawn"
}

fn describe(change: Change) -> List<Text> {
  match change {
    :terms(was, now) => differences(was, now)
    :limit(_, was, now) => [from_to("Signing limit", limit_text(was), limit_text(now))]
    :role(_, was, now, way) => [from_to(way_label(way), role_text(was), role_text(now))]
  }
}

fn differences(was: Terms, now: Terms) -> List<Text> {
  var figures: List<(Text, Text, Text)> = [
    ("Deductible", dollars(was.deductible), dollars(now.deductible)),
    ("Replacement period", days(was.replacement_days), days(now.replacement_days)),
  ]
  for category in Category.all {
    (earlier, later) = (was.cover(category), now.cover(category))
    figures.push(
      ("Yearly wear for {category.label}", percent(earlier.wear_rate), percent(later.wear_rate))
    )
    figures.push(
      (
        "Wear ceiling for {category.label}",
        percent(earlier.wear_ceiling),
        percent(later.wear_ceiling),
      )
    )
    figures.push(("Limit for {category.label}", dollars(earlier.limit), dollars(later.limit)))
  }

  figures.filter(it => it.1 != it.2).map(((what, from, to)) => from_to(what, from, to))
}

fn from_to(what: Str, was: Str, now: Str) -> Text { "{what}: from {was} to {now}" }

fn limit_text(limit: Amount?) -> Text { dollars(limit else return "none") }

fn role_text(role: Role?) -> Text { role_label(role else return "no account") }
