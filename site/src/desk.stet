// Everyone's claims, for staff. The one that has waited longest comes first.
import locale
import extra/data_table { Query }
import widgets/relative_time
import widgets/tabs
import ../../share/money { dollars }
import ../../src/lists { Desk, Summary, Tray }
import ../../src/roles { Role }
import ./pictures { CauseIcon, StatusBadge }
import ./typed { Typed }

table tray_label(tray: Tray) -> Str {
  :open       => "To do"
  :needs_mark => "Needs a mark"
  :not_sent   => "Not sent"
  :settled    => "Settled"
  :everything => "All"
}

pub view DeskView(
  work: Desk,
  role: Role,
  tray: Tray,
  query: Query,
  on.tray: Tray,
  on.query: Query,
) {
  live columns = [
    data_table.column("holder", "Policyholder", cell_class: "wrap"),
    data_table.column("loss.date", "Day of loss"),
    data_table.column("status", "Status"),
    data_table.column("waiting_since", "Sent"),
    data_table.column("paid", "Paid"),
    data_table.column("expected", "Expected total"),
  ]
  live table = data_table.table(
    work.page.rows,
    it => it.id,
    @columns,
    query,
    default_sort: "waiting_since",
    server_total: work.page.total,
    is_loading: work.page.query != query,
    on.query: on.query(value),
  )

  <title>"Claims desk"</title>
  <main class="flow">
    <h1>"Claims desk"</h1>
    <DeskTotals work={work} role={role}/>
    <div class="spread">
      <tabs.Tabs
        id="trays"
        aria-label="Trays"
        items={Tray.all.filter(it => it is not :needs_mark or role is :manager)}
        selected={tray}
        on.select={on.tray(value)}
      >
        view label(tab) { {tray_label(tab)} }
      </tabs.Tabs>
      <data_table.Search table={@table}/>
    </div>
    <tabs.Panel id="trays" class="stack">
      <data_table.Table table={@table} label="Claims" empty="There are no claims in this tray.">
        view cell(summary, field) {
          match field {
            "holder" => <ClaimName summary={summary}/>
            "loss.date" => "{locale.date(summary.loss.date)}"
            "status" => <div class="row">
              <StatusBadge status={summary.status}/>
              if summary.needs_reply { <span class="badge danger">"Needs a reply"</span> }
              if work.needs_mark.has(summary.id) {
                <span class="badge warning">"Waits for a mark"</span>
              }
            </div>
            "waiting_since" => if summary.waiting_since is some(since) {
              <relative_time.RelativeTime at={since} is_past={true}/>
            }
            "paid" => "{dollars(summary.paid)}"
            else => <div class="captioned">
              <strong>{dollars(summary.expected)}</strong>
              if summary.as_listed > summary.expected {
                <small>"{dollars(summary.as_listed)} as listed"</small>
              }
              if work.out_of_reach.has(summary.id) {
                <small class="warning">
                  if role is :manager { "Nobody can sign" } else { "Over your limit" }
                </small>
              }
            </div>
          }
        }
      </data_table.Table>
      <data_table.Footer table={@table}/>
    </tabs.Panel>
  </main>
}

view DeskTotals(work: Desk, role: Role) {
  <dl class="stats">
    <div><dt>"In review"</dt><dd>"{work.in_review}"</dd></div>
    <div><dt>"Ready to sign"</dt><dd>"{work.ready}"</dd></div>
    <div><dt>"Paid on all claims"</dt><dd>{dollars(work.paid)}</dd></div>
    <div>
      <dt>
        if role is :manager { "Highest signing limit" } else { "Your signing limit" }
      </dt>
      <dd>
        if work.reach is some(most) { {dollars(most)} } else { "None yet" }
      </dd>
    </div>
  </dl>
}

view ClaimName(summary: Summary) {
  <div class="with-icon">
    <CauseIcon cause={summary.loss.cause}/>
    <div>
      <a class="row-link" href="/claims/{summary.id}"><Typed text={summary.holder}/></a>
      <small>"{summary.loss.cause.label} · {summary.reference}"</small>
    </div>
  </div>
}
