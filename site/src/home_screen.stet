// The first screen. It has a policyholder's own claims, or for staff the desk.
import icons { Icon }
import locale
import extra/data_table { Query }
import ../../share/money { dollars }
import ../../src/account
import ../../src/lists { Summary, Tray }
import ./desk { DeskView }
import ./layout { Shell }
import ./pictures { CauseIcon, StatusBadge }
import ./typed { Typed }

view HomeScreen(
  edit tray: Tray = :open,
  edit search: Text = "",
  edit sort: Text = "",
  edit page: Int = 1,
  edit page_size: Int = 25,
) at "/" in Shell {
  live role = await Server.account.my_role()
  live mine = await Server.lists.mine()
  live work = await Server.lists.desk(@tray, Query {
    search: @search,
    sort: @sort,
    page: @page,
    page_size: @page_size,
  })

  if @work is some(work) {
    <DeskView
      work={work}
      role={@role}
      tray={@tray}
      query={Query { search: @search, sort: @sort, page: @page, page_size: @page_size }}
      on.tray={(@tray, @page) = (value, 1)}
      on.query={(@search, _, @sort, @page, @page_size) = value.parts()}
    />
  } else {
    <OwnClaims mine={@mine}/>
  }
}

// Staff can be policyholders too.
view OwnClaimsScreen() at "/mine" in Shell {
  live mine = await Server.lists.mine()

  <OwnClaims mine={@mine}/>
}

view OwnClaims(mine: List<Summary>) {
  <title>"Your claims"</title>
  <main class="flow medium">
    <header>
      <h1>"Your claims"</h1>
      <a class="button primary" href="/report"><Icon name={icons.plus}/>"Report a loss"</a>
    </header>
    if mine.is_empty() {
      <div class="empty">
        <Icon name={icons.house_heart}/>
        <h2>"You have no claims"</h2>
        <p>
          "If a burst pipe or anything else has ruined your belongings, begin by reporting the loss."
        </p>
      </div>
    }
    for summary in mine { <ClaimCard summary={summary}/> }
  </main>
}

view ClaimCard(summary: Summary) {
  live loss = summary.loss

  <a class="card stack claim-card" href="/claims/{summary.id}">
    <div class="spread">
      <div class="with-icon">
        <CauseIcon cause={@loss.cause}/>
        <div>
          <h2>{@loss.cause.label}</h2>
          <small>
            "{locale.date(@loss.date)} · " <Typed text={@loss.address}/> " · {summary.reference}"
          </small>
        </div>
      </div>
      <StatusBadge status={summary.status}/>
    </div>
    <div class="spread">
      <p class.warning={summary.drafts.size() > 0}>{next_step(summary)}</p>
      <p><strong class="figure">{dollars(summary.paid)}</strong>" paid"</p>
    </div>
  </a>
}

fn next_step(summary: Summary) -> Text {
  if summary.drafts.size() > 0 { return "You have {summary.drafts.words()} to send." }

  match summary.status {
    :not_sent => "Next, list what was ruined."
    :in_review => "Your list is waiting for an adjuster's rulings."
    :ready => "A settlement is waiting for a signature."
    :settled => "If you find more, you can still add it."
  }
}
