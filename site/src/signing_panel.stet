// Where an adjuster signs, or learns why they can't and who can.
import calls
import icons { Icon }
import locale
import widgets/dialog
import widgets/toasts
import ../../share/money { Usd, dollars }
import ../../share/signing_limits { limit_needed }
import ../../share/typed_text { undirected }
import ../../src/signing { Authority }
import ./breakdown { Segment }

const other_terms = "This claim's terms differ from the current ones."

pub view SigningPanel(id: Text, authority: Authority) {
  live proposal = authority.proposal
  live decision = calls.deciding_on(@proposal)
  live is_cut = @proposal.total_as_listed > @proposal.running_total

  <div class="card stack signing">
    <h2>"Signature"</h2>
    if authority.has_other_terms {
      <p class="alert warning">
        <span>
          "{other_terms} Compare " <a href="/claims/{id}?show=terms">"its terms"</a> " with "
          <a href="/terms">"today's"</a> "."
        </span>
      </p>
    }
    if @is_cut {
      <p class="as-listed">
        "The running total is " <strong>{dollars(@proposal.running_total)}</strong>
        ". With every item accepted as listed, it would be "
        <strong>{dollars(@proposal.total_as_listed)}</strong>
        ", so the signer's limit has to cover that."
      </p>
    }
    if authority.limit is some(limit) {
      <AuthorityMeter
        label={if @is_cut { "Total as listed" } else { "Running total" }}
        total={limit_needed(@proposal.running_total, @proposal.total_as_listed)}
        limit={limit}
      />
    }
    if authority.obstacle is some(obstacle) {
      <p class="alert warning">{obstacle}</p>
      <p class="muted">{who_can_sign(authority.signers)}</p>
    } else {
      <button
        class="primary"
        on.click={
          question = "Sign for {dollars(@proposal.payment)}?"
          warning = if authority.has_other_terms { "{other_terms} " } else { "" }
          detail = "{warning}The claim's running total will be {dollars(@proposal.running_total)}. This can't be undone."
          if await dialog.confirm(question, detail: detail, accept: "Sign") {
            await Server.signing.sign(id, @decision.seen)
            toasts.show("The settlement is signed.", kind: :success)
          }
        }
      >
        <Icon name={icons.signature}/>"Sign this settlement"
      </button>
    }
  </div>
}

view AuthorityMeter(label: Str, total: Usd, limit: Usd) {
  live whole = max(total, limit)

  <div class="meter">
    <div class="spread">
      <span>"{label} " <strong>{dollars(total)}</strong></span>
      <span>"Your limit " <strong>{dollars(limit)}</strong></span>
    </div>
    <div class="bar" aria-hidden="true">
      <Segment class="payment" part={min(total, limit)} whole={@whole}/>
      <Segment class="over-limits" part={total - limit} whole={@whole}/>
    </div>
  </div>
}

fn who_can_sign(names: [Text]) -> Text {
  if names.is_empty() {
    return "No adjuster's limit covers this total. A claims manager has to raise one."
  }

  "This total is within the authority of {undirected(locale.list(names))}."
}
