// Where a claim's money stands: what's paid, what's next, and what's left of each limit.
import icons { Icon }
import locale
import ../../share/money { dollars }
import ../../src/overview { LimitUse, Overview, Payback }
import ./breakdown { Breakdown, Segment }
import ./typed { Typed }

pub view Totals(file: Overview) {
  live belongings = file.entries.filter_map(it => it.item.listed.as_belonging())

  <dl class="stats">
    <div>
      <dt>"As listed"</dt>
      <dd>{dollars(@belongings.sum(it => it.replacement()))}</dd>
      <dd>"to replace {@belongings.size.with_noun("item", "items")}"</dd>
    </div>
    <div>
      <dt>"Deductible taken"</dt>
      <dd>{dollars(file.deductible_taken)}</dd>
      <dd>"of {dollars(file.terms.deductible)}"</dd>
    </div>
    <div>
      <dt>"Paid so far"</dt>
      <dd>{dollars(file.paid)}</dd>
      <dd>"in {file.payments.size.with_noun("settlement", "settlements")}"</dd>
    </div>
  </dl>
}

pub view NextSettlement(file: Overview) {
  sheet = file.estimate else return
  is_ready = file.status is :ready

  <div class="card stack next-settlement">
    <h2>"Next settlement"</h2>
    <Breakdown sheet={sheet} total_label={if is_ready { "To be signed" } else { "Estimate" }}/>
    <p class="muted">
      match file.status {
        :ready => "Every item that was sent has a ruling."
        :in_review => "This supposes that each waiting item is accepted."
        else => "This supposes that the new items are sent and accepted."
      }
      if file.status is :ready | :in_review and file.entries.any(it => not it.item.is_sent()) {
        " It leaves out what hasn't been sent."
      }
    </p>
    is_theirs = is_ready and file.may_decide
    <a
      class="button"
      class.primary={is_theirs}
      href="/claims/{file.id}/settlements/{file.payments.size + 1}"
    >
      if is_theirs { "Review for signing" } else { "See each step" }
    </a>
  </div>
}

pub view WearPayback(payback: Payback?) {
  <div class="card stack payback">
    <h2>"Getting wear back"</h2>
    if payback is some(offer) {
      <dl class="sum">
        <div><dt>"Last day to buy"</dt><dd>{locale.date(offer.last_day)}</dd></div>
        <div class="total"><dt>"Still to claim"</dt><dd>{dollars(offer.still_to_claim)}</dd></div>
      </dl>
      <p class="muted">
        "That's the payment if all that's settled and not yet replaced is bought at full price by that day. "
        "Add each receipt to its item, even after that day."
      </p>
      for line in offer.over_limit key line.category {
        <p class="warning">
          "The limit for {line.category.label} allows only {dollars(line.covered)} "
          "of the {dollars(line.value)} of wear that's left."
        </p>
      }
      if offer.deductible > 0 {
        <p class="warning">
          "The deductible takes {dollars(offer.deductible)} of the wear that's left."
        </p>
      }
    } else {
      <p class="muted">"Wear isn't paid back under this claim's terms."</p>
    }
  </div>
}

pub view SignedSettlements(file: Overview) {
  if file.payments.is_empty() { return }
  <div class="card stack payments">
    <h2>"Signed settlements"</h2>
    for payment in file.payments {
      <div class="with-icon">
        <span class="tile"><Icon name={icons.signature}/></span>
        <div>
          <a href="/claims/{file.id}/settlements/{payment.number}">"Settlement {payment.number}"</a>
          <small><Typed text={payment.signer}/>", {locale.moment_date(payment.at)}"</small>
        </div>
        <strong>{dollars(payment.amount)}</strong>
      </div>
    }
  </div>
}

pub view Limits(limits: List<LimitUse>) {
  if limits.is_empty() { return }
  <div class="card stack limits">
    <h2>"Category limits"</h2>
    for use in limits {
      left = use.limit - use.settled - use.pending
      <div class="meter">
        <div class="spread">
          {use.category.label}
          if left == 0 {
            <strong class="warning">"Limit reached"</strong>
          } else {
            <strong>"{dollars(left)} left"</strong>
          }
        </div>
        <div class="bar" aria-hidden="true">
          <Segment class="payment" part={use.settled} whole={use.limit}/>
          <Segment class="pending" part={use.pending} whole={use.limit}/>
        </div>
        <small>{describe(use)}</small>
      </div>
    }
  </div>
}

fn describe(use: LimitUse) -> Text {
  var parts = List<Text>()
  if use.settled > 0 { parts.push("{dollars(use.settled)} settled") }
  if use.pending > 0 { parts.push("{dollars(use.pending)} pending") }
  if parts.is_empty() { "Not covered" } else { "{parts.join(" and ")}, of {dollars(use.limit)}" }
}
