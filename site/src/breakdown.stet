// How the price of new belongings comes down to a payment, as a bar and a short sum.
import ../../share/money { Usd, dollars }
import ../../share/worksheets { Worksheet }

pub view Breakdown(sheet: Worksheet, total_label: Str) {
  live whole = sheet.replacement() + sheet.paid_back()

  <div class="bar tall" aria-hidden="true">
    <Segment class="payment" part={sheet.payment} whole={@whole}/>
    <Segment class="deductible" part={sheet.deductible} whole={@whole}/>
    <Segment class="over-limits" part={sheet.over_limits()} whole={@whole}/>
    <Segment class="wear" part={sheet.wear()} whole={@whole}/>
  </div>
  <dl class="sum">
    if not sheet.has_only_receipts() {
      <div><dt>"To replace"</dt><dd>{dollars(sheet.replacement())}</dd></div>
      <div><dt><i class="wear"></i>"Wear"</dt><dd>{dollars(-sheet.wear())}</dd></div>
    }
    if not sheet.receipts.is_empty() {
      <div><dt>"Wear paid back"</dt><dd>{dollars(sheet.paid_back())}</dd></div>
    }
    <div>
      <dt><i class="over-limits"></i>"Over the limits"</dt><dd>{dollars(-sheet.over_limits())}</dd>
    </div>
    <div><dt><i class="deductible"></i>"Deductible"</dt><dd>{dollars(-sheet.deductible)}</dd></div>
    <div class="total">
      <dt><i class="payment"></i>{total_label}</dt><dd>{dollars(sheet.payment)}</dd>
    </div>
  </dl>
}

// One stretch of a bar.
pub view Segment(part: Usd, whole: Usd, ...span) {
  if part > 0 and whole > 0 {
    <span style.width="{F64(part.units * 1_000 / whole.units) / 10.0}%" ...></span>
  }
}
