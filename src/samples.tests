// The losses, belongings and claims that the tests begin with.
import calls { Seen }
import time
import server/scenarios { TestClient }
import ../share/belongings { Belonging, Quantity, thing }
import ../share/losses { Loss }
import ../share/money { Usd }
import ../share/receipts { Purchase, Spent }
import ./account { joined }
import ./claims { report_anyway }
import ./listing { entries_of, send_more }
import ./overview { Entry }
import ./people { adjuster_with }
import ./replacing
import ./rulings
import ./signing { accept_and_sign, paid_on }
import ./statements

// A scene starts on 2027-03-01.
pub fn burst_pipe(date: Str = "2027-02-26") -> Loss {
  Loss {
    date: time.Date.parse(date) else panic("that's a date"),
    address: "14 Alder Row",
    story: "A pipe burst above the living room.",
  }
}

// Under the starting terms, these are worth $1,520 and $3,400 after wear.
pub const sofa = thing("Sofa", :furniture, 2_000, years: 3)
pub const television = thing("Television", :electronics, 4_000, years: 1)

// Under the starting terms, wear takes $960, $1,920 and $1,056 off these.
pub const old_sofa = thing("Sofa", :furniture, 2_000, years: 6)
pub const old_table = thing("Table", :furniture, 2_400, years: 14)
pub const six_chairs = Belonging { ..thing("Chair", :furniture, 220, years: 14), quantity: 6 }

pub fn bought(quantity: Quantity, spent: Spent, day: Str = "2025-04-01") -> Purchase {
  Purchase { quantity, spent, day: time.Date.parse(day) else panic("that's a date") }
}

// Opens a claim, sends these belongings, and returns the claim's id.
pub fn claim_with(
  holder: TestClient,
  ruined: [Belonging],
  date: Str = "2027-02-26",
  address: Str = "14 Alder Row",
) -> Text {
  id = report_anyway(holder, Loss { ..burst_pipe(date), address })
  if not ruined.is_empty() { send_more(holder, id, ruined) }
  id
}

// ## Ann's claim, which Jo handles

pub data Case { ann: TestClient, jo: TestClient, id: Text, item_ids: List<Text> }

pub fn sent_case(ruined: [Belonging], date: Str = "2025-03-01") -> Case {
  (ann, jo) = (joined("ann"), adjuster_with("jo", 10_000))
  id = claim_with(ann, ruined, date: date, address: "1 Elm St")
  item_ids = entries_of(ann, id).map(it => copy it.id)
  Case { ann, jo, id, item_ids }
}

pub fn settled_case(ruined: [Belonging], date: Str = "2025-03-01") -> Case {
  case = sent_case(ruined, date: date)
  accept_and_sign(case.jo, case.id)
  case
}

// `item` is the item's position among those that the claim began with. Returns the receipt's id.
pub fn Case.add_receipt(self, purchase: Purchase, item: Int = 0) -> Text {
  @ann.send(Server.replacing.add(@id, @item_ids[item], purchase))
}

pub fn Case.send_receipt(self, purchase: Purchase, item: Int = 0) {
  @ann.send(Server.listing.send(@id, [@add_receipt(purchase, item: item)]))
}

// Returns why a receipt is refused.
pub fn Case.refusal(self, purchase: Purchase, item: Int = 0) -> Text {
  _ = @add_receipt(purchase, item: item) catch calls.CallError(e) { return e.message }
  "It was saved."
}

// Accepts whatever is waiting, signs, and returns the payment.
pub fn Case.settle(self) -> Usd {
  before = paid_on(@ann, @id)
  accept_and_sign(@jo, @id)
  paid_on(@ann, @id) - before
}

pub fn Case.newest(self) -> Entry { copy entries_of(@ann, @id)[0] }

pub fn Case.receipt_values(self, number: Int) -> List<Usd> {
  @ann.send(Server.statements.numbered(@id, number)).worksheet.receipts.map(it => it.value)
}

pub fn Case.still_to_claim(self) -> Usd? {
  @ann.send(Server.overview.of_claim(@id)).payback?.still_to_claim
}

pub fn Case.correct_receipt(self, purchase: Purchase) {
  Entry { id: receipt_id, item, .. } = @newest()
  @jo.send(
    Server.rulings.correct_receipt(@id, receipt_id, Seen.of(item), purchase, "See the photo.")
  )
}
