// One claim, as its screen shows it.
import fields
import time
import server/backend { User }
import ../share/belongings { Belonging }
import ../share/items { Item, Name }
import ../share/losses { Loss, Status }
import ../share/money { Usd }
import ../share/terms { Category, Terms }
import ../share/typed_text { undirected }
import ../share/worksheets { CategoryLine, Worksheet }
import ./access
import ./account
import ./claim_file { ClaimFile }
import ./ledger { Ledger }
import ./photos
import ./state { State }

pub data Overview {
  id: Text,
  reference: Text,
  holder: Text,
  loss: Loss,
  terms: Terms,
  entries: List<Entry>,
  status: Status,
  paid: Usd,
  deductible_taken: Usd,
  payments: List<Payment>,
  estimate: Worksheet?,
  limits: List<LimitUse>,
  payback: Payback?,
  may_list: Bool,
  may_decide: Bool,
}

// `description` and `value` are its name and its worth after wear and any ruling, and `listed_as`
// is the name that the policyholder gave it. For a receipt, `replacement` is the sum spent, and
// `replaced_before` is how many of its item earlier settlements had replaced.
pub data Entry {
  key id: Text,
  item: Item,
  description: Text,
  listed_as: Text,
  replacement: Usd,
  value: Usd,
  photo_ids: List<Text> = [],
  settlement: Int? = none,
  progress: Progress? = none,
  replaced_before: Int = 0,
  may_change: Bool = false,
  may_rule: Bool = false,
  may_add_receipt: Bool = false,
}

pub Entry is fields.Fields

// How many of a settled belonging have been replaced, and the wear on the rest.
pub data Progress { replaced: Int, left: Int, wear_left: Usd }

// `still_to_claim` is what the limits and the deductible leave of the wear on all that isn't yet
// replaced. `over_limit` has the categories where a limit cuts that.
pub data Payback {
  last_day: time.Date,
  still_to_claim: Usd,
  deductible: Usd,
  over_limit: List<CategoryLine>,
}

pub data Payment { key number: Int, amount: Usd, signer: Text, at: Moment }

// How much of a limit has been used, and how much more the next settlement would use.
pub data LimitUse { key category: Category, limit: Usd, settled: Usd, pending: Usd }

export query of_claim(user: User, db: State, id: Text) -> Overview {
  access.OpenClaim { holder_id, file, .. } = access.claim_for(db, user, id, :read)
  may_list = access.may(user, holder_id, :list)
  may_decide = access.may(user, holder_id, :decide)
  estimate = file.estimate()
  photo_ids = photos.ids_by_item(photos.keys_for(db, id))
  Overview {
    id,
    reference: claim_file.reference(id),
    holder: account.name_of(db, holder_id),
    loss: file.loss,
    terms: file.ledger.terms,
    entries: entries(file, may_list, may_decide)
      .map(it => Entry { ..it, photo_ids: photo_ids.get(it.id) else [] }),
    status: file.status(),
    paid: file.ledger.paid(),
    deductible_taken: file.ledger.deductible_taken(),
    payments: payments(db, file.ledger),
    estimate,
    limits: limits_in_use(file.ledger, estimate else file.ledger.work_out([])),
    payback: payback(file),
    may_list,
    may_decide,
  }
}

// Open items come first, and then the settled ones, from the latest settlement back.
fn entries(file: ClaimFile, may_list: Bool, may_decide: Bool) -> List<Entry> {
  (under, replaced) = (file.ledger.terms, file.ledger.replaced())
  var all = file.open_items.map((id, item) => Entry {
    ..Entry(id, item, under, replaced),
    may_change: may_list and item.ruling is none,
    may_rule: may_decide and item.is_sent(),
  })

  takes_receipts = may_list and under.replacement_days > 0
  with_receipt = Set.of(all.filter_map(it => it.item.listed.as_receipt()?.item_id))
  var earlier = copy replaced
  for i, signed in reverse file.ledger.settlements {
    for line in signed.worksheet.receipts { earlier[line.receipt.item_id] = line.replaced_before }
    for id, item in signed.items {
      progress =
        item.counted()?.as_belonging().map(it => Progress(it, replaced.get(id) else 0, under))
      all.push(Entry {
        ..Entry(id, item, under, earlier),
        settlement: i + 1,
        may_add_receipt: takes_receipts
          and (progress?.left else 0) > 0
          and not with_receipt.has(id),
        progress,
      })
    }
  }

  all
}

fn Entry.new(id: Str, item: Item, under: Terms, replaced: Map<Text, Int>) -> Entry {
  shown = item.shown()
  value = item.counted()?.value(under, replaced) else 0
  (replacement, replaced_before): (Usd, Int) = match shown {
    :belonging(belonging) => (belonging.replacement(), 0)
    :receipt(receipt) => (receipt.purchase.spent, replaced.get(receipt.item_id) else 0)
  }

  (description, listed_as) = (plain(shown.name()), plain(item.listed.name()))
  Entry { id, item, description, listed_as, replacement, value, replaced_before }
}

// The page leaves out direction controls as it draws, so other typed text is sent as it was saved.
// But the table searches and sorts by this text as it comes, and its buttons are labeled with it.
fn plain(name: Name) -> Text { "{name.prefix}{undirected(name.typed)}" }

fn Progress.new(settled: Belonging, replaced: Int, under: Terms) -> Progress {
  cover = under.cover(settled.category)
  wear_left = settled.wear(cover) - settled.wear_on(replaced, cover)
  Progress { replaced, left: settled.quantity - replaced, wear_left }
}

// Returns none if the claim's terms don't pay wear back.
fn payback(file: ClaimFile) -> Payback? {
  last_day = try file.last_day_to_buy()
  sheet = file.still_to_claim()
  Payback {
    last_day,
    still_to_claim: sheet.payment,
    deductible: sheet.deductible,
    over_limit: sheet.categories.filter(it => it.covered < it.value),
  }
}

fn payments(db: State, book: Ledger) -> List<Payment> {
  List.filled_by(book.settlements.size, i => {
    signed = book.settlements[i]
    signer = account.name_of(db, signed.signature.signer_id)
    Payment { number: i + 1, amount: signed.worksheet.payment, signer, at: signed.signature.at }
  })
}

fn limits_in_use(book: Ledger, next: Worksheet) -> List<LimitUse> {
  next.categories
    .filter(line => line.value > 0 or book.limit_used(line.category) > 0)
    .map(line => LimitUse {
      category: line.category,
      limit: book.terms.cover(line.category).limit,
      settled: book.limit_used(line.category),
      pending: line.covered,
    })
}
