// One claim, as its screen shows it.
import fields
import server/backend { User }
import ../share/items { Item }
import ../share/losses { Loss, Status }
import ../share/money { Usd }
import ../share/terms { Category, Terms }
import ../share/worksheets { Worksheet }
import ./access
import ./account
import ./claim_file { ClaimFile }
import ./ledger { Ledger }
import ./photos
import ./state { State }

pub data Overview {
  id: Text,
  reference: Text,
  holder: Text,
  loss: Loss,
  terms: Terms,
  entries: List<Entry>,
  status: Status,
  paid: Usd,
  deductible_taken: Usd,
  payments: List<Payment>,
  estimate: Worksheet?,
  limits: List<LimitUse>,
  may_list: Bool,
  may_decide: Bool,
}

// `value` is what the item is worth after wear and any ruling.
pub data Entry {
  key id: Text,
  item: Item,
  description: Text,
  replacement: Usd,
  value: Usd,
  photo_ids: List<Text> = [],
  settlement: Int? = none,
  may_change: Bool = false,
  may_rule: Bool = false,
}

pub Entry is fields.Fields

pub data Payment { key number: Int, amount: Usd, signer: Text, at: Moment }

// How much of a limit has been used, and how much more the next settlement would use.
pub data LimitUse { key category: Category, limit: Usd, settled: Usd, pending: Usd }

export query of_claim(user: User, db: State, id: Text) -> Overview {
  access.OpenClaim { holder_id, file, .. } = access.claim_for(db, user, id, :read)
  may_list = access.may(user, holder_id, :list)
  may_decide = access.may(user, holder_id, :decide)
  estimate = file.estimate()
  photo_ids = photos.ids_by_item(photos.keys_for(db, id))
  Overview {
    id,
    reference: claim_file.reference(id),
    holder: account.name_of(db, holder_id),
    loss: file.loss,
    terms: file.ledger.terms,
    entries: entries(file, may_list, may_decide)
      .map(it => Entry { ..it, photo_ids: photo_ids.get(it.id) else [] }),
    status: file.status(),
    paid: file.ledger.paid(),
    deductible_taken: file.ledger.deductible_taken(),
    payments: payments(db, file.ledger),
    estimate,
    limits: limits_in_use(file.ledger, estimate else file.ledger.work_out([])),
    may_list,
    may_decide,
  }
}

// Open items come first, and then the settled ones, from the latest settlement back.
fn entries(file: ClaimFile, may_list: Bool, may_decide: Bool) -> List<Entry> {
  var all = file.open_items.map((id, item) => Entry {
    ..Entry(id, item, file.ledger.terms),
    may_change: may_list and item.ruling is none,
    may_rule: may_decide and item.is_sent(),
  })

  for i, signed in reverse file.ledger.settlements {
    for id, item in signed.items {
      all.push(Entry { ..Entry(id, item, file.ledger.terms), settlement: i + 1 })
    }
  }

  all
}

fn Entry.new(id: Str, item: Item, under: Terms) -> Entry {
  counted = item.counted()
  value = counted?.value(under, Map()) else 0
  description = item.listed.subject().description
  Entry {
    id,
    item,
    description,
    replacement: (counted else item.listed).subject().replacement(),
    value,
  }
}

fn payments(db: State, book: Ledger) -> List<Payment> {
  List.filled_by(book.settlements.size, i => {
    signed = book.settlements[i]
    signer = account.name_of(db, signed.signature.signer_id)
    Payment { number: i + 1, amount: signed.worksheet.payment, signer, at: signed.signature.at }
  })
}

fn limits_in_use(book: Ledger, next: Worksheet) -> List<LimitUse> {
  next.categories
    .filter(line => line.value > 0 or book.limit_used(line.category) > 0)
    .map(line => LimitUse {
      category: line.category,
      limit: book.terms.cover(line.category).limit,
      settled: book.limit_used(line.category),
      pending: line.covered,
    })
}
