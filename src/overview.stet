// One claim, as its screen shows it.
import fields
import server/backend { User }
import ../share/items { Item }
import ../share/losses { Loss }
import ../share/money { Usd }
import ../share/terms { Terms }
import ./access
import ./account
import ./claim_file { ClaimFile }
import ./state { State }

pub data Overview {
  id: Text,
  reference: Text,
  holder: Text,
  loss: Loss,
  terms: Terms,
  entries: List<Entry>,
  paid: Usd,
  may_list: Bool,
  may_decide: Bool,
}

// `value` is what the item is worth after wear and any ruling.
pub data Entry {
  key id: Text,
  item: Item,
  replacement: Usd,
  value: Usd,
  settlement: Int? = none,
  may_change: Bool = false,
  may_rule: Bool = false,
}

pub Entry is fields.Fields

export query of_claim(user: User, db: State, id: Text) -> Overview {
  access.OpenClaim { holder_id, file, .. } = access.claim_for(db, user, id, :read)
  may_list = access.may(user, holder_id, :list)
  may_decide = access.may(user, holder_id, :decide)
  Overview {
    id,
    reference: claim_file.reference(id),
    holder: account.name_of(db, holder_id),
    loss: file.loss,
    terms: file.ledger.terms,
    entries: entries(file, may_list, may_decide),
    paid: file.ledger.paid(),
    may_list,
    may_decide,
  }
}

// Open items come first, and then the settled ones, from the latest settlement back.
fn entries(file: ClaimFile, may_list: Bool, may_decide: Bool) -> List<Entry> {
  var all = file.open_items.map((id, item) => Entry {
    ..Entry(id, item, file.ledger.terms),
    may_change: may_list and item.ruling is none,
    may_rule: may_decide and item.is_sent(),
  })

  for i, signed in reverse file.ledger.settlements {
    for id, item in signed.items {
      all.push(Entry { ..Entry(id, item, file.ledger.terms), settlement: i + 1 })
    }
  }

  all
}

fn Entry.new(id: Str, item: Item, under: Terms) -> Entry {
  counted = item.counted()
  value = counted?.value(under) else 0
  Entry { id, item, replacement: (counted else item.listed).replacement(), value }
}
