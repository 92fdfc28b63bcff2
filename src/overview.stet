// One claim, as its screen shows it.
import fields
import server/backend { User }
import ../share/items { Item }
import ../share/losses { Loss }
import ../share/money { Usd }
import ../share/terms { Terms }
import ./access
import ./account
import ./claim_file { ClaimFile }
import ./state { State }

pub data Overview {
  id: Text,
  reference: Text,
  holder: Text,
  loss: Loss,
  terms: Terms,
  entries: List<Entry>,
  may_list: Bool,
}

// `value` is what the item is worth after wear.
pub data Entry { key id: Text, item: Item, replacement: Usd, value: Usd }

pub Entry is fields.Fields

export query of_claim(user: User, db: State, id: Text) -> Overview {
  access.OpenClaim { holder_id, file, .. } = access.claim_for(db, user, id, :read)
  Overview {
    id,
    reference: claim_file.reference(id),
    holder: account.name_of(db, holder_id),
    loss: file.loss,
    terms: file.ledger.terms,
    entries: entries(file),
    may_list: access.may(user, holder_id, :list),
  }
}

fn entries(file: ClaimFile) -> List<Entry> {
  file.open_items.map((id, item) => Entry {
    id,
    item,
    replacement: item.listed.replacement(),
    value: item.listed.value(file.ledger.terms),
  })
}
