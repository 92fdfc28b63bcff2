// All that's saved about one loss.
import calls
import ../share/items { Item }
import ../share/losses { Loss }
import ./ledger { Ledger }

// `open_items` are those that haven't been settled, by id. `was_sent` stays true once any item has
// been sent, even if that's then removed.
pub data ClaimFile {
  loss: Loss,
  reported_at: Moment,
  ledger: Ledger,
  open_items: Map<Text, Item> = Map(),
  was_sent: Bool = false,
}

pub fn ClaimFile.open_item(self, item_id: Str) -> Item {
  @open_items.get(item_id) else fail calls.invalid("That item has been settled or removed.")
}

// What people call a claim. It's the random end of the id, since a serial number would tell a
// policyholder how many claims others have made.
pub fn reference(id: Str) -> Text { "MG-{id[id.size - 6..].upper_ascii()}" }
